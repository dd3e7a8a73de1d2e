// Proves that each decision goes through just when it's allowed and its screen is up to date, and
// that it saves what its maker was shown. Nothing runs this code. The claims aren't on the
// mutations themselves, since there they get in the way of the proofs of `State.rules`.
import calls { Seen }
import server/backend { Tx, User }
import ../share/chart { Measurements }
import ../share/rounds { Figures }
import ./access
import ./cutting
import ./fittings
import ./gown
import ./gown { Gown, is_current, Terms }
import ./history
import ./order { Message, Note, Order, Outcome, Status, TryOn }
import ./order_rules { inside }
import ./orders
import ./roles
import ./row_specs { is_untouched }
import ./state { State }
import ./try_ons

pub fn measuring(
  user: User,
  edit db: State,
  edit tx: Tx,
  seen: Seen<Terms>,
  body: Measurements,
  note: Note,
) -> ProofOnly<Bool> fails nothing {
  claim result

  spec is_allowed =
    roles.can_measure(user.role) and is_current(db, seen.value) and is_open(seen.value)
  fittings.measure(user, edit db, edit tx, seen, body, note: note) catch _ {
    return proof_only(not is_allowed)
  }

  prove is_allowed
  proof_only(
    is_allowed
      and gown.saved(db, seen.value.id)?.order.fitting?.body == body
      and leaves_other_cut_gowns(old db, db, seen.value.id)
  )
}

// She confirms just what she was shown, and her gown is then ready to cut.
pub fn confirming(user: User, edit db: State, edit tx: Tx, seen: Seen<Terms>) -> ProofOnly<Bool>
    fails nothing {
  claim result

  spec is_allowed = is_hers_and_current(db, user, seen.value)
    and seen.value.status is :to_confirm | :to_reconfirm | :questioned
    and if seen.value.status is :questioned { db.history.count_in(:under(seen.value.id)) < 100 }
  fittings.confirm(user, edit db, edit tx, seen) catch _ { return proof_only(not is_allowed) }
  prove is_allowed
  proof_only(is_allowed and is_answered(db, seen.value, :confirmed))
}

pub fn questioning(
  user: User,
  edit db: State,
  edit tx: Tx,
  seen: Seen<Terms>,
  message: Message,
) -> ProofOnly<Bool> fails nothing {
  claim result

  spec is_allowed = is_hers_and_current(db, user, seen.value)
    and seen.value.status is :to_confirm | :to_reconfirm | :confirmed
  fittings.question(user, edit db, edit tx, seen, message) catch _ {
    return proof_only(not is_allowed)
  }

  prove is_allowed
  proof_only(is_allowed and is_answered(db, seen.value, :questioned))
}

// The gown is recorded as cut to just the figures that the cutter was looking at.
pub fn marking_cut(user: User, edit db: State, edit tx: Tx, seen: Seen<Terms>) -> ProofOnly<Bool>
    fails nothing {
  claim result

  spec is_allowed = roles.can_cut(user.role)
    and is_current(db, seen.value)
    and seen.value.status is :confirmed
    and gown.saved(db, seen.value.id) is some(found)
    and has_no_older_figures(db, found)
  cutting.mark_cut(user, edit db, edit tx, seen) catch _ { return proof_only(not is_allowed) }
  prove is_allowed
  proof_only(is_allowed and is_cut_as_shown(db, seen.value))
}

pub fn trying_on(
  user: User,
  edit db: State,
  edit tx: Tx,
  seen: Seen<Terms>,
  figures: Figures,
  note: Note,
) -> ProofOnly<Bool> fails nothing {
  claim result

  spec is_allowed = roles.can_measure(user.role)
    and is_current(db, seen.value)
    and seen.value.status is :cut | :to_approve | :tried_on
  try_ons.record(user, edit db, edit tx, seen, figures, note: note) catch _ {
    return proof_only(not is_allowed)
  }

  prove is_allowed
  proof_only(
    is_allowed
      and gown.saved(db, seen.value.id)?.order.try_on is some(saved)
      and saved.round.body == figures.body
      and saved.round.hem == figures.hem
      and saved.note == note
      and leaves_other_cut_gowns(old db, db, seen.value.id)
  )
}

pub fn approving(
  user: User,
  edit db: State,
  edit tx: Tx,
  seen: Seen<Terms>,
  warning: Seen<Measurements?>,
) -> ProofOnly<Bool> fails nothing {
  claim result

  spec is_allowed = is_hers_and_current(db, user, seen.value)
    and seen.value.status is :to_approve
    and gown.is_newer_figures_warning(db, seen.value, warning.value)
  try_ons.approve(user, edit db, edit tx, seen, warning: warning) catch _ {
    return proof_only(not is_allowed)
  }

  prove is_allowed
  proof_only(
    is_allowed
      and has_outcome(db, seen.value, :approved)
      and has_seen_her_latest(old db, user.id, seen.value, warning.value)
  )
}

pub fn declining(user: User, edit db: State, edit tx: Tx, seen: Seen<Terms>) -> ProofOnly<Bool>
    fails nothing {
  claim result

  spec is_allowed = is_hers_and_current(db, user, seen.value) and seen.value.status is :to_approve
  try_ons.decline(user, edit db, edit tx, seen) catch _ { return proof_only(not is_allowed) }
  prove is_allowed
  proof_only(is_allowed and has_outcome(db, seen.value, :declined))
}

pub fn marking_done(user: User, edit db: State, edit tx: Tx, seen: Seen<Terms>) -> ProofOnly<Bool>
    fails nothing {
  claim result

  spec is_allowed =
    roles.can_cut(user.role) and is_current(db, seen.value) and seen.value.status is :to_alter
  cutting.mark_done(user, edit db, edit tx, seen) catch _ { return proof_only(not is_allowed) }
  prove is_allowed
  proof_only(is_allowed and has_outcome(db, seen.value, :done))
}

pub fn marking_ready(user: User, edit db: State, edit tx: Tx, seen: Seen<Terms>) -> ProofOnly<Bool>
    fails nothing {
  claim result

  spec is_allowed = roles.can_cut(user.role)
    and is_current(db, seen.value)
    and seen.value.status is :cut | :tried_on
  cutting.mark_ready(user, edit db, edit tx, seen) catch _ { return proof_only(not is_allowed) }
  prove is_allowed
  proof_only(is_allowed and is_current(db, Terms { ..seen.value, status: :ready }))
}

pub fn canceling(user: User, edit db: State, edit tx: Tx, seen: Seen<Terms>) -> ProofOnly<Bool>
    fails nothing {
  claim result

  spec is_allowed =
    access.may_see(db, user, seen.value.id) and is_current(db, seen.value) and is_open(seen.value)
  orders.cancel(user, edit db, edit tx, seen) catch _ { return proof_only(not is_allowed) }
  prove is_allowed
  proof_only(is_allowed and gown.saved(db, seen.value.id)?.order.stage == :canceled)
}

pub fn restoring(user: User, edit db: State, edit tx: Tx, seen: Seen<Terms>) -> ProofOnly<Bool>
    fails nothing {
  claim result

  spec is_allowed = user.role > 0
    and is_current(db, seen.value)
    and seen.value.status is :canceled
    and not has_its_style_on_order(db, seen.value.id)
  orders.restore(user, edit db, edit tx, seen) catch _ { return proof_only(not is_allowed) }
  prove is_allowed
  prove gown.saved(old db, seen.value.id) is some(was)
    and gown.saved(db, seen.value.id) is some(now)
    and carries_on(was, now)
  prove gown.saved(db, seen.value.id) is some(now) and has_no_older_figures(old db, now)
  proof_only(
    is_allowed
      and gown.saved(old db, seen.value.id) is some(was)
      and gown.saved(db, seen.value.id) is some(now)
      and carries_on(was, now)
      and has_no_older_figures(old db, now)
  )
}

spec fn has_its_style_on_order(db: State, id: Str) -> Bool {
  db.orders.row(id) is some(canceled) and any other_id: Text {
    db.orders.row(other_id) is some(other)
      and other.owner == canceled.owner
      and inside(other).style_id == inside(canceled).style_id
      and inside(other).stage is :uncut
  }
}

// It's the same order, and no screen from before is current. It's in the queue just when it wasn't
// on hold, and she has confirmed all that she's now offered.
spec fn carries_on(was: Gown, now: Gown) -> Bool {
  Order { fitting, is_held, restore_count, .. } = now.order
  now == Gown {
    ..was,
    order: Order { ..was.order, stage: :uncut, fitting, is_held, restore_count },
  }
    and restore_count > was.order.restore_count
    and if fitting?.body == was.order.fitting?.body { fitting == was.order.fitting }
    and (fitting is none) == (was.order.fitting is none)
    and (now.status() is :confirmed)
      == (not was.order.is_held
        and fitting == was.order.fitting
        and was.order.answer is :confirmed(agreed)
        and now.terms().quote == agreed)
}

spec fn has_no_older_figures(db: State, of: Gown) -> Bool {
  fitting = of.order.fitting else return true
  any latest: Measurements? {
    history.are_her_latest(db, of.bride_id, latest) and (latest is none or latest == fitting.body)
  }
}

// Whether the figures that she was last measured at, for whichever gown, were on her screen.
spec fn has_seen_her_latest(
  db: State,
  bride_id: Str,
  shown: Terms,
  warning: Measurements?,
) -> Bool {
  any latest: Measurements? {
    history.are_her_latest(db, bride_id, latest)
      and (latest is none or latest == shown.try_on?.round.body or latest == warning)
  }
}

spec fn is_open(shown: Terms) -> Bool {
  shown.status is not :cut | :to_approve | :to_alter | :tried_on | :ready | :canceled
}

spec fn leaves_other_cut_gowns(before: State, after: State, id: Str) -> Bool {
  every other: Text {
    if other != id and gown.saved(before, other)?.order.stage is some(:cut | :ready) {
      is_untouched(before, after, other)
    }
  }
}

// Its limits need no widening either.
spec fn is_cut_as_shown(db: State, shown: Terms) -> Bool {
  gown.saved(db, shown.id) is some(found)
    and found.order.stage is :cut
    and is_current(db, Terms { ..shown, status: found.status() })
    and found.cutting() is some(made)
    and made.is_strictly_within(made.cut_to)
}

// It's the very try-on that was shown that has this outcome.
spec fn has_outcome(db: State, shown: Terms, outcome: Outcome) -> Bool {
  shown.try_on is some(asked)
    and gown.saved(db, shown.id)?.order.try_on == TryOn { ..asked, outcome }
}

// The gown has the quote that she was shown, and no screen from before her answer is current.
spec fn is_answered(db: State, shown: Terms, status: Status) -> Bool {
  gown.saved(db, shown.id)?.order.answer_count is some(answer_count)
    and answer_count > shown.answer_count
    and is_current(db, Terms { ..shown, status, answer_count })
}

spec fn is_hers_and_current(db: State, user: User, shown: Terms) -> Bool {
  gown.saved(db, shown.id)?.bride_id == user.id and is_current(db, shown)
}
