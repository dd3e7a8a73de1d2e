// The cutter's lists, and marking a gown cut, a round of work done, and a gown ready.
import calls { Seen }
import server/backend { Tx, User }
import ../share/chart { Measurements }
import ./access
import ./gown
import ./gown { is_newer_figures_warning, Terms }
import ./history
import ./notices
import ./roles
import ./state { State }
import ./summaries
import ./summaries { is_queue_of, queue, Summary }

// `on_hold` has the gowns that have to be confirmed again, and `sewing` all those that are cut.
// Of those, `to_alter` has the ones with an approved round to do. `newer_figures` has the id of
// each of these whose bride's figures are no longer its try-on's, and what they are now.
pub data Bench {
  to_cut: List<Summary>,
  to_alter: List<Summary>,
  on_hold: List<Summary>,
  sewing: List<Summary>,
  newer_figures: Map<Text, Measurements>,
}

export query bench(user: User, db: State) -> Bench {
  claim succeeds == roles.can_cut(user.role)
  claim if succeeds { is_queue_of(db, result.to_cut, [:confirmed]) }
  claim if succeeds { is_queue_of(db, result.to_alter, [:to_alter]) }
  claim if succeeds { is_queue_of(db, result.on_hold, [:to_reconfirm]) }
  claim if succeeds {
    is_queue_of(db, result.sewing, [:cut, :to_approve, :to_alter, :tried_on])
  }

  // She's warned of just the rounds whose figures have been replaced.
  claim if succeeds {
    every it in result.to_alter {
      is_newer_figures_warning(db, it.terms, result.newer_figures.get(it.id))
    }
  }

  // She's never shown a gown to cut that's cut already, or figures that its bride hasn't agreed to.
  claim if succeeds {
    every it in result.to_cut {
      gown.saved(db, it.id) is some(found)
        and found.order.stage is :uncut
        and not found.order.is_held
        and found.order.answer is :confirmed(agreed)
        and found.order.fitting == agreed.fitting
        and it.terms.quote == agreed
    }
  }

  access.check_can_cut(user)
  listed = summaries.all(db, user)
  to_alter = queue(listed, [:to_alter])
  Bench {
    to_cut: queue(listed, [:confirmed]),
    to_alter,
    on_hold: queue(listed, [:to_reconfirm]),
    sewing: queue(listed, [:cut, :to_approve, :to_alter, :tried_on]),
    newer_figures: newer_figures(db, user, to_alter),
  }
}

// This reads each bride's histories once, however many gowns she has.
fn newer_figures(db: State, user: User, waiting: [Summary]) -> Map<Text, Measurements> {
  proved require is_queue_of(db, waiting, [:to_alter])
  claim succeeds
    and every it in waiting { is_newer_figures_warning(db, it.terms, result.get(it.id)) }

  var newer = Map<Text, Measurements>(), latest = Map<Text, Measurements?>()
  for done, order in waiting {
    invariant every id, figures in latest { history.are_her_latest(db, id, figures) }
    invariant every i in done..waiting.size { not newer.has(waiting[i].id) }
    invariant every i in 0..done {
      is_newer_figures_warning(db, waiting[i].terms, newer.get(waiting[i].id))
    }

    bride_id = db.orders.get(order.id)?.owner else panic("it was just listed")
    if not latest.has(bride_id) {
      latest[bride_id] = history.latest_figures(db, user, bride_id)
    }

    if order.terms.try_on?.newer_figures(latest[bride_id]) is some(body) { newer[order.id] = body }
  }

  newer
}

export mutation mark_cut(user: User, edit db: State, edit tx: Tx, seen: Seen<Terms>) {
  var found = gown.find_to(db, user, seen.value.id, :mark_cut)
  seen.check_unchanged(found.terms())

  // catch_up.stet leaves no such gown, but a cut can't be undone.
  if found.order.has_older_figures(history.latest_figures(db, user, found.bride_id)) {
    fail calls.invalid("The bride has been measured again since she confirmed this gown.")
  }

  found.order.stage = :cut
  found.order.limits = found.design.chart.allowances
  found.save(edit db, edit tx, :cut)
}

export mutation mark_done(user: User, edit db: State, edit tx: Tx, seen: Seen<Terms>) {
  var found = gown.find_to(db, user, seen.value.id, :mark_done)
  seen.check_unchanged(found.terms())
  round = found.order.set_outcome(:done)
  found.save(edit db, edit tx, :altered(round))
}

export mutation mark_ready(user: User, edit db: State, edit tx: Tx, seen: Seen<Terms>) {
  var found = gown.find_to(db, user, seen.value.id, :mark_ready)
  seen.check_unchanged(found.terms())
  found.order.stage = :ready
  found.save(edit db, edit tx, :ready)
  notices.add(edit tx, found.bride_id, found.id, :ready)
}
