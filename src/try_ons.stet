// A fitter tries a cut gown on its bride, who then approves or declines the work that it calls for.
import calls { Seen }
import server/backend { Tx, User }
import ../share/chart { Measurements }
import ../share/rounds
import ../share/rounds { Figures }
import ./gown
import ./gown { Terms }
import ./history
import ./notices
import ./notices { Reason }
import ./order { Note, TryOn }
import ./state { State }
import ./visits { Visit }

// This replaces a try-on that she hasn't answered.
export mutation record(
  user: User,
  edit db: State,
  edit tx: Tx,
  seen: Seen<Terms>,
  figures: Figures,
  note: Note = "",
) {
  found = gown.find_to(db, user, seen.value.id, :try_on)
  seen.check_unchanged(found.terms())
  cutting = found.cutting() else panic("it has been cut")
  fits = found.order.fits() else panic("it has been cut")
  round = rounds.plan(cutting, fits, figures, found.order.prices.per_cm_altered)
  try_on = TryOn {
    number: (found.order.try_on?.number else 0) + 1,
    round,
    note,
    outcome: if round.has_work() { :unanswered } else { :no_work },
  }

  visit = Visit(edit tx, found, :try_on(try_on))
  changed = visit.save(user, edit db)
  if reason_to_mail(round.has_work(), round.is_beyond_a_limit()) is some(reason) {
    notices.add(edit tx, found.bride_id, found.id, reason)
  }

  for id in changed {
    if id != found.id { notices.add(edit tx, found.bride_id, id, :measured) }
  }
}

table reason_to_mail(has_work: Bool, is_beyond_a_limit: Bool) -> Reason? {
  true  | false => :tried_on
  true  | true  => :tried_on_beyond_limits
  false | true  => :beyond_limits
  false | false => none
}

// `warning` has any newer figures that her screen warned of. They aren't in the terms, since they
// stop no other decision.
export mutation approve(
  user: User,
  edit db: State,
  edit tx: Tx,
  seen: Seen<Terms>,
  // allow(unchecked-edit): the default says that she saw none, so it's refused if there's one.
  warning: Seen<Measurements?> = Seen.of(none),
) {
  var found = gown.find_to(db, user, seen.value.id, :answer_try_on)
  seen.check_unchanged(found.terms())
  latest = history.latest_figures(db, user, found.bride_id)
  warning.check_unchanged(found.order.try_on?.newer_figures(latest))
  round = found.order.set_outcome(:approved)
  found.order.rounds.push(round)
  found.save(edit db, edit tx, :approved(round))
}

export mutation decline(user: User, edit db: State, edit tx: Tx, seen: Seen<Terms>) {
  var found = gown.find_to(db, user, seen.value.id, :answer_try_on)
  seen.check_unchanged(found.terms())
  _ = found.order.set_outcome(:declined)
  found.save(edit db, edit tx, :declined)
}
