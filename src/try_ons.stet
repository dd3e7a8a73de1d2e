// A fitter tries a cut gown on its bride, who then approves or declines the work that it calls for.
import calls { Seen }
import server/backend { Tx, User }
import ../share/rounds
import ../share/rounds { Figures }
import ./fittings
import ./gown
import ./gown { Terms }
import ./history { TryingOn }
import ./notices
import ./order { Note, TryOn }
import ./state { State }

// This replaces a try-on that she hasn't answered.
export mutation record(
  user: User,
  edit db: State,
  edit tx: Tx,
  seen: Seen<Terms>,
  figures: Figures,
  note: Note = "",
) {
  var found = gown.find_to(db, user, seen.value.id, :try_on)
  seen.check_unchanged(found.terms())
  cutting = found.cutting() else panic("it has been cut")
  fits = found.order.fits() else panic("it has been cut")
  round = rounds.plan(cutting, fits, figures, found.order.prices.per_cm_altered)
  found.order.try_on = TryOn {
    number: (found.order.try_on?.number else 0) + 1,
    round,
    note,
    outcome: if round.has_work() { :unanswered } else { :no_work },
  }

  found.save(edit db, edit tx, :tried_on(TryingOn { round, note }))
  if round.has_work() { notices.add(edit tx, found.bride_id, found.id, :tried_on) }
  fittings.save_visit(user, edit db, edit tx, found, figures.body, note)
}

export mutation approve(user: User, edit db: State, edit tx: Tx, seen: Seen<Terms>) {
  var found = gown.find_to(db, user, seen.value.id, :answer_try_on)
  seen.check_unchanged(found.terms())
  round = found.order.set_outcome(:approved)
  found.order.rounds.push(round)
  found.save(edit db, edit tx, :approved(round))
}

export mutation decline(user: User, edit db: State, edit tx: Tx, seen: Seen<Terms>) {
  var found = gown.find_to(db, user, seen.value.id, :answer_try_on)
  seen.check_unchanged(found.terms())
  _ = found.order.set_outcome(:declined)
  found.save(edit db, edit tx, :declined)
}
