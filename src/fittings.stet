// A fitter measures a bride, who then confirms the result or asks for it to be checked.
import calls { Seen }
import server/backend { Tx, User }
import ../share/chart { Measurements }
import ./access
import ./gown
import ./gown { Terms }
import ./history { Measuring }
import ./notices
import ./order { Message, Note, Question }
import ./quotas
import ./roles
import ./state { State }
import ./summaries
import ./summaries { is_queue_of, queue, Summary }
import ./visits { Visit }

pub data Diary {
  to_measure: List<Summary>,
  to_confirm: List<Summary>,
  to_try_on: List<Summary>,
  to_approve: List<Summary>,
}

export query diary(user: User, db: State) -> Diary {
  claim succeeds == roles.can_measure(user.role)
  claim if succeeds {
    is_queue_of(db, result.to_measure, [:to_measure, :questioned])
  }

  claim if succeeds {
    is_queue_of(db, result.to_confirm, [:to_confirm, :to_reconfirm])
  }

  claim if succeeds { is_queue_of(db, result.to_try_on, [:cut]) }
  claim if succeeds { is_queue_of(db, result.to_approve, [:to_approve]) }

  access.check_can_measure(user)
  listed = summaries.all(db, user)
  Diary {
    to_measure: queue(listed, [:to_measure, :questioned]),
    to_confirm: queue(listed, [:to_confirm, :to_reconfirm]),
    to_try_on: queue(listed, [:cut]),
    to_approve: queue(listed, [:to_approve]),
  }
}

export mutation measure(
  user: User,
  edit db: State,
  edit tx: Tx,
  seen: Seen<Terms>,
  body: Measurements,
  note: Note = "",
) {
  found = gown.find_to(db, user, seen.value.id, :measure)
  seen.check_unchanged(found.terms())
  visit = Visit(edit tx, found, :fitting(Measuring { body, note }))
  changed = visit.save(user, edit db)
  for id in changed { notices.add(edit tx, found.bride_id, id, :measured) }
}

export mutation confirm(user: User, edit db: State, edit tx: Tx, seen: Seen<Terms>) {
  var found = gown.find_to(db, user, seen.value.id, :confirm)
  seen.check_unchanged(found.terms())

  // It's confirming that's limited, and not questioning, so that she can always stop a cut.
  if seen.value.status is :questioned and quotas.is_history_full(db, found.id) {
    fail calls.invalid("This order has been changed many times, so wait for a fitter to check it.")
  }

  quote = found.terms().quote else panic("it has been measured")
  found.order.set_answer(:confirmed(quote))
  found.save(edit db, edit tx, :confirmed(quote))
}

// This also withdraws a confirmation.
export mutation question(
  user: User,
  edit db: State,
  edit tx: Tx,
  seen: Seen<Terms>,
  message: Message,
) {
  var found = gown.find_to(db, user, seen.value.id, :question)
  seen.check_unchanged(found.terms())
  fitting_number = found.order.fitting?.number else panic("it has been measured")
  found.order.set_answer(:questioned(Question { fitting_number, message }))
  found.save(edit db, edit tx, :questioned(message))
}
