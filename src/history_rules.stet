// How an order and its history have to agree. `State.rules` puts these to every change. `was` is
// none for a new order.
import time
import server/private_rows { Private }
import server/saved_state { Tx }
import ../share/rounds { Round }
import ./history { Event, Happening, Measuring }
import ./order { Answer, Order, Outcome, Question, Stage, TryOn }
import ./order_rules { inside, is_up_to_date }
import ./queue_rules { is_queued }
import ./quotes { Fitting }
import ./state { State }

// The parts of an order that its history follows.
data Progress {
  wedding: time.Date,
  fitting: Fitting?,
  answer: Answer,
  is_held: Bool,
  stage: Stage,
  try_on: TryOn?,
}

fn progress_of(stored: Private<Order>?) -> Progress? {
  Order { wedding, fitting, answer, is_held, stage, try_on, .. } = inside(try stored)
  Progress { wedding, fitting, answer, is_held, stage, try_on }
}

// Saving a hold that a gown was already on isn't a step. `before` is the State that `was` is from.
pub fn needs_an_entry(before: State, was: Private<Order>?, now: Private<Order>?) -> Bool {
  (earlier, reached) = (progress_of(was), progress_of(now))
  reached != earlier and (reached != earlier?.after(:held) or is_queued(before, was))
}

// Whether a new entry that blames the chart is for a queued gown that the chart has now changed.
pub fn is_a_real_hold(before: State, after: State, id: Str, entry: Private<Event>?) -> Bool {
  if inside(entry else return true).what is not :held { return true }
  order = inside(after.orders.get(id) else return false)
  is_queued(before, before.orders.get(id)) and not is_up_to_date(after, order)
}

// Whether a new entry says who made this change and when, and all that it did to the order.
pub fn is_true(tx: Tx, entry: Private<Event>?, was: Private<Order>?, now: Private<Order>?) -> Bool {
  Event { at, by_id, what } = inside(entry else return false)
  reached = progress_of(now) else return false
  if at != tx.now or by_id != tx.user_id { return false }
  if what is :caught_up(_) and by_id != "" { return false }
  earlier = progress_of(was) else return what is :placed and reached.is_new()
  if reached == earlier { return false }

  // Canceling may also save a hold that the gown was already on.
  reached == earlier.after(what)
    or (what is :canceled and reached == earlier.after(:held).after(what))
}

fn Progress.is_new(self) -> Bool {
  @fitting is none
    and @answer is :unanswered
    and not @is_held
    and @stage is :uncut
    and @try_on is none
}

fn Progress.after(self, what: Happening) -> Progress {
  number = @fitting?.number else 0
  match what {
    :placed => self
    :measured(Measuring { body, .. }) | :caught_up(body) => Progress {
      ..self,
      fitting: Fitting { number: number + 1, body },
      is_held: @is_held or @answer is :confirmed(_),
    }
    :confirmed(quote) => Progress { ..self, answer: :confirmed(quote), is_held: false }
    :questioned(message) => Progress {
      ..self,
      answer: :questioned(Question { fitting_number: number, message }),
      is_held: false,
    }
    :held => Progress { ..self, is_held: true }
    :moved(wedding) => Progress { ..self, wedding }
    :cut => Progress { ..self, stage: :cut }
    :tried_on(tried) => Progress {
      ..self,
      try_on: TryOn {
        number: (@try_on?.number else 0) + 1,
        round: tried.round,
        note: tried.note,
        outcome: if tried.round.has_work() { :unanswered } else { :no_work },
      },
    }
    :approved(round) => @with_outcome(round, :approved)
    :declined => @with_outcome(@try_on?.round, :declined)
    :altered(round) => @with_outcome(round, :done)
    :ready => Progress { ..self, stage: :ready }
    :canceled => Progress { ..self, stage: :canceled }
    :restored(_) if @stage is not :canceled => self
    :restored(restoring) => Progress {
      ..self,
      fitting: if restoring.newer_figures is some(body) {
        Fitting { number: number + 1, body }
      } else {
        @fitting
      },
      is_held: restoring.is_held,
      stage: :uncut,
    }
  }
}

// An entry about any other round than the latest stands for no step.
fn Progress.with_outcome(self, round: Round?, outcome: Outcome) -> Progress {
  latest = @try_on else return self
  if latest.round == round {
    Progress { ..self, try_on: TryOn { ..latest, outcome } }
  } else {
    self
  }
}
