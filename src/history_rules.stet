// How an order and its history have to agree. `State.rules` puts these to every change. `was` is
// none for a new order.
import time
import server/private_rows { Private }
import server/saved_state { Tx }
import ./history { Event, Happening }
import ./order { Answer, Order, Question, Stage }
import ./order_rules { inside }
import ./quotes { Fitting }

// The parts of an order that its history follows.
data Progress { wedding: time.Date, fitting: Fitting?, answer: Answer, stage: Stage }

fn progress_of(stored: Private<Order>?) -> Progress? {
  Order { wedding, fitting, answer, stage, .. } = inside(try stored)
  Progress { wedding, fitting, answer, stage }
}

pub fn needs_an_entry(was: Private<Order>?, now: Private<Order>?) -> Bool {
  progress_of(now) != progress_of(was)
}

// Whether a new entry says who made this change and when, and all that it did to the order.
pub fn is_true(tx: Tx, entry: Private<Event>?, was: Private<Order>?, now: Private<Order>?) -> Bool {
  Event { at, by_id, what } = inside(entry else return false)
  reached = progress_of(now) else return false
  if at != tx.now or by_id != tx.user_id { return false }
  earlier = progress_of(was) else return what is :placed and reached.is_new()
  reached != earlier and reached == earlier.after(what)
}

fn Progress.is_new(self) -> Bool {
  @fitting is none and @answer is :unanswered and @stage is :uncut
}

fn Progress.after(self, what: Happening) -> Progress {
  number = @fitting?.number else 0
  match what {
    :placed => self
    :measured(taken) => Progress {
      ..self,
      fitting: Fitting { number: number + 1, body: taken.body },
    }
    :confirmed(quote) => Progress { ..self, answer: :confirmed(quote) }
    :questioned(message) => Progress {
      ..self,
      answer: :questioned(Question { fitting_number: number, message }),
    }
    :moved(wedding) => Progress { ..self, wedding }
    :cut => Progress { ..self, stage: :cut }
    :ready => Progress { ..self, stage: :ready }
    :canceled => Progress { ..self, stage: :canceled }
  }
}
