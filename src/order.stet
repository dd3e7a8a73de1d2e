// One order as it's saved, and what can be done with it at each step. access.stet says by whom.
import time
import ../share/pricing { Prices }

pub type Note = Text where it.char_count() <= 500, "Keep this to 500 characters."

pub type Stage = uncut | canceled

// `prices` are those that were listed when the bride ordered.
pub data Order {
  style_id: Text,
  prices: Prices,
  wedding: time.Date,
  wishes: Note,
  stage: Stage = :uncut,
}

pub type Status = to_measure | canceled

pub fn Order.status(self) -> Status {
  match @stage {
    :uncut => :to_measure
    :canceled => :canceled
  }
}

pub type Action = move_date | cancel

// Why an order isn't at the right step for an action, or none if it is. The first row that matches
// wins.
pub table wrong_step(status: Status, action: Action) -> Str? {
  :canceled | _ => "This order has been canceled."
  _         | _ => none
}
