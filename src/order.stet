// One order as it's saved, and what can be done with it at each step. access.stet says by whom.
import time
import ../share/chart { Chart }
import ../share/pricing { Prices }
import ./quotes
import ./quotes { Fitting, Quote }

pub type Note = Text where it.char_count() <= 500, "Keep this to 500 characters."

pub type Stage = uncut | canceled

// `prices` are those that were listed when the bride ordered, and `fitting` is the latest one.
pub data Order {
  style_id: Text,
  prices: Prices,
  wedding: time.Date,
  wishes: Note,
  fitting: Fitting? = none,
  stage: Stage = :uncut,
}

// The size and price aren't saved with the measurements, but worked out from the style's chart as
// it is now. So editing a chart can't leave an order with a size that the style no longer allows.
pub fn Order.quote(self, chart: Chart) -> Quote? {
  match @stage {
    :uncut => quotes.quote(chart, @prices, try @fitting)
    :canceled => none
  }
}

pub type Status = to_measure | to_confirm | canceled

pub fn Order.status(self) -> Status {
  match @stage {
    :uncut => if @fitting is none { :to_measure } else { :to_confirm }
    :canceled => :canceled
  }
}

pub type Action = measure | move_date | cancel

// Why an order isn't at the right step for an action, or none if it is. The first row that matches
// wins.
pub table wrong_step(status: Status, action: Action) -> Str? {
  :canceled | _ => "This order has been canceled."
  _         | _ => none
}
