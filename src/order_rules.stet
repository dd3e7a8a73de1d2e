// How a saved order may change. `State.rules` runs these after every change, whatever made it.
import server/private_rows { Private }
import server/saved_state { Tx }
import ./order { Answer, Order }
import ./quotes
import ./quotes { Fitting }
import ./roles
import ./state { State }

pub fn enforce(before: State, after: State, edit tx: Tx) {
  only_own = after.orders.all_changes(before.orders, (_, was, now) => {
    now is some(stored)
      and (stored.owner == tx.user_id or (was is not none and roles.is_staff(tx.role)))
  })

  tx.guard_rule("a bride places her own order, and no other bride can change it", only_own)

  keeps_prices = after.orders.all_changes(before.orders, (_, was, now) => {
    stored = now else return false
    order = inside(stored)
    if was is some(earlier) {
      stored.owner == earlier.owner
        and order.style_id == inside(earlier).style_id
        and order.prices == inside(earlier).prices
    } else {
      after.styles.get(order.style_id)?.design.prices == order.prices
    }
  })

  tx.guard_rule("an order keeps its bride, its style and the prices that were listed", keeps_prices)

  by_fitter = after.orders.all_changes(before.orders, (_, was, now) => {
    (old_fitting, fitting) = (fitting_of(was), fitting_of(now))
    fitting == old_fitting
      or (roles.can_measure(tx.role) and fitting?.number == (old_fitting?.number else 0) + 1)
  })

  tx.guard_rule("only a fitter changes measurements, and each set has the next number", by_fitter)

  by_bride = after.orders.all_changes(before.orders, (_, was, now) => {
    answer_of(now) == answer_of(was) or now?.owner == tx.user_id
  })

  tx.guard_rule("nobody answers for a bride", by_bride)

  confirms_quote = after.orders.all_changes(before.orders, (_, was, now) => {
    order = inside(now else return true)
    order.answer == answer_of(was)
      or order.answer is not :confirmed(_)
      or is_up_to_date(after, order)
  })

  tx.guard_rule("a bride can only confirm the quote for her latest measurements", confirms_quote)
}

// Whether the bride has confirmed the latest measurements, with the size and price that they call
// for. This doesn't ask `Order.status`, so that a slip there can't get past the rules too.
fn is_up_to_date(db: State, order: Order) -> Bool {
  style = db.styles.get(order.style_id) else return false
  fitting = order.fitting else return false
  order.answer == :confirmed(quotes.quote(style.design.chart, order.prices, fitting))
}

fn answer_of(stored: Private<Order>?) -> Answer { inside(stored else return :unanswered).answer }

fn fitting_of(stored: Private<Order>?) -> Fitting? { inside(try stored).fitting }

// main.stet lets only the rules get here, since this reads any bride's order.
fn inside(stored: Private<Order>) -> Order {
  stored.read(private_rows.read_as(stored.owner)) else panic("that's its owner's reader")
}
