// How a saved order may change. `State.rules` runs these after every change, whatever made it.
import server/private_rows { Private }
import server/saved_state { Tx }
import ./order { Order }
import ./quotes { Fitting }
import ./roles
import ./state { State }

pub fn enforce(before: State, after: State, edit tx: Tx) {
  only_own = after.orders.all_changes(before.orders, (_, was, now) => {
    now is some(stored)
      and (stored.owner == tx.user_id or (was is not none and roles.is_staff(tx.role)))
  })

  tx.guard_rule("a bride places her own order, and no other bride can change it", only_own)

  keeps_prices = after.orders.all_changes(before.orders, (_, was, now) => {
    stored = now else return false
    order = inside(stored)
    if was is some(earlier) {
      stored.owner == earlier.owner
        and order.style_id == inside(earlier).style_id
        and order.prices == inside(earlier).prices
    } else {
      after.styles.get(order.style_id)?.design.prices == order.prices
    }
  })

  tx.guard_rule("an order keeps its bride, its style and the prices that were listed", keeps_prices)

  by_fitter = after.orders.all_changes(before.orders, (_, was, now) => {
    (old_fitting, fitting) = (fitting_of(was), fitting_of(now))
    fitting == old_fitting
      or (roles.can_measure(tx.role) and fitting?.number == (old_fitting?.number else 0) + 1)
  })

  tx.guard_rule("only a fitter changes measurements, and each set has the next number", by_fitter)
}

fn fitting_of(stored: Private<Order>?) -> Fitting? { inside(try stored).fitting }

// main.stet lets only the rules get here, since this reads any bride's order.
fn inside(stored: Private<Order>) -> Order {
  stored.read(private_rows.read_as(stored.owner)) else panic("that's its owner's reader")
}
