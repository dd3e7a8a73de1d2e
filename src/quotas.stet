// Anyone can join as a bride, and nothing that she saves is ever deleted. So these put an end to
// what she can add with no help from staff, far beyond what a real bride needs.
import calls
import ./access { FoundOrder }
import ./history
import ./state { State }

const max_canceled_orders = 50
const max_history_entries = 100

// Her other orders need no limit, since she has at most one uncut gown of each style.
pub fn check_room_for_an_order(hers: [FoundOrder]) {
  if hers.count(it => it.order.stage is :canceled) >= max_canceled_orders {
    fail calls.invalid("An account with {max_canceled_orders} canceled orders can't place another.")
  }
}

pub fn is_history_full(db: State, order_id: Str) -> Bool {
  claim result == (db.history.count_in(:under(order_id)) >= max_history_entries)

  // privacy.stet needs it in this form.
  claim result == (history.entry_keys(db, order_id).size >= max_history_entries)

  history.entry_keys(db, order_id).size >= max_history_entries
}
