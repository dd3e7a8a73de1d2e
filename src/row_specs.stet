// What a loop over orders does to their rows, for the claims in visits.stet and holds.stet.
import server/private_rows { Private }
import ./history { Event }
import ./order_rules { inside }
import ./state { State }

// The rules' proofs need to know the row's parts, and the privacy proof needs the whole.
pub spec fn is_row<T: Copy>(stored: Private<T>, owner: Text, row: T) -> Bool {
  stored.owner == owner
    and identical(inside(stored), row)
    and identical(stored, Private(owner, row))
}

pub spec fn gains_entry(
  before: State,
  after: State,
  id: Text,
  entry_id: Text,
  owner: Text,
  event: Event,
) -> Bool {
  after.history.count_in(:under(id)) == before.history.count_in(:under(id)) + 1
    and before.history.row((id, entry_id)) is none
    and after.history.row((id, entry_id)) is some(entry)
    and is_row(entry, owner, event)
    and every key: (Text, Text) {
      if key.0 == id and key.1 != entry_id {
        identical(after.history.row(key), before.history.row(key))
      }
    }
}

pub spec fn keeps_history(before: State, after: State, id: Text) -> Bool {
  after.history.count_in(:under(id)) == before.history.count_in(:under(id))
    and every key: (Text, Text) {
      if key.0 == id { identical(after.history.row(key), before.history.row(key)) }
    }
}

pub spec fn is_untouched(before: State, after: State, id: Text) -> Bool {
  identical(after.orders.row(id), before.orders.row(id)) and keeps_history(before, after, id)
}

pub spec fn only_orders_differ(before: State, after: State) -> Bool {
  identical(after, State { ..before, orders: after.orders, history: after.history })
    and after.orders.has_same_origin(before.orders)
    and after.history.has_same_origin(before.history)
}
