// How a gown may join or leave the cutter's queue. A chart can move one with no change to its
// order, so `State.rules` puts these to changed styles as well as to changed orders.
import server/private_rows { Private }
import server/saved_state { Tx }
import ./order { Order }
import ./order_rules { inside, is_up_to_date }
import ./state { State, Style }

pub fn is_queued(db: State, stored: Private<Order>?) -> Bool {
  order = inside(stored else return false)
  order.stage is :uncut and not order.is_held and is_up_to_date(db, order)
}

// Whether this change to an order leaves it out of the queue, or is its bride's answer, or leaves
// alone all that her confirmation rests on. So restoring only queues a gown that she had confirmed.
pub fn joins_by_confirming(db: State, tx: Tx, was: Private<Order>?, now: Private<Order>?) -> Bool {
  stored = now else return true
  earlier = inside(was else return not is_queued(db, now))
  order = inside(stored)
  (stored.owner == tx.user_id and order.answer_count > earlier.answer_count)
    or (order.fitting == earlier.fitting
      and order.answer == earlier.answer
      and order.is_held == earlier.is_held)
    or not is_queued(db, now)
}

pub fn keeps_its_chart(was: Style?, now: Style?) -> Bool {
  was is none or now?.design.chart == was?.design.chart
}

pub fn only_holds_gowns(before: State, after: State, style_id: Str) -> Bool {
  claim result == each_stays_or_is_held(before, after, style_id)

  for id in after.orders.all().keys() {
    if not stays_or_is_held(before, after, style_id, id) { return false }
  }

  true
}

pub spec fn each_stays_or_is_held(before: State, after: State, style_id: Str) -> Bool {
  opaque

  every id: Text {
    if stays_or_is_held(before, after, style_id, id) returns does { does }
  }
}

// If this is a gown of that style, it hasn't joined the queue, or left it with no entry.
pub fn stays_or_is_held(before: State, after: State, style_id: Str, id: Str) -> Bool {
  now = after.orders.get(id) else return true
  if inside(now).style_id != style_id { return true }
  was_queued = is_queued(before, before.orders.get(id))
  is_queued(after, now) == was_queued
    or (was_queued and after.history.count_under(id) == before.history.count_under(id) + 1)
}
