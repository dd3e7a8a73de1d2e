// Saving what a fitter has measured. A bride has one body, so the new figures also replace any
// older ones on her other uncut gowns.
import server/backend { User }
import server/private_rows { Private }
import ../share/chart { Measurements }
import ./access
import ./history { Event, Measuring, TryingOn }
import ./order { Note, Order, TryOn }
import ./order_rules { inside }
import ./quotes { Fitting }
import ./row_specs { gains_entry, is_row, is_untouched, only_orders_differ }
import ./state { State }

// `order_id` is the gown that she came in for, which gets `try_on` in place of a fitting if there's
// one. Each history that the visit is written in has it under `entry_id`.
pub data Visit {
  bride_id: Text,
  order_id: Text,
  body: Measurements,
  note: Note,
  try_on: TryOn?,
  at: Moment,
  by_id: Text,
  entry_id: Text,
}

// Returns the ids of the orders that it has changed.
pub fn Visit.save(self, user: User, edit db: State) -> List<Text> {
  claim @is_saved(old db, db)

  var changed = List<Text>()
  ids = db.order_ids_of(@bride_id)
  for done, id in ids {
    invariant only_orders_differ(old db, db)
    invariant every other: Text {
      if ids[..done].has(other) and @reaches(old db, other) {
        @is_saved_on(old db, db, other)
      } else {
        is_untouched(old db, db, other)
      }
    }

    prove not ids[..done].has(id)
    if @save_on(user, edit db, id) { changed.push(id) }
  }

  changed
}

// Returns false if it leaves this order alone.
fn Visit.save_on(self, user: User, edit db: State, id: Text) -> Bool {
  proved require db.orders.row(id)?.owner == @bride_id
  claim only_orders_differ(old db, db)
  claim every other: Text {
    if other == id and @reaches(old db, id) {
      @is_saved_on(old db, db, other)
    } else {
      is_untouched(old db, db, other)
    }
  }

  stored = db.orders.get(id) else panic("its id was just found")
  order = access.unlock(user, stored) else panic("a fitter sees every order")
  if not @changes(id, order) { return false }
  if id == @order_id and @try_on is some(try_on) {
    db.orders.put(id, Private(@bride_id, Order { ..order, try_on }))
  } else {
    fitting = Fitting { number: (order.fitting?.number else 0) + 1, body: @body }
    db.orders.put(id, Private(@bride_id, order.with_fitting(fitting)))
  }

  db.history.insert((id, @entry_id), Private(@bride_id, @entry_for(id)))
  true
}

fn Visit.changes(self, id: Str, order: Order) -> Bool {
  id == @order_id
    or (order.stage is :uncut and order.fitting is some(latest) and latest.body != @body)
}

// The fitter's note may be about the gown that she was fitting, so it goes on no other.
fn Visit.entry_for(self, id: Str) -> Event {
  if id == @order_id and @try_on is some(try_on) {
    return Event {
      at: @at,
      by_id: @by_id,
      what: :tried_on(TryingOn { round: try_on.round, note: @note }),
    }
  }

  note: Note = if id == @order_id { @note } else { "Taken at a fitting for another gown." }
  Event { at: @at, by_id: @by_id, what: :measured(Measuring { body: @body, note }) }
}

// ## What the claims mean
// They say all that a visit does to the store, since the proofs of `State.rules` and of privacy
// can't see inside the loop.

pub spec fn Visit.is_saved(self, before: State, after: State) -> Bool {
  only_orders_differ(before, after) and every id: Text {
    if @reaches(before, id) {
      @is_saved_on(before, after, id)
    } else {
      is_untouched(before, after, id)
    }
  }
}

spec fn Visit.reaches(self, db: State, id: Text) -> Bool {
  db.orders.row(id) is some(stored) and stored.owner == @bride_id and @changes(id, inside(stored))
}

spec fn Visit.is_saved_on(self, before: State, after: State, id: Text) -> Bool {
  before.orders.row(id) is some(was)
    and after.orders.row(id) is some(now)
    and if id == @order_id and @try_on is some(try_on) {
      is_row(now, @bride_id, Order { ..inside(was), try_on })
    } else {
      inside(now).fitting is some(fitting)
        and fitting.number == (inside(was).fitting?.number else 0) + 1
        and identical(fitting.body, @body)
        and is_row(now, @bride_id, inside(was).with_fitting(fitting))
    }
    and gains_entry(before, after, id, @entry_id, @bride_id, @entry_for(id))
}
