// Saving what a fitter has measured. A bride has one body, so the new figures also replace any
// older ones on her other uncut gowns.
import server/backend { Tx, User }
import server/private_rows { Private }
import ../share/chart { Measurements }
import ./access
import ./gown { Gown }
import ./history { Event, Happening, Measuring, TryingOn }
import ./order { Order, TryOn }
import ./order_rules { inside }
import ./row_specs { gains_entry, is_row, is_untouched, only_orders_differ }
import ./state { State }

// What a fitter takes: a fitting for a gown that's uncut, or a try-on of one that's cut.
pub type Taken = fitting(Measuring) | try_on(TryOn)

fn Taken.body(self) -> Measurements {
  match self {
    :fitting(measuring) => measuring.body
    :try_on(try_on) => try_on.round.body
  }
}

fn Taken.applied_to(self, order: Order) -> Order {
  match self {
    :fitting(measuring) => order.with_figures(measuring.body)
    :try_on(try_on) => Order { ..order, try_on }
  }
}

fn Taken.happening(self) -> Happening {
  match self {
    :fitting(measuring) => :measured(measuring)
    :try_on(try_on) => :tried_on(TryingOn { round: try_on.round, note: try_on.note })
  }
}

// `order_id` is the gown that she came in for. Each history that the visit is written in has it
// under `entry_id`.
pub data Visit {
  bride_id: Text,
  order_id: Text,
  taken: Taken,
  at: Moment,
  by_id: Text,
  entry_id: Text,
}

pub fn Visit.new(edit tx: Tx, gown: Gown, taken: Taken) -> Visit {
  entry_id = tx.new_id()
  Visit {
    bride_id: gown.bride_id,
    order_id: gown.id,
    taken,
    at: tx.now,
    by_id: tx.user_id,
    entry_id,
  }
}

// Returns the ids of the orders that it has changed.
pub fn Visit.save(self, user: User, edit db: State) -> List<Text> {
  claim @is_saved(old db, db)

  var changed = List<Text>()
  ids = db.order_ids_of(@bride_id)
  for done, id in ids {
    invariant only_orders_differ(old db, db)
    invariant every other: Text {
      if ids[..done].has(other) and @reaches(old db, other) {
        @is_saved_on(old db, db, other)
      } else {
        is_untouched(old db, db, other)
      }
    }

    prove not ids[..done].has(id)
    if @save_on(user, edit db, id) { changed.push(id) }
  }

  changed
}

// Returns false if it leaves this order alone.
fn Visit.save_on(self, user: User, edit db: State, id: Text) -> Bool {
  proved require db.orders.row(id)?.owner == @bride_id
  claim only_orders_differ(old db, db)
  claim every other: Text {
    if other == id and @reaches(old db, id) {
      @is_saved_on(old db, db, other)
    } else {
      is_untouched(old db, db, other)
    }
  }

  stored = db.orders.get(id) else panic("its id was just found")
  order = access.unlock(user, stored) else panic("a fitter sees every order")
  if id != @order_id and not @replaces_figures_of(order) { return false }
  db.orders.put(id, Private(@bride_id, @taken_for(id).applied_to(order)))
  db.history.insert((id, @entry_id), Private(@bride_id, @entry_for(id)))
  true
}

fn Visit.replaces_figures_of(self, other: Order) -> Bool {
  other.stage is :uncut and other.has_older_figures(@taken.body())
}

// Her other gowns get a fitting with the same figures. The fitter's note may be about the gown that
// she was fitting, so it goes on no other.
fn Visit.taken_for(self, id: Str) -> Taken {
  if id == @order_id { return @taken }
  :fitting(Measuring { body: @taken.body(), note: "Taken at a fitting for another gown." })
}

fn Visit.entry_for(self, id: Str) -> Event {
  Event { at: @at, by_id: @by_id, what: @taken_for(id).happening() }
}

// ## What the claims mean
// They say all that a visit does to the store, since the proofs of `State.rules` and of privacy
// can't see inside the loop.

pub spec fn Visit.is_saved(self, before: State, after: State) -> Bool {
  only_orders_differ(before, after) and every id: Text {
    if @reaches(before, id) {
      @is_saved_on(before, after, id)
    } else {
      is_untouched(before, after, id)
    }
  }
}

spec fn Visit.reaches(self, db: State, id: Text) -> Bool {
  stored = db.orders.row(id) else return false
  Order { stage, fitting, .. } = inside(stored)
  stored.owner == @bride_id
    and (id == @order_id
      or (stage is :uncut and fitting is some(own) and own.body != @taken.body()))
}

spec fn Visit.is_saved_on(self, before: State, after: State, id: Text) -> Bool {
  stored = before.orders.row(id) else return false
  now = after.orders.row(id) else return false
  was = inside(stored)
  is_held = was.is_held or was.answer is :confirmed(_)
  gains_entry(before, after, id, @entry_id, @bride_id, @entry_for(id))
    and if id == @order_id and @taken is :try_on(try_on) {
      is_row(now, @bride_id, Order { ..was, try_on })
    } else {
      inside(now).fitting is some(fitting)
        and fitting.number == (was.fitting?.number else 0) + 1
        and identical(fitting.body, @taken.body())
        and is_row(now, @bride_id, Order { ..was, fitting, is_held })
    }
}
