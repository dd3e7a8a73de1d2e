// Saving the holds that an edit of a style's chart causes.
import server/backend { User }
import server/private_rows { Private }
import ../share/chart { Chart }
import ./access
import ./history { Event }
import ./order { Order }
import ./order_rules { inside }
import ./queue_rules
import ./row_specs { gains_entry, is_row, is_untouched, keeps_history, only_orders_differ }
import ./state { State }

// Each history that the edit is written in has it under `entry_id`.
pub data ChartEdit {
  style_id: Text,
  old_chart: Chart,
  new_chart: Chart,
  at: Moment,
  by_id: Text,
  entry_id: Text,
}

pub data Hold { order_id: Text, bride_id: Text }

// Returns the gowns that it has taken out of the queue. It doesn't save the chart itself.
pub fn ChartEdit.save_holds(self, user: User, edit db: State) -> List<Hold> {
  claim never fails  // So nothing in an order can stop the edit.
  claim @is_saved(old db, db)

  var holds = List<Hold>()
  ids = db.orders.all().keys()
  for done, id in ids {
    invariant only_orders_differ(old db, db)
    invariant every other: Text {
      if ids[..done].has(other) and @reaches(old db, other) {
        @is_saved_on(old db, db, other)
      } else {
        is_untouched(old db, db, other)
      }
    }

    prove not ids[..done].has(id)
    if @save_on(user, edit db, id) is some(hold) { holds.push(hold) }
  }

  holds
}

fn ChartEdit.save_on(self, user: User, edit db: State, id: Text) -> Hold? {
  claim only_orders_differ(old db, db)
  claim every other: Text {
    if other == id and @reaches(old db, id) {
      @is_saved_on(old db, db, other)
    } else {
      is_untouched(old db, db, other)
    }
  }

  stored = db.orders.get(id) else panic("its id was just found")
  order = access.unlock(user, stored) else panic("a cutter sees every order")
  if not @changes(order) { return none }
  db.orders.put(id, Private(stored.owner, @edited(order)))
  prove db.orders.row(id) is some(now) and is_row(now, stored.owner, @edited(inside(stored)))
  if not @was_queued(order) { return none }
  db.history.insert((id, @entry_id), Private(stored.owner, @entry()))
  prove gains_entry(old db, db, id, @entry_id, stored.owner, @entry())
  Hold { order_id: id, bride_id: stored.owner }
}

fn ChartEdit.edited(self, order: Order) -> Order { order.after_edit(@old_chart, @new_chart) }

fn ChartEdit.changes(self, order: Order) -> Bool {
  order.style_id == @style_id and @edited(order).is_held != order.is_held
}

fn ChartEdit.was_queued(self, order: Order) -> Bool { order.status(@old_chart) is :confirmed }

fn ChartEdit.entry(self) -> Event { Event { at: @at, by_id: @by_id, what: :held } }

// ## What the claims mean
// They say all that an edit does to orders, since the proofs of `State.rules` and of privacy can't
// see inside the loop.

pub spec fn ChartEdit.is_saved(self, before: State, after: State) -> Bool {
  only_orders_differ(before, after) and every id: Text {
    if @reaches(before, id) {
      @is_saved_on(before, after, id)
    } else {
      is_untouched(before, after, id)
    }
  }
}

spec fn ChartEdit.reaches(self, db: State, id: Text) -> Bool {
  db.orders.row(id) is some(stored) and @changes(inside(stored))
}

spec fn ChartEdit.is_saved_on(self, before: State, after: State, id: Text) -> Bool {
  before.orders.row(id) is some(was)
    and after.orders.row(id) is some(now)
    and is_row(now, was.owner, @edited(inside(was)))
    and if @was_queued(inside(was)) {
      gains_entry(before, after, id, @entry_id, was.owner, @entry())
    } else {
      keeps_history(before, after, id)
    }
}

// With its holds saved, and then its chart, an edit keeps the rule about the queue.
pub proof fn queues_no_gown(chart_edit: ChartEdit, before: State, with_holds: State, after: State) {
  require chart_edit.is_saved(before, with_holds)
  require identical(after, State { ..with_holds, styles: after.styles })
  require before.styles.row(chart_edit.style_id) is some(was)
    and identical(was.design.chart, chart_edit.old_chart)
  require after.styles.row(chart_edit.style_id) is some(now)
    and identical(now.design.chart, chart_edit.new_chart)

  claim queue_rules.each_stays_or_is_held(before, after, chart_edit.style_id)

  prove every id: Text {
    if queue_rules.stays_or_is_held(before, after, chart_edit.style_id, id) returns does { does }
  } by {
    cases chart_edit.reaches(before, id)
  }
}
