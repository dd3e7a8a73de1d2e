// How a saved order may change. `State.rules` puts each of these to every order that a change
// touches. `was` is none for a new order, and `now` is none for one that's been removed.
import time
import server/private_rows { Private }
import server/saved_state { Tx }
import ../share/chart { Allowances, Measurements }
import ./history
import ./order { Answer, Order, Stage }
import ./quotes
import ./quotes { Fitting }
import ./roles
import ./state { State }

pub fn is_own_or_by_staff(tx: Tx, was: Private<Order>?, now: Private<Order>?) -> Bool {
  now?.owner == tx.user_id or (was is not none and roles.is_staff(tx.role))
}

pub fn keeps_listed_prices(db: State, was: Private<Order>?, now: Private<Order>?) -> Bool {
  stored = now else return false
  order = inside(stored)
  earlier = was else return db.styles.get(order.style_id)?.design.prices == order.prices
  stored.owner == earlier.owner
    and order.style_id == inside(earlier).style_id
    and order.prices == inside(earlier).prices
}

pub fn keeps_listed_look(db: State, was: Private<Order>?, now: Private<Order>?) -> Bool {
  order = inside(now else return true)
  earlier = was else return db.styles.get(order.style_id)?.design.look == order.look
  order.look == inside(earlier).look
}

pub fn starts_with_listed_style(db: State, was: Private<Order>?, now: Private<Order>?) -> Bool {
  order = inside(now else return true)
  was is not none or db.styles.get(order.style_id)?.is_retired == false
}

pub fn becomes_uncut(was: Private<Order>?, now: Private<Order>?) -> Bool {
  stage_of(now) is :uncut and (was is none or stage_of(was) is not :uncut)
}

pub fn is_her_only_one(db: State, id: Str, now: Private<Order>?) -> Bool {
  stored = now else return true
  has_no_other(db, stored.owner, inside(stored).style_id, id)
}

fn has_no_other(db: State, bride_id: Str, style_id: Str, id: Str) -> Bool {
  claim result == no_other_is_uncut(db, bride_id, style_id, id)

  for other in db.order_ids_of(bride_id) {
    if other != id and is_uncut_order_for(db.orders.get(other), style_id) { return false }
  }

  true
}

pub spec fn no_other_is_uncut(db: State, bride_id: Str, style_id: Str, id: Str) -> Bool {
  opaque  // Otherwise it gets in the way of the proofs for the other mutations.

  every other: Text {
    if other != id and db.orders.row(other)?.owner == bride_id {
      not is_uncut_order_for(db.orders.row(other), style_id)
    }
  }
}

pub fn is_uncut_order_for(stored: Private<Order>?, style_id: Str) -> Bool {
  order = inside(stored else return false)
  order.stage is :uncut and order.style_id == style_id
}

pub fn is_restored(was: Private<Order>?, now: Private<Order>?) -> Bool {
  stage_of(was) is :canceled and stage_of(now) is :uncut
}

// Whether an order has what a fitter last measured its bride at. One that hasn't been measured has
// to stay so. `before` is the State that `was` is from.
pub fn has_her_latest_figures(before: State, was: Private<Order>?, now: Private<Order>?) -> Bool {
  stored = now else return true
  own = fitting_of(was) else return fitting_of(now) is none
  latest = last_measured_at(before, stored.owner)
  if latest is none or latest == own.body {
    fitting_of(now) == own
  } else {
    fitting_of(now)?.body == latest
  }
}

// Whether the server, with no user, has given an uncut gown its bride's latest figures in place of
// older ones, held it if she had confirmed it, and changed nothing else. Any code can make a change
// with no user, so the rules let through just this, which is what catch_up.stet does.
pub fn is_caught_up_at_start(
  before: State,
  tx: Tx,
  was: Private<Order>?,
  now: Private<Order>?,
) -> Bool {
  if tx.user_id != "" { return false }
  stored = was else return false
  earlier = inside(stored)
  own = earlier.fitting else return false
  body = last_measured_at(before, stored.owner) else return false
  earlier.stage is :uncut
    and own.body != body
    and inside(now else return false) == Order {
      ..earlier,
      fitting: Fitting { number: own.number + 1, body },
      is_held: earlier.is_held or earlier.answer is :confirmed(_),
    }
}

// This doesn't ask `history.search_for_figures`, since the rules check what was saved from that.
fn last_measured_at(db: State, bride_id: Str) -> Measurements? {
  claim history.are_her_latest(db, bride_id, result)

  for key in reverse history.her_entry_keys(db, bride_id) {
    stored = db.history.get(key) else panic("its key was just found")
    if history.figures_taken(inside(stored).what) is some(body) { return body }
  }

  none
}

// Whether a gown that's canceled or restored is on hold if, and only if, it was before or its
// bride's confirmation no longer stands.
pub fn saves_its_hold(db: State, was: Private<Order>?, now: Private<Order>?) -> Bool {
  order = inside(now else return true)
  if (stage_of(was) is :canceled) == (order.stage is :canceled) { return true }
  has_lapsed = order.fitting is not none
    and order.answer is :confirmed(_)
    and (order.fitting != fitting_of(was) or not is_up_to_date(db, order))
  order.is_held == (is_held(was) or has_lapsed)
}

// Restoring may pass on a fitter's figures, which `has_her_latest_figures` checks.
pub fn is_by_fitter_or_restoring(tx: Tx, was: Private<Order>?, now: Private<Order>?) -> Bool {
  (old_fitting, fitting) = (fitting_of(was), fitting_of(now))
  fitting == old_fitting
    or ((roles.can_measure(tx.role) or is_restored(was, now))
      and fitting?.number == (old_fitting?.number else 0) + 1)
}

// A restored order may have new figures too, but they're from an earlier fitting.
pub fn has_a_new_fitting(was: Private<Order>?, now: Private<Order>?) -> Bool {
  fitting_of(now) != fitting_of(was) and not is_restored(was, now)
}

// This is what makes an order's latest measurements its bride's latest too.
pub fn leaves_no_older_figures(db: State, now: Private<Order>?) -> Bool {
  stored = now else return true
  fitting = inside(stored).fitting else return true
  are_all_measured_at(db, stored.owner, fitting.body)
}

pub fn try_on_leaves_no_older_figures(db: State, now: Private<Order>?) -> Bool {
  stored = now else return true
  latest = inside(stored).try_on else return true
  are_all_measured_at(db, stored.owner, latest.round.body)
}

fn are_all_measured_at(db: State, bride_id: Str, body: Measurements) -> Bool {
  claim result == none_has_other_figures(db, bride_id, body)

  for id in db.order_ids_of(bride_id) {
    if has_other_figures(db.orders.get(id), body) { return false }
  }

  true
}

spec fn none_has_other_figures(db: State, bride_id: Str, body: Measurements) -> Bool {
  opaque  // Otherwise it gets in the way of the proofs for the mutations that measure nobody.

  every id: Text {
    if db.orders.row(id)?.owner == bride_id { not has_other_figures(db.orders.row(id), body) }
  }
}

fn has_other_figures(stored: Private<Order>?, body: Measurements) -> Bool {
  stage_of(stored) is :uncut and fitting_of(stored) is some(fitting) and fitting.body != body
}

pub fn is_answered_by_bride(tx: Tx, was: Private<Order>?, now: Private<Order>?) -> Bool {
  answer_of(now) == answer_of(was) or now?.owner == tx.user_id
}

pub fn keeps_its_hold(was: Private<Order>?, now: Private<Order>?) -> Bool {
  is_held(now) or not is_held(was)
}

pub fn confirms_latest(db: State, was: Private<Order>?, now: Private<Order>?) -> Bool {
  order = inside(now else return true)
  order.answer == answer_of(was) or order.answer is not :confirmed(_) or is_up_to_date(db, order)
}

pub fn is_marked_by_cutter(tx: Tx, was: Private<Order>?, now: Private<Order>?) -> Bool {
  stage_of(now) == stage_of(was)
    or stage_of(now) is :canceled
    or is_restored(was, now)
    or roles.can_cut(tx.role)
}

pub fn is_cut_as_confirmed(db: State, was: Private<Order>?, now: Private<Order>?) -> Bool {
  order = inside(now else return true)
  if stage_of(was) is not :uncut or order.stage is :uncut | :canceled { return true }
  order.answer == answer_of(was) and not is_held(was) and is_up_to_date(db, order)
}

// An earlier release could leave an order with older figures than its bride's latest, so this asks
// her histories. `before` is the State that `was` is from.
pub fn is_cut_to_her_latest(before: State, was: Private<Order>?, now: Private<Order>?) -> Bool {
  stored = now else return true
  if stage_of(was) is not :uncut or stage_of(now) is :uncut | :canceled { return true }
  latest = last_measured_at(before, stored.owner)
  latest is none or latest == fitting_of(now)?.body
}

pub fn stays_settled(was: Private<Order>?, now: Private<Order>?) -> Bool {
  (old_stage, stage) = (stage_of(was), stage_of(now))
  if old_stage is :uncut { return true }
  (fitting_of(now) == fitting_of(was) or is_restored(was, now))
    and answer_of(now) == answer_of(was)
    and (stage == old_stage or (old_stage is :cut and stage is :ready) or is_restored(was, now))
    and (old_stage is :cut or wedding_of(now) == wedding_of(was))
}

pub fn is_cut_before_ready(was: Private<Order>?, now: Private<Order>?) -> Bool {
  stage_of(now) is not :ready or stage_of(was) is :cut | :ready
}

pub fn keeps_its_limits(db: State, was: Private<Order>?, now: Private<Order>?) -> Bool {
  order = inside(now else return true)
  if stage_of(was) is :uncut and order.stage is :cut | :ready {
    return order.limits == db.styles.get(order.style_id)?.design.chart.allowances
  }

  order.limits == limits_of(was)
}

// Whether the bride has confirmed the latest measurements, with the size and price that they call
// for. This doesn't ask `Order.status`, so that a slip there can't get past the rules too.
pub fn is_up_to_date(db: State, order: Order) -> Bool {
  style = db.styles.get(order.style_id) else return false
  fitting = order.fitting else return false
  order.answer == :confirmed(quotes.quote(style.design.chart, order.prices, fitting))
}

fn fitting_of(stored: Private<Order>?) -> Fitting? { inside(try stored).fitting }
fn wedding_of(stored: Private<Order>?) -> time.Date? { inside(try stored).wedding }
fn limits_of(stored: Private<Order>?) -> Allowances? { inside(try stored).limits }
fn answer_of(stored: Private<Order>?) -> Answer { inside(stored else return :unanswered).answer }
fn is_held(stored: Private<Order>?) -> Bool { inside(stored else return false).is_held }
fn stage_of(stored: Private<Order>?) -> Stage { inside(stored else return :uncut).stage }

// main.stet lets only the rules and a start get here, since this reads any bride's rows.
pub fn inside<T: Copy>(stored: Private<T>) -> T {
  stored.read(private_rows.read_as(stored.owner)) else panic("that's its owner's reader")
}
