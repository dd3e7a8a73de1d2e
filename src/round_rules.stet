// How a cut gown's try-ons and rounds may change. `State.rules` puts each of these to every order
// that a change touches. They don't ask Order's methods, so that a slip there can't get past them.
import server/private_rows { Private }
import server/saved_state { Tx }
import ../share/rounds
import ../share/rounds { Cutting, Figures, Round }
import ./order { Order, TryOn }
import ./order_rules { inside }
import ./roles
import ./state { State }

pub fn has_a_new_try_on(was: Private<Order>?, now: Private<Order>?) -> Bool {
  try_on_of(now)?.number != try_on_of(was)?.number
}

// Whether a new try-on is by a fitter, on a cut gown that has no approved round still to be done.
pub fn is_tried_on_in_turn(tx: Tx, was: Private<Order>?, now: Private<Order>?) -> Bool {
  earlier = inside(was else return false)
  roles.can_measure(tx.role)
    and earlier.stage is :cut
    and earlier.try_on?.outcome != :approved
    and try_on_of(now)?.number == (earlier.try_on?.number else 0) + 1
}

// Whether a new try-on starts from what the gown fits, at its own rate, and is put to its bride if
// there's any work.
pub fn is_planned(db: State, was: Private<Order>?, now: Private<Order>?) -> Bool {
  earlier = inside(was else return false)
  cutting = cutting_of(db, earlier) else return false
  TryOn { round, outcome, .. } = try_on_of(now) else return false
  fits = match earlier.try_on {
    none => cutting.cut_to
    some(last) => if last.outcome is :done { last.round.after } else { last.round.before }
  }

  figures = Figures { body: round.body, hem: round.hem }
  round == rounds.plan(cutting, fits, figures, earlier.prices.per_cm_altered)
    and if round.after == fits and round.hem == 0 {
      outcome is :no_work
    } else {
      outcome is :unanswered
    }
}

// A gown only ever fits the figures that it was cut to, or what one of its rounds left it fitting.
pub fn stays_within_limits(db: State, now: Private<Order>?) -> Bool {
  order = inside(now else return true)
  latest = order.try_on else return true
  cutting_of(db, order) is some(cutting) and cutting.allows(latest.round.after)
}

// Whether the same try-on is as it was, or has gone one step on, by the person that it waited for.
pub fn moves_on_in_turn(tx: Tx, was: Private<Order>?, now: Private<Order>?) -> Bool {
  earlier = try_on_of(was) else return true
  latest = try_on_of(now) else return false
  latest.round == earlier.round
    and latest.note == earlier.note
    and match (earlier.outcome, latest.outcome) {
      (:unanswered, :approved | :declined) => now?.owner == tx.user_id
      (:approved, :done) => roles.can_cut(tx.role)
      (old_outcome, outcome) => outcome == old_outcome
    }
}

pub fn charges_what_she_approves(was: Private<Order>?, now: Private<Order>?) -> Bool {
  if try_on_of(was) is some(asked)
      and asked.outcome is :unanswered
      and try_on_of(now)?.outcome == :approved {
    return rounds_of(now) == rounds_of(was) + [asked.round]
  }

  rounds_of(now) == rounds_of(was)
}

pub fn is_ready_with_nothing_waiting(now: Private<Order>?) -> Bool {
  order = inside(now else return true)
  order.stage is not :ready or order.try_on?.outcome is not some(:unanswered | :approved)
}

fn cutting_of(db: State, order: Order) -> Cutting? {
  :confirmed(agreed) = order.answer else return none
  limits = order.limits else try db.styles.get(order.style_id)?.first_limits
  Cutting { fit: agreed.fit, cut_to: agreed.fitting.body, limits }
}

fn try_on_of(stored: Private<Order>?) -> TryOn? { inside(try stored).try_on }
fn rounds_of(stored: Private<Order>?) -> List<Round> { inside(stored else return []).rounds }
