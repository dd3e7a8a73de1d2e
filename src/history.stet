// What has happened to each order, and who did it.
import time
import server/backend { Tx, User }
import server/private_rows { Private }
import ../share/chart { Measurements }
import ../share/rounds { Round }
import ./access
import ./account
import ./order { Message, Note }
import ./order_rules { inside }
import ./quotes { Quote }
import ./state { State }

pub data Measuring { body: Measurements, note: Note }
pub data TryingOn { round: Round, note: Note }

// `newer_figures` are any that replaced the order's own, and `is_held` says if it came back on
// hold.
pub data Restoring { newer_figures: Measurements? = none, is_held: Bool = false }

pub type Happening =
  | placed
  | measured(Measuring)
  | confirmed(Quote)
  | questioned(Message)
  | held  // by an edit of its chart
  | moved(time.Date)
  | cut
  | tried_on(TryingOn)
  | approved(Round)
  | declined
  | altered(Round)
  | ready
  | canceled
  | restored(Restoring)
  | caught_up(Measurements)  // with her latest figures, as the server started

// `by_id` is empty for what the server did by itself.
pub data Event { at: Moment, by_id: Text, what: Happening }

pub fn record(edit db: State, edit tx: Tx, order_id: Str, bride_id: Str, what: Happening) {
  event = Event { at: tx.now, by_id: tx.user_id, what }
  db.history.insert((order_id, tx.new_id()), Private(bride_id, event))
}

pub data Entry { key id: Text, at: Moment, by: Text, what: Happening }

// The newest entry is first.
export query of_order(user: User, db: State, id: Text) -> List<Entry> {
  found = access.order(db, user, id)
  entry_keys(db, found.id).reversed().map(key => entry(db, user, key))
}

// Oldest first. The claims let privacy.stet show that no other order makes a difference to these.
pub fn entry_keys(db: State, order_id: Str) -> List<(Text, Text)> {
  claim every key in result { key.0 == order_id and db.history.row(key) is not none }
  claim every key: (Text, Text) {
    if key.0 == order_id and db.history.row(key) is not none { result.has(key) }
  }

  claim result.strictly_sorted((a, b) => a < b)
  claim result.size == db.history.count_in(:under(order_id))

  db.history.keys_in(:under(order_id))
}

// What a fitter last measured her at, at a fitting or a try-on for any of her gowns.
pub fn latest_figures(db: State, user: User, bride_id: Str) -> Measurements? {
  claim if succeeds { are_her_latest(db, bride_id, result) }

  search_for_figures(db, bride_id, stored => unlocked(user, stored))
}

// The same, for a caller that has its own way to look inside an entry.
pub inline fn search_for_figures(
  db: State,
  bride_id: Str,
  unlock: fn(Private<Event>) -> Event,
) -> Measurements? {
  for key in reverse her_entry_keys(db, bride_id) {
    stored = db.history.get(key) else panic("its key was just found")
    if figures_taken(unlock(stored).what) is some(body) { return body }
  }

  none
}

pub fn figures_taken(what: Happening) -> Measurements? {
  match what {
    :measured(taken) => taken.body
    :tried_on(tried) => tried.round.body
    else => none
  }
}

// For all of her orders, oldest first.
pub fn her_entry_keys(db: State, bride_id: Str) -> List<(Text, Text)> {
  claim every key in result { is_her_entry(db, bride_id, key) }
  claim every key: (Text, Text) {
    if is_her_entry(db, bride_id, key) { result.has(key) }
  }

  claim result.strictly_sorted(is_earlier)

  var keys = List<(Text, Text)>()
  ids = db.order_ids_of(bride_id)
  for done, id in ids {
    invariant every key: (Text, Text) {
      keys.has(key) == (ids[..done].has(key.0) and db.history.row(key) is not none)
    }

    invariant every j in 0..keys.size {
      every i in 0..j { keys[i] != keys[j] }
    }

    keys.append(entry_keys(db, id))
  }

  keys.sorted_by(key => (key.1[..], key.0[..]))
}

fn entry(db: State, user: User, key: (Text, Text)) -> Entry {
  stored = db.history.get(key) else panic("its key was just found")
  event = unlocked(user, stored)
  by: Text = if event.by_id == "" { "The Workroom" } else { account.name_of(db, event.by_id) }
  Entry { id: key.1, at: event.at, by, what: event.what }
}

fn unlocked(user: User, stored: Private<Event>) -> Event {
  access.unlock(user, stored) else panic("it has the same owner as its order")
}

// ## What the claims mean

// Whether she has been measured at `figures`, and at no time since. If there are none, it's whether
// she has never been measured.
pub spec fn are_her_latest(db: State, bride_id: Str, figures: Measurements?) -> Bool {
  opaque  // Otherwise it gets in the way of the proofs for the other mutations.

  if figures is none {
    return every key: (Text, Text) { measured_at(db, bride_id, key) is none }
  }

  any key: (Text, Text) {
    identical(measured_at(db, bride_id, key), figures) and every other: (Text, Text) {
      if is_earlier(key, other) { measured_at(db, bride_id, other) is none }
    }
  }
}

// The prover uses this wherever her latest figures are found twice, from the same entries.
proof fn only_one_set_is_latest(
  db: State,
  other: State,
  bride_id: Str,
  a: Measurements?,
  b: Measurements?,
) {
  about are_her_latest(db, bride_id, a), are_her_latest(other, bride_id, b)

  require are_her_latest(db, bride_id, a) and are_her_latest(other, bride_id, b)
  require every key: (Text, Text) {
    identical(measured_at(db, bride_id, key), measured_at(other, bride_id, key))
  }

  claim identical(a, b)
}

spec fn measured_at(db: State, bride_id: Str, key: (Text, Text)) -> Measurements? {
  if not is_her_entry(db, bride_id, key) { return none }
  match inside(try db.history.row(key)).what {
    :measured(taken) => taken.body
    :tried_on(tried) => tried.round.body
    else => none
  }
}

// A later entry has a greater id. One visit gives all its entries the same.
spec fn is_earlier(a: (Text, Text), b: (Text, Text)) -> Bool {
  a.1 < b.1 or (a.1 == b.1 and a.0 < b.0)
}

spec fn is_her_entry(db: State, bride_id: Str, key: (Text, Text)) -> Bool {
  db.orders.row(key.0)?.owner == bride_id and db.history.row(key) is not none
}
