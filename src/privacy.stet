// Proves that nothing a bride is sent depends on another bride's orders. Each proof makes the same
// call on two stores, and compares the replies or the refusals. Nothing runs this code.
import server/backend { User }
import ./access
import ./account
import ./cutting
import ./fittings
import ./history
import ./orders
import ./state { State }
import ./styles

// Whether `user` is a bride, and the two stores differ only in other brides' orders and their
// histories. Those can differ in any way, even in how many there are.
spec fn differ_only_in_others(user: User, db: State, other: State) -> Bool {
  user.role == 0
    and identical(other, State { ..db, orders: other.orders, history: other.history })
    and every id: Text {
      if is_hers(user, db, id) or is_hers(user, other, id) {
        identical(db.orders.row(id), other.orders.row(id))
      }
    }
    and every key: (Text, Text) {
      if is_hers(user, db, key.0) { identical(db.history.row(key), other.history.row(key)) }
    }
}

// This doesn't ask access.stet, or a slip there would change the claims along with the code.
spec fn is_hers(user: User, db: State, id: Str) -> Bool { db.orders.row(id)?.owner == user.id }

type Outcome<T, E> = replied(T) | refused(E)

fn outcome<T, E>(call: fn() -> T fails E) -> Outcome<T, E> {
  :replied(call() catch refusal { return :refused(refusal) })
}

// ## What she reads

// Every query that a bride can call.
pub type Query =
  | me
  | styles
  | style(id: Text)
  | orders
  | order(id: Text)
  | history(id: Text)
  | bench
  | diary

pub fn her_queries_reveal_nothing(
  user: User,
  db: State,
  other: State,
  query: Query,
) -> ProofOnly<Bool> fails nothing {
  proved require differ_only_in_others(user, db, other)
  claim result

  match query {
    :me => same_reply(db, other, state => account.me(user, state))
    :styles => same_reply(db, other, state => styles.list(user, state))
    :style(id) => same_reply(db, other, state => styles.one(user, state, id))
    :orders => {
      proof same_order_ids(user, db, other)
      same_reply(db, other, state => orders.list(user, state))
    }
    :order(id) => same_reply(db, other, state => orders.one(user, state, id))
    :history(id) => {
      proof same_entry_keys(user, db, other, id)
      same_reply(db, other, state => history.of_order(user, state, id))
    }
    :bench => same_reply(db, other, state => cutting.bench(user, state))
    :diary => same_reply(db, other, state => fittings.diary(user, state))
  }
}

inline fn same_reply<T, E>(
  db: State,
  other: State,
  query: fn(State) -> T fails E,
) -> ProofOnly<Bool> {
  (here, there) = (outcome(() => query(db)), outcome(() => query(other)))
  proof_only(identical(here, there))
}

// ## Lemmas
// A walk finds the same keys in both stores, since they're in order and none is left out.

proof fn same_order_ids(user: User, db: State, other: State) {
  require differ_only_in_others(user, db, other)
  claim identical(access.order_ids(db, user), access.order_ids(other, user))

  same_members_sorted(access.order_ids(db, user), access.order_ids(other, user), (a, b) => a < b)
}

proof fn same_entry_keys(user: User, db: State, other: State, id: Str) {
  require differ_only_in_others(user, db, other)
  claim if is_hers(user, db, id) {
    identical(history.entry_keys(db, id), history.entry_keys(other, id))
  }

  if is_hers(user, db, id) {
    same_members_sorted(history.entry_keys(db, id), history.entry_keys(other, id), (a, b) => a < b)
  }
}
