// Proves that nothing a bride is sent depends on another bride's orders. Each proof makes the same
// call on two stores, and compares the replies or the refusals. Nothing runs this code.
import calls { Edit, Seen }
import time
import server/backend { Tx, User }
import ../share/chart { Measurements }
import ../share/rounds { Figures }
import ../share/style { Design, Listing }
import ./access
import ./account
import ./cutting
import ./fittings
import ./gown { Terms }
import ./history
import ./holds { ChartEdit }
import ./order { Message, Note }
import ./orders
import ./state { State }
import ./styles
import ./summaries
import ./try_ons
import ./visits { Visit }

// Whether `user` is a bride, and the two stores differ only in other brides' orders and their
// histories. Those can differ in any way, even in how many there are.
spec fn differ_only_in_others(user: User, db: State, other: State) -> Bool {
  user.role == 0
    and identical(other, State { ..db, orders: other.orders, history: other.history })
    and every id: Text {
      if is_hers(user, db, id) or is_hers(user, other, id) {
        identical(db.orders.row(id), other.orders.row(id))
      }
    }
    and every key: (Text, Text) {
      is_anothers(user, db, key.0)
        or is_anothers(user, other, key.0)
        or identical(db.history.row(key), other.history.row(key))
    }
}

// This doesn't ask access.stet, or a slip there would change the claims along with the code.
spec fn is_hers(user: User, db: State, id: Str) -> Bool { db.orders.row(id)?.owner == user.id }

spec fn is_anothers(user: User, db: State, id: Str) -> Bool {
  db.orders.row(id) is some(stored) and stored.owner != user.id
}

type Outcome<T, E> = replied(T) | refused(E)

inline fn outcome<T, E>(call: fn() -> T fails E) -> Outcome<T, E> {
  :replied(call() catch refusal { return :refused(refusal) })
}

// ## What she reads

pub fn her_list_reveals_nothing(user: User, db: State, other: State) -> ProofOnly<Bool>
    fails nothing {
  proved require differ_only_in_others(user, db, other)
  claim result

  proof same_summaries(user, db, other)
  same_reply(db, other, state => orders.list(user, state))
}

pub fn a_history_reveals_nothing(user: User, db: State, other: State, id: Text) -> ProofOnly<Bool>
    fails nothing {
  proved require differ_only_in_others(user, db, other)
  claim result

  proof same_entry_keys(user, db, other, id)
  same_reply(db, other, state => history.of_order(user, state, id))
}

// Every other query that a bride can call.
pub type Query = me | styles | style(id: Text) | order(id: Text) | bench | diary

pub fn other_queries_reveal_nothing(
  user: User,
  db: State,
  other: State,
  query: Query,
) -> ProofOnly<Bool> fails nothing {
  proved require differ_only_in_others(user, db, other)
  claim result

  match query {
    :me => same_reply(db, other, state => account.me(user, state))
    :styles => same_reply(db, other, state => styles.list(user, state))
    :style(id) => same_reply(db, other, state => styles.one(user, state, id))
    :order(id) => same_reply(db, other, state => orders.one(user, state, id))
    :bench => same_reply(db, other, state => cutting.bench(user, state))
    :diary => same_reply(db, other, state => fittings.diary(user, state))
  }
}

inline fn same_reply<T, E>(
  db: State,
  other: State,
  query: fn(State) -> T fails E,
) -> ProofOnly<Bool> {
  (here, there) = (outcome(() => query(db)), outcome(() => query(other)))
  proof_only(identical(here, there))
}

// ## What anyone writes
// These cover each mutation that can look inside an order. The caller is the bride or anyone else.

spec fn start_alike(bride: User, caller: User, db: State, other: State) -> Bool {
  differ_only_in_others(bride, db, other) and if caller.id == bride.id { identical(caller, bride) }
}

// Her own call gets the same answer from both stores, and nobody's call copies what differs between
// them to a row that she can read.
spec fn end_alike<T, E>(
  bride: User,
  caller: User,
  db: State,
  other: State,
  here: Outcome<T, E>,
  there: Outcome<T, E>,
) -> Bool {
  differ_only_in_others(bride, db, other) and if caller.id == bride.id { identical(here, there) }
}

// These share one proof, since the same steps do for each. Try a new decision here first. Every
// other mutation has a proof of its own, for one of two reasons: it needs a lemma about the rows
// that it walks, or it writes to several orders.
pub type Decision =
  | question(Message)
  | mark_cut
  | approve(warning: Seen<Measurements?>)
  | decline
  | mark_done
  | mark_ready
  | cancel

fn Decision.make(self, user: User, edit db: State, edit tx: Tx, seen: Seen<Terms>) {
  match self {
    :question(message) => fittings.question(user, edit db, edit tx, seen, message)
    :mark_cut => cutting.mark_cut(user, edit db, edit tx, seen)
    :approve(warning) => try_ons.approve(user, edit db, edit tx, seen, warning: warning)
    :decline => try_ons.decline(user, edit db, edit tx, seen)
    :mark_done => cutting.mark_done(user, edit db, edit tx, seen)
    :mark_ready => cutting.mark_ready(user, edit db, edit tx, seen)
    :cancel => orders.cancel(user, edit db, edit tx, seen)
  }
}

pub fn deciding_reveals_nothing(
  bride: User,
  caller: User,
  edit db: State,
  edit other: State,
  edit tx: Tx,
  edit other_tx: Tx,
  seen: Seen<Terms>,
  decision: Decision,
) -> ProofOnly<Bool> fails nothing {
  proved require start_alike(bride, caller, db, other) and identical(tx, other_tx)
  claim result

  spec is_her_gown = is_hers(bride, db, seen.value.id)
  here = outcome(() => decision.make(caller, edit db, edit tx, seen))
  there = outcome(() => decision.make(caller, edit other, edit other_tx, seen))
  prove if caller.id == bride.id { identical(here, there) }
  prove differ_only_in_others(bride, db, other) by { cases is_her_gown }
  proof_only(end_alike(bride, caller, db, other, here, there))
}

pub fn confirming_reveals_nothing(
  bride: User,
  caller: User,
  edit db: State,
  edit other: State,
  edit tx: Tx,
  edit other_tx: Tx,
  seen: Seen<Terms>,
) -> ProofOnly<Bool> fails nothing {
  proved require start_alike(bride, caller, db, other) and identical(tx, other_tx)
  claim result

  proof same_entry_keys(bride, db, other, seen.value.id)
  here = outcome(() => fittings.confirm(caller, edit db, edit tx, seen))
  there = outcome(() => fittings.confirm(caller, edit other, edit other_tx, seen))
  prove if caller.id == bride.id { identical(here, there) }
  proof_only(end_alike(bride, caller, db, other, here, there))
}

pub fn restoring_reveals_nothing(
  bride: User,
  caller: User,
  edit db: State,
  edit other: State,
  edit tx: Tx,
  edit other_tx: Tx,
  seen: Seen<Terms>,
) -> ProofOnly<Bool> fails nothing {
  proved require start_alike(bride, caller, db, other) and identical(tx, other_tx)
  claim result

  spec is_her_gown = is_hers(bride, db, seen.value.id)
  proof same_orders(bride, db, other)
  proof same_latest_figures(bride, caller, db, other)
  here = outcome(() => orders.restore(caller, edit db, edit tx, seen))
  there = outcome(() => orders.restore(caller, edit other, edit other_tx, seen))
  prove if caller.id == bride.id { identical(here, there) }
  prove if is_her_gown { (here is :refused(_)) == (there is :refused(_)) }
  prove if is_her_gown { differ_only_in_others(bride, db, other) }
  prove if not is_her_gown { differ_only_in_others(bride, db, other) }
  proof_only(end_alike(bride, caller, db, other, here, there))
}

pub fn measuring_reveals_nothing(
  bride: User,
  caller: User,
  edit db: State,
  edit other: State,
  edit tx: Tx,
  edit other_tx: Tx,
  seen: Seen<Terms>,
  body: Measurements,
  note: Note,
) -> ProofOnly<Bool> fails nothing {
  proved require start_alike(bride, caller, db, other) and identical(tx, other_tx)
  claim result

  spec is_her_gown = is_hers(bride, db, seen.value.id)
  here = outcome(() => fittings.measure(caller, edit db, edit tx, seen, body, note: note))
  there = outcome(() => fittings.measure(caller, edit other, edit other_tx, seen, body, note: note))
  prove if caller.id == bride.id { identical(here, there) }
  prove if is_her_gown { (here is :refused(_)) == (there is :refused(_)) }
  prove if is_her_gown and here is :replied(_) { differ_only_in_others(bride, db, other) }

  // A refusal saves nothing, and another bride's fitting reaches none of her rows.
  prove if is_her_gown and here is :refused(_) { differ_only_in_others(bride, db, other) }
  prove if not is_her_gown { differ_only_in_others(bride, db, other) }
  proof_only(end_alike(bride, caller, db, other, here, there))
}

pub fn trying_on_reveals_nothing(
  bride: User,
  caller: User,
  edit db: State,
  edit other: State,
  edit tx: Tx,
  edit other_tx: Tx,
  seen: Seen<Terms>,
  figures: Figures,
  note: Note,
) -> ProofOnly<Bool> fails nothing {
  proved require start_alike(bride, caller, db, other) and identical(tx, other_tx)
  claim result

  spec is_her_gown = is_hers(bride, db, seen.value.id)
  here = outcome(() => try_ons.record(caller, edit db, edit tx, seen, figures, note: note))
  there =
    outcome(() => try_ons.record(caller, edit other, edit other_tx, seen, figures, note: note))
  prove if caller.id == bride.id { identical(here, there) }
  prove if is_her_gown { (here is :refused(_)) == (there is :refused(_)) }
  prove if is_her_gown and here is :replied(_) { differ_only_in_others(bride, db, other) }

  // A refusal saves nothing, and another bride's try-on reaches none of her rows.
  prove if is_her_gown and here is :refused(_) { differ_only_in_others(bride, db, other) }
  prove if not is_her_gown { differ_only_in_others(bride, db, other) }
  proof_only(end_alike(bride, caller, db, other, here, there))
}

pub fn moving_a_date_reveals_nothing(
  bride: User,
  caller: User,
  edit db: State,
  edit other: State,
  edit tx: Tx,
  edit other_tx: Tx,
  id: Text,
  wedding: Edit<time.Date>,
) -> ProofOnly<Bool> fails nothing {
  proved require start_alike(bride, caller, db, other) and identical(tx, other_tx)
  claim result

  proof same_entry_keys(bride, db, other, id)
  here = outcome(() => orders.move_date(caller, edit db, edit tx, id, wedding))
  there = outcome(() => orders.move_date(caller, edit other, edit other_tx, id, wedding))
  prove if caller.id == bride.id { identical(here, there) }
  proof_only(end_alike(bride, caller, db, other, here, there))
}

pub fn ordering_reveals_nothing(
  bride: User,
  caller: User,
  edit db: State,
  edit other: State,
  edit tx: Tx,
  edit other_tx: Tx,
  style_id: Text,
  seen: Seen<Listing>,
  wedding: time.Date,
  wishes: Note,
) -> ProofOnly<Bool> fails nothing {
  proved require start_alike(bride, caller, db, other) and identical(tx, other_tx)
  claim result

  proof same_orders(bride, db, other)
  here = outcome(() => orders.place(caller, edit db, edit tx, style_id, seen, wedding, wishes))
  there =
    outcome(() => orders.place(caller, edit other, edit other_tx, style_id, seen, wedding, wishes))
  prove if caller.id == bride.id { (here is :refused(_)) == (there is :refused(_)) }
  prove if caller.id == bride.id { identical(here, there) }
  prove differ_only_in_others(bride, db, other) by { cases caller.id == bride.id }
  proof_only(end_alike(bride, caller, db, other, here, there))
}

pub fn editing_a_style_reveals_nothing(
  bride: User,
  caller: User,
  edit db: State,
  edit other: State,
  edit tx: Tx,
  edit other_tx: Tx,
  id: Text,
  design: Edit<Design>,
) -> ProofOnly<Bool> fails nothing {
  proved require start_alike(bride, caller, db, other) and identical(tx, other_tx)
  claim result

  here = outcome(() => styles.update(caller, edit db, edit tx, id, design))
  there = outcome(() => styles.update(caller, edit other, edit other_tx, id, design))

  prove (here is :refused(_)) == (there is :refused(_))
  prove differ_only_in_others(bride, db, State { ..other, styles: db.styles }) by {
    cases here is :refused(_)
  }

  // The styles are compared row by row, since two tables that have been edited aren't `identical`.
  proof_only(
    end_alike(bride, caller, db, State { ..other, styles: db.styles }, here, there)
      and every style_id: Text {
        identical(db.styles.row(style_id), other.styles.row(style_id))
      }
  )
}

// ## Lemmas

// The prover uses this wherever a visit is saved in two stores.
proof fn same_visit(
  user: User,
  visit: Visit,
  other_visit: Visit,
  db: State,
  other: State,
  saved: State,
  other_saved: State,
) {
  about differ_only_in_others(user, db, other),
    visit.is_saved(db, saved),
    other_visit.is_saved(other, other_saved)

  require differ_only_in_others(user, db, other) and identical(visit, other_visit)
  require visit.is_saved(db, saved) and other_visit.is_saved(other, other_saved)

  claim differ_only_in_others(user, saved, other_saved)
}

// And this wherever an edit's holds are.
proof fn same_holds(
  user: User,
  chart_edit: ChartEdit,
  other_edit: ChartEdit,
  db: State,
  other: State,
  saved: State,
  other_saved: State,
) {
  about differ_only_in_others(user, db, other),
    chart_edit.is_saved(db, saved),
    other_edit.is_saved(other, other_saved)

  require differ_only_in_others(user, db, other) and identical(chart_edit, other_edit)
  require chart_edit.is_saved(db, saved) and other_edit.is_saved(other, other_saved)

  claim differ_only_in_others(user, saved, other_saved)
}

// A walk finds the same keys in both stores, since they're in order and none is left out.
proof fn same_orders(user: User, db: State, other: State) {
  require differ_only_in_others(user, db, other)
  claim identical(access.order_ids(db, user), access.order_ids(other, user))
  claim if access.orders(db, user) returns found {
    if access.orders(other, user) returns other_found { identical(found, other_found) }
  }

  same_members_sorted(access.order_ids(db, user), access.order_ids(other, user), (a, b) => a < b)
}

proof fn same_summaries(user: User, db: State, other: State) {
  require differ_only_in_others(user, db, other)
  claim if summaries.all(db, user) returns here {
    if summaries.all(other, user) returns there { identical(here, there) }
  }

  same_orders(user, db, other)
}

proof fn same_entry_keys(user: User, db: State, other: State, id: Str) {
  require differ_only_in_others(user, db, other)
  claim if is_hers(user, db, id) {
    identical(history.entry_keys(db, id), history.entry_keys(other, id))
  }

  if is_hers(user, db, id) {
    same_members_sorted(history.entry_keys(db, id), history.entry_keys(other, id), (a, b) => a < b)
  }
}

proof fn same_latest_figures(bride: User, caller: User, db: State, other: State) {
  require differ_only_in_others(bride, db, other)
  claim if history.latest_figures(db, caller, bride.id) returns here {
    if history.latest_figures(other, caller, bride.id) returns there { identical(here, there) }
  }
}
