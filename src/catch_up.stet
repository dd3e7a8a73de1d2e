// Early releases didn't carry a fitting over to its bride's other gowns. So before the server takes
// any request, each uncut gown that has older figures is given her latest.
import server/backend { Tx }
import server/private_rows { Private }
import server/rules
import ../share/chart { Measurements }
import ./history
import ./notices
import ./order_rules { inside }
import ./state { database, State }

// This reads every bride's orders with no user, so it mustn't return anything. Each gown is a
// change of its own, and a start that's cut short leaves the rest to the next.
pub fn all_gowns() {
  for id in outdated_ids(database.state()) {
    database.change(rules.no_caller(), (db, tx) => save(edit db, edit tx, id))
  }
}

fn outdated_ids(db: State) -> List<Text> {
  var ids = List<Text>(), latest = Map<Text, Measurements?>()
  for row in db.orders.all() {
    (bride_id, order) = (row.value().owner, inside(row.value()))
    if order.stage is not :uncut { continue }
    if not latest.has(bride_id) { latest[bride_id] = her_latest(db, bride_id) }
    if order.has_older_figures(latest[bride_id]) { ids.push(row.key()) }
  }

  ids
}

fn save(edit db: State, edit tx: Tx, id: Str) {
  stored = db.orders.get(id) else panic("an order is never removed")
  order = inside(stored)
  body = her_latest(db, stored.owner) else return
  if order.stage is not :uncut or not order.has_older_figures(body) { return }
  db.orders.put(id, Private(stored.owner, order.with_figures(body)))
  history.record(edit db, edit tx, id, stored.owner, :caught_up(body))
  notices.add(edit tx, stored.owner, id, :caught_up)
}

// A start has no user to give to `history.latest_figures`.
fn her_latest(db: State, bride_id: Str) -> Measurements? {
  claim history.are_her_latest(db, bride_id, result)

  history.search_for_figures(db, bride_id, stored => inside(stored))
}
