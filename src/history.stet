// What has happened to each order, and who did it.
import time
import server/backend { Tx, User }
import server/private_rows { Private }
import ../share/chart { Measurements }
import ./access
import ./account
import ./order { Message, Note }
import ./quotes { Quote }
import ./state { State }

pub data Measuring { body: Measurements, note: Note }

pub type Happening =
  | placed
  | measured(Measuring)
  | confirmed(Quote)
  | questioned(Message)
  | moved(time.Date)
  | cut
  | ready
  | canceled

pub data Event { at: Moment, by_id: Text, what: Happening }

pub fn record(edit db: State, edit tx: Tx, order_id: Str, bride_id: Str, what: Happening) {
  event = Event { at: tx.now, by_id: tx.user_id, what }
  db.history.insert((order_id, tx.new_id()), Private(bride_id, event))
}

pub data Entry { key id: Text, at: Moment, by: Text, what: Happening }

// The newest entry is first.
export query of_order(user: User, db: State, id: Text) -> List<Entry> {
  found = access.order(db, user, id)
  var entries = List<Entry>()
  for row in db.history.all().under(found.id).reversed() {
    stored = row.value()
    event = access.unlock(user, stored) else panic("it has the same owner as its order")
    by = account.name_of(db, event.by_id)
    entries.push(Entry { id: row.key().1, at: event.at, by, what: event.what })
  }

  entries
}
