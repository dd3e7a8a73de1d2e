// What the scenes share.
import calls { Seen }
import test_tabs { BrowserTab, css }
import server/scenarios { TestClient }
import ./account { joined }
import ./gown { Terms }
import ./orders
import ./people { invited }
import ./samples { aurelia, day }
import ./styles

pub data Workroom { cutter: TestClient, fitter: TestClient, style_id: Text }

// A workroom with its staff, and Aurelia listed.
pub fn open_workroom() -> Workroom {
  (cutter, fitter) = (invited("Cora", :cutter).0, invited("Fay", :fitter).0)
  style_id = cutter.send(Server.styles.add(aurelia()))
  Workroom { cutter, fitter, style_id }
}

// Returns a new bride, and the id of her order.
pub fn Workroom.bride(self, name: Str, wedding: Str = "2027-09-04") -> (TestClient, Text) {
  bride = joined(name)
  id = bride.send(Server.orders.place(@style_id, Seen.of(aurelia().prices), day(wedding), ""))
  (bride, id)
}

pub fn terms(person: TestClient, id: Str) -> Terms {
  copy person.send(Server.orders.one(id)).summary.terms
}

// What a screen that's opened now would send with a decision.
pub fn seen(person: TestClient, id: Str) -> Seen<Terms> { Seen.of(terms(person, id)) }

// Returns each row of a table, with its cells joined by bars.
pub fn cells(tab: BrowserTab, table: Str) -> List<Text> {
  width = tab.count(css("{table} thead th"))
  tab.texts(css("{table} tbody td")).chunks(width).map(row => row.join(" | "))
}
