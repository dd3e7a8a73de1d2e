// What the scenes share.
import calls { Edit, Seen }
import test_tabs { BrowserTab, css }
import server/scenarios { TestClient, wait }
import ../share/chart { Measurements, Point }
import ../share/rounds { Figures, Hem }
import ../share/style { Design, StyleName }
import ./account { joined }
import ./cutting
import ./fittings
import ./gown { Terms }
import ./orders
import ./people { invited }
import ./samples { aria, aurelia, body, day }
import ./styles
import ./try_ons

pub data Workroom { cutter: TestClient, fitter: TestClient, style_id: Text }

// A workroom with its staff, and one style listed.
pub fn open_workroom(design: Design = aurelia()) -> Workroom {
  (cutter, fitter) = (invited("Cora", :cutter).0, invited("Fay", :fitter).0)
  style_id = cutter.send(Server.styles.add(design))
  Workroom { cutter, fitter, style_id }
}

// Returns a new bride, and the id of her order.
pub fn Workroom.bride(self, name: Str, wedding: Str = "2027-09-04") -> (TestClient, Text) {
  bride = joined(name)
  id = @order(bride, wedding: wedding)
  (bride, id)
}

// She orders the style as it's listed now.
pub fn Workroom.order(self, bride: TestClient, wedding: Str = "2027-09-04") -> Text {
  shown = Seen.of(bride.send(Server.styles.one(@style_id)).design.listing())
  bride.send(Server.orders.place(@style_id, shown, day(wedding), ""))
}

// Lists a copy of Aurelia under another name, and returns the id of her order for it.
pub fn Workroom.another_gown(self, bride: TestClient, name: StyleName) -> Text {
  style_id = @cutter.send(Server.styles.add(Design { ..aurelia(), name }))
  bride.send(Server.orders.place(style_id, Seen.of(aurelia().listing()), day("2027-09-04"), ""))
}

// The same, for a copy of Aria that's called Wren.
pub fn Workroom.order_wren(self, bride: TestClient) -> Text {
  style_id = @cutter.send(Server.styles.add(Design { ..aria(), name: "Wren" }))
  Workroom { ..self, style_id }.order(bride)
}

pub fn Workroom.measure(self, id: Str, measured: Measurements) {
  @fitter.send(Server.fittings.measure(seen(@fitter, id), measured))
}

// Returns a new bride who has confirmed size 8 at $1,837.50, and the id of her order.
pub fn Workroom.confirmed_bride(
  self,
  name: Str,
  wedding: Str = "2027-09-04",
) -> (TestClient, Text) {
  (bride, id) = @bride(name, wedding: wedding)
  @measure(id, body(91, 68, 98))
  bride.send(Server.fittings.confirm(seen(bride, id)))
  (bride, id)
}

// Where the owner's cases start. Returns Ann, who has confirmed Aria in size 8 at $1,825, and the
// id of her order. Her mail has all been sent.
pub fn ann_in_aria() -> (Workroom, TestClient, Text) {
  room = open_workroom(design: aria())
  (ann, id) = room.bride("Ann")
  room.measure(id, body(89, 67, 96))
  ann.send(Server.fittings.confirm(seen(ann, id)))
  expect offer(ann, id) == "8 for 1825.00"
  wait(10s)
  (room, ann, id)
}

// Where the owner's cases about try-ons start. It's the same, once her gown is cut.
pub fn ann_in_cut_aria() -> (Workroom, TestClient, Text) {
  (room, ann, id) = ann_in_aria()
  room.cutter.send(Server.cutting.mark_cut(seen(ann, id)))
  (room, ann, id)
}

// Where the owner's cases about restoring start. It's the same, once she has canceled instead.
pub fn ann_in_canceled_aria() -> (Workroom, TestClient, Text) {
  (room, ann, id) = ann_in_aria()
  cancel(ann, id)
  (room, ann, id)
}

pub fn cancel(person: TestClient, id: Str) { person.send(Server.orders.cancel(seen(person, id))) }
pub fn restore(person: TestClient, id: Str) { person.send(Server.orders.restore(seen(person, id))) }

pub fn Workroom.try_on(self, id: Str, measured: Measurements, hem: Hem = 0) {
  @fitter.send(Server.try_ons.record(seen(@fitter, id), Figures { body: measured, hem }))
}

// The latest try-on's work at each point and the hem, how much too tight each point stays, and the
// charge, as in "-1.0 0.0 0.5 hem 4.0 | 0.0 0.0 1.5 | 68.75".
pub fn work(person: TestClient, id: Str) -> Text {
  round = terms(person, id).try_on?.round else return "nothing"
  altered = Point.all.map(point => "{round.alteration(point)}").join(" ")
  tightness = Point.all.map(point => "{round.tightness(point)}").join(" ")
  "{altered} hem {round.hem} | {tightness} | {round.charge}"
}

pub fn Workroom.edit_style(self, change: fn(edit Design)) {
  was = copy @cutter.send(Server.styles.one(@style_id)).design
  var now = copy was
  change(edit now)
  _ = @cutter.send(Server.styles.update(@style_id, Edit.of(was, now)))
}

// The size and total that someone is shown, as in "8 for 1800.00".
pub fn offer(person: TestClient, id: Str) -> Text {
  quote = terms(person, id).quote else return "nothing"
  match quote.fit {
    :standard(size) => "{size.name} for {quote.price.total}"
    :custom => "custom for {quote.price.total}"
  }
}

pub fn terms(person: TestClient, id: Str) -> Terms {
  copy person.send(Server.orders.one(id)).summary.terms
}

// What a screen that's opened now would send with a decision.
pub fn seen(person: TestClient, id: Str) -> Seen<Terms> { Seen.of(terms(person, id)) }

// Returns each row of a table, with its cells joined by bars.
pub fn cells(tab: BrowserTab, table: Str) -> List<Text> {
  width = tab.count(css("{table} thead th"))
  tab.texts(css("{table} tbody td")).chunks(width).map(row => row.join(" | "))
}
