// What the scenes share. Their styles are in samples.tests, and their accounts come from
// account.tests and people.tests.
import calls { Edit, Seen }
import test_tabs { BrowserTab, css }
import server/scenarios { Checkpoint, TestClient, wait }
import ../share/chart { Girth, Measurements, Point }
import ../share/pricing { Money }
import ../share/rounds { Figures, Hem }
import ../share/style { Design, StyleName }
import ./account { email_of, joined }
import ./cutting
import ./fittings
import ./gown { Terms }
import ./history
import ./orders
import ./people { invited }
import ./samples { aria, aurelia, body, day }
import ./styles
import ./try_ons

pub data Workroom { cutter: TestClient, fitter: TestClient, style_id: Text }

// ## Where a scene starts

// A workroom with its staff, and one style listed.
pub fn open_workroom(design: Design = aurelia()) -> Workroom {
  (cutter, fitter) = (invited("Cora", :cutter).0, invited("Fay", :fitter).0)
  style_id = cutter.send(Server.styles.add(design))
  Workroom { cutter, fitter, style_id }
}

// Returns a new bride, and the id of her order.
pub fn Workroom.bride(self, name: Str, wedding: Str = "2027-09-04") -> (TestClient, Text) {
  bride = joined(name)
  id = @order(bride, wedding: wedding)
  (bride, id)
}

// Returns a new bride who has confirmed size 8 at $1,837.50, and the id of her order.
pub fn Workroom.confirmed_bride(
  self,
  name: Str,
  wedding: Str = "2027-09-04",
) -> (TestClient, Text) {
  (bride, id) = @bride(name, wedding: wedding)
  @measure(id, body(91, 68, 98))
  confirm(bride, id)
  (bride, id)
}

// Returns Ann, who has confirmed Aria in size 8 at $1,825, and the id of her order. Her mail has
// all been sent.
pub fn ann_in_aria() -> (Workroom, TestClient, Text) {
  room = open_workroom(design: aria())
  (ann, id) = room.bride("Ann")
  room.measure(id, body(89, 67, 96))
  confirm(ann, id)
  expect offer(ann, id) == "8 for 1825.00"
  wait(10s)
  (room, ann, id)
}

// The same, once her gown is cut.
pub fn ann_in_cut_aria() -> (Workroom, TestClient, Text) {
  (room, ann, id) = ann_in_aria()
  room.mark_cut(id)
  (room, ann, id)
}

// The same, once she has canceled instead.
pub fn ann_in_canceled_aria() -> (Workroom, TestClient, Text) {
  (room, ann, id) = ann_in_aria()
  cancel(ann, id)
  (room, ann, id)
}

// Bo has approved a round on a blush custom pattern, after Ann has approved a hem.
pub fn two_approved_rounds() -> (Workroom, TestClient, Text) {
  (room, ann, anns) = ann_in_cut_aria()
  room.edit_style(design => { design.look.shade = :blush })
  (bo, id) = room.bride("Bo", wedding: "2027-05-29")
  room.measure(id, body(100, 70, 110))
  confirm(bo, id)
  room.mark_cut(id)
  room.try_on(id, body(103, 66, 110))
  room.try_on(anns, body(89, 67, 96), hem: 3)
  expect work(bo, id) == "2.0 -4.0 0.0 hem 0.0 | 1.0 0.0 0.0 | 75.00"
  expect work(ann, anns).ends_with("| 37.50")
  approve(ann, anns)
  approve(bo, id)
  (room, bo, id)
}

// ## Steps
// Each is taken from a screen that has just been opened.

// She orders the style as it's listed now.
pub fn Workroom.order(self, bride: TestClient, wedding: Str = "2027-09-04") -> Text {
  shown = Seen.of(bride.send(Server.styles.one(@style_id)).design.listing())
  bride.send(Server.orders.place(@style_id, shown, day(wedding), ""))
}

// Lists a copy of Aurelia under another name, and returns the id of her order for it.
pub fn Workroom.another_gown(self, bride: TestClient, name: StyleName) -> Text {
  style_id = @cutter.send(Server.styles.add(Design { ..aurelia(), name }))
  bride.send(Server.orders.place(style_id, Seen.of(aurelia().listing()), day("2027-09-04"), ""))
}

// The same, for a copy of Aria that's called Wren.
pub fn Workroom.order_wren(self, bride: TestClient) -> Text {
  style_id = @cutter.send(Server.styles.add(Design { ..aria(), name: "Wren" }))
  Workroom { ..self, style_id }.order(bride)
}

pub fn Workroom.measure(self, id: Str, measured: Measurements) {
  @fitter.send(Server.fittings.measure(seen(@fitter, id), measured))
}

pub fn confirm(bride: TestClient, id: Str) { bride.send(Server.fittings.confirm(seen(bride, id))) }

pub fn Workroom.mark_cut(self, id: Str) { @cutter.send(Server.cutting.mark_cut(seen(@cutter, id))) }

pub fn Workroom.try_on(self, id: Str, measured: Measurements, hem: Hem = 0) {
  @fitter.send(Server.try_ons.record(seen(@fitter, id), Figures { body: measured, hem }))
}

pub fn approve(bride: TestClient, id: Str) { bride.send(Server.try_ons.approve(seen(bride, id))) }
pub fn decline(bride: TestClient, id: Str) { bride.send(Server.try_ons.decline(seen(bride, id))) }

pub fn Workroom.mark_done(self, id: Str) {
  @cutter.send(Server.cutting.mark_done(seen(@cutter, id)))
}

pub fn Workroom.mark_ready(self, id: Str) {
  @cutter.send(Server.cutting.mark_ready(seen(@cutter, id)))
}

pub fn cancel(person: TestClient, id: Str) { person.send(Server.orders.cancel(seen(person, id))) }
pub fn restore(person: TestClient, id: Str) { person.send(Server.orders.restore(seen(person, id))) }

pub fn move_date(person: TestClient, id: Str, from: Str, to: Str) {
  _ = person.send(Server.orders.move_date(id, Edit.of(day(from), day(to))))
}

pub fn Workroom.edit_style(self, change: fn(edit Design)) {
  was = copy @cutter.send(Server.styles.one(@style_id)).design
  var now = copy was
  change(edit now)
  _ = @cutter.send(Server.styles.update(@style_id, Edit.of(was, now)))
}

// This is for Aria, whose first row is size 8.
pub fn Workroom.set_waist_of_size_8(self, waist: Girth) {
  @edit_style(design => { design.chart.sizes[0].fits.waist = waist })
}

// ## What the server says

pub fn terms(person: TestClient, id: Str) -> Terms {
  copy person.send(Server.orders.one(id)).summary.terms
}

// What a screen that's opened now would send with a decision.
pub fn seen(person: TestClient, id: Str) -> Seen<Terms> { Seen.of(terms(person, id)) }

// The size and total that someone is shown, as in "8 for 1800.00".
pub fn offer(person: TestClient, id: Str) -> Text {
  quote = terms(person, id).quote else return "nothing"
  match quote.fit {
    :standard(size) => "{size.name} for {quote.price.total}"
    :custom => "custom for {quote.price.total}"
  }
}

// The price, plus each round that she has approved.
pub fn total(person: TestClient, id: Str) -> Money? {
  person.send(Server.orders.one(id)).summary.total
}

// The latest try-on's work at each point and the hem, how much too tight each point stays, and the
// charge, as in "-1.0 0.0 0.5 hem 4.0 | 0.0 0.0 1.5 | 68.75".
pub fn work(person: TestClient, id: Str) -> Text {
  round = terms(person, id).try_on?.round else return "nothing"
  altered = Point.all.map(point => "{round.alteration(point)}").join(" ")
  tightness = Point.all.map(point => "{round.tightness(point)}").join(" ")
  "{altered} hem {round.hem} | {tightness} | {round.charge}"
}

// Whose gowns are in the cutter's queue, in its order.
pub fn Workroom.brides_to_cut(self) -> List<Text> {
  @cutter.send(Server.cutting.bench()).to_cut.map(it => it.bride)
}

// An order's history, newest first.
pub fn entries(person: TestClient, id: Str) -> List<history.Entry> {
  person.send(Server.history.of_order(id))
}

pub table kind_of(what: history.Happening) -> Text {
  :placed        => "placed"
  :measured(_)   => "measured"
  :confirmed(_)  => "confirmed"
  :questioned(_) => "questioned"
  :held          => "held"
  :moved(_)      => "moved"
  :cut           => "cut"
  :tried_on(_)   => "tried on"
  :approved(_)   => "approved"
  :declined      => "declined"
  :altered(_)    => "altered"
  :ready         => "ready"
  :canceled      => "canceled"
  :restored(_)   => "restored"
  :caught_up(_)  => "caught up"
}

// The text of each mail, once any that are waiting have been sent.
pub fn mail_to(name: Str, since: Checkpoint) -> List<Text> {
  wait(10s)
  since.outgoing_calls("MAIL {email_of(name)}").map(sent => copy sent.body)
}

// The same, with each mail's lines joined by bars.
pub fn flat_mail_to(name: Str, since: Checkpoint) -> List<Text> {
  mail_to(name, since).map(text => text.lines().join("|"))
}

// ## On the page

pub fn type_figures(tab: BrowserTab, bust: Str, waist: Str, hips: Str) {
  tab.type("Bust", bust)
  tab.type("Waist", waist)
  tab.type("Hips", hips)
}

// Returns each row of a table, with its cells joined by bars.
pub fn cells(tab: BrowserTab, table: Str) -> List<Text> {
  width = tab.count(css("{table} thead th"))
  tab.texts(css("{table} tbody td")).chunks(width).map(row => row.join(" | "))
}
