// Takes drawn steps on the whole server and on a plain model of NOTES.md, and compares the two.
// This covers what the proofs leave out: the routes, restarts, the history's order and the mail.
import calls { Edit }
import test_tabs { css }
import server/scenarios { checkpoint, kill, start, TestClient }
import ../share/chart { Cm, Measurements, Point }
import ../share/rounds { Hem }
import ../share/style { Look }
import ./cutting
import ./fittings
import ./main { play }
import ./orders
import ./samples { body, day }
import ./workroom {
  approve, confirm, decline, entries, kind_of, mail_to, open_workroom, seen, Workroom,
}

// They order in this order, which isn't that of their names.
table Bride | first_name: Str {
  zoe       | "Zoe"
  bo        | "Bo"
  cy        | "Cy"
}

// How the style looks when she orders it.
table Bride.look(self) -> Look {
  :zoe => Look { silhouette: :a_line, neckline: :sweetheart, shade: :ivory }
  :bo  => Look { silhouette: :mermaid, neckline: :v_neck, shade: :blush }
  :cy  => Look { silhouette: :empire, neckline: :bateau, shade: :white }
}

table Wedding | date: Str {
  may         | "2027-05-29"
  september   | "2027-09-04"
}

// Both figures are a size 8, but the fuller one needs a custom pattern while the limits are tight.
type Figure = exact | fuller

// What a try-on finds. The last two are beyond a limit at every point, and `wide_hips` at one.
table Shape | figures: Measurements | hem: Hem {
  exact     | body(90, 70, 98)      | 0
  hemmed    | body(91, 68, 98)      | 2.5
  wide_hips | body(91, 68, 101.1)   | 0
  larger    | body(99, 79, 109)     | 0
  smaller   | body(80, 60, 90)      | 0
}

// Who cancels an order, or moves its date.
type Who = herself | fitter | cutter

type Act =
  | measure(Figure)
  | confirm
  | question
  | cut
  | try_on(Shape)
  | approve
  | decline
  | done
  | ready
  | cancel(Who)
  | restore
  | move(Wedding, Who)

type Step =
  | act(Bride, Act)
  | measure_and_confirm(Bride, Figure)
  | cut_and_try_on(Bride, Shape)
  | approve_and_sew(Bride)
  | cancel_and_restore(Bride, Who)
  | change_limits
  | restyle(Look)
  | crash

type Steps = List<Step> where it.size <= 14

data Agreement { fitting_number: Int, is_custom: Bool }

// Lengths are in millimeters, at the bust, waist and hips. `work` is what the latest try-on lets
// out, and `her` is what it found. A custom pattern has no `size`.
data Sewing {
  size: List<Int>?,
  least: List<Int>,
  most: List<Int>,
  fits: List<Int>,
  cents: Int,
  work: List<Int> = [0, 0, 0],
  hem: Int = 0,
  her: List<Int>? = none,
  place: Place = :to_try_on,
}

fn millimeters(of: Measurements) -> List<Int> { [of.bust.units, of.waist.units, of.hips.units] }

fn Sewing.new(figure: Figure, is_tight: Bool) -> Sewing {
  fits = millimeters(if figure is :exact { body(90, 70, 98) } else { body(91, 68, 98) })
  is_custom = is_tight and figure is :fuller
  from = if is_custom { copy fits } else { millimeters(body(90, 70, 98)) }
  Sewing {
    size: if is_custom { none } else { from },
    least: [from[0] - 40, from[1] - 50, from[2] - 60],
    most: [from[0] + if is_tight { 5 } else { 15 }, from[1] + 20, from[2] + 30],
    fits,
    cents: if is_custom { 2250_00 } else if figure is :exact { 1800_00 } else { 1837_50 },
  }
}

fn Sewing.charge(self) -> Int { (@work.sum(change => change.abs()) + @hem) * 125 }

// A millimeter at a time, until it fits her or the seam runs out.
fn Sewing.try_on(edit self, shape: Shape) {
  for i, wanted in millimeters(shape.figures) {
    var reached = @fits[i]
    while reached < wanted and reached < @most[i] { reached += 1 }
    while reached > wanted and reached > @least[i] { reached -= 1 }
    @work[i] = reached - @fits[i]
  }

  (@hem, @her) = (shape.hem.units, some(millimeters(shape.figures)))
  @place = if @charge() == 0 { :to_finish } else { :to_approve }
}

// How much too tight each point is once any round that's waiting has been done.
fn Sewing.tightness(self) -> List<Int> {
  her = @her else return [0, 0, 0]
  is_waiting = @place is :to_approve | :to_alter
  List.filled_by(3, i => her[i] - @fits[i] - if is_waiting { @work[i] } else { 0 })
}

// What "Cut, and being sewn" says of each point.
fn Sewing.cells(self) -> List<Text> {
  List.filled_by(3, i => {
    var words: Text = "{Cm.units(@fits[i])} cm"
    if @size is some(size) {
      if @fits[i] == size[i] { words += " No change" }
      if @fits[i] > size[i] { words += " Let out {Cm.units(@fits[i] - size[i])} cm" }
      if @fits[i] < size[i] { words += " Take in {Cm.units(size[i] - @fits[i])} cm" }
    }

    tight = @tightness()[i]
    if tight > 0 { words += " Stays {Cm.units(tight)} cm too tight" }
    if tight < 0 { words += " Stays {Cm.units(-tight)} cm too loose" }
    words
  })
}

data ModelGown {
  bride: Bride,
  wedding: Wedding = :september,
  figure: Figure = :fuller,
  fitting_number: Int = 1,
  agreed: Agreement? = Agreement { fitting_number: 1, is_custom: false },
  is_questioned: Bool = false,
  has_been_held: Bool = false,  // by a chart, since she last confirmed
  end: Act? = none,             // a cut, ready or cancel
  sewing: Sewing? = none,
  history: List<Text> = ["placed", "measured", "confirmed"],
  mail: List<Text> = [],
}

fn ModelGown.offer(self, is_tight: Bool) -> Agreement {
  Agreement { fitting_number: @fitting_number, is_custom: is_tight and @figure is :fuller }
}

type Place =
  | to_cut
  | on_hold
  | to_try_on
  | to_approve
  | to_alter
  | to_finish
  | to_measure
  | to_confirm
  | nowhere

fn ModelGown.place(self, is_tight: Bool) -> Place {
  if @end is some(end) {
    return if end is :cut and @sewing is some(sewing) { sewing.place } else { :nowhere }
  }

  if @is_questioned { return :to_measure }
  agreed = @agreed else return :to_confirm
  if agreed == @offer(is_tight) and not @has_been_held { :to_cut } else { :on_hold }
}

fn ModelGown.allows(self, act: Act, is_tight: Bool) -> Bool {
  match act {
    :measure(_) | :cancel(_) => @end is none
    :confirm => @end is none and @place(is_tight) is not :to_cut
    :question => @end is none and not @is_questioned
    :cut => @place(is_tight) is :to_cut
    :try_on(_) => @place(is_tight) is :to_try_on | :to_approve | :to_finish
    :approve | :decline => @place(is_tight) is :to_approve
    :done => @place(is_tight) is :to_alter
    :ready => @place(is_tight) is :to_try_on | :to_finish
    :restore => @end is some(:cancel(_))
    :move(_, _) => @end is none or @end == :cut
  }
}

fn ModelGown.apply(edit self, act: Act, is_tight: Bool) {
  match act {
    :measure(figure) => {
      (@figure, @is_questioned) = (figure, false)
      @fitting_number += 1
      @history.push("measured")
      @mail.push("Your measurements")
    }
    :confirm => {
      (@agreed, @is_questioned, @has_been_held) = (some(@offer(is_tight)), false, false)
      @history.push("confirmed")
    }
    :question => {
      (@agreed, @is_questioned) = (none, true)
      @history.push("questioned")
    }
    :cut => {
      @end = act
      @sewing = Sewing(@figure, is_tight)
      @history.push("cut")
    }
    :try_on(shape) => if edit @sewing is some(sewing) {
      sewing.try_on(shape)
      @history.push("tried on")
      if sewing.place is :to_approve or sewing.tightness() != [0, 0, 0] {
        @mail.push("Your try-on")
      }
    }
    :approve => if edit @sewing is some(sewing) {
      (sewing.cents, sewing.place) = (sewing.cents + sewing.charge(), :to_alter)
      @history.push("approved")
    }
    :decline => if edit @sewing is some(sewing) {
      sewing.place = :to_finish
      @history.push("declined")
    }
    :done => if edit @sewing is some(sewing) {
      for i in 0..3 { sewing.fits[i] += sewing.work[i] }
      sewing.place = :to_finish
      @history.push("altered")
    }
    :ready => {
      @end = act
      @history.push("ready")
      @mail.push("Your gown")
    }
    :cancel(who) => {
      @end = act
      @history.push("canceled")
      if who is not :herself { @mail.push("We've canceled") }
    }
    :restore => {
      @end = none
      if @place(is_tight) is :on_hold { @has_been_held = true }
      @history.push("restored")
      @mail.push("We've restored")
    }
    :move(wedding, who) => if wedding != @wedding {
      @wedding = wedding
      @history.push("moved")
      if who is not :herself { @mail.push("We've changed") }
    }
  }
}

fn Who.client(self, room: Workroom, bride: TestClient) -> TestClient {
  match self {
    :herself => bride
    :fitter => room.fitter
    :cutter => room.cutter
  }
}

fn send(room: Workroom, bride: TestClient, id: Str, act: Act, wedding: Wedding) {
  match act {
    :measure(:exact) => room.measure(id, body(90, 70, 98))
    :measure(:fuller) => room.measure(id, body(91, 68, 98))
    :confirm => confirm(bride, id)
    :question => bride.send(Server.fittings.question(seen(bride, id), "My waist."))
    :cut => room.mark_cut(id)
    :try_on(shape) => room.try_on(id, shape.figures, hem: shape.hem)
    :approve => approve(bride, id)
    :decline => decline(bride, id)
    :done => room.mark_done(id)
    :ready => room.mark_ready(id)
    :cancel(who) => who.client(room, bride).send(Server.orders.cancel(seen(bride, id)))
    :restore => room.fitter.send(Server.orders.restore(seen(bride, id)))
    :move(to, who) => {
      _ = who.client(room, bride)
        .send(Server.orders.move_date(id, Edit.of(day(wedding.date), day(to.date))))
    }
  }
}

fn act_on_both(
  room: Workroom,
  placed: (TestClient, Text),
  edit gown: ModelGown,
  act: Act,
  is_tight: Bool,
) {
  if gown.allows(act, is_tight) {
    send(room, placed.0, placed.1, act, gown.wedding)
    gown.apply(act, is_tight)
  } else {
    expect send(room, placed.0, placed.1, act, gown.wedding) fails e and e.kind is :invalid
  }
}

fn names_in(model: [ModelGown], places: [Place], is_tight: Bool) -> List<Text> {
  var names = List<Text>()
  for wedding in Wedding.all {
    for gown in model {
      if gown.wedding == wedding and places.has(gown.place(is_tight)) {
        names.push(gown.bride.first_name)
      }
    }
  }

  names
}

fn expect_same_lists(room: Workroom, model: [ModelGown], is_tight: Bool) {
  (bench, diary) =
    (room.cutter.send(Server.cutting.bench()), room.fitter.send(Server.fittings.diary()))
  expect bench.to_cut.map(it => it.bride) == names_in(model, [:to_cut], is_tight)
  expect bench.on_hold.map(it => it.bride) == names_in(model, [:on_hold], is_tight)
  expect bench.sewing.map(it => it.bride)
    == names_in(model, [:to_try_on, :to_approve, :to_alter, :to_finish], is_tight)
  expect bench.to_alter.map(it => it.bride) == names_in(model, [:to_alter], is_tight)
  expect diary.to_try_on.map(it => it.bride) == names_in(model, [:to_try_on], is_tight)
  expect diary.to_approve.map(it => it.bride) == names_in(model, [:to_approve], is_tight)
  expect diary.to_measure.map(it => it.bride) == names_in(model, [:to_measure], is_tight)
  expect diary.to_confirm.map(it => it.bride) == names_in(model, [:to_confirm, :on_hold], is_tight)

  book = room.fitter.send(Server.orders.list())
  for gown in model {
    listed = book.first_where(it => it.bride == gown.bride.first_name) else panic("not listed")
    expect listed.look == gown.bride.look()
    sewing = gown.sewing else continue
    expect listed.total?.units == sewing.cents
    round = listed.terms.try_on?.round else continue
    expect Point.all.map(point => round.alteration(point).units) == sewing.work
    expect (round.hem.units, round.charge.units) == (sewing.hem, sewing.charge())
  }
}

fn compare(steps: [Step]) {
  room = open_workroom()
  placed = Bride.all.map(bride => {
    room.edit_style(design => { design.look = bride.look() })
    room.confirmed_bride(bride.first_name)
  })

  scenarios.wait(10s)
  since = checkpoint()
  var model = Bride.all.map(bride => ModelGown { bride }), is_tight = false
  for step in steps {
    match step {
      :act(bride, act) =>
        act_on_both(room, placed[Int(bride)], edit model[Int(bride)], act, is_tight)
      :measure_and_confirm(bride, figure) => for act in [Act.measure(figure), :confirm] {
        act_on_both(room, placed[Int(bride)], edit model[Int(bride)], act, is_tight)
      }
      :cut_and_try_on(bride, shape) => for act in [Act.cut, :try_on(shape)] {
        act_on_both(room, placed[Int(bride)], edit model[Int(bride)], act, is_tight)
      }
      :approve_and_sew(bride) => for act in [Act.approve, :done] {
        act_on_both(room, placed[Int(bride)], edit model[Int(bride)], act, is_tight)
      }
      :cancel_and_restore(bride, who) => for act in [Act.cancel(who), :restore] {
        act_on_both(room, placed[Int(bride)], edit model[Int(bride)], act, is_tight)
      }
      :change_limits => {
        is_tight = not is_tight
        room.edit_style(design => {
          design.chart.allowances.bust.let_out = if is_tight { 0.5 } else { 1.5 }
        })

        for edit gown in model {
          if gown.place(not is_tight) is :to_cut and gown.place(is_tight) is :on_hold {
            gown.has_been_held = true
            gown.history.push("held")
            gown.mail.push("We've revised")
          }
        }
      }
      :restyle(look) => room.edit_style(design => { design.look = look })
      :crash => {
        scenarios.wait(10s)  // A mail that's being sent just then may rightly be sent again.
        kill()
        start([])
      }
    }

    expect_same_lists(room, model, is_tight)
  }

  for i, gown in model {
    (bride, id) = placed[i]
    expect entries(bride, id).map(entry => kind_of(entry.what)) == gown.history.reversed()
    mail = mail_to(gown.bride.first_name, since)
    expect mail.map(text => text.words().list()[..2].join(" ")) == gown.mail

    // Each has a link to her own order, and no other figure.
    expect mail.all(
      text => text.trim().strip_suffix("/orders/{id}") is some(rest)
        and not rest.bytes.any(c => c.is_digit())
    )
  }
}

test "the server agrees with a plain model" (steps: Steps) with scenarios {
  set_time_limit(3m)
  play(() => compare(steps))
}

test "it agrees on a season that has every step, and a refusal of each" with scenarios {
  play(() => compare([
    :act(:cy, :move(:may, :herself)), :act(:zoe, :confirm), :act(:zoe, :ready),
    :measure_and_confirm(:bo, :exact),
    :change_limits, :act(:zoe, :cut), :act(:cy, :confirm), :change_limits, :crash,
    :act(:zoe, :cut), :act(:zoe, :confirm), :act(:zoe, :cut), :act(:zoe, :cancel(:herself)),
    :act(:zoe, :measure(:exact)), :act(:zoe, :move(:may, :fitter)),
    :act(:zoe, :ready),
    :act(:zoe, :move(:september, :cutter)), :act(:bo, :question), :act(:bo, :question),
    :act(:bo, :measure(:fuller)), :act(:cy, :cancel(:cutter)), :restyle(Bride.zoe.look()),
  ]))
}

test "it agrees on rounds that go to one limit and then the other" with scenarios {
  play(() => compare([
    :act(:zoe, :try_on(:exact)), :cut_and_try_on(:zoe, :larger), :change_limits,
    :act(:zoe, :done), :act(:zoe, :ready), :act(:zoe, :approve), :act(:zoe, :decline),
    :act(:zoe, :try_on(:exact)), :act(:zoe, :ready), :act(:zoe, :cancel(:cutter)), :crash,
    :act(:zoe, :done),
    :act(:zoe, :try_on(:larger)), :act(:zoe, :try_on(:smaller)), :approve_and_sew(:zoe),
    :act(:cy, :confirm), :cut_and_try_on(:cy, :hemmed), :act(:cy, :move(:may, :herself)),
    :change_limits,
    :act(:cy, :decline), :act(:cy, :try_on(:larger)), :act(:cy, :approve),
    :act(:zoe, :try_on(:hemmed)), :act(:zoe, :approve), :approve_and_sew(:zoe), :act(:zoe, :ready),
    :act(:zoe, :try_on(:exact)),
  ]))
}

test "it agrees on orders that are restored at each step, under each chart" with scenarios {
  play(() => compare([
    :act(:zoe, :restore), :act(:zoe, :cancel(:herself)), :act(:bo, :cancel(:fitter)),
    :change_limits, :crash, :act(:zoe, :restore), :act(:cy, :cancel(:herself)), :change_limits,
    :act(:bo, :restore), :act(:cy, :restore), :act(:zoe, :cut), :act(:cy, :question),
    :cancel_and_restore(:cy, :herself), :act(:cy, :measure(:exact)),
    :cancel_and_restore(:cy, :cutter), :act(:cy, :confirm), :act(:bo, :cut),
    :cancel_and_restore(:bo, :herself), :act(:bo, :ready), :act(:bo, :restore),
  ]))
}

type Reply = unanswered | declined | approved | sewn

table Reply.acts(self) -> List<Act> {
  :unanswered => []
  :declined   => [:decline]
  :approved   => [:approve]
  :sewn       => [:approve, :done]
}

type TryOns = List<(Shape, Reply)> where it.size <= 4

test "the cutter's screens agree with it on how a gown fits" (is_tight: Bool, try_ons: TryOns)
    with scenarios, test_tabs {
  set_time_limit(3m)
  play(() => {
    room = open_workroom()
    if is_tight {
      room.edit_style(design => { design.chart.allowances.bust.let_out = 0.5 })
    }

    placed = room.confirmed_bride("Zoe")
    var gown = ModelGown {
      bride: :zoe,
      agreed: Agreement { fitting_number: 1, is_custom: is_tight },
    }

    tab = room.cutter.open_tab("/cutting")
    for act in [Act.cut]
        + try_ons.flat_map(((shape, reply)) => [Act.try_on(shape)] + reply.acts()) {
      act_on_both(room, placed, edit gown, act, is_tight)
      tab.reload()
      expect tab.texts(css("#sewing .work")) == gown.sewing?.cells()
    }

    if not gown.allows(:ready, is_tight) { return }
    tab.click("Zoe")
    tab.click("Mark as ready")
    sewing = gown.sewing else panic("it has been cut")
    for i, point in Point.all {
      (tight, asked) = (sewing.tightness()[i], tab.texts(css("dialog p")).join(" "))
      expect asked.contains("{point.name} {Cm.units(sewing.fits[i])} cm")
      expect asked.contains("{point.label}: stays {Cm.units(tight)} cm too tight") == (tight > 0)
      expect asked.contains("{point.label}: stays {Cm.units(-tight)} cm too loose") == (tight < 0)
    }
  })
}
