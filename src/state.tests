// These tests break each rule in `State.rules` on purpose. The mutations never do, so nothing else
// would notice if a rule were weakened or removed.
import ../share/chart { Girth }
import ./history { Event }
import ./quotes { Fitting }
import ./samples { aurelia, body, day }

// Returns the name of the rule that this edit breaks, if any.
fn broken_rule(before: State, user_id: Str, role: Role, make_edit: fn(edit State)) -> Text? {
  var after = copy before, tx = saved_state.fake_tx(user_id, Moment.epoch(), role.rank())
  make_edit(edit after)
  saved_state.run_rules(before, after, edit tx)
  tx.broken_rule.map(broken => "{broken.text()}")
}

test "only staff can set someone else's name" {
  expect broken_rule(State {}, "ann", :bride, db => db.names.put("ann", "Ann")) is none
  expect broken_rule(State {}, "bo", :bride, db => db.names.put("ann", "Ann")) is not none
  expect broken_rule(State {}, "bo", :fitter, db => db.names.put("ann", "Ann")) is none
}

test "only a cutter lists or changes a style" {
  role = each(Role.all)
  broken = broken_rule(State {}, "cy", role, db => db.styles.put("s", Style { design: aurelia() }))
  expect (broken is none) == (role is :cutter | :admin)
}

fn new_order() -> Order {
  Order {
    email: "ann@example.com",
    style_id: "s",
    prices: aurelia().prices,
    wedding: day("2027-09-04"),
    wishes: "",
  }
}

// A State with one style, and this order as Ann's.
fn with_order(order: Order) -> State {
  var db = State {}
  db.styles.put("s", Style { design: aurelia() })
  db.orders.put("1", Private("ann", order))
  db
}

// Returns the rule that's broken if someone changes Ann's order from `was` to `now`.
fn broken_by(user_id: Str, role: Role, was: Order, now: Order) -> Text? {
  broken_rule(with_order(was), user_id, role, db => db.orders.put("1", Private("ann", now)))
}

test "a style or an order is never removed" {
  before = with_order(new_order())
  expect broken_rule(before, "al", :admin, db => db.styles.remove("s")) is not none
  expect broken_rule(before, "al", :admin, db => db.orders.remove("1")) is not none
}

test "a bride places her own order, and no other bride can change it" {
  (before, canceled) = (with_order(new_order()), Order { ..new_order(), stage: :canceled })
  anns = Private("ann", new_order())
  expect broken_rule(before, "ann", :bride, db => db.orders.put("2", anns)) is none
  expect broken_rule(before, "al", each(Role.all), db => db.orders.put("2", anns)) is not none
  expect broken_by("ann", :bride, new_order(), canceled) is none
  expect broken_by("fay", :fitter, new_order(), canceled) is none
  expect broken_by("bo", :bride, new_order(), canceled) is not none
}

test "an order keeps its bride, its style and the prices that were listed" {
  before = with_order(new_order())
  var free = new_order()
  free.prices.gown = 0
  expect broken_rule(before, "bo", :bride, db => db.orders.put("1", Private("bo", new_order())))
    is not none
  expect broken_rule(before, "bo", :bride, db => db.orders.put("2", Private("bo", free)))
    is not none
  expect broken_by("ann", :bride, new_order(), free) is not none
  expect broken_by("ann", :bride, new_order(), Order { ..new_order(), style_id: "t" }) is not none
}

fn measured(number: Int, bust: Girth = 90) -> Order {
  Order { ..new_order(), fitting: Fitting { number, body: body(bust, 70, 98) } }
}

test "only a fitter changes measurements, and each set has the next number" {
  role = each(Role.all)
  expect (broken_by("ann", role, measured(1), measured(2)) is none) == (role is :fitter | :admin)
  expect broken_by("fay", :fitter, measured(1), measured(1, bust: 91)) is not none
  expect broken_by("fay", :fitter, measured(1), new_order()) is not none
}

// The first fitting, with the bride's confirmation of it.
fn confirmed() -> Order {
  quote = measured(1).quote(aurelia().chart) else panic("it has been measured")
  Order { ..measured(1), answer: :confirmed(quote) }
}

test "nobody answers for a bride" {
  expect broken_by("ann", :bride, measured(1), confirmed()) is none
  expect broken_by("al", :admin, measured(1), confirmed()) is not none
  expect broken_by("al", :admin, confirmed(), measured(1)) is not none
}

test "a bride can only confirm the quote for her latest measurements" {
  expect broken_by("ann", :bride, measured(2), Order { ..measured(2), answer: confirmed().answer })
    is not none

  var bargain = confirmed().confirmed_quote() else panic("it has been confirmed")
  bargain.price.total = 1
  expect broken_by("ann", :bride, measured(1), Order { ..measured(1), answer: :confirmed(bargain) })
    is not none
}

fn as_cut(order: Order) -> Order { Order { ..order, stage: :cut } }

test "only a cutter marks a gown cut or ready" {
  (role, cut) = (each(Role.all), as_cut(confirmed()))
  is_cutter = role is :cutter | :admin
  expect (broken_by("ann", role, confirmed(), cut) is none) == is_cutter
  expect (broken_by("ann", role, cut, Order { ..cut, stage: :ready }) is none) == is_cutter
}

test "a gown is cut only to the latest measurements, as confirmed" {
  rule = "a gown is cut only to the latest measurements, as confirmed"
  measured_again = Order { ..measured(2), answer: confirmed().answer }
  for order in [new_order(), measured(1), measured_again] {
    expect broken_by("cy", :cutter, order, Order { ..order, stage: each(:cut, :ready) }) == rule
  }

  var redrafted = with_order(confirmed())
  expect redrafted.styles.update("s", style => { style.design.chart.sizes[1].fits.bust = 91 })
  cut = Private("ann", as_cut(confirmed()))
  expect broken_rule(redrafted, "cy", :cutter, db => db.orders.put("1", cut)) == rule
}

test "a gown that's cut or canceled stays as it was" {
  cut = as_cut(confirmed())
  for changed in [
    confirmed(),
    Order { ..cut, stage: :canceled },
    Order { ..cut, fitting: measured(2).fitting },
    Order { ..cut, answer: :unanswered },
  ] {
    expect broken_by("ann", :admin, cut, changed) == "a gown that's cut or canceled stays as it was"
  }

  expect broken_by("al", :admin, Order { ..confirmed(), stage: :canceled }, cut) is not none
}

test "an order's history is never rewritten, and belongs to its bride" {
  event = Event { at: Moment.epoch(), by_id: "ann", what: :placed }
  var before = with_order(new_order())
  before.history.put(("1", "a"), Private("ann", event))
  expect broken_rule(before, "al", :admin, db => db.history.put(("1", "b"), Private("ann", event)))
    is none
  expect broken_rule(before, "al", :admin, db => db.history.put(("1", "b"), Private("bo", event)))
    is not none
  expect broken_rule(before, "al", :admin, db => db.history.remove(("1", "a"))) is not none

  rewritten = Private("ann", Event { ..event, what: :canceled })
  expect broken_rule(before, "al", :admin, db => db.history.put(("1", "a"), rewritten)) is not none
}
