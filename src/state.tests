// These tests break each rule in `State.rules` on purpose. The mutations never do, so nothing else
// would notice if a rule were weakened or removed.
import ../share/chart { Girth }
import ../share/pricing { Money }
import ../share/rounds { Round }
import ../share/style { Look }
import ./history { Event, Happening, Measuring, Restoring, TryingOn }
import ./order { Outcome, Question, Stage, TryOn }
import ./quotes { Fitting, Quote }
import ./samples { aurelia, body, day }

// Returns the name of the rule that this edit breaks, if any.
fn broken_rule(before: State, user_id: Str, role: Role, make_edit: fn(edit State)) -> Text? {
  var after = copy before, tx = saved_state.fake_tx(user_id, Moment.epoch(), role.rank())
  make_edit(edit after)
  saved_state.run_rules(before, after, edit tx)
  tx.broken_rule.map(broken => "{broken.text()}")
}

test "only staff can set someone else's name" {
  expect broken_rule(State {}, "ann", :bride, db => db.names.put("ann", "Ann")) is none
  expect broken_rule(State {}, "bo", :bride, db => db.names.put("ann", "Ann")) is not none
  expect broken_rule(State {}, "bo", :fitter, db => db.names.put("ann", "Ann")) is none
}

test "only a cutter lists or changes a style" {
  role = each(Role.all)
  broken = broken_rule(State {}, "cy", role, db => db.styles.put("s", Style(aurelia())))
  expect (broken is none) == (role is :cutter | :admin)
}

fn new_order() -> Order {
  Order {
    email: "ann@example.com",
    style_id: "s",
    look: aurelia().look,
    prices: aurelia().prices,
    wedding: day("2027-09-04"),
    wishes: "",
  }
}

fn as_canceled(order: Order) -> Order { Order { ..order, stage: :canceled } }

// A State with one style, and this order as Ann's.
fn with_order(order: Order) -> State {
  var db = State {}
  db.styles.put("s", Style(aurelia()))
  db.orders.put("1", Private("ann", order))
  db
}

// Saves an order, and adds an entry to its history if there's one.
fn save(edit db: State, id: Str, bride_id: Str, order: Order, entry: Event?) {
  db.orders.put(id, Private(bride_id, order))
  if entry is some(event) { db.history.put((id, "b"), Private(bride_id, event)) }
}

fn by(user_id: Str, what: Happening) -> Event { Event { at: Moment.epoch(), by_id: user_id, what } }

// Returns the first rule that's broken if someone changes Ann's order from `was` to `now`, and
// writes `what` in its history. The rules about the history come last, so the tests below name the
// rule that they expect, or a missing entry could pass for it.
fn broken_by(user_id: Str, role: Role, was: Order, now: Order, what: Happening? = none) -> Text? {
  entry = what.map(happening => by(user_id, happening))
  broken_rule(with_order(was), user_id, role, db => save(edit db, "1", "ann", now, entry))
}

fn unless(is_allowed: Bool, rule: Str) -> Text? {
  if is_allowed { none } else { rule }
}

test "a style or an order is never removed" {
  before = with_order(new_order())
  expect broken_rule(before, "al", :admin, db => db.styles.remove("s"))
    == "a style is retired, and never removed"
  expect broken_rule(before, "al", :admin, db => db.orders.remove("1"))
    == "an order keeps its bride, its style and the prices that were listed"
}

// Returns the rule that's broken if someone saves a second order, as this bride's. The first is
// Ann's, and is canceled.
fn broken_by_placing(
  user_id: Str,
  role: Role,
  bride_id: Str,
  order: Order,
  entry: Event?,
) -> Text? {
  broken_rule(
    with_order(as_canceled(new_order())),
    user_id,
    role,
    db => save(edit db, "2", bride_id, order, entry),
  )
}

test "a bride places her own order, and no other bride can change it" {
  rule = "a bride places her own order, and no other bride can change it"
  canceled = Order { ..new_order(), stage: :canceled }
  expect broken_by_placing("ann", :bride, "ann", new_order(), by("ann", :placed)) is none
  expect broken_by_placing("al", each(Role.all), "ann", new_order(), by("al", :placed)) == rule
  expect broken_by("ann", :bride, new_order(), canceled, what: :canceled) is none
  expect broken_by("fay", :fitter, new_order(), canceled, what: :canceled) is none
  expect broken_by("bo", :bride, new_order(), canceled, what: :canceled) == rule
}

test "an order keeps its bride, its style and the prices that were listed" {
  rule = "an order keeps its bride, its style and the prices that were listed"
  before = with_order(new_order())
  var free = new_order()
  free.prices.gown = 0
  expect broken_rule(before, "bo", :bride, db => db.orders.put("1", Private("bo", new_order())))
    == rule
  expect broken_by_placing("bo", :bride, "bo", free, by("bo", :placed)) == rule
  expect broken_by("ann", :bride, new_order(), free) == rule
  expect broken_by("ann", :bride, new_order(), Order { ..new_order(), style_id: "t" }) == rule
}

test "an order keeps the look that was listed" {
  (rule, listed) = ("an order keeps the look that was listed", aurelia().look)
  look: Look? = each(
    some(Look { ..listed, silhouette: :sheath }),
    some(Look { ..listed, neckline: :bateau }),
    some(Look { ..listed, shade: :blush }),
    none,
  )
  other = Order { ..new_order(), look }
  expect broken_by_placing("bo", :bride, "bo", other, by("bo", :placed)) == rule
  expect broken_by("al", :admin, new_order(), other) == rule
  expect broken_by("al", :admin, other, new_order()) == rule
}

test "a style keeps the look of its older orders" {
  (before, first) = (with_order(new_order()), Style(aurelia()))
  var blush = aurelia()
  blush.look.shade = :blush
  restyled = Style { ..first, design: blush }
  expect broken_rule(before, "cy", :cutter, db => db.styles.put("s", restyled)) is none
  expect broken_rule(before, "cy", :cutter, db => db.styles.put("s", Style(blush)))
    == "a style keeps the look of its older orders"
}

test "a retired style isn't ordered, but its orders carry on" {
  var before = with_order(new_order())
  expect before.styles.update("s", style => { style.is_retired = true })
  (placing, canceling) = (by("bo", :placed), by("ann", :canceled))
  expect broken_rule(before, "bo", :bride, db => save(edit db, "2", "bo", new_order(), placing))
    == "a retired style isn't ordered"
  canceled = Order { ..new_order(), stage: :canceled }
  expect broken_rule(before, "ann", :bride, db => save(edit db, "1", "ann", canceled, canceling))
    is none
}

test "a bride has at most one uncut order for a style" {
  (owner, style_id, stage) = (each("ann", "bo"), each("s", "t"), each(Stage.all))
  var before = State {}
  before.styles.put("s", Style(aurelia()))
  before.orders.put("1", Private(owner, Order { ..new_order(), style_id, stage }))
  expected = unless(
    owner == "bo" or style_id == "t" or stage is not :uncut,
    "a bride has at most one uncut order for a style",
  )
  expect broken_rule(before, "ann", :bride, db => {
    save(edit db, "2", "ann", new_order(), by("ann", :placed))
  }) == expected

  before.orders.put("2", Private("ann", as_canceled(new_order())))
  expect broken_rule(before, "fay", :fitter, db => {
    save(edit db, "2", "ann", new_order(), by("fay", :restored(Restoring {})))
  }) == expected
}

fn measured(number: Int, bust: Girth = 90) -> Order {
  Order { ..new_order(), fitting: Fitting { number, body: body(bust, 70, 98) } }
}

fn measuring(bust: Girth = 90) -> Happening {
  :measured(Measuring { body: body(bust, 70, 98), note: "" })
}

test "measurements come from a fitter, a restoring or a start, and each set has the next number" {
  (rule, role) = (
    "measurements come from a fitter, a restoring or a start, and each set has the next number",
    each(Role.all),
  )
  expect broken_by("ann", role, measured(1), measured(2), what: measuring())
    == unless(role is :fitter | :admin, rule)
  expect broken_by("fay", :fitter, measured(1), measured(1, bust: 91)) == rule
  expect broken_by("fay", :fitter, measured(1), new_order()) == rule
}

test "a fitting leaves none of her uncut gowns with older figures" {
  (owner, other, is_allowed) = each(
    ("ann", measured(1), false),
    ("ann", confirmed(), false),
    ("ann", measured(1, bust: 91), true),
    ("ann", new_order(), true),
    ("ann", as_cut(confirmed()), true),
    ("bo", confirmed(), true),
  )
  var before = with_order(new_order())
  before.orders.put("2", Private(owner, other))
  broken = broken_rule(before, "fay", :fitter, db => {
    save(edit db, "1", "ann", measured(1, bust: 91), by("fay", measuring(bust: 91)))
  })

  expect broken == unless(is_allowed, "a fitting leaves none of her uncut gowns with older figures")
}

fn first_quote() -> Quote {
  measured(1).quote(aurelia().chart) else panic("it has been measured")
}

// The first fitting, with the bride's confirmation of it.
fn confirmed() -> Order {
  Order { ..measured(1), answer: :confirmed(first_quote()), answer_count: 1 }
}

fn held() -> Order { Order { ..confirmed(), is_held: true } }

test "nobody answers for a bride" {
  (rule, what) = ("nobody answers for a bride", Happening.confirmed(first_quote()))
  expect broken_by("ann", :bride, measured(1), confirmed(), what: what) is none
  expect broken_by("al", :admin, measured(1), confirmed(), what: what) == rule
  expect broken_by("al", :admin, confirmed(), measured(1)) == rule
  expect broken_by("al", :admin, held(), confirmed(), what: what) == "only its bride lifts a hold"
}

test "a bride can only confirm the quote for her latest measurements" {
  rule = "a bride can only confirm the quote for her latest measurements"
  expect broken_by("ann", :bride, measured(2), Order { ..measured(2), answer: confirmed().answer })
    == rule

  var bargain = first_quote()
  bargain.price.total = 1
  expect broken_by("ann", :bride, measured(1), Order { ..measured(1), answer: :confirmed(bargain) })
    == rule
}

fn as_cut(order: Order) -> Order {
  Order { ..order, stage: :cut, limits: aurelia().chart.allowances }
}

test "only a cutter marks a gown cut or ready" {
  (role, cut) = (each(Role.all), as_cut(confirmed()))
  expected = unless(role is :cutter | :admin, "only a cutter marks a gown cut or ready")
  expect broken_by("ann", role, confirmed(), cut, what: :cut) == expected
  expect broken_by("ann", role, cut, Order { ..cut, stage: :ready }, what: :ready) == expected
}

test "a gown is cut only to the latest measurements, as confirmed" {
  rule = "a gown is cut only to the latest measurements, as confirmed"
  measured_again = Order { ..measured(2), answer: confirmed().answer }
  for order in [new_order(), measured(1), measured_again, held()] {
    expect broken_by("cy", :cutter, order, Order { ..order, stage: each(:cut, :ready) }) == rule
  }

  var redrafted = with_order(confirmed())
  expect redrafted.styles.update("s", style => { style.design.chart.sizes[1].fits.bust = 91 })
  cut = Private("ann", as_cut(confirmed()))
  expect broken_rule(redrafted, "cy", :cutter, db => db.orders.put("1", cut)) == rule
}

// Ann was measured at a bust of 90 for order 1, which is `order`. `owner` was measured at 91 for
// another gown, and order 1 didn't follow. That was later if `entry_id` sorts after "ab".
fn with_two_fittings(order: Order, owner: Str = "ann", entry_id: Str = "c") -> State {
  var db = with_order(order)
  db.history.put(("1", "ab"), Private("ann", by("fay", measuring())))
  db.orders.put("2", Private(owner, as_canceled(measured(1, bust: 91))))
  db.history.put(("2", entry_id), Private(owner, by("fay", measuring(bust: 91))))
  db
}

test "a gown isn't cut to figures that its bride has replaced" {
  (owner, entry_id) = (each("ann", "bo"), each("a", "c"))
  before = with_two_fittings(confirmed(), owner: owner, entry_id: entry_id)
  expect broken_rule(before, "cy", :cutter, db => {
    save(edit db, "1", "ann", as_cut(confirmed()), by("cy", :cut))
  })
    == unless(
      owner == "bo" or entry_id == "a",
      "a gown isn't cut to figures that its bride has replaced",
    )
}

test "with no user, an uncut gown can be given her latest figures, and nothing else" {
  latest = body(91, 70, 98)
  caught_up = Order { ..held(), fitting: Fitting { number: 2, body: latest } }
  (user_id, was, now, is_allowed) = each(
    ("", confirmed(), copy caught_up, true),
    ("", measured(1), measured(2, bust: 91), true),
    ("bo", confirmed(), copy caught_up, false),
    ("", confirmed(), Order { ..caught_up, is_held: false }, false),
    ("", confirmed(), Order { ..caught_up, wishes: "Pockets." }, false),
    ("", measured(1), measured(2, bust: 92), false),
    ("", measured(1, bust: 91), measured(2, bust: 91), false),
    ("", new_order(), measured(1, bust: 91), false),
    ("", as_canceled(confirmed()), as_canceled(caught_up), false),
    ("", as_cut(confirmed()), as_cut(caught_up), false),
  )
  expect broken_rule(with_two_fittings(was), user_id, :bride, db => {
    save(edit db, "1", "ann", now, by(user_id, :caught_up(latest)))
  }) == unless(is_allowed, "a bride places her own order, and no other bride can change it")

  // A fitter's figures can't pass for this, since they wouldn't then count as her latest.
  expect broken_by("fay", :fitter, confirmed(), caught_up, what: :caught_up(latest)) == entry_rule
}

const settled_rule = "a gown that's cut, or canceled and not restored, stays as it was"

test "a gown that's cut, or canceled and not restored, stays as it was" {
  cut = as_cut(confirmed())
  for changed in [
    confirmed(),
    Order { ..cut, stage: :canceled },
    Order { ..cut, fitting: measured(2).fitting },
    Order { ..cut, answer: :unanswered },
  ] {
    expect broken_by("ann", :admin, cut, changed) == settled_rule
  }

  expect broken_by("al", :admin, Order { ..confirmed(), stage: :canceled }, cut) == settled_rule
}

test "only staff restore an order, and it's the same order" {
  (role, canceled) = (each(Role.all), as_canceled(confirmed()))
  expect broken_by("ann", role, canceled, confirmed(), what: :restored(Restoring {}))
    == unless(role is not :bride, "only staff restore an order")
  for changed in [measured(1), Order { ..confirmed(), wedding: day("2027-10-02") }] {
    expect broken_by("ann", :admin, canceled, changed, what: :restored(Restoring {}))
      == settled_rule
  }
}

test "a restored order has its bride's latest figures" {
  (owner, other_entry) = (each("ann", "bo"), each("a", "c"))
  var before = with_order(as_canceled(measured(1)))
  before.history.put(("1", "ab"), Private("ann", by("fay", measuring())))
  before.orders.put("2", Private(owner, as_cut(confirmed())))
  later = Round { ..first_round(), body: body(91, 70, 98) }
  before.history.put(
    ("2", other_entry),
    Private(owner, by("fay", each(measuring(bust: 91), trying_on(round: later)))),
  )

  latest_bust: Girth = if owner == "ann" and other_entry == "c" { 91 } else { 90 }
  for now in [measured(1), measured(2), measured(2, bust: 91), measured(2, bust: 92)] {
    newer_figures = if now == measured(1) { none } else { now.fitting?.body }
    broken = broken_rule(before, "cy", :cutter, db => {
      save(edit db, "1", "ann", now, by("cy", :restored(Restoring { newer_figures })))
    })

    expect broken == unless(
      now == if latest_bust == 90 { measured(1) } else { measured(2, bust: 91) },
      "a restored order has its bride's latest figures",
    )
  }
}

test "canceling or restoring holds a gown just when its confirmation has lapsed" {
  rule = "canceling or restoring holds a gown just when its confirmation has lapsed"
  (waist, is_held) = (each(Girth(70), 71), each(false, true))
  (now, expected) = (Order { ..confirmed(), is_held }, unless(is_held == (waist == 71), rule))
  restoring = Happening.restored(Restoring { is_held })
  expect broken_by_edit((waist, waist), confirmed(), as_canceled(now), what: :canceled) == expected
  expect broken_by_edit((waist, waist), as_canceled(confirmed()), now, what: restoring) == expected
  expect broken_by("al", :admin, as_canceled(held()), confirmed(), what: restoring)
    == "only its bride lifts a hold"
}

test "a wedding can be moved until the gown is ready or canceled" {
  (stage, wedding) = (each(Stage.all), day("2027-10-02"))
  was = Order { ..confirmed(), stage }
  expect broken_by("ann", :bride, was, Order { ..was, wedding }, what: :moved(wedding))
    == unless(stage is :uncut | :cut, settled_rule)
}

test "a gown is cut before it's ready" {
  expect broken_by("cy", :cutter, confirmed(), Order { ..confirmed(), stage: :ready }, what: :ready)
    == "a gown is cut before it's ready"
}

test "a gown keeps the limits that its style had at the cut" {
  (rule, cut) = ("a gown keeps the limits that its style had at the cut", as_cut(confirmed()))
  var wider = aurelia().chart.allowances
  wider.hips.let_out = 6
  other = Order { ..cut, limits: each(some(wider), none) }
  expect broken_by("cy", :cutter, confirmed(), other, what: :cut) == rule
  expect broken_by("cy", :cutter, cut, other) == rule
  expect broken_by("cy", :cutter, other, cut) == rule
}

test "a style keeps the limits of its older cut gowns" {
  (before, first) = (with_order(new_order()), Style(aurelia()))
  var wider = aurelia()
  wider.chart.allowances.hips.let_out = 6
  edited = Style { ..first, design: wider }
  expect broken_rule(before, "cy", :cutter, db => db.styles.put("s", edited)) is none
  expect broken_rule(before, "cy", :cutter, db => db.styles.put("s", Style(wider)))
    == "a style keeps the limits of its older cut gowns"
}

// Her gown is a size 8 with no alteration, and this takes in its waist by 1 cm.
fn first_round() -> Round {
  slimmer = body(90, 69, 98)
  Round { body: slimmer, before: body(90, 70, 98), after: slimmer, hem: 0, charge: 12.50 }
}

fn tried_on(outcome: Outcome, round: Round = first_round(), number: Int = 1) -> Order {
  Order {
    ..as_cut(confirmed()),
    try_on: TryOn { number, round, note: "", outcome },
    rounds: if outcome is :approved | :done { [round] } else { [] },
  }
}

fn trying_on(round: Round = first_round()) -> Happening { :tried_on(TryingOn { round, note: "" }) }

test "a fitter tries on a cut gown, once its last round is done" {
  (rule, role) = ("a fitter tries on a cut gown, once its last round is done", each(Role.all))
  (cut, asked) = (as_cut(confirmed()), tried_on(:unanswered))
  expect broken_by("ann", role, cut, asked, what: trying_on())
    == unless(role is :fitter | :admin, rule)
  expect broken_by("fay", :fitter, cut, tried_on(:unanswered, number: 2)) == rule
  expect broken_by("fay", :fitter, asked, cut) == rule
  expect broken_by("fay", :fitter, tried_on(:approved), tried_on(:unanswered, number: 2)) == rule
  for stage in [Stage.uncut, :ready, :canceled] {
    expect broken_by("fay", :fitter, Order { ..cut, stage }, Order { ..asked, stage }) == rule
  }
}

test "a gown is never altered beyond its limits" {
  (after, cents, is_allowed) = each(
    (body(90, 72, 98), 2500, true),
    (body(90, 72.1, 98), 2625, false),
    (body(90, 65, 98), 6250, true),
    (body(90, 64.9, 98), 6375, false),
  )
  round = Round { ..first_round(), body: after, after, charge: Money.units(cents) }
  expect broken_by(
    "fay",
    :fitter,
    as_cut(confirmed()),
    tried_on(:unanswered, round: round),
    what: trying_on(round: round),
  ) == unless(is_allowed, "a gown is never altered beyond its limits")
}

test "a try-on has the work and charge that its figures call for" {
  (rule, cut) = ("a try-on has the work and charge that its figures call for", as_cut(confirmed()))
  for now in [
    tried_on(:unanswered, round: Round { ..first_round(), charge: 12.51 }),
    tried_on(:unanswered, round: Round { ..first_round(), hem: 1 }),
    tried_on(:unanswered, round: Round { ..first_round(), body: body(90, 68, 98) }),
    tried_on(:no_work),
    tried_on(:approved),
  ] {
    expect broken_by("al", :admin, cut, now) == rule
  }

  // The same work can be offered again only if it wasn't done.
  was = tried_on(each(:unanswered, :declined, :done))
  again = Order { ..was, try_on: tried_on(:unanswered, number: 2).try_on }
  expect broken_by("fay", :fitter, was, again, what: trying_on())
    == unless(was.rounds.is_empty(), rule)
}

test "a try-on leaves none of her uncut gowns with older figures" {
  var before = with_order(as_cut(confirmed()))
  before.orders.put("2", Private("ann", confirmed()))
  broken = broken_rule(before, "fay", :fitter, db => {
    save(edit db, "1", "ann", tried_on(:unanswered), by("fay", trying_on()))
  })

  expect broken == "a try-on leaves none of her uncut gowns with older figures"
}

test "a round is answered once by its bride, and done only if she approves" {
  rule = "a round is answered once by its bride, and done only if she approves"
  (was, now, user_id, role) =
    (each(Outcome.all), each(Outcome.all), each("ann", "al"), each(Role.fitter, :admin))
  is_allowed = was == now
    or (was is :unanswered and now is :approved | :declined and user_id == "ann")
    or (was is :approved and now is :done and role is :admin)
  expect (broken_by(user_id, role, tried_on(was), tried_on(now)) != rule) == is_allowed

  dearer = Round { ..first_round(), charge: 99 }
  expect broken_by(user_id, role, tried_on(was), tried_on(now, round: dearer)) == rule
}

test "a round is charged just when its bride approves it" {
  (asked, round) = (tried_on(:unanswered), first_round())
  expect broken_by("ann", :bride, asked, tried_on(:approved), what: :approved(round)) is none
  for (was, now) in [
    (copy asked, Order { ..tried_on(:approved), rounds: [] }),
    (copy asked, Order { ..tried_on(:approved), rounds: [round, round] }),
    (copy asked, Order { ..tried_on(:approved), rounds: [Round { ..round, charge: 99 }] }),
    (copy asked, Order { ..tried_on(:declined), rounds: [round] }),
    (copy asked, Order { ..asked, rounds: [round] }),
    (tried_on(:done), Order { ..tried_on(:done), rounds: [] }),
  ] {
    expect broken_by("ann", :admin, was, now)
      == "a round is charged just when its bride approves it"
  }
}

test "no gown is ready while a round is waiting" {
  outcome = each(Outcome.all)
  expect broken_by(
    "cy",
    :cutter,
    tried_on(outcome),
    Order { ..tried_on(outcome), stage: :ready },
    what: :ready,
  ) == unless(outcome is not :unanswered | :approved, "no gown is ready while a round is waiting")
}

test "a gown joins the queue only by its bride's confirming it" {
  (again, what) = (Order { ..confirmed(), answer_count: 2 }, Happening.confirmed(first_quote()))
  expect broken_by("ann", :bride, held(), again, what: what) is none
  expect broken_by("ann", :bride, held(), confirmed(), what: what)
    == "a gown joins the queue only by its bride's confirming it"
}

// Returns the rule that's broken if the cutter changes the waist of Ann's size, which she confirmed
// at 70, and takes her order from `was` to `now`.
fn broken_by_edit(
  waists: (Girth, Girth),
  was: Order,
  now: Order,
  what: Happening? = none,
) -> Text? {
  var before = with_order(was)
  set_waist(edit before, waists.0)
  broken_rule(before, "cy", :cutter, db => {
    set_waist(edit db, waists.1)
    if now != was {
      save(edit db, "1", "ann", now, what.map(happening => by("cy", happening)))
    }
  })
}

fn set_waist(edit db: State, waist: Girth) {
  expect db.styles.update("s", style => { style.design.chart.sizes[1].fits.waist = waist })
}

test "a new chart queues no gown, and holds none without an entry" {
  rule = "a new chart queues no gown, and holds none without an entry"
  expect broken_by_edit((70, 71), confirmed(), held(), what: :held) is none
  expect broken_by_edit((70, 71), confirmed(), each(confirmed(), held())) == rule
  expect broken_by_edit((71, 70), held(), held()) is none

  // An earlier release left a gown on hold with nothing saved.
  expect broken_by_edit((71, 70), confirmed(), confirmed()) == rule
  expect broken_by_edit((71, 70), confirmed(), held()) is none
}

test "a chart only holds a queued gown that it changes" {
  rule = "a chart only holds a queued gown that it changes"
  expect broken_by_edit((70, 70), confirmed(), held(), what: :held) == rule
  expect broken_by_edit((71, 72), confirmed(), held(), what: :held) == rule
  expect broken_by_edit((70, 70), confirmed(), held())
    == "each step of an order adds one entry to its history"
}

test "an order's history is never rewritten, and belongs to its bride" {
  var before = with_order(new_order())
  before.history.put(("1", "a"), Private("ann", by("ann", :placed)))
  canceling = by("al", :canceled)
  for owner in ["ann", "bo"] {
    broken = broken_rule(before, "al", :admin, db => {
      db.orders.put("1", Private("ann", Order { ..new_order(), stage: :canceled }))
      db.history.put(("1", "b"), Private(owner, canceling))
    })

    expect broken == unless(owner == "ann", "an order's history belongs to its bride")
  }

  rule = "an order's history is never rewritten"
  expect broken_rule(before, "al", :admin, db => db.history.remove(("1", "a"))) == rule
  rewritten = Private("ann", canceling)
  expect broken_rule(before, "al", :admin, db => db.history.put(("1", "a"), rewritten)) == rule
}

data Step { was: Order, now: Order, what: Happening }

// One of each kind, and second ones that differ only in what their entries say.
fn steps() -> List<Step> {
  (cut, start) = (as_cut(confirmed()), measured(1))
  var steps: List<Step> = [
    Step { was: new_order(), now: start, what: measuring() },
    Step { was: start, now: measured(2, bust: 91), what: measuring(bust: 91) },
    Step { was: start, now: confirmed(), what: :confirmed(first_quote()) },
    Step { was: confirmed(), now: cut, what: :cut },
    Step { was: cut, now: tried_on(:unanswered), what: trying_on() },
    Step { was: tried_on(:unanswered), now: tried_on(:declined), what: :declined },
    Step { was: tried_on(:unanswered), now: tried_on(:approved), what: :approved(first_round()) },
    Step { was: tried_on(:approved), now: tried_on(:done), what: :altered(first_round()) },
    Step { was: cut, now: Order { ..cut, stage: :ready }, what: :ready },
    Step { was: start, now: Order { ..start, stage: :canceled }, what: :canceled },
    Step { was: as_canceled(start), now: start, what: :restored(Restoring {}) },
    Step { was: as_canceled(held()), now: held(), what: :restored(Restoring { is_held: true }) },
  ]

  for message in ["My waist.", "My hips."] {
    now = Order { ..start, answer: :questioned(Question { fitting_number: 1, message }) }
    steps.push(Step { was: start, now, what: :questioned(message) })
  }

  for wedding in [day("2027-10-02"), day("2027-10-03")] {
    steps.push(Step { was: start, now: Order { ..start, wedding }, what: :moved(wedding) })
  }

  steps
}

test "each step of an order adds one entry to its history" {
  rule = "each step of an order adds one entry to its history"
  expect broken_by_placing("ann", :bride, "ann", new_order(), none) == rule
  for step in steps() {
    expect broken_by("ann", :admin, step.was, step.now) == rule
    twice = broken_rule(with_order(step.was), "ann", :admin, db => {
      save(edit db, "1", "ann", step.now, by("ann", step.what))
      db.history.put(("1", "c"), Private("ann", by("ann", step.what)))
    })

    expect twice == rule
  }
}

const entry_rule = "an entry says what was done, by whom and when"

test "an entry says just what was done" {
  for step in steps() {
    for what in steps().map(other => other.what) + [Happening.placed] {
      expect broken_by("ann", :admin, step.was, step.now, what: what)
        == unless(what == step.what, entry_rule)
      expect broken_by("ann", :admin, step.now, step.now, what: what) == entry_rule
    }
  }

  dearer = Happening.approved(Round { ..first_round(), charge: 99 })
  expect broken_by("ann", :bride, tried_on(:unanswered), tried_on(:approved), what: dearer)
    == entry_rule

  // Each of these hides a fitting behind another entry.
  moved = Order { ..measured(1), wedding: day("2027-10-02") }
  expect broken_by("al", :admin, new_order(), moved, what: :moved(moved.wedding)) == entry_rule
  expect broken_by_placing("ann", :admin, "ann", measured(1), by("ann", :placed)) == entry_rule
}

test "an entry says by whom and when" {
  for entry in [by("bo", :placed), Event { ..by("ann", :placed), at: Moment.epoch() + 1s }] {
    expect broken_by_placing("ann", :bride, "ann", new_order(), entry) == entry_rule
  }
}
