// Placing an order, looking at it, moving its date, canceling it and restoring it.
import calls { Edit, Seen }
import time
import server/backend { Tx, User }
import server/private_rows { Private }
import server/saved_state
import ../share/chart { Chart, Measurements }
import ../share/pricing { Money, Prices }
import ../share/rounds
import ../share/rounds { Cutting, Round }
import ../share/style { Listing, Look }
import ./access
import ./account
import ./gown
import ./gown { Gown, Terms }
import ./history
import ./history { Restoring }
import ./notices
import ./order { Action, Note, Order, Status }
import ./order_rules { is_uncut_order_for, no_other_is_uncut }
import ./quotas
import ./quotes { Quote }
import ./state { State }
import ./styles

// `total` is the price in its terms, plus each round that its bride has approved. Once a gown is
// cut, `fits` is what it fits now.
pub data Summary {
  key id: Text,
  bride: Text,
  email: Text,
  style: Text,
  look: Look,
  wedding: time.Date,
  terms: Terms,
  total: Money?,
  fits: Measurements?,
}

fn summary(db: State, of: Gown) -> Summary {
  terms = of.terms()
  total = terms.quote.map(quote => rounds.total(quote.price.total, of.order.rounds))
  Summary {
    id: of.id,
    bride: account.name_of(db, of.bride_id),
    email: of.order.email,
    style: of.design.name,
    look: of.look,
    wedding: of.order.wedding,
    terms,
    total,
    fits: of.order.fits(),
  }
}

// Every order that `user` may see, in the order that they were placed.
pub fn summaries(db: State, user: User) -> List<Summary> {
  claim succeeds and every it in result { is_as_saved(db, it) }
  claim succeeds and result.map(it => it.id) == access.order_ids(db, user)
  claim succeeds and are_as_placed(result)
  claim succeeds
    and if user.role > 0 {
      every id: Text {
        if gown.saved(db, id) is not none { lists(result, id) }
      }
    }

  access.order_ids(db, user).map(id => summary(db, gown.find(db, user, id)))
}

// The sort is stable, so gowns for the same day stay in the order that they were placed.
pub fn queue(listed: [Summary], statuses: [Status]) -> List<Summary> {
  // A queue has each order with one of those statuses, and no other, soonest wedding first.
  claim is_permutation(result, listed.filter(it => statuses.has(it.terms.status)))
  claim every i in 1..result.size {
    result[i - 1].wedding.day_number() <= result[i].wedding.day_number()
  }

  // Gowns for the same day keep their order.
  claim if are_as_placed(listed) { is_in_turn(result) }

  listed.filter(it => statuses.has(it.terms.status)).sorted_by(it => it.wedding.day_number())
}

// The orders that are finished or canceled go last.
export query list(user: User, db: State) -> List<Summary> {
  summaries(db, user)
    .sorted_by(it => (it.terms.status is :ready | :canceled, it.wedding.day_number()))
}

// `chart` is left out once a gown is cut, since it may no longer be the one that was used. From
// then on it has `cutting`. Until it's ready, it also has its bride's `latest_figures`, which are
// `newer_figures` too if a round is waiting that's for other ones.
pub data Details {
  summary: Summary,
  style_id: Text,
  chart: Chart?,
  prices: Prices,
  wishes: Text,
  question: Text?,
  confirmed: Quote?,
  cutting: Cutting?,
  latest_figures: Measurements?,
  newer_figures: Measurements?,
  rounds: List<Round>,
  is_mine: Bool,
  actions: List<Action>,
}

export query one(user: User, db: State, id: Text) -> Details {
  claim if succeeds { is_as_saved(db, result.summary) and result.summary.id == id }
  claim if succeeds { gown.saved(db, id)?.order.rounds == result.rounds }
  claim if succeeds and result.summary.terms.status is :to_approve | :to_alter {
    is_the_warning(db, result.summary.terms, result.newer_figures)
  }

  found = gown.find(db, user, id)
  latest_figures = if found.order.stage is :cut {
    history.latest_figures(db, user, found.bride_id)
  } else {
    none
  }

  Details {
    summary: summary(db, found),
    style_id: found.order.style_id,
    chart: if found.order.stage is :uncut { found.design.chart } else { none },
    prices: found.order.prices,
    wishes: found.order.wishes,
    question: found.order.open_question(),
    confirmed: found.order.confirmed_quote(),
    cutting: found.cutting(),
    latest_figures,
    newer_figures: found.order.try_on?.newer_figures(latest_figures),
    rounds: found.order.rounds,
    is_mine: found.bride_id == user.id,
    actions: found.actions_for(user),
  }
}

export mutation place(
  user: User,
  edit db: State,
  edit tx: Tx,
  style_id: Text,
  seen: Seen<Listing>,
  wedding: time.Date,
  wishes: Note,
) -> Text {
  // Gowns for the same day are queued by their ids, and it's `new_id` that makes those in order.
  claim if succeeds { saved_state.Tx.new_id returned result }

  // She orders the look and the prices that she was shown.
  claim if succeeds {
    gown.saved(db, result) is some(placed)
      and placed.look == seen.value.look
      and placed.order.prices == seen.value.prices
      and placed.order.style_id == style_id
      and placed.order.wedding == wedding
  }

  access.check_can_order(user)
  style = styles.find(db, style_id)
  if style.is_retired {
    fail calls.invalid("This style has been retired, so it can't be ordered.")
  }

  listing = style.design.listing()
  seen.check_unchanged(listing)
  check_wedding(wedding, tx.now)
  quotas.check_room_for_an_order(access.orders(db, user))
  if has_on_order(db, user, user.id, style_id) {
    fail calls.invalid("You already have this style on order.")
  }

  email = tx.members.get(user.id)?.name else panic("she is signed in")
  order = Order { email, style_id, look: listing.look, prices: listing.prices, wedding, wishes }
  id = tx.new_id()
  db.orders.insert(id, Private(user.id, order))
  history.record(edit db, edit tx, id, user.id, :placed)
  prove no_other_is_uncut(db, user.id, style_id, id)
  id
}

export mutation move_date(
  user: User,
  edit db: State,
  edit tx: Tx,
  id: Text,
  wedding: Edit<time.Date>,
) -> time.Date {
  var found = gown.find_to(db, user, id, :move_date)
  day = wedding.over(found.order.wedding)
  if day == found.order.wedding { return day }
  check_wedding(day, tx.now)
  if not access.is_staff(user) and quotas.is_history_full(db, id) {
    fail calls.invalid("This order has been changed many times, so ask the workroom to move it.")
  }

  found.order.wedding = day
  found.save(edit db, edit tx, :moved(day))
  if user.id != found.bride_id { notices.add(edit tx, found.bride_id, found.id, :moved) }
  day
}

export mutation cancel(user: User, edit db: State, edit tx: Tx, seen: Seen<Terms>) {
  var found = gown.find_to(db, user, seen.value.id, :cancel)
  seen.check_unchanged(found.terms())
  found.order.save_hold(found.design.chart)
  found.order.stage = :canceled
  found.save(edit db, edit tx, :canceled)
  if user.id != found.bride_id { notices.add(edit tx, found.bride_id, found.id, :canceled) }
}

export mutation restore(user: User, edit db: State, edit tx: Tx, seen: Seen<Terms>) {
  var found = gown.find_to(db, user, seen.value.id, :restore)
  seen.check_unchanged(found.terms())
  if has_on_order(db, user, found.bride_id, found.order.style_id) {
    fail calls.invalid("She has another uncut order for this style, so this one can't be restored.")
  }

  latest = history.latest_figures(db, user, found.bride_id)
  newer_figures = found.order.restore(found.design.chart, latest)
  found.save(edit db, edit tx, :restored(Restoring { newer_figures, is_held: found.order.is_held }))
  prove no_other_is_uncut(db, found.bride_id, found.order.style_id, found.id)
  reason: notices.Reason = if found.status() is :to_confirm | :to_reconfirm {
    :restored_to_confirm
  } else {
    :restored
  }

  notices.add(edit tx, found.bride_id, found.id, reason)
}

fn has_on_order(db: State, user: User, bride_id: Str, style_id: Str) -> Bool {
  claim if user.role > 0 or user.id == bride_id { succeeds }
  claim if succeeds {
    result == any id: Text {
      db.orders.row(id)?.owner == bride_id and is_uncut_order_for(db.orders.row(id), style_id)
    }
  }

  for id in db.order_ids_of(bride_id) {
    order = access.order(db, user, id).order
    if order.style_id == style_id and order.stage is :uncut { return true }
  }

  false
}

// The upper limit catches a mistyped year, which would hide a gown at the end of the queue.
fn check_wedding(day: time.Date, now: Moment) {
  today = time.date(now)
  if day < today {
    fail calls.invalid("That date has already passed.", field: "wedding")
  }

  if today.plus_months(60) is some(latest) and day > latest {
    fail calls.invalid("Choose a date in the next five years.", field: "wedding")
  }
}

// ## What the claims mean

// Whether `warning` is the bride's latest figures if they differ from those of the try-on that's
// shown, and is otherwise none.
pub spec fn is_the_warning(db: State, shown: Terms, warning: Measurements?) -> Bool {
  db.orders.row(shown.id) is some(stored) and any latest: Measurements? {
    history.are_her_latest(db, stored.owner, latest)
      and if latest == shown.try_on?.round.body { warning is none } else { warning == latest }
  }
}

// Whether `listed` has each saved order with one of these statuses once, and no other, in turn.
pub spec fn is_queue_of(db: State, listed: [Summary], statuses: [Status]) -> Bool {
  is_in_turn(listed)
    and every it in listed { is_as_saved(db, it) and statuses.has(it.terms.status) }
    and every id: Text {
      if gown.saved(db, id) is some(found) and statuses.has(found.status()) { lists(listed, id) }
    }
}

// The prover uses this wherever a query makes a queue from every order.
proof fn makes_a_queue(db: State, listed: [Summary], statuses: [Status], queued: [Summary]) {
  about is_queue_of(db, queued, statuses), are_as_placed(listed)

  require every it in listed { is_as_saved(db, it) }
  require every id: Text {
    if gown.saved(db, id) is not none { lists(listed, id) }
  }

  require is_permutation(queued, listed.filter(it => statuses.has(it.terms.status)))
  require is_in_turn(queued)

  claim is_queue_of(db, queued, statuses)
}

spec fn lists(listed: [Summary], id: Str) -> Bool {
  any it in listed { it.id == id }
}

// An order's id sorts after those of earlier orders.
spec fn are_as_placed(listed: [Summary]) -> Bool {
  every j in 0..listed.size {
    every i in 0..j { listed[i].id < listed[j].id }
  }
}

spec fn is_as_saved(db: State, shown: Summary) -> Bool {
  gown.saved(db, shown.id) is some(found)
    and shown.bride == (db.names.row(found.bride_id) else "")
    and shown.email == found.order.email
    and shown.style == found.design.name
    and shown.look == found.look
    and shown.wedding == found.order.wedding
    and shown.terms.id == shown.id
    and gown.is_current(db, shown.terms)
    and is_total(shown.total, shown.terms.quote, found.order.rounds)
    and shown.fits == found.order.fits()
}

spec fn is_total(shown: Money?, quote: Quote?, approved: [Round]) -> Bool {
  price = quote?.price else return shown is none
  shown?.units == price.total.units + approved.sum(round => round.charge.units)
}

// The soonest wedding is first, and of two on the same day, the order that was placed first.
spec fn is_in_turn(listed: [Summary]) -> Bool {
  every j in 0..listed.size {
    every i in 0..j {
      listed[i].wedding < listed[j].wedding
        or (listed[i].wedding == listed[j].wedding and listed[i].id < listed[j].id)
    }
  }
}
