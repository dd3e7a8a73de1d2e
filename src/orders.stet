// Listing orders, and placing one, looking at it, moving its date, canceling it and restoring it.
import calls { Edit, Seen }
import time
import server/backend { Tx, User }
import server/private_rows { Private }
import server/saved_state
import ../share/chart { Chart, Measurements }
import ../share/pricing { Prices }
import ../share/rounds { Cutting, Round }
import ../share/style { Listing }
import ./access
import ./gown
import ./gown { is_newer_figures_warning, Terms }
import ./history
import ./history { Restoring }
import ./notices
import ./order { Action, Note, Order }
import ./order_rules { is_uncut_order_for, no_other_is_uncut }
import ./quotas
import ./quotes { Quote }
import ./state { State }
import ./styles
import ./summaries
import ./summaries { is_as_saved, Summary }

// The orders that are finished or canceled go last.
export query list(user: User, db: State) -> List<Summary> {
  summaries.all(db, user)
    .sorted_by(it => (it.terms.status is :ready | :canceled, it.wedding.day_number()))
}

// `chart` is left out once a gown is cut, since it may no longer be the one that was used. From
// then on it has `cutting`. Until it's ready, it also has its bride's `latest_figures`, which are
// `newer_figures` too if a round is waiting that's for other ones.
pub data Details {
  summary: Summary,
  style_id: Text,
  chart: Chart?,
  prices: Prices,
  wishes: Text,
  question: Text?,
  confirmed: Quote?,
  cutting: Cutting?,
  latest_figures: Measurements?,
  newer_figures: Measurements?,
  rounds: List<Round>,
  is_mine: Bool,
  actions: List<Action>,
}

export query one(user: User, db: State, id: Text) -> Details {
  claim if succeeds { is_as_saved(db, result.summary) and result.summary.id == id }
  claim if succeeds { gown.saved(db, id)?.order.rounds == result.rounds }
  claim if succeeds and result.summary.terms.status is :to_approve | :to_alter {
    is_newer_figures_warning(db, result.summary.terms, result.newer_figures)
  }

  found = gown.find(db, user, id)
  latest_figures = if found.order.stage is :cut {
    history.latest_figures(db, user, found.bride_id)
  } else {
    none
  }

  Details {
    summary: Summary(db, found),
    style_id: found.order.style_id,
    chart: if found.order.stage is :uncut { found.design.chart } else { none },
    prices: found.order.prices,
    wishes: found.order.wishes,
    question: found.order.open_question(),
    confirmed: found.order.confirmed_quote(),
    cutting: found.cutting(),
    latest_figures,
    newer_figures: found.order.try_on?.newer_figures(latest_figures),
    rounds: found.order.rounds,
    is_mine: found.bride_id == user.id,
    actions: found.actions_for(user),
  }
}

export mutation place(
  user: User,
  edit db: State,
  edit tx: Tx,
  style_id: Text,
  seen: Seen<Listing>,
  wedding: time.Date,
  wishes: Note,
) -> Text {
  // Gowns for the same day are queued by their ids, and it's `new_id` that makes those in order.
  claim if succeeds { saved_state.Tx.new_id returned result }

  // She orders the look and the prices that she was shown.
  claim if succeeds {
    gown.saved(db, result) is some(placed)
      and placed.look == seen.value.look
      and placed.order.prices == seen.value.prices
      and placed.order.style_id == style_id
      and placed.order.wedding == wedding
  }

  access.check_can_order(user)
  style = styles.find(db, style_id)
  if style.is_retired {
    fail calls.invalid("This style has been retired, so it can't be ordered.")
  }

  listing = style.design.listing()
  seen.check_unchanged(listing)
  check_wedding(wedding, tx.now)
  quotas.check_room_for_an_order(access.orders(db, user))
  if has_on_order(db, user, user.id, style_id) {
    fail calls.invalid("You already have this style on order.")
  }

  email = tx.members.get(user.id)?.name else panic("she is signed in")
  order = Order { email, style_id, look: listing.look, prices: listing.prices, wedding, wishes }
  id = tx.new_id()
  db.orders.insert(id, Private(user.id, order))
  history.record(edit db, edit tx, id, user.id, :placed)
  prove no_other_is_uncut(db, user.id, style_id, id)
  id
}

export mutation move_date(
  user: User,
  edit db: State,
  edit tx: Tx,
  id: Text,
  wedding: Edit<time.Date>,
) -> time.Date {
  var found = gown.find_to(db, user, id, :move_date)
  day = wedding.over(found.order.wedding)
  if day == found.order.wedding { return day }
  check_wedding(day, tx.now)
  if not access.is_staff(user) and quotas.is_history_full(db, id) {
    fail calls.invalid("This order has been changed many times, so ask the workroom to move it.")
  }

  found.order.wedding = day
  found.save(edit db, edit tx, :moved(day))
  if user.id != found.bride_id { notices.add(edit tx, found.bride_id, found.id, :moved) }
  day
}

export mutation cancel(user: User, edit db: State, edit tx: Tx, seen: Seen<Terms>) {
  var found = gown.find_to(db, user, seen.value.id, :cancel)
  seen.check_unchanged(found.terms())
  found.order.save_hold(found.design.chart)
  found.order.stage = :canceled
  found.save(edit db, edit tx, :canceled)
  if user.id != found.bride_id { notices.add(edit tx, found.bride_id, found.id, :canceled) }
}

export mutation restore(user: User, edit db: State, edit tx: Tx, seen: Seen<Terms>) {
  var found = gown.find_to(db, user, seen.value.id, :restore)
  seen.check_unchanged(found.terms())
  if has_on_order(db, user, found.bride_id, found.order.style_id) {
    fail calls.invalid("She has another uncut order for this style, so this one can't be restored.")
  }

  latest = history.latest_figures(db, user, found.bride_id)
  newer_figures = found.order.restore(found.design.chart, latest)
  found.save(edit db, edit tx, :restored(Restoring { newer_figures, is_held: found.order.is_held }))
  prove no_other_is_uncut(db, found.bride_id, found.order.style_id, found.id)
  reason: notices.Reason = if found.status() is :to_confirm | :to_reconfirm {
    :restored_to_confirm
  } else {
    :restored
  }

  notices.add(edit tx, found.bride_id, found.id, reason)
}

fn has_on_order(db: State, user: User, bride_id: Str, style_id: Str) -> Bool {
  claim if user.role > 0 or user.id == bride_id { succeeds }
  claim if succeeds {
    result == any id: Text {
      db.orders.row(id)?.owner == bride_id and is_uncut_order_for(db.orders.row(id), style_id)
    }
  }

  for id in db.order_ids_of(bride_id) {
    order = access.order(db, user, id).order
    if order.style_id == style_id and order.stage is :uncut { return true }
  }

  false
}

// The upper limit catches a mistyped year, which would hide a gown at the end of the queue.
fn check_wedding(day: time.Date, now: Moment) {
  today = time.date(now)
  if day < today {
    fail calls.invalid("That date has already passed.", field: "wedding")
  }

  if today.plus_months(60) is some(latest) and day > latest {
    fail calls.invalid("Choose a date in the next five years.", field: "wedding")
  }
}
