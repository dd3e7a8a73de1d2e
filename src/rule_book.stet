// The rules for styles, orders and histories, by subject. `State.rules` calls each function here,
// and the four files named *_rules.stet have the tests that these put to a row.
//
// A rule is checked as each change is saved. Its `proved require` has it proved of every mutation,
// job and start too.
import server/saved_state { Tx }
import ./history_rules
import ./order_rules
import ./queue_rules
import ./roles
import ./round_rules
import ./state { State }

pub fn check_styles(before: State, after: State, edit tx: Tx) {
  only_cutters_list = after.styles.all_changes(before.styles, (_, _, _) => roles.can_cut(tx.role))
  kept_styles = tx.keeps_rule("only a cutter lists or changes a style", only_cutters_list)
  proved require kept_styles

  styles_stay = after.styles.all_changes(before.styles, (_, _, style) => style is not none)
  kept_styles_stay = tx.keeps_rule("a style is retired, and never removed", styles_stay)
  proved require kept_styles_stay

  first_look_stays = after.styles.all_changes(before.styles, (_, was, now) => {
    was is none or now?.first_look == was?.first_look
  })

  kept_first_look_stays =
    tx.keeps_rule("a style keeps the look of its older orders", first_look_stays)
  proved require kept_first_look_stays

  first_limits_stay = after.styles.all_changes(before.styles, (_, was, now) => {
    was is none or now?.first_limits == was?.first_limits
  })

  kept_first_limits_stay =
    tx.keeps_rule("a style keeps the limits of its older cut gowns", first_limits_stay)
  proved require kept_first_limits_stay
}

pub fn check_ordering(before: State, after: State, edit tx: Tx) {
  // A start changes orders with no user, who is neither their bride nor staff.
  only_own = after.orders.all_changes(before.orders, (_, was, now) => {
    order_rules.is_own_or_by_staff(tx, was, now)
      or order_rules.is_caught_up_at_start(before, tx, was, now)
  })

  kept_only_own =
    tx.keeps_rule("a bride places her own order, and no other bride can change it", only_own)
  proved require kept_only_own

  prices_stay = after.orders.all_changes(before.orders, (_, was, now) => {
    order_rules.keeps_listed_prices(after, was, now)
  })

  kept_prices_stay = tx.keeps_rule(
    "an order keeps its bride, its style and the prices that were listed",
    prices_stay,
  )
  proved require kept_prices_stay

  look_stays = after.orders.all_changes(before.orders, (_, was, now) => {
    order_rules.keeps_listed_look(after, was, now)
  })

  kept_look_stays = tx.keeps_rule("an order keeps the look that was listed", look_stays)
  proved require kept_look_stays

  not_retired = after.orders.all_changes(before.orders, (_, was, now) => {
    order_rules.starts_with_listed_style(after, was, now)
  })

  kept_not_retired = tx.keeps_rule("a retired style isn't ordered", not_retired)
  proved require kept_not_retired

  one_per_style = after.orders.all_changes(before.orders, (id, was, now) => {
    not order_rules.becomes_uncut(was, now) or order_rules.is_her_only_one(after, id, now)
  })

  kept_one_per_style =
    tx.keeps_rule("a bride has at most one uncut order for a style", one_per_style)
  proved require kept_one_per_style
}

pub fn check_measuring(before: State, after: State, edit tx: Tx) {
  // Only a fitter takes figures. Restoring and a start just pass on those that a fitter last took.
  measured_in_turn = after.orders.all_changes(before.orders, (_, was, now) => {
    order_rules.is_by_fitter_or_restoring(tx, was, now)
      or order_rules.is_caught_up_at_start(before, tx, was, now)
  })

  kept_measured_in_turn = tx.keeps_rule(
    "measurements come from a fitter, a restoring or a start, and each set has the next number",
    measured_in_turn,
  )
  proved require kept_measured_in_turn

  // A start brings her gowns up to date one at a time, so the others may still be waiting.
  fitting_reaches_all = after.orders.all_changes(before.orders, (_, was, now) => {
    not order_rules.has_a_new_fitting(was, now)
      or order_rules.is_caught_up_at_start(before, tx, was, now)
      or order_rules.leaves_no_older_figures(after, now)
  })

  kept_fitting_reaches_all = tx.keeps_rule(
    "a fitting leaves none of her uncut gowns with older figures",
    fitting_reaches_all,
  )
  proved require kept_fitting_reaches_all
}

pub fn check_confirming(before: State, after: State, edit tx: Tx) {
  by_bride = after.orders.all_changes(before.orders, (_, was, now) => {
    order_rules.is_answered_by_bride(tx, was, now)
  })

  kept_by_bride = tx.keeps_rule("nobody answers for a bride", by_bride)
  proved require kept_by_bride

  holds_wait = after.orders.all_changes(before.orders, (_, was, now) => {
    order_rules.keeps_its_hold(was, now) or now?.owner == tx.user_id
  })

  kept_holds = tx.keeps_rule("only its bride lifts a hold", holds_wait)
  proved require kept_holds

  confirms_latest = after.orders.all_changes(before.orders, (_, was, now) => {
    order_rules.confirms_latest(after, was, now)
  })

  kept_confirms_latest =
    tx.keeps_rule("a bride can only confirm the quote for her latest measurements", confirms_latest)
  proved require kept_confirms_latest
}

pub fn check_cutting(before: State, after: State, edit tx: Tx) {
  by_cutter = after.orders.all_changes(before.orders, (_, was, now) => {
    order_rules.is_marked_by_cutter(tx, was, now)
  })

  kept_by_cutter = tx.keeps_rule("only a cutter marks a gown cut or ready", by_cutter)
  proved require kept_by_cutter

  as_confirmed = after.orders.all_changes(before.orders, (_, was, now) => {
    order_rules.is_cut_as_confirmed(after, was, now)
  })

  kept_as_confirmed =
    tx.keeps_rule("a gown is cut only to the latest measurements, as confirmed", as_confirmed)
  proved require kept_as_confirmed

  to_her_latest = after.orders.all_changes(before.orders, (_, was, now) => {
    order_rules.is_cut_to_her_latest(before, was, now)
  })

  kept_to_her_latest =
    tx.keeps_rule("a gown isn't cut to figures that its bride has replaced", to_her_latest)
  proved require kept_to_her_latest

  stays_settled =
    after.orders.all_changes(before.orders, (_, was, now) => order_rules.stays_settled(was, now))
  kept_stays_settled =
    tx.keeps_rule("a gown that's cut, or canceled and not restored, stays as it was", stays_settled)
  proved require kept_stays_settled

  cut_before_ready = after.orders.all_changes(
    before.orders,
    (_, was, now) => order_rules.is_cut_before_ready(was, now),
  )
  kept_cut_before_ready = tx.keeps_rule("a gown is cut before it's ready", cut_before_ready)
  proved require kept_cut_before_ready

  limits_stay = after.orders.all_changes(before.orders, (_, was, now) => {
    order_rules.keeps_its_limits(after, was, now)
  })

  kept_limits_stay =
    tx.keeps_rule("a gown keeps the limits that its style had at the cut", limits_stay)
  proved require kept_limits_stay
}

pub fn check_restoring(before: State, after: State, edit tx: Tx) {
  by_staff = after.orders.all_changes(before.orders, (_, was, now) => {
    not order_rules.is_restored(was, now) or roles.is_staff(tx.role)
  })

  kept_by_staff = tx.keeps_rule("only staff restore an order", by_staff)
  proved require kept_by_staff

  restored_with_latest = after.orders.all_changes(before.orders, (_, was, now) => {
    not order_rules.is_restored(was, now) or order_rules.has_her_latest_figures(before, was, now)
  })

  kept_restored_with_latest =
    tx.keeps_rule("a restored order has its bride's latest figures", restored_with_latest)
  proved require kept_restored_with_latest

  held_if_lapsed = after.orders.all_changes(before.orders, (_, was, now) => {
    order_rules.saves_its_hold(after, was, now)
  })

  kept_held_if_lapsed = tx.keeps_rule(
    "canceling or restoring holds a gown just when its confirmation has lapsed",
    held_if_lapsed,
  )
  proved require kept_held_if_lapsed
}

pub fn check_try_ons(before: State, after: State, edit tx: Tx) {
  tried_on_in_turn = after.orders.all_changes(before.orders, (_, was, now) => {
    not round_rules.has_a_new_try_on(was, now) or round_rules.is_tried_on_in_turn(tx, was, now)
  })

  kept_tried_on_in_turn =
    tx.keeps_rule("a fitter tries on a cut gown, once its last round is done", tried_on_in_turn)
  proved require kept_tried_on_in_turn

  within_limits = after.orders.all_changes(before.orders, (_, was, now) => {
    not round_rules.has_a_new_try_on(was, now) or round_rules.stays_within_limits(after, now)
  })

  kept_within_limits = tx.keeps_rule("a gown is never altered beyond its limits", within_limits)
  proved require kept_within_limits

  as_planned = after.orders.all_changes(before.orders, (_, was, now) => {
    not round_rules.has_a_new_try_on(was, now) or round_rules.is_planned(after, was, now)
  })

  kept_as_planned =
    tx.keeps_rule("a try-on has the work and charge that its figures call for", as_planned)
  proved require kept_as_planned

  try_on_reaches_all = after.orders.all_changes(before.orders, (_, was, now) => {
    not round_rules.has_a_new_try_on(was, now)
      or order_rules.try_on_leaves_no_older_figures(after, now)
  })

  kept_try_on_reaches_all =
    tx.keeps_rule("a try-on leaves none of her uncut gowns with older figures", try_on_reaches_all)
  proved require kept_try_on_reaches_all
}

pub fn check_rounds(before: State, after: State, edit tx: Tx) {
  answered_once = after.orders.all_changes(before.orders, (_, was, now) => {
    round_rules.has_a_new_try_on(was, now) or round_rules.moves_on_in_turn(tx, was, now)
  })

  kept_answered_once = tx.keeps_rule(
    "a round is answered once by its bride, and done only if she approves",
    answered_once,
  )
  proved require kept_answered_once

  charged_if_approved = after.orders.all_changes(before.orders, (_, was, now) => {
    round_rules.charges_what_she_approves(was, now)
  })

  kept_charged_if_approved =
    tx.keeps_rule("a round is charged just when its bride approves it", charged_if_approved)
  proved require kept_charged_if_approved

  nothing_waits = after.orders.all_changes(before.orders, (_, _, now) => {
    round_rules.is_ready_with_nothing_waiting(now)
  })

  kept_nothing_waits = tx.keeps_rule("no gown is ready while a round is waiting", nothing_waits)
  proved require kept_nothing_waits
}

pub fn check_the_queue(before: State, after: State, edit tx: Tx) {
  by_confirming = after.orders.all_changes(before.orders, (_, was, now) => {
    queue_rules.joins_by_confirming(after, tx, was, now)
  })

  kept_by_confirming =
    tx.keeps_rule("a gown joins the queue only by its bride's confirming it", by_confirming)
  proved require kept_by_confirming

  only_holds = after.styles.all_changes(before.styles, (id, was, now) => {
    queue_rules.keeps_its_chart(was, now) or queue_rules.only_holds_gowns(before, after, id)
  })

  kept_only_holds =
    tx.keeps_rule("a new chart queues no gown, and holds none without an entry", only_holds)
  proved require kept_only_holds
}

pub fn check_histories(before: State, after: State, edit tx: Tx) {
  history_stays = after.history.all_old_rows(before.history, _ => false)
  kept_history = tx.keeps_rule("an order's history is never rewritten", history_stays)
  proved require kept_history

  history_is_hers = after.history.all_changes(before.history, (key, _, event) => {
    event?.owner == after.orders.get(key.0)?.owner
  })

  kept_hers = tx.keeps_rule("an order's history belongs to its bride", history_is_hers)
  proved require kept_hers

  steps_recorded = after.orders.all_changes(before.orders, (id, was, now) => {
    not history_rules.needs_an_entry(before, was, now)
      or after.history.count_under(id) == before.history.count_under(id) + 1
  })

  kept_steps_recorded =
    tx.keeps_rule("each step of an order adds one entry to its history", steps_recorded)
  proved require kept_steps_recorded

  entries_true = after.history.all_changes(before.history, (key, _, entry) => {
    history_rules.is_true(tx, entry, before.orders.get(key.0), after.orders.get(key.0))
  })

  kept_entries_true = tx.keeps_rule("an entry says what was done, by whom and when", entries_true)
  proved require kept_entries_true

  real_holds = after.history.all_changes(before.history, (key, _, entry) => {
    history_rules.is_a_real_hold(before, after, key.0, entry)
  })

  kept_real_holds = tx.keeps_rule("a chart only holds a queued gown that it changes", real_holds)
  proved require kept_real_holds
}
