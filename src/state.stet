// What the server saves, and the rules that it follows. Rows are held in memory, and each change is
// synced to a log on disk before the reply is sent.
import server/members
import server/private_rows { Private }
import server/saved_state
import server/store
import ../share/chart { Allowances }
import ../share/style { Design, Look }
import ./history { Event }
import ./history_rules
import ./order { Order }
import ./order_rules
import ./queue_rules
import ./roles
import ./roles { Role }
import ./round_rules

// A form shows the message that follows each `where`.
pub type UserName = Text
  where not it.is_blank() and it.char_count() <= 100, "Enter a name of up to 100 characters."

// `first_look` and `first_limits` never change. They're for any order that was placed with no look
// of its own, or cut with no limits of its own.
pub data Style {
  design: Design,
  first_look: Look,
  first_limits: Allowances,
  is_retired: Bool = false,
}

pub fn Style.new(design: Design) -> Style {
  Style { design, first_look: design.look, first_limits: design.chart.allowances }
}

pub Style is store.Row {
  version = 3

  fn upgrade(take old: StyleV2) -> Style {
    Style {
      design: old.design,
      first_look: old.first_look,
      first_limits: old.design.chart.allowances,
      is_retired: old.is_retired,
    }
  }
}

// A style from before cut gowns kept their limits.
data StyleV2 { design: Design, first_look: Look, is_retired: Bool = false }

pub StyleV2 is store.Row {
  version = 2

  fn upgrade(take old: StyleV1) -> StyleV2 {
    StyleV2 { design: old.design, first_look: old.design.look, is_retired: old.is_retired }
  }
}

// A style from before orders kept their looks.
data StyleV1 { design: Design, is_retired: Bool = false }
pub StyleV1 is store.Row

pub data OrderIndexes { bride: store.Index<Text> }

pub OrderIndexes is store.Indexes<Text, Private<Order>> {
  fn add_keys(edit self, _id: Text, stored: Private<Order>) { @bride.add(stored.owner) }
}

pub type State {
  pub names: store.Table<Text, UserName> = store.Table(),  // by user id
  pub styles: store.Table<Text, Style> = store.Table(),    // by id

  // By id. Each is owned by its bride, and only access.unlock can look inside.
  pub orders: store.Table<Text, Private<Order>, store.InMemory, OrderIndexes> = store.Table(),

  // By the order's id and then the event's. Each is owned by the order's bride.
  pub history: store.Table<(Text, Text), Private<Event>> = store.Table(),
}

pub State is store.Tables

// Later orders have greater ids.
pub fn State.order_ids_of(self, bride_id: Str) -> List<Text> {
  claim every id in result { @orders.row(id)?.owner == bride_id }
  claim every id: Text {
    if @orders.row(id)?.owner == bride_id { result.has(id) }
  }

  claim every j in 0..result.size {
    every i in 0..j { result[i] < result[j] }
  }

  @orders.all_with_key(it => it.bride, bride_id).keys()
}

pub const database = saved_state.Database<State>.new()

// Users sign in with an email address that they've shown is theirs. Their session is in a cookie.
pub const store_options: saved_state.Options = saved_state.Options {
  members: members.Options {
    token_transport: :cookie,
    names: :confirmed_emails,
    // So that an admin who leaves can be removed by another. Any admin can then demote or disable
    // the rest.
    top_role: Role.admin.rank(),
  },
}

pub State is saved_state.Stored {
  keeps_members = true
  keeps_jobs = true
  staff_role = Role.fitter.rank()  // The lowest rank for an export that takes `Staff`.

  // This runs after every change, whichever mutation, job or sign-up made it. If a rule is broken,
  // nothing is saved. state.tests breaks each one on purpose.
  fn rules(before: State, after: State, edit tx: saved_state.Tx) {
    State { names, styles, orders, history } = after

    only_own_name = names.all_changes(before.names, (member_id, _, _) => member_id == tx.user_id)
    kept_names = tx.keeps_rule(
      "only staff can set someone else's name",
      only_own_name or tx.role >= Role.fitter.rank(),
    )
    proved require kept_names

    only_cutters_list = styles.all_changes(before.styles, (_, _, _) => roles.can_cut(tx.role))
    kept_styles = tx.keeps_rule("only a cutter lists or changes a style", only_cutters_list)
    proved require kept_styles

    styles_stay = styles.all_changes(before.styles, (_, _, style) => style is not none)
    kept_styles_stay = tx.keeps_rule("a style is retired, and never removed", styles_stay)
    proved require kept_styles_stay

    first_looks = styles.all_changes(before.styles, (_, was, now) => {
      was is none or now?.first_look == was?.first_look
    })

    kept_first_looks = tx.keeps_rule("a style keeps the look of its older orders", first_looks)
    proved require kept_first_looks

    first_limits = styles.all_changes(before.styles, (_, was, now) => {
      was is none or now?.first_limits == was?.first_limits
    })

    kept_first_limits =
      tx.keeps_rule("a style keeps the limits of its older cut gowns", first_limits)
    proved require kept_first_limits

    only_own = orders.all_changes(before.orders, (_, was, now) => {
      order_rules.is_own_or_by_staff(tx, was, now) or order_rules.is_caught_up(before, tx, was, now)
    })

    kept_only_own =
      tx.keeps_rule("a bride places her own order, and no other bride can change it", only_own)
    proved require kept_only_own

    prices = orders.all_changes(before.orders, (_, was, now) => {
      order_rules.keeps_listed_prices(after, was, now)
    })

    kept_prices =
      tx.keeps_rule("an order keeps its bride, its style and the prices that were listed", prices)
    proved require kept_prices

    looks = orders.all_changes(before.orders, (_, was, now) => {
      order_rules.keeps_listed_look(after, was, now)
    })

    kept_looks = tx.keeps_rule("an order keeps the look that was listed", looks)
    proved require kept_looks

    listed = orders.all_changes(before.orders, (_, was, now) => {
      order_rules.starts_with_listed_style(after, was, now)
    })

    kept_listed = tx.keeps_rule("a retired style isn't ordered", listed)
    proved require kept_listed

    by_fitter = orders.all_changes(before.orders, (_, was, now) => {
      order_rules.is_measured_by_fitter(tx, was, now)
        or order_rules.is_caught_up(before, tx, was, now)
    })

    kept_by_fitter = tx.keeps_rule(
      "only a fitter changes measurements, and each set has the next number",
      by_fitter,
    )
    proved require kept_by_fitter

    one_body = orders.all_changes(before.orders, (_, was, now) => {
      not order_rules.has_a_new_fitting(was, now)
        or order_rules.is_caught_up(before, tx, was, now)
        or order_rules.leaves_no_older_figures(after, now)
    })

    kept_one_body =
      tx.keeps_rule("a fitting leaves none of her uncut gowns with older figures", one_body)
    proved require kept_one_body

    by_bride = orders.all_changes(before.orders, (_, was, now) => {
      order_rules.is_answered_by_bride(tx, was, now)
    })

    kept_by_bride = tx.keeps_rule("nobody answers for a bride", by_bride)
    proved require kept_by_bride

    holds_wait = orders.all_changes(before.orders, (_, was, now) => {
      order_rules.keeps_its_hold(was, now) or now?.owner == tx.user_id
    })

    kept_holds = tx.keeps_rule("only its bride lifts a hold", holds_wait)
    proved require kept_holds

    latest = orders.all_changes(before.orders, (_, was, now) => {
      order_rules.confirms_latest(after, was, now)
    })

    kept_latest =
      tx.keeps_rule("a bride can only confirm the quote for her latest measurements", latest)
    proved require kept_latest

    by_cutter = orders.all_changes(before.orders, (_, was, now) => {
      order_rules.is_marked_by_cutter(tx, was, now)
    })

    kept_by_cutter = tx.keeps_rule("only a cutter marks a gown cut or ready", by_cutter)
    proved require kept_by_cutter

    as_confirmed = orders.all_changes(before.orders, (_, was, now) => {
      order_rules.is_cut_as_confirmed(after, was, now)
    })

    kept_as_confirmed =
      tx.keeps_rule("a gown is cut only to the latest measurements, as confirmed", as_confirmed)
    proved require kept_as_confirmed

    to_her_latest = orders.all_changes(before.orders, (_, was, now) => {
      order_rules.is_cut_to_her_latest(before, was, now)
    })

    kept_to_her_latest =
      tx.keeps_rule("a gown isn't cut to figures that its bride has replaced", to_her_latest)
    proved require kept_to_her_latest

    settled =
      orders.all_changes(before.orders, (_, was, now) => order_rules.stays_settled(was, now))
    kept_settled =
      tx.keeps_rule("a gown that's cut, or canceled and not restored, stays as it was", settled)
    proved require kept_settled

    by_staff = orders.all_changes(before.orders, (_, was, now) => {
      not order_rules.is_restored(was, now) or roles.is_staff(tx.role)
    })

    kept_by_staff = tx.keeps_rule("only staff restore an order", by_staff)
    proved require kept_by_staff

    caught_up = orders.all_changes(before.orders, (_, was, now) => {
      not order_rules.is_restored(was, now) or order_rules.has_her_latest_figures(before, was, now)
    })

    kept_caught_up = tx.keeps_rule("a restored order has its bride's latest figures", caught_up)
    proved require kept_caught_up

    lapsed = orders.all_changes(before.orders, (_, was, now) => {
      order_rules.saves_its_hold(after, was, now)
    })

    kept_lapsed = tx.keeps_rule(
      "canceling or restoring holds a gown just when its confirmation has lapsed",
      lapsed,
    )
    proved require kept_lapsed

    in_turn =
      orders.all_changes(before.orders, (_, was, now) => order_rules.is_cut_before_ready(was, now))
    kept_in_turn = tx.keeps_rule("a gown is cut before it's ready", in_turn)
    proved require kept_in_turn

    limits = orders.all_changes(before.orders, (_, was, now) => {
      order_rules.keeps_its_limits(after, was, now)
    })

    kept_limits = tx.keeps_rule("a gown keeps the limits that its style had at the cut", limits)
    proved require kept_limits

    tried_on = orders.all_changes(before.orders, (_, was, now) => {
      not round_rules.has_a_new_try_on(was, now) or round_rules.is_tried_on_in_turn(tx, was, now)
    })

    kept_tried_on =
      tx.keeps_rule("a fitter tries on a cut gown, once its last round is done", tried_on)
    proved require kept_tried_on

    seams = orders.all_changes(before.orders, (_, was, now) => {
      not round_rules.has_a_new_try_on(was, now) or round_rules.stays_within_limits(after, now)
    })

    kept_seams = tx.keeps_rule("a gown is never altered beyond its limits", seams)
    proved require kept_seams

    planned = orders.all_changes(before.orders, (_, was, now) => {
      not round_rules.has_a_new_try_on(was, now) or round_rules.is_planned(after, was, now)
    })

    kept_planned =
      tx.keeps_rule("a try-on has the work and charge that its figures call for", planned)
    proved require kept_planned

    shared = orders.all_changes(before.orders, (_, was, now) => {
      not round_rules.has_a_new_try_on(was, now)
        or order_rules.try_on_leaves_no_older_figures(after, now)
    })

    kept_shared =
      tx.keeps_rule("a try-on leaves none of her uncut gowns with older figures", shared)
    proved require kept_shared

    answered = orders.all_changes(before.orders, (_, was, now) => {
      round_rules.has_a_new_try_on(was, now) or round_rules.moves_on_in_turn(tx, was, now)
    })

    kept_answered = tx.keeps_rule(
      "a round is answered once by its bride, and done only if she approves",
      answered,
    )
    proved require kept_answered

    charged = orders.all_changes(before.orders, (_, was, now) => {
      round_rules.charges_what_she_approves(was, now)
    })

    kept_charged = tx.keeps_rule("a round is charged just when its bride approves it", charged)
    proved require kept_charged

    finished = orders.all_changes(before.orders, (_, _, now) => {
      round_rules.is_ready_with_nothing_waiting(now)
    })

    kept_finished = tx.keeps_rule("no gown is ready while a round is waiting", finished)
    proved require kept_finished

    by_confirming = orders.all_changes(before.orders, (_, was, now) => {
      queue_rules.joins_by_confirming(after, tx, was, now)
    })

    kept_by_confirming =
      tx.keeps_rule("a gown joins the queue only by its bride's confirming it", by_confirming)
    proved require kept_by_confirming

    only_holds = styles.all_changes(before.styles, (id, was, now) => {
      queue_rules.keeps_its_chart(was, now) or queue_rules.only_holds_gowns(before, after, id)
    })

    kept_only_holds =
      tx.keeps_rule("a new chart queues no gown, and holds none without an entry", only_holds)
    proved require kept_only_holds

    only_one = orders.all_changes(before.orders, (id, was, now) => {
      not order_rules.becomes_uncut(was, now) or order_rules.is_her_only_one(after, id, now)
    })

    kept_only_one = tx.keeps_rule("a bride has at most one uncut order for a style", only_one)
    proved require kept_only_one

    history_stays = history.all_old_rows(before.history, _ => false)
    kept_history = tx.keeps_rule("an order's history is never rewritten", history_stays)
    proved require kept_history

    history_is_hers = history.all_changes(before.history, (key, _, event) => {
      event?.owner == orders.get(key.0)?.owner
    })

    kept_hers = tx.keeps_rule("an order's history belongs to its bride", history_is_hers)
    proved require kept_hers

    recorded = orders.all_changes(before.orders, (id, was, now) => {
      not history_rules.needs_an_entry(before, was, now)
        or history.count_under(id) == before.history.count_under(id) + 1
    })

    kept_recorded = tx.keeps_rule("each step of an order adds one entry to its history", recorded)
    proved require kept_recorded

    truthful = history.all_changes(before.history, (key, _, entry) => {
      history_rules.is_true(tx, entry, before.orders.get(key.0), orders.get(key.0))
    })

    kept_truthful = tx.keeps_rule("an entry says what was done, by whom and when", truthful)
    proved require kept_truthful

    real_holds = history.all_changes(before.history, (key, _, entry) => {
      history_rules.is_a_real_hold(before, after, key.0, entry)
    })

    kept_real_holds = tx.keeps_rule("a chart only holds a queued gown that it changes", real_holds)
    proved require kept_real_holds
  }
}
