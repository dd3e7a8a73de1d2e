// What the server saves, and the rules that it follows. Rows are held in memory, and each change is
// synced to a log on disk before the reply is sent.
import server/members
import server/private_rows { Private }
import server/saved_state
import server/store
import ../share/chart { Allowances }
import ../share/style { Design, Look }
import ./history { Event }
import ./order { Order }
import ./roles { Role }
import ./rule_book

// A form shows the message that follows each `where`.
pub type UserName = Text
  where not it.is_blank() and it.char_count() <= 100, "Enter a name of up to 100 characters."

// `first_look` and `first_limits` never change. They're for any order that was placed with no look
// of its own, or cut with no limits of its own.
pub data Style {
  design: Design,
  first_look: Look,
  first_limits: Allowances,
  is_retired: Bool = false,
}

pub fn Style.new(design: Design) -> Style {
  Style { design, first_look: design.look, first_limits: design.chart.allowances }
}

pub Style is store.Row {
  version = 3

  fn upgrade(take old: StyleV2) -> Style {
    Style {
      design: old.design,
      first_look: old.first_look,
      first_limits: old.design.chart.allowances,
      is_retired: old.is_retired,
    }
  }
}

// A style from before cut gowns kept their limits.
data StyleV2 { design: Design, first_look: Look, is_retired: Bool = false }

pub StyleV2 is store.Row {
  version = 2

  fn upgrade(take old: StyleV1) -> StyleV2 {
    StyleV2 { design: old.design, first_look: old.design.look, is_retired: old.is_retired }
  }
}

// A style from before orders kept their looks.
data StyleV1 { design: Design, is_retired: Bool = false }
pub StyleV1 is store.Row

pub data OrderIndexes { bride: store.Index<Text> }

pub OrderIndexes is store.Indexes<Text, Private<Order>> {
  fn add_keys(edit self, _id: Text, stored: Private<Order>) { @bride.add(stored.owner) }
}

pub type State {
  pub names: store.Table<Text, UserName> = store.Table(),  // by user id
  pub styles: store.Table<Text, Style> = store.Table(),    // by id

  // By id. Each is owned by its bride, and only access.unlock can look inside.
  pub orders: store.Table<Text, Private<Order>, store.InMemory, OrderIndexes> = store.Table(),

  // By the order's id and then the event's. Each is owned by the order's bride.
  pub history: store.Table<(Text, Text), Private<Event>> = store.Table(),
}

pub State is store.Tables

// Later orders have greater ids.
pub fn State.order_ids_of(self, bride_id: Str) -> List<Text> {
  claim every id in result { @orders.row(id)?.owner == bride_id }
  claim every id: Text {
    if @orders.row(id)?.owner == bride_id { result.has(id) }
  }

  claim every j in 0..result.size {
    every i in 0..j { result[i] < result[j] }
  }

  @orders.all_with_key(it => it.bride, bride_id).keys()
}

pub const database = saved_state.Database<State>.new()

// Users sign in with an email address that they've shown is theirs. Their session is in a cookie.
pub const store_options: saved_state.Options = saved_state.Options {
  members: members.Options {
    token_transport: :cookie,
    names: :confirmed_emails,
    // So that an admin who leaves can be removed by another. Any admin can then demote or disable
    // the rest.
    top_role: Role.admin.rank(),
  },
}

pub State is saved_state.Stored {
  keeps_members = true
  keeps_jobs = true
  staff_role = Role.fitter.rank()  // The lowest rank for an export that takes `Staff`.

  // This runs after every change, whichever mutation, job or sign-up made it. If a rule is broken,
  // nothing is saved. state.tests breaks each one on purpose.
  fn rules(before: State, after: State, edit tx: saved_state.Tx) {
    // A new table won't compile until it's listed here, so that its rules aren't forgotten.
    State { names, styles: _, orders: _, history: _ } = after

    // This rule has to stay here. A function passes on the `proved require` lines of those that it
    // calls, to be proved of each change, only if it has one of its own.
    only_own_name = names.all_changes(before.names, (member_id, _, _) => member_id == tx.user_id)
    kept_names = tx.keeps_rule(
      "only staff can set someone else's name",
      only_own_name or tx.role >= Role.fitter.rank(),
    )
    proved require kept_names

    rule_book.check_styles(before, after, edit tx)
    rule_book.check_ordering(before, after, edit tx)
    rule_book.check_measuring(before, after, edit tx)
    rule_book.check_confirming(before, after, edit tx)
    rule_book.check_cutting(before, after, edit tx)
    rule_book.check_restoring(before, after, edit tx)
    rule_book.check_try_ons(before, after, edit tx)
    rule_book.check_rounds(before, after, edit tx)
    rule_book.check_the_queue(before, after, edit tx)
    rule_book.check_histories(before, after, edit tx)
  }
}
