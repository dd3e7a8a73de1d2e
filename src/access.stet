// Who may see and do what. Queries and mutations get their orders from these functions, and don't
// test the user themselves.
import calls
import server/backend { User }
import server/members { Member }
import server/private_rows { Private }
import ./order { Action, Order }
import ./roles
import ./roles { Role }
import ./state { State }

pub fn is_staff(user: User) -> Bool { roles.is_staff(user.role) }

pub fn check_can_measure(user: User) {
  if not roles.can_measure(user.role) { fail calls.forbidden("Only a fitter can do that.") }
}

pub fn check_can_cut(user: User) {
  if not roles.can_cut(user.role) { fail calls.forbidden("Only a cutter can do that.") }
}

pub fn check_can_order(user: User) {
  if is_staff(user) { fail calls.forbidden("A bride orders from her own account.") }
}

pub fn may_enable(rank: Int) -> Bool { rank >= Role.admin.rank() }

// Withdrawing an invitation frees its address, which would let someone who is disabled back in.
pub fn may_withdraw(rank: Int, invitee: Member) -> Bool {
  rank >= Role.admin.rank() or (invitee.role == Role.bride.rank() and not invitee.disabled)
}

// This is the only way for a query or a mutation to look inside an order's rows.
pub fn unlock<T>(user: User, stored: Private<T>) -> read T? {
  from stored

  // A bride can read all that's hers, and nothing of another bride's.
  claim (result is not none) == (stored.owner == user.id or user.role > 0)

  if stored.owner != user.id and not is_staff(user) { return none }
  stored.read(private_rows.read_as(stored.owner))
}

pub data FoundOrder { id: Text, bride_id: Text, order: Order }

// Another bride's order gets the same answer as one that doesn't exist.
pub fn order(db: State, user: User, id: Str) -> FoundOrder {
  if db.orders.get(id) is some(stored) and unlock(user, stored) is some(order) {
    return FoundOrder { id, bride_id: stored.owner, order }
  }

  fail calls.not_found("There's no such order.")
}

// Staff get every order, and a bride gets her own. Later orders have greater ids.
pub fn order_ids(db: State, user: User) -> List<Text> {
  claim every id in result { may_see(db, user, id) }
  claim every id: Text {
    if may_see(db, user, id) { result.has(id) }
  }

  claim every j in 0..result.size {
    every i in 0..j { result[i] < result[j] }
  }

  if is_staff(user) { db.orders.all().keys() } else { db.order_ids_of(user.id) }
}

pub spec fn may_see(db: State, user: User, id: Str) -> Bool {
  db.orders.row(id) is some(stored) and (stored.owner == user.id or user.role > 0)
}

pub fn orders(db: State, user: User) -> List<FoundOrder> {
  order_ids(db, user).map(id => order(db, user, id))
}

// Why `user` may not do `action` to an order that they can see, or none if they may.
pub fn refusal(user: User, bride_id: Str, action: Action) -> Str? {
  // Nobody answers for a bride, whatever their role.
  claim if action is :confirm | :question | :answer_try_on {
    (result is none) == (user.id == bride_id)
  }

  // The rest of the table in NOTES.md.
  claim every role: Role {
    if role.rank() == user.role {
      match action {
        :measure | :try_on => (result is none) == (role is :fitter | :admin)
        :mark_cut | :mark_done | :mark_ready => (result is none) == (role is :cutter | :admin)
        :move_date | :cancel => result is none
        :restore => (result is none) == (role is :fitter | :cutter | :admin)
        :confirm | :question | :answer_try_on => true
      }
    }
  }

  who_may(
    action,
    is_its_bride: user.id == bride_id,
    can_measure: roles.can_measure(user.role),
    can_cut: roles.can_cut(user.role),
    is_staff: is_staff(user),
  )
}

// The first row that matches wins.
table who_may(
  action: Action,
  is_its_bride: Bool,
  can_measure: Bool,
  can_cut: Bool,
  is_staff: Bool,
) -> Str? {
  :confirm or :question                  | false | _     | _     | _     => "Only the bride can answer for her measurements."
  :answer_try_on                         | false | _     | _     | _     => "Only the bride can answer for her try-on."
  :measure                               | _     | false | _     | _     => "Only a fitter can enter measurements."
  :try_on                                | _     | false | _     | _     => "Only a fitter can record a try-on."
  :mark_cut or :mark_done or :mark_ready | _     | _     | false | _     => "Only a cutter can do that."
  :restore                               | _     | _     | _     | false => "Only the workroom can restore an order, so ask us to."
  _                                      | _     | _     | _     | _     => none
}
