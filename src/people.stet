// What staff and admins do to other people's accounts. Each can change those of a lower rank, and
// admins can also demote or disable each other. Nobody can change their own, so an admin is always
// left. Only an admin lets anyone back in, or withdraws a staff invitation.
//
// Nothing here sets a password or an address, since whoever can do that can sign in as anyone, and
// read what's private to them. People choose their own passwords, by a link that's mailed to them.
import calls
import server/backend { After, Staff, Tx }
import server/members
import server/members { Member }
import server/password_reset
import ./access
import ./account
import ./account { UserName }
import ./account_mail
import ./roles
import ./roles { Role }
import ./state { database, State }

// If the role went to whoever joined first, a stranger could take over a new server. If no admin
// can sign in, a new ADMIN_EMAIL adds another, who can then disable the old ones.
pub fn add_first_admin() {
  members.add_admin_from_env_with(
    "ADMIN_EMAIL",
    "ADMIN_PASSWORD",
    database,
    Role.admin.rank(),
    (draft, admin) => { draft.state.names.insert(admin.id, "Admin") },
  )
}

pub data Person {
  key id: Text,
  name: Text,
  email: Text,
  role: Role,
  is_invited: Bool,
  is_disabled: Bool,
  may_change: Bool,
  may_enable: Bool,
  may_withdraw: Bool,
}

export query list(staff: Staff) -> List<Person> {
  database.members().list().items.map(member => {
    may_change = member.role < staff.role
      or (member.role == staff.role and staff.role >= Role.admin.rank() and member.id != staff.id)
    Person {
      id: member.id,
      name: account.name_of(database.state(), member.id),
      email: member.name,
      role: roles.with_rank(member.role),
      is_invited: member.invited,
      is_disabled: member.disabled,
      may_change,
      may_enable: may_change and member.disabled and access.may_enable(staff.role),
      may_withdraw: may_change and member.invited and access.may_withdraw(staff.role, member),
    }
  })
}

// Adds a member, and mails them a link. Until they've used it, inviting them again sends a new one.
// Checking the mail settings needs a port, which a transaction can't use. So this returns `After`,
// and Invitation's `save` is the transaction.
export mutation invite(_: Staff, name: UserName, email: Text, role: Role) -> After<Invitation, ()> {
  account_mail.check_can_send()
  After(Invitation { name, email, role })
}

data Invitation { name: UserName, email: Text, role: Role }

Invitation is backend.Change {
  fn save(self, staff: Staff, edit db: State, edit tx: Tx) {
    claim if members.set_role called { staff.role >= Role.admin.rank() }

    member = password_reset.invite(edit tx, @email, members.as_staff(staff), database)

    // A new member is a bride, but one who is invited again has the role that they were given.
    if @role is not :bride or member.role != Role.bride.rank() {
      roles.check_at_least(staff.role, :admin)
      members.set_role(edit tx, member.id, @role.rank(), members.as_staff(staff), database)
    }

    db.names.put(member.id, @name)
  }
}

// Removes someone who hasn't accepted, which ends their link and frees their address.
export mutation withdraw(staff: Staff, edit db: State, edit tx: Tx, id: Text) {
  claim before members.withdraw_invitation(_, withdrawn, _, _) {
    if (old tx).members.get(withdrawn) is some(member) and staff.role < Role.admin.rank() {
      member.role == Role.bride.rank() and not member.disabled
    }
  }

  if tx.members.get(id) is some(invitee) and not access.may_withdraw(staff.role, invitee) {
    fail calls.forbidden("Only an admin can withdraw that invitation.")
  }

  members.withdraw_invitation(edit tx, id, members.as_staff(staff), database)
  db.names.remove(id)
}

// Someone whose invitation was withdrawn because an admin was demoted or disabled.
pub data Withdrawn { name: Text, email: Text, role: Role }

export mutation set_role(
  staff: Staff,
  edit db: State,
  edit tx: Tx,
  id: Text,
  role: Role,
) -> List<Withdrawn> {
  claim if members.set_role called { staff.role >= Role.admin.rank() }

  roles.check_at_least(staff.role, :admin)
  demotes_an_admin =
    role is not :admin and tx.members.get(id) is some(member) and is_accepted_admin(member)
  members.set_role(edit tx, id, role.rank(), members.as_staff(staff), database)
  if demotes_an_admin { withdraw_staff_invitations(staff, edit db, edit tx) } else { [] }
}

// For someone who has left. They're signed out and can't sign in, and their rows stay.
export mutation set_disabled(
  staff: Staff,
  edit db: State,
  edit tx: Tx,
  id: Text,
  is_disabled: Bool,
) -> List<Withdrawn> {
  claim if members.enable called { staff.role >= Role.admin.rank() }

  if is_disabled {
    disables_an_admin =
      tx.members.get(id) is some(member) and is_accepted_admin(member) and not member.disabled
    members.disable(edit tx, id, members.as_staff(staff), database)
    if disables_an_admin { withdraw_staff_invitations(staff, edit db, edit tx) } else { [] }
  } else {
    if not access.may_enable(staff.role) {
      fail calls.forbidden("Only an admin can enable an account.")
    }

    members.enable(edit tx, id, members.as_staff(staff), database)
    []
  }
}

// One who hasn't accepted has never signed in, so can't have invited anyone.
fn is_accepted_admin(member: Member) -> Bool {
  member.role >= Role.admin.rank() and not member.invited
}

// An admin can give a staff role to any invitation, whoever sent it, so they all have to go.
// Someone who is disabled stays, since withdrawing would free their address.
fn withdraw_staff_invitations(staff: Staff, edit db: State, edit tx: Tx) -> List<Withdrawn> {
  claim if members.withdraw_invitation called { staff.role >= Role.admin.rank() }

  roles.check_at_least(staff.role, :admin)
  var withdrawn = List<Withdrawn>()
  for member in tx.members.list().items {
    if not member.invited or member.disabled or not roles.is_staff(member.role) { continue }
    name = account.name_of(db, member.id)
    withdrawn.push(Withdrawn { name, email: member.name, role: roles.with_rank(member.role) })
    members.withdraw_invitation(edit tx, member.id, members.as_staff(staff), database)
    db.names.remove(member.id)
  }

  withdrawn
}
