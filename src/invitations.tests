// What becomes of open invitations when an admin leaves. Case 6 is the owner's.
import test_tabs { css }
import server/scenarios { anonymous, checkpoint, TestClient }
import ./account { email_of, mailed_code, signed_in }
import ./main { play }
import ./people { can_sign_in, id_of, invited, try_every_way_in }
import ./reset
import ./roles { Role }

// Returns the code in their link.
fn invite(admin: TestClient, name: Str, role: Role) -> Text {
  since = checkpoint()
  admin.send(Server.people.invite(name, email_of(name), role))
  mailed_code(name, since)
}

fn gets_in(name: Str, code: Str) -> Bool {
  _ = anonymous().post_call(Server.reset.set_password(code, "a-password"))
  can_sign_in(name)
}

test "case 6: disabling or demoting an admin withdraws the staff's invitations"
    with scenarios, test_tabs {
  play(() => {
    (first, (mo, _), _) = (signed_in("admin"), invited("Mo", :admin), invited("Fay", :fitter))
    (al, cy) = (invite(mo, "Al", :admin), invite(mo, "Cy", :bride))
    mo.send(Server.people.set_role(id_of(mo, "Cy"), :cutter))
    (gil, hope, ivy) =
      (invite(first, "Gil", :fitter), invite(first, "Hope", :bride), invite(first, "Ivy", :cutter))
    first.send(Server.people.set_disabled(id_of(first, "Ivy"), true))

    office = first.open_tab("/people")
    office.click("Change fay@example.com")
    office.click("Disable")
    expect office.count(css("#withdrawn")) == 0
    expect first.send(Server.people.list()).count(it => it.is_invited) == 5

    office.click("Change mo@example.com")
    office.click(each("Disable", "Make fitter"))
    expect not gets_in("Al", al) and not gets_in("Cy", cy) and not gets_in("Gil", gil)
    expect office.texts(css("#withdrawn li")) == [
      "Al · al@example.com · Admin",
      "Cy · cy@example.com · Cutter",
      "Gil · gil@example.com · Fitter",
    ]

    expect gets_in("Hope", hope) and not gets_in("Ivy", ivy)
    expect first.send(Server.people.list()).any(it => it.name == "Ivy" and it.is_disabled)
    expect gets_in("Gil", invite(first, "Gil", :fitter))
  })
}

type Fate = open | accepted | disabled
data Invitee { role: Role, fate: Fate, is_from_mo: Bool }
type Invitees = List<Invitee> where it.size <= 4
type Leaving = disable | make(Role)

// Returns whoever was withdrawn, by the list of people.
fn leave(admin: TestClient, name: Str, leaving: Leaving) -> List<Text> {
  (id, before) = (id_of(admin, name), admin.send(Server.people.list()))
  match leaving {
    :disable => admin.send(Server.people.set_disabled(id, true))
    :make(role) => admin.send(Server.people.set_role(id, role))
  }

  after = admin.send(Server.people.list())
  before.filter(was => not after.any(now => now.id == was.id)).map(was => was.name)
}

test "when an admin leaves, just those with open staff invitations lose their way in" (
  invitees: Invitees,
  leaving: Leaving,
) with scenarios {
  set_time_limit(3m)
  play(() => {
    (first, (mo, _), since) = (signed_in("admin"), invited("Mo", :admin), checkpoint())
    for i, invitee in invitees {
      code = invite(if invitee.is_from_mo { mo } else { first }, "P{i}", invitee.role)
      if invitee.fate is :accepted { expect gets_in("P{i}", code) }
      if invitee.fate is :disabled {
        first.send(Server.people.set_disabled(id_of(first, "P{i}"), true))
      }
    }

    withdrawn = leave(first, "Mo", leaving)
    for i, invitee in invitees {
      is_lost = leaving != :make(:admin) and invitee.fate is :open and invitee.role is not :bride
      expect withdrawn.has("P{i}") == is_lost

      // Anyone may join, so an address that's freed can still get a bride's account.
      if invitee.fate is not :accepted { try_every_way_in("P{i}", since) }
      expected: Role? = if invitee.fate is :disabled {
        none
      } else if is_lost {
        :bride
      } else {
        invitee.role
      }

      expect role_of("P{i}") == expected
    }
  })
}

fn role_of(name: Str) -> Role? {
  if can_sign_in(name) { signed_in(name).send(Server.account.me()).role } else { none }
}
