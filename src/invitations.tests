// What becomes of open invitations when an admin leaves.
import tasks
import test_tabs { css }
import server/scenarios { anonymous, checkpoint, TestClient }
import ./account { email_of, mailed_code, signed_in }
import ./main { play }
import ./people { can_sign_in, id_of, invited, try_every_way_in, Withdrawn }
import ./reset
import ./roles { Role }

// Returns the code in their link.
fn invite(admin: TestClient, name: Str, role: Role) -> Text {
  since = checkpoint()
  admin.send(Server.people.invite(name, email_of(name), role))
  mailed_code(name, since)
}

fn gets_in(name: Str, code: Str) -> Bool {
  _ = anonymous().post_call(Server.reset.set_password(code, "a-password"))
  can_sign_in(name)
}

test "disabling or demoting an admin withdraws the staff's invitations" with scenarios, test_tabs {
  play(() => {
    (first, (mo, _), _) = (signed_in("admin"), invited("Mo", :admin), invited("Fay", :fitter))
    (al, cy) = (invite(mo, "Al", :admin), invite(mo, "Cy", :bride))
    _ = mo.send(Server.people.set_role(id_of(mo, "Cy"), :cutter))
    (gil, hope, ivy) =
      (invite(first, "Gil", :fitter), invite(first, "Hope", :bride), invite(first, "Ivy", :cutter))
    _ = first.send(Server.people.set_disabled(id_of(first, "Ivy"), true))

    office = first.open_tab("/people")
    office.click("Change fay@example.com")
    office.click("Disable")
    expect office.count(css("#withdrawn")) == 0
    expect first.send(Server.people.list()).count(it => it.is_invited) == 5

    // Mo's row leaves a list of admins as he's demoted, which mustn't lose the answer.
    if each(false, true) {
      office.type(css("input[type=search]"), "admin")
      test_tabs.wait(1s)
    }

    office.click("Change mo@example.com")
    office.click(each("Disable", "Make fitter"))
    expect not gets_in("Al", al) and not gets_in("Cy", cy) and not gets_in("Gil", gil)
    expect office.texts(css("#withdrawn li")) == [
      "Al · al@example.com · Admin",
      "Cy · cy@example.com · Cutter",
      "Gil · gil@example.com · Fitter",
    ]

    expect gets_in("Hope", hope) and not gets_in("Ivy", ivy)
    expect first.send(Server.people.list()).any(it => it.name == "Ivy" and it.is_disabled)
    expect gets_in("Gil", invite(first, "Gil", :fitter))
  })
}

type Fate = open | accepted | disabled
data Invitee { role: Role, fate: Fate, is_from_mo: Bool }
type Invitees = List<Invitee> where it.size <= 4
type Leaving = disable | make(Role)

// Returns whoever was withdrawn, having checked that the admin was told of just them.
fn leave(admin: TestClient, name: Str, leaving: Leaving) -> List<Text> {
  (id, before) = (id_of(admin, name), admin.send(Server.people.list()))
  told = match leaving {
    :disable => admin.send(Server.people.set_disabled(id, true))
    :make(role) => admin.send(Server.people.set_role(id, role))
  }

  after = admin.send(Server.people.list())
  gone = before.filter(was => not after.any(now => now.id == was.id))
  expect told == gone.map(was => Withdrawn { name: was.name, email: was.email, role: was.role })
  gone.map(was => was.name)
}

test "when an admin leaves, just those with open staff invitations lose their way in" (
  invitees: Invitees,
  leaving: Leaving,
) with scenarios {
  set_time_limit(3m)
  play(() => {
    (first, (mo, _), since) = (signed_in("admin"), invited("Mo", :admin), checkpoint())
    for i, invitee in invitees {
      code = invite(if invitee.is_from_mo { mo } else { first }, "P{i}", invitee.role)
      if invitee.fate is :accepted { expect gets_in("P{i}", code) }
      if invitee.fate is :disabled {
        _ = first.send(Server.people.set_disabled(id_of(first, "P{i}"), true))
      }
    }

    withdrawn = leave(first, "Mo", leaving)
    for i, invitee in invitees {
      is_lost = leaving != :make(:admin) and invitee.fate is :open and invitee.role is not :bride
      expect withdrawn.has("P{i}") == is_lost

      // Anyone may join, so an address that's freed can still get a bride's account.
      if invitee.fate is not :accepted { try_every_way_in("P{i}", since) }
      expected: Role? = if invitee.fate is :disabled {
        none
      } else if is_lost {
        :bride
      } else {
        invitee.role
      }

      expect role_of("P{i}") == expected
    }
  })
}

fn role_of(name: Str) -> Role? {
  if can_sign_in(name) { signed_in(name).send(Server.account.me()).role } else { none }
}

test "only an admin who has accepted takes the invitations along" with scenarios {
  set_time_limit(3m)
  (role, has_accepted) = (each(Role.all), each(true, false))
  leaving = each(Leaving.disable, :make(:bride), :make(:cutter))
  play(() => {
    first = signed_in("admin")
    code = invite(first, "Mo", role)
    if has_accepted { expect gets_in("Mo", code) }
    _ = invite(first, "Gil", :fitter)
    expect leave(first, "Mo", leaving) == if role is :admin and has_accepted { ["Gil"] } else { [] }
  })
}

test "so does the first admin, who never needed one" with scenarios {
  play(() => {
    (mo, _) = invited("Mo", :admin)
    _ = invite(signed_in("admin"), "Gil", :fitter)
    expect leave(mo, "admin", each(Leaving.disable, :make(:bride))) == ["Gil"]
  })
}

test "a refusal withdraws nothing, and nor does disabling twice or enabling" with scenarios {
  play(() => {
    (first, (_, mo), (cora, _)) =
      (signed_in("admin"), invited("Mo", :admin), invited("Cora", :cutter))
    _ = leave(first, "Mo", :disable)
    code = invite(first, "Gil", :fitter)
    expect leave(first, "Mo", :disable).is_empty()
    expect first.send(Server.people.set_disabled(mo, false)).is_empty()
    leaving = each(Leaving.disable, :make(:bride))
    expect leave(cora, "Mo", leaving) fails e and e.kind is :forbidden
    expect leave(first, "admin", leaving) fails e and e.kind is :forbidden
    expect gets_in("Gil", code)
  })
}

test "an invitation that races its sender's leaving is refused or withdrawn" with scenarios {
  set_time_limit(3m)
  play(() => {
    (first, (mo, id)) = (signed_in("admin"), invited("Mo", :admin))
    racing = [
      mo.new_call(Server.people.invite("Al", email_of("Al"), :admin)),
      first.new_call(
        each(Server.people.set_disabled(id, true), Server.people.set_role(id, :cutter))
      ),
    ]

    saved = simulate(only: [], () => tasks.map_index(2, i => racing[i].send().status() < 300))
    expect saved[1] and not first.send(Server.people.list()).any(it => it.name == "Al")
  })
}
