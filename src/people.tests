import test_tabs { BrowserTab, open_tab, role }
import server/scenarios { Checkpoint, TestClient, anonymous, checkpoint }
import ./account { email_of, joined, mailed_code, signed_in }
import ./main { play }
import ./people
import ./reset
import ./roles { Role }
import ./workroom { mail_to }

// Returns someone whom the admin has invited, and their account's id.
pub fn invited(name: Str, role: Role = :bride) -> (TestClient, Text) {
  (admin, since) = (signed_in("admin"), checkpoint())
  admin.send(Server.people.invite(name, email_of(name), role))
  anonymous().send(Server.reset.set_password(mailed_code(name, since), "a-password"))
  (signed_in(name), id_of(admin, name))
}

pub fn id_of(staff: TestClient, name: Str) -> Text {
  everyone = staff.send(Server.people.list())
  copy (everyone.first_where(it => it.email == email_of(name)) else panic("not listed")).id
}

test "an admin invites someone as a fitter, demotes them, and disables them"
    with scenarios, test_tabs {
  play(() => {
    (office, since) = (signed_in("admin").open_tab("/"), checkpoint())
    office.click("People")
    office.type("Their name", "ann")
    office.type("Their email", "ann@example.com")
    office.type("Their role", "fitter")
    office.click("Invite")
    anonymous().send(Server.reset.set_password(mailed_code("ann", since), "a-password"))

    ann = signed_in("ann")
    expect ann.send(Server.people.list()).size == 2
    office.click("Change ann@example.com")
    office.click("Make bride")
    expect ann.send(Server.people.list()) fails e and e.kind is :forbidden
    office.click("Change ann@example.com")
    office.click("Disable")
    expect ann.send(Server.people.list()) fails e and e.kind is :signed_out
  })
}

test "staff can't give a role, or change their equals or an admin" with scenarios {
  play(() => {
    ((ann, _), _) = (invited("ann", :fitter), invited("bo", :fitter))
    inviting = Server.people.invite("cy", "cy@example.com", :fitter)
    expect ann.send(inviting) fails e and e.kind is :forbidden
    for person in ann.send(Server.people.list()) {
      expect ann.send(Server.people.set_disabled(person.id, true)) fails e and e.kind is :forbidden
    }
  })
}

test "an admin can disable another, even the first, but not themselves" with scenarios {
  play(() => {
    ((ann, ann_id), first) = (invited("ann", :admin), signed_in("admin"))
    _ = ann.send(Server.people.set_disabled(id_of(ann, "admin"), true))
    expect first.send(Server.people.list()) fails e and e.kind is :signed_out
    expect ann.send(Server.people.set_disabled(ann_id, true)) fails e and e.kind is :forbidden
  })
}

test "a cutter can't take away an invited fitter's role by inviting her again" with scenarios {
  play(() => {
    ((cora, _), admin) = (invited("cora", :cutter), signed_in("admin"))
    admin.send(Server.people.invite("Fay", "fay@example.com", :fitter))
    as_a_bride = Server.people.invite("Faye", "fay@example.com", :bride)
    expect cora.send(as_a_bride) fails e and e.kind is :forbidden
    expect admin.send(Server.people.list()).last() is some(fay)
      and fay.name == "Fay"
      and fay.role is :fitter

    // An admin can, and any staff can then send a bride her invitation again.
    admin.send(as_a_bride)
    cora.send(as_a_bride)
    expect admin.send(Server.people.list()).last()?.role == :bride
  })
}

// ## Who lets someone back in

pub fn can_sign_in(name: Str) -> Bool {
  anonymous().post_call(Server.account.sign_in(email_of(name), "a-password")).status() < 300
}

test "only an admin enables an account, whoever disabled it" with scenarios {
  play(() => {
    (admin, (cora, _), (_, fay), _) =
      (signed_in("admin"), invited("Cora", :cutter), invited("Fay", :fitter), joined("Ann"))
    ann = id_of(admin, "Ann")
    _ = admin.send(Server.people.set_disabled(fay, true))
    _ = cora.send(Server.people.set_disabled(ann, true))
    for id in [copy fay, copy ann] {
      expect cora.send(Server.people.set_disabled(id, false)) fails e and e.kind is :forbidden
    }

    expect not can_sign_in("Fay") and not can_sign_in("Ann")
    for id in [fay, ann] { _ = admin.send(Server.people.set_disabled(id, false)) }

    expect can_sign_in("Fay") and can_sign_in("Ann")
  })
}

test "a cutter withdraws a bride's invitation, but not a fitter's" with scenarios {
  play(() => {
    (admin, (cora, _), since) = (signed_in("admin"), invited("Cora", :cutter), checkpoint())
    admin.send(Server.people.invite("Gil", email_of("Gil"), :fitter))
    admin.send(Server.people.invite("Hope", email_of("Hope"), :bride))
    (gils_code, hopes_code) = (mailed_code("Gil", since), mailed_code("Hope", since))
    expect cora.send(Server.people.withdraw(id_of(cora, "Gil"))) fails e and e.kind is :forbidden
    cora.send(Server.people.withdraw(id_of(cora, "Hope")))

    anonymous().send(Server.reset.set_password(gils_code, "a-password"))
    expect anonymous().send(Server.reset.set_password(hopes_code, "a-password")) fails _
    expect can_sign_in("Gil") and not can_sign_in("Hope")
  })
}

type Attempt = enable | withdraw | invite

// Follows each link that she's been mailed, and enters each code to join.
pub fn try_every_way_in(name: Str, since: Checkpoint) {
  anonymous().send(Server.reset.send_link(email_of(name)))
  _ = anonymous().post_call(Server.account.join(name, email_of(name), "a-password", none))
  for text in mail_to(name, since) {
    line = copy text.lines()[0]
    code = Text(line.cut('#').1 else line)
    _ = anonymous().post_call(Server.reset.set_password(code, "a-password"))
    _ = anonymous().post_call(Server.account.join(name, email_of(name), "a-password", code))
  }
}

test "whatever a cutter does, someone who is disabled stays out" with scenarios {
  set_time_limit(3m)
  (her_role, has_accepted) = (each(Role.bride, Role.fitter), each(true, false))
  attempts = [each(Attempt.all), each(Attempt.all)]
  play(() => {
    (admin, (cora, _), since) = (signed_in("admin"), invited("Cora", :cutter), checkpoint())
    if has_accepted {
      _ = invited("Fay", her_role)
    } else {
      admin.send(Server.people.invite("Fay", email_of("Fay"), her_role))
    }

    fay = id_of(admin, "Fay")
    _ = admin.send(Server.people.set_disabled(fay, true))
    for attempt in attempts {
      _ = match attempt {
        :enable => cora.post_call(Server.people.set_disabled(fay, false))
        :withdraw => cora.post_call(Server.people.withdraw(fay))
        :invite => cora.post_call(Server.people.invite("Fay", email_of("Fay"), :bride))
      }
    }

    try_every_way_in("Fay", since)
    expect not can_sign_in("Fay")
  })
}

// What the menu in someone's row offers, apart from new roles. It's none if there's no menu.
fn offered(tab: BrowserTab, name: Str) -> List<Text>? {
  menu: Text = "Change {email_of(name)}"
  if not tab.is_visible(menu) { return none }
  tab.click(menu)
  items = tab.texts(role(:menuitem)).filter(item => not item.starts_with("Make "))
  tab.press("escape")
  items
}

test "other staff aren't offered what only an admin may do" with scenarios, test_tabs {
  play(() => {
    (admin, (cora, _), (_, fay)) =
      (signed_in("admin"), invited("Cora", :cutter), invited("Fay", :fitter))
    _ = admin.send(Server.people.set_disabled(fay, true))
    admin.send(Server.people.invite("Gil", email_of("Gil"), :fitter))
    admin.send(Server.people.invite("Hope", email_of("Hope"), :bride))
    admin.send(Server.people.invite("Ivy", email_of("Ivy"), :bride))
    _ = admin.send(Server.people.set_disabled(id_of(admin, "Ivy"), true))
    both: List<Text> = ["Disable", "Withdraw the invitation"]

    tab = cora.open_tab("/people")
    expect offered(tab, "Fay") is none and offered(tab, "Ivy") is none
    expect offered(tab, "Gil") is some(["Disable"]) and offered(tab, "Hope") == both

    office = admin.open_tab("/people")
    expect offered(office, "Fay") is some(["Enable"])
    expect offered(office, "Gil") == both and offered(office, "Hope") == both
    office.click("Change fay@example.com")
    office.click("Enable")
    expect can_sign_in("Fay")
    for name in ["Gil", "Ivy"] {
      office.click("Change {email_of(name)}")
      office.click("Withdraw the invitation")
      expect not office.is_visible(email_of(name))
    }
  })
}
