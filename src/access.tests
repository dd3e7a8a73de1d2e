import calls { Seen }
import server/access_test { Customer }
import server/scenarios { anonymous, TestClient }
import server/two_worlds
import ./account { joined, signed_in }
import ./main { play }
import ./people { invited }
import ./fittings
import ./gown { Terms }
import ./samples { aurelia, body, day }
import ./workroom { seen }
import ./styles
import ../share/style { Design }
import ./orders
import ./cutting
import ./try_ons
import ../share/rounds { Figures }

// This fails if a user can see or change what's another's, or use what's only for staff. It finds
// each export by itself, and what's meant for everyone is listed here.
test "each route keeps users apart" with scenarios {
  set_time_limit(5m)
  access_test.run(play, set_up_users, [
    :shared("/_calls/account/join"),
    :shared("/_calls/reset/*"),
    :shared("/_calls/styles/list"),
    :shared("/_calls/styles/one"),
    :shared_input("POST /_calls/orders/place", "style_id"),
  ])
}

// The test above lets a `:shared` route send anything. This one plays a scene twice, changing only
// a secret, and fails if any route then sends an outsider something different.
test "only staff can tell what a member's email address is" with scenarios {
  set_time_limit(5m)
  two_worlds.run(play, worlds => {
    (admin, (bo, _)) = (signed_in("admin"), invited("bo"))
    _ = worlds.secretly_either(
      owner: admin,
      outsiders: [copy bo, anonymous()],
      () => admin.post_call(Server.people.invite("Ann", "ann@example.com", :bride)),
      () => admin.post_call(Server.people.invite("Ann", "amy@example.com", :bride)),
    )
    no_order = Seen.of(Terms { id: "1", status: :to_confirm, quote: none, answer_count: 0 })
    for outsider in [bo, anonymous()] {
      _ = outsider.post_call(Server.fittings.question(no_order, "Who is Ann?"))
      _ = outsider.post_call(Server.try_ons.record(no_order, Figures { body: body(90, 70, 98) }))
    }
  })
}

// List what a lower role may use after `except`, so that a route that's added later is refused too.
const only_for_admins = """
  /_calls/people/* except /_calls/people/list /_calls/people/invite /_calls/people/withdraw
  /_calls/people/set_disabled
  """

// This is called for each of two users, on one server. If the test can't make an export work, it
// prints a line to add here, and a release waits for that.
fn set_up_users(name: Str) -> Customer {
  (user, signed_out, admin) = (joined(name), joined("old-{name}"), signed_in("admin"))
  expect signed_out.post("/_calls/sign_out", "").status() == 204
  ((clerk, _), (leaver, leaver_id)) =
    (invited("clerk-{name}", :fitter), invited("left-{name}", :fitter))
  style_id = admin.send(Server.styles.add(Design { ..aurelia(), name: "Style {name[0]}" }))
  id = user.send(
    Server.orders.place(style_id, Seen.of(aurelia().listing()), day("2027-09-04"), name)
  )
  admin.send(Server.fittings.measure(seen(admin, id), body(91, 68, 98)))
  try_on_a_gown(user, admin, name)
  Customer {
    people: [user],
    staff: [copy admin, copy clerk],  // They may see every user's data.
    staff_only: [
      "/_calls/people/*", "/_calls/cutting/*", "/_calls/fittings/diary", "/_calls/fittings/measure",
      "/_calls/styles/add", "/_calls/styles/update", "/_calls/styles/set_retired",
      "/_calls/try_ons/record", "/_calls/orders/restore",
    ],
    refused: [(signed_out, "/_calls/account/me"), (clerk, only_for_admins)],
    leavers: [(leaver, admin.new_call(Server.people.set_disabled(leaver_id, true)))],
  }
}

// Its style is retired, so that the test orders only the first.
fn try_on_a_gown(user: TestClient, admin: TestClient, name: Str) {
  style_id = admin.send(Server.styles.add(Design { ..aurelia(), name: "Cut {name[0]}" }))
  id = user.send(Server.orders.place(style_id, Seen.of(aurelia().listing()), day("2027-09-04"), ""))
  admin.send(Server.fittings.measure(seen(admin, id), body(91, 68, 98)))
  admin.send(Server.styles.set_retired(style_id, true))
  user.send(Server.fittings.confirm(seen(user, id)))
  admin.send(Server.cutting.mark_cut(seen(admin, id)))
  figures = Figures { body: body(91, 68, 98), hem: 3 }
  admin.send(Server.try_ons.record(seen(admin, id), figures, note: "Pinned for {name}."))
  user.send(Server.try_ons.decline(seen(user, id)))
  admin.send(Server.try_ons.record(seen(admin, id), figures))
  user.send(Server.try_ons.approve(seen(user, id)))
  admin.send(Server.cutting.mark_done(seen(admin, id)))
  admin.send(Server.try_ons.record(seen(admin, id), figures))
}
