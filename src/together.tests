// What happens between people, and when the network or the server fails.
import calls { Edit, Seen }
import tasks
import test_tabs { becomes_true, css }
import server/scenarios { Call, checkpoint, kill, power_loss, start }
import ../share/rounds { Figures }
import ./account { joined, signed_in }
import ./cutting
import ./fittings
import ./main { play }
import ./order { Status }
import ./orders
import ./people { invited }
import ./samples { aria, aurelia, body, day }
import ./styles
import ./try_ons
import ./workroom {
  ann_in_canceled_aria, ann_in_cut_aria, cancel, entries, mail_to, offer, open_workroom, seen,
  terms, total,
}

test "of a cut, a fitting, a question and a cancellation at once, just one is saved"
    with scenarios {
  set_time_limit(3m)
  play(() => {
    room = open_workroom()
    (ann, id) = room.confirmed_bride("Ann")
    shown = seen(ann, id)
    racing = [
      room.cutter.new_call(Server.cutting.mark_cut(shown)),
      room.fitter.new_call(Server.fittings.measure(shown, body(94, 74, 102))),
      ann.new_call(Server.fittings.question(shown, "Wait!")),
      ann.new_call(Server.orders.cancel(shown)),
    ]
    outcomes = [
      (Status.cut, "8 for 1837.50"),
      (Status.to_reconfirm, "10 for 1800.00"),
      (Status.questioned, "8 for 1837.50"),
      (Status.canceled, "nothing"),
    ]

    saved = simulate(only: [], () => tasks.map_index(4, i => racing[i].send().status() < 300))
    expect saved.count(is_saved => is_saved) == 1 and entries(ann, id).size == 4
    winner = saved.find(true) else panic("one was saved")
    expect (terms(ann, id).status, offer(ann, id)) == outcomes[winner]
  })
}

test "a confirmation that races a new fitting never covers it" with scenarios {
  set_time_limit(3m)
  play(() => {
    room = open_workroom()
    (ann, id) = room.bride("Ann")
    room.measure(id, body(90, 70, 98))
    shown = seen(ann, id)
    racing = [
      ann.new_call(Server.fittings.confirm(shown)),
      signed_in("admin").new_call(Server.fittings.measure(shown, body(94, 74, 102))),
    ]

    saved = simulate(only: [], () => tasks.map_index(2, i => racing[i].send().status() < 300))
    expected = if saved[0] {
      (Status.confirmed, "8 for 1800.00")
    } else {
      (Status.to_confirm, "10 for 1800.00")
    }

    expect saved[0] != saved[1] and (terms(ann, id).status, offer(ann, id)) == expected
  })
}

test "a cut that races an edit and its undoing is saved only if it comes before both"
    with scenarios {
  set_time_limit(3m)
  play(() => {
    room = open_workroom()
    (ann, id) = room.confirmed_bride("Ann")
    var edited = aurelia()
    edited.chart.sizes[1].fits.waist = 69
    admin = signed_in("admin")
    cut = room.cutter.new_call(Server.cutting.mark_cut(seen(ann, id)))
    change = admin.new_call(Server.styles.update(room.style_id, Edit.of(aurelia(), edited)))
    undo = admin.new_call(Server.styles.update(room.style_id, Edit.of(edited, aurelia())))
    racing: List<List<Call>> = [[cut], [change, undo]]

    saved = simulate(
      only: [],
      () => tasks.map_index(2, i => racing[i].all(call => call.send().status() < 300)),
    )
    expect saved[1] and terms(ann, id).status == if saved[0] { Status.cut } else { :to_reconfirm }
    expect offer(ann, id) == "8 for 1837.50" and entries(ann, id).size == 4
  })
}

test "of an approval, a refusal and a new try-on at once, just one is saved" with scenarios {
  set_time_limit(3m)
  play(() => {
    (room, ann, id) = ann_in_cut_aria()
    room.try_on(id, body(89, 66, 96))
    shown = seen(ann, id)
    racing = [
      ann.new_call(Server.try_ons.approve(shown)),
      ann.new_call(Server.try_ons.decline(shown)),
      room.fitter.new_call(Server.try_ons.record(shown, Figures { body: body(89, 65, 96) })),
    ]
    outcomes = [
      (Status.to_alter, 1837_50),
      (Status.tried_on, 1825_00),
      (Status.to_approve, 1825_00),
    ]

    saved = simulate(only: [], () => tasks.map_index(3, i => racing[i].send().status() < 300))
    expect saved.count(is_saved => is_saved) == 1 and entries(ann, id).size == 6
    (status, cents) = outcomes[saved.find(true) else panic("one was saved")]
    order = ann.send(Server.orders.one(id)).summary
    expect order.terms.status == status and order.total?.units == cents
  })
}

test "an approval that races a fitting for her other gown is saved only if it comes first"
    with scenarios {
  set_time_limit(3m)
  play(() => {
    (room, ann, id) = ann_in_cut_aria()
    other = room.another_gown(ann, "Bianca")
    room.try_on(id, body(84, 63, 92))
    racing = [
      ann.new_call(Server.try_ons.approve(seen(ann, id))),
      room.fitter.new_call(Server.fittings.measure(seen(ann, other), body(89, 67, 96))),
    ]

    saved = simulate(only: [], () => tasks.map_index(2, i => racing[i].send().status() < 300))
    (approval, fitting) = (entries(ann, id)[0], entries(ann, other)[0])
    expect saved[1] and saved[0] == (approval.what is :approved(_))
    expect not saved[0] or approval.id < fitting.id
    expect ann.send(Server.orders.one(id)).newer_figures == body(89, 67, 96)
  })
}

test "a gown isn't both tried on and marked ready at once" with scenarios {
  set_time_limit(3m)
  play(() => {
    (room, ann, id) = ann_in_cut_aria()
    shown = seen(ann, id)
    racing = [
      room.cutter.new_call(Server.cutting.mark_ready(shown)),
      room.fitter.new_call(Server.try_ons.record(shown, Figures { body: body(89, 65, 96) })),
    ]

    saved = simulate(only: [], () => tasks.map_index(2, i => racing[i].send().status() < 300))
    expect saved[0] != saved[1] and entries(ann, id).size == 5
    expect terms(ann, id).status == if saved[0] { Status.ready } else { :to_approve }
  })
}

test "a fitter and a cutter who restore at once add one entry, and send one email" with scenarios {
  set_time_limit(3m)
  play(() => {
    (room, ann, id) = ann_in_canceled_aria()
    (since, restoring) = (checkpoint(), Server.orders.restore(seen(ann, id)))
    racing = [room.fitter.new_call(restoring), room.cutter.new_call(restoring)]

    saved = simulate(only: [], () => tasks.map_index(2, i => racing[i].send().status() < 300))
    expect saved[0] != saved[1] and terms(ann, id).status is :confirmed
    expect entries(ann, id).size == 5 and mail_to("Ann", since).size == 1
  })
}

test "of two restorings and a new order for one style at once, just one is saved" with scenarios {
  set_time_limit(3m)
  play(() => {
    (room, ann, first) = ann_in_canceled_aria()
    second = room.order(ann)
    cancel(ann, second)
    racing = [
      room.fitter.new_call(Server.orders.restore(seen(ann, first))),
      room.cutter.new_call(Server.orders.restore(seen(ann, second))),
      ann.new_call(
        Server.orders.place(room.style_id, Seen.of(aria().listing()), day("2027-09-04"), "")
      ),
    ]

    saved = simulate(only: [], () => tasks.map_index(3, i => racing[i].send().status() < 300))
    expect saved.count(is_saved => is_saved) == 1
    expect ann.send(Server.orders.list()).count(it => it.terms.status is not :canceled) == 1
  })
}

test "a restoring that races a fitting for her other gown ends on hold either way" with scenarios {
  set_time_limit(3m)
  play(() => {
    (room, ann, id) = ann_in_canceled_aria()
    other = room.another_gown(ann, "Bianca")
    racing = [
      room.cutter.new_call(Server.orders.restore(seen(ann, id))),
      room.fitter.new_call(Server.fittings.measure(seen(ann, other), body(92, 72, 100))),
    ]

    saved = simulate(only: [], () => tasks.map_index(2, i => racing[i].send().status() < 300))
    expect saved[0] and saved[1]
    expect terms(ann, id).status is :to_reconfirm and offer(ann, id) == "10 for 1800.00"
  })
}

test "a bride whose reply is lost is charged for a round once" with scenarios, test_tabs {
  play(() => {
    (room, ann, id) = ann_in_cut_aria()
    room.try_on(id, body(89, 66, 96))
    tab = ann.open_tab("/orders/{id}")
    tab.set_network(:lost_reply(1))
    tab.click("Approve the work and charge")
    expect becomes_true(1m, () => tab.is_visible("Thank you, the work is with the cutter"))
    power_loss()
    start([])
    expect total(ann, id) == 1837.50 and entries(ann, id).size == 6
  })
}

test "an order is placed once, even if it's sent again after the server is killed" with scenarios {
  play(() => {
    room = open_workroom()
    ann = joined("Ann")
    same_call = ann.with_header("idempotency-key", "k1")
    placing =
      Server.orders.place(room.style_id, Seen.of(aurelia().listing()), day("2027-09-04"), "")
    id = same_call.send(placing)
    kill()
    start([])
    expect same_call.send(placing) == id and ann.send(Server.orders.list()).size == 1
  })
}

test "a confirmation and a cut both outlast a power cut" with scenarios {
  play(() => {
    room = open_workroom()
    ((ann, cut), (bo, waiting)) = (room.confirmed_bride("Ann"), room.confirmed_bride("Bo"))
    room.mark_cut(cut)
    before = room.cutter.send(Server.cutting.bench())
    power_loss()
    start([])
    expect room.cutter.send(Server.cutting.bench()) == before
    expect terms(ann, cut).status is :cut and terms(bo, waiting).status is :confirmed
    expect bo.send(Server.orders.list()).size == 1
  })
}

test "a bride whose reply is lost confirms once, and is thanked" with scenarios, test_tabs {
  play(() => {
    room = open_workroom()
    (ann, id) = room.bride("Ann")
    room.measure(id, body(90, 70, 98))
    tab = ann.open_tab("/orders/{id}")
    tab.set_network(:lost_reply(1))
    tab.click("Confirm measurements and price")
    expect becomes_true(1m, () => tab.is_visible("Thank you, it's with the cutter"))
    test_tabs.wait(1m)
    expect entries(ann, id).size == 3 and not tab.has_text(css("body"), "already confirmed")
  })
}

test "a gown leaves the cutter's open queue when its bride has doubts" with scenarios, test_tabs {
  play(() => {
    room = open_workroom()
    (ann, id) = room.confirmed_bride("Ann")
    tab = room.cutter.open_tab("/cutting")
    expect tab.texts(css("#to-cut a")) == ["Ann"]
    ann.send(Server.fittings.question(seen(ann, id), "Wait!"))
    expect becomes_true(10s, () => tab.count(css("#to-cut a")) == 0)
  })
}

test "a fitter who is made a bride can no longer see anyone's order" with scenarios {
  play(() => {
    room = open_workroom()
    (_, id) = room.confirmed_bride("Ann")
    (leaver, leaver_id) = invited("Lee", :fitter)
    expect offer(leaver, id) == "8 for 1837.50"
    _ = signed_in("admin").send(Server.people.set_role(leaver_id, :bride))
    expect offer(leaver, id) fails e and e.kind is :not_found
    expect leaver.send(Server.orders.list()).is_empty()
  })
}
