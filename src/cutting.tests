import test_tabs { becomes_true, css }
import server/scenarios
import ./fittings
import ./main { play }
import ./order { Status }
import ./samples { body }
import ./workroom { cancel, confirm, move_date, offer, open_workroom, seen, terms }

test "a gown isn't cut until its bride has confirmed the latest measurements" with scenarios {
  play(() => {
    room = open_workroom()
    (ann, id) = room.bride("Ann")
    expect room.mark_cut(id) fails e and e.message == "No measurements have been taken yet."
    room.measure(id, body(90, 70, 98))
    expect room.mark_cut(id) fails e and e.message.contains("hasn't confirmed her measurements")

    confirm(ann, id)
    room.measure(id, body(90, 70, 98))
    expect room.mark_cut(id) fails e and e.message.contains("hasn't confirmed it again")

    confirm(ann, id)
    ann.send(Server.fittings.question(seen(ann, id), "Wait!"))
    expect room.mark_cut(id) fails e
      and e.message.contains("asked for her measurements to be checked")

    confirm(ann, id)
    room.mark_cut(id)
    expect terms(ann, id).status is :cut
  })
}

test "a cutter who is looking at older confirmed measurements is stopped" with scenarios {
  play(() => {
    room = open_workroom()
    (ann, id) = room.confirmed_bride("Ann")
    old_screen = seen(room.cutter, id)
    room.measure(id, body(94, 74, 102))
    confirm(ann, id)
    expect room.cutter.send(Server.cutting.mark_cut(old_screen)) fails e
      and e.message.contains("changed since you saw it")
  })
}

test "a confirmed size isn't cut once the style can't be altered that far" with scenarios {
  play(() => {
    room = open_workroom()
    (_, id) = room.confirmed_bride("Ann")
    room.edit_style(design => { design.chart.allowances.bust.let_out = 0.9 })
    expect room.mark_cut(id) fails e and e.message.contains("hasn't confirmed it again")
  })
}

test "a cut gown keeps its measurements, size and price" with scenarios {
  play(() => {
    room = open_workroom()
    (ann, id) = room.confirmed_bride("Ann")
    room.mark_cut(id)
    too_late = "This gown has already been cut."
    expect room.measure(id, body(90, 70, 98)) fails e and e.message == too_late
    expect ann.send(Server.fittings.question(seen(ann, id), "Wait!")) fails e
      and e.message == too_late
    expect cancel(ann, id) fails e and e.message == too_late
    expect room.mark_cut(id) fails e and e.message == too_late

    room.edit_style(design => { _ = design.chart.sizes.remove(1) })
    expect offer(ann, id) == "8 for 1837.50"
    room.mark_ready(id)
    expect offer(ann, id) == "8 for 1837.50" and terms(ann, id).status is :ready
  })
}

test "neither the bride nor a fitter can see the queue or mark a gown" with scenarios {
  play(() => {
    room = open_workroom()
    (ann, id) = room.confirmed_bride("Ann")
    for person in [copy ann, copy room.fitter] {
      expect person.send(Server.cutting.bench()) fails e and e.kind is :forbidden
      expect person.send(Server.cutting.mark_cut(seen(ann, id))) fails e and e.kind is :forbidden
      expect person.send(Server.cutting.mark_ready(seen(ann, id))) fails e and e.kind is :forbidden
    }
  })
}

test "the queue follows wedding dates as they move, and a tie goes to the earlier order"
    with scenarios {
  play(() => {
    room = open_workroom()
    (zoe, id) = room.confirmed_bride("Zoe", wedding: "2028-01-08")
    _ = room.confirmed_bride("Bo", wedding: "2027-12-11")
    _ = room.confirmed_bride("Cy", wedding: "2027-05-29")
    expect room.brides_to_cut() == ["Cy", "Bo", "Zoe"]
    move_date(zoe, id, "2028-01-08", "2027-12-11")
    expect room.brides_to_cut() == ["Cy", "Zoe", "Bo"]
  })
}

// ## Through the page

test "a cutter marks a gown cut and then ready, as its bride watches" with scenarios, test_tabs {
  play(() => {
    room = open_workroom()
    (ann, id) = room.confirmed_bride("Ann")
    (tab, phone) = (room.cutter.open_tab("/orders/{id}"), ann.open_tab("/orders/{id}"))
    expect tab.texts(css("#next-step .row > *")) == ["Mark as cut"]
    tab.click("Mark as cut")
    expect tab.has_text(css("dialog"), "Size 8 for bust 91.0, waist 68.0, hips 98.0 cm")
    tab.click("It's cut")
    expect becomes_true(10s, () => phone.is_visible("Your gown has been cut"))
    expect phone.count(css("#next-step .row > *")) == 0 and not phone.is_visible("Cancel order")
    expect phone.texts(css(".steps .done")) == ["Ordered", "Measured", "Confirmed", "Cut"]
    expect phone.texts(css(".change")) == ["Let out 1.0 cm", "Take in 2.0 cm", "No change"]

    tab.click("Mark as ready")
    tab.click("It's ready")
    expect becomes_true(10s, () => phone.is_visible("Your gown is ready"))
  })
}

test "a cut isn't saved if the gown changes while the cutter is being asked"
    with scenarios, test_tabs {
  play(() => {
    room = open_workroom()
    (ann, id) = room.confirmed_bride("Ann")
    tab = room.cutter.open_tab("/orders/{id}")
    tab.click("Mark as cut")
    room.measure(id, body(94, 74, 102))
    confirm(ann, id)
    expect becomes_true(10s, () => tab.has_text(css("#fit"), "Start from size 10"))
    tab.click("It's cut")
    expect tab.has_text(css("body"), "has changed since") and terms(ann, id).status is :confirmed
  })
}

test "a button that someone else's step brings works at the first press" with scenarios, test_tabs {
  play(() => {
    room = open_workroom()
    (ann, id) = room.bride("Ann")
    (tab, phone) = (room.cutter.open_tab("/orders/{id}"), ann.open_tab("/orders/{id}"))
    room.measure(id, body(91, 68, 98))
    test_tabs.wait(10s)
    phone.click("Confirm measurements and price")
    test_tabs.wait(10s)
    tab.click("Mark as cut")
    tab.click("It's cut")
    expect terms(ann, id).status is :cut

    room.try_on(id, body(91, 67, 98))
    test_tabs.wait(10s)
    phone.click("Approve the work and charge")
    test_tabs.wait(10s)
    tab.click("Mark the round done")
    tab.click("It's done")
    expect terms(ann, id).status is :tried_on
  })
}

test "a button that was there before a change is stopped once" with scenarios, test_tabs {
  play(() => {
    room = open_workroom()
    (ann, id) = room.confirmed_bride("Ann")
    tab = room.cutter.open_tab("/orders/{id}")
    room.measure(id, body(94, 74, 102))
    expect becomes_true(10s, () => not tab.is_visible("Mark as cut"))
    confirm(ann, id)
    test_tabs.wait(10s)
    for status in [Status.confirmed, :cut] {
      tab.click("Mark as cut")
      tab.click("It's cut")
      expect terms(ann, id).status == status
    }
  })
}
