// A scene starts on 2027-03-01.
import test_tabs { css }
import server/scenarios { anonymous }
import ./account { joined }
import ./main { play }
import ./samples { aurelia, body, day }
import ./workroom { confirm, offer, open_workroom, seen, terms }

test "another bride can't see, move or cancel an order, or tell that it exists" with scenarios {
  play(() => {
    room = open_workroom()
    ((ann, id), (bo, bos_id)) = (room.bride("Ann"), room.bride("Bo"))
    expect bo.send(Server.orders.list()).map(it => it.id) == [copy bos_id]
    expect room.fitter.send(Server.orders.list()).map(it => it.bride) == ["Ann", "Bo"]
    expect bo.post_call(Server.orders.one(id)).json_at("")
      == bo.post_call(Server.orders.one("none")).json_at("")

    moved = Edit.of(day("2027-09-04"), day("2027-10-02"))
    expect bo.send(Server.orders.one(id)) fails e and e.kind is :not_found
    expect bo.send(Server.orders.move_date(id, moved)) fails e and e.kind is :not_found
    expect bo.send(Server.orders.cancel(seen(ann, id))) fails e and e.kind is :not_found
    expect anonymous().send(Server.orders.one(id)) fails e and e.kind is :signed_out
  })
}

test "a wedding is from today to five years ahead" with scenarios {
  play(() => {
    room = open_workroom()
    (ann, id) = room.bride("Ann", wedding: "2027-03-01")
    _ = room.bride("Bo", wedding: "2032-03-01")
    cy = joined("Cy")
    for (date, reason) in [("2027-02-28", "already passed"), ("2032-03-02", "next five years")] {
      placing = Server.orders.place(room.style_id, Seen.of(aurelia().listing()), day(date), "")
      moving = Server.orders.move_date(id, Edit.of(day("2027-03-01"), day(date)))
      expect cy.send(placing) fails e and e.message.contains(reason)
      expect ann.send(moving) fails e and e.message.contains(reason)
    }
  })
}

test "a bride orders at the prices that she saw, and keeps them" with scenarios {
  play(() => {
    room = open_workroom()
    (ann, id) = room.bride("Ann")
    room.edit_style(design => {
      design.prices = Prices { gown: 2000, per_cm_altered: 20, custom_pattern: 900 }
    })

    room.measure(id, body(90, 70, 96))
    expect offer(ann, id) == "8 for 1825.00"
    placing =
      Server.orders.place(room.style_id, Seen.of(aurelia().listing()), day("2027-09-04"), "")
    expect joined("Bo").send(placing) fails e and e.message.contains("changed since you saw it")
  })
}

test "staff can't order, and nobody can order a retired style" with scenarios {
  play(() => {
    room = open_workroom()
    placing =
      Server.orders.place(room.style_id, Seen.of(aurelia().listing()), day("2027-09-04"), "")
    expect room.fitter.send(placing) fails e and e.kind is :forbidden
    room.cutter.send(Server.styles.set_retired(room.style_id, true))
    expect joined("Ann").send(placing) fails e and e.message.contains("retired")
  })
}

test "a style is ordered again only after the first order is canceled" with scenarios {
  play(() => {
    room = open_workroom()
    (ann, id) = room.bride("Ann")
    placing =
      Server.orders.place(room.style_id, Seen.of(aurelia().listing()), day("2027-09-04"), "")
    expect ann.send(placing) fails e and e.message == "You already have this style on order."
    ann.send(Server.orders.cancel(seen(ann, id)))
    expect terms(ann, id).status is :canceled
    expect ann.send(placing) != id
  })
}

test "staff can cancel an order, but not from before the bride confirmed it" with scenarios {
  play(() => {
    room = open_workroom()
    (ann, id) = room.bride("Ann")
    room.measure(id, body(90, 70, 98))
    old_screen = seen(room.fitter, id)
    confirm(ann, id)
    expect room.fitter.send(Server.orders.cancel(old_screen)) fails e
      and e.message.contains("changed since you saw it")

    room.fitter.send(Server.orders.cancel(seen(room.fitter, id)))
    canceled = "This order has been canceled."
    moved = Edit.of(day("2027-09-04"), day("2027-10-02"))
    expect room.measure(id, body(90, 70, 98)) fails e and e.message == canceled
    expect ann.send(Server.orders.move_date(id, moved)) fails e and e.message == canceled
  })
}

// ## Through the page

test "a bride orders a gown, moves its date and cancels it" with scenarios, test_tabs {
  play(() => {
    _ = open_workroom()
    tab = joined("Ann").open_tab("/")
    tab.click("See the collection")
    tab.click("Aurelia")
    tab.type("Wedding date", "2027-02-01")
    tab.type("Anything we should know?", "Pockets, please.")
    tab.click("Order Aurelia")
    expect tab.is_visible("That date has already passed.")
    tab.type("Wedding date", "2027-05-10")
    tab.click("Order Aurelia")
    expect tab.is_visible("Your Aurelia") and tab.is_visible("Pockets, please.")
    expect tab.texts(css(".wedding")) == ["May 10, 2027 in 10 weeks"]

    tab.click("Move the date")
    tab.type("Wedding date", "2027-02-01")
    tab.click("Save")
    expect tab.has_text(css("form"), "That date has already passed.")
    tab.type("Wedding date", "2027-03-02")
    tab.click("Save")
    expect tab.texts(css(".wedding")) == ["Mar 2, 2027 in 1 day"]

    tab.click("Cancel order")
    tab.click("Keep it")
    expect tab.is_visible("To be measured")
    tab.click("Cancel order")
    tab.click("Yes, cancel it")
    tab.click("My gowns")
    expect tab.texts(css(".gown .badge")) == ["Canceled"]
  })
}

test "a bride who opens another's address is told there's no such order" with scenarios, test_tabs {
  play(() => {
    (_, id) = open_workroom().bride("Ann")
    tab = joined("Bo").open_tab("/orders/{id}")
    expect tab.is_visible("There's no such order.")
    expect not tab.received_text().contains("2027-09-04")
  })
}
