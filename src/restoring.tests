// Restoring a canceled order.
import calls { Seen }
import test_tabs { css }
import server/scenarios { checkpoint, kill, start, TestClient, wait }
import ../share/chart { Girth }
import ./account { joined, signed_in }
import ./cutting
import ./fittings
import ./gown { Terms }
import ./history
import ./history { Restoring }
import ./main { play }
import ./orders
import ./samples { aria, body }
import ./styles
import ./workroom {
  ann_in_aria, ann_in_canceled_aria, cancel, cells, confirm, entries, flat_mail_to, kind_of,
  mail_to, move_date, offer, open_workroom, restore, seen, terms, Workroom,
}

// Oldest first.
fn history_of(person: TestClient, id: Str) -> List<Text> {
  entries(person, id).reversed().map(it => "{kind_of(it.what)} by {it.by}")
}

test "a restored order is back in the queue, just as it was" with scenarios {
  play(() => {
    (room, ann, id) = ann_in_canceled_aria()
    since = checkpoint()
    restore(room.fitter, id)
    expect room.brides_to_cut() == ["Ann"] and offer(ann, id) == "8 for 1825.00"
    expect terms(ann, id).quote?.fitting.body == body(89, 67, 96)
    expect flat_mail_to("Ann", since) == [
      "We've restored your order. It carries on from where it left off.||https://app.example/orders/{id}",
    ]
    expect history_of(ann, id) == [
      "placed by Ann", "measured by Fay", "confirmed by Ann", "canceled by Ann", "restored by Fay",
    ]

    room.mark_cut(id)
    expect terms(ann, id).status is :cut
  })
}

test "a restored order keeps its place, however often it's canceled and restored" with scenarios {
  play(() => {
    (room, ann, id) = ann_in_canceled_aria()
    _ = room.confirmed_bride("Bo")
    for restorer in [copy room.cutter, signed_in("admin")] {
      if terms(ann, id).status is not :canceled { cancel(ann, id) }
      expect room.brides_to_cut() == ["Bo"]
      restore(restorer, id)
      expect room.brides_to_cut() == ["Ann", "Bo"]
    }

    expect history_of(ann, id)[3..]
      == ["canceled by Ann", "restored by Cora", "canceled by Ann", "restored by Admin"]
  })
}

test "each restored order carries on from the step that it had reached" with scenarios {
  play(() => {
    (room, _, _) = ann_in_canceled_aria()
    ((bo, bos), (di, dis), (eve, eves)) = (room.bride("Bo"), room.bride("Di"), room.bride("Eve"))
    room.measure(dis, body(92, 72, 100))
    room.measure(eves, body(89, 67, 96))
    eve.send(Server.fittings.question(seen(eve, eves), "My waist."))
    wait(10s)

    since = checkpoint()
    for (bride, id) in [(copy bo, copy bos), (copy di, copy dis), (copy eve, copy eves)] {
      cancel(bride, id)
      restore(room.fitter, id)
    }

    diary = room.fitter.send(Server.fittings.diary())
    expect diary.to_measure.map(it => it.bride) == ["Bo", "Eve"]
    expect diary.to_confirm.map(it => it.bride) == ["Di"] and offer(di, dis) == "10 for 1800.00"
    expect mail_to("Di", since) is [text] and text.contains("until you confirm")
    expect eve.send(Server.orders.one(eves)).question == "My waist."
    confirm(di, dis)
  })
}

test "a restored order keeps its look and prices, even if its style is retired" with scenarios {
  play(() => {
    (room, ann, id) = ann_in_canceled_aria()
    room.edit_style(design => { (design.look.shade, design.prices.gown) = (:blush, 2000) })
    room.cutter.send(Server.styles.set_retired(room.style_id, true))
    restore(room.cutter, id)
    expect room.cutter.send(Server.cutting.bench()).to_cut is [queued]
      and queued.look == aria().look
      and queued.total == 1825
    expect ann.send(Server.orders.one(id)).prices == aria().prices
  })
}

const has_another = "She has another uncut order for this style, so this one can't be restored."

test "restoring is refused while she has another uncut order for the style" with scenarios {
  play(() => {
    (room, ann, first) = ann_in_canceled_aria()
    second = room.order(ann)
    (since, before) = (checkpoint(), ann.send(Server.orders.list()))
    expect restore(room.fitter, first) fails e and e.message == has_another
    expect ann.send(Server.orders.list()) == before and history_of(ann, first).size == 4
    expect mail_to("Ann", since).is_empty()

    cancel(ann, second)
    restore(room.fitter, first)
    expect restore(room.fitter, second) fails e and e.message == has_another
    expect room.order(ann) fails e and e.message == "You already have this style on order."
  })
}

test "a gown of that style that's cut, or one of another style, doesn't prevent it" with scenarios {
  play(() => {
    (room, ann, first) = ann_in_canceled_aria()
    second = room.order(ann)
    room.measure(second, body(89, 67, 96))
    confirm(ann, second)
    room.mark_cut(second)
    _ = room.another_gown(ann, "Bianca")
    restore(room.fitter, first)
    expect terms(ann, first).status is :confirmed
  })
}

test "a bride can't restore her own order, or tell that another's exists" with scenarios {
  play(() => {
    (_, ann, id) = ann_in_canceled_aria()
    expect restore(ann, id) fails e and e.kind is :forbidden
    (bo, shown) = (joined("Bo"), terms(ann, id))
    expect bo.send(Server.orders.restore(Seen.of(shown))) fails e and e.kind is :not_found
    expect bo.post_call(Server.orders.restore(Seen.of(shown))).json_at("")
      == bo.post_call(Server.orders.restore(Seen.of(Terms { ..shown, id: "none" }))).json_at("")
    expect terms(ann, id) == shown
  })
}

test "an order that's uncut, cut or ready can't be restored" with scenarios {
  play(() => {
    (room, ann, id) = ann_in_aria()
    reason = "This order isn't canceled, so there's nothing to restore."
    expect restore(room.cutter, id) fails e and e.message == reason
    room.mark_cut(id)
    expect restore(room.cutter, id) fails e and e.message == reason
    room.mark_ready(id)
    expect restore(room.cutter, id) fails e and e.message == reason
  })
}

test "a screen from before a restoring can't cancel the order, or restore it again" with scenarios {
  play(() => {
    (room, ann, id) = ann_in_aria()
    when_confirmed = seen(ann, id)
    cancel(ann, id)
    when_canceled = seen(ann, id)
    restore(room.fitter, id)
    expect ann.send(Server.orders.cancel(when_confirmed)) fails e
      and e.message.contains("changed since you saw it")
    cancel(ann, id)
    expect room.cutter.send(Server.orders.restore(when_canceled)) fails e
      and e.message.contains("changed since you saw it")
  })
}

// ## What has changed while it was canceled

fn expect_held_until_she_confirms(room: Workroom, ann: TestClient, id: Str) {
  expect terms(ann, id).status is :to_reconfirm and room.brides_to_cut().is_empty()
  expect room.mark_cut(id) fails e and e.message.contains("on hold")
  confirm(ann, id)
  expect room.brides_to_cut() == ["Ann"]
}

type Since = fitting | fitting_for_a_canceled_order | try_on

test "it comes back on hold with her latest figures, if she has been measured since"
    with scenarios {
  how = each(Since.all)
  play(() => {
    (room, ann, id) = ann_in_canceled_aria()
    (older, newer) = (room.another_gown(ann, "Bianca"), room.another_gown(ann, "Celia"))
    room.measure(newer, body(90, 70, 98))
    cancel(ann, newer)
    room.measure(older, if how is :try_on { body(90, 70, 98) } else { body(92, 72, 100) })
    if how is :fitting_for_a_canceled_order { cancel(ann, older) }
    if how is :try_on {
      confirm(ann, older)
      room.mark_cut(older)
      room.try_on(older, body(92, 72, 100))
    }

    room.measure(room.bride("Bo").1, body(88, 68, 96))
    wait(10s)

    since = checkpoint()
    restore(room.cutter, id)
    expect offer(ann, id) == "10 for 1800.00"
    expect mail_to("Ann", since) is [text] and text.contains("until you confirm")
    expect history_of(ann, id)[3..] == ["canceled by Ann", "restored by Cora"]
    expect entries(ann, id)[0].what
      == :restored(Restoring { newer_figures: body(92, 72, 100), is_held: true })
    expect_held_until_she_confirms(room, ann, id)
  })
}

test "newer figures answer her question, but an unmeasured order still waits" with scenarios {
  play(() => {
    (room, ann, questioned) = ann_in_aria()
    ann.send(Server.fittings.question(seen(ann, questioned), "My waist."))
    (unmeasured, fitted) = (room.another_gown(ann, "Bianca"), room.another_gown(ann, "Celia"))
    for id in [copy questioned, copy unmeasured] { cancel(ann, id) }
    room.measure(fitted, body(92, 72, 100))
    for id in [copy questioned, copy unmeasured] { restore(room.fitter, id) }
    expect terms(ann, questioned).status is :to_confirm
      and offer(ann, questioned) == "10 for 1800.00"
    expect terms(ann, unmeasured).status is :to_measure
  })
}

test "it's still confirmed if her figures and her size are what they were" with scenarios {
  play(() => {
    (room, ann, id) = ann_in_canceled_aria()
    other = room.another_gown(ann, "Bianca")
    for measured in [body(92, 72, 100), body(89, 67, 96)] { room.measure(other, measured) }
    for waist in [Girth(69), 68] { room.set_waist_of_size_8(waist) }
    room.edit_style(design => { design.chart.sizes[1].fits.waist = 73 })
    restore(room.fitter, id)
    expect room.brides_to_cut() == ["Ann"] and offer(ann, id) == "8 for 1825.00"
  })
}

test "it comes back on hold if its size has changed, even if that's then undone" with scenarios {
  play(() => {
    (room, ann, id) = ann_in_canceled_aria()
    since = checkpoint()
    room.set_waist_of_size_8(69)
    restore(room.fitter, id)
    expect offer(ann, id) == "8 for 1837.50"
    room.set_waist_of_size_8(68)
    expect mail_to("Ann", since) is [text] and text.contains("until you confirm")
    expect history_of(ann, id)[3..] == ["canceled by Ann", "restored by Fay"]
    expect_held_until_she_confirms(room, ann, id)
  })
}

test "canceling and restoring doesn't take a gown off hold" with scenarios {
  play(() => {
    (room, ann, id) = ann_in_aria()
    room.set_waist_of_size_8(69)
    cancel(room.cutter, id)
    room.set_waist_of_size_8(68)
    restore(room.cutter, id)
    expect_held_until_she_confirms(room, ann, id)
  })
}

// ## Through the page

test "a bride is told that she can ask, and staff restore her order" with scenarios, test_tabs {
  play(() => {
    (room, ann, id) = ann_in_aria()
    hers = ann.open_tab("/orders/{id}")
    hers.click("Cancel order")
    expect hers.is_visible("The workroom can restore it later, if it's wanted after all.")
    hers.click("Yes, cancel it")
    expect hers.has_text(css("#next-step"), "you can ask us to restore it")
    expect hers.count(css("#next-step button")) == 0

    (staff, name) =
      each((copy room.fitter, "Fay"), (copy room.cutter, "Cora"), (signed_in("admin"), "Admin"))
    tab = staff.open_tab("/orders/{id}")
    tab.click("Restore order")
    expect tab.is_visible("Confirmed, and ready to cut") and not tab.is_visible("Restore order")
    expect tab.texts(css("#history p"))[..2] == ["Restored", "Canceled"]
    expect tab.texts(css("#history small"))[0].starts_with("{name} · Mar 1, 2027")
    wait(10s)
    expect hers.is_visible("Thank you, it's with the cutter")
    expect hers.texts(css("#price .total dd")) == ["$1,825.00"]
  })
}

test "staff are told why an order can't be restored" with scenarios, test_tabs {
  play(() => {
    (room, ann, id) = ann_in_canceled_aria()
    _ = room.order(ann)
    tab = room.fitter.open_tab("/orders/{id}")
    tab.click("Restore order")
    expect tab.has_text(css("body"), has_another) and terms(ann, id).status is :canceled
  })
}

test "a bride sees why her restored order is on hold" with scenarios, test_tabs {
  play(() => {
    (room, ann, id) = ann_in_canceled_aria()
    room.measure(room.another_gown(ann, "Bianca"), body(92, 72, 100))
    restore(room.cutter, id)
    tab = ann.open_tab("/orders/{id}")
    expect tab.texts(css(".terms p")) == [
      "Confirmed before: Size 8 for bust 89.0, waist 67.0, hips 96.0 cm, at $1,825.00",
      "Now: Size 10 for bust 92.0, waist 72.0, hips 100.0 cm, at $1,800.00",
    ]
    expect tab.texts(css("#history p"))[0]
      == "Restored, with the newer measurements of bust 92.0, waist 72.0, hips 100.0 cm. On hold until it's confirmed again"
  })
}

// test/upgrade_restoring.py does this with an order that an earlier release canceled.
test "a restored order's date that has passed is flagged, and can be moved"
    with scenarios, test_tabs {
  play(() => {
    room = open_workroom(design: aria())
    (ann, id) = room.bride("Ann", wedding: "2027-03-01")
    room.measure(id, body(89, 67, 96))
    confirm(ann, id)
    cancel(ann, id)
    wait(48h)

    restore(room.fitter, id)
    tab = room.cutter.open_tab("/cutting")
    expect tab.texts(css("#to-cut .wedding")) == ["Mar 1, 2027 date has passed"]
    move_date(ann, id, "2027-03-01", "2027-04-10")
    kill()
    start([])
    tab.reload()
    expect cells(tab, "#to-cut") == [
      "Ann | Apr 10, 2027 in 5 weeks | Aria Sheath · Bateau · Ivory | Size 8 | 89.0 cm Let out 1.0 cm | 67.0 cm Take in 1.0 cm | 96.0 cm No change",
    ]
    expect offer(ann, id) == "8 for 1825.00"
  })
}
