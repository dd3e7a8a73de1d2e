import calls { Seen }
import test_tabs { becomes_true, BrowserTab, css }
import server/scenarios
import ../share/chart { Allowance }
import ./account { joined, signed_in }
import ./gown { Terms }
import ./main { play }
import ./order { Status }
import ./samples { aria, body }
import ./workroom { ann_in_aria, cells, move_date, offer, open_workroom, seen, terms, type_figures }
import ./styles

test "measuring gives the bride a size and a price, or a custom pattern" with scenarios {
  play(() => {
    room = open_workroom()
    (ann, id) = room.bride("Ann")
    expect offer(ann, id) == "nothing"
    room.measure(id, body(91, 68, 98.5))
    expect offer(ann, id) == "8 for 1843.75" and terms(ann, id).status is :to_confirm
    room.measure(id, body(86, 66, 104))
    expect offer(ann, id) == "custom for 2250.00"
  })
}

test "neither the bride nor a cutter can enter measurements" with scenarios {
  play(() => {
    room = open_workroom()
    (ann, id) = room.bride("Ann")
    for person in [copy ann, copy room.cutter] {
      expect person.send(Server.fittings.measure(seen(ann, id), body(90, 70, 98))) fails e
        and e.message == "Only a fitter can enter measurements."
    }
  })
}

test "measurements from an old screen don't replace newer ones" with scenarios {
  play(() => {
    room = open_workroom()
    (ann, id) = room.bride("Ann")
    old_screen = seen(room.fitter, id)
    room.measure(id, body(90, 70, 98))
    expect room.fitter.send(Server.fittings.measure(old_screen, body(94, 74, 102))) fails e
      and e.message.contains("changed since you saw it")
    expect offer(ann, id) == "8 for 1800.00"
  })
}

test "a suggestion follows the style's limits when the cutter tightens them" with scenarios {
  play(() => {
    room = open_workroom()
    (ann, id) = room.bride("Ann")
    room.measure(id, body(91, 70, 98))
    expect offer(ann, id) == "8 for 1812.50"
    room.edit_style(design => { design.chart.allowances.bust.let_out = 0.5 })
    expect offer(ann, id) == "10 for 1937.50"
    room.edit_style(design => { design.chart.allowances.hips.take_in = 3 })
    expect offer(ann, id) == "custom for 2250.00"
  })
}

test "only the bride confirms or questions, and only once she's measured" with scenarios {
  play(() => {
    room = open_workroom()
    (ann, id) = room.bride("Ann")
    expect ann.send(Server.fittings.confirm(seen(ann, id))) fails e
      and e.message == "No measurements have been taken yet."

    room.measure(id, body(90, 70, 98))
    for person in [copy room.fitter, copy room.cutter, signed_in("admin"), joined("Bo")] {
      expect person.send(Server.fittings.confirm(seen(ann, id))) fails e
        and e.kind is :forbidden | :not_found
      expect person.send(Server.fittings.question(seen(ann, id), "Why?")) fails e
        and e.kind is :forbidden | :not_found
    }

    ann.send(Server.fittings.confirm(seen(ann, id)))
    expect terms(ann, id).status is :confirmed
  })
}

test "a bride doesn't confirm measurements or a size that she hasn't seen" with scenarios {
  play(() => {
    room = open_workroom()
    (ann, id) = room.bride("Ann")
    room.measure(id, body(91, 70, 98))
    old_screen = seen(ann, id)
    if each(true, false) {
      room.measure(id, body(90, 71, 98))  // This comes to the same size and price.
    } else {
      room.edit_style(design => { design.chart.allowances.bust.let_out = 0.5 })
    }

    expect ann.send(Server.fittings.confirm(old_screen)) fails e
      and e.message.contains("changed since you saw it")
    expect terms(ann, id).status is :to_confirm
  })
}

test "a confirmation outlasts any change that leaves the gown as it was" with scenarios {
  play(() => {
    room = open_workroom()
    (ann, id) = room.confirmed_bride("Ann")
    move_date(ann, id, "2027-09-04", "2027-10-02")
    room.cutter.send(Server.styles.set_retired(room.style_id, true))
    room.edit_style(design => {
      design.prices.gown = 2500
      design.chart.allowances.bust.let_out = 1
      design.chart.sizes[0].fits.hips = 93
    })

    expect terms(ann, id).status is :confirmed and offer(ann, id) == "8 for 1837.50"

    room.edit_style(design => { design.chart.sizes[1].fits.waist = 69 })
    expect terms(ann, id).status is :to_reconfirm and offer(ann, id) == "8 for 1825.00"
  })
}

test "a question withdraws a confirmation, and a late one can't bring it back" with scenarios {
  play(() => {
    room = open_workroom()
    (ann, id) = room.bride("Ann")
    room.measure(id, body(90, 70, 98))
    confirming = Server.fittings.confirm(seen(ann, id))
    ann.send(confirming)
    ann.send(Server.fittings.question(seen(ann, id), "My waist is smaller now."))
    expect ann.send(confirming) fails e and e.message.contains("changed since you saw it")
    expect terms(ann, id).status is :questioned
    room.measure(id, body(90, 68, 98))
    expect terms(ann, id).status is :to_confirm
  })
}

test "nor can a late confirmation undo her second question" with scenarios {
  play(() => {
    (ann, id) = open_workroom().confirmed_bride("Ann")
    ann.send(Server.fittings.question(seen(ann, id), "Wait!"))
    confirming = Server.fittings.confirm(seen(ann, id))
    ann.send(confirming)
    ann.send(Server.fittings.question(seen(ann, id), "Wait!"))
    expect ann.send(confirming) fails e and e.message.contains("changed since you saw it")
    expect terms(ann, id).status is :questioned
  })
}

type Turn = confirm | question | measure | change_limits

test "once a bride has answered, no answer from an earlier screen is saved" with scenarios {
  set_time_limit(3m)
  turns = [each(Turn.all), each(Turn.all), each(Turn.all), each(Turn.all)]
  play(() => {
    room = open_workroom()
    (ann, id) = room.confirmed_bride("Ann")
    var answered = List<Seen<Terms>>()
    for turn in turns {
      screen = seen(ann, id)
      match turn {
        :confirm => if screen.value.status is not :confirmed {
          ann.send(Server.fittings.confirm(screen))
          answered.push(screen)
        }
        :question => if screen.value.status is not :questioned {
          ann.send(Server.fittings.question(screen, "Wait!"))
          answered.push(screen)
        }
        :measure => room.measure(id, body(91, 68, 98))
        :change_limits => room.edit_style(design => {
          edit bust = design.chart.allowances.bust
          bust.let_out = if bust.let_out == 0.5 { 1.5 } else { 0.5 }
        })
      }

      for earlier in answered {
        expect ann.send(Server.fittings.confirm(earlier)) fails _
        expect ann.send(Server.fittings.question(earlier, "Wait!")) fails _
      }
    }
  })
}

// ## Through the page

fn expect_size_8_shown(tab: BrowserTab) {
  expect tab.is_visible("Start from size 8")
  expect tab.is_visible("It needs 3.0 cm of alteration in all.")
  expect tab.texts(css(".girth")) == ["91.0 cm", "68.0 cm", "98.0 cm"]
  expect tab.texts(css(".change")) == ["Let out 1.0 cm", "Take in 2.0 cm", "No change"]
  expect tab.texts(css(".from"))
    == ["Size 8 fits 90.0 cm", "Size 8 fits 70.0 cm", "Size 8 fits 98.0 cm"]
  expect tab.texts(css("#price dt")) == ["Gown", "Altering 3.0 cm at $12.50", "Total"]
  expect tab.texts(css("#price dd")) == ["$1,800.00", "$37.50", "$1,837.50"]

  // The bust's bar runs from -4 to +1.5, so 0 is 4 parts in 5.5 along it, and +1 is 5 parts.
  expect tab.texts(css(".gauge span")) == ["−4.0", "+1.5", "−5.0", "+2.0", "−6.0", "+3.0"]
  expect tab.attribute(css(".point:first-child .tick"), "x1") == "72%"
  expect tab.attribute(css(".point:first-child circle"), "cx") == "90%"
  expect tab.attribute(css(".point:nth-child(2) circle"), "cx") == "42%"
}

test "a fitter sees the size as she types, and the bride sees the same" with scenarios, test_tabs {
  play(() => {
    room = open_workroom()
    (ann, id) = room.bride("Ann")
    (bench, phone) = (room.fitter.open_tab("/orders/{id}"), ann.open_tab("/orders/{id}"))
    bench.click("Enter measurements")
    type_figures(bench, "36", "68", "98")
    bench.click("Save for her to confirm")
    expect bench.is_visible("Enter centimeters, from 40 to 250.")
    bench.type("Bust", "91")
    expect_size_8_shown(bench)
    expect offer(ann, id) == "nothing"

    bench.click("Save for her to confirm")
    expect becomes_true(10s, () => phone.is_visible("Start from size 8"))
    expect_size_8_shown(phone)
    phone.click("Compare every size")
    expect cells(phone, "#comparison") == [
      "6 | 11.0 cm | No, still 3.5 cm too tight at the bust",
      "8 | 3.0 cm | Yes, with the least work",
      "10 | 13.0 cm | No, still 1.0 cm too loose at the waist",
    ]
  })
}

test "the page says when a custom pattern is required" with scenarios, test_tabs {
  play(() => {
    room = open_workroom()
    (ann, id) = room.bride("Ann")
    room.measure(id, body(86, 66, 104))
    tab = ann.open_tab("/orders/{id}")
    expect tab.is_visible("A custom pattern is required") and tab.count(css(".change")) == 0
    expect tab.texts(css("#price dd")) == ["$1,800.00", "$450.00", "$2,250.00"]
  })
}

test "a point that can't be altered says so, and a millimeter there needs a custom pattern"
    with scenarios, test_tabs {
  play(() => {
    room = open_workroom(design: aria())
    room.edit_style(design => {
      design.chart.allowances.hips = Allowance { take_in: 0, let_out: 0 }
    })

    (bo, id) = room.bride("Bo")
    room.measure(id, body(88, 68, 96))
    tab = bo.open_tab("/orders/{id}")
    expect tab.texts(css("#fit hgroup > *")) == ["Start from size 8", "It fits with no alteration."]
    expect tab.texts(css("#fit .point")).map(it => it.contains("Can't be altered here"))
      == [false, false, true]
    expect tab.texts(css("#price .total dd")) == ["$1,800.00"]

    room.measure(id, body(88, 68, 96.1))
    tab.reload()
    expect tab.is_visible("A custom pattern is required")
    expect tab.texts(css("#price .total dd")) == ["$2,250.00"]
  })
}

test "the measuring form warns that it holds a confirmed gown, and a cut gown has none"
    with scenarios, test_tabs {
  play(() => {
    (room, _, id) = ann_in_aria()
    tab = room.fitter.open_tab("/orders/{id}/measure")
    expect tab.count(css("main form")) == 1
    expect tab.texts(css("main .alert")) == [
      "She has confirmed her measurements. New ones put her gown on hold until she confirms them too.",
    ]

    room.mark_cut(id)
    tab.reload()
    expect tab.count(css("main form")) == 0
    expect tab.texts(css("main .alert")) == ["You can't enter measurements for this order."]
  })
}

test "a fitter is told if another has measured while she was typing" with scenarios, test_tabs {
  play(() => {
    room = open_workroom()
    (ann, id) = room.bride("Ann")
    tab = room.fitter.open_tab("/orders/{id}/measure")
    type_figures(tab, "94", "74", "102")
    room.measure(id, body(90, 70, 98))
    expect becomes_true(10s, () => tab.has_text(css("form"), "Last time it was 70.0 cm."))
    expect tab.texts(css("form small"))[..3] == [
      "Around the fullest part. Last time it was 90.0 cm.",
      "At the natural waist. Last time it was 70.0 cm.",
      "Around the fullest part. Last time it was 98.0 cm.",
    ]
    tab.click("Save for her to confirm")
    expect tab.has_text(css("form"), "has changed since") and offer(ann, id) == "8 for 1800.00"
    tab.click("Save for her to confirm")
    expect offer(ann, id) == "10 for 1800.00"
  })
}

test "a bride asks for a check, is measured again, and confirms" with scenarios, test_tabs {
  play(() => {
    room = open_workroom()
    (ann, id) = room.bride("Ann")
    room.measure(id, body(91, 68, 98))
    tab = ann.open_tab("/orders/{id}")
    tab.click("Something isn't right")
    tab.type("What should we check?", " ")
    tab.click("Send to the fitter")
    expect tab.is_visible("Say what to check, in up to 500 characters.")
    tab.type("What should we check?", "My waist.")
    tab.click("Send to the fitter")

    bench = room.fitter.open_tab("/orders/{id}")
    expect bench.texts(css("#next-step blockquote")) == ["My waist."]
    expect bench.texts(css("#next-step .row > *")) == ["Measure again"]
    expect bench.is_visible("ann@example.com")
    bench.click("Measure again")
    expect bench.is_visible("She asked for a check: “My waist.”")
    type_figures(bench, "91", "70", "98")
    bench.click("Save for her to confirm")

    tab.reload()
    expect tab.texts(css(".terms p"))
      == ["Size 8 for bust 91.0, waist 70.0, hips 98.0 cm, at $1,812.50"]
    expect tab.texts(css(".steps .done")) == ["Ordered", "Measured"]
    tab.click("Confirm measurements and price")
    expect tab.texts(css(".steps .done")) == ["Ordered", "Measured", "Confirmed"]
    expect tab.texts(css("#next-step .row > *")) == ["Something isn't right"]
  })
}

test "her request for a check is stopped once by a change, and its form closes once it's sent"
    with scenarios, test_tabs {
  play(() => {
    room = open_workroom()
    (ann, id) = room.confirmed_bride("Ann")
    tab = ann.open_tab("/orders/{id}")
    tab.click("Something isn't right")
    tab.click("Never mind")
    tab.click("Something isn't right")
    tab.type("What should we check?", "My waist.")
    room.measure(id, body(91, 69, 98))
    test_tabs.wait(10s)
    for status in [Status.to_reconfirm, :questioned] {
      tab.click("Send to the fitter")
      expect terms(ann, id).status == status
    }

    room.measure(id, body(91, 70, 98))
    test_tabs.wait(10s)
    expect tab.texts(css("#next-step .row > *"))
      == ["Confirm measurements and price", "Something isn't right"]
  })
}

test "Confirm is stopped once if the figures change under the bride's eyes"
    with scenarios, test_tabs {
  play(() => {
    room = open_workroom()
    (ann, id) = room.confirmed_bride("Ann")
    room.measure(id, body(90, 70, 98))
    tab = ann.open_tab("/orders/{id}")
    room.measure(id, body(86, 66, 104))
    expect becomes_true(10s, () => tab.is_visible("A custom pattern is required"))
    expect tab.texts(css(".terms p")) == [
      "Confirmed before: Size 8 for bust 91.0, waist 68.0, hips 98.0 cm, at $1,837.50",
      "Now: Custom pattern for bust 86.0, waist 66.0, hips 104.0 cm, at $2,250.00",
    ]

    tab.click("Confirm measurements and price")
    expect tab.has_text(css("body"), "has changed since") and terms(ann, id).status is :to_reconfirm
    tab.click("Confirm measurements and price")
    expect terms(ann, id).status is :confirmed
  })
}
