// Try-ons and their rounds of work, through the page.
import test_tabs { becomes_true, css }
import server/scenarios { checkpoint, wait }
import ../share/rounds { Figures }
import ./account { signed_in }
import ./cutting
import ./main { play }
import ./samples { body }
import ./try_ons
import ./workroom {
  ann_in_cut_aria, approve, cells, mail_to, move_date, seen, terms, two_approved_rounds,
  type_figures, work,
}

test "a fitter finds a gown to try on, and sees the work before she saves it"
    with scenarios, test_tabs {
  play(() => {
    (room, ann, id) = ann_in_cut_aria()
    (bo, sooner) = room.confirmed_bride("Bo", wedding: "2027-05-29")
    room.mark_cut(sooner)
    tab = room.fitter.open_tab("/")
    expect cells(tab, "#to-try-on") == [
      "Bo bo@example.com | May 29, 2027 in 12 weeks | Aria | Cut, waiting for a fitter",
      "Ann ann@example.com | Sep 4, 2027 in 26 weeks | Aria | Cut, waiting for a fitter",
    ]

    tab.click("Ann")
    tab.click("Record a try-on")
    expect tab.texts(css("hgroup > *")) == ["Try-on for Ann", "ann@example.com", "For Aria"]
    type_figures(tab, "89", "67", "96")
    expect tab.texts(css("#work .charge")) == ["It calls for no work, so there's no charge."]
    type_figures(tab, "88", "65", "96.5")
    tab.type("Hem", "4")
    tab.type(css("textarea"), "Bring your shoes.")
    expect tab.texts(css("#work .change"))
      == ["Take in 1.0 cm", "Take in 2.0 cm", "Let out 0.5 cm", "Shorten 4.0 cm"]
    expect tab.texts(css("#work .charge")) == ["$93.75 for altering 7.5 cm at $12.50"]
    expect tab.count(css(".misfit")) == 0 and work(ann, id) == "nothing"

    tab.click("Save the try-on")
    expect work(ann, id) == "-1.0 -2.0 0.5 hem 4.0 | 0.0 0.0 0.0 | 93.75"
    expect terms(ann, id).try_on?.note == "Bring your shoes."
    tab.click("Fittings")
    expect tab.texts(css("#to-try-on a")) == ["Bo"]
    expect cells(tab, "#to-approve")
      == ["Ann ann@example.com | Sep 4, 2027 in 26 weeks | Aria | Cut, waiting for the bride"]
  })
}

test "the form starts from the last finished round, and from the limits at the cut"
    with scenarios, test_tabs {
  play(() => {
    (room, ann, id) = ann_in_cut_aria()
    room.try_on(id, body(88, 65, 96.5), hem: 4)
    approve(ann, id)
    tab = room.fitter.open_tab("/orders/{id}/try-on")
    expect tab.is_visible("You can't record a try-on for this order now.")

    room.edit_style(design => {
      (design.chart.allowances.bust.let_out, design.prices.per_cm_altered) = (6, 20)
    })

    room.mark_done(id)
    tab.reload()
    expect tab.has_text(css("form"), "How much more to take off, after the 4.0 cm so far.")
    type_figures(tab, "91.5", "62", "96.5")
    expect tab.texts(css("#work .change"))
      == ["Let out 2.0 cm", "Take in 2.0 cm", "No change", "No change"]
    expect tab.texts(css("#work small"))
      == ["From 88.0 to 90.0 cm", "From 65.0 to 63.0 cm", "The gown fits 96.5 cm"]
    expect tab.texts(css("#work .misfit")) == ["Stays 1.5 cm too tight", "Stays 1.0 cm too loose"]
    expect tab.texts(css("#work .charge strong")) == ["$50.00"]
  })
}

test "the form refuses a figure that's out of range" with scenarios, test_tabs {
  play(() => {
    (room, ann, id) = ann_in_cut_aria()
    tab = room.fitter.open_tab("/orders/{id}/try-on")
    type_figures(tab, "89", "66", "96")
    (field, typed, range) = each(("Bust", "39.9", "40 to 250"), ("Hem", "30.1", "0 to 30"))
    tab.type(field, typed)
    tab.click("Save the try-on")
    expect tab.has_text(css("form"), "Enter centimeters, from {range}.")
      and work(ann, id) == "nothing"
  })
}

test "a bride reads her try-on and approves it, and her order adds the round"
    with scenarios, test_tabs {
  play(() => {
    (room, ann, id) = ann_in_cut_aria()
    figures = Figures { body: body(88, 65, 96.5), hem: 4 }
    room.fitter.send(Server.try_ons.record(seen(ann, id), figures, note: "Bring your shoes."))
    tab = ann.open_tab("/orders/{id}")
    first =
      "Bust: take in 1.0 cm · Waist: take in 2.0 cm · Hips: let out 0.5 cm · Hem: shorten 4.0 cm"
    expect tab.is_visible("Cut, waiting for the bride")
    expect tab.texts(css("#next-step .terms p")) == ["{first}, for $93.75"]
    expect tab.texts(css("#try-on .girth")) == ["88.0 cm", "65.0 cm", "96.5 cm"]
    expect tab.texts(css("#try-on blockquote")) == ["Bring your shoes."]
    expect tab.texts(css("#price dd")) == ["$1,800.00", "$25.00", "$1,825.00"]
    expect room.fitter.open_tab("/orders/{id}").texts(css("#next-step .row > *"))
      == ["Record a try-on"]

    tab.click("Approve the work and charge")
    expect tab.is_visible("Cut, waiting for the cutter to alter")
      and tab.count(css("#next-step .row > *")) == 0
    room.mark_done(id)
    room.try_on(id, body(91.5, 62, 96.5))
    tab.reload()
    second = "Bust: let out 2.0 cm · Waist: take in 2.0 cm"
    expect tab.texts(css("#next-step .terms p"))
      == ["{second}, for $50.00", "Bust: stays 1.5 cm too tight · Waist: stays 1.0 cm too loose"]
    tab.click("Approve the work and charge")
    room.mark_done(id)
    room.try_on(id, body(91.5, 62, 96.5))
    room.mark_ready(id)

    tab.reload()
    expect tab.texts(css("#try-on .misfit")) == ["Stays 1.5 cm too tight", "Stays 1.0 cm too loose"]
    expect tab.texts(css("#fit h2, #fit .girth"))
      == ["Start from size 8", "89.0 cm", "67.0 cm", "96.0 cm"]
    expect tab.texts(css("#price dt"))[2..]
      == ["Price when it was cut", "Round 1 {first}", "Round 2 {second}", "Total"]
    expect tab.texts(css("#price dd"))[2..] == ["$1,825.00", "$93.75", "$50.00", "$1,968.75"]
    expect room.fitter.open_tab("/orders").texts(css("#orders td:last-child")) == ["$1,968.75"]
    expect tab.texts(css("#history p"))[..9] == [
      "Finished",
      "Tried on at bust 91.5, waist 62.0, hips 96.5 cm. No work needed",
      "Altered. {second}",
      "Approved. {second}, for $50.00",
      "Tried on at bust 91.5, waist 62.0, hips 96.5 cm. {second}, for $50.00",
      "Altered. {first}",
      "Approved. {first}, for $93.75",
      "Tried on at bust 88.0, waist 65.0, hips 96.5 cm. {first}, for $93.75",
      "Cut",
    ]
    expect tab.texts(css("#history blockquote")) == ["Bring your shoes."]
  })
}

test "her approval is stopped if the try-on is replaced as she reads, and declining is free"
    with scenarios, test_tabs {
  play(() => {
    (room, ann, id) = ann_in_cut_aria()
    room.try_on(id, body(89, 66, 96))
    tab = ann.open_tab("/orders/{id}")
    room.try_on(id, body(89, 65, 96))
    expect becomes_true(10s, () => tab.has_text(css("#next-step"), "for $25.00"))
    tab.click("Approve the work and charge")
    expect tab.has_text(css("body"), "has changed since") and terms(ann, id).status is :to_approve

    tab.click("Decline")
    expect tab.is_visible("Latest try-on: declined") and tab.count(css("#try-on .change")) == 0
    expect tab.is_visible("Cut, waiting for the cutter to finish")
    expect tab.texts(css("#price .total dd")) == ["$1,825.00"]
    expect tab.texts(css("#history p"))[0] == "Declined the work"
  })
}

test "a new wedding date doesn't stop her approving from a screen that's already open"
    with scenarios, test_tabs {
  play(() => {
    (room, ann, id) = ann_in_cut_aria()
    room.try_on(id, body(89, 67, 96), hem: 4)
    wait(10s)
    (tab, since) = (ann.open_tab("/orders/{id}"), checkpoint())
    move_date(room.fitter, id, "2027-09-04", "2027-10-02")
    expect mail_to("Ann", since) is [text] and text.starts_with("We've changed the wedding date")

    tab.click("Approve the work and charge")
    expect terms(ann, id).status is :to_alter
    expect tab.texts(css("#price .total dd")) == ["$1,875.00"]
  })
}

test "the form says when a try-on replaces one that she hasn't answered" with scenarios, test_tabs {
  play(() => {
    (room, _, id) = ann_in_cut_aria()
    tab = room.fitter.open_tab("/orders/{id}/try-on")
    expect tab.count(css("main .alert")) == 0
    room.try_on(id, body(95, 67, 96))
    tab.reload()
    expect tab.texts(css("main .alert"))
      == ["She hasn't answered her last try-on. This one replaces it."]
  })
}

test "the cutter works from a list of approved rounds, soonest wedding first"
    with scenarios, test_tabs {
  play(() => {
    (room, bo, id) = two_approved_rounds()
    expect bo.open_tab("/orders/{id}").texts(css("#price dd"))
      == ["$1,800.00", "$450.00", "$2,250.00", "$75.00", "$2,325.00"]
    tab = room.cutter.open_tab("/")
    expect cells(tab, "#to-alter") == [
      "Bo | May 29, 2027 in 12 weeks | Aria Sheath · Bateau · Blush | Let out 2.0 cm Stays 1.0 cm too tight | Take in 4.0 cm | No change | No change",
      "Ann | Sep 4, 2027 in 26 weeks | Aria Sheath · Bateau · Ivory | No change | No change | No change | Shorten 3.0 cm",
    ]

    tab.click(css("#to-alter a", text: "Bo"))
    expect tab.texts(css("#next-step .row > *")) == ["Mark the round done"]
    tab.click("Mark the round done")
    expect tab.has_text(css("dialog"), "Bust: let out 2.0 cm · Waist: take in 4.0 cm.")
    tab.click("It's done")
    expect tab.texts(css("#next-step .row > *")) == ["Mark as ready"]
    tab.click("Cutting")
    expect tab.texts(css("#to-alter a")) == ["Ann"]
    expect tab.texts(css("#sewing .badge"))
      == ["Cut, waiting for the cutter to finish", "Cut, waiting for the cutter to alter"]
  })
}

test "a cutter who is being asked about one round doesn't mark the next one done"
    with scenarios, test_tabs {
  play(() => {
    (room, bo, id) = two_approved_rounds()
    (tab, shown) = (room.cutter.open_tab("/orders/{id}"), seen(bo, id))
    tab.click("Mark the round done")
    tab.set_network(:offline)  // Otherwise the question goes away with its button.
    signed_in("admin").send(Server.cutting.mark_done(shown))
    room.try_on(id, body(103, 66, 110), hem: 2)
    approve(bo, id)
    tab.set_network(:ok)
    test_tabs.wait(each(0s, 1m))
    tab.click("It's done")
    expect tab.has_text(css("body"), "has changed since")
    expect room.cutter.send(Server.cutting.mark_done(shown)) fails e
      and e.message.contains("changed since you saw it")
    expect terms(bo, id).status is :to_alter
  })
}
