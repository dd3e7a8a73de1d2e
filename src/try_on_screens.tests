// The owner's cases about try-ons, through the page.
import test_tabs { becomes_true, BrowserTab, css }
import server/scenarios
import ./cutting
import ./main { play }
import ./samples { body }
import ./try_ons
import ./workroom { ann_in_aria, ann_in_cut_aria, cells, seen, terms, work }

fn type_figures(tab: BrowserTab, bust: Str, waist: Str, hips: Str) {
  tab.type("Bust", bust)
  tab.type("Waist", waist)
  tab.type("Hips", hips)
}

test "a fitter finds a gown to try on, and sees the work before she saves it"
    with scenarios, test_tabs {
  play(() => {
    (room, ann, id) = ann_in_cut_aria()
    (bo, sooner) = room.confirmed_bride("Bo", wedding: "2027-05-29")
    room.cutter.send(Server.cutting.mark_cut(seen(bo, sooner)))
    tab = room.fitter.open_tab("/")
    expect cells(tab, "#to-try-on") == [
      "Bo bo@example.com | May 29, 2027 in 12 weeks | Aria | Cut, waiting for a fitter",
      "Ann ann@example.com | Sep 4, 2027 in 26 weeks | Aria | Cut, waiting for a fitter",
    ]

    tab.click("Ann")
    tab.click("Record a try-on")
    expect tab.texts(css("hgroup > *")) == ["Try-on for Ann", "ann@example.com", "For Aria"]
    type_figures(tab, "89", "67", "96")
    expect tab.texts(css("#work .charge")) == ["It calls for no work, so there's no charge."]
    type_figures(tab, "88", "65", "96.5")
    tab.type("Hem", "4")
    tab.type(css("textarea"), "Bring your shoes.")
    expect tab.texts(css("#work .change"))
      == ["Take in 1.0 cm", "Take in 2.0 cm", "Let out 0.5 cm", "Shorten 4.0 cm"]
    expect tab.texts(css("#work .charge")) == ["$93.75 for altering 7.5 cm at $12.50"]
    expect tab.count(css(".misfit")) == 0 and work(ann, id) == "nothing"

    tab.click("Save the try-on")
    expect work(ann, id) == "-1.0 -2.0 0.5 hem 4.0 | 0.0 0.0 0.0 | 93.75"
    expect terms(ann, id).try_on?.note == "Bring your shoes."
    tab.click("Fittings")
    expect tab.texts(css("#to-try-on a")) == ["Bo"]
    expect cells(tab, "#to-approve")
      == ["Ann ann@example.com | Sep 4, 2027 in 26 weeks | Aria | Cut, waiting for the bride"]
  })
}

test "the form starts from the last finished round, and from the limits at the cut"
    with scenarios, test_tabs {
  play(() => {
    (room, ann, id) = ann_in_cut_aria()
    room.try_on(id, body(88, 65, 96.5), hem: 4)
    ann.send(Server.try_ons.approve(seen(ann, id)))
    tab = room.fitter.open_tab("/orders/{id}/try-on")
    expect tab.is_visible("You can't record a try-on for this order now.")

    room.edit_style(design => {
      (design.chart.allowances.bust.let_out, design.prices.per_cm_altered) = (6, 20)
    })

    room.cutter.send(Server.cutting.mark_done(seen(ann, id)))
    tab.reload()
    expect tab.has_text(css("form"), "How much more to take off, after the 4.0 cm so far.")
    type_figures(tab, "91.5", "62", "96.5")
    expect tab.texts(css("#work .change"))
      == ["Let out 2.0 cm", "Take in 2.0 cm", "No change", "No change"]
    expect tab.texts(css("#work .misfit")) == ["Stays 1.5 cm too tight", "Stays 1.0 cm too loose"]
    expect tab.texts(css("#work .charge strong")) == ["$50.00"]
  })
}

test "the form refuses a figure that's out of range" with scenarios, test_tabs {
  play(() => {
    (room, ann, id) = ann_in_cut_aria()
    tab = room.fitter.open_tab("/orders/{id}/try-on")
    type_figures(tab, "89", "66", "96")
    (field, typed, range) = each(("Bust", "39.9", "40 to 250"), ("Hem", "30.1", "0 to 30"))
    tab.type(field, typed)
    tab.click("Save the try-on")
    expect tab.has_text(css("form"), "Enter centimeters, from {range}.")
      and work(ann, id) == "nothing"
  })
}
