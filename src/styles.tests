import test_tabs { becomes_true, css, role }
import server/scenarios { anonymous }
import ../share/chart { ChartSize }
import ./account { joined, signed_in }
import ./main { play }
import ./people { invited }
import ./samples { aurelia, body }
import ./workroom { cells, open_workroom }

test "a new workroom has no styles, and a visitor can't look" with scenarios, test_tabs {
  play(() => {
    expect joined("ann").open_tab("/styles").is_visible("No styles are listed yet.")
    expect anonymous().send(Server.styles.list()) fails e and e.kind is :signed_out
  })
}

test "neither a bride nor a fitter can list, edit or retire a style" with scenarios {
  play(() => {
    id = invited("cutter", :cutter).0.send(Server.styles.add(aurelia()))
    other = Design { ..aurelia(), name: "Other" }
    for person in [joined("ann"), invited("fitter", :fitter).0] {
      expect person.send(Server.styles.add(other)) fails e and e.kind is :forbidden
      expect person.send(Server.styles.update(id, Edit.of(aurelia(), other))) fails e
        and e.kind is :forbidden
      expect person.send(Server.styles.set_retired(id, true)) fails e and e.kind is :forbidden
    }
  })
}

test "styles are listed by name, and only staff see the retired ones" with scenarios {
  play(() => {
    (admin, ann) = (signed_in("admin"), joined("ann"))
    id = admin.send(Server.styles.add(aurelia()))
    _ = admin.send(Server.styles.add(Design { ..aurelia(), name: "Wren" }))
    _ = admin.send(Server.styles.add(Design { ..aurelia(), name: "celeste" }))
    admin.send(Server.styles.set_retired(id, true))
    expect ann.send(Server.styles.list()).map(it => it.design.name) == ["celeste", "Wren"]
    expect admin.send(Server.styles.list()).map(it => it.design.name)
      == ["celeste", "Wren", "Aurelia"]
  })
}

test "two styles can't share a name" with scenarios {
  play(() => {
    (admin, wren) = (signed_in("admin"), Design { ..aurelia(), name: "Wren" })
    _ = admin.send(Server.styles.add(aurelia()))
    expect admin.send(Server.styles.add(Design { ..aurelia(), name: "aurelia " })) fails e
      and e.message == "Another style has that name."

    id = admin.send(Server.styles.add(wren))
    expect admin.send(Server.styles.update(id, Edit.of(wren, aurelia()))) fails e
      and e.message == "Another style has that name."
  })
}

test "an edit from an old screen doesn't undo a newer one" with scenarios {
  play(() => {
    admin = signed_in("admin")
    id = admin.send(Server.styles.add(aurelia()))
    _ = admin.send(Server.styles.update(id, Edit.of(aurelia(), Design { ..aurelia(), name: "A" })))
    late = Edit.of(aurelia(), Design { ..aurelia(), description: "Lace." })
    expect admin.send(Server.styles.update(id, late)) fails e and e.message.contains("changed")
    expect admin.send(Server.styles.one(id)).design.name == "A"
  })
}

test "the server refuses a chart that the form would" with scenarios {
  play(() => {
    admin = signed_in("admin")
    valid = admin.new_call(Server.styles.add(aurelia())).body
    for (good, bad) in [
      (`"take_in":4.0`, `"take_in":-4.0`),
      (`"bust":86.0`, `"bust":34.0`),
      (`"name":"6"`, `"name":"8"`),
    ] {
      expect valid.contains(good)
      expect admin.post("/_calls/styles/add", valid.replace(good, bad)).status() == 400
    }

    expect admin.post("/_calls/styles/add", valid).status() == 200
  })
}

// ## Through the page

test "a bride reads a style's prices, chart and limits" with scenarios, test_tabs {
  play(() => {
    _ = signed_in("admin").send(Server.styles.add(aurelia()))
    tab = joined("ann").open_tab("/styles")
    expect tab.is_visible("From $1,800.00")
    tab.click("Aurelia")
    expect tab.is_visible(role(:img, name: "A-line · Sweetheart · Ivory"))
    expect tab.texts(css(".ledger dd")) == ["$1,800.00", "$12.50", "$450.00"]
    expect cells(tab, "#size-chart") == [
      "6 | 86.0 cm | 66.0 cm | 94.0 cm",
      "8 | 90.0 cm | 70.0 cm | 98.0 cm",
      "10 | 94.0 cm | 74.0 cm | 102.0 cm",
    ]
    expect cells(tab, "#limits")
      == ["Bust | 4.0 cm | 1.5 cm", "Waist | 5.0 cm | 2.0 cm", "Hips | 6.0 cm | 3.0 cm"]
  })
}

test "the longest chart is shown in full" with scenarios, test_tabs {
  play(() => {
    admin = signed_in("admin")
    var design = aurelia()
    design.chart.sizes =
      List.filled_by(40, id => ChartSize { id, name: "{id}", fits: body(90, 70, 98) })
    tab = admin.open_tab("/styles/{admin.send(Server.styles.add(design))}")
    expect cells(tab, "#size-chart").size == 40
  })
}

test "a cutter lists a style, starting from the usual chart" with scenarios, test_tabs {
  play(() => {
    tab = invited("cutter", :cutter).0.open_tab("/styles")
    tab.click("New style")
    tab.type("Name", "Wren")
    tab.type("Silhouette", "mermaid")
    expect tab.is_visible(role(:img, name: "Mermaid · Sweetheart · Ivory"))
    tab.type("Gown", "2100")
    tab.type("Each cm altered", "9.5")
    tab.type("Custom pattern", "600")
    tab.type("Bust, take in", "3")
    tab.type("Waist, take in", "7")
    tab.type("Hips, let out", "0")
    for _ in 0..4 { tab.click("Remove row 1") }
    tab.click("Add a size")
    tab.type("Row 1, waist", "77.5")
    tab.click("List this style")

    expect tab.texts(css(".ledger dd")) == ["$2,100.00", "$9.50", "$600.00"]
    expect cells(tab, "#size-chart") == [
      "10 | 98.0 cm | 77.5 cm | 106.0 cm",
      "12 | 102.0 cm | 82.0 cm | 110.0 cm",
      "14 | 106.0 cm | 86.0 cm | 114.0 cm",
    ]
    expect cells(tab, "#limits")
      == ["Bust | 3.0 cm | 1.5 cm", "Waist | 7.0 cm | 2.0 cm", "Hips | 5.0 cm | 0.0 cm"]
  })
}

test "a half-typed chart outlasts a reload or a look at the queue, until it's saved or canceled"
    with scenarios, test_tabs {
  (is_new, reloads, saves) = (each(true, false), each(true, false), each(true, false))
  play(() => {
    admin = signed_in("admin")
    id = admin.send(Server.styles.add(aurelia()))
    path: Text = if is_new { "/new-style" } else { "/styles/{id}/edit" }
    (tab, new_row) = (admin.open_tab(path), if is_new { 7 } else { 4 })
    tab.type("Name", "Wren")
    for price in ["Gown", "Each cm altered", "Custom pattern"] { tab.type(price, "10") }
    tab.click("Add a size")
    tab.type("Row {new_row}, bust", "133.5")
    if reloads {
      tab.reload()
    } else {
      tab.click("Cutting")
      tab.back()
    }

    expect tab.value("Name") == "Wren"
    expect tab.value("Row {new_row}, bust") == "133.5"

    tab.click(if not saves { "Cancel" } else if is_new { "List this style" } else { "Save" })
    expect tab.is_visible("133.5 cm") == saves
    tab.visit(path)
    expect (tab.value("Name") == "Wren") == (saves and not is_new)
  })
}

test "the editor says what's wrong, and saves once that's mended" with scenarios, test_tabs {
  play(() => {
    admin = signed_in("admin")
    _ = admin.send(Server.styles.add(Design { ..aurelia(), name: "Wren" }))
    id = admin.send(Server.styles.add(aurelia()))
    tab = admin.open_tab("/styles/{id}")
    tab.click("Edit")
    expect not tab.has_text(css("form"), "Uncut gowns follow the new chart.")
    tab.type("Row 1, bust", "34")
    tab.click("Save")
    expect tab.is_visible("Enter centimeters, from 40 to 250.")

    tab.type("Row 1, bust", "85")
    tab.type("Row 1, size", "8")
    tab.click("Save")
    expect tab.has_text(css("form"), "List 1 to 40 sizes, each with a different name.")

    tab.type("Row 1, size", "5")
    expect tab.has_text(css("form"), "Uncut gowns follow the new chart.")
    tab.type("Name", "Wren")
    tab.click("Save")
    expect tab.texts(css(".field-error")) == ["Another style has that name."]

    tab.type("Name", "Aurelia")
    tab.click("Save")
    expect cells(tab, "#size-chart")[0] == "5 | 85.0 cm | 66.0 cm | 94.0 cm"
  })
}

test "the cutter can read the chart and the limits as she edits them" with scenarios, test_tabs {
  set_time_limit(2m)
  play(() => {
    room = open_workroom()
    for address in ["/styles/{room.style_id}/edit", "/new-style"] {
      tab = room.cutter.open_tab(address)
      for width in [390, 820, 1280, 1920] {
        tab.resize(width, 900)
        expect not tab.overflows_horizontally(css("html, .chart input"))
      }

      tab.type("Row 1, hips", "250.0")
      tab.type("Hips, let out", "30.0")
      for width in [390, 820, 1280, 1920] {
        tab.resize(width, 900)
        expect not tab.overflows_horizontally(css("html, .chart input"))
      }
    }
  })
}

test "a retired style leaves a bride's screen, and can come back" with scenarios, test_tabs {
  play(() => {
    admin = signed_in("admin")
    id = admin.send(Server.styles.add(aurelia()))
    (office, ann) = (admin.open_tab("/styles/{id}"), joined("ann").open_tab("/styles"))
    expect not ann.is_visible("New style")
    office.click("Retire")
    expect becomes_true(10s, () => ann.is_visible("No styles are listed yet."))
    office.click("Offer it again")
    expect becomes_true(10s, () => ann.is_visible("Aurelia"))
  })
}
