// Which edits of a chart put a gown on hold, with the cutter working in the real editor.
import test_tabs { BrowserTab, css }
import server/scenarios { checkpoint, wait }
import ./cutting
import ./fittings
import ./main { play }
import ./notices { mail_to }
import ./samples { body }
import ./workroom { offer, open_workroom, seen, terms, Workroom }

fn open_editor(room: Workroom) -> BrowserTab {
  room.cutter.open_tab("/styles/{room.style_id}/edit")
}

fn type_row(editor: BrowserTab, row: Int, name: Str, bust: Int, waist: Int, hips: Int) {
  editor.type("Row {row}, size", name)
  editor.type("Row {row}, bust", "{bust}")
  editor.type("Row {row}, waist", "{waist}")
  editor.type("Row {row}, hips", "{hips}")
}

// Any other open screen has heard of the edit by the time that this returns.
fn save(editor: BrowserTab) {
  editor.click("Save")
  expect editor.is_visible("The style has been saved.")
  wait(10s)
}

fn type_size_8_in_again(room: Workroom) {
  editor = open_editor(room)
  editor.click("Remove row 2")
  editor.click("Add a size")
  type_row(editor, 3, "8", 90, 70, 98)
  save(editor)
}

test "a new first row holds only the gown whose size it changes" with scenarios, test_tabs {
  play(() => {
    room = open_workroom()
    _ = room.confirmed_bride("Ann")
    (bo, id) = room.bride("Bo")
    room.measure(id, body(83, 63, 91))
    bo.send(Server.fittings.confirm(seen(bo, id)))
    expect offer(bo, id) == "6 for 1912.50"
    wait(10s)

    (since, editor) = (checkpoint(), open_editor(room))
    editor.click("Add a size")
    type_row(editor, 1, "4", 82, 62, 90)
    type_row(editor, 2, "6", 86, 66, 94)
    type_row(editor, 3, "8", 90, 70, 98)
    type_row(editor, 4, "10", 94, 74, 102)
    save(editor)

    bench = room.cutter.send(Server.cutting.bench())
    expect bench.to_cut.map(it => it.bride) == ["Ann"]
    expect bench.on_hold.map(it => it.bride) == ["Bo"] and offer(bo, id) == "4 for 1837.50"
    expect mail_to("Ann", since).is_empty() and mail_to("Bo", since).size == 1
  })
}

test "a screen from before a size was typed in again can mark the gown cut"
    with scenarios, test_tabs {
  play(() => {
    room = open_workroom()
    (ann, id) = room.confirmed_bride("Ann")
    tab = room.cutter.open_tab("/orders/{id}")
    type_size_8_in_again(room)
    tab.click("Mark as cut")
    tab.click("It's cut")
    expect terms(ann, id).status is :cut and offer(ann, id) == "8 for 1837.50"
  })
}

test "a screen from before a size was typed in again can confirm the gown"
    with scenarios, test_tabs {
  play(() => {
    room = open_workroom()
    (di, id) = room.bride("Di")
    room.measure(id, body(90, 70, 98))
    (tab, old_screen) = (di.open_tab("/orders/{id}"), seen(di, id))
    type_size_8_in_again(room)
    if each(true, false) {
      tab.click("Confirm measurements and price")
    } else {
      di.send(Server.fittings.confirm(old_screen))  // This screen never heard of the edit.
    }

    expect terms(di, id).status is :confirmed and offer(di, id) == "8 for 1800.00"
  })
}

test "renaming her size puts a gown on hold" with scenarios, test_tabs {
  play(() => {
    room = open_workroom()
    (ann, id) = room.confirmed_bride("Ann")
    editor = open_editor(room)
    editor.type("Row 2, size", "US 8")
    save(editor)
    expect terms(ann, id).status is :to_reconfirm and offer(ann, id) == "US 8 for 1837.50"
  })
}

test "a custom pattern stays confirmed until a size will do" with scenarios {
  play(() => {
    room = open_workroom()
    (ann, id) = room.bride("Ann")
    room.measure(id, body(86, 66, 104))
    ann.send(Server.fittings.confirm(seen(ann, id)))
    room.edit_style(design => { _ = design.chart.sizes.remove(1) })
    expect terms(ann, id).status is :confirmed and offer(ann, id) == "custom for 2250.00"
    room.edit_style(design => { design.chart.sizes[0].fits.hips = 104 })
    expect terms(ann, id).status is :to_reconfirm and offer(ann, id) == "6 for 1800.00"
  })
}

// ## What she's asked to confirm again

test "an order on hold shows the alteration that has changed" with scenarios, test_tabs {
  play(() => {
    room = open_workroom()
    (ann, id) = room.confirmed_bride("Ann")
    room.edit_style(design => { design.chart.sizes[1].fits.waist = 66 })
    expect room.cutter.send(Server.cutting.mark_cut(seen(ann, id))) fails e
      and e.message.contains("hasn't confirmed it again")
    for person in [copy ann, copy room.cutter, copy room.fitter] {
      expect person.open_tab("/orders/{id}").texts(css(".terms p, .terms li")) == [
        "Confirmed before: Size 8 for bust 91.0, waist 68.0, hips 98.0 cm, at $1,837.50",
        "Now: Size 8 for bust 91.0, waist 68.0, hips 98.0 cm, at $1,837.50",
        "Waist: was “Take in 2.0 cm”, now “Let out 2.0 cm”",
      ]
    }
  })
}

test "an order says so if measuring again changed nothing" with scenarios, test_tabs {
  play(() => {
    room = open_workroom()
    (ann, id) = room.confirmed_bride("Ann")
    room.measure(id, body(91, 68, 98))
    expect terms(ann, id).status is :to_reconfirm
    expect ann.open_tab("/orders/{id}").texts(css(".terms p, .terms li"))[2..]
      == ["You were measured again, and your measurements, size and price are the same as before."]
    expect room.cutter.open_tab("/orders/{id}").texts(css(".terms p, .terms li"))[2..]
      == ["She was measured again, and her measurements, size and price are the same as before."]
  })
}
