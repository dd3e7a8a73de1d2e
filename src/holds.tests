// Which edits of a chart put a gown on hold, with the cutter working in the real editor.
import test_tabs { BrowserTab, css }
import server/scenarios { checkpoint, TestClient, wait }
import ../share/chart { Cm, Measurements, SizeName }
import ./cutting
import ./fittings
import ./main { play }
import ./quotes { Quote }
import ./samples { body }
import ./workroom {
  ann_in_aria, confirm, entries, mail_to, offer, open_workroom, seen, terms, Workroom,
}

fn open_editor(room: Workroom) -> BrowserTab {
  room.cutter.open_tab("/styles/{room.style_id}/edit")
}

fn type_row(editor: BrowserTab, row: Int, name: Str, bust: Int, waist: Int, hips: Int) {
  editor.type("Row {row}, size", name)
  editor.type("Row {row}, bust", "{bust}")
  editor.type("Row {row}, waist", "{waist}")
  editor.type("Row {row}, hips", "{hips}")
}

// Any other open screen has heard of the edit by the time that this returns.
fn save(editor: BrowserTab) {
  editor.click("Save")
  expect editor.is_visible("The style has been saved.")
  wait(10s)
}

fn type_size_8_in_again(room: Workroom) {
  editor = open_editor(room)
  editor.click("Remove row 2")
  editor.click("Add a size")
  type_row(editor, 3, "8", 90, 70, 98)
  save(editor)
}

test "a new first row holds only the gown whose size it changes" with scenarios, test_tabs {
  play(() => {
    room = open_workroom()
    _ = room.confirmed_bride("Ann")
    (bo, id) = room.bride("Bo")
    room.measure(id, body(83, 63, 91))
    confirm(bo, id)
    expect offer(bo, id) == "6 for 1912.50"
    wait(10s)

    (since, editor) = (checkpoint(), open_editor(room))
    editor.click("Add a size")
    type_row(editor, 1, "4", 82, 62, 90)
    type_row(editor, 2, "6", 86, 66, 94)
    type_row(editor, 3, "8", 90, 70, 98)
    type_row(editor, 4, "10", 94, 74, 102)
    save(editor)

    bench = room.cutter.send(Server.cutting.bench())
    expect bench.to_cut.map(it => it.bride) == ["Ann"]
    expect bench.on_hold.map(it => it.bride) == ["Bo"] and offer(bo, id) == "4 for 1837.50"
    expect mail_to("Ann", since).is_empty() and mail_to("Bo", since).size == 1
  })
}

test "a screen from before a size was typed in again can mark the gown cut"
    with scenarios, test_tabs {
  play(() => {
    room = open_workroom()
    (ann, id) = room.confirmed_bride("Ann")
    tab = room.cutter.open_tab("/orders/{id}")
    type_size_8_in_again(room)
    tab.click("Mark as cut")
    tab.click("It's cut")
    expect terms(ann, id).status is :cut and offer(ann, id) == "8 for 1837.50"
  })
}

test "a screen from before a size was typed in again can confirm the gown"
    with scenarios, test_tabs {
  play(() => {
    room = open_workroom()
    (di, id) = room.bride("Di")
    room.measure(id, body(90, 70, 98))
    (tab, old_screen) = (di.open_tab("/orders/{id}"), seen(di, id))
    type_size_8_in_again(room)
    if each(true, false) {
      tab.click("Confirm measurements and price")
    } else {
      di.send(Server.fittings.confirm(old_screen))  // This screen never heard of the edit.
    }

    expect terms(di, id).status is :confirmed and offer(di, id) == "8 for 1800.00"
  })
}

test "renaming her size puts a gown on hold" with scenarios, test_tabs {
  play(() => {
    room = open_workroom()
    (ann, id) = room.confirmed_bride("Ann")
    editor = open_editor(room)
    editor.type("Row 2, size", "US 8")
    save(editor)
    expect terms(ann, id).status is :to_reconfirm and offer(ann, id) == "US 8 for 1837.50"
  })
}

test "a stray space in her size's name doesn't" with scenarios, test_tabs {
  play(() => {
    room = open_workroom()
    (ann, id) = room.confirmed_bride("Ann")
    wait(10s)
    (since, editor) = (checkpoint(), open_editor(room))
    editor.type("Row 2, size", "8 ")
    save(editor)
    expect terms(ann, id).status is :confirmed and mail_to("Ann", since).is_empty()
  })
}

// Each name, and how it reads on the page.
const spellings: List<(SizeName, Text)> = [
  ("US 8", "US 8"), (" US 8", "US 8"), ("US 8\t", "US 8"), ("US  8", "US 8"), ("US\u{a0}8", "US 8"),
  ("US8", "US8"), ("us 8", "us 8"),
]

test "a new name holds a gown just when it reads differently" with scenarios {
  ((old_name, was_read), (name, is_read)) = (each(spellings), each(spellings))
  play(() => {
    room = open_workroom()
    room.edit_style(design => { design.chart.sizes[1].name = old_name })
    (ann, id) = room.confirmed_bride("Ann")
    room.edit_style(design => { design.chart.sizes[1].name = name })
    expect (terms(ann, id).status is :confirmed) == (is_read == was_read)
  })
}

test "an edit can't give a second size a name that reads like one on the chart" with scenarios {
  play(() => {
    room = open_workroom()
    room.edit_style(design => { design.chart.sizes[1].name = "US 8" })
    expect room.edit_style(design => { design.chart.sizes[0].name = "US  8" }) fails e
      and e.message == "Two sizes' names differ only in their spaces."
  })
}

test "a custom pattern stays confirmed until a size will do" with scenarios {
  play(() => {
    room = open_workroom()
    (ann, id) = room.bride("Ann")
    room.measure(id, body(86, 66, 104))
    confirm(ann, id)
    room.edit_style(design => { _ = design.chart.sizes.remove(1) })
    expect terms(ann, id).status is :confirmed and offer(ann, id) == "custom for 2250.00"
    room.edit_style(design => { design.chart.sizes[0].fits.hips = 104 })
    expect terms(ann, id).status is :to_reconfirm and offer(ann, id) == "6 for 1800.00"
  })
}

// ## A hold waits for its bride

// Who made each edit that the order's history says put it on hold.
fn holds_in_history(ann: TestClient, id: Str) -> List<Text> {
  entries = ann.open_tab("/orders/{id}").texts(css("#history li"))
  entries.filter_map(entry => {
    rest = try entry.strip_prefix("Put on hold by a change to the size chart")
    Text(rest.words().list()[0])
  })
}

test "undoing an edit leaves a gown on hold until its bride confirms" with scenarios, test_tabs {
  play(() => {
    (room, ann, id) = ann_in_aria()
    (since, old_screen) = (checkpoint(), seen(room.cutter, id))
    room.set_waist_of_size_8(69)
    expect terms(ann, id).status is :to_reconfirm and offer(ann, id) == "8 for 1837.50"
    room.set_waist_of_size_8(68)
    expect terms(ann, id).status is :to_reconfirm and offer(ann, id) == "8 for 1825.00"
    expect room.brides_to_cut().is_empty()
    for screen in [copy old_screen, seen(room.cutter, id)] {
      expect room.cutter.send(Server.cutting.mark_cut(screen)) fails e
        and e.message.contains("hasn't confirmed it again")
    }

    for person in [copy ann, copy room.cutter] {
      tab = person.open_tab("/orders/{id}")
      expect tab.texts(css(".terms p, .terms li")) == [
        "Confirmed before: Size 8 for bust 89.0, waist 67.0, hips 96.0 cm, at $1,825.00",
        "Now: Size 8 for bust 89.0, waist 67.0, hips 96.0 cm, at $1,825.00",
        "The size chart was changed again, and nothing differs now from what was confirmed.",
      ]
    }

    expect mail_to("Ann", since).size == 1 and holds_in_history(ann, id) == ["Cora"]
    ann.open_tab("/orders/{id}").click("Confirm measurements and price")
    expect room.brides_to_cut() == ["Ann"]
    expect room.cutter.send(Server.cutting.mark_cut(old_screen)) fails e
      and e.message.contains("changed since you saw it")
    room.mark_cut(id)
  })
}

test "each hold has one email and one entry, and any other edit has none"
    with scenarios, test_tabs {
  play(() => {
    (room, ann, id) = ann_in_aria()
    since = checkpoint()
    room.set_waist_of_size_8(69)
    expect offer(ann, id) == "8 for 1837.50"
    confirm(ann, id)

    (old_terms, old_history) = (terms(ann, id), entries(ann, id))
    room.edit_style(design => { design.chart.sizes[1].fits.hips = 101 })
    expect terms(ann, id) == old_terms and entries(ann, id) == old_history
    expect mail_to("Ann", since).size == 1

    room.set_waist_of_size_8(70)
    expect terms(ann, id).status is :to_reconfirm and offer(ann, id) == "8 for 1850.00"
    expect mail_to("Ann", since).size == 2 and holds_in_history(ann, id) == ["Cora", "Cora"]
  })
}

// ## What she's asked to confirm again

test "an order on hold shows the alteration that has changed" with scenarios, test_tabs {
  play(() => {
    room = open_workroom()
    (ann, id) = room.confirmed_bride("Ann")
    room.edit_style(design => { design.chart.sizes[1].fits.waist = 66 })
    expect room.mark_cut(id) fails e and e.message.contains("hasn't confirmed it again")
    for person in [copy ann, copy room.cutter, copy room.fitter] {
      expect person.open_tab("/orders/{id}").texts(css(".terms p, .terms li")) == [
        "Confirmed before: Size 8 for bust 91.0, waist 68.0, hips 98.0 cm, at $1,837.50",
        "Now: Size 8 for bust 91.0, waist 68.0, hips 98.0 cm, at $1,837.50",
        "Waist: was “Take in 2.0 cm”, now “Let out 2.0 cm”",
      ]
    }
  })
}

test "an order says so if measuring again changed nothing" with scenarios, test_tabs {
  play(() => {
    room = open_workroom()
    (ann, id) = room.confirmed_bride("Ann")
    room.measure(id, body(91, 68, 98))
    expect terms(ann, id).status is :to_reconfirm
    for path in ["/orders", "/orders/{id}"] {
      expect not ann.open_tab(path).has_text(css("main"), "has changed")
    }

    expect ann.open_tab("/orders/{id}").texts(css(".terms p, .terms li"))[2..]
      == ["You were measured again, and your measurements, size and price are the same as before."]
    expect room.cutter.open_tab("/orders/{id}").texts(css(".terms p, .terms li"))[2..]
      == ["She was measured again, and her measurements, size and price are the same as before."]
  })
}

type Nudge = Int where -1 <= it <= 1
data Nudges { bust: Nudge, waist: Nudge, hips: Nudge }

fn nudged(start: Measurements, by: Nudges) -> Measurements {
  cm: Cm = 1
  body(start.bust + cm * by.bust, start.waist + cm * by.waist, start.hips + cm * by.hips)
}

// These keep Ann near the limits of size 8, so that she often needs another size or a custom
// pattern.
type Step = measure(Nudges) | measure_the_same | redraft(Nudges) | rename | confirm

fn take_step(room: Workroom, ann: TestClient, id: Str, step: Step) {
  match step {
    :measure(by) => room.measure(id, nudged(body(91, 68, 98), by))
    :measure_the_same => room.measure(id, quote_of(ann, id).fitting.body)
    :redraft(by) =>
      room.edit_style(design => { design.chart.sizes[1].fits = nudged(body(90, 70, 98), by) })
    :rename => room.edit_style(design => {
      design.chart.sizes[1].name = if design.chart.sizes[1].name == "8" { "US 8" } else { "8" }
    })
    :confirm => if terms(ann, id).status is :to_reconfirm { confirm(ann, id) }
  }
}

fn quote_of(ann: TestClient, id: Str) -> Quote { terms(ann, id).quote else panic("not measured") }

// What the order's own card says of the bust, waist and hips. A custom pattern has no alterations.
fn alterations(tab: BrowserTab) -> List<Text> { tab.texts(css("#fit .change")) }

test "whatever puts a gown on hold, its bride can see how it differs, or that it doesn't" (
  steps: (Step, Step, Step, Step, Step, Step),
) with scenarios, test_tabs {
  set_time_limit(3m)
  play(() => {
    room = open_workroom()
    (ann, id) = room.confirmed_bride("Ann")
    tab = ann.open_tab("/orders/{id}")
    var agreed = alterations(tab), is_measured_again = false
    for step in [steps.0, steps.1, steps.2, steps.3, steps.4, steps.5] {
      take_step(room, ann, id, step)
      if step is :measure(_) | :measure_the_same { is_measured_again = true }
      wait(10s)
      if terms(ann, id).status is :confirmed {
        (agreed, is_measured_again) = (alterations(tab), false)
        expect tab.count(css(".terms")) == 0
        continue
      }

      offered = alterations(tab)
      var changes = List<Text>()
      for i, point in ["Bust", "Waist", "Hips"] {
        if agreed.get(i) is some(was) and offered.get(i) is some(now) and was != now {
          changes.push("{point}: was “{was}”, now “{now}”")
        }
      }

      expect tab.texts(css(".terms li")) == changes
      lines = tab.texts(css(".terms p"))
      reads_the_same = lines[0].strip_prefix("Confirmed before: ") == lines[1].strip_prefix("Now: ")
      if reads_the_same and changes.is_empty() {
        expect lines[2..] is [sentence]
          and sentence.starts_with(
            if is_measured_again {
              "You were measured again"
            } else {
              "The size chart was changed again"
            }
          )
        expect not tab.has_text(css("main"), "has changed")
      } else {
        expect lines.size == 2
      }
    }
  })
}
