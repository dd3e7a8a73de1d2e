// What the cutter and the bride are told of a gown that won't fit.
import test_tabs { css }
import server/scenarios { checkpoint, TestClient, wait }
import ../share/chart { Girth }
import ../share/rounds { Hem }
import ./main { play }
import ./orders
import ./samples { aria, body }
import ./workroom {
  ann_in_cut_aria, approve, confirm, decline, mail_to, offer, open_workroom, terms, work, Workroom,
}

// It's a size 10 that's let out as far as it goes.
fn eve_in_cut_aria() -> (Workroom, TestClient, Text) {
  room = open_workroom(design: aria())
  (eve, id) = room.bride("Eve")
  room.measure(id, body(94, 74, 102))
  confirm(eve, id)
  room.mark_cut(id)
  expect offer(eve, id) == "10 for 1875.00"
  wait(10s)
  (room, eve, id)
}

// The bust, waist and hips of each gown in "Cut, and being sewn".
fn being_sewn(room: Workroom) -> List<Text> {
  room.cutter.open_tab("/cutting").texts(css("#sewing .work"))
}

// Returns what the cutter was told before she said that it's ready.
fn mark_ready_on_screen(room: Workroom, id: Str) -> Text {
  tab = room.cutter.open_tab("/orders/{id}")
  tab.click("Mark as ready")
  detail = tab.texts(css("dialog p")).join(" ")
  tab.click("It's ready")
  expect terms(room.cutter, id).status is :ready
  detail
}

test "the cutter is told that a gown stays too tight, and can still mark it ready"
    with scenarios, test_tabs {
  play(() => {
    (room, _, id) = eve_in_cut_aria()
    room.try_on(id, body(100, 86, 108))
    expect being_sewn(room) == [
      "94.0 cm Let out 2.0 cm Stays 6.0 cm too tight",
      "74.0 cm Let out 2.0 cm Stays 12.0 cm too tight",
      "102.0 cm Let out 2.0 cm Stays 6.0 cm too tight",
    ]
    expect mark_ready_on_screen(room, id)
      == "Bust: stays 6.0 cm too tight · Waist: stays 12.0 cm too tight · Hips: stays 6.0 cm too tight. Size 10, which now fits bust 94.0 cm (let out 2.0 cm), waist 74.0 cm (let out 2.0 cm), hips 102.0 cm (let out 2.0 cm)."
  })
}

test "a bride who is beyond a limit gets one email, with or without work" with scenarios {
  play(() => {
    ((room, eve, id), since) = (eve_in_cut_aria(), checkpoint())
    has_hem = each(false, true)
    room.try_on(id, body(100, 86, 108), hem: if has_hem { 2 } else { 0 })
    [text] = mail_to("Eve", since) else panic("she gets one email")
    expect text.contains("can't be altered far enough to fit you")
    expect text.contains("unless you approve") == has_hem
    expect text.trim().strip_suffix("https://app.example/orders/{id}") is some(rest)
      and not rest.bytes.any(c => c.is_digit())

    order = eve.send(Server.orders.one(id))
    expect order.actions.has(:answer_try_on) == has_hem and order.summary.total == 1875
    expect work(eve, id).ends_with(if has_hem { "| 25.00" } else { "| 0.00" })
  })
}

test "a gown is listed with what its finished round left it fitting" with scenarios, test_tabs {
  play(() => {
    (room, ann, id) = ann_in_cut_aria()
    room.try_on(id, body(84, 63, 92))
    approve(ann, id)
    expect being_sewn(room)
      == ["89.0 cm Let out 1.0 cm", "67.0 cm Take in 1.0 cm", "96.0 cm No change"]

    room.mark_done(id)
    expect being_sewn(room)
      == ["84.0 cm Take in 4.0 cm", "63.0 cm Take in 5.0 cm", "92.0 cm Take in 4.0 cm"]
    expect mark_ready_on_screen(room, id)
      == "Size 8, which now fits bust 84.0 cm (take in 4.0 cm), waist 63.0 cm (take in 5.0 cm), hips 92.0 cm (take in 4.0 cm)."
  })
}

test "work that she declined counts as not done" with scenarios, test_tabs {
  play(() => {
    (room, ann, id) = ann_in_cut_aria()
    room.try_on(id, body(84, 63, 92))
    decline(ann, id)
    expect being_sewn(room) == [
      "89.0 cm Let out 1.0 cm Stays 5.0 cm too loose",
      "67.0 cm Take in 1.0 cm Stays 4.0 cm too loose",
      "96.0 cm No change Stays 4.0 cm too loose",
    ]
    expect mark_ready_on_screen(room, id).starts_with(
      "Bust: stays 5.0 cm too loose · Waist: stays 4.0 cm too loose · Hips: stays 4.0 cm too loose. "
    )
  })
}

test "declining adds the work to what stays too tight, but a declined hem brings no warning"
    with scenarios, test_tabs {
  play(() => {
    (room, ann, id) = ann_in_cut_aria()
    (bust, hem, while_waiting, once_declined) = each(
      (Girth(95), Hem(0), " Stays 5.0 cm too tight", " Stays 6.0 cm too tight"),
      (Girth(89), Hem(4), "", ""),
    )
    room.try_on(id, body(bust, 67, 96), hem: hem)
    others: List<Text> = ["67.0 cm Take in 1.0 cm", "96.0 cm No change"]
    expect being_sewn(room) == ["89.0 cm Let out 1.0 cm{while_waiting}"] + others
    decline(ann, id)
    expect being_sewn(room) == ["89.0 cm Let out 1.0 cm{once_declined}"] + others
  })
}

test "a gown that fits brings no email and no warning" with scenarios, test_tabs {
  play(() => {
    ((room, _, id), since) = (ann_in_cut_aria(), checkpoint())
    room.try_on(id, body(89, 67, 96))
    expect mail_to("Ann", since).is_empty()
    expect being_sewn(room)
      == ["89.0 cm Let out 1.0 cm", "67.0 cm Take in 1.0 cm", "96.0 cm No change"]
    expect not mark_ready_on_screen(room, id).contains("stays")
  })
}

test "a custom pattern is listed with what it fits, and no size to alter from"
    with scenarios, test_tabs {
  play(() => {
    room = open_workroom(design: aria())
    (bo, id) = room.bride("Bo")
    room.measure(id, body(100, 70, 110))
    confirm(bo, id)
    room.mark_cut(id)
    room.try_on(id, body(103, 66, 110))
    expect being_sewn(room) == ["100.0 cm Stays 1.0 cm too tight", "70.0 cm", "110.0 cm"]

    approve(bo, id)
    room.mark_done(id)
    expect being_sewn(room) == ["102.0 cm Stays 1.0 cm too tight", "66.0 cm", "110.0 cm"]
    expect mark_ready_on_screen(room, id)
      == "Bust: stays 1.0 cm too tight. Custom pattern, which now fits bust 102.0 cm, waist 66.0 cm, hips 110.0 cm."
  })
}
