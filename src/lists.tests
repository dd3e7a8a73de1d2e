// What the staff's lists show, with an order at every step. A scene starts on 2027-03-01.
import calls { Seen }
import test_tabs { css }
import server/scenarios
import ../share/style { Design }
import ./account { joined }
import ./fittings
import ./main { play }
import ./orders
import ./samples { aurelia, body, day }
import ./styles
import ./workroom { cancel, cells, confirm, open_workroom, seen, Workroom }

// The weddings are in neither the order of the names nor the order that they were placed.
fn busy_workroom() -> Workroom {
  room = open_workroom()
  _ = room.confirmed_bride("Ann", wedding: "2027-09-04")
  _ = room.bride("Bo", wedding: "2027-08-14")

  (cy, custom) = room.bride("Cy", wedding: "2027-03-27")
  room.measure(custom, body(86, 66, 104))
  confirm(cy, custom)

  room.measure(room.confirmed_bride("Di", wedding: "2027-06-05").1, body(94, 74, 102))
  room.measure(room.bride("Eve", wedding: "2027-05-01").1, body(90, 70, 98))

  (flo, questioned) = room.confirmed_bride("Flo", wedding: "2027-04-17")
  flo.send(Server.fittings.question(seen(flo, questioned), "My waist is smaller now."))

  (gia, cut) = room.confirmed_bride("Gia", wedding: "2027-03-13")
  room.mark_cut(cut)

  (hal, canceled) = room.confirmed_bride("Hal", wedding: "2027-03-06")
  cancel(hal, canceled)
  room
}

test "the cutter sees just the confirmed gowns, in wedding date order" with scenarios, test_tabs {
  play(() => {
    tab = busy_workroom().cutter.open_tab("/")
    work = "91.0 cm Let out 1.0 cm | 68.0 cm Take in 2.0 cm | 98.0 cm No change"
    gown = "Aurelia A-line · Sweetheart · Ivory"
    expect tab.is_visible("2 confirmed gowns, soonest wedding first.")
    expect cells(tab, "#to-cut") == [
      "Cy | Mar 27, 2027 in 26 days | {gown} | Custom pattern | 86.0 cm | 66.0 cm | 104.0 cm",
      "Ann | Sep 4, 2027 in 26 weeks | {gown} | Size 8 | {work}",
    ]
    expect cells(tab, "#on-hold")
      == ["Di | Jun 5, 2027 in 13 weeks | {gown} | To be confirmed again"]
    expect cells(tab, "#sewing")
      == ["Gia | Mar 13, 2027 in 12 days | {gown} | Cut, waiting for a fitter | Size 8 | {work}"]
  })
}

test "the fitter sees who is to be measured, and who has yet to confirm" with scenarios, test_tabs {
  play(() => {
    tab = busy_workroom().fitter.open_tab("/")
    expect cells(tab, "#to-measure") == [
      "Flo flo@example.com | Apr 17, 2027 in 6 weeks | Aurelia | To be checked",
      "Bo bo@example.com | Aug 14, 2027 in 23 weeks | Aurelia | To be measured",
    ]
    expect tab.texts(css("#to-confirm a")) == ["Eve", "Di"]
    expect tab.texts(css("#to-confirm .email")) == ["eve@example.com", "di@example.com"]
  })
}

test "the order book has every order with its price, and can be searched"
    with scenarios, test_tabs {
  play(() => {
    tab = busy_workroom().fitter.open_tab("/orders")
    expect tab.texts(css("#orders a")) == ["Gia", "Cy", "Flo", "Eve", "Di", "Bo", "Ann", "Hal"]
    expect tab.texts(css("#orders td:last-child"))
      == ["$1,837.50", "$2,250.00", "$1,837.50", "$1,800.00", "$1,800.00", "", "$1,837.50", ""]
    tab.type(css("input[type=search]"), "custom")
    expect tab.texts(css("#orders a")) == ["Cy"]
  })
}

test "an empty list says so, and a bride gets neither" with scenarios, test_tabs {
  play(() => {
    (room, ann) = (open_workroom(), joined("Ann"))
    expect room.cutter.open_tab("/").is_visible("Gowns appear here once their brides confirm.")
    expect room.fitter.open_tab("/").is_visible("Everyone has been measured.")
    expect ann.open_tab("/cutting").is_visible("Only a cutter can do that.")
    expect ann.open_tab("/fittings").is_visible("Only a fitter can do that.")
  })
}

test "a gown whose date has passed is flagged, and can still be cut" with scenarios, test_tabs {
  play(() => {
    room = open_workroom()
    _ = room.confirmed_bride("Ann", wedding: "2027-03-01")
    _ = room.confirmed_bride("Bo", wedding: "2027-03-02")
    scenarios.wait(24h)
    tab = room.cutter.open_tab("/")
    expect tab.texts(css(".wedding .danger")) == ["date has passed", "today"]
    tab.click("Ann")
    tab.click("Mark as cut")
    tab.click("It's cut")
    expect tab.is_visible("Cut, and being sewn")
  })
}

test "a wedding is urgent from 28 days before it" with scenarios, test_tabs {
  play(() => {
    room = open_workroom()
    _ = room.bride("Ann", wedding: "2027-03-29")
    _ = room.bride("Bo", wedding: "2027-03-30")
    tab = room.fitter.open_tab("/fittings")
    expect tab.texts(css("#to-measure .wedding small")) == ["in 28 days", "in 4 weeks"]
    expect tab.texts(css("#to-measure .wedding .danger")) == ["in 28 days"]
  })
}

test "a long queue is shown in full" with scenarios, test_tabs {
  set_time_limit(2m)
  play(() => {
    (room, ann) = (open_workroom(), joined("Ann"))
    for number in 0..110 {
      style_id = room.cutter.send(Server.styles.add(Design { ..aurelia(), name: "No. {number}" }))
      id = ann.send(
        Server.orders.place(style_id, Seen.of(aurelia().listing()), day("2027-09-04"), "")
      )
      room.measure(id, body(90, 70, 98))
      confirm(ann, id)
    }

    expect room.cutter.open_tab("/").texts(css("#to-cut .style"))
      == List.filled_by(110, number => "No. {number}")
  })
}
