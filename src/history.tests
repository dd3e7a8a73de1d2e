import test_tabs { css }
import server/scenarios
import ./fittings
import ./main { play }
import ./samples { body }
import ./workroom { confirm, move_date, open_workroom, seen }

test "a bride reads what has happened to her order, and to no other" with scenarios, test_tabs {
  play(() => {
    room = open_workroom()
    ((ann, id), (bo, _)) = (room.confirmed_bride("Ann"), room.confirmed_bride("Bo"))
    ann.send(Server.fittings.question(seen(ann, id), "My waist."))
    room.fitter.send(Server.fittings.measure(seen(ann, id), body(90, 70, 98), note: "In a corset."))
    confirm(ann, id)
    room.mark_cut(id)
    move_date(room.fitter, id, "2027-09-04", "2027-10-02")

    tab = ann.open_tab("/orders/{id}")
    expect tab.texts(css("#history p")) == [
      "Wedding moved to Oct 2, 2027",
      "Cut",
      "Confirmed: Size 8 for bust 90.0, waist 70.0, hips 98.0 cm, at $1,800.00",
      "Measured at bust 90.0, waist 70.0, hips 98.0 cm",
      "Asked for a check",
      "Confirmed: Size 8 for bust 91.0, waist 68.0, hips 98.0 cm, at $1,837.50",
      "Measured at bust 91.0, waist 68.0, hips 98.0 cm",
      "Ordered",
    ]
    expect tab.texts(css("#history blockquote")) == ["In a corset.", "My waist."]
    expect tab.texts(css("#history small")).map(line => Text(line.cut(' ').0))
      == ["Fay", "Cora", "Ann", "Fay", "Ann", "Ann", "Fay", "Ann"]
    expect bo.send(Server.history.of_order(id)) fails e and e.kind is :not_found
  })
}
