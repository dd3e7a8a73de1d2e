// A bride may have several gowns on order, but she has one body.
import server/scenarios
import ./cutting
import ./fittings
import ./main { play }
import ./samples { body }
import ./workroom { offer, open_workroom, seen }

test "a gown isn't cut to figures that a fitting for her other gown has replaced" with scenarios {
  play(() => {
    room = open_workroom()
    (ann, first) = room.confirmed_bride("Ann")
    second = room.another_gown(ann, "Bianca")
    room.measure(second, body(94, 74, 102))
    ann.send(Server.fittings.confirm(seen(ann, second)))
    expect room.cutter.send(Server.cutting.mark_cut(seen(ann, first))) fails e
      and e.message.contains("hasn't confirmed it again")

    ann.send(Server.fittings.confirm(seen(ann, first)))
    room.cutter.send(Server.cutting.mark_cut(seen(ann, first)))
    expect offer(ann, first) == "10 for 1800.00"
  })
}
