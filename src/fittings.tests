import server/scenarios
import ./main { play }
import ./samples { body }
import ./workroom { offer, open_workroom, seen, terms }

test "measuring gives the bride a size and a price, or a custom pattern" with scenarios {
  play(() => {
    room = open_workroom()
    (ann, id) = room.bride("Ann")
    expect offer(ann, id) == "nothing"
    room.measure(id, body(91, 68, 98.5))
    expect offer(ann, id) == "8 for 1843.75" and terms(ann, id).status is :to_confirm
    room.measure(id, body(86, 66, 104))
    expect offer(ann, id) == "custom for 2250.00"
  })
}

test "neither the bride nor a cutter can enter measurements" with scenarios {
  play(() => {
    room = open_workroom()
    (ann, id) = room.bride("Ann")
    for person in [copy ann, copy room.cutter] {
      expect person.send(Server.fittings.measure(seen(ann, id), body(90, 70, 98))) fails e
        and e.message == "Only a fitter can enter measurements."
    }
  })
}

test "measurements from an old screen don't replace newer ones" with scenarios {
  play(() => {
    room = open_workroom()
    (ann, id) = room.bride("Ann")
    old_screen = seen(room.fitter, id)
    room.measure(id, body(90, 70, 98))
    expect room.fitter.send(Server.fittings.measure(old_screen, body(94, 74, 102))) fails e
      and e.message.contains("changed since you saw it")
    expect offer(ann, id) == "8 for 1800.00"
  })
}

test "a suggestion follows the style's limits when the cutter tightens them" with scenarios {
  play(() => {
    room = open_workroom()
    (ann, id) = room.bride("Ann")
    room.measure(id, body(91, 70, 98))
    expect offer(ann, id) == "8 for 1812.50"
    room.edit_style(design => { design.chart.allowances.bust.let_out = 0.5 })
    expect offer(ann, id) == "10 for 1937.50"
    room.edit_style(design => { design.chart.allowances.hips.take_in = 3 })
    expect offer(ann, id) == "custom for 2250.00"
  })
}
