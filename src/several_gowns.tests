// A bride may have several gowns on order, but she has one body.
import tasks
import server/scenarios { checkpoint, wait }
import ./cutting
import ./fittings
import ./main { play }
import ./order { Status }
import ./samples { body }
import ./workroom { ann_in_aria, confirm, entries, mail_to, offer, open_workroom, seen, terms }
import ./orders
import ./orders { Details }

test "a gown isn't cut to figures that a fitting for her other gown has replaced" with scenarios {
  play(() => {
    room = open_workroom()
    (ann, first) = room.confirmed_bride("Ann")
    second = room.another_gown(ann, "Bianca")
    room.measure(second, body(94, 74, 102))
    confirm(ann, second)
    expect room.mark_cut(first) fails e and e.message.contains("hasn't confirmed it again")

    confirm(ann, first)
    room.mark_cut(first)
    expect offer(ann, first) == "10 for 1800.00"
  })
}

test "a fitting changes just her uncut gowns that have other figures" with scenarios {
  play(() => {
    room = open_workroom()
    ((ann, cut), (bo, bos)) = (room.confirmed_bride("Ann"), room.confirmed_bride("Bo"))
    room.mark_cut(cut)
    (confirmed, unanswered) = (room.another_gown(ann, "B"), room.another_gown(ann, "C"))
    (unmeasured, fitted) = (room.another_gown(ann, "D"), room.another_gown(ann, "E"))
    room.measure(confirmed, body(91, 68, 98))
    confirm(ann, confirmed)
    room.measure(unanswered, body(91, 68, 98))
    expect terms(ann, confirmed).status is :confirmed
    wait(10s)

    since = checkpoint()
    room.measure(fitted, body(91, 68, 98.1))
    expect [cut, confirmed, unanswered, unmeasured, fitted].map(
      id => "{terms(ann, id).status.name}: {offer(ann, id)}"
    )
      == [
        "cut: 8 for 1837.50",
        "to_reconfirm: 8 for 1838.75",
        "to_confirm: 8 for 1838.75",
        "to_measure: nothing",
        "to_confirm: 8 for 1838.75",
      ]
    expect terms(bo, bos).status is :confirmed
    expect mail_to("Ann", since).map(text => Text(text.trim().cut_last('/').1 else "")).sorted()
      == [copy confirmed, copy unanswered, copy fitted]
    expect entries(ann, confirmed)[0].what is :measured(taken)
      and taken.note == "Taken at a fitting for another gown."
  })
}

test "a fitting for another gown closes her request for a check, if it changes her figures"
    with scenarios {
  play(() => {
    (room, ann, id) = ann_in_aria()
    ann.send(Server.fittings.question(seen(ann, id), "Sleeves?"))
    wren = room.order_wren(ann)
    room.measure(wren, body(89, 67, 96))
    expect room.fitter.send(Server.fittings.diary()).to_measure.map(it => it.id) == [copy id]

    room.measure(wren, body(89, 67, 96.1))
    expect room.fitter.send(Server.fittings.diary()).to_measure.is_empty()
    expect terms(ann, id).status is :to_confirm and offer(ann, id) == "8 for 1826.25"
  })
}

test "a try-on reaches her gowns as a fitting does, even if it calls for no work" with scenarios {
  play(() => {
    room = open_workroom()
    ((ann, tried), (bo, bos)) = (room.confirmed_bride("Ann"), room.confirmed_bride("Bo"))
    (cut, confirmed) = (room.another_gown(ann, "B"), room.another_gown(ann, "C"))
    unmeasured = room.another_gown(ann, "D")
    room.mark_cut(tried)
    for id in [copy cut, copy confirmed] {
      room.measure(id, body(90, 70, 98))
      confirm(ann, id)
    }

    room.mark_cut(cut)
    wait(10s)

    (since, as_cut) = (checkpoint(), ann.send(Server.orders.one(cut)))
    room.try_on(tried, body(91, 68, 98))
    expect [tried, confirmed, unmeasured].map(
      id => "{terms(ann, id).status.name}: {offer(ann, id)}"
    ) == ["tried_on: 8 for 1837.50", "to_reconfirm: 8 for 1837.50", "to_measure: nothing"]
    expect ann.send(Server.orders.one(cut))
      == Details { ..as_cut, latest_figures: body(91, 68, 98) }
    expect terms(bo, bos).status is :confirmed
    expect mail_to("Ann", since) is [text] and text.trim().ends_with(confirmed)
  })
}

test "a cut that races a fitting for her other gown is saved only if it comes first"
    with scenarios {
  set_time_limit(3m)
  play(() => {
    room = open_workroom()
    (ann, first) = room.confirmed_bride("Ann")
    second = room.another_gown(ann, "Bianca")
    racing = [
      room.cutter.new_call(Server.cutting.mark_cut(seen(ann, first))),
      room.fitter.new_call(Server.fittings.measure(seen(ann, second), body(94, 74, 102))),
    ]

    saved = simulate(only: [], () => tasks.map_index(2, i => racing[i].send().status() < 300))
    expected = if saved[0] {
      (Status.cut, "8 for 1837.50")
    } else {
      (Status.to_reconfirm, "10 for 1800.00")
    }

    expect saved[1] and (terms(ann, first).status, offer(ann, first)) == expected
  })
}
