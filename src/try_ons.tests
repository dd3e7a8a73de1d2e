// Try-ons and their rounds of work, on the server.
import server/scenarios { checkpoint, kill, start, TestClient, wait }
import ./account { joined, signed_in }
import ./cutting
import ./fittings
import ./main { play }
import ./orders
import ./orders { Details }
import ./samples { aria, body }
import ./workroom {
  ann_in_aria, ann_in_cut_aria, confirm, entries, flat_mail_to, mail_to, offer, open_workroom, seen,
  terms, total, work,
}

test "a try-on moves a gown between the fitters' lists, and mails its bride a link" with scenarios {
  play(() => {
    ((room, ann, id), since) = (ann_in_cut_aria(), checkpoint())
    expect room.fitter.send(Server.fittings.diary()).to_try_on.map(it => it.bride) == ["Ann"]
    room.try_on(id, body(88, 65, 96.5), hem: 4)
    expect work(ann, id) == "-1.0 -2.0 0.5 hem 4.0 | 0.0 0.0 0.0 | 93.75"
    diary = room.fitter.send(Server.fittings.diary())
    expect diary.to_try_on.is_empty() and diary.to_approve.map(it => it.bride) == ["Ann"]
    expect flat_mail_to("Ann", since) == [
      "Your try-on calls for more work. We won't do it, or charge for it, unless you approve.||https://app.example/orders/{id}",
    ]
    expect room.mark_ready(id) fails e and e.message.contains("hasn't answered her try-on")
  })
}

test "a try-on that calls for no work replaces an unanswered one, with no email" with scenarios {
  play(() => {
    (room, ann, id) = ann_in_cut_aria()
    room.try_on(id, body(89, 66, 96))
    wait(10s)
    since = checkpoint()
    room.try_on(id, body(89, 67, 96))
    expect terms(ann, id).status is :tried_on and mail_to("Ann", since).is_empty()
    room.mark_ready(id)
  })
}

test "a cut gown keeps its size, limits and rate, whatever is edited later" with scenarios {
  play(() => {
    (room, ann, id) = ann_in_cut_aria()
    room.edit_style(design => {
      _ = design.chart.sizes.remove(0)
      edit limits = design.chart.allowances
      (limits.bust.let_out, limits.waist.let_out, limits.hips.let_out) = (6, 6, 6)
      design.prices.per_cm_altered = 20
    })

    room.try_on(id, body(92, 67, 96))
    expect work(ann, id) == "1.0 0.0 0.0 hem 0.0 | 2.0 0.0 0.0 | 12.50"
  })
}

test "its limits are those at the cut, and not those from when she ordered" with scenarios {
  play(() => {
    (room, ann, id) = ann_in_aria()
    room.edit_style(design => { design.chart.allowances.bust.let_out = 3 })
    room.mark_cut(id)
    kill()
    start([])
    room.try_on(id, body(92, 67, 96))
    expect work(ann, id) == "2.0 0.0 0.0 hem 0.0 | 1.0 0.0 0.0 | 25.00"
  })
}

test "a round is charged at her own rate, rounded down" with scenarios {
  play(() => {
    var design = aria()
    design.prices.per_cm_altered = 13.33
    room = open_workroom(design: design)
    (ann, id) = room.confirmed_bride("Ann")
    room.mark_cut(id)
    room.try_on(id, body(91, 68, 98), hem: 0.5)
    expect work(ann, id) == "0.0 0.0 0.0 hem 0.5 | 0.0 0.0 0.0 | 6.66"
  })
}

test "a try-on is refused for a gown that's uncut, ready or canceled" with scenarios {
  play(() => {
    (room, ann, id) = ann_in_aria()
    reason = each("hasn't been cut yet", "is finished", "has been canceled")
    if reason == "has been canceled" { ann.send(Server.orders.cancel(seen(ann, id))) }
    if reason == "is finished" {
      room.mark_cut(id)
      room.mark_ready(id)
    }

    before = (terms(ann, id), entries(ann, id))
    expect room.try_on(id, body(89, 66, 96)) fails e and e.message.contains(reason)
    expect (terms(ann, id), entries(ann, id)) == before
  })
}

test "only a fitter or an admin records one, and not from an old screen" with scenarios {
  play(() => {
    (room, ann, id) = ann_in_cut_aria()
    recording = Server.try_ons.record(seen(ann, id), Figures { body: body(89, 66, 96) })
    for person in [copy ann, copy room.cutter] {
      expect person.send(recording) fails e and e.message == "Only a fitter can record a try-on."
    }

    expect work(ann, id) == "nothing" and entries(ann, id).size == 4
    signed_in("admin").send(recording)
    expect room.fitter.send(recording) fails e and e.message.contains("changed since you saw it")
    expect entries(ann, id).size == 5
  })
}

test "a figure that's out of range is refused, and each end of the range is taken" with scenarios {
  play(() => {
    (room, ann, id) = ann_in_cut_aria()
    (bust, hem, is_valid) = each(
      ("39.9", "0", false),
      ("250.1", "0", false),
      ("89", "30.1", false),
      ("89", "-0.1", false),
      ("40", "30", true),
      ("250", "0", true),
    )
    figures = Figures { body: body(111.1, 67, 96), hem: 22.2 }
    var call = room.fitter.new_call(Server.try_ons.record(seen(ann, id), figures))
    call.body = call.body.replace("111.1", bust).replace("22.2", hem)
    expect call.send().status() == if is_valid { 200 } else { 400 }
    expect entries(ann, id).size == if is_valid { 5 } else { 4 }
  })
}

test "a round is approved and then done, and only then is the gown ready" with scenarios {
  play(() => {
    (room, ann, id) = ann_in_cut_aria()
    room.try_on(id, body(88, 65, 96.5), hem: 4)
    expect room.mark_done(id) fails e and e.message.contains("No approved round")
    expect total(ann, id) == 1825 and room.cutter.send(Server.cutting.bench()).to_alter.is_empty()

    ann.send(Server.try_ons.approve(seen(ann, id)))
    expect total(ann, id) == 1918.75
    expect room.cutter.send(Server.cutting.bench()).to_alter.map(it => it.bride) == ["Ann"]
    unfinished = "The cutter hasn't finished the last round of work yet."
    expect room.mark_ready(id) fails e and e.message == unfinished
    expect room.try_on(id, body(88, 65, 96)) fails e and e.message == unfinished
    for person in [copy ann, copy room.fitter] {
      expect person.send(Server.cutting.mark_done(seen(ann, id))) fails e and e.kind is :forbidden
    }

    room.mark_done(id)
    expect room.mark_done(id) fails e and e.message.contains("No approved round")
    room.mark_ready(id)
    expect offer(ann, id) == "8 for 1825.00" and total(ann, id) == 1918.75
    expect terms(ann, id).quote?.fitting.body == body(89, 67, 96)
    expect entries(ann, id).map(it => it.by)[..5] == ["Cora", "Cora", "Ann", "Fay", "Cora"]
    expect entries(ann, id).map(it => it.what)
      is [:ready, :altered(_), :approved(_), :tried_on(_), :cut, ..]
  })
}

test "each round starts from the last, and stops at the size's limits" with scenarios {
  play(() => {
    (room, ann, id) = ann_in_cut_aria()
    room.try_on(id, body(88, 65, 96.5), hem: 4)
    ann.send(Server.try_ons.approve(seen(ann, id)))
    room.mark_done(id)

    room.try_on(id, body(91.5, 62, 96.5))
    expect work(ann, id) == "2.0 -2.0 0.0 hem 0.0 | 1.5 -1.0 0.0 | 50.00"
    ann.send(Server.try_ons.approve(seen(ann, id)))
    expect total(ann, id) == 1968.75
    room.mark_done(id)
    wait(10s)

    since = checkpoint()
    room.try_on(id, body(91.5, 62, 96.5))
    expect work(ann, id) == "0.0 0.0 0.0 hem 0.0 | 1.5 -1.0 0.0 | 0.00"
    expect mail_to("Ann", since) is [text] and text.contains("There's nothing to approve or pay.")
    expect ann.send(Server.try_ons.approve(seen(ann, id))) fails e
      and e.message.contains("No try-on")
    room.mark_ready(id)
  })
}

test "each round can take 30 cm off the hem, with no limit on the sum" with scenarios {
  play(() => {
    (room, ann, id) = ann_in_cut_aria()
    for _ in 0..2 {
      room.try_on(id, body(89, 67, 96), hem: 30)
      ann.send(Server.try_ons.approve(seen(ann, id)))
      room.mark_done(id)
    }

    expect total(ann, id) == 2575
  })
}

test "only she answers, once, and only the try-on that she was shown" with scenarios {
  play(() => {
    ((room, ann, id), bo) = (ann_in_cut_aria(), joined("Bo"))
    room.try_on(id, body(89, 66, 96))
    first = seen(ann, id)
    room.try_on(id, body(89, each(65, 66), 96))
    second = seen(ann, id)
    missing = Seen.of(Terms { ..second.value, id: "0" })
    for answer in [Answer.approve, :decline] {
      expect answer.send(ann, first) fails e and e.message.contains("changed since you saw it")
      expect answer.send(signed_in("admin"), second) fails e and e.kind is :forbidden
      for shown in [copy second, copy missing] {
        expect answer.send(bo, shown) fails e
          and e.kind is :not_found
          and e.message == "There's no such order."
      }
    }

    ann.send(Server.try_ons.decline(second))
    expect ann.send(Server.try_ons.approve(second)) fails e and e.message.contains("No try-on")
    expect total(ann, id) == 1825
    room.try_on(id, body(89, 64, 96))
    expect work(ann, id) == "0.0 -3.0 0.0 hem 0.0 | 0.0 0.0 0.0 | 37.50"

    ann.send(Server.try_ons.approve(seen(ann, id)))
    expect ann.send(Server.try_ons.decline(seen(ann, id))) fails e
      and e.message.contains("No try-on")
  })
}

type Answer = approve | decline

fn Answer.send(self, person: TestClient, shown: Seen<Terms>) {
  match self {
    :approve => person.send(Server.try_ons.approve(shown))
    :decline => person.send(Server.try_ons.decline(shown))
  }
}

test "her other gown stays on hold if she declines, and its fitting leaves this one alone"
    with scenarios {
  play(() => {
    (room, ann, id) = ann_in_cut_aria()
    wren = room.order_wren(ann)
    room.measure(wren, body(89, 67, 96))
    confirm(ann, wren)

    room.try_on(id, body(89, 66, 96))
    expect terms(ann, wren).status is :to_reconfirm and offer(ann, wren) == "8 for 1837.50"
    ann.send(Server.try_ons.decline(seen(ann, id)))
    expect terms(ann, wren).status is :to_reconfirm and offer(ann, wren) == "8 for 1837.50"

    before = (ann.send(Server.orders.one(id)), entries(ann, id))
    room.measure(wren, body(90, 66, 96))
    expect ann.send(Server.orders.one(id))
      == Details { ..before.0, latest_figures: body(90, 66, 96) }
    expect entries(ann, id) == before.1
  })
}
