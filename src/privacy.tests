// The proofs stop at what an export returns. These play a scene on the whole server twice, changing
// only Ann's secret, and fail if any route then sends Bo or a visitor something different.
import server/scenarios { anonymous, TestClient }
import server/two_worlds
import ../share/rounds { Figures }
import ./account { joined }
import ./gown { Terms }
import ./main { play }
import ./samples { aurelia, body, day }
import ./try_ons
import ./workroom { cancel, open_workroom, seen, Workroom }

// The test can't make up these calls by itself. Bo guesses that order `id` is just like her own.
fn try_other_calls(room: Workroom, bo: TestClient, id: Str) {
  guess = Seen.of(Terms { ..bo.send(Server.orders.list())[0].terms, id })
  for outsider in [copy bo, anonymous()] {
    _ = outsider.post_call(Server.styles.update(room.style_id, Edit.of(aurelia(), aurelia())))
    _ = outsider.post_call(Server.try_ons.record(guess, Figures { body: body(90, 70, 98) }))
    _ = outsider.post_call(Server.try_ons.approve(guess))
    _ = outsider.post_call(Server.try_ons.decline(guess))
    _ = outsider.post_call(Server.orders.restore(guess))
  }
}

test "no bride can tell what another's measurements are" with scenarios {
  set_time_limit(5m)
  two_worlds.run(play, worlds => {
    room = open_workroom()
    ((ann, id), (bo, bos_id)) = (room.bride("Ann"), room.bride("Bo"))
    room.measure(bos_id, body(90, 70, 98))
    shown = seen(room.fitter, id)
    _ = worlds.secretly_either(
      owner: ann,
      outsiders: [copy bo, anonymous()],
      () => room.fitter.post_call(Server.fittings.measure(shown, body(91, 68, 98.5))),
      () => room.fitter.post_call(Server.fittings.measure(shown, body(120, 99, 130))),
    )
    try_other_calls(room, bo, id)
  })
}

type Later = on_hold | confirmed | chart_edited | cut | canceled | restored

// In one world Ann is measured again at just what she and Bo have both confirmed. In the other
// she's a millimeter larger, or needs another size or a custom pattern.
test "nor can she from a later fitting, or from what becomes of the gown" with scenarios {
  set_time_limit(5m)
  (later, other_figures) = each(
    (Later.on_hold, body(91.1, 68, 98)),
    (Later.confirmed, body(120, 99, 130)),
    (Later.chart_edited, body(94, 74, 102)),
    (Later.cut, body(86, 66, 94)),
    (Later.canceled, body(86, 66, 104)),
    (Later.restored, body(92, 72, 100)),
  )
  two_worlds.run(play, worlds => {
    room = open_workroom()
    ((ann, id), (bo, _)) = (room.confirmed_bride("Ann"), room.confirmed_bride("Bo"))
    shown = seen(room.fitter, id)
    _ = worlds.secretly_either(
      owner: ann,
      outsiders: [copy bo, anonymous()],
      () => room.fitter.post_call(Server.fittings.measure(shown, body(91, 68, 98))),
      () => room.fitter.post_call(Server.fittings.measure(shown, other_figures, note: "Unlaced.")),
    )

    if later is not :on_hold { ann.send(Server.fittings.confirm(seen(ann, id))) }
    match later {
      :on_hold | :confirmed => {}
      // This puts her gown on hold only if it's a size 10.
      :chart_edited => room.edit_style(design => { design.chart.sizes[2].fits.bust = 95 })
      :cut => room.mark_cut(id)
      :canceled => cancel(ann, id)
      :restored => {
        cancel(ann, id)
        room.fitter.send(Server.orders.restore(seen(ann, id)))
      }
    }

    // Knowing her earlier terms is no help either.
    _ = bo.post_call(Server.fittings.confirm(shown))
    _ = bo.post_call(Server.orders.cancel(shown))
    try_other_calls(room, bo, id)
  })
}

// In one world Ann's try-on calls for no work, and in the other it calls for some.
test "nor can she see or answer another's try-on" with scenarios {
  set_time_limit(5m)
  two_worlds.run(play, worlds => {
    room = open_workroom()
    ((ann, id), (bo, bos_id)) = (room.confirmed_bride("Ann"), room.confirmed_bride("Bo"))
    for cut in [copy id, copy bos_id] { room.mark_cut(cut) }

    room.try_on(bos_id, body(91, 67, 98))
    shown = seen(room.fitter, id)
    (same, slimmer) = (Figures { body: body(91, 68, 98) }, Figures { body: body(91, 67, 98) })
    _ = worlds.secretly_either(
      owner: ann,
      outsiders: [copy bo, anonymous()],
      () => room.fitter.post_call(Server.try_ons.record(shown, same)),
      () => room.fitter.post_call(Server.try_ons.record(shown, slimmer, note: "Pinned.")),
    )

    _ = bo.post_call(Server.fittings.question(shown, "Why?"))
    _ = bo.post_call(Server.orders.cancel(shown))
    try_other_calls(room, bo, id)
  })
}

test "nor can she tell that another has questioned her measurements" with scenarios {
  set_time_limit(5m)
  two_worlds.run(play, worlds => {
    room = open_workroom()
    ((ann, id), (bo, _)) = (room.confirmed_bride("Ann"), room.confirmed_bride("Bo"))
    shown = seen(ann, id)
    _ = worlds.secretly(
      owner: ann,
      outsiders: [copy bo, anonymous()],
      () => ann.post_call(Server.fittings.question(shown, "My waist is 66 now.")),
    )
    try_other_calls(room, bo, id)
  })
}

// The compiler doesn't notice an export that only counts orders, but this does.
test "nor that another has ordered at all" with scenarios {
  set_time_limit(5m)
  two_worlds.run(play, worlds => {
    room = open_workroom()
    (ann, (bo, _)) = (joined("Ann"), room.confirmed_bride("Bo"))
    placing =
      Server.orders.place(room.style_id, Seen.of(aurelia().listing()), day("2027-05-29"), "")
    _ = worlds.secretly(owner: ann, outsiders: [copy bo, anonymous()], () => ann.post_call(placing))
    try_other_calls(room, bo, "1")
  })
}
