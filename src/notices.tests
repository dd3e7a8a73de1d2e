import server/scenarios { checkpoint, kill, set_peer, start, wait }
import ./account { signed_in }
import ./main { play }
import ./people
import ./people { id_of }
import ./samples { aria, body }
import ./workroom {
  ann_in_aria, cancel, confirm, flat_mail_to, mail_to, move_date, open_workroom, restore,
}

test "a bride is mailed a link, and no figures, when she's measured" with scenarios {
  play(() => {
    room = open_workroom()
    ((_, id), since) = (room.bride("Ann"), checkpoint())
    room.measure(id, body(91, 68, 98))
    expect flat_mail_to("Ann", since) == [
      "Your measurements and price are ready. We won't cut your gown until you confirm them.||https://app.example/orders/{id}",
    ]
  })
}

test "a new chart is told only to the brides whose gowns it puts on hold" with scenarios {
  play(() => {
    room = open_workroom()
    _ = room.confirmed_bride("Ann")
    (bo, unchanged) = room.bride("Bo")
    room.measure(unchanged, body(90, 70, 98))
    confirm(bo, unchanged)
    (cy, cut) = room.confirmed_bride("Cy")
    room.mark_cut(cut)
    wait(10s)

    since = checkpoint()
    room.edit_style(design => { design.chart.allowances.bust.let_out = 0.5 })
    room.edit_style(design => { design.description = "Satin." })
    expect mail_to("Ann", since) is [text] and text.starts_with("We've revised the sizes")
    expect mail_to("Bo", since).is_empty() and mail_to("Cy", since).is_empty()

    room.mark_ready(cut)
    expect mail_to("Cy", since) is [text] and text.starts_with("Your gown is finished.")
  })
}

fn with_link(id: Str, message: Str) -> Text { "{message}||https://app.example/orders/{id}" }

const moved = "We've changed the wedding date on your order. If it's wrong, you can move it there."
const canceled = "We've canceled your order, so your gown won't be made. If that's a mistake, ask us to restore it."
const restored = "We've restored your order. It carries on from where it left off."

test "a bride is told when staff move her date or cancel her order" with scenarios {
  play(() => {
    ((room, _, id), since) = (ann_in_aria(), checkpoint())
    move_date(room.fitter, id, "2027-09-04", "2028-09-04")
    expect flat_mail_to("Ann", since) == [with_link(id, moved)]

    cancel(room.cutter, id)
    restore(signed_in("admin"), id)
    cancel(room.cutter, id)
    expect flat_mail_to("Ann", since)
      == [moved, canceled, restored, canceled].map(message => with_link(id, message))
  })
}

test "a bride's own changes, a refusal and the same date send nothing" with scenarios {
  play(() => {
    ((room, ann, id), since) = (ann_in_aria(), checkpoint())
    move_date(ann, id, "2027-09-04", "2027-10-02")
    move_date(room.fitter, id, "2027-10-02", "2027-10-02")
    expect move_date(room.fitter, id, "2027-10-02", "2020-01-01") fails e and e.kind is :invalid
    cancel(ann, id)
    expect cancel(room.cutter, id) fails e and e.kind is :invalid
    expect move_date(room.fitter, id, "2027-10-02", "2027-11-06") fails e and e.kind is :invalid
    expect mail_to("Ann", since).is_empty()
  })
}

test "the last mail is about the last change, even if the relay put off an earlier one"
    with scenarios {
  play(() => {
    (room, _, id) = ann_in_aria()
    set_peer("smtp", :down)
    cancel(room.cutter, id)
    wait(each(1s, 5m))
    restore(room.fitter, id)
    wait(each(1s, 5m))
    if each(false, true) {
      kill()
      start([])
    }

    since = checkpoint()
    set_peer("smtp", :ok)
    cancel(room.cutter, id)
    wait(20m)
    expect flat_mail_to("Ann", since)
      == [canceled, restored, canceled].map(message => with_link(id, message))
  })
}

test "a mail that's given up doesn't hold up the next" with scenarios {
  play(() => {
    (room, _, id) = ann_in_aria()
    set_peer("smtp", :status(550))
    move_date(room.fitter, id, "2027-09-04", "2028-09-04")
    wait(10s)

    since = checkpoint()
    set_peer("smtp", :ok)
    cancel(room.cutter, id)
    expect flat_mail_to("Ann", since) == [with_link(id, canceled)]
  })
}

test "a disabled bride gets no mail, and isn't sent what she missed once she's enabled"
    with scenarios {
  play(() => {
    (room, admin) = (open_workroom(design: aria()), signed_in("admin"))
    (bo, id) = room.bride("Bo")
    room.measure(id, body(89, 67, 96))
    confirm(bo, id)
    wait(10s)

    (since, account_id) = (checkpoint(), id_of(admin, "Bo"))
    _ = room.fitter.send(Server.people.set_disabled(account_id, true))
    cancel(room.fitter, id)
    restore(room.fitter, id)
    room.mark_cut(id)
    wait(1m)
    expect mail_to("Bo", since).is_empty()

    _ = admin.send(Server.people.set_disabled(account_id, false))
    wait(20m)
    expect mail_to("Bo", since).is_empty()

    room.mark_ready(id)
    expect flat_mail_to("Bo", since)
      == [with_link(id, "Your gown is finished. Come in and try it on.")]
  })
}
