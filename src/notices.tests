import server/scenarios { checkpoint, Checkpoint, wait }
import ./account { email_of }
import ./cutting
import ./fittings
import ./main { play }
import ./samples { body }
import ./workroom { open_workroom, seen }

pub fn mail_to(name: Str, since: Checkpoint) -> List<Text> {
  wait(10s)
  since.outgoing_calls("MAIL {email_of(name)}").map(sent => copy sent.body)
}

test "a bride is mailed a link, and no figures, when she's measured" with scenarios {
  play(() => {
    room = open_workroom()
    ((_, id), since) = (room.bride("Ann"), checkpoint())
    room.measure(id, body(91, 68, 98))
    expect mail_to("Ann", since).map(text => text.lines().join("|")) == [
      "Your measurements and price are ready. We won't cut your gown until you confirm them.||https://app.example/orders/{id}",
    ]
  })
}

test "a new chart is told only to the brides whose gowns it puts on hold" with scenarios {
  play(() => {
    room = open_workroom()
    _ = room.confirmed_bride("Ann")
    (bo, unchanged) = room.bride("Bo")
    room.measure(unchanged, body(90, 70, 98))
    bo.send(Server.fittings.confirm(seen(bo, unchanged)))
    (cy, cut) = room.confirmed_bride("Cy")
    room.cutter.send(Server.cutting.mark_cut(seen(cy, cut)))
    wait(10s)

    since = checkpoint()
    room.edit_style(design => { design.chart.allowances.bust.let_out = 0.5 })
    room.edit_style(design => { design.description = "Satin." })
    expect mail_to("Ann", since) is [text] and text.starts_with("We've revised the sizes")
    expect mail_to("Bo", since).is_empty() and mail_to("Cy", since).is_empty()

    room.cutter.send(Server.cutting.mark_ready(seen(cy, cut)))
    expect mail_to("Cy", since) is [text] and text.starts_with("Your gown is finished.")
  })
}
