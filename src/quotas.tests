// Anyone can join as a bride, so what one account can save has to have an end.
import calls { Edit }
import server/scenarios { TestClient }
import ./fittings
import ./main { play }
import ./orders
import ./samples { body }
import ./workroom {
  approve, cancel, confirm, decline, entries, open_workroom, seen, terms, Workroom,
}

fn put_off_by_a_day(person: TestClient, id: Str) {
  was = person.send(Server.orders.one(id)).summary.wedding
  _ = person.send(
    Server.orders.move_date(id, Edit.of(was, was.plus_days(1) else panic("it's near")))
  )
}

test "a bride who has 50 canceled orders can't place another" with scenarios {
  play(() => {
    room = open_workroom()
    (ann, first) = room.bride("Ann")
    kept = room.another_gown(ann, "Bianca")
    cancel(ann, first)
    for _ in 1..50 { ann.send(Server.orders.cancel(seen(ann, room.order(ann)))) }

    expect room.order(ann) fails e and e.message.contains("50 canceled orders")

    room.measure(kept, body(90, 70, 98))
    confirm(ann, kept)
    _ = room.bride("Bo")
  })
}

test "once a history has 100 entries, its bride needs staff to add many more" with scenarios {
  play(() => {
    room = open_workroom()
    (ann, id) = room.confirmed_bride("Ann")
    for _ in 3..100 { put_off_by_a_day(ann, id) }

    expect put_off_by_a_day(ann, id) fails e and e.message.contains("ask the workroom")
    put_off_by_a_day(room.fitter, id)

    // She can always stop a cut, and her gown can still be made.
    ann.send(Server.fittings.question(seen(ann, id), "Wait!"))
    expect confirm(ann, id) fails e and e.message.contains("wait for a fitter")
    room.measure(id, body(90, 70, 98))
    confirm(ann, id)
    expect terms(ann, id).status is :confirmed
  })
}

// All that a bride can do with no help from staff.
type Act = place | cancel | move_date | question | confirm | approve | decline

// She goes on with her newest order.
fn attempt(room: Workroom, bride: TestClient, edit id: Text, act: Act) {
  match act {
    :place => id = room.order(bride)
    :cancel => cancel(bride, id)
    :move_date => put_off_by_a_day(bride, id)
    :question => bride.send(Server.fittings.question(seen(bride, id), "Wait!"))
    :confirm => confirm(bride, id)
    :approve => approve(bride, id)
    :decline => decline(bride, id)
  }
}

fn entry_count(bride: TestClient) -> Int {
  bride.send(Server.orders.list()).sum(order => Int(entries(bride, order.id).size))
}

test "whichever two steps a bride repeats, what she has saved stops growing" with scenarios {
  set_time_limit(3m)
  first = each(Act.all)
  second = each(Act.all[Int(first)..])
  play(() => {
    room = open_workroom()
    (ann, confirmed) = room.confirmed_bride("Ann")
    if second is :approve | :decline {
      room.mark_cut(confirmed)
      room.try_on(confirmed, body(91, 68, 98), hem: 1)
    }

    var id = copy confirmed, sizes = List<Int>()
    for rounds in [100, 3] {
      for _ in 0..rounds {
        for act in [first, second] {
          attempt(room, ann, edit id, act) catch refusal { expect refusal.kind is :invalid }
        }
      }

      sizes.push(entry_count(ann))
    }

    expect sizes[0] == sizes[1]
  })
}
