// test/upgrade_figures.py starts the built server on what an early release really saved.
import server/saved_state
import ./history { Event, Measuring }
import ./order { Order, Stage }
import ./quotes
import ./quotes { Fitting }
import ./samples { aria, body, day }
import ./state { Style }

type Bride = ann | bo
type Figure = slimmer | fuller
data OldGown { bride: Bride, stage: Stage, figure: Figure?, is_confirmed: Bool, visit: u8 }
type OldGowns = List<OldGown> where it.size <= 8

table Figure.figures(self) -> Measurements {
  :slimmer => body(89, 67, 96)
  :fuller  => body(92, 72, 100)
}

// Each gown has the figures of its own fitting. Those were in the order of `visit`.
fn saved_by_an_early_release(gowns: [OldGown]) -> State {
  var db = State {}
  db.styles.put("s", Style(aria()))
  for i, gown in gowns {
    var order = Order {
      email: "",
      style_id: "s",
      prices: aria().prices,
      wedding: day("2027-09-04"),
      wishes: "",
      stage: gown.stage,
    }

    if gown.figure?.figures() is some(body) {
      fitting = Fitting { number: 1, body }
      order.fitting = fitting
      if gown.is_confirmed {
        order.answer = :confirmed(quotes.quote(aria().chart, order.prices, fitting))
      }

      event = Event {
        at: Moment.epoch(),
        by_id: "fay",
        what: :measured(Measuring { body, note: "" }),
      }

      db.history.put(("{i}", "-{gown.visit.zero_pad(3)}{i}"), Private(gown.bride.name, event))
    }

    db.orders.put("{i}", Private(gown.bride.name, order))
  }

  db
}

test "just the uncut gowns with older figures get her latest, once" (gowns: OldGowns) {
  before = saved_by_an_early_release(gowns)
  var db = copy before
  for id in outdated_ids(db) {
    var tx = saved_state.fake_tx("", Moment.epoch())
    earlier = copy db
    save(edit db, edit tx, id)
    saved_state.run_rules(earlier, db, edit tx)
    expect tx.broken_rule is none
  }

  for i, gown in gowns {
    hers = gowns.filter(it => it.bride == gown.bride and it.figure is not none)
    latest = hers.sorted_by(it => it.visit).last()?.figure
    added = db.history.count_under("{i}") - before.history.count_under("{i}")
    if gown.stage is :uncut and gown.figure is not none and gown.figure != latest {
      order = inside(db.orders.get("{i}") else panic("it's still there"))
      expect order.fitting?.body == latest?.figures() and added == 1
      expect order.status(aria().chart)
        == if gown.is_confirmed { :to_reconfirm } else { :to_confirm }
    } else {
      expect db.orders.get("{i}") == before.orders.get("{i}") and added == 0
    }
  }

  expect outdated_ids(db).is_empty()
}
