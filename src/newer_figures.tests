// A bride who is measured for another gown while a round waits.
import calls { Seen }
import test_tabs { BrowserTab, css }
import server/scenarios { TestClient }
import ../share/chart { Measurements }
import ./main { play }
import ./order { Status }
import ./samples { aria, body }
import ./try_ons
import ./workroom {
  ann_in_cut_aria, cancel, cells, confirm, seen, terms, total, type_figures, work, Workroom,
}

// Ann's cut Aria has been tried on at 84, 63 and 92, and she has ordered Wren.
data TwoGowns { room: Workroom, ann: TestClient, aria: Text, wren: Text }

fn two_gowns() -> TwoGowns {
  (room, ann, id) = ann_in_cut_aria()
  wren = room.order_wren(ann)
  room.try_on(id, body(84, 63, 92))
  TwoGowns { room, ann, aria: id, wren }
}

fn warnings(tab: BrowserTab) -> List<Text> { tab.texts(css("#next-step .alert")) }

const for_ann = "You've been measured again since this try-on. It was at bust 84.0, waist 63.0, hips 92.0 cm, but your latest measurements are bust 89.0, waist 67.0, hips 96.0 cm."
const for_staff = "She has been measured again since this try-on. It was at bust 84.0, waist 63.0, hips 92.0 cm, but her latest measurements are bust 89.0, waist 67.0, hips 96.0 cm."

test "she approves a round only once she's been warned, and the cutter is warned too"
    with scenarios, test_tabs {
  play(() => {
    TwoGowns { room, ann, aria: id, wren } = two_gowns()
    tab = ann.open_tab("/orders/{id}")

    // Her screen either misses the fitting, or changes as she reads it.
    if each(true, false) { tab.set_network(:offline) }
    room.measure(wren, body(89, 67, 96))
    test_tabs.wait(5s)
    tab.set_network(:ok)
    tab.click("Approve the work and charge")
    expect terms(ann, id).status is :to_approve and tab.has_text(css("body"), "has changed since")
    expect warnings(tab) == [for_ann]
    expect warnings(room.fitter.open_tab("/orders/{id}")) == [for_staff]

    tab.click("Approve the work and charge")
    expect tab.texts(css("#price .total dd")) == ["$1,987.50"] and warnings(tab) == [for_ann]
    expect work(ann, id) == "-5.0 -4.0 -4.0 hem 0.0 | 0.0 0.0 0.0 | 162.50"

    bench = room.cutter.open_tab("/cutting")
    expect cells(bench, "#to-alter") == [
      "Ann Measured again since the try-on | Sep 4, 2027 in 26 weeks | Aria Sheath · Bateau · Ivory | Take in 5.0 cm Tried on at 84.0, now 89.0 cm | Take in 4.0 cm Tried on at 63.0, now 67.0 cm | Take in 4.0 cm Tried on at 92.0, now 96.0 cm | No change",
    ]
    bench.click(css("#to-alter a"))
    bench.click("Mark the round done")
    expect bench.has_text(css("dialog"), for_staff)
    bench.click("It's done")
    expect terms(ann, id).status is :tried_on and warnings(bench) == []
  })
}

test "a fitting that finds the try-on's figures warns nobody" with scenarios, test_tabs {
  play(() => {
    TwoGowns { room, ann, aria: id, wren } = two_gowns()
    tab = ann.open_tab("/orders/{id}")
    room.measure(wren, body(84, 63, 92))
    test_tabs.wait(5s)
    tab.click("Approve the work and charge")
    expect terms(ann, id).status is :to_alter and warnings(tab) == []

    bench = room.cutter.open_tab("/cutting")
    expect bench.count(css("#to-alter .warning")) == 0
    bench.click(css("#to-alter a"))
    bench.click("Mark the round done")
    expect not bench.has_text(css("dialog"), "measured again")
  })
}

test "she can decline from a screen that she opened before the warning" with scenarios, test_tabs {
  play(() => {
    TwoGowns { room, ann, aria: id, wren } = two_gowns()
    tab = ann.open_tab("/orders/{id}")
    room.measure(wren, body(89, 67, 96))
    test_tabs.wait(5s)
    tab.click("Decline")
    expect terms(ann, id).try_on?.outcome == :declined and warnings(tab) == []
  })
}

test "the try-on's form has her latest figures, and a new try-on ends the warning"
    with scenarios, test_tabs {
  play(() => {
    TwoGowns { room, ann, aria: id, wren } = two_gowns()
    room.measure(wren, body(89, 67, 96))
    tab = room.fitter.open_tab("/orders/{id}/try-on")
    expect tab.texts(css("form small"))[..3].map(hint => Text(hint.cut('.').1 else ""))
      == [" Last time it was 89.0 cm.", " Last time it was 67.0 cm.", " Last time it was 96.0 cm."]
    type_figures(tab, "89", "67", "96")
    tab.click("Save the try-on")
    expect tab.is_visible("Tried on, and being finished") and warnings(tab) == []
    expect warnings(ann.open_tab("/orders/{id}")) == []
    expect total(ann, id) == 1825
  })
}

test "a screen that warned of other figures than her latest can't approve" with scenarios {
  play(() => {
    TwoGowns { room, ann, aria: id, wren } = two_gowns()
    room.measure(wren, body(89, 67, 96))
    room.measure(wren, body(89, 67, 96.1))
    for shown in [none, some(body(89, 67, 96)), some(body(84, 63, 92))] {
      expect ann.send(Server.try_ons.approve(seen(ann, id), warning: Seen.of(shown))) fails e
        and e.message.contains("changed since you saw it")
    }

    ann.send(Server.try_ons.approve(seen(ann, id), warning: Seen.of(some(body(89, 67, 96.1)))))
    expect total(ann, id) == 1987.50
  })
}

test "a new try-on that also ends the warning stops just one press" with scenarios, test_tabs {
  play(() => {
    TwoGowns { room, ann, aria: id, wren } = two_gowns()
    room.measure(wren, body(89, 67, 96))
    tab = ann.open_tab("/orders/{id}")
    room.try_on(id, body(89, 66, 96))
    test_tabs.wait(5s)
    for status in [Status.to_approve, :to_alter] {
      tab.click("Approve the work and charge")
      expect terms(ann, id).status == status
    }
  })
}

// Each calls for work on her Aria, and the second differs from the first by a millimeter.
table Figure | figures: Measurements | words: Str {
  slimmer    | body(84, 63, 92)      | "bust 84.0, waist 63.0, hips 92.0 cm"
  near       | body(84, 63, 92.1)    | "bust 84.0, waist 63.0, hips 92.1 cm"
  fuller     | body(90, 70, 98)      | "bust 90.0, waist 70.0, hips 98.0 cm"
}

// Where her figures are taken. Bo's are nothing to do with her.
type Occasion = this_gown | uncut_gown | canceled_gown | cut_gown | for_bo
type Visits = List<(Occasion, Figure)> where it.size <= 4

fn TwoGowns.visit(self, occasion: Occasion, figure: Figure, cut: Str, bos: Str) {
  match occasion {
    :this_gown => @room.try_on(@aria, figure.figures)
    :uncut_gown => @room.measure(@wren, figure.figures)
    :canceled_gown => {
      id = @room.order(@ann)
      @room.measure(id, figure.figures)
      cancel(@ann, id)
    }
    :cut_gown => @room.try_on(cut, figure.figures)
    :for_bo => @room.measure(bos, figure.figures)
  }
}

test "a waiting round warns just when her latest figures differ, wherever they were taken" (
  visits: Visits,
) with scenarios, test_tabs {
  set_time_limit(3m)
  play(() => {
    gowns = two_gowns()
    TwoGowns { room, ann, aria: id, .. } = gowns
    (cut, bos) = (room.another_gown(ann, "Bianca"), room.bride("Bo").1)
    room.measure(cut, Figure.slimmer.figures)
    confirm(ann, cut)
    room.mark_cut(cut)

    tab = ann.open_tab("/orders/{id}")
    var tried_at = Figure.slimmer, latest = Figure.slimmer
    for (occasion, figure) in visits {
      gowns.visit(occasion, figure, cut, bos)
      if occasion is :this_gown { tried_at = figure }
      if occasion is not :for_bo { latest = figure }
      tab.reload()
      expect warnings(tab).size == if latest == tried_at { 0 } else { 1 }
      expect warnings(tab)
        .all(it => it.contains(tried_at.words) and it.ends_with("{latest.words}."))
    }

    tab.click("Approve the work and charge")
    expect terms(ann, id).status is :to_alter
    bench = room.cutter.open_tab("/cutting")
    expect bench.has_text(css("#to-alter"), "Measured again") == (latest != tried_at)
  })
}
