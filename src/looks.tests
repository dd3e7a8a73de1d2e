// An order keeps the silhouette, neckline and shade that its bride was shown.
import calls { Seen }
import test_tabs { becomes_true, BrowserTab, css }
import server/scenarios { checkpoint, TestClient }
import ./account { joined }
import ./main { play }
import ./orders
import ./samples { aria, day }
import ./workroom { ann_in_aria, mail_to, Workroom }

fn open_order_form(room: Workroom, bride: TestClient) -> BrowserTab {
  tab = bride.open_tab("/styles/{room.style_id}")
  tab.type("Wedding date", "2027-09-04")
  tab
}

// The words and the sketch on an order's screen.
fn expect_look(tab: BrowserTab, look: Str) {
  expect tab.texts(css(".masthead hgroup p"))[0] == look
  expect tab.attribute(css(".sketch svg"), "aria-label") == look
}

test "a new look is for new orders only" with scenarios, test_tabs {
  play(() => {
    (room, ann, id) = ann_in_aria()
    (since, editor) = (checkpoint(), room.cutter.open_tab("/styles/{room.style_id}/edit"))
    expect editor.has_text(css("form"), "is for new orders only. It puts no gown on hold and sends")
    editor.type("Silhouette", "mermaid")
    editor.type("Shade", "blush")
    editor.click("Save")
    for person in [copy ann, copy room.cutter] {
      expect_look(person.open_tab("/orders/{id}"), "Sheath · Bateau · Ivory")
    }

    expect room.brides_to_cut() == ["Ann"]
    expect mail_to("Ann", since).is_empty()

    bos_tab = open_order_form(room, joined("Bo"))
    bos_tab.click("Order Aria")
    expect_look(bos_tab, "Mermaid · Bateau · Blush")

    room.mark_cut(id)
    room.edit_style(design => { design.look.shade = :champagne })
    expect_look(ann.open_tab("/orders/{id}"), "Sheath · Bateau · Ivory")
    expect ann.open_tab("/orders").attribute(css(".sketch svg"), "aria-label")
      == "Sheath · Bateau · Ivory"
    bos_tab.reload()
    expect_look(bos_tab, "Mermaid · Bateau · Blush")
  })
}

test "the cutter's lists show each gown's own look" with scenarios, test_tabs {
  play(() => {
    (room, _, id) = ann_in_aria()
    room.edit_style(design => { design.look.shade = :blush })
    _ = room.confirmed_bride("Bo")
    tab = room.cutter.open_tab("/cutting")
    expect tab.texts(css("#to-cut .gown small"))
      == ["Sheath · Bateau · Ivory", "Sheath · Bateau · Blush"]

    room.mark_cut(id)
    room.edit_style(design => {
      design.look.shade = :white
      design.chart.sizes[1].fits.bust = 93
    })

    tab.reload()
    expect tab.texts(css("#sewing .gown small")) == ["Sheath · Bateau · Ivory"]
    expect tab.texts(css("#on-hold .gown small")) == ["Sheath · Bateau · Blush"]
  })
}

test "Order is stopped once if the look changes while the form is open" with scenarios, test_tabs {
  play(() => {
    (room, bo) = (ann_in_aria().0, joined("Bo"))
    tab = open_order_form(room, bo)
    room.edit_style(design => { design.look.neckline = :v_neck })
    expect becomes_true(10s, () => tab.is_visible("Sheath · V-neck · Ivory"))
    tab.click("Order Aria")
    expect bo.send(Server.orders.list()).is_empty()
    expect tab.has_text(css("form"), "has changed since")
    tab.click("Order Aria")
    expect_look(tab, "Sheath · V-neck · Ivory")
  })
}

test "an order for a look that's no longer listed is refused" with scenarios {
  play(() => {
    (room, bo) = (ann_in_aria().0, joined("Bo"))
    var listed = aria()
    match each(0..3) {
      0 => listed.look.silhouette = :mermaid
      1 => listed.look.neckline = :v_neck
      else => listed.look.shade = :blush
    }

    room.edit_style(design => { design.look = listed.look })
    wedding = day("2027-09-04")
    expect bo.send(
      Server.orders.place(room.style_id, Seen.of(aria().listing()), wedding, "")
    ) fails e and e.message.contains("changed since you saw it")
    expect bo.send(Server.orders.list()).is_empty()

    id = bo.send(Server.orders.place(room.style_id, Seen.of(listed.listing()), wedding, ""))
    expect bo.send(Server.orders.one(id)).summary.look == listed.look
  })
}

test "a new name shows on an order, which keeps its look" with scenarios {
  play(() => {
    (room, ann, id) = ann_in_aria()
    room.edit_style(design => { (design.name, design.look.shade) = ("Arietta", :blush) })
    shown = ann.send(Server.orders.one(id)).summary
    expect shown.style == "Arietta" and shown.look == aria().look
  })
}
