// Every screen on which figures are typed or brides are told apart, laid out in Chromium with the
// widest that it takes.
import test_tabs { BrowserTab, css, open_blank_tab }
import server/scenarios { anonymous, checkpoint, TestClient }
import ../share/chart { Allowance, Allowances, ChartSize, Point }
import ../share/pricing { Prices }
import ../share/style { Design, Look }
import ./account { email_of, joined_as, mailed_code, signed_in }
import ./main { play }
import ./people
import ./reset
import ./samples { aria, body }
import ./workroom { approve, confirm, open_workroom, two_approved_rounds }

// Fields and buttons are larger on a touch screen.
fn open(person: TestClient, address: Str, is_touched: Bool) -> BrowserTab {
  person.open_tab(address).close()  // This gives their browser its cookies.
  tab = open_blank_tab(browser: person.name)
  if is_touched { tab.add_touch_screen() }
  tab.visit(address)
  tab
}

// The widths of window, from `narrowest` to 1920, at which one of `parts` is cut off or the page
// scrolls sideways. A layout is tightest just where it gains a column, so the steps of 2rem land on
// the style sheets' breakpoints. The phone's layout ends at 768.
fn cut_off_at(tab: BrowserTab, parts: Str, narrowest: Int = 390) -> List<Int> {
  expect tab.count(css(parts)) > 0
  widths = List.filled_by(48, i => 416 + 32 * i) + [390, 769, 820]
  widths.filter(width => width >= narrowest).filter(width => {
    tab.resize(width, 900)
    tab.overflows_horizontally(css("html, {parts}"))
  })
}

test "the style editor shows every figure and size in full, at any width"
    with scenarios, test_tabs {
  set_time_limit(3m)
  play(() => {
    room = open_workroom()
    room.edit_style(design => {
      most = Allowance { take_in: 30, let_out: 30 }
      design.prices = Prices {
        gown: 1_000_000,
        per_cm_altered: 1_000_000,
        custom_pattern: 1_000_000,
      }

      design.chart.allowances = Allowances { bust: most, waist: most, hips: most }
      design.chart.sizes = [
        ChartSize { id: 1, name: "Petite 10", fits: body(250, 250, 250) },
        ChartSize { id: 2, name: "Women's 24 W", fits: body(200, 200, 200) },
      ]
    })

    address: Text = each("/styles/{room.style_id}/edit", "/new-style")
    tab = open(room.cutter, address, each(false, true))
    tab.type("Row 1, size", "Petite 10")
    tab.type("Row 1, bust", "250.0")
    tab.type("Bust, take in", "30.0")
    expect cut_off_at(tab, "input[inputmode=decimal]") == []
    expect cut_off_at(tab, "input", narrowest: 820) == []
  })
}

test "the fitter's form shows every figure in full, at any width" with scenarios, test_tabs {
  set_time_limit(3m)
  play(() => {
    room = open_workroom()
    tab = open(room.fitter, "/orders/{room.bride("Ann").1}/measure", each(false, true))
    for point in Point.all { tab.type(point.label, "250.0") }
    expect cut_off_at(tab, "input") == []
  })
}

test "a fitter can tell apart two brides who have one name" with scenarios, test_tabs {
  set_time_limit(3m)
  play(() => {
    room = open_workroom(design: aria())
    (first, second) = (joined_as("Bo Lee", "bo.lee"), joined_as("Bo Lee", "bo.lee2"))
    (ids, addresses) =
      ([room.order(first), room.order(second)], ["bo.lee@example.com", "bo.lee2@example.com"])
    tab = room.fitter.open_tab("/fittings")
    tab.resize(390, 800)
    for i, address in addresses {
      tab.visit("/fittings")
      expect tab.is_visible(address) and not tab.overflows_horizontally(css("html, td, .email"))
      tab.click(css("tr:has(.email) a[href='/orders/{ids[i]}']"))
      tab.click("Enter measurements")
      expect tab.texts(css("hgroup > *")) == ["Measure Bo Lee", address, "For Aria"]
      expect tab.is_visible(address) and not tab.overflows_horizontally(css("html, .email"))
    }

    tab.visit("/fittings")
    expect tab.texts(css("#to-measure td:first-child")) == addresses.map(it => "Bo Lee {it}")

    for path in ["/fittings", "/orders", "/orders/{ids[1]}", "/orders/{ids[1]}/measure"] {
      expect not first.open_tab(path).received_text().contains("bo.lee2")
    }
  })
}

test "a fitter reads a long name and address in full, at any width" with scenarios, test_tabs {
  set_time_limit(3m)
  play(() => {
    room = open_workroom()
    (name, mailbox) = ("Wilhelmina".repeat(10), "w".repeat(64))
    bride = joined_as(name, mailbox)
    id = room.order(bride)
    room.measure(room.another_gown(bride, "W".repeat(40)), body(90, 70, 98))
    (address, places) = each(("/fittings", 2), ("/orders/{id}/measure", 1))
    tab = open(room.fitter, address, each(false, true))
    expect tab.texts(css(".email")) == List.filled(places, email_of(mailbox))

    // The second list may scroll for that style's name, but neither does for a bride's.
    expect cut_off_at(tab, "#to-measure > *, td:has(.email), .who, .email") == []
  })
}

test "the header fits the window, whoever is signed in" with scenarios, test_tabs {
  set_time_limit(3m)
  play(() => {
    // An admin has the most links, and this is the longest name.
    since = checkpoint()
    signed_in("admin").send(Server.people.invite("Wilhelmina".repeat(10), email_of("Mina"), :admin))
    anonymous().send(Server.reset.set_password(mailed_code("Mina", since), "a-password"))
    tab = open(signed_in("Mina"), "/new-style", each(false, true))
    expect cut_off_at(tab, ".shell > header, .shell nav") == []
  })
}

test "the screens about try-ons can be read in full, at any width" with scenarios, test_tabs {
  set_time_limit(5m)
  play(() => {
    // One gown waits for a fitter, one for its bride and one for the cutter, with the widest of
    // everything. The last try-on replaces the figures of the cutter's round.
    var design = Design { ..aria(), name: "W".repeat(40) }
    design.look = Look { silhouette: :ball_gown, neckline: :off_shoulder, shade: :champagne }
    design.prices.per_cm_altered = 1_000_000
    most = Allowance { take_in: 30, let_out: 30 }
    design.chart.allowances = Allowances { bust: most, waist: most, hips: most }
    room = open_workroom(design: design)
    bride = joined_as("Wilhelmina".repeat(10), "w".repeat(64))
    ids = List.filled_by(3, _ => {
      id = room.order(bride)
      room.measure(id, body(102, 82, 110))
      confirm(bride, id)
      room.mark_cut(id)
      id
    })

    for id in ids[1..] {
      room.try_on(id, body(250, 250, 250), hem: 30)
      approve(bride, id)
    }

    room.mark_done(ids[1])
    room.try_on(ids[1], body(40, 40, 40), hem: 30)

    (person, address, parts) = each(
      (copy room.cutter, Text("/cutting"), "#to-alter > *, #to-alter td, #sewing td, .gown"),
      (copy room.fitter, Text("/fittings"), "#to-try-on > *, #to-approve > *, td, .email"),
      (copy room.fitter, "/orders/{ids[1]}/try-on", "input, .email, #work, .point"),
      (copy bride, "/orders/{ids[2]}", ".card, .alert"),
      (copy bride, "/orders/{ids[1]}", ".card, .point, #price dt, #price dd"),
    )
    tab = open(person, address, each(false, true))
    if address.ends_with("try-on") {
      for point in Point.all { tab.type(point.label, "250.0") }
    }

    expect cut_off_at(tab, parts) == []
  })
}

test "whom a cut gown is waiting for can be read, at any width" with scenarios, test_tabs {
  set_time_limit(3m)
  play(() => {
    (room, bo, id) = two_approved_rounds()
    room.mark_done(id)
    (person, address, parts) = each(
      (copy room.cutter, Text("/cutting"), "#to-alter > *, #sewing > *, td"),
      (copy room.cutter, Text("/orders"), "td"),
      (copy bo, Text("/orders"), ".gown"),
      (copy bo, "/orders/{id}", ".masthead, hgroup"),
    )
    expect cut_off_at(open(person, address, true), parts) == []
  })
}
