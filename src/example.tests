// The worked example in README.md, with the same presses and typing.
import test_tabs { css, open_tab }
import server/scenarios
import ./account { join_by_form, sign_in_by_form }
import ./main { play }
import ./workroom { cells, type_figures }

test "an empty workroom takes its first gown to the cutter's queue" with scenarios, test_tabs {
  play(() => {
    office = open_tab("/")
    sign_in_by_form(office, "admin", "a-password")
    office.click("Collection")
    office.click("New style")
    office.type("Name", "Aria")
    office.type("Gown", "1800")
    office.type("Each cm altered", "12.50")
    office.type("Custom pattern", "450")
    office.click("List this style")
    expect cells(office, "#size-chart").has("6 | 90.0 cm | 70.0 cm | 98.0 cm")

    ann = open_tab("/", browser: "private window")
    join_by_form(ann, "Ann")
    ann.click("See the collection")
    ann.click("Aria")
    ann.type("Wedding date", "2027-09-04")
    ann.click("Order Aria")

    office.click("Fittings")
    office.click("Ann")
    office.click("Enter measurements")
    type_figures(office, "91", "68", "98")
    expect office.is_visible("Start from size 6")
    expect office.texts(css(".change")) == ["Let out 1.0 cm", "Take in 2.0 cm", "No change"]
    expect office.texts(css("#price dd")) == ["$1,800.00", "$37.50", "$1,837.50"]
    office.click("Save for her to confirm")

    test_tabs.wait(5s)
    ann.click("Confirm measurements and price")
    office.click("Cutting")
    expect cells(office, "#to-cut") == [
      "Ann | Sep 4, 2027 in 26 weeks | Aria A-line · Sweetheart · Ivory | Size 6 | 91.0 cm Let out 1.0 cm | 68.0 cm Take in 2.0 cm | 98.0 cm No change",
    ]
  })
}
