// What the scenes share.
import test_tabs { BrowserTab, css }

// Returns each row of a table, with its cells joined by bars.
pub fn cells(tab: BrowserTab, table: Str) -> List<Text> {
  width = tab.count(css("{table} thead th"))
  tab.texts(css("{table} tbody td")).chunks(width).map(row => row.join(" | "))
}
