// What each size on the chart would need, which shows why one was chosen, or none.
import fields
import extra/data_table
import ../../share/chart { Chart, GownSize, Measurements, Point }
import ../../share/sizing
import ../../share/sizing { Fit }
import ./tables { in_one_page }
import ./wording

data Row { size: Text, total: Text, verdict: Text, is_chosen: Bool }
Row is fields.Fields

pub view SizeComparison(chart: Chart, body: Measurements, fit: Fit) {
  live rows = chart.sizes.map(row => row.size()).map(size => Row {
    size: size.name,
    total: wording.cm(sizing.total_alteration(size, body)),
    verdict: verdict(chart, size, body),
    is_chosen: fit == :standard(size),
  })

  live columns = [
    data_table.column("size", "Size", sortable: false),
    data_table.column("total", "Alteration", sortable: false, numeric: true),
    data_table.column("verdict", "Can it be altered to fit?", sortable: false, cell_class: "wrap"),
  ]
  live table = data_table.table(@rows, row => row.size, @columns, in_one_page(@rows.size))

  <details>
    <summary>"Compare every size"</summary>
    <data_table.Table table={@table} label="Every size" cards={false} id="comparison">
      view cell(row, field) {
        if field == "verdict" and row.is_chosen {
          <span class="badge primary">"Yes, with the least work"</span>
        } else {
          "{@table.cell_text(row, field)}"
        }
      }
    </data_table.Table>
  </details>
}

fn verdict(chart: Chart, size: GownSize, body: Measurements) -> Text {
  if sizing.can_alter(chart, size, body) { return "Yes" }
  worst = Point.all.max_by(point => sizing.excess(chart, size, body, point)) else :bust
  direction = if sizing.alteration(size, body, worst) > 0 { "tight" } else { "loose" }
  "No, still {wording.cm(sizing.excess(chart, size, body, worst))} too {direction} at the {worst.name}"
}
