// The staff's tables of orders.
import fields
import time
import extra/data_table { DataTable, FilterOption }
import ../../src/order { Status }
import ../../src/orders { Summary }
import ./order_parts { status_label, StatusBadge, Wedding }

data Row { id: Text, bride: Text, style: Text, wedding: time.Date, status: Status }
Row is fields.Fields

fn Row.new(order: Summary) -> Row {
  Row {
    id: order.id,
    bride: order.bride,
    style: order.style,
    wedding: order.wedding,
    status: order.terms.status,
  }
}

// Every order, to search, sort and filter.
pub view OrderBook(orders: List<Summary>) {
  live statuses =
    Status.all.map(status => FilterOption { value: status.name, label: status_label(status) })
  live columns = [
    data_table.column("bride", "Bride"),
    data_table.column("wedding", "Wedding"),
    data_table.column("style", "Style", filter: true),
    data_table.column("status", "Status", options: @statuses),
  ]
  live rows = orders.map(order => Row(order))
  live table = data_table.table(@rows, row => row.id, @columns)

  <DataTable
    table={@table}
    label="Orders"
    empty="Nobody has ordered a gown yet."
    cell={Cell}
    id="orders"
  />
}

view Cell(row: Row, field: Text) {
  match field {
    "bride" => <a class="row-link" href="/orders/{row.id}">{row.bride}</a>
    "wedding" => <Wedding day={row.wedding} status={row.status}/>
    "style" => "{row.style}"
    else => <StatusBadge status={row.status}/>
  }
}
