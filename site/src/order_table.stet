// The staff's tables of orders. The cutter's are in cutting_lists.stet, which builds on these.
import fields
import time
import extra/data_table { Column, DataTable, FilterOption }
import ../../share/pricing { Money }
import ../../src/order { Status }
import ../../src/summaries { Summary }
import ./order_parts { status_label, StatusBadge, Wedding }
import ./tables { in_one_page }
import ./wording

pub data Row {
  id: Text,
  bride: Text,
  email: Text,
  style: Text,
  look: Text,
  wedding: time.Date,
  status: Status,
  size: Text,
  price: Money?,
}

pub Row is fields.Fields

fn Row.new(order: Summary) -> Row {
  Row {
    id: order.id,
    bride: order.bride,
    email: order.email,
    style: order.style,
    look: wording.look(order.look),
    wedding: order.wedding,
    status: order.terms.status,
    size: order.terms.quote.map(quote => wording.fit(quote.fit)) else "",
    price: order.total,
  }
}

// Every order, to search, sort and filter.
pub view OrderBook(orders: List<Summary>) {
  live statuses =
    Status.all.map(status => FilterOption { value: status.name, label: status_label(status) })
  live columns = [
    data_table.column("bride", "Bride"),
    data_table.column("wedding", "Wedding"),
    data_table.column("style", "Style", filter: true),
    data_table.column("size", "Start from"),
    data_table.column("status", "Status", options: @statuses),
    data_table.column("price", "Price"),
  ]
  live rows = orders.map(order => Row(order))
  live table = data_table.table(@rows, row => row.id, @columns)

  <DataTable
    table={@table}
    label="Orders"
    empty="Nobody has ordered a gown yet."
    cell={Cell}
    id="orders"
  />
}

// A list that's always in the order that the server gave, so its columns can't be sorted by. Each
// row has its bride, wedding and style, and then `more_columns`. Draw its table in a `Queue`.
pub helper queue_of(orders: List<Summary>, more_columns: List<Column>) {
  live columns = [
    data_table.column("bride", "Bride", sortable: false),
    data_table.column("wedding", "Wedding", sortable: false),
    data_table.column("style", "Style", sortable: false),
  ] + more_columns

  live rows = orders.map(order => Row(order))
  pub live table = data_table.table(@rows, row => row.id, @columns, in_one_page(@rows.size))
}

pub view Queue(children: view(), ...div) {<div class="queue" ...>children()</div>}

pub fn status_column() -> Column { data_table.column("status", "Status", sortable: false) }

// One of the fitters' lists, which has each bride's address.
pub view WaitingList(orders: List<Summary>, label: Str, empty: Str = "", ...div) {
  live queue = queue_of(orders, [status_column()])

  <Queue ...>
    <data_table.Table table={@queue.table} label={label} empty={empty}>
      view cell(row, field) {
        if field == "bride" {
          <div class="who">
            <Cell row={row} field={field}/>" "<span class="email muted">{row.email}</span>
          </div>
        } else {
          <Cell row={row} field={field}/>
        }
      }
    </data_table.Table>
  </Queue>
}

pub view Cell(row: Row, field: Text) {
  match field {
    "bride" => <a class="row-link" href="/orders/{row.id}">{row.bride}</a>
    "wedding" => <Wedding day={row.wedding} status={row.status}/>
    "style" => <span class="style">{row.style}</span>
    "size" => "{row.size}"
    "price" => "{row.price.map(total => wording.money(total)) else ""}"
    else => <StatusBadge status={row.status}/>
  }
}
