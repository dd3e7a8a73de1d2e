// The staff's tables of orders.
import fields
import time
import extra/data_table { DataTable, FilterOption }
import ../../share/chart { Cm, Measurements, Point }
import ../../share/pricing { Money }
import ../../share/rounds { Round }
import ../../share/sizing
import ../../src/order { Status }
import ../../src/orders { Summary }
import ./cut_fit
import ./order_parts { status_label, StatusBadge, Wedding }
import ./tables { in_one_page }
import ./wording

data Row {
  id: Text,
  bride: Text,
  email: Text,
  style: Text,
  look: Text,
  wedding: time.Date,
  status: Status,
  size: Text,
  price: Money?,
}

Row is fields.Fields

fn Row.new(order: Summary) -> Row {
  Row {
    id: order.id,
    bride: order.bride,
    email: order.email,
    style: order.style,
    look: wording.look(order.look),
    wedding: order.wedding,
    status: order.terms.status,
    size: order.terms.quote.map(quote => wording.fit(quote.fit)) else "",
    price: order.total,
  }
}

// Every order, to search, sort and filter.
pub view OrderBook(orders: List<Summary>) {
  live statuses =
    Status.all.map(status => FilterOption { value: status.name, label: status_label(status) })
  live columns = [
    data_table.column("bride", "Bride"),
    data_table.column("wedding", "Wedding"),
    data_table.column("style", "Style", filter: true),
    data_table.column("size", "Start from"),
    data_table.column("status", "Status", options: @statuses),
    data_table.column("price", "Price"),
  ]
  live rows = orders.map(order => Row(order))
  live table = data_table.table(@rows, row => row.id, @columns)

  <DataTable
    table={@table}
    label="Orders"
    empty="Nobody has ordered a gown yet."
    cell={Cell}
    id="orders"
  />
}

// The columns of a queue can't be sorted by, so it's always in the order that the server gave.
fn queue_columns() -> List<data_table.Column> {
  [
    data_table.column("bride", "Bride", sortable: false),
    data_table.column("wedding", "Wedding", sortable: false),
    data_table.column("style", "Style", sortable: false),
  ]
}

pub view WaitingList(
  orders: List<Summary>,
  label: Str,
  empty: Str = "",
  shows_email: Bool = false,
  shows_look: Bool = false,
  ...div,
) {
  live columns = queue_columns() + [data_table.column("status", "Status", sortable: false)]
  live rows = orders.map(order => Row(order))
  live table = data_table.table(@rows, row => row.id, @columns, in_one_page(@rows.size))

  <div class="queue" ...>
    <data_table.Table table={@table} label={label} empty={empty}>
      view cell(row, field) {
        if field == "bride" and shows_email {
          <div class="who">
            <Cell row={row} field={field}/>" "<span class="email muted">{row.email}</span>
          </div>
        } else if field == "style" and shows_look {
          <StyleAndLook row={row}/>
        } else {
          <Cell row={row} field={field}/>
        }
      }
    </data_table.Table>
  </div>
}

// A queue with each gown's size, measurements and alterations.
pub view CuttingList(
  orders: List<Summary>,
  label: Str,
  empty: Str = "",
  shows_status: Bool = false,
  ...div,
) {
  live columns = queue_columns()
    + [data_table.column("status", "Status", sortable: false, hidden: not shows_status)]
    + [data_table.column("size", "Start from", sortable: false)]
    + Point.all.map(point => data_table.column(point.name, point.label, has_data: false))
  live rows = orders.map(order => Row(order))
  live table = data_table.table(@rows, row => row.id, @columns, in_one_page(@rows.size))

  <div class="queue" ...>
    <data_table.Table table={@table} label={label} empty={empty}>
      view cell(row, field) {
        if Point.from_name(field) is some(point) {
          order = orders.first_where(it => it.id == row.id) else return
          <Work order={order} point={point}/>
        } else if field == "style" {
          <StyleAndLook row={row}/>
        } else {
          <Cell row={row} field={field}/>
        }
      }
    </data_table.Table>
  </div>
}

// A queue with the work that each gown's bride has approved. `newer_figures` is by the order's id.
pub view AlteringList(orders: List<Summary>, newer_figures: Map<Text, Measurements>, ...div) {
  live columns = queue_columns()
    + Point.all.map(point => data_table.column(point.name, point.label, has_data: false))
    + [data_table.column("hem", "Hem", has_data: false)]
  live rows = orders.map(order => Row(order))
  live table = data_table.table(@rows, row => row.id, @columns, in_one_page(@rows.size))

  <div class="queue" ...>
    <data_table.Table table={@table} label="To alter">
      view cell(row, field) {
        newer = newer_figures.get(row.id)
        if field == "bride" and newer is not none {
          <div class="gown">
            <Cell row={row} field={field}/>" "
            <small class="warning">"Measured again since the try-on"</small>
          </div>
        } else if field is "bride" | "wedding" {
          <Cell row={row} field={field}/>
        } else if field == "style" {
          <StyleAndLook row={row}/>
        } else {
          round = orders.first_where(order => order.id == row.id)?.terms.try_on?.round else return
          <RoundWork round={round} newer={newer} point={Point.from_name(field)}/>
        }
      }
    </data_table.Table>
  </div>
}

view Cell(row: Row, field: Text) {
  match field {
    "bride" => <a class="row-link" href="/orders/{row.id}">{row.bride}</a>
    "wedding" => <Wedding day={row.wedding} status={row.status}/>
    "style" => <span class="style">{row.style}</span>
    "size" => "{row.size}"
    "price" => "{row.price.map(total => wording.money(total)) else ""}"
    else => <StatusBadge status={row.status}/>
  }
}

// Two gowns of one style can differ, since each keeps the look that it was ordered with.
view StyleAndLook(row: Row) {
  <div class="gown">
    <Cell row={row} field="style"/>" "<small class="muted">{row.look}</small>
  </div>
}

// What a gown is to be cut to, or once it's cut, what it fits now.
view Work(order: Summary, point: Point) {
  quote = order.terms.quote else return
  fits = order.fits else quote.fitting.body

  <span class="work">
    {wording.cm(fits.at(point))}
    if quote.fit is :standard(size) {
      " "
      <small class="muted">{wording.alteration(sizing.alteration(size, fits, point))}</small>
    }
    <Misfit tightness={cut_fit.tightness(order.terms.try_on, point)}/>
  </span>
}

// With no `point`, it's the work on the hem.
view RoundWork(round: Round, newer: Measurements?, point: Point?) {
  <span class="work">
    if point is some(at) {
      {wording.alteration(round.alteration(at))}
      <Misfit tightness={round.tightness(at)}/>
      if newer is some(body) {
        " "
        <small class="warning">
          "Tried on at {round.body.at(at)}, now {wording.cm(body.at(at))}"
        </small>
      }
    } else {
      {wording.hem(round.hem)}
    }
  </span>
}

view Misfit(tightness: Cm) {
  if wording.misfit(tightness) is some(words) { " " <small class="warning">{words}</small> }
}
