// The cutter's four lists.
import extra/data_table { Column }
import ../../share/chart { Cm, Measurements, Point }
import ../../share/rounds { Round }
import ../../share/sizing
import ../../share/sizing { Fit }
import ../../src/summaries { Summary }
import ./cut_fit
import ./order_table { Cell, Queue, queue_of, Row, status_column }
import ./wording

// The figures that each gown is to be cut to.
pub view ToCutList(orders: List<Summary>, ...div) {
  live queue = queue_of(orders, [size_column()] + point_columns())

  <Queue ...>
    <data_table.Table
      table={@queue.table}
      label="Ready to cut"
      empty="Gowns appear here once their brides confirm."
    >
      view cell(row, field) {
        if Point.from_name(field) is some(point) {
          quote = order_in(row, orders)?.terms.quote else return
          <span class="work">
            <Figure fit={quote.fit} body={quote.fitting.body} point={point}/>
          </span>
        } else {
          <GownCell row={row} field={field}/>
        }
      }
    </data_table.Table>
  </Queue>
}

// The work that each gown's bride has approved. `newer_figures` is by the order's id.
pub view AlteringList(orders: List<Summary>, newer_figures: Map<Text, Measurements>, ...div) {
  live queue = queue_of(orders, point_columns() + [hem_column()])

  <Queue ...>
    <data_table.Table table={@queue.table} label="To alter">
      view cell(row, field) {
        newer = newer_figures.get(row.id)
        if Point.from_name(field) is some(point) {
          round = order_in(row, orders)?.terms.try_on?.round else return
          <RoundWork round={round} newer={newer} point={point}/>
        } else if field == "hem" {
          round = order_in(row, orders)?.terms.try_on?.round else return
          <span class="work">{wording.hem(round.hem)}</span>
        } else if field == "bride" and newer is not none {
          <div class="gown">
            <Cell row={row} field={field}/>" "
            <small class="warning">"Measured again since the try-on"</small>
          </div>
        } else {
          <GownCell row={row} field={field}/>
        }
      }
    </data_table.Table>
  </Queue>
}

pub view OnHoldList(orders: List<Summary>, ...div) {
  live queue = queue_of(orders, [status_column()])

  <Queue ...>
    <data_table.Table table={@queue.table} label="On hold" cell={GownCell}/>
  </Queue>
}

// What each cut gown fits now, and where it will stay too tight or too loose.
pub view SewingList(orders: List<Summary>, ...div) {
  live queue = queue_of(orders, [status_column(), size_column()] + point_columns())

  <Queue ...>
    <data_table.Table table={@queue.table} label="Being sewn">
      view cell(row, field) {
        if Point.from_name(field) is some(point) {
          order = order_in(row, orders) else return
          <PresentFit order={order} point={point}/>
        } else {
          <GownCell row={row} field={field}/>
        }
      }
    </data_table.Table>
  </Queue>
}

fn size_column() -> Column { data_table.column("size", "Start from", sortable: false) }
fn hem_column() -> Column { data_table.column("hem", "Hem", has_data: false) }

fn point_columns() -> List<Column> {
  Point.all.map(point => data_table.column(point.name, point.label, has_data: false))
}

fn order_in(row: Row, orders: [Summary]) -> read Summary? {
  from orders

  orders.first_where(order => order.id == row.id)
}

// Two gowns of one style can differ, since each keeps the look that it was ordered with.
view GownCell(row: Row, field: Text) {
  if field == "style" {
    <div class="gown">
      <Cell row={row} field={field}/>" "<small class="muted">{row.look}</small>
    </div>
  } else {
    <Cell row={row} field={field}/>
  }
}

// One of `body`'s figures, and how it differs from the gown's size.
view Figure(fit: Fit, body: Measurements, point: Point) {
  {wording.cm(body.at(point))}
  if fit is :standard(size) {
    " "
    <small class="muted">{wording.alteration(sizing.alteration(size, body, point))}</small>
  }
}

view PresentFit(order: Summary, point: Point) {
  quote = order.terms.quote else return
  fits = order.fits else return

  <span class="work">
    <Figure fit={quote.fit} body={fits} point={point}/>
    <Misfit tightness={cut_fit.lasting_tightness(order.terms.try_on, point)}/>
  </span>
}

view RoundWork(round: Round, newer: Measurements?, point: Point) {
  <span class="work">
    {wording.alteration(round.alteration(point))}
    <Misfit tightness={round.tightness(point)}/>
    if newer is some(body) {
      " "
      <small class="warning">
        "Tried on at {round.body.at(point)}, now {wording.cm(body.at(point))}"
      </small>
    }
  </span>
}

view Misfit(tightness: Cm) {
  if wording.misfit(tightness) is some(words) { " " <small class="warning">{words}</small> }
}
