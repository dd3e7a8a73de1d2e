// One style, with its prices, its size chart and how far it can be altered.
import fields
import extra/data_table
import ../../share/chart { Chart, Cm, Point }
import ../../share/pricing { Prices }
import ../../src/account
import ../../src/styles
import ./layout { Shell }
import ./order_form { OrderForm }
import ./sketch { Sketch }
import ./tables { in_one_page }
import ./wording

view StyleScreen(id: Text) at "/styles/{id}" in Shell {
  live me = await Server.account.me()
  live style = await Server.styles.one(id)
  live design = @style.design

  <title>{@design.name}</title>
  <div class="showcase">
    <Sketch look={@design.look}/>
    <div class="stack">
      <hgroup><h1>{@design.name}</h1><p>{wording.look(@design.look)}</p></hgroup>
      <p>{@design.description}</p>
      <PriceList prices={@design.prices}/>
      if @style.is_retired {
        <p class="alert">"This style is retired, so it can't be ordered."</p>
      } else if @me.role is :bride {
        <OrderForm style={@style}/>
      }
      if @me.can_cut {
        <div class="row">
          <a class="button primary" href="/styles/{id}/edit">"Edit"</a>
          <button on.click={await Server.styles.set_retired(id, not @style.is_retired)}>
            if @style.is_retired { "Offer it again" } else { "Retire" }
          </button>
        </div>
      }
    </div>
  </div>
  <div class="columns">
    <section><h2>"Size chart"</h2><SizeChart chart={@design.chart}/></section>
    <section><h2>"How far it can be altered"</h2><Limits chart={@design.chart}/></section>
  </div>
}

view PriceList(prices: Prices) {
  <dl class="ledger">
    <div><dt>"Gown"</dt><dd>{wording.money(prices.gown)}</dd></div>
    <div><dt>"Each centimeter altered"</dt><dd>{wording.money(prices.per_cm_altered)}</dd></div>
    <div>
      <dt>"Custom pattern, if no size will do"</dt><dd>{wording.money(prices.custom_pattern)}</dd>
    </div>
  </dl>
}

data SizeRow { name: Text, bust: Text, waist: Text, hips: Text }
SizeRow is fields.Fields

view SizeChart(chart: Chart) {
  live rows = chart.sizes.map(size => SizeRow {
    name: size.name,
    bust: wording.cm(size.fits.bust),
    waist: wording.cm(size.fits.waist),
    hips: wording.cm(size.fits.hips),
  })

  live columns = [
    data_table.column("name", "Size", sortable: false),
    figures("bust", "Bust"),
    figures("waist", "Waist"),
    figures("hips", "Hips"),
  ]
  live table = data_table.table(@rows, row => row.name, @columns, in_one_page(@rows.size))

  <data_table.Table table={@table} label="Size chart" cards={false} id="size-chart"/>
}

data LimitRow { point: Text, take_in: Text, let_out: Text }
LimitRow is fields.Fields

view Limits(chart: Chart) {
  live rows = Point.all.map(point => LimitRow {
    point: point.label,
    take_in: wording.cm(chart.allowances.at(point).take_in),
    let_out: wording.cm(chart.allowances.at(point).let_out),
  })

  live columns = [
    data_table.column("point", "At the", sortable: false),
    figures("take_in", "Taken in by up to"),
    figures("let_out", "Let out by up to"),
  ]
  live table = data_table.table(@rows, row => row.point, @columns)

  <data_table.Table table={@table} label="Limits" cards={false} id="limits"/>
}

fn figures(field: Str, label: Str) -> data_table.Column {
  data_table.column(field, label, sortable: false, numeric: true)
}
