// Where a fitter enters measurements, and sees the size and price before she saves them.
import calls
import editing { Draft }
import router
import ../../share/chart { Chart, Measurements }
import ../../share/pricing
import ../../share/sizing
import ../../src/fittings
import ../../src/orders { Details }
import ./fit_card { FitCard }
import ./layout { Shell }
import ./measure_fields { BodyFields, BrideHeading, NoteField }
import ./price_card { PriceCard }

view MeasureScreen(id: Text) at "/orders/{id}/measure" in Shell {
  live order = await Server.orders.one(id)

  <BrideHeading title="Measure {@order.summary.bride}" order={@order.summary}/>
  if @order.actions.has(:measure) and @order.chart is some(chart) {
    if @order.question is some(message) {
      <div class="alert"><p>"She asked for a check: “{message}”"</p></div>
    } else if @order.summary.terms.status is :confirmed {
      <p class="alert warning">
        "She has confirmed her measurements. New ones put her gown on hold until she confirms them too."
      </p>
    }
    <MeasureForm order={@order} chart={chart}/>
  } else {
    <p class="alert">"You can't enter measurements for this order."</p>
    <a href="/orders/{id}">"Back to the order"</a>
  }
}

view MeasureForm(order: Details, chart: Chart) {
  live id = order.summary.id
  live previous = order.summary.terms.quote?.fitting.body
  live decision = calls.deciding_on(order.summary.terms)
  var draft = Draft<Measurements>.blank()

  <div class="bench">
    <form
      class="card"
      edits={edit @draft}
      key={@id}
      on.submit={
        await Server.fittings.measure(@decision.seen, form)
        form.reset()
        router.push("/orders/{@id}")
      }
    >
      <BodyFields body={edit @draft} previous={@previous}/>
      <NoteField/>
      <p class="muted">"These also replace any older measurements on her other uncut gowns."</p>
      <div class="row">
        <button class="primary">"Save for her to confirm"</button>
        <button type="button" on.click={router.push("/orders/{@id}")}>"Cancel"</button>
      </div>
    </form>
    <div class="stack">
      if @draft.value() is some(body) {
        fit = sizing.suggest(chart, body)
        <FitCard fit={fit} body={body} chart={order.chart}/>
        <PriceCard
          price={pricing.price(order.prices, fit, body)}
          prices={order.prices}
          fit={fit}
          body={body}
        />
      } else {
        <p class="empty">"Her size and price appear here once all three are entered."</p>
      }
    </div>
  </div>
}
