// Where a fitter enters measurements, and sees the size and price before she saves them.
import calls
import editing { Draft }
import router
import ../../share/chart { Chart, Girth, Measurements }
import ../../share/pricing
import ../../share/sizing
import ../../src/fittings
import ../../src/orders { Details }
import ./fit_card { FitCard }
import ./layout { Shell }
import ./price_card { PriceCard }

view MeasureScreen(id: Text) at "/orders/{id}/measure" in Shell {
  live order = await Server.orders.one(id)

  <title>"Measure {@order.summary.bride}"</title>
  <hgroup>
    <h1>"Measure {@order.summary.bride}"</h1>
    <p class="email">{@order.summary.email}</p>
    <p>"For {@order.summary.style}"</p>
  </hgroup>
  if @order.actions.has(:measure) and @order.chart is some(chart) {
    if @order.question is some(message) {
      <div class="alert"><p>"She asked for a check: “{message}”"</p></div>
    } else if @order.summary.terms.status is :confirmed {
      <p class="alert warning">
        "She has confirmed her measurements. New ones put her gown on hold until she confirms them too."
      </p>
    }
    <MeasureForm order={@order} chart={chart}/>
  } else {
    <p class="alert">"You can't enter measurements for this order."</p>
    <a href="/orders/{id}">"Back to the order"</a>
  }
}

view MeasureForm(order: Details, chart: Chart) {
  live id = order.summary.id
  live previous = order.summary.terms.quote?.fitting.body
  live decision = calls.deciding_on(order.summary.terms)
  var draft = Draft<Measurements>.blank()

  <div class="bench">
    <form
      class="card"
      edits={edit @draft}
      key={@id}
      on.submit={
        await Server.fittings.measure(@decision.seen, form)
        form.reset()
        router.push("/orders/{@id}")
      }
    >
      <Tape
        label="Bust"
        hint="Around the fullest part"
        was={@previous?.bust}
        value={edit @draft.bust}
        autofocus
      />
      <Tape
        label="Waist"
        hint="At the natural waist"
        was={@previous?.waist}
        value={edit @draft.waist}
      />
      <Tape
        label="Hips"
        hint="Around the fullest part"
        was={@previous?.hips}
        value={edit @draft.hips}
      />
      <div>
        <label>
          "Note"
          <textarea name="note" rows="2" data-never-store=""></textarea>
          <small>"The bride and the cutter both see this."</small>
        </label>
      </div>
      <p class="muted">"These also replace any older measurements on her other uncut gowns."</p>
      <div class="row">
        <button class="primary">"Save for her to confirm"</button>
        <button type="button" on.click={router.push("/orders/{@id}")}>"Cancel"</button>
      </div>
    </form>
    <div class="stack">
      if @draft.value() is some(body) {
        fit = sizing.suggest(chart, body)
        <FitCard fit={fit} body={body} chart={order.chart}/>
        <PriceCard
          price={pricing.price(order.prices, fit, body)}
          prices={order.prices}
          fit={fit}
          body={body}
        />
      } else {
        <p class="empty">"Her size and price appear here once all three are entered."</p>
      }
    </div>
  </div>
}

// A workroom's tablet is shared, so what's typed here isn't kept on it.
view Tape(label: Str, hint: Str, was: Girth?, ...input) {
  <div>
    <label>
      {label}
      <span class="input">
        <input
          aria-label={label}
          inputmode="decimal"
          autocomplete="off"
          required
          data-never-store=""
          ...
        />
        <span>"cm"</span>
      </span>
      <small>
        "{hint}."
        if was is some(girth) { " Last time it was {girth} cm." }
      </small>
    </label>
  </div>
}
