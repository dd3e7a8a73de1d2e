// Where a fitter records a try-on, and sees the work and its charge before she saves it.
import calls
import editing { Draft }
import router
import ../../share/chart { Cm, Measurements }
import ../../share/rounds
import ../../share/rounds { Cutting, Figures, Round }
import ../../src/orders { Details }
import ../../src/try_ons
import ./layout { Shell }
import ./measure_fields { BodyFields, BrideHeading, NoteField, Tape }
import ./round_card { RoundCard }
import ./wording

view TryOnScreen(id: Text) at "/orders/{id}/try-on" in Shell {
  live order = await Server.orders.one(id)

  <BrideHeading title="Try-on for {@order.summary.bride}" order={@order.summary}/>
  if @order.actions.has(:try_on)
      and @order.cutting is some(cutting)
      and @order.summary.fits is some(fits) {
    if @order.summary.terms.status is :to_approve {
      <p class="alert warning">"She hasn't answered her last try-on. This one replaces it."</p>
    }
    <TryOnForm order={@order} cutting={cutting} fits={fits}/>
  } else {
    <p class="alert">"You can't record a try-on for this order now."</p>
    <a href="/orders/{id}">"Back to the order"</a>
  }
}

view TryOnForm(order: Details, cutting: Cutting, fits: Measurements) {
  live id = order.summary.id
  live decision = calls.deciding_on(order.summary.terms)
  var draft = Draft<Figures>.blank()
  live round =
    @draft.value().map(figures => rounds.plan(cutting, fits, figures, order.prices.per_cm_altered))

  <div class="bench">
    <form
      class="card"
      edits={edit @draft}
      key={@id}
      on.submit={
        await Server.try_ons.record(@decision.seen, form)
        form.reset()
        router.push("/orders/{@id}")
      }
    >
      <BodyFields body={edit @draft.body} previous={order.latest_figures}/>
      <Tape label="Hem" hint={hem_hint(order.rounds)} value={edit @draft.hem}/>
      <NoteField/>
      <p class="muted">"These also replace any older measurements on her uncut gowns."</p>
      <div class="row">
        <button class="primary">"Save the try-on"</button>
        <button type="button" on.click={router.push("/orders/{@id}")}>"Cancel"</button>
      </div>
    </form>
    if @round is some(round) {
      <RoundCard round={round} title="The work" rate={order.prices.per_cm_altered} id="work"/>
    } else {
      <p class="empty">"The work and its charge appear here once all four are entered."</p>
    }
  </div>
}

fn hem_hint(finished: [Round]) -> Text {
  taken = Cm.units(finished.sum(round => round.hem.units))
  if taken == 0 {
    "How much to take off"
  } else {
    "How much more to take off, after the {wording.cm(taken)} so far"
  }
}
