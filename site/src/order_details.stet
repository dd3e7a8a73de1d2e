// What the bride said when she ordered, with the ways to move the date and to cancel.
import calls
import editing { Draft }
import time
import widgets/dialog
import ../../src/orders { Details }
import ./layout { Field }
import ./order_parts { Wedding }

pub view OrderDetails(order: Details) {
  live summary = order.summary
  live decision = calls.deciding_on(@summary.terms)
  var is_moving = false

  action cancel() {
    skip if running

    is_sure = await dialog.confirm(
      "Cancel this order?",
      detail: "The workroom can restore it later, if it's wanted after all.",
      accept: "Yes, cancel it",
      decline: "Keep it",
      is_destructive: true,
    )
    if is_sure { await Server.orders.cancel(@decision.seen) }
  }

  <div class="card stack">
    <h2>"The order"</h2>
    <dl class="ledger">
      <div>
        <dt>"Wedding"</dt><dd><Wedding day={@summary.wedding} status={@summary.terms.status}/></dd>
      </div>
      <div><dt>"Style"</dt><dd><a href="/styles/{order.style_id}">{@summary.style}</a></dd></div>
      if not order.is_mine { <div><dt>"Email"</dt><dd>{@summary.email}</dd></div> }
    </dl>
    if not order.wishes.is_blank() { <blockquote>{order.wishes}</blockquote> }
    if @is_moving {
      <DateEditor id={@summary.id} wedding={@summary.wedding} on.close={@is_moving = false}/>
    } else if order.actions.has(:move_date) {
      <div class="row">
        <button class="small" on.click={@is_moving = true}>"Move the date"</button>
        if order.actions.has(:cancel) {
          <button class="small ghost" on.click={cancel()}>"Cancel order"</button>
        }
      </div>
    }
  </div>
}

view DateEditor(id: Text, wedding: time.Date, on.close) {
  var draft = Draft.of(wedding)

  <form
    edits={edit @draft}
    key={id}
    on.submit={
      await Server.orders.move_date(id, form)
      on.close()
    }
  >
    <Field label="Wedding date" type="date" value={edit @draft} required autofocus/>
    <div class="row">
      <button class="primary">"Save"</button>
      <button type="button" on.click={on.close()}>"Cancel"</button>
    </div>
  </form>
}
