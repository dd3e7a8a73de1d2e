// One order, for its bride and for staff.
import ../../src/history
import ../../src/orders
import ./fit_card { FitCard }
import ./history_card { HistoryCard }
import ./layout { Shell }
import ./next_step { NextStep }
import ./order_details { OrderDetails }
import ./order_parts { StatusBadge }
import ./price_card { PriceCard }
import ./progress { Progress }
import ./round_card { TryOnCard }
import ./sketch { Sketch }
import ./wording

view OrderScreen(id: Text) at "/orders/{id}" in Shell {
  live order = await Server.orders.one(id)
  live entries = await Server.history.of_order(id)
  live summary = @order.summary
  live heading: Text = if @order.is_mine {
    "Your {@summary.style}"
  } else {
    "{@summary.style} for {@summary.bride}"
  }

  <title>{@heading}</title>
  <div class="masthead">
    <Sketch look={@summary.look}/>
    <hgroup>
      <h1>{@heading}</h1>
      <p>{wording.look(@summary.look)}</p>
      <p><StatusBadge status={@summary.terms.status}/></p>
    </hgroup>
    <div class="progress"><Progress status={@summary.terms.status}/></div>
  </div>
  <div class="with-aside">
    <div class="stack">
      <NextStep order={@order}/>
      if @summary.terms.try_on is some(try_on) {
        <TryOnCard try_on={try_on} rate={@order.prices.per_cm_altered}/>
        <p class="muted">"This is how it was cut, before any try-on."</p>
      }
      if @summary.terms.quote is some(quote) {
        <FitCard fit={quote.fit} body={quote.fitting.body} chart={@order.chart}/>
      }
    </div>
    <aside class="stack">
      if @summary.terms.quote is some(quote) {
        <PriceCard
          price={quote.price}
          prices={@order.prices}
          fit={quote.fit}
          body={quote.fitting.body}
          approved={@order.rounds}
        />
      }
      <OrderDetails order={@order}/>
    </aside>
    <HistoryCard entries={@entries}/>
  </div>
}
