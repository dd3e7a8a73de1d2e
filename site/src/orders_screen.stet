// A bride's own gowns, or for staff, every order.
import ../../src/account
import ../../src/orders
import ../../src/summaries { Summary }
import ./layout { Shell }
import ./next_step { headline_for_bride }
import ./order_parts { StatusBadge, Wedding }
import ./order_table { OrderBook }
import ./progress { Progress }
import ./sketch { Sketch }

view OrdersScreen() at "/orders" in Shell {
  live me = await Server.account.me()
  live listed = await Server.orders.list()

  if @me.role is :bride {
    <title>"My gowns"</title>
    <h1>"My gowns"</h1>
    if @listed.is_empty() {
      <div class="empty">
        <p>"You haven't ordered a gown yet. Choose a style, and we'll make it to your measure."</p>
        <a class="button primary" href="/styles">"See the collection"</a>
      </div>
    }
    for gown in @listed { <GownCard gown={gown}/> }
  } else {
    <title>"Orders"</title>
    <h1>"Orders"</h1>
    <OrderBook orders={@listed}/>
  }
}

view GownCard(gown: Summary) {
  <a class="card gown" href="/orders/{gown.id}" aria-label={gown.style}>
    <Sketch look={gown.look}/>
    <div class="stack">
      <h2>{gown.style}</h2>
      <p>"Wedding on " <Wedding day={gown.wedding} status={gown.terms.status}/></p>
      <p><StatusBadge status={gown.terms.status}/></p>
      <p><strong>{headline_for_bride(gown.terms.status)}</strong></p>
      <div class="wide-only"><Progress status={gown.terms.status}/></div>
    </div>
  </a>
}
