// How a gown's price is made up.
import ../../share/chart { Measurements }
import ../../share/pricing { Price, Prices }
import ../../share/sizing
import ../../share/sizing { Fit }
import ./wording

pub view PriceCard(price: Price, prices: Prices, fit: Fit, body: Measurements) {
  <div class="card stack" id="price">
    <h2>"Price"</h2>
    <dl class="ledger">
      <div><dt>"Gown"</dt><dd>{wording.money(price.gown)}</dd></div>
      <div><dt>{work_label(prices, fit, body)}</dt><dd>{wording.money(price.work)}</dd></div>
      <div class="total"><dt>"Total"</dt><dd>{wording.money(price.total)}</dd></div>
    </dl>
  </div>
}

fn work_label(prices: Prices, fit: Fit, body: Measurements) -> Text {
  :standard(size) = fit else return "Custom pattern"
  "Altering {wording.cm(sizing.total_alteration(size, body))} at {wording.money(prices.per_cm_altered)}"
}
