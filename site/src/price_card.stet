// How a gown's price is made up.
import ../../share/chart { Measurements }
import ../../share/pricing { Price, Prices }
import ../../share/rounds
import ../../share/rounds { Round }
import ../../share/sizing
import ../../share/sizing { Fit }
import ./wording

pub view PriceCard(
  price: Price,
  prices: Prices,
  fit: Fit,
  body: Measurements,
  approved: List<Round> = [],
) {
  <div class="card stack" id="price">
    <h2>"Price"</h2>
    <dl class="ledger">
      <div><dt>"Gown"</dt><dd>{wording.money(price.gown)}</dd></div>
      <div><dt>{work_label(prices, fit, body)}</dt><dd>{wording.money(price.work)}</dd></div>
      if not approved.is_empty() {
        <div><dt>"Price when it was cut"</dt><dd>{wording.money(price.total)}</dd></div>
      }
      for i, round in approved key i {
        <div class="round">
          <dt>"Round {i + 1} " <small>{wording.work(round)}</small></dt>
          <dd>{wording.money(round.charge)}</dd>
        </div>
      }
      <div class="total">
        <dt>"Total"</dt><dd>{wording.money(rounds.total(price.total, approved))}</dd>
      </div>
    </dl>
  </div>
}

fn work_label(prices: Prices, fit: Fit, body: Measurements) -> Text {
  :standard(size) = fit else return "Custom pattern"
  "Altering {wording.cm(sizing.total_alteration(size, body))} at {wording.money(prices.per_cm_altered)}"
}
