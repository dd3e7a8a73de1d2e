// What a gown costs.
import ./chart { Measurements }
import ./sizing
import ./sizing { Fit }

pub const currency = "USD"

pub type Money = Decimal(2)
pub type Amount = Money where 0 <= it <= 1_000_000, "Enter an amount from 0 to 1,000,000."

pub data Prices { gown: Amount, per_cm_altered: Amount, custom_pattern: Amount }

// `work` is the charge for either the alterations or a custom pattern.
pub data Price { gown: Money, work: Money, total: Money }

pub fn price(prices: Prices, fit: Fit, body: Measurements) -> Price {
  claim result.gown == prices.gown and result.total.units == result.gown.units + result.work.units
  claim match fit {
    :standard(size) =>
      result.work.units == prices.per_cm_altered.units * sizing.distance(size, body) / 10
    :custom => result.work == prices.custom_pattern
  }

  // Taking a gown in is never a discount, and a bride doesn't pay for work that she doesn't need.
  claim result.total >= prices.gown
  claim if fit is :standard(size) and size.fits == body { result.total == prices.gown }

  work: Money = match fit {
    :standard(size) =>
      (prices.per_cm_altered * sizing.total_alteration(size, body).units).div(10, :down)
    :custom => prices.custom_pattern
  }

  Price { gown: prices.gown, work, total: prices.gown + work }
}
