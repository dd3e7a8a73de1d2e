// What a bride is asked to confirm: her measurements, the size that they call for, and the price.
import ../share/chart { Chart, Measurements }
import ../share/pricing
import ../share/pricing { Price, Prices }
import ../share/sizing
import ../share/sizing { Fit }

// An order's fittings are numbered from 1.
pub data Fitting { number: Int, body: Measurements }

pub data Quote { fitting: Fitting, fit: Fit, price: Price }

pub fn quote(chart: Chart, prices: Prices, fitting: Fitting) -> Quote {
  claim result.fitting == fitting
  claim result.fit == sizing.suggest(chart, fitting.body)
  claim result.price == pricing.price(prices, result.fit, fitting.body)

  fit = sizing.suggest(chart, fitting.body)
  Quote { fitting, fit, price: pricing.price(prices, fit, fitting.body) }
}
