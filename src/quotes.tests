// Sizes and prices that were worked out by hand, from the chart in samples.tests.
import ../share/chart { Allowance, Allowances, ChartSize }
import ./samples { aurelia, body }

fn quoted(measured: Measurements, chart: Chart = aurelia().chart) -> Text {
  Quote { fit, price, .. } = quote(chart, aurelia().prices, Fitting { number: 1, body: measured })
  match fit {
    :standard(size) => "size {size.name} for {price.total}"
    :custom => "custom for {price.total}"
  }
}

test "an exact size costs the gown's price" {
  expect quoted(body(90, 70, 98)) == "size 8 for 1800.00"
}

test "taking in and letting out both count as alteration" {
  expect quoted(body(91, 68, 98.5)) == "size 8 for 1843.75"
}

test "the nearest size is passed over if one point can't be let out far enough" {
  expect quoted(body(91.5, 70, 98)) == "size 8 for 1818.75"
  expect quoted(body(91.6, 70, 98)) == "size 10 for 1930.00"
}

test "each limit can be reached, and a millimeter more needs a custom pattern" {
  expect quoted(body(95.5, 76, 105)) == "size 10 for 1881.25"
  expect quoted(body(82, 61, 88)) == "size 6 for 1987.50"

  too_large = [body(95.6, 76, 105), body(95.5, 76.1, 105), body(95.5, 76, 105.1)]
  too_small = [body(81.9, 61, 88), body(82, 60.9, 88), body(82, 61, 87.9)]
  expect too_large.all(measured => quoted(measured) == "custom for 2250.00")
  expect too_small.all(measured => quoted(measured) == "custom for 2250.00")
}

test "a bride who is inside the chart's range may still need a custom pattern" {
  expect quoted(body(86, 66, 104)) == "custom for 2250.00"
}

test "a tie goes to the size that's let out least, however the chart is ordered" {
  // Sizes 8 and 10 both need 6 cm.
  between = body(91, 72, 101)
  expect quoted(between) == "size 10 for 1875.00"
  expect quoted(between, chart: with_sizes(aurelia().chart.sizes.reversed()))
    == "size 10 for 1875.00"
}

test "of two sizes that are just alike, the first is chosen" {
  twins = [
    ChartSize { id: 1, name: "8", fits: body(90, 70, 98) },
    ChartSize { id: 2, name: "8 tall", fits: body(90, 70, 98) },
  ]
  expect quoted(body(90, 70, 98), chart: with_sizes(twins)) == "size 8 for 1800.00"
}

test "a style that can't be altered suits only its exact sizes" {
  fixed = Allowance { take_in: 0, let_out: 0 }
  chart = Chart {
    ..aurelia().chart,
    allowances: Allowances { bust: fixed, waist: fixed, hips: fixed },
  }

  expect quoted(body(90, 70, 98), chart: chart) == "size 8 for 1800.00"
  expect quoted(body(90, 70, 97.9), chart: chart) == "custom for 2250.00"
}

test "the charge for alterations is rounded down to the cent" {
  prices = Prices { ..aurelia().prices, per_cm_altered: 0.99 }
  fitting = Fitting { number: 1, body: body(90, 70, 98.1) }
  expect quote(aurelia().chart, prices, fitting).price.work == 0.09
}

fn with_sizes(sizes: List<ChartSize>) -> Chart { Chart { ..aurelia().chart, sizes } }
