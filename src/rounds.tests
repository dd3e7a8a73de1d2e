// Rounds that were worked out by hand, from the charts in samples.tests.
import ../share/chart { Allowances, Measurements, Point }
import ../share/pricing { Amount }
import ../share/rounds
import ../share/rounds { Cutting, Figures, Hem }
import ./samples { aria, aurelia, body }

// Ann's gown, which was cut from size 8 at 88, 68 and 96.
fn size_8(limits: Allowances = aria().chart.allowances) -> Cutting {
  Cutting { fit: :standard(aria().chart.sizes[0].size()), cut_to: body(89, 67, 96), limits }
}

// Gives how far each point is let out, how much too tight each stays, and the charge.
fn planned(
  cutting: Cutting,
  measured: Measurements,
  fits: Measurements? = none,
  hem: Hem = 0,
  rate: Amount = 12.50,
) -> Text {
  round = rounds.plan(cutting, fits else cutting.cut_to, Figures { body: measured, hem }, rate)
  work = Point.all.map(point => "{round.alteration(point)}").join(" ")
  tightness = Point.all.map(point => "{round.tightness(point)}").join(" ")
  "{work} | {tightness} | {round.charge}"
}

test "taking in, letting out and the hem are all charged for" {
  expect planned(size_8(), body(88, 65, 96.5), hem: 4) == "-1.0 -2.0 0.5 | 0.0 0.0 0.0 | 93.75"
}

test "work starts from what the gown fits now, and its limits from the size" {
  expect planned(size_8(), body(91.5, 62, 96.5), fits: body(88, 65, 96.5))
    == "2.0 -2.0 0.0 | 1.5 -1.0 0.0 | 50.00"
  expect planned(size_8(), body(91.5, 62, 96.5), fits: body(90, 63, 96.5))
    == "0.0 0.0 0.0 | 1.5 -1.0 0.0 | 0.00"
}

test "a custom pattern's limits count from the figures that it was cut to, each at its own point" {
  custom = Cutting { fit: :custom, cut_to: body(100, 70, 110), limits: aurelia().chart.allowances }
  expect planned(custom, body(250, 250, 250)) == "1.5 2.0 3.0 | 148.5 178.0 137.0 | 81.25"
  expect planned(custom, body(40, 40, 40)) == "-4.0 -5.0 -6.0 | -56.0 -25.0 -64.0 | 187.50"
}

test "limits are widened to the figures that a gown was cut to, and no further" {
  var limits = aria().chart.allowances
  (limits.bust.let_out, limits.waist.let_out, limits.waist.take_in) = (0.5, 0.5, 0.2)
  cutting = size_8(limits: limits)
  expect planned(cutting, body(90, 69, 96)) == "0.0 1.5 0.0 | 1.0 0.5 0.0 | 18.75"
  expect planned(cutting, body(90, 66, 96), fits: body(87, 68, 96))
    == "2.0 -1.0 0.0 | 1.0 -1.0 0.0 | 37.50"
}

test "the charge is rounded down once, for the whole round" {
  expect planned(size_8(), body(89, 67, 96), hem: 0.5, rate: 13.33).ends_with("| 6.66")
  expect planned(size_8(), body(89.5, 67, 96), hem: 0.5, rate: 13.33).ends_with("| 13.33")
}

test "work is work, even if it's free or only the hem" {
  (cutting, fits) = (size_8(), body(89, 67, 96))
  expect not rounds.plan(cutting, fits, Figures { body: fits }, 12.50).has_work()
  expect rounds.plan(cutting, fits, Figures { body: fits, hem: 0.1 }, 0).has_work()
  expect rounds.plan(cutting, fits, Figures { body: body(89, 67, 96.1) }, 0).has_work()
}
