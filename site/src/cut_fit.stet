// How a gown that's cut fits its bride, as the cutter is told it.
import ../../share/chart { Cm, Measurements, Point }
import ../../share/sizing
import ../../share/sizing { Fit }
import ../../src/order { TryOn }
import ../../src/summaries { Summary }
import ./wording

// How much too tight a point will stay for the latest try-on, once any round that's waiting is
// done. It's negative if that will be too loose. Work that she declined counts as not done, which
// is how this differs from `Round.tightness`.
pub fn lasting_tightness(latest: TryOn?, point: Point) -> Cm {
  TryOn { round, outcome, .. } = latest else return 0
  if outcome is :declined {
    round.body.at(point) - round.before.at(point)
  } else {
    round.tightness(point)
  }
}

// Any points that stay too tight or too loose come first, so that they aren't missed.
pub fn summary(order: Summary) -> Text {
  quote = order.terms.quote else panic("it has been cut")
  fits = order.fits else panic("it has been cut")
  points = Point.all.map(point => point_fit(quote.fit, fits, point))
  fit: Text = "{wording.fit(quote.fit)}, which now fits {points.join(", ")}."
  misfits = wording.misfits(point => lasting_tightness(order.terms.try_on, point)) else return fit
  "{misfits}. {fit}"
}

fn point_fit(fit: Fit, fits: Measurements, point: Point) -> Text {
  girth: Text = "{point.name} {wording.cm(fits.at(point))}"
  :standard(size) = fit else return girth
  "{girth} ({wording.alteration(sizing.alteration(size, fits, point)).lower_ascii()})"
}
