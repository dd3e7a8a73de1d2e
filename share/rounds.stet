// The work that a try-on calls for on a gown that's cut, and its charge. The server decides with
// this, and the page uses it to show a fitter the answer as she types.
import ./chart { Allowance, Allowances, Cm, Girth, Measurements, Point }
import ./pricing { Amount, Money }
import ./sizing { Fit }

pub type Hem = Cm where 0 <= it <= 30, "Enter centimeters, from 0 to 30."

// What a fitter takes at a try-on. `hem` is how much to take off.
pub data Figures { body: Measurements, hem: Hem = 0 }

// How a gown was cut, which settles how much seam it has.
pub data Cutting { fit: Fit, cut_to: Measurements, limits: Allowances }

// A round of work takes a gown from fitting `before` to fitting `after`, which is as near to her
// `body` as the seams allow.
pub data Round {
  body: Measurements,
  before: Measurements,
  after: Measurements,
  hem: Hem,
  charge: Money,
}

// How far it lets out one point. It's negative for taking in.
pub fn Round.alteration(self, point: Point) -> Cm { @after.at(point) - @before.at(point) }

// How much too tight one point will stay if this round is done. It's negative for too loose.
pub fn Round.tightness(self, point: Point) -> Cm { @body.at(point) - @after.at(point) }

// How much it alters in all.
pub fn Round.length(self) -> Cm {
  @alteration(:bust).abs() + @alteration(:waist).abs() + @alteration(:hips).abs() + @hem
}

pub fn Round.has_work(self) -> Bool { @length() > 0 }

pub fn Round.is_beyond_a_limit(self) -> Bool { @after != @body }

// `fits` is what the gown fits now, and `rate` is for each centimeter.
pub fn plan(cutting: Cutting, fits: Measurements, figures: Figures, rate: Amount) -> Round {
  claim cutting.allows(result.after)

  (body, hem) = (figures.body, figures.hem)
  after = Measurements {
    bust: cutting.nearest(:bust, body.bust),
    waist: cutting.nearest(:waist, body.waist),
    hips: cutting.nearest(:hips, body.hips),
  }

  free = Round { body, before: fits, after, hem, charge: 0 }
  per_cm: Money = rate
  Round { ..free, charge: (per_cm * free.length().units).div(10, :down) }
}

pub fn total(price: Money, approved: [Round]) -> Money {
  Money.units(price.units + approved.sum(round => round.charge.units))
}

// Only a gown from before limits were saved can have been cut to a figure that's beyond them.
fn Cutting.nearest(self, point: Point, wanted: Girth) -> Girth {
  (cut_to, allowed) = (@cut_to.at(point), @limits.at(point))
  start = if @fit is :standard(size) { size.fits.at(point) } else { cut_to }
  least: Cm = min(start - allowed.take_in, cut_to)
  most: Cm = max(start + allowed.let_out, cut_to)
  if wanted < least { least } else if wanted > most { most } else { wanted }
}

// These aren't on `plan` itself, since there they slow the proofs of the store's rules.
pub proof fn planning_a_round(
  cutting: Cutting,
  fits: Measurements,
  figures: Figures,
  rate: Amount,
) {
  spec round = plan(cutting, fits, figures, rate)
  claim round.before == fits and round.body == figures.body and round.hem == figures.hem

  // The limits are widened only for a gown that was cut beyond them.
  claim if cutting.is_strictly_within(cutting.cut_to) { cutting.is_strictly_within(round.after) }

  // At each point, nothing that the limits allow is nearer to her.
  claim every other: Measurements {
    if cutting.allows(other) { is_as_near(round.after, other, figures.body) }
  }

  claim round.is_beyond_a_limit() == not cutting.allows(figures.body)
  claim round.charge.units == rate.units * (distance(fits, round.after) + figures.hem.units) / 10

  // A round is never a discount, and she doesn't pay for a gown that fits her already.
  claim round.charge >= 0
  claim if cutting.allows(fits) and figures.body == fits and figures.hem == 0 {
    round.charge == 0 and not round.has_work()
  }
}

// ## What the claims mean
// These are worded from NOTES.md, in millimeters, and share no code with the functions above.

// The store's rules run this too.
pub fn Cutting.allows(self, fits: Measurements) -> Bool {
  start = match @fit {
    :standard(size) => size.fits
    :custom => @cut_to
  }

  reaches(start.bust, @limits.bust, @cut_to.bust, fits.bust)
    and reaches(start.waist, @limits.waist, @cut_to.waist, fits.waist)
    and reaches(start.hips, @limits.hips, @cut_to.hips, fits.hips)
}

fn reaches(start: Girth, allowed: Allowance, cut_to: Girth, wanted: Girth) -> Bool {
  start.units - allowed.take_in.units <= wanted.units <= start.units + allowed.let_out.units
    or start.units <= wanted.units <= cut_to.units
    or cut_to.units <= wanted.units <= start.units
}

// The same, with no widening.
pub spec fn Cutting.is_strictly_within(self, fits: Measurements) -> Bool {
  start = match @fit {
    :standard(size) => size.fits
    :custom => @cut_to
  }

  reaches(start.bust, @limits.bust, start.bust, fits.bust)
    and reaches(start.waist, @limits.waist, start.waist, fits.waist)
    and reaches(start.hips, @limits.hips, start.hips, fits.hips)
}

spec fn is_as_near(chosen: Measurements, other: Measurements, body: Measurements) -> Bool {
  gap(chosen.bust, body.bust) <= gap(other.bust, body.bust)
    and gap(chosen.waist, body.waist) <= gap(other.waist, body.waist)
    and gap(chosen.hips, body.hips) <= gap(other.hips, body.hips)
}

spec fn distance(a: Measurements, b: Measurements) -> Int {
  gap(a.bust, b.bust) + gap(a.waist, b.waist) + gap(a.hips, b.hips)
}

spec fn gap(a: Girth, b: Girth) -> Int { max(a.units, b.units) - min(a.units, b.units) }
