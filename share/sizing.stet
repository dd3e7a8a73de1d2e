// Choosing the size to start from. The server decides with this, and the page uses it to show a
// fitter the answer as she types.
import ./chart { Allowance, Chart, Cm, Girth, GownSize, Measurements, Point }

pub type Fit = standard(GownSize) | custom

// How far a size has to be let out at one point. It's negative if the size is taken in.
pub fn alteration(size: GownSize, body: Measurements, point: Point) -> Cm {
  body.at(point) - size.fits.at(point)
}

pub fn total_alteration(size: GownSize, body: Measurements) -> Cm {
  claim result.units == distance(size, body)

  alteration(size, body, :bust).abs()
    + alteration(size, body, :waist).abs()
    + alteration(size, body, :hips).abs()
}

// How far an alteration goes past what's allowed, or 0 if it doesn't.
pub fn excess(chart: Chart, size: GownSize, body: Measurements, point: Point) -> Cm {
  (change, allowed) = (alteration(size, body, point), chart.allowances.at(point))
  if change > allowed.let_out { return change - allowed.let_out }
  if -change > allowed.take_in { -change - allowed.take_in } else { 0 }
}

pub fn can_alter(chart: Chart, size: GownSize, body: Measurements) -> Bool {
  claim result == is_within_limits(chart, size, body)

  excess(chart, size, body, :bust) == 0
    and excess(chart, size, body, :waist) == 0
    and excess(chart, size, body, :hips) == 0
}

pub fn suggest(chart: Chart, body: Measurements) -> Fit {
  // A suggested size is on the chart, and never needs more alteration than the style allows.
  claim if result is :standard(chosen) {
    is_within_limits(chart, chosen, body)
      and any row in chart.sizes { row.name == chosen.name and row.fits == chosen.fits }
  }

  // No other size that could be altered to fit needs less alteration.
  claim if result is :standard(chosen) {
    every row in chart.sizes {
      if is_within_limits(chart, row.size(), body) {
        distance(chosen, body) <= distance(row.size(), body)
      }
    }
  }

  // Of those that need as little, none is let out less.
  claim if result is :standard(chosen) {
    every row in chart.sizes {
      if is_as_near(chart, row.size(), chosen, body) {
        letting_out(chosen, body) <= letting_out(row.size(), body)
      }
    }
  }

  // And any that ties with it in both is listed after it.
  claim if result is :standard(chosen) {
    any at in 0..chart.sizes.size {
      chart.sizes[at].size() == chosen
        and every earlier in 0..at { not ties(chart, chart.sizes[earlier].size(), chosen, body) }
    }
  }

  // A bride pays for a custom pattern only when no size will do.
  claim (result is :custom)
    == every row in chart.sizes { not is_within_limits(chart, row.size(), body) }

  // A bride who is exactly a size on the chart has nothing altered.
  claim if any row in chart.sizes { row.fits == body } {
    result is :standard(chosen) and chosen.fits == body
  }

  var best = Fit.custom
  for row in chart.sizes {
    size = row.size()
    if not can_alter(chart, size, body) { continue }
    if best is :standard(leader) and not is_better(size, leader, body) { continue }
    best = :standard(size)
  }

  best
}

// Of two sizes that need as much alteration, the roomier one is let out less, which is safer work.
fn is_better(size: GownSize, other: GownSize, body: Measurements) -> Bool {
  claim result
    == ((distance(size, body), letting_out(size, body))
      < (distance(other, body), letting_out(other, body)))

  (needed, other_needed) = (total_alteration(size, body), total_alteration(other, body))
  needed < other_needed or (needed == other_needed and room(size) > room(other))
}

fn room(size: GownSize) -> Cm { size.fits.bust + size.fits.waist + size.fits.hips }

// Reordering a chart changes nobody's size, unless another size ties with hers.
pub proof fn reordering_a_chart(chart: Chart, reordered: Chart, body: Measurements) {
  require reordered.allowances == chart.allowances and is_permutation(reordered.sizes, chart.sizes)

  claim match (suggest(chart, body), suggest(reordered, body)) {
    (:standard(was), :standard(now)) => now == was or ties(chart, now, was, body)
    (:custom, :custom) => true
    else => false
  }
}

// ## What the claims mean
// These are worded from SPEC.md, in millimeters, and share no code with the functions above.

pub spec fn is_within_limits(chart: Chart, size: GownSize, body: Measurements) -> Bool {
  reaches(size.fits.bust, chart.allowances.bust, body.bust)
    and reaches(size.fits.waist, chart.allowances.waist, body.waist)
    and reaches(size.fits.hips, chart.allowances.hips, body.hips)
}

spec fn reaches(start: Girth, allowed: Allowance, wanted: Girth) -> Bool {
  start.units - allowed.take_in.units <= wanted.units <= start.units + allowed.let_out.units
}

pub spec fn distance(size: GownSize, body: Measurements) -> Int {
  gap(size.fits.bust, body.bust) + gap(size.fits.waist, body.waist) + gap(size.fits.hips, body.hips)
}

spec fn gap(a: Girth, b: Girth) -> Int { max(a.units, b.units) - min(a.units, b.units) }

spec fn letting_out(size: GownSize, body: Measurements) -> Int {
  max(body.bust.units - size.fits.bust.units, 0)
    + max(body.waist.units - size.fits.waist.units, 0)
    + max(body.hips.units - size.fits.hips.units, 0)
}

// Whether `size` could be altered to fit, with just as much work as `chosen`.
spec fn is_as_near(chart: Chart, size: GownSize, chosen: GownSize, body: Measurements) -> Bool {
  is_within_limits(chart, size, body) and distance(size, body) == distance(chosen, body)
}

spec fn ties(chart: Chart, size: GownSize, chosen: GownSize, body: Measurements) -> Bool {
  is_as_near(chart, size, chosen, body) and letting_out(size, body) == letting_out(chosen, body)
}
