// How lengths and amounts are written, so that every screen agrees.
import locale
import ../../share/chart { Cm, Measurements, Point }
import ../../share/pricing { currency, Money }
import ../../share/rounds { Round }
import ../../share/sizing { Fit }
import ../../share/style { Look }
import ../../src/quotes { Quote }

pub fn cm(length: Cm) -> Text { "{length} cm" }

pub fn money(amount: Money) -> Text { locale.money(amount, currency) }

pub fn look(of: Look) -> Text {
  "{of.silhouette.label} · {of.neckline.label} · {of.shade.label}"
}

// `change` is negative for taking in.
pub fn alteration(change: Cm) -> Text {
  if change == 0 { return "No change" }
  if change > 0 { "Let out {cm(change)}" } else { "Take in {cm(-change)}" }
}

pub fn fit(of: Fit) -> Text {
  match of {
    :standard(size) => "Size {size.name}"
    :custom => "Custom pattern"
  }
}

pub fn girths(body: Measurements) -> Text {
  "bust {body.bust}, waist {body.waist}, hips {body.hips} cm"
}

pub fn quote(of: Quote) -> Text {
  "{fit(of.fit)} for {girths(of.fitting.body)}, at {money(of.price.total)}"
}

pub fn hem(taken: Cm) -> Text {
  if taken == 0 { "No change" } else { "Shorten {cm(taken)}" }
}

// `tightness` is negative for a point that's too loose.
pub fn misfit(tightness: Cm) -> Text? {
  if tightness == 0 { return none }
  if tightness > 0 { "Stays {cm(tightness)} too tight" } else { "Stays {cm(-tightness)} too loose" }
}

// Each point that stays too tight or too loose, or none if they all fit.
pub fn misfits(tightness: fn(Point) -> Cm) -> Text? {
  parts =
    Point.all.filter_map(point => "{point.label}: {(try misfit(tightness(point))).lower_ascii()}")
  if parts.is_empty() { none } else { parts.join(" · ") }
}

// What's done at each point that changes, and to the hem.
pub fn work(of: Round) -> Text {
  var parts = Point.all
    .filter(point => of.alteration(point) != 0)
    .map(point => "{point.label}: {alteration(of.alteration(point)).lower_ascii()}")
  if of.hem > 0 { parts.push("Hem: shorten {cm(of.hem)}") }
  parts.join(" · ")
}

pub fn round(of: Round) -> Text {
  if of.has_work() { "{work(of)}, for {money(of.charge)}" } else { "No work needed" }
}
