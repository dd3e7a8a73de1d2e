// How lengths and amounts are written, so that every screen agrees.
import locale
import ../../share/chart { Cm, Measurements }
import ../../share/pricing { currency, Money }
import ../../share/sizing { Fit }
import ../../share/style { Look }
import ../../src/quotes { Quote }

pub fn cm(length: Cm) -> Text { "{length} cm" }

pub fn money(amount: Money) -> Text { locale.money(amount, currency) }

pub fn look(of: Look) -> Text {
  "{of.silhouette.label} · {of.neckline.label} · {of.shade.label}"
}

// `change` is negative for taking in.
pub fn alteration(change: Cm) -> Text {
  if change == 0 { return "No change" }
  if change > 0 { "Let out {cm(change)}" } else { "Take in {cm(-change)}" }
}

pub fn fit(of: Fit) -> Text {
  match of {
    :standard(size) => "Size {size.name}"
    :custom => "Custom pattern"
  }
}

pub fn girths(body: Measurements) -> Text {
  "bust {body.bust}, waist {body.waist}, hips {body.hips} cm"
}

pub fn quote(of: Quote) -> Text {
  "{fit(of.fit)} for {girths(of.fitting.body)}, at {money(of.price.total)}"
}
