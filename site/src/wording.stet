// How lengths and amounts are written, so that every screen agrees.
import locale
import ../../share/chart { Cm }
import ../../share/pricing { currency, Money }
import ../../share/style { Look }

pub fn cm(length: Cm) -> Text { "{length} cm" }

pub fn money(amount: Money) -> Text { locale.money(amount, currency) }

pub fn look(of: Look) -> Text {
  "{of.silhouette.label} · {of.neckline.label} · {of.shade.label}"
}
