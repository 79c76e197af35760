// How the page writes the mill's figures.
import locale
import ../../share/cloth { Defect }
import ../../share/units { Lira, Meters, PointsPerMeter }
import ../../src/plan_view { Sale }

pub fn meters(length: Meters) -> Text { "{locale.number(length, decimals: 2)} m" }

pub fn lira(amount: Lira) -> Text { "₺{locale.number(amount, decimals: 2)}" }
pub fn limit(rate: PointsPerMeter) -> Text { locale.number(rate, decimals: 2) }

// Where something is on a roll, as in "12.40 – 12.90 m". A spot has just one position.
pub fn span(from: Meters, to: Meters) -> Text {
  if from == to { meters(from) } else { "{locale.number(from, decimals: 2)} – {meters(to)}" }
}

pub fn share(part: Meters, whole: Meters) -> Text {
  "{locale.number(100.0 * F64(part) / F64(whole), decimals: 1)}%"
}

pub fn points(count: Int) -> Text { count.with_noun("point", "points") }

// This rounds up, so that cloth which is over a limit never looks as if it met it.
pub fn points_per_meter(count: Int, length: Meters) -> Text {
  limit(PointsPerMeter.units((count * 100 * 100).ceil_div(length.units)))
}

// Reads as "Order E-1 · Ege · First". The order comes first, since a narrow label is cut short.
pub fn sold_as(sale: Sale) -> Text {
  grade = "{sale.buyer} · {sale.grade}"
  if sale.order is some(number) { "Order {number} · {grade}" } else { grade }
}

// Reads as "stain at 12.40 – 12.90 m".
pub fn defect(found: Defect) -> Text {
  what = if found.kind is :other { "defect" } else { found.kind.label.lower_ascii() }
  "{what} at {span(found.start, found.end)}"
}
