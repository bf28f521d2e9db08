// The ids of a tile's elements, which are how the page finds them and tells whose they are.
import ./rules/catalog { Metric }

pub fn wide(metric: Metric) -> HtmlName { "tile-{metric.name}" }

// The part of the wide tile that moves it, as opposed to its grips.
pub fn wide_body(metric: Metric) -> HtmlName { "body-{metric.name}" }

pub fn narrow(metric: Metric) -> HtmlName { "narrow-{metric.name}" }

// Whose tile has this id, in either layout.
pub fn metric_of(id: Str) -> Metric? {
  Metric.all.first_where(metric => id == wide(metric) or id == narrow(metric))
}

test "a tile's id names its metric in either layout" {
  metric = each(Metric.all)
  expect metric_of(wide(metric)) == metric and metric_of(narrow(metric)) == metric
}

expect metric_of("narrow-note") is none
