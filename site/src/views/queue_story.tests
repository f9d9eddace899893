import test_tabs { BrowserTab, css }
import ../rules/fixtures { place, spouses }
import ../scene

with test_tabs

// Turns a height in the chart back into days after Jan 1, 2020. Spouses' chart runs from 30 days
// before that to 30 days past its estimate for a year from now, which is day 480.
fn day_at(tab: BrowserTab, selector: Str, attribute: Str) -> Text {
  y = tab.attribute(css(selector), attribute)?.to_float() else panic("it has a height")
  ((350.0 - y) / 328.0 * 540.0 - 30.0).to_fixed(0)
}

test "the chart draws the cutoffs, the estimate and the families at their own dates" {
  var office = scene.office()
  _ = office.add_family("Far", [place(spouses, "2025-01-01")])
  tab = scene.open_with(office)
  tab.click("Cutoffs")
  expect tab.has_text(css("#pace"), "Spouses typically gains 360 days a year.")
  expect tab.count(css("svg .step")) == 5 and tab.count(css("svg .retreat")) == 0
  expect day_at(tab, "svg .step:last-of-type .tread", "y1") == "120"
  expect tab.attribute(css("svg .step:last-of-type .tread"), "x1")
    == tab.attribute(css("svg .now"), "x")
  expect day_at(tab, "svg .typical", "y2") == "480"
  expect day_at(tab, "svg .waiter.open .level", "y1") == "110"
  expect tab.texts(css("svg .waiter text")) == ["Abara", "Cruz", "Baek", "Diaz"]
  expect tab.texts(css("#off-chart")) == ["Off the chart: Far (Jan 2025)."]
}

test "a tile on the board opens its queue's chart, where a retreat stands out" {
  tab = scene.open()
  tab.click("Chart Skilled")
  expect tab.texts(css("#pace")) == [
    "Skilled typically loses 453 days a year. In its slower stretches it loses 604 days a year, and in its faster ones it gains 0 days.",
  ]
  expect tab.count(css("svg .retreat")) == 1
  expect tab.texts(css("svg .waiter text")) == ["Baek", "Ekwe"]
}
