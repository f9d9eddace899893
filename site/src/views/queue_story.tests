import clock { FakeClock }
import test_tabs { BrowserTab, css }
import ../rules/fixtures { before, month, place, spouses, table_of }
import ../scene { eb2, january_9_ms, january_office }
import ../steps { click_all, paste }

with test_tabs

// Turns a height in Spouses' graph back into days after Jan 1, 2020. The graph starts 30 days
// before that, and ends 30 days past its fastest estimate.
fn to_day(height: Str?, last_day: F64) -> Text {
  y = height?.to_float() else panic("it has a height")
  ((350.0 - y) / 328.0 * (last_day + 30.0) - 30.0).to_fixed(0)
}

// In the plain scene, the estimate reaches day 480.
fn day_at(tab: BrowserTab, selector: Str, attribute: Str) -> Text {
  to_day(tab.attribute(css(selector), attribute), 510.0)
}

test "the graph draws the cutoffs, the estimate and the families at their own dates" {
  var office = scene.office()
  _ = office.add_family("Far", [place(spouses, "2025-01-01")])
  tab = scene.open_with(office)
  tab.click("Cutoffs")
  expect tab.has_text(css("#pace"), "Spouses typically gains 360 days a year.")
  expect tab.count(css("svg .step")) == 5 and tab.count(css("svg .retreat")) == 0
  expect day_at(tab, "svg .step:last-of-type .tread", "y1") == "120"
  expect tab.attribute(css("svg .step:last-of-type .tread"), "x1")
    == tab.attribute(css("svg .now"), "x")
  expect day_at(tab, "svg .typical", "y2") == "480"
  expect day_at(tab, "svg .waiter.open .level", "y1") == "110"
  expect tab.texts(css("svg .waiter text")) == ["Abara", "Cruz", "Baek", "Diaz"]
  expect tab.texts(css("#off-graph")) == ["Off the chart: Far (Jan 2025)."]
}

test "a tile on the board opens its queue's graph, where a retreat stands out" {
  tab = scene.open()
  tab.click("Chart Skilled")
  expect tab.texts(css("#pace")) == [
    "Skilled typically loses 453 days a year. In its slower stretches it loses 604 days a year, and in its faster ones it gains 0 days.",
  ]
  expect tab.count(css("svg .retreat")) == 1
  expect tab.texts(css("svg .waiter text")) == ["Baek", "Ekwe"]
}

test "the estimate fans out from next month's cutoff, between the slower and the faster pace" {
  // With April at day 180, the paces are 360, 432 and 450 days a year. Eleven months of those reach
  // days 510, 576 and 592, so the graph ends at day 622.
  var office = scene.office()
  office.enter_table(month("2027-04"), table_of([(spouses, before("2020-06-29"))]))
  tab = scene.open_with(office)
  tab.click("Cutoffs")
  corners = tab.attribute(css("svg .fan"), "points") else ""
  days = corners.split(' ').list().map(corner => to_day(corner.cut(',').1, 622.0))
  expect days == ["180", "592", "510"]
  expect to_day(tab.attribute(css("svg .typical"), "y2"), 622.0) == "576"
}

test "a queue that has only just opened up has a graph with no estimate" {
  set_time_limit(120s)
  with Clock = FakeClock { ms: january_9_ms } {
    tab = scene.open_with(january_office())
    paste(tab, "Month,F4\n2026-12,U\n2027-01,01JAN04")
    click_all(tab, ["Save cutoffs", "Board"])
    expect tab.texts(css(".tile:has([aria-label='Chart F4']) .movement")) == ["Opened up"]

    tab.click("Chart F4")
    expect tab.texts(css("#pace"))
      == ["F4 has too few dated cutoffs to estimate from. Five months in a row are enough."]
    expect tab.count(css("svg .step")) == 1 and tab.count(css("svg :is(.fan, .typical)")) == 0
  }
}

test "a graph shortens a long name, and labels its families' lines only up to 20 of them" {
  set_time_limit(120s)
  with Clock = FakeClock { ms: january_9_ms } {
    var office = january_office()
    office.rename_family(office.families.keys()[1], "Bose-Wolfeschlegelsteinhausen")
    tab = scene.open_with(office)
    tab.click("Chart EB-2")
    expect tab.texts(css("svg .waiter text")) == ["Ahn", "Bose-Wolfeschlegelst…"]
    expect tab.texts(css("#off-graph")) == ["Off the chart: Cruz (Mar 2023)."]

    for number in 1..=19 {
      _ = office.add_family("July {number}", [place(eb2, "2021-07-{number.zero_pad(2)}")])
      if number < 18 { continue }
      tab.store(:unsent, "office", scene.saved_text(office))
      expect (tab.count(css("svg .waiter")), tab.count(css("svg .waiter text")))
        == if number == 18 { (20, 20) } else { (21, 0) }
    }
  }
}
