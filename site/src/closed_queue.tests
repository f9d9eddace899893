// A month of U never counts as progress, wherever the page gives an estimate.
import clock { FakeClock }
import test_tabs { BrowserTab, css }
import ./rules/fixtures { month, place, table_of }
import ./rules/months
import ./rules/office { Office }
import ./scene { january_9_ms, standing }

with test_tabs
with Clock = FakeClock { ms: january_9_ms }

// EB-4 gains a month each month, to Jan 1, 2022 in January 2026, and is then U for a while. Rao is
// ten months behind that cutoff, and Sen cleared it.
fn open_after(closed_months: Int) -> BrowserTab {
  var office = Office()
  queue = office.add_queue("EB-4")
  for i in 0..12 {
    cutoff = months.after(month("2021-02"), i).first_day()
    office.enter_table(months.after(month("2025-02"), i), table_of([(queue, :before(cutoff))]))
  }

  for i in 0..closed_months {
    office.enter_table(months.after(month("2026-02"), i), table_of([(queue, :unavailable)]))
  }

  _ = office.add_family("Rao", [place(queue, "2022-11-01")])
  _ = office.add_family("Sen", [place(queue, "2021-06-01")])
  scene.open_with(office)
}

test "the card, the list to start, the sheet and Waits all add each month of U to the wait" {
  set_time_limit(120s)
  (closed_months, estimate, to_start) = each(
    (12, "Estimate: about 10 months", "Sen"),
    (6, "Estimate: about 4 months", "Sen Rao"),
    (0, "Estimate: about 1 month", "Sen Rao"),
  )
  tab = open_after(closed_months)
  expect standing(tab, "Rao") == [estimate]
  expect standing(tab, "Sen") == ["No cutoff to go by, but cleared the last one"]
  expect tab.texts(css("#to-start b")).join(" ") == to_start

  tab.click("Waits")
  expect tab.texts(css("tr", showing: "Rao")) == ["Rao Waiting EB-4 Nov 1, 2022 {estimate}"]
  tab.click("Open Rao")
  expect tab.texts(css(".route dd")).last() == estimate
}

test "a U for next month adds to the wait too" {
  tab = open_after(12)
  tab.click("Enter February")
  tab.type("EB-4: Final action", "U")
  tab.click("Save cutoffs")
  expect standing(tab, "Rao") == ["Estimate: about 11 months"]
}

fn number(tab: BrowserTab, selector: Str, attribute: Str) -> F64 {
  tab.attribute(css(selector), attribute)?.to_float() else panic("it's a number")
}

test "the chart's estimate reaches a family's date in the month that its card gives" {
  (closed_months, wait) = each((12, 10.0), (6, 4.0))
  tab = open_after(closed_months)
  tab.click("Cutoffs")
  (x1, x2) = (number(tab, ".typical", "x1"), number(tab, ".typical", "x2"))
  (y1, y2) = (number(tab, ".typical", "y1"), number(tab, ".typical", "y2"))
  level = number(tab, ".waiter + .waiter .level", "y1")
  crossing = x1 + (x2 - x1) * (level - y1) / (y2 - y1)
  expect ((crossing - number(tab, ".now", "x")) / number(tab, ".now", "width")).ceil() == wait
}
