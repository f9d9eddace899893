// The estimates that the page gives for a queue that has been closed, or has stood still. Today is
// January 9, 2027.
import clock { FakeClock }
import test_tabs { BrowserTab, css }
import ./rules/fixtures { month, place, table_of }
import ./rules/months
import ./rules/office { Office }
import ./scene { january_9_ms, january_office, standing }
import ./steps { click_all, paste }

with test_tabs
with Clock = FakeClock { ms: january_9_ms }

// EB-4 gains a month each month, to Jan 1, 2022 in January 2026, and is then U for a while. Rao is
// ten months behind that cutoff, and Sen cleared it.
fn open_after_closure(closed_months: Int) -> BrowserTab {
  var office = Office()
  queue = office.add_queue("EB-4")
  for i in 0..12 {
    cutoff = months.after(month("2021-02"), i).first_day()
    office.enter_table(months.after(month("2025-02"), i), table_of([(queue, :before(cutoff))]))
  }

  for i in 0..closed_months {
    office.enter_table(months.after(month("2026-02"), i), table_of([(queue, :unavailable)]))
  }

  _ = office.add_family("Rao", [place(queue, "2022-11-01")])
  _ = office.add_family("Sen", [place(queue, "2021-06-01")])
  scene.open_with(office)
}

test "the card, the list to start, the sheet and Waits all add each month of U to the wait" {
  set_time_limit(120s)
  (closed_months, estimate, to_start) = each(
    (12, "Estimate: about 10 months", "Sen"),
    (6, "Estimate: about 4 months", "Sen Rao"),
    (0, "Estimate: about 1 month", "Sen Rao"),
  )
  tab = open_after_closure(closed_months)
  expect standing(tab, "Rao") == [estimate]
  expect standing(tab, "Sen") == ["No cutoff to go by, but cleared the last one"]
  expect tab.texts(css("#to-start b")).join(" ") == to_start

  tab.click("Waits")
  expect tab.texts(css("tr", showing: "Rao")) == ["Rao Waiting EB-4 Nov 1, 2022 {estimate}"]
  tab.click("Open Rao")
  expect tab.texts(css(".route dd")).last() == estimate
}

test "a U for next month adds to the wait too" {
  tab = open_after_closure(12)
  tab.click("Enter February")
  tab.type("EB-4: Final action", "U")
  tab.click("Save cutoffs")
  expect standing(tab, "Rao") == ["Estimate: about 11 months"]
}

fn number(tab: BrowserTab, selector: Str, attribute: Str) -> F64 {
  tab.attribute(css(selector), attribute)?.to_float() else panic("it's a number")
}

test "the graph's estimate reaches a family's date in the month that its card gives" {
  (closed_months, wait) = each((12, 10.0), (6, 4.0))
  tab = open_after_closure(closed_months)
  tab.click("Cutoffs")
  (x1, x2) = (number(tab, ".typical", "x1"), number(tab, ".typical", "x2"))
  (y1, y2) = (number(tab, ".typical", "y1"), number(tab, ".typical", "y2"))
  level = number(tab, ".waiter + .waiter .level", "y1")
  crossing = x1 + (x2 - x1) * (level - y1) / (y2 - y1)
  expect ((crossing - number(tab, ".now", "x")) / number(tab, ".now", "width")).ceil() == wait
}

// F4 stands at 01JAN04 for 21 months, and then has these cutoffs from October to January.
fn open_after_standstill(newest: [Str]) -> BrowserTab {
  var office = january_office()
  f4 = office.queue_named("F4") else panic("it's on the board")
  _ = office.add_family("Fox", [place(f4, "2004-09-05")])
  _ = office.add_family("Hale", [place(f4, "2005-09-01")])
  rows = List.filled_by(
    25,
    i => "{months.after(month("2025-01"), i)},{if i < 21 { "01JAN04" } else { newest[i - 21] }}",
  )

  tab = scene.open_with(office)
  paste(tab, "Month,F4\n{rows.join("\n")}")
  click_all(tab, ["Save cutoffs", "Board"])
  tab
}

test "a queue that has begun to move gives an estimate, by its newest stretch" {
  set_time_limit(120s)
  tab = open_after_standstill(["01MAR04", "01MAY04", "01JUL04", "01SEP04"])
  expect standing(tab, "Fox") == ["Estimate: 1 month or more"]
  expect standing(tab, "Hale") == ["Estimate: 6 months or more"]
  expect tab.texts(css("#to-start b")) == ["Dar", "Ahn", "Fox", "Cruz"]

  tab.click("Chart F4")
  expect tab.texts(css("#pace")) == [
    "F4 typically gains 0 days a year. In its slower stretches it gains 0 days a year, and in its faster ones it gains 736 days.",
  ]
  tab.click("Waits")
  expect tab.has_text(css("tr", showing: "Fox"), "Estimate: 1 month or more")
}

test "a queue that moved once and has stood still for a stretch since isn't gaining" {
  set_time_limit(120s)
  tab = open_after_standstill(["01MAR04"; 4])
  for name in ["Fox", "Hale"] {
    expect standing(tab, name) == ["No estimate: the queue isn't gaining"]
  }
}
