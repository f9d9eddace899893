// The owner's case of a queue that moves after a long standstill. Today is January 9, 2027.
import clock { FakeClock }
import test_tabs { BrowserTab, css }
import ./rules/fixtures { month, place }
import ./rules/months
import ./scene { january_9_ms, january_office, standing }
import ./steps { click_all, paste }

with test_tabs
with Clock = FakeClock { ms: january_9_ms }

// F4 stands at 01JAN04 for 21 months, and then has these cutoffs from October to January.
fn open(newest: [Str]) -> BrowserTab {
  var office = january_office()
  f4 = office.queue_named("F4") else panic("it's on the board")
  _ = office.add_family("Fox", [place(f4, "2004-09-05")])
  _ = office.add_family("Hale", [place(f4, "2005-09-01")])
  rows = List.filled_by(
    25,
    i => "{months.after(month("2025-01"), i)},{if i < 21 { "01JAN04" } else { newest[i - 21] }}",
  )

  tab = scene.open_with(office)
  paste(tab, "Month,F4\n{rows.join("\n")}")
  click_all(tab, ["Save cutoffs", "Board"])
  tab
}

test "a queue that has begun to move gives an estimate, by its newest stretch" {
  set_time_limit(120s)
  tab = open(["01MAR04", "01MAY04", "01JUL04", "01SEP04"])
  expect standing(tab, "Fox") == ["Estimate: 1 month or more"]
  expect standing(tab, "Hale") == ["Estimate: 6 months or more"]
  expect tab.texts(css("#to-start b")) == ["Dar", "Ahn", "Fox", "Cruz"]

  tab.click("Chart F4")
  expect tab.texts(css("#pace")) == [
    "F4 typically gains 0 days a year. In its slower stretches it gains 0 days a year, and in its faster ones it gains 736 days.",
  ]
  tab.click("Waits")
  expect tab.has_text(css("tr", showing: "Fox"), "Estimate: 1 month or more")
}

test "a queue that moved once and has stood still for a stretch since isn't gaining" {
  set_time_limit(120s)
  tab = open(["01MAR04"; 4])
  for name in ["Fox", "Hale"] {
    expect standing(tab, name) == ["No estimate: the queue isn't gaining"]
  }
}
