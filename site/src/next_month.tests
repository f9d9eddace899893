// The owner's cases for what's said when next month's table is half entered. Today is January 9,
// 2027.
import clock { FakeClock }
import test_tabs { BrowserTab, css }
import ./scene { january_9_ms, january_office, standing }

with test_tabs
with Clock = FakeClock { ms: january_9_ms }

// February has only EB-2, which shuts Ahn out of that queue.
fn open() -> BrowserTab {
  tab = scene.open_with(january_office())
  tab.click("Enter February")
  tab.type("EB-2: Final action", "01JAN21")
  tab.click("Save cutoffs")
  tab
}

fn at_risk(tab: BrowserTab) -> List<Text> { tab.texts(css("#at-risk :is(b, small)")) }

test "a row about a retreat or a switch says which queue is known to close" {
  set_time_limit(120s)
  tab = open()
  tab.click("Edit January")
  tab.type("EB-3: Final action", "18JUN21")
  tab.click("Save cutoffs")
  expect at_risk(tab)
    == ["Ahn", "A retreat of 17 days would close EB-3. EB-2 will be closed to them in February."]
  expect standing(tab, "Ahn") == ["Eligible through EB-2 and EB-3", "Only 17 days clear"]

  tab.click("Edit January")
  tab.type("EB-3: Final action", "01MAY21")
  tab.type("EB-3: Dates for filing", "01JAN23")
  tab.type("EB-3: Governs filing", "Dates for filing")
  tab.click("Save cutoffs")
  expect at_risk(tab) == [
    "Dar",
    "A retreat of 17 days would close EB-3.",
    "Ahn",
    "A switch to final action would close EB-3. EB-2 will be closed to them in February.",
  ]
}
