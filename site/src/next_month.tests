// The owner's cases for what's said when next month's table is half entered. Today is January 9,
// 2027.
import clock { FakeClock }
import test_tabs { BrowserTab, css }
import ./rules/fixtures { before, month, place, table_of }
import ./rules/office { Office }
import ./scene { january_9_ms, january_office, standing }
import ./steps { click_all }

with test_tabs
with Clock = FakeClock { ms: january_9_ms }

// February has only EB-2, which shuts Ahn out of that queue.
fn open() -> BrowserTab {
  tab = scene.open_with(january_office())
  tab.click("Enter February")
  tab.type("EB-2: Final action", "01JAN21")
  tab.click("Save cutoffs")
  tab
}

fn at_risk(tab: BrowserTab) -> List<Text> { tab.texts(css("#at-risk :is(b, small)")) }

test "a row about a retreat or a switch says which queue is known to close" {
  set_time_limit(120s)
  tab = open()
  tab.click("Edit January")
  tab.type("EB-3: Final action", "18JUN21")
  tab.click("Save cutoffs")
  expect at_risk(tab)
    == ["Ahn", "A retreat of 17 days would close EB-3. EB-2 will be closed to them in February."]
  expect standing(tab, "Ahn") == ["Eligible through EB-2 and EB-3", "Only 17 days clear"]

  tab.click("Edit January")
  tab.type("EB-3: Final action", "01MAY21")
  tab.type("EB-3: Dates for filing", "01JAN23")
  tab.type("EB-3: Governs filing", "Dates for filing")
  tab.click("Save cutoffs")
  expect at_risk(tab) == [
    "Dar",
    "A retreat of 17 days would close EB-3.",
    "Ahn",
    "A switch to final action would close EB-3. EB-2 will be closed to them in February.",
  ]
}

const one_blank = "1 queue is blank, and a blank lets nobody through."

fn preview(tab: BrowserTab) -> List<Text> { tab.texts(css(".preview p")) }

test "a correction's preview names the family that next month's table then shuts out" {
  set_time_limit(120s)
  tab = open()
  tab.click("Edit January")
  tab.type("EB-3: Final action", "01MAY21")
  expect preview(tab) == ["Shuts out Dar.", "February's table then shuts out Ahn.", one_blank]
  tab.click("Save cutoffs")
  expect standing(tab, "Ahn") == ["Eligible through EB-2", "Closes after Jan 31"]

  tab.click("Edit January")
  expect preview(tab) == ["No card moves so far.", one_blank]
}

test "filling in last month previews the family that it marks as pulled back" {
  set_time_limit(120s)
  var office = Office()
  queue = office.add_queue("EB-2")
  office.enter_table(month("2026-11"), table_of([(queue, before("2022-01-01"))]))
  office.enter_table(month("2027-01"), table_of([(queue, before("2021-01-01"))]))
  _ = office.add_family("Gil", [place(queue, "2021-06-01")])
  tab = scene.open_with(office)
  click_all(tab, ["Previous month", "Enter December"])
  tab.type("EB-2: Final action", "01JAN22")
  expect preview(tab) == ["January's table then shuts out Gil."]

  click_all(tab, ["Save cutoffs", "Back to this month"])
  expect standing(tab, "Gil")[1] == "Pulled back: EB-2 retreated"
}
