// The owner's cases for showing one queue at a time. Today is January 9, 2027.
import clock { FakeClock }
import test_tabs { BrowserTab, css }
import ./rules/fixtures { day, month, place, table_of }
import ./rules/months
import ./rules/office { Office }
import ./scene { january_9_ms, lanes, standing }

with test_tabs
with Clock = FakeClock { ms: january_9_ms }

const eb2 = 1
const eb3 = 2

// EB-2 gains a month each month, to Jan 1, 2022, and EB-3 is a year later. F4 is empty.
fn first_office() -> Office {
  var office = Office()
  for name in ["EB-2", "EB-3", "F4"] { _ = office.add_queue(name) }
  for i in 0..12 {
    office.enter_table(
      months.after(month("2026-02"), i),
      table_of([
        (eb2, :before(months.after(month("2021-02"), i).first_day())),
        (eb3, :before(months.after(month("2022-02"), i).first_day())),
      ]),
    )
  }

  _ = office.add_family("Ahn", [place(eb2, "2021-06-01"), place(eb3, "2021-06-01")])
  _ = office.add_family("Bose", [place(eb2, "2022-07-01")])
  _ = office.add_family("Cruz", [place(eb2, "2023-03-15"), place(eb3, "2023-03-15")])
  _ = office.add_family("Dar", [place(eb3, "2022-12-15")])
  eze = office.add_family("Eze", [place(eb2, "2021-05-01"), place(eb3, "2021-05-01")])
  office.record_filing(eze, eb3, day("2027-01-05"), day("2027-01-09"))
  office
}

fn open() -> BrowserTab { scene.open_with(first_office()) }

fn expect_first_lists(tab: BrowserTab) {
  expect tab.texts(css("#at-risk :is(h2, b)")) == ["About to lose their opening (1)", "Dar"]
  expect tab.texts(css("#to-start :is(h2, b)")) == ["Start paperwork now (3)", "Dar", "Ahn", "Cruz"]
}

fn expect_first_board(tab: BrowserTab) {
  expect lanes(tab) == ["Cruz Bose", "", "Dar Ahn", "Eze"]
  expect standing(tab, "Ahn")[0] == "Eligible through EB-2 and EB-3"
  expect standing(tab, "Dar") == ["Eligible through EB-3", "Only 17 days clear"]
  expect standing(tab, "Cruz") == ["Estimate: about 3 months"]
  expect standing(tab, "Bose") == ["Estimate: about 6 months"]
  expect_first_lists(tab)
}

test "the board starts on all queues, and each list's title has its count" {
  expect_first_board(open())
}

test "an empty list's title has no count" {
  tab = open()
  for name in ["Dar", "Ahn"] { tab.click("Start paperwork for {name}") }
  expect tab.texts(css("#to-start h2")) == ["Start paperwork now (1)"]
  tab.click("Start paperwork for Cruz")
  expect tab.texts(css("#to-start h2")) == ["Start paperwork now"]
}

fn enter_february(tab: BrowserTab, eb2_cutoff: Str = "01JAN21") {
  tab.click("Enter February")
  tab.type("EB-2: Final action", eb2_cutoff)
  tab.type("EB-3: Final action", "01APR23")
  expect tab.value("F4: Final action") == ""
  tab.click("Save cutoffs")
}

fn sheet_standing(tab: BrowserTab) -> List<Text> { tab.texts(css("dialog :is(.standing, .flag)")) }

test "a card and its sheet say when next month's opening is in another queue" {
  tab = open()
  enter_february(tab, eb2_cutoff: each("01JAN21", ""))
  expect standing(tab, "Ahn") == ["Eligible through EB-2 and EB-3", "Still eligible in February"]

  tab.click("Edit January")
  tab.type("EB-3: Final action", "U")
  tab.click("Save cutoffs")
  lines: List<Text> = ["Eligible through EB-2", "Still eligible in February, in another queue"]
  expect standing(tab, "Ahn") == lines
  tab.click(css(".lane button", text: "Ahn"))
  expect sheet_standing(tab) == lines
}
