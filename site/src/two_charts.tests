// A queue that has both charts. Today is January 9, 2027.
import clock { FakeClock }
import json
import test_tabs { BrowserTab, css, open_tab, wait }
import ./rules/cutoffs { Row }
import ./rules/fixtures { month, place, row, table_with }
import ./rules/months
import ./rules/office { Office }
import ./scene { Stored, eb2, january_9_ms, lanes, standing }
import ./steps { backup_of, click_all, paste, upload }

with test_tabs
with Clock = FakeClock { ms: january_9_ms }

// Final action gains a month each month, to Jan 1, 2022, and governs. Dates for filing are a year
// later.
fn first_office() -> Office {
  var office = Office()
  _ = office.add_queue("EB-2")
  for i in 0..12 {
    both = Row {
      final_action: :before(months.after(month("2021-02"), i).first_day()),
      dates_for_filing: :before(months.after(month("2022-02"), i).first_day()),
    }

    office.enter_table(months.after(month("2026-02"), i), table_with([(eb2, both)]))
  }

  for (name, date) in [
    ("Ahn", "2021-06-01"), ("Bose", "2022-07-01"), ("Cruz", "2023-03-15"), ("Dar", "2023-10-15"),
  ] {
    _ = office.add_family(name, [place(eb2, date)])
  }

  office
}

// Opens a month's form, types into EB-2's fields and saves. Returns what the preview said.
fn enter(tab: BrowserTab, button: Str, fields: [(Str, Str)]) -> ignorable List<Text> {
  tab.click(button)
  for (field, text) in fields { tab.type("EB-2: {field}", text) }
  preview = tab.texts(css(".preview :is(.danger, .success)"))
  tab.click("Save cutoffs")
  preview
}

// Dates for filing govern January, which lets Bose in.
fn open_with_january_switched() -> BrowserTab {
  tab = scene.open_with(first_office())
  expect enter(tab, "Edit January", [("Governs filing", "Dates for filing")]) == ["Opens for Bose."]
  tab
}

fn first_lines(tab: BrowserTab, names: [Str]) -> List<Text> {
  names.map(name => standing(tab, name)[0])
}

test "while Final action governs, Dates for filing let nobody file" {
  tab = scene.open_with(first_office())
  expect lanes(tab) == ["Bose Cruz Dar", "", "Ahn", ""]
  expect first_lines(tab, ["Ahn", "Bose", "Cruz", "Dar"]) == [
    "Eligible through EB-2",
    "Estimate: about 6 months",
    "Estimate: about 15 months",
    "Estimate: about 22 months",
  ]

  tab.click(css(".lane button", text: "Bose"))
  tab.click("Record filing")
  expect tab.value("Filed on") == "2027-01-09" and tab.is_disabled("Mark as filed")
  expect tab.texts(css("dialog [role=alert]")) == [
    "The cutoff that would let this family through in January 2027 is in a chart that doesn't govern.",
  ]
}

test "the list to start takes those whom Dates for filing would let through, or nearly" {
  tab = scene.open_with(first_office())
  expect tab.texts(css("#to-start b")) == ["Ahn", "Bose", "Cruz"]
  expect tab.texts(css("#to-start small")) == [
    "EB-2 · Already open",
    "EB-2 · If dates for filing govern",
    "EB-2 · If dates for filing govern",
  ]
}

test "the cards and Waits estimate by the chart that last governed" {
  tab = open_with_january_switched()
  expect first_lines(tab, ["Cruz", "Dar"])
    == ["Estimate: about 3 months", "Estimate: about 10 months"]
  expect tab.texts(css("#to-start small")).last() == "EB-2 · Estimate: about 3 months"
  tab.click("Waits")
  expect tab.texts(css("tr", showing: "Dar"))
    == ["Dar Waiting EB-2 Oct 15, 2023 Estimate: about 10 months"]
}

test "Final action puts a family on the list while Dates for filing are unavailable" {
  var office = first_office()
  for name in office.tables.months() {
    closed = Row {
      ..office.tables.row(name, eb2),
      dates_for_filing: :unavailable,
      governing: :dates_for_filing,
    }

    office.enter_table(name, table_with([(eb2, closed)]))
  }

  tab = scene.open_with(office)
  expect tab.texts(css("#to-start :is(b, small)")) == ["Ahn", "EB-2 · If final action governs"]
  expect tab.has_text(css("#unjudged"), "This leaves out 3 families")
}

test "a cutoff for next month that doesn't govern promises no opening" {
  tab = open_with_january_switched()
  enter(tab, "Enter February", [("Dates for filing", "01APR23")])
  expect standing(tab, "Cruz") == ["No cutoff to go by, but cleared the last one"]
  expect tab.texts(css("hgroup p")) == ["February's governing cutoffs aren't entered yet."]
  expect standing(tab, "Bose")[1] == "A switch to final action would close it"
}

test "choosing Dates for filing opens the queue by that chart, and the cards say so" {
  tab = open_with_january_switched()
  expect standing(tab, "Ahn")
    == ["Eligible through EB-2 (dates for filing)", "Not yet confirmed for February"]
  expect standing(tab, "Bose")
    == ["Eligible through EB-2 (dates for filing)", "A switch to final action would close it"]
  expect tab.texts(css("#at-risk :is(b, small)"))
    == ["Bose", "A switch to final action would close EB-2."]
}

test "a governing cutoff that's blank lets nobody through, and pulls nobody back" {
  tab = open_with_january_switched()
  expect enter(tab, "Edit January", [("Dates for filing", "")]) == ["Shuts out Ahn and Bose."]
  expect lanes(tab) == ["Ahn Bose Cruz Dar", "", "", ""] and tab.count(css(".flag")) == 0
  expect standing(tab, "Ahn") == ["No cutoff to go by, but cleared the last one"]
  tab.click(css(".lane button", text: "Ahn"))
  tab.click("Record filing")
  expect tab.is_disabled("Mark as filed")
}

// February goes back to Final action, which shuts Bose out again.
fn open_with_february_entered() -> BrowserTab {
  tab = open_with_january_switched()
  tab.click("Enter February")
  expect tab.value("EB-2: Governs filing") == "final_action"
  tab.click("Cancel")
  expect enter(tab, "Enter February", [
    ("Final action", "01FEB22"), ("Dates for filing", "01APR23"),
  ]) == ["Shuts out Bose."]
  tab
}

test "the heading, the sheet and Month by month give both cutoffs, and mark the one that governs" {
  set_time_limit(120s)
  tab = open_with_february_entered()
  expect tab.texts(css(".tile .label")) == ["Final action", "Dates for filing Governs"]
  expect tab.texts(css(".flaps")).map(text => text.replace(" ", "")) == ["01JAN22", "01JAN23"]
  expect tab.texts(css(".tile .movement")) == ["Forward 31 days", "Forward 31 days"]
  expect tab.texts(css(".tile .next")) == ["February: 01FEB22, governs", "February: 01APR23"]
  expect tab.count(css(".tile .danger")) == 0

  tab.click("Next month")
  expect tab.texts(css(".tile .label")) == ["Final action Governs", "Dates for filing"]
  expect tab.texts(css(".tile .movement")) == ["Forward 31 days", "Forward 90 days"]

  tab.click("Cutoffs")
  expect tab.texts(css("#history tbody tr"))[..2] == [
    "Feb 2027 Final action Governs 01FEB22 Forward 31 days Dates for filing 01APR23 Forward 90 days",
    "Jan 2027 Now Final action 01JAN22 Forward 31 days Dates for filing Governs 01JAN23 Forward 31 days",
  ]

  click_all(tab, ["Board", "Open Dar"])
  expect tab.texts(css(".route :is(dt, dd)"))[2..] == [
    "January cutoffs", "Final action: Jan 1, 2022", "Dates for filing: Jan 1, 2023 Governs",
    "February cutoffs", "Final action: Feb 1, 2022 Governs", "Dates for filing: Apr 1, 2023",
    "Wait, by final action", "Estimate: about 22 months",
  ]
}

test "the graph draws both lines, each with its own pace, and a switch is no retreat" {
  tab = open_with_february_entered()
  tab.click("Cutoffs")
  for chart in ["final_action", "dates_for_filing"] {
    expect tab.count(css("svg [data-chart={chart}] .step")) == 13
    expect tab.count(css("svg [data-chart={chart}] .fan")) == 1
  }

  // Final action ends on Feb 1, 2022, which is where Dates for filing began.
  expect tab.attribute(css("[data-chart=final_action] .step:last-of-type .tread"), "y1")
    == tab.attribute(css("[data-chart=dates_for_filing] .step:first-of-type .tread"), "y1")
  expect tab.count(css("svg .retreat")) == 0
  expect tab.texts(css(".key .cutoff")) == ["Final action", "Dates for filing"]
  expect tab.texts(css("#pace p")).map(text => Text(text.cut('.').0)) == [
    "By final action, EB-2 typically gains 367 days a year",
    "By dates for filing, EB-2 typically gains 367 days a year",
  ]
}

fn wait_until_february(tab: BrowserTab) {
  wait(23 * 24h)
  expect tab.texts(css("h1"))[0].ends_with("may file in February")
}

test "a switch back to Final action is warned of, and then isn't called a retreat" {
  set_time_limit(120s)
  tab = open_with_february_entered()
  expect standing(tab, "Bose")[1] == "Closes after Jan 31"
  expect standing(tab, "Cruz") == ["Estimate: about 15 months"]

  wait_until_february(tab)
  expect lanes(tab) == ["Bose Cruz Dar", "", "Ahn", ""]
  expect standing(tab, "Bose")[1] == "Pulled back: EB-2 switched to final action"
  expect tab.texts(css("hgroup p"))
    == ["March's cutoffs aren't entered yet. A switch of charts has pulled back 1 family."]
}

test "Dates for filing that go on governing can open a queue, or retreat" {
  set_time_limit(120s)
  tab = open_with_february_entered()
  expect enter(tab, "Edit February", [("Governs filing", "Dates for filing")])
    == ["Opens for Bose and Cruz."]
  expect standing(tab, "Bose")[1] == "Still eligible in February"
  expect standing(tab, "Cruz") == ["Opens in February"]

  enter(tab, "Edit February", [("Dates for filing", "01JUN22")])
  tab.click("Next month")
  expect tab.texts(css(".tile .movement")) == ["Forward 31 days", "Back 214 days"]
  wait_until_february(tab)
  expect standing(tab, "Bose")[1] == "Pulled back: EB-2 retreated"
}

fn open_with_bose_filed() -> BrowserTab {
  tab = open_with_january_switched()
  tab.click("Record filing for Bose")
  tab.type("Filed on", "2027-01-08")
  expect tab.is_checked("EB-2 (dates for filing), cutoff Jan 1, 2023")
  tab.click("Mark as filed")
  tab
}

const filed = "Filed Jan 8, 2027 in EB-2 (dates for filing)"

test "a filing keeps its chart through a change of choice, a reload and a backup" {
  set_time_limit(120s)
  lines: List<Text> = [filed, "Final action: 182 days short"]
  tab = open_with_bose_filed()
  expect standing(tab, "Bose") == lines
  enter(tab, "Edit January", [("Governs filing", "Final action"), ("Dates for filing", "")])
  expect standing(tab, "Bose") == lines
  tab.reload()
  expect standing(tab, "Bose") == lines

  backup = backup_of(tab)
  other = open_tab("/", browser: "other")
  upload(other, backup)
  expect standing(other, "Bose") == lines
  other.click("Open Bose")
  expect other.texts(css(".record"))
    == ["It was recorded against the cutoff for January 2027: Jan 1, 2023 (dates for filing)."]
}

test "a filed card follows the shown month's Final action, and stays in Filed" {
  set_time_limit(120s)
  tab = open_with_bose_filed()
  enter(tab, "Edit January", [("Governs filing", "Final action"), ("Dates for filing", "")])
  for (cutoff, line) in [
    ("01JUL22", "Final action: 1 day short"),
    ("02JUL22", "Final action reached"),
    ("C", "Final action reached"),
    ("U", "Final action: unavailable"),
  ] {
    enter(tab, "Edit January", [("Final action", cutoff)])
    expect standing(tab, "Bose") == [filed, line] and lanes(tab)[3] == "Bose"
  }

  enter(tab, "Edit January", [("Final action", "")])
  expect standing(tab, "Bose") == [filed, "Final action: not entered"]
  tab.click("Previous month")
  expect standing(tab, "Bose") == [filed, "Final action: 213 days short"]
}

fn paste_january(tab: BrowserTab, is_ticked: Bool) {
  paste(tab, "Month,EB-2\nJanuary 2027,01FEB23", :dates_for_filing, is_ticked)
  click_all(tab, ["Save cutoffs", "Board"])
}

test "pasted Dates for filing govern only if they're ticked, and only where they're pasted" {
  set_time_limit(120s)
  var office = first_office()
  (f2a, january) = (office.add_queue("F2A"), month("2027-01"))
  office.enter_table(january, table_with([
    (eb2, row("01JAN22", "01JAN23")),
    (f2a, row("01JAN24", "")),
  ]))
  _ = office.add_family("Eze", [place(eb2, "2022-07-01"), place(f2a, "2023-06-01")])
  tab = scene.open_with(office)
  columns = lanes(tab)
  paste_january(tab, false)
  expect lanes(tab) == columns and standing(tab, "Eze")[0] == "Eligible through F2A"

  paste_january(tab, true)
  expect standing(tab, "Eze")
    == ["Eligible through EB-2 (dates for filing) and F2A", "Not yet confirmed for February"]
  office.enter_table(january, table_with([
    (eb2, row("01JAN22", "01FEB23", :dates_for_filing)),
    (f2a, row("01JAN24", "")),
  ]))
  expect json.try_decode<Stored>(tab.stored(:unsent, "office") else "")?.office == office

  tab.click("Undo")
  expect standing(tab, "Eze")[0] == "Eligible through F2A"
}

test "a change to either chart or to the choice reaches another tab, and is undone by itself" {
  set_time_limit(120s)
  tab = scene.open_with(first_office())
  other = open_tab("/")
  var shown = List<List<Text>>()
  for change in [
    ("Dates for filing", "C"),
    ("Dates for filing", "U"),
    ("Governs filing", "Dates for filing"),
    ("Final action", "U"),
  ] {
    shown.push(other.texts(css(".tile")))
    enter(tab, "Edit January", [change])
    expect other.texts(css(".tile")) != shown.last()
  }

  for earlier in shown.reversed() {
    tab.click("Undo")
    expect other.texts(css(".tile")) == earlier
  }

  expect tab.is_disabled("Undo")
}
