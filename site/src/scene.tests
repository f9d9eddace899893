// Small offices for page tests, whose answers can be worked out by hand, and ways to open and read
// them. Unless a test sets its own clock, today is March 1, 2027.
import json { Json }
import test_tabs { BrowserTab, css, open_tab }
import ./rules/fixtures {
  before, day, month, nth_day, place, skilled, small_office, spouses, table_of,
}
import ./rules/months
import ./rules/office { Office }

// For a test that sets its own clock, this is 09:00 UTC on January 9, 2027.
pub const january_9_ms = 1_799_485_200_000

// Spouses gains 30 days a month, from Jan 1, 2020 in November to Apr 30, 2020 in March. Skilled
// stood at Jun 1, 2015 until March, when it retreated to Jan 1, 2015. April isn't entered.
pub fn office() -> Office {
  var office = small_office()
  for i in 0..5 {
    skilled_cutoff = before(if i < 4 { "2015-06-01" } else { "2015-01-01" })
    table = table_of([(spouses, :before(nth_day(30 * i))), (skilled, skilled_cutoff)])
    office.enter_table(months.after(month("2026-11"), i), table)
  }

  add_families(edit office)
  office
}

fn add_families(edit office: Office) {
  _ = office.add_family("Abara", [place(spouses, "2020-04-20")])
  _ = office.add_family("Baek", [place(spouses, "2021-04-24"), place(skilled, "2014-01-01")])
  _ = office.add_family("Cruz", [place(spouses, "2020-06-15")])
  _ = office.add_family("Diaz", [place(spouses, "2021-04-24")])
  ekwe = office.add_family("Ekwe", [place(skilled, "2015-03-01")])
  office.tick_paper(ekwe, "Passports", true)
  faro = office.add_family("Faro", [place(skilled, "2015-03-01")])
  office.record_filing(faro, skilled, day("2027-02-10"), day("2027-02-10"))
}

// EB-2 is the first queue of any test's board that has it, and EB-3 is the second.
pub const eb2 = 1
pub const eb3 = 2

// The board for tests that are set on January 9. EB-2 gains a month each month, to Jan 1, 2022, and
// EB-3 is a year later. F4 is empty.
pub fn january_office() -> Office {
  var office = Office()
  for name in ["EB-2", "EB-3", "F4"] { _ = office.add_queue(name) }
  for i in 0..12 {
    office.enter_table(
      months.after(month("2026-02"), i),
      table_of([
        (eb2, :before(months.after(month("2021-02"), i).first_day())),
        (eb3, :before(months.after(month("2022-02"), i).first_day())),
      ]),
    )
  }

  _ = office.add_family("Ahn", [place(eb2, "2021-06-01"), place(eb3, "2021-06-01")])
  _ = office.add_family("Bose", [place(eb2, "2022-07-01")])
  _ = office.add_family("Cruz", [place(eb2, "2023-03-15"), place(eb3, "2023-03-15")])
  _ = office.add_family("Dar", [place(eb3, "2022-12-15")])
  eze = office.add_family("Eze", [place(eb2, "2021-05-01"), place(eb3, "2021-05-01")])
  office.record_filing(eze, eb3, day("2027-01-05"), day("2027-01-09"))
  office
}

// February has only EB-2, which shuts Ahn out of that queue.
pub fn half_entered_office() -> Office {
  var office = january_office()
  office.enter_table(month("2027-02"), table_of([(eb2, before("2021-01-01"))]))
  office
}

// What the page keeps in storage, and puts in a backup.
pub data Stored { office: Office, is_sample: Bool = false }
pub Stored is Json { is_saved = true }

pub fn saved_text(office: Office) -> Text { json.encode(Stored { office }) }

pub fn open_saved(text: Str) -> BrowserTab {
  tab = open_tab("/")
  tab.store(:unsent, "office", text)
  tab.reload()
  tab
}

pub fn open_with(office: Office) -> BrowserTab { open_saved(saved_text(office)) }

pub fn open() -> BrowserTab { open_with(office()) }

// The names in Waiting, Preparing, Eligible and Filed.
pub fn lanes(tab: BrowserTab) -> List<Text> {
  ["waiting", "preparing", "eligible", "filed"].map(
    lane => tab.texts(css("[data-lane={lane}] h3")).join(" ")
  )
}

// The lines on a family's card that say why it's there.
pub fn standing(tab: BrowserTab, name: Str) -> List<Text> {
  tab.texts(test_tabs.in_row(name, css(".standing, .flag")))
}
