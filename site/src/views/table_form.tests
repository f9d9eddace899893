import clock { FakeClock }
import test_tabs { BrowserTab, css }
import ../rules/fixtures { before, month, place, row, spouses, table_with }
import ../rules/office { Office }
import ../scene { half_entered_office, january_9_ms, lanes, standing }
import ../steps { click_all }

with test_tabs

fn preview(tab: BrowserTab) -> List<Text> { tab.texts(css(".preview p")) }

test "a new month starts blank, and says whom it will affect before it's saved" {
  tab = scene.open()
  tab.click("Enter April")
  expect tab.value("Spouses: Final action") == "" and tab.is_disabled("Save cutoffs")
  expect preview(tab)
    == ["No card moves so far.", "2 queues are blank, and a blank lets nobody through."]

  tab.type("Spouses: Final action", "16jun20")
  tab.type("Skilled: Final action", "u")
  expect tab.texts(css(".reading > span"))
    == ["Jun 16, 2020", "Forward 47 days", "Unavailable", "Retreated"]
  expect preview(tab) == ["Shuts out Baek.", "Opens for Cruz."]

  tab.click("Save cutoffs")
  expect lanes(tab) == ["Cruz Diaz", "Ekwe", "Baek Abara", "Faro"]
  expect standing(tab, "Baek")[1] == "Closes after Mar 31"
}

test "a retreat in this month's table pulls back the unfiled, and touches no filing or date" {
  tab = scene.open()
  tab.click("Record filing for Abara")
  tab.click("Mark as filed")
  dates = tab.texts(css(".routes small")).sorted()

  tab.click("Edit March")
  expect tab.value("Spouses: Final action") == "30APR20"
  tab.type("Spouses: Final action", "U")
  tab.type("Skilled: Final action", "01JAN14")
  expect preview(tab) == ["Shuts out Baek."]
  tab.click("Save cutoffs")
  expect lanes(tab)[2..] == ["", "Abara Faro"]
  expect standing(tab, "Baek")[1] == "Pulled back: Skilled retreated"
  expect tab.texts(css(".routes small")).sorted() == dates
}

test "a cutoff that can't be right stops the whole table from being saved" {
  tab = scene.open()
  tab.click("Enter April")
  tab.click("Repeat last month for Skilled: Final action")
  expect tab.value("Skilled: Final action") == "01JAN15"
  tab.type("Spouses: Final action", "15MAR32")
  expect tab.is_visible("That's later than the month itself.")
  tab.click("Save cutoffs")
  expect tab.is_visible("Correct or clear the cutoffs that are marked in red.")
  tab.click("Cancel")
  expect tab.is_disabled("Undo")
}

test "clearing every cutoff removes the month's table" {
  tab = scene.open()
  tab.click("Edit March")
  tab.type("Spouses: Final action", "")
  tab.type("Skilled: Final action", "")
  expect preview(tab)[0] == "Shuts out Abara and Baek."
  tab.click("Save cutoffs")
  expect tab.texts(css("h1")) == ["No cutoffs are entered for March"]
}

test "a form that was left open doesn't quietly undo another tab's retreat" {
  tab = scene.open()
  other = test_tabs.open_tab("/")
  tab.click("Edit March")
  other.click("Edit March")
  other.type("Spouses: Final action", "U")
  other.click("Save cutoffs")

  tab.click("Save cutoffs")
  expect tab.is_visible(words.changed_elsewhere) and lanes(other)[2] == "Baek"
  tab.click("Save cutoffs")
  expect lanes(other)[2] == "Abara Baek"
}

test "filling in the rest of a half-entered month says whom that shuts out" {
  var office = scene.office()
  office.enter_table(month("2027-04"), fixtures.table_of([(spouses, before("2020-05-30"))]))
  tab = scene.open_with(office)
  tab.click("Edit April")
  tab.type("Skilled: Final action", "U")
  expect preview(tab) == ["Shuts out Baek."]
  tab.click("Save cutoffs")
  expect standing(tab, "Baek")[1] == "Closes after Mar 31"
}

test "one press chooses for every queue, in that month alone, and a choice needs no cutoff" {
  tab = scene.open()
  tab.click("Edit March")
  tab.click("Dates for filing govern")
  tab.type("Spouses: Dates for filing", "16JUN20")
  expect preview(tab) == [
    "Shuts out Baek.",
    "Opens for Cruz.",
    "1 queue has a cutoff only in the chart that doesn't govern, which lets nobody through.",
  ]
  tab.click("Save cutoffs")
  expect lanes(tab)[2] == "Cruz Abara"

  tab.click("Enter April")
  expect tab.value("Spouses: Governs filing") == "final_action"
  tab.type("Skilled: Governs filing", "Dates for filing")
  tab.click("Save cutoffs")
  tab.reload()
  tab.click("Enter April")
  expect ["Spouses", "Skilled"].map(name => tab.value("{name}: Governs filing"))
    == ["final_action", "dates_for_filing"]
  tab.click("Final action governs")
  tab.click("Save cutoffs")
  expect tab.is_visible("Cleared the cutoffs for April 2027")
}

test "each chart is held against its own last cutoff, and a mistake in either stops the save" {
  var office = scene.office()
  office.enter_table(
    month("2027-03"),
    table_with([(spouses, row("30APR20", "30APR21", :dates_for_filing))]),
  )
  tab = scene.open_with(office)
  tab.click("Enter April")
  tab.click("Repeat last month for Spouses: Dates for filing")
  tab.type("Spouses: Final action", "01MAY20")
  expect tab.texts(css(".reading .movement")) == ["Forward 1 day", "No change"]

  tab.type("Skilled: Dates for filing", "soon")
  tab.click("Save cutoffs")
  expect tab.is_visible("Correct or clear the cutoffs that are marked in red.")
}

test "a form that was left open doesn't quietly undo another tab's choice or second chart" {
  (field, text) = each(("Governs filing", "Dates for filing"), ("Dates for filing", "C"))
  tab = scene.open()
  other = test_tabs.open_tab("/")
  tab.click("Edit March")
  other.click("Edit March")
  other.type("Spouses: {field}", text)
  other.click("Save cutoffs")
  saved = other.stored(:unsent, "office")

  tab.click("Save cutoffs")
  expect tab.is_visible(words.changed_elsewhere) and tab.stored(:unsent, "office") == saved
}

test "the form opens on its first cutoff, so that Enter can't change every choice" {
  tab = scene.open()
  tab.click("Edit March")
  expect tab.is_focused("Spouses: Final action")
}

const one_blank = "1 queue is blank, and a blank lets nobody through."

test "a correction's preview names the family that next month's table then shuts out" {
  set_time_limit(120s)
  with Clock = FakeClock { ms: january_9_ms } {
    tab = scene.open_with(half_entered_office())
    tab.click("Edit January")
    tab.type("EB-3: Final action", "01MAY21")
    expect preview(tab) == ["Shuts out Dar.", "February's table then shuts out Ahn.", one_blank]
    tab.click("Save cutoffs")
    expect standing(tab, "Ahn") == ["Eligible through EB-2", "Closes after Jan 31"]

    tab.click("Edit January")
    expect preview(tab) == ["No card moves so far.", one_blank]
  }
}

test "filling in last month previews the family that it marks as pulled back" {
  set_time_limit(120s)
  with Clock = FakeClock { ms: january_9_ms } {
    var office = Office()
    queue = office.add_queue("EB-2")
    office.enter_table(month("2026-11"), fixtures.table_of([(queue, before("2022-01-01"))]))
    office.enter_table(month("2027-01"), fixtures.table_of([(queue, before("2021-01-01"))]))
    _ = office.add_family("Gil", [place(queue, "2021-06-01")])
    tab = scene.open_with(office)
    click_all(tab, ["Previous month", "Enter December"])
    tab.type("EB-2: Final action", "01JAN22")
    expect preview(tab) == ["January's table then shuts out Gil."]

    click_all(tab, ["Save cutoffs", "Back to this month"])
    expect standing(tab, "Gil")[1] == "Pulled back: EB-2 retreated"
  }
}
