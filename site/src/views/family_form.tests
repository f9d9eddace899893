import test_tabs { css, open_tab }
import ../scene { lanes, standing }
import ../steps { click_all }

with test_tabs

test "a new family goes straight to the column that its best queue earns" {
  tab = scene.open()
  tab.click("Add family")
  tab.type("Name", " Gill ")
  tab.type("Queue 1", "Spouses")
  tab.type("Place-in-line date 1", "2020-04-30")
  tab.click("Another queue")
  tab.type("Queue 2", "Skilled")
  tab.type("Place-in-line date 2", "2014-12-31")
  tab.click("Save family")
  expect standing(tab, "Gill") == ["Eligible through Skilled", "Only 1 day clear"]
  expect tab.texts(css(".family:has([aria-label='Open Gill']) .distance"))
    == ["1 day short", "1 day clear"]
}

test "each mistake in the form is explained, and nothing is saved" {
  tab = scene.open()
  tab.click("Add family")
  expect complaint(tab) == "Give the family a name."
  tab.type("Name", "Gill")
  expect complaint(tab) == "Choose queue 1."
  tab.type("Queue 1", "Spouses")
  expect complaint(tab) == "Enter place-in-line date 1."

  // The field itself stops a year that's only half typed.
  tab.type("Place-in-line date 1", "0021-01-01")
  tab.click("Save family")
  expect tab.count(css("dialog input:invalid")) == 1
  for date in ["1949-12-31", "2027-03-02"] {
    tab.type("Place-in-line date 1", date)
    expect complaint(tab) == "Place-in-line date 1 has to be between 1950 and today."
  }

  tab.type("Place-in-line date 1", "2027-03-01")
  tab.click("Another queue")
  tab.type("Queue 2", "Spouses")
  expect complaint(tab) == "Queue 2 is already listed. Keep just the earlier date."
  tab.click("Cancel")
  expect tab.is_disabled("Undo")

  tab.click("Add family")
  expect tab.value("Name") == ""
}

fn complaint(tab: test_tabs.BrowserTab) -> Text {
  tab.click("Save family")
  tab.texts(css("dialog [role=alert]")).join(" ")
}

test "removing a row keeps the other's date" {
  tab = scene.open()
  tab.click(css(".lane button", text: "Baek"))
  tab.click("Edit")
  tab.click("Remove queue 1")
  expect tab.value("Place-in-line date 1") == "2014-01-01"
  tab.click("Save family")
  expect tab.texts(css(".route h4")).size == 1
  expect tab.texts(css(".route dd"))[0] == "Jan 1, 2014"
}

test "a filed family can be renamed, but its places are locked" {
  tab = scene.open()
  tab.click("Open Faro")
  tab.click("Edit")
  expect tab.is_disabled("Place-in-line date 1")
  tab.type("Name", "Faro-Lind")
  tab.type("Notes", "Receipt came.")
  tab.click("Save family")
  expect tab.is_visible("Receipt came.")
  tab.click("Close")
  expect lanes(tab)[3] == "Faro-Lind"
}

test "a form that was left open doesn't quietly put back a date that another tab corrected" {
  tab = scene.open()
  other = test_tabs.open_tab("/")
  for each_tab in [tab, other] {
    each_tab.click("Open Diaz")
    each_tab.click("Edit")
  }

  other.type("Place-in-line date 1", "2021-05-05")
  other.click("Save family")
  tab.type("Notes", "Called today.")
  tab.click("Save family")
  expect tab.is_visible(words.changed_elsewhere)
  expect other.texts(css(".route dd"))[0] == "May 5, 2021"
}

test "a family's name has to draw something" {
  tab = scene.open()
  tab.click("Add family")
  tab.type("Name", "\u{200e}")
  tab.type("Queue 1", "Spouses")
  tab.type("Place-in-line date 1", "2020-04-01")
  expect complaint(tab) == "Give the family a name."
}

test "adding a family to the sample is warned of but allowed, and one's own board has no warning" {
  tab = open_tab("/")
  tab.click("Add family")
  expect tab.texts(css("dialog .alert"))
    == ["This is the sample, and its cutoffs are invented. Start your own board for real families."]
  tab.type("Name", "Gill")
  tab.type("Queue 1", "F2A Worldwide")
  tab.type("Place-in-line date 1", "2020-01-01")
  tab.click("Save family")
  tab.reload()
  expect standing(tab, "Gill")[0] == "Eligible through F2A Worldwide"

  click_all(tab, ["Start my own board", "Start empty", "Add queues"])
  tab.type("New queue", "EB-4")
  tab.click("Add queue")
  tab.click("Add family")
  expect tab.is_visible("Save family") and tab.count(css("dialog .alert")) == 0
}
