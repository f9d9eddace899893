import test_tabs { css, open_tab }
import ../rules/fixtures { before, month, spouses, table_of }
import ../scene { lanes, standing }
import ../steps { click_all }

with test_tabs

test "the sheet has every queue's date, cutoffs and wait" {
  tab = scene.open()
  tab.click(css(".lane button", text: "Baek"))
  expect tab.texts(css(".route dd")) == [
    "Apr 24, 2021", "Apr 30, 2020", "Not entered", "Estimate: about 12 months",
    "Jan 1, 2014", "Jan 1, 2015", "Not entered",
  ]
}

test "a family that's about to be shut out is told how long the wait would be" {
  var office = scene.office()
  office.enter_table(month("2027-04"), table_of([(spouses, before("2020-04-10"))]))
  tab = scene.open_with(office)
  tab.click(css("#at-risk button", text: "Abara"))
  expect tab.texts(css(".route dt")).last() == "If they miss it"
  expect tab.texts(css(".route dd")).last() == "Estimate: about 2 months"
}

test "an open queue that stays open next month has no wait" {
  var office = scene.office()
  office.enter_table(month("2027-04"), table_of([(spouses, before("2020-05-30"))]))
  tab = scene.open_with(office)
  tab.click(css(".lane button", text: "Abara"))
  expect tab.texts(css(".route dt")) == ["In line since", "March cutoff", "April cutoff"]
}

test "ticking a paper starts the paperwork, and the card counts it" {
  tab = scene.open()
  tab.click("Open Diaz")
  tab.click("Passports")
  tab.click("Medical exam")
  expect tab.is_checked("Started")
  tab.click("Close")
  expect lanes(tab)[1] == "Ekwe Diaz"
  expect tab.texts(css(".papers")) == ["1 of 5 papers", "2 of 5 papers"]
}

test "a filing is withdrawn only after a yes, and the card then goes where the cutoff puts it" {
  tab = scene.open()
  tab.click("Open Faro")
  expect tab.is_visible("It was recorded against the cutoff for February 2027: Jun 1, 2015.")
  tab.click("Withdraw filing")
  tab.click("Cancel")
  expect lanes(tab)[3] == "Faro"

  tab.click("Withdraw filing")
  tab.click("Withdraw")
  tab.click("Close")
  expect lanes(tab) == ["Faro Cruz Diaz", "Ekwe", "Abara Baek", ""]
}

test "a filing outlasts the removal of its month's table, with a warning" {
  var office = scene.office()
  office.enter_table(month("2027-02"), table_of([]))
  tab = scene.open_with(office)
  expect standing(tab, "Faro") == ["Filed Feb 10, 2027 in Skilled", "Final action: 60 days short"]
  tab.click("Open Faro")
  expect tab.has_text(css(".family-sheet .alert"), "no longer covers this filing")
}

test "a family can be removed while another tab is filing for it" {
  tab = scene.open()
  other = open_tab("/")
  other.click("Record filing for Baek")
  tab.click(css(".lane button", text: "Baek"))
  tab.click("Remove")
  tab.click("Remove family")
  expect lanes(tab)[2] == "Abara"
  expect other.is_visible("That family is no longer on the board.")
}

test "a yes can't take a filing that another tab recorded while the question was open" {
  set_time_limit(120s)
  (button, yes) = each(("Withdraw filing", "Withdraw"), ("Remove", "Remove family"))
  tab = scene.open()
  other = open_tab("/")
  tab.click("Open Faro")
  tab.click(button)

  click_all(other, ["Open Faro", "Withdraw filing", "Withdraw", "Record filing"])
  other.type("Filed on", "2027-02-11")
  other.click("Mark as filed")
  other.click("Close")

  tab.click(yes)
  expect lanes(other)[3] == "Faro"
  expect standing(other, "Faro") == ["Filed Feb 11, 2027 in Skilled", "Final action: 60 days short"]
  expect tab.has_text(css(".toasts"), "so nothing was done")
}

test "a yes about one family doesn't fall on another, after a backup has been restored elsewhere" {
  (button, yes) = each(("Withdraw filing", "Withdraw"), ("Remove", "Remove family"))
  tab = scene.open()
  tab.click("Open Faro")
  tab.click(button)
  tab.store(:unsent, "office", scene.saved_text(scene.office()).replace("Faro", "Gill"))
  tab.click(yes)
  tab.reload()
  expect lanes(tab)[3] == "Gill"
}

test "a sheet whose family was removed elsewhere doesn't open again by itself" {
  tab = scene.open()
  other = open_tab("/")
  tab.click("Open Diaz")
  expect tab.count(css(".family-sheet")) == 1
  click_all(other, ["Open Diaz", "Remove", "Remove family", "Undo"])
  expect lanes(tab)[0] == "Cruz Diaz" and tab.count(css(".family-sheet")) == 0
}
