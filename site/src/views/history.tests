import test_tabs { css }
import ../rules/fixtures { month, table_of }
import ../scene

with test_tabs

test "the history has a row for every month, and no movement across a gap" {
  var office = scene.office()
  office.enter_table(month("2027-01"), table_of([]))
  tab = scene.open_with(office)
  tab.click("Cutoffs")
  expect tab.texts(css("#history tbody tr")) == [
    "Apr 2027 Not entered Not entered",
    "Mar 2027 Now 30APR20 Forward 30 days 01JAN15 Back 151 days",
    "Feb 2027 31MAR20 01JUN15",
    "Jan 2027 Not entered Not entered",
    "Dec 2026 31JAN20 Forward 30 days 01JUN15 No change",
    "Nov 2026 01JAN20 01JUN15",
  ]
}

test "an earlier month can be added, and any month corrected" {
  tab = scene.open()
  tab.click("Cutoffs")
  tab.click("Add October 2026")
  tab.type("Spouses: Final action", "C")
  tab.click("Save cutoffs")
  tab.click("Edit November 2026")
  tab.type("Skilled: Final action", "U")
  tab.click("Save cutoffs")
  expect tab.texts(css("#history tbody tr"))[5..]
    == ["Nov 2026 01JAN20 Retreated U", "Oct 2026 C Not entered"]
}

test "leaving the board brings it back to this month" {
  tab = scene.open()
  tab.click("Previous month")
  tab.click("Cutoffs")
  tab.click("Board")
  expect tab.texts(css("output")) == ["March 2027"]
}
