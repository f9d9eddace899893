import test_tabs { css, open_tab }
import ../scene { standing }
import ../steps { click_all }

with test_tabs

test "a board can be built from nothing" {
  tab = open_tab("/")
  expect tab.count(css(".sample")) == 1
  tab.click("Start my own board")
  tab.click("Start empty")
  expect tab.count(css(".sample")) == 0 and tab.is_disabled("Add family")
  click_all(tab, ["Waits", "Cutoffs", "Board"])

  tab.click("Add queues")
  tab.type("New queue", "F3 Mexico")
  tab.click("Add queue")
  tab.click("Board")
  tab.click("Enter March 2027")
  tab.type("F3 Mexico: Final action", "C")
  tab.click("Save cutoffs")
  expect tab.count(css(".done")) == 2

  tab.click("Add the first family")
  tab.type("Name", "Luna")
  tab.type("Queue 1", "F3 Mexico")
  tab.type("Place-in-line date 1", "2026-01-01")
  tab.click("Save family")
  tab.reload()
  expect standing(tab, "Luna") == ["Eligible through F3 Mexico", "Not yet confirmed for April"]
}
