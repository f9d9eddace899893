// The main job, from an empty board through a warning to a filing.
import clock { FakeClock }
import test_tabs { css, open_tab }
import ./scene { january_9_ms, lanes, standing }
import ./steps { click_all }

with test_tabs

const day_ms = 86_400_000

test "a family is let in, warned and filed for, in any month" {
  set_time_limit(120s)

  // These are January 9, 2027, the last day of that year, and the first of a leap February.
  (days_later, this_month, next_month, last_day) = each(
    (0, "January", "February", "Jan 31"),
    (356, "December", "January", "Dec 31"),
    (388, "February", "March", "Feb 29"),
  )
  with Clock = FakeClock { ms: january_9_ms + days_later * day_ms } {
    tab = open_tab("/")
    click_all(tab, ["Start my own board", "Start empty", "Add queues"])
    tab.type("New queue", "F2A Mexico")
    click_all(tab, ["Add queue", "Board", "Enter {this_month}"])
    tab.type("F2A Mexico: Final action", "15MAR22")
    click_all(tab, ["Save cutoffs", "Add family"])
    tab.type("Name", "Luna")
    tab.type("Queue 1", "F2A Mexico")
    tab.type("Place-in-line date 1", "2022-03-01")
    tab.click("Save family")
    expect standing(tab, "Luna") == ["Eligible through F2A Mexico", "Only 14 days clear"]

    tab.click("Enter {next_month}")
    tab.type("F2A Mexico: Final action", "01FEB22")
    expect tab.texts(css(".preview p")) == ["Shuts out Luna."]
    tab.click("Save cutoffs")
    expect standing(tab, "Luna") == ["Eligible through F2A Mexico", "Closes after {last_day}"]
    expect tab.texts(css("#at-risk b")) == ["Luna"]
    tab.click("Waits")
    expect tab.texts(css("tbody tr"))
      == ["Luna Eligible F2A Mexico Mar 1, 2022 Open now, closed next month"]

    click_all(tab, ["Board", "Record filing for Luna", "Mark as filed"])
    expect lanes(tab) == ["", "", "", "Luna"]
    expect tab.texts(css("hgroup p")) == ["Nothing entered for {next_month} shuts anyone out."]
    expect tab.texts(css("#at-risk :is(p, li)"))
      == ["No opening is known to be closing, and none has a thin margin."]

    tab.click("Next month")
    expect lanes(tab) == ["", "", "", "Luna"]
  }
}
