import test_tabs { css, open_blank_tab }
import ./scene { lanes }

with test_tabs

// A test starts just after 09:00 UTC on March 1, when it's still February 28 in Honolulu.
test "the month that decides who is eligible is the device's own" {
  (zone, shown, eligible) = each(
    ("Pacific/Honolulu", "February 2027", "Baek Ekwe"),
    ("America/Los_Angeles", "March 2027", "Abara Baek"),
  )
  tab = open_blank_tab()
  tab.set_time_zone(zone)
  tab.visit("/")
  tab.store(:unsent, "office", scene.saved_text(scene.office()))
  tab.reload()
  expect tab.texts(css("output")) == [shown]
  expect lanes(tab)[2].split(' ').list().sorted().join(" ") == eligible
}

test "the board changes tables at the device's midnight" {
  tab = open_blank_tab()
  tab.set_time_zone("Pacific/Honolulu")
  tab.visit("/")
  tab.store(:unsent, "office", scene.saved_text(scene.office()))
  tab.reload()
  test_tabs.wait(59m)
  expect lanes(tab)[1] == ""
  test_tabs.wait(62s)
  expect lanes(tab)[1..3] == ["Ekwe", "Abara Baek"]
}

test "a board that was left on next month follows the calendar once that month has come" {
  set_time_limit(120s)
  tab = scene.open()
  tab.click("Next month")
  test_tabs.wait(62 * 24h)
  expect tab.texts(css("output")) == ["May 2027"]
}
