import test_tabs { BrowserTab, open_tab }
import ./rules/fixtures { day, spouses }
import ./scene { lanes }
import ./steps { click_all }

with test_tabs

test "undoing a change that couldn't be saved doesn't erase another tab's filing" {
  set_time_limit(120s)
  tab = scene.open()
  other = open_tab("/")
  tab.set_storage_full(true)
  tab.click("Start paperwork for Cruz")
  tab.set_storage_full(false)
  other.click("Record filing for Baek")
  other.click("Mark as filed")

  tab.click("Undo")
  other.reload()
  expect lanes(other)[3] == "Baek Faro"
}

// How a tab stands when another one saves.
type Lag = up_to_date | has_not_heard | failed_to_save

// Nothing here asks for a filing to go.
fn take_step(tab: BrowserTab, step: Str) {
  if tab.is_visible(step) and tab.is_enabled(step) { tab.click(step) }
}

test "whatever a tab does next, and however far behind it is, another tab's filing stays saved" {
  set_time_limit(2m)
  lag = each(Lag.up_to_date, Lag.has_not_heard, Lag.failed_to_save)
  first = each("Undo", "Redo", "Start paperwork for Baek")
  second = each("Undo", "Redo")

  // This leaves one change to undo, and one to redo.
  tab = scene.open()
  tab.set_storage_full(lag is :failed_to_save)
  click_all(tab, ["Start paperwork for Cruz", "Start paperwork for Abara", "Undo"])
  tab.set_storage_full(false)

  var theirs = scene.office()
  theirs.record_filing(theirs.families.keys()[0], spouses, day("2027-03-01"), day("2027-03-01"))
  tab.store(:unsent, "office", scene.saved_text(theirs), is_heard: lag is not :has_not_heard)

  take_step(tab, first)
  take_step(tab, second)
  tab.reload()
  expect lanes(tab)[3] == "Abara Faro"
}

test "a change that couldn't be saved can be undone, and a Redo is saved once there's room" {
  tab = scene.open()
  tab.set_storage_full(true)
  tab.click("Start paperwork for Cruz")
  tab.click("Undo")
  expect lanes(tab)[1] == "Ekwe"

  tab.set_storage_full(false)
  tab.click("Redo")
  tab.reload()
  expect lanes(tab)[1] == "Ekwe Cruz"
}
