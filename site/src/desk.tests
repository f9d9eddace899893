// Saving and Undo, in one tab and in two. Saves that fail are in unsaved.tests.
import clock { FakeClock }
import test_tabs { BrowserTab, css, open_tab }
import ./rules/fixtures { day, spouses }
import ./scene { january_9_ms, january_office, lanes }
import ./steps { click_all }

with test_tabs

test "starting paperwork moves a card, is saved, and can be undone and redone" {
  tab = scene.open()
  tab.click("Start paperwork for Cruz")
  expect lanes(tab)[..2] == ["Diaz", "Ekwe Cruz"]
  expect tab.texts(css("#to-start b")) == ["Abara", "Baek"]

  tab.press("ctrl+z")
  expect tab.is_visible("Undone: Started the paperwork for Cruz")
  expect lanes(tab)[..2] == ["Cruz Diaz", "Ekwe"] and tab.is_disabled("Undo")

  tab.click("Redo")
  tab.reload()
  expect lanes(tab)[..2] == ["Diaz", "Ekwe Cruz"]
}

test "two tabs keep each other's changes, and Undo can't erase the other's" {
  tab = scene.open()
  other = open_tab("/")
  tab.click("Start paperwork for Cruz")
  other.click("Start paperwork for Abara")
  expect tab.texts(css("#to-start b")) == ["Baek"] and other.texts(css("#to-start b")) == ["Baek"]
  expect tab.is_disabled("Undo")
}

// How a tab stands when another one saves.
type Lag = up_to_date | has_not_heard | failed_to_save

// Nothing here asks for a filing to go.
fn take_step(tab: BrowserTab, step: Str) {
  if tab.is_visible(step) and tab.is_enabled(step) { tab.click(step) }
}

test "whatever a tab does next, and however far behind it is, another tab's filing stays saved" {
  set_time_limit(2m)
  lag = each(Lag.up_to_date, Lag.has_not_heard, Lag.failed_to_save)
  first = each("Undo", "Redo", "Start paperwork for Baek")
  second = each("Undo", "Redo")

  // This leaves one change to undo, and one to redo.
  tab = scene.open()
  tab.set_storage_full(lag is :failed_to_save)
  click_all(tab, ["Start paperwork for Cruz", "Start paperwork for Abara", "Undo"])
  tab.set_storage_full(false)

  var theirs = scene.office()
  theirs.record_filing(theirs.families.keys()[0], spouses, day("2027-03-01"), day("2027-03-01"))
  tab.store(:unsent, "office", scene.saved_text(theirs), is_heard: lag is not :has_not_heard)

  take_step(tab, first)
  take_step(tab, second)
  tab.reload()
  expect lanes(tab)[3] == "Abara Faro"
}

test "Undo goes back 50 changes, and the keys for Redo bring one back" {
  set_time_limit(5m)
  with Clock = FakeClock { ms: january_9_ms } {
    tab = scene.open_with(january_office())
    tab.click("Rules")
    first_five = tab.texts(css(".paper"))
    for number in 1..=51 {
      tab.paste("New paper", "Paper {number}")
      tab.press("enter")
    }

    for _ in 0..50 { tab.click("Undo") }
    expect first_five.size == 5 and tab.texts(css(".paper")) == first_five + ["Paper 1"]
    expect tab.is_disabled("Undo")

    tab.press("ctrl+shift+z")
    expect tab.texts(css(".paper")) == first_five + ["Paper 1", "Paper 2"]
    expect tab.is_visible("Redone: Added Paper 2 to the checklist")
  }
}
