import test_tabs { BrowserTab, css, open_tab }
import ../scene { lanes, standing }
import ../steps { backup_of, click_all, upload }

with test_tabs

test "a board can be built from nothing" {
  tab = open_tab("/")
  expect tab.count(css(".sample")) == 1
  tab.click("Start my own board")
  tab.click("Start empty")
  expect tab.count(css(".sample")) == 0 and tab.is_disabled("Add family")
  click_all(tab, ["Waits", "Cutoffs", "Board"])

  tab.click("Add queues")
  tab.type("New queue", "F3 Mexico")
  tab.click("Add queue")
  tab.click("Board")
  tab.click("Enter March 2027")
  tab.type("F3 Mexico: Final action", "C")
  tab.click("Save cutoffs")
  expect tab.count(css(".done")) == 2

  tab.click("Add the first family")
  tab.type("Name", "Luna")
  tab.type("Queue 1", "F3 Mexico")
  tab.type("Place-in-line date 1", "2026-01-01")
  tab.click("Save family")
  tab.reload()
  expect standing(tab, "Luna") == ["Eligible through F3 Mexico", "Not yet confirmed for April"]
}

test "a backup restores the board in another browser, and that can be undone" {
  text = backup_of(scene.open())
  other = open_tab("/", browser: "other")
  upload(other, text)
  expect lanes(other) == ["Cruz Diaz", "Ekwe", "Abara Baek", "Faro"]
  other.click("Undo")
  expect other.count(css(".sample")) == 1
}

test "a file that isn't a backup, or has a filing that no cutoff allowed, changes nothing" {
  tab = scene.open()
  forged = backup_of(tab).replace(`"cutoff":{"before":"2015-06-01"}`, `"cutoff":"unavailable"`)
  for text in ["", "\{}", forged] {
    upload(tab, text)
    expect tab.has_text(css(".toasts"), "nothing was changed") and tab.is_disabled("Undo")
  }
}

test "saved text that can't be read is reported, and can be downloaded" {
  tab = scene.open_saved("half a board")
  expect steps.download(tab, "Download the saved text") == "half a board"
}

test "a save that fails isn't reported as done" {
  tab = scene.open()
  tab.set_storage_full(true)
  tab.click("Start paperwork for Cruz")
  expect tab.has_text(css(".notice"), "couldn't save your latest changes")
  expect not tab.is_visible("Started the paperwork for Cruz")
}

// Neither the browser's storage nor a backup file may bring this text onto the board.
fn expect_refused(forged: Str) {
  tab = scene.open()
  upload(tab, forged)
  expect tab.has_text(css(".toasts"), "nothing was changed") and tab.is_disabled("Undo")

  tab.store(:unsent, "office", forged)
  tab.reload()
  expect steps.download(tab, "Download the saved text") == forged
}

test "a board with a nameless queue isn't loaded" {
  expect_refused(scene.saved_text(scene.office()).replace("Spouses", ""))
}

test "a queue that was saved with an invisible name is given one that can be read" {
  text = scene.saved_text(scene.office()).replace("Spouses", "\u{200e}")
  tab = open_tab("/")
  upload(tab, text)
  expect standing(tab, "Abara")[0] == "Eligible through Unnamed queue 1"

  tab.store(:unsent, "office", text)
  tab.reload()
  tab.click("Start paperwork for Cruz")
  expect standing(tab, "Abara")[0] == "Eligible through Unnamed queue 1"
  expect lanes(tab) == ["Diaz", "Ekwe Cruz", "Abara Baek", "Faro"]
}

test "a board with a filing in a queue that doesn't exist isn't loaded" {
  text = scene.saved_text(scene.office())
  expect_refused(text.replace(`"place":{"queue":2`, `"place":{"queue":9`))
}

test "changes that couldn't be saved can be downloaded, even over a board that can't be read" {
  tab = scene.open_saved("half a board")
  tab.set_storage_full(true)
  upload(tab, scene.saved_text(scene.office()))
  tab.click("Record filing for Abara")
  tab.click("Mark as filed")
  changes = steps.download(tab, "Download them")
  expect steps.download(tab, "Download the saved text") == "half a board"

  other = open_tab("/", browser: "other")
  upload(other, changes)
  expect lanes(other)[3] == "Abara Faro"
}

test "after a failed save, each way to download gives the board that's on the screen" {
  set_time_limit(120s)
  saved: Text? = each(none, some("half a board"), some(scene.saved_text(scene.office())))
  button = each("Download them", "Download a backup")
  tab = open_tab("/")
  tab.store(:unsent, "office", saved)
  tab.reload()
  tab.set_storage_full(true)
  tab.click(css("#to-start li:first-child > button"))
  (shown, to_start) = (lanes(tab), tab.texts(css("#to-start b")))
  tab.click("Rules")
  changes = steps.download(tab, button)

  other = open_tab("/", browser: "other")
  upload(other, changes)
  expect lanes(other) == shown and other.texts(css("#to-start b")) == to_start
}

test "a board with a month, a date or a count at its very limit is refused, or else works" {
  set_time_limit(120s)
  (was, now, is_refused) = each(
    (`"2026-11"`, `"0000-01"`, true),
    (`"2026-11"`, `"9999-12"`, true),
    (`"next_id":9`, `"next_id":9223372036854775807`, true),
    (`"2020-01-01"`, `"0000-01-01"`, false),
    (`"2020-04-30"`, `"9999-12-31"`, false),
    (`"2021-04-24"`, `"9999-12-31"`, false),
  )
  tab = scene.open()
  upload(tab, scene.saved_text(scene.office()).replace(was, now))
  was_refused = tab.is_disabled("Undo")
  click_all(tab, ["Board", "Waits", "Cutoffs", "Rules"])
  tab.type("New queue", "Siblings")
  tab.click("Add queue")
  expect tab.is_visible("Remove Siblings") and was_refused == is_refused
}
