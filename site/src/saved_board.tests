// A saved board or a backup is checked each time that it's read. Naming what has no name in one is
// in names.tests.
import test_tabs { css }
import ./scene
import ./steps { backup_of, click_all, download, upload }

with test_tabs

test "a file that isn't a backup, or has a filing that no cutoff allowed, changes nothing" {
  tab = scene.open()
  forged = backup_of(tab).replace(`"cutoff":{"before":"2015-06-01"}`, `"cutoff":"unavailable"`)
  for text in ["", "\{}", forged] {
    upload(tab, text)
    expect tab.has_text(css(".toasts"), "nothing was changed") and tab.is_disabled("Undo")
  }
}

// Neither the browser's storage nor a backup file may bring this text onto the board.
fn expect_refused(forged: Str) {
  tab = scene.open()
  upload(tab, forged)
  expect tab.has_text(css(".toasts"), "nothing was changed") and tab.is_disabled("Undo")

  tab.store(:unsent, "office", forged)
  tab.reload()
  expect download(tab, "Download the saved text") == forged
}

test "a board with a nameless queue isn't loaded" {
  expect_refused(scene.saved_text(scene.office()).replace("Spouses", ""))
}

test "a board with a filing in a queue that doesn't exist isn't loaded" {
  text = scene.saved_text(scene.office())
  expect_refused(text.replace(`"place":{"queue":2`, `"place":{"queue":9`))
}

test "a board with a month, a date or a count at its very limit is refused, or else works" {
  set_time_limit(120s)
  (was, now, is_refused) = each(
    (`"2026-11"`, `"0000-01"`, true),
    (`"2026-11"`, `"9999-12"`, true),
    (`"next_id":9`, `"next_id":9223372036854775807`, true),
    (`"2020-01-01"`, `"0000-01-01"`, false),
    (`"2020-04-30"`, `"9999-12-31"`, false),
    (`"2021-04-24"`, `"9999-12-31"`, false),
  )
  tab = scene.open()
  upload(tab, scene.saved_text(scene.office()).replace(was, now))
  was_refused = tab.is_disabled("Undo")
  click_all(tab, ["Board", "Waits", "Cutoffs", "Rules"])
  tab.type("New queue", "Siblings")
  tab.click("Add queue")
  expect tab.is_visible("Remove Siblings") and was_refused == is_refused
}
