// A question before a yes has to say what will go. These read each one word for word, along with
// its buttons, and a claim in app.stet keeps a new one from being asked anywhere else.
import test_tabs { BrowserTab, css, open_tab }
import ./scene
import ./steps { pick_backup }

with test_tabs

const board_goes = "Every queue, cutoff, family and filing that's here now will go."

const text_goes =
  "The saved text that can't be read will go, with any older copies, and can't be brought back."

// A question is drawn last, over any sheet.
fn asked(tab: BrowserTab) -> Text? { tab.texts(css("dialog")).last() }

test "withdrawing a filing names the family" {
  tab = scene.open()
  tab.click("Open Faro")
  tab.click("Withdraw filing")
  expect asked(tab)
    == "Withdraw the filing for Faro? Do this only if it was recorded by mistake. A retreating cutoff is no reason to. Cancel Withdraw"
}

test "removing a family names it, and says that any filing goes too" {
  tab = scene.open()
  tab.click("Open Faro")
  tab.click("Remove")
  expect asked(tab)
    == "Remove Faro? Their places in line, paperwork and any filing go too. Cancel Remove family"
}

test "removing a queue names it, and says that its cutoffs go" {
  var office = scene.office()
  _ = office.add_queue("Siblings")
  tab = scene.open_with(office)
  tab.click("Rules")
  tab.click("Remove Siblings")
  expect asked(tab)
    == "Remove Siblings? Every cutoff that was entered for it goes too. Cancel Remove queue"
}

// Opens the Rules tab of the sample.
fn open_rules(key_of_unreadable_text: Str?) -> BrowserTab {
  tab = open_tab("/")
  if key_of_unreadable_text is some(key) { tab.store(:unsent, key, "half a board") }
  tab.reload()
  tab.click("Rules")
  tab
}

test "replacing the board says that all of it goes, and not that unreadable text does" {
  set_time_limit(120s)
  tab = open_rules(each(none, some("office")))
  tab.click("Start my own board")
  expect asked(tab) == "Start an empty board? {board_goes} Cancel Start empty"
  tab.click("Cancel")

  tab.click("Load the sample")
  expect asked(tab) == "Replace this board with the sample? {board_goes} Cancel Replace"
  tab.click("Cancel")

  pick_backup(tab, scene.saved_text(scene.office()))
  expect asked(tab) == "Replace this board with backup.json? {board_goes} Cancel Replace"
}

test "erasing everything says that all of the board goes" {
  tab = open_rules(none)
  tab.click("Erase everything")
  expect asked(tab) == "Start an empty board? {board_goes} Cancel Start empty"
}

test "erasing and discarding say that unreadable text goes for good" {
  tab = open_rules(each("office", "office.unread"))
  tab.click("Erase everything")
  expect asked(tab) == "Start an empty board? {board_goes} {text_goes} Cancel Start empty"
  tab.click("Cancel")

  tab.click("Discard it")
  expect asked(tab) == "Discard the saved text? {text_goes} Cancel Discard"
}
