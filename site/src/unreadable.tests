// Saved text that can't be read stays on offer until a yes, and then none of it stays in the
// browser.
import random
import test_tabs { BrowserTab, TabStorageArea, css, open_tab }
import ./rules/fixtures { place, small_office, spouses }
import ./scene { lanes }
import ./steps { click_all, download, upload }

with test_tabs

fn board_with(name: Str) -> Text {
  var office = small_office()
  _ = office.add_family(name, [place(spouses, "2020-01-01")])
  scene.saved_text(office)
}

fn cut_short(name: Str) -> Text {
  text = board_with(name)
  text.first_bytes(text.size - 20)
}

fn open_damaged() -> BrowserTab { scene.open_saved(cut_short("Rao")) }

fn offered(tab: BrowserTab) -> Text? {
  if not tab.is_visible("Download the saved text") { return none }
  download(tab, "Download the saved text")
}

fn is_stored(tab: BrowserTab, text: Str) -> Bool {
  TabStorageArea.all.any(
    area => tab.stored_keys(area).any(key => (tab.stored(area, key) else "").contains(text))
  )
}

test "saved text that can't be read is reported, and can be downloaded" {
  tab = scene.open_saved("half a board")
  expect download(tab, "Download the saved text") == "half a board"
}

test "the text is offered through a change, a reload and a new board, until it's discarded" {
  set_time_limit(120s)
  tab = open_damaged()
  tab.click("Start paperwork for Haddad family")
  expect offered(tab) == cut_short("Rao")
  tab.reload()
  click_all(tab, ["Start my own board", "Start empty", "Rules"])
  expect offered(tab) == cut_short("Rao")
  expect download(tab, "Download a backup").contains(`"families":[]`)

  click_all(tab, ["Discard it", "Cancel"])
  expect offered(tab) == cut_short("Rao")
  click_all(tab, ["Discard it", "Discard"])
  expect tab.count(css(".notice")) == 0
  tab.reload()
  expect tab.count(css(".notice")) == 0 and not is_stored(tab, "Rao")
}

test "erasing everything erases the text too, at once or after a change" {
  set_time_limit(120s)
  tab = open_damaged()
  if each(false, true) { tab.click("Start paperwork for Haddad family") }
  expect is_stored(tab, "Rao")
  click_all(tab, ["Rules", "Erase everything", "Start empty"])
  tab.reload()
  expect not is_stored(tab, "Rao")
  expect tab.count(css(".notice")) == 0 and tab.is_disabled("Add family")
}

test "a copy that an earlier version put aside is offered, and of several, the newest" {
  set_time_limit(120s)
  count = each(1, 2, 10)
  tab = scene.open()
  for number in 1..=count {
    key = if number == 1 { "office.unread" } else { "office.unread.{number}" }
    tab.store(:unsent, key, cut_short("Rao {number}"))
  }

  tab.reload()
  expect offered(tab) == cut_short("Rao {count}")
  click_all(tab, ["Discard it", "Discard"])
  expect offered(tab) is none and not is_stored(tab, "Rao")
  expect lanes(tab) == ["Cruz Diaz", "Ekwe", "Abara Baek", "Faro"]
}

// Stet keeps a copy of a saved board that has a field which this version would drop.
test "erasing everything leaves no copy of a board that a later version saved" {
  tab = scene.open_saved(board_with("Rao").replace(`"is_sample"`, `"color":1,"is_sample"`))
  click_all(tab, ["Rules", "Erase everything", "Start empty"])
  expect not is_stored(tab, "Rao")
}

type Step =
  | damage
  | change
  | undo
  | reload
  | restore
  | load_sample
  | start_own
  | fill_storage
  | free_storage
  | cancel_discard
  | cancel_erase
  | discard
  | erase

// A step whose button isn't there does nothing.
fn take_step(tab: BrowserTab, step: Step, number: Int) {
  is_offered = tab.is_visible("Download the saved text")
  tab.click("Rules")
  match step {
    :damage => tab.store(:unsent, "office", cut_short("Rao {number}"))
    :change => {
      tab.type("New queue", "{number}")
      tab.click("Add queue")
    }
    :undo => if tab.is_enabled("Undo") { tab.click("Undo") }
    :reload => tab.reload()
    :restore => upload(tab, board_with("Sen"))
    :load_sample => click_all(tab, ["Load the sample", "Replace"])
    :start_own => if tab.is_visible("Start my own board") {
      click_all(tab, ["Start my own board", "Start empty"])
    }
    :fill_storage => tab.set_storage_full(true)
    :free_storage => tab.set_storage_full(false)
    :cancel_discard => if is_offered { click_all(tab, ["Discard it", "Cancel"]) }
    :cancel_erase => click_all(tab, ["Erase everything", "Cancel"])
    :discard => if is_offered {
      shown = tab.texts(css("#queues small"))
      click_all(tab, ["Discard it", "Discard"])
      expect tab.texts(css("#queues small")) == shown
    }
    :erase => click_all(tab, ["Erase everything", "Start empty"])
  }
}

test "whatever two tabs do, both offer the newest such text until a yes, and then none is stored" {
  set_time_limit(120s)
  var rng = random.new(u64(each(0..12))), newest: Text? = cut_short("Rao")
  tabs = [open_damaged(), open_tab("/")]
  for number in 0..10 {
    step = if newest is none and rng.below(2) == 0 {
      Step.damage
    } else {
      Step.all[rng.below(Step.all.size)]
    }

    take_step(tabs[rng.below(2)], step, number)
    if step is :damage { newest = cut_short("Rao {number}") }
    if step is :discard | :erase { newest = none }
    for tab in tabs { expect offered(tab) == newest }
    expect is_stored(tabs[0], "Rao") == (newest is not none)
  }
}

test "discarding leaves the board on the screen alone, though it's all that's left of it" {
  set_time_limit(120s)
  is_full = each(false, true)
  tab = scene.open()
  tab.store(:unsent, "office", cut_short("Rao"))
  tab.set_storage_full(is_full)
  tab.click("Start paperwork for Cruz")
  tab.set_storage_full(false)
  click_all(tab, ["Discard it", "Discard"])
  expect tab.is_enabled("Undo")
  tab.reload()
  expect lanes(tab) == ["Diaz", "Ekwe Cruz", "Abara Baek", "Faro"] and not is_stored(tab, "Rao")
}

test "a yes doesn't take text that turned up while the question was open" {
  set_time_limit(120s)
  (has_text, button, yes) = each(
    (true, "Discard it", "Discard"),
    (true, "Erase everything", "Start empty"),
    (false, "Erase everything", "Start empty"),
  )
  tab = if has_text { open_damaged() } else { scene.open() }
  click_all(tab, ["Rules", button])
  tab.store(:unsent, "office", cut_short("Sen"), is_heard: each(true, false))
  tab.click(yes)
  expect tab.has_text(css(".toasts"), "so nothing was done")
  expect offered(tab) == cut_short("Sen")
}

test "discarding doesn't take a board that another tab has since saved in the text's place" {
  tab = open_damaged()
  tab.store(:unsent, "office.unread", cut_short("Rao"), is_heard: false)
  tab.store(:unsent, "office", board_with("Sen"), is_heard: false)
  click_all(tab, ["Discard it", "Discard"])
  expect tab.stored(:unsent, "office") == board_with("Sen") and not is_stored(tab, "Rao")
}

test "text that a tab hadn't heard of is offered once it tries to save" {
  set_time_limit(120s)
  tab = scene.open()
  tab.click("Start paperwork for Abara")
  tab.store(:unsent, "office", cut_short("Rao"), is_heard: false)
  tab.set_storage_full(each(false, true))
  tab.click(each("Start paperwork for Cruz", "Undo"))
  expect offered(tab) == cut_short("Rao")
}
