// Saved text that can't be read stays on offer until a yes, and then none of it stays in the
// browser.
import test_tabs { BrowserTab, TabStorageArea, css, open_tab }
import ./rules/fixtures { place, small_office, spouses }
import ./rules/office { Office }
import ./scene { lanes }

with test_tabs

fn board_with(name: Str) -> Text {
  var office = small_office()
  _ = office.add_family(name, [place(spouses, "2020-01-01")])
  scene.saved_text(office)
}

fn cut_short(name: Str) -> Text {
  text = board_with(name)
  text.first_bytes(text.size - 20)
}

fn open_damaged() -> BrowserTab {
  tab = open_tab("/")
  tab.store(:unsent, "office", cut_short("Rao"))
  tab.reload()
  tab
}

fn download(tab: BrowserTab, button: Str) -> Text {
  count = tab.downloads().size
  tab.click(button)
  tab.downloads()[count].text()
}

fn offered(tab: BrowserTab) -> Text? {
  if not tab.is_visible("Download the saved text") { return none }
  download(tab, "Download the saved text")
}

fn is_stored(tab: BrowserTab, text: Str) -> Bool {
  TabStorageArea.all.any(
    area => tab.stored_keys(area).any(key => (tab.stored(area, key) else "").contains(text))
  )
}

fn click_all(tab: BrowserTab, buttons: [Str]) {
  for button in buttons { tab.click(button) }
}

test "the text is offered through a change, a reload and a new board, until it's discarded" {
  set_time_limit(120s)
  tab = open_damaged()
  tab.click("Start paperwork for Haddad family")
  expect offered(tab) == cut_short("Rao")
  tab.reload()
  click_all(tab, ["Start my own board", "Start empty", "Rules"])
  expect offered(tab) == cut_short("Rao")
  expect download(tab, "Download a backup").contains(`"families":[]`)

  click_all(tab, ["Discard it", "Cancel"])
  expect offered(tab) == cut_short("Rao")
  click_all(tab, ["Discard it", "Discard"])
  expect tab.count(css(".notice")) == 0
  tab.reload()
  expect tab.count(css(".notice")) == 0 and not is_stored(tab, "Rao")
}

test "erasing everything erases the text too, at once or after a change" {
  set_time_limit(120s)
  tab = open_damaged()
  if each(false, true) { tab.click("Start paperwork for Haddad family") }
  expect is_stored(tab, "Rao")
  click_all(tab, ["Rules", "Erase everything", "Start empty"])
  tab.reload()
  expect not is_stored(tab, "Rao")
  expect tab.count(css(".notice")) == 0 and tab.is_disabled("Add family")
}

test "a copy that an earlier version put aside is offered, and of several, the newest" {
  set_time_limit(120s)
  count = each(1, 2, 10)
  tab = scene.open()
  for number in 1..=count {
    key = if number == 1 { "office.unread" } else { "office.unread.{number}" }
    tab.store(:unsent, key, cut_short("Rao {number}"))
  }

  tab.reload()
  expect offered(tab) == cut_short("Rao {count}")
  click_all(tab, ["Discard it", "Discard"])
  expect offered(tab) is none and not is_stored(tab, "Rao")
  expect lanes(tab) == ["Cruz Diaz", "Ekwe", "Abara Baek", "Faro"]
}

// Stet keeps a copy of a saved board that has a field which this version would drop.
test "erasing everything leaves no copy of a board that a later version saved" {
  tab = open_tab("/")
  tab.store(:unsent, "office", board_with("Rao").replace(`"is_sample"`, `"color":1,"is_sample"`))
  tab.reload()
  click_all(tab, ["Rules", "Erase everything", "Start empty"])
  expect not is_stored(tab, "Rao")
}
