// Every card has a name, and names its queues. Today is January 9, 2027.
import clock { FakeClock }
import test_tabs { BrowserTab, css, open_tab }
import ./scene { january_9_ms, january_office, lanes, standing }

with test_tabs
with Clock = FakeClock { ms: january_9_ms }

const blank_braille = "\u{2800}"

test "the blank Braille cell neither names a queue nor sets one apart" {
  set_time_limit(120s)
  tab = scene.open_with(january_office())
  tab.click("Rules")
  tab.type("New queue", each(blank_braille, "EB-2{blank_braille}"))
  tab.click("Add queue")
  expect tab.count(css("#queues small")) == 3
  expect tab.has_text(css(".toasts"), "Each queue needs a name of its own.")
}

fn load(text: Str, is_backup: Bool) -> BrowserTab {
  if not is_backup { return scene.open_saved(text) }
  tab = open_tab("/")
  scene.upload(tab, text)
  tab
}

test "a saved queue and family that have no visible name are called by their numbers" {
  set_time_limit(120s)
  text = scene.saved_text(january_office())
    .replace(`"EB-2"`, "\"{blank_braille}\"")
    .replace(`[4,{"name":"Ahn"`, `[10,{"name":""`)
    .replace(`"next_id":9`, `"next_id":11`)
  tab = load(text, each(false, true))
  expect lanes(tab) == ["Cruz Bose", "", "Dar Unnamed family 10", "Eze"]
  expect standing(tab, "Unnamed family 10")[0] == "Eligible through Unnamed queue 1 and EB-3"
}
