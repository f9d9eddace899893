// Every card has a name, and names its queues. Today is January 9, 2027.
import clock { FakeClock }
import json
import test_tabs { BrowserTab, css, open_tab }
import ./rules/office { Office }
import ./scene { Stored, eb2, eb3, january_9_ms, january_office, lanes, standing }
import ./steps { backup_of, upload }

with test_tabs
with Clock = FakeClock { ms: january_9_ms }

const blank_braille = "\u{2800}"

test "the blank Braille cell neither names a queue nor sets one apart" {
  set_time_limit(120s)
  tab = scene.open_with(january_office())
  tab.click("Rules")
  tab.type("New queue", each(blank_braille, "EB-2{blank_braille}"))
  tab.click("Add queue")
  expect tab.count(css("#queues small")) == 3
  expect tab.has_text(css(".toasts"), "Each queue needs a name of its own.")
}

fn load(text: Str, is_backup: Bool) -> BrowserTab {
  if not is_backup { return scene.open_saved(text) }
  tab = open_tab("/")
  upload(tab, text)
  tab
}

test "a saved queue and family that have no visible name are called by their numbers" {
  set_time_limit(120s)
  text = scene.saved_text(january_office())
    .replace(`"EB-2"`, "\"{blank_braille}\"")
    .replace(`[4,{"name":"Ahn"`, `[10,{"name":""`)
    .replace(`"next_id":9`, `"next_id":11`)
  tab = load(text, each(false, true))
  expect lanes(tab) == ["Cruz Bose", "", "Dar Unnamed family 10", "Eze"]
  expect standing(tab, "Unnamed family 10")[0] == "Eligible through Unnamed queue 1 and EB-3"
}

test "a queue that was saved with an invisible name is given one that can be read" {
  text = scene.saved_text(january_office()).replace("EB-2", "\u{200e}")
  tab = open_tab("/")
  upload(tab, text)
  expect standing(tab, "Ahn")[0] == "Eligible through Unnamed queue 1 and EB-3"

  tab.store(:unsent, "office", text)
  tab.reload()
  tab.click("Start paperwork for Cruz")
  expect standing(tab, "Ahn")[0] == "Eligible through Unnamed queue 1 and EB-3"
  expect lanes(tab) == ["Bose", "Cruz", "Dar Ahn", "Eze"]
}

// The office that the page holds once it has opened this text.
fn as_loaded(text: Str) -> Office? {
  tab = scene.open_saved(text)
  if tab.count(css(".notice")) > 0 { return none }
  json.try_decode<Stored>(backup_of(tab))?.office
}

test "whatever draws nothing in a saved name, the board loads with a name there and all else kept" {
  set_time_limit(5m)
  mark = each(blank_braille, "\u{200e}", "\u{ad}", "\u{3164}", "\u{fe0f}", "\u{1}")
  unseen = each(mark, " {mark}\u{a0}{blank_braille}")
  var office = january_office()
  eze = office.families.keys()[4]
  office.tick_paper(eze, "Passports", true)
  office.correct_family(eze, unseen, copy office.families[eze].places, "Call first")
  _ = office.add_family(" ", copy office.families[eze].places)
  loaded = as_loaded(scene.saved_text(office).replace(`"EB-3"`, json.encode(unseen)))

  office.rename_queue(eb3, "Unnamed queue 2")
  for id in [eze, eze + 1] {
    family = copy office.families[id]
    office.correct_family(id, "Unnamed family {id}", family.places, family.notes)
  }

  expect loaded == office
}

test "a board still loads if another queue has the name that a nameless one would get" {
  set_time_limit(120s)
  var office = january_office()
  office.rename_queue(eb3, "unnamed  queue 1")
  loaded = as_loaded(scene.saved_text(office).replace("EB-2", each(blank_braille, "\u{200e}")))
  office.rename_queue(eb2, "Unnamed queue 1 (2)")
  expect loaded == office
}
