// Showing one queue at a time. Today is January 9, 2027.
import clock { FakeClock }
import test_tabs { BrowserTab, css, open_tab, wait }
import ./rules/fixtures { place }
import ./scene { eb2, eb3, january_9_ms, january_office, lanes, standing }
import ./steps { backup_of, drag, upload }

with test_tabs
with Clock = FakeClock { ms: january_9_ms }

fn open() -> BrowserTab { scene.open_with(january_office()) }

fn expect_first_lists(tab: BrowserTab) {
  expect tab.texts(css("#at-risk :is(h2, b)")) == ["About to lose their opening (1)", "Dar"]
  expect tab.texts(css("#to-start :is(h2, b)")) == ["Start paperwork now (3)", "Dar", "Ahn", "Cruz"]
}

fn open_on(queue: Str) -> BrowserTab {
  tab = open()
  tab.type("Show", queue)
  tab
}

// The queues in the heading, and then any "Showing" line.
fn shown(tab: BrowserTab) -> List<Text> { tab.texts(css(".tile button, .showing")) }

fn expect_first_board(tab: BrowserTab) {
  expect tab.value("Show") == "" and shown(tab) == ["EB-2", "EB-3", "F4"]
  expect lanes(tab) == ["Cruz Bose", "", "Dar Ahn", "Eze"]
  expect standing(tab, "Ahn")[0] == "Eligible through EB-2 and EB-3"
  expect standing(tab, "Dar") == ["Eligible through EB-3", "Only 17 days clear"]
  expect standing(tab, "Cruz") == ["Estimate: about 3 months"]
  expect standing(tab, "Bose") == ["Estimate: about 6 months"]
  expect_first_lists(tab)
}

test "the board starts on all queues, and each list's title has its count" {
  tab = open()
  expect tab.texts(css("option")) == ["All queues", "EB-2", "EB-3", "F4"]
  expect_first_board(tab)
}

fn enter_february(tab: BrowserTab, eb2_cutoff: Str = "01JAN21") {
  tab.click("Enter February")
  tab.type("EB-2: Final action", eb2_cutoff)
  tab.type("EB-3: Final action", "01APR23")
  expect tab.value("F4: Final action") == ""
  tab.click("Save cutoffs")
}

fn sheet_standing(tab: BrowserTab) -> List<Text> { tab.texts(css("dialog :is(.standing, .flag)")) }

test "a card and its sheet say when next month's opening is in another queue" {
  set_time_limit(120s)
  tab = open()
  enter_february(tab, eb2_cutoff: each("01JAN21", ""))
  expect standing(tab, "Ahn") == ["Eligible through EB-2 and EB-3", "Still eligible in February"]

  tab.click("Edit January")
  tab.type("EB-3: Final action", "U")
  tab.click("Save cutoffs")
  lines: List<Text> = ["Eligible through EB-2", "Still eligible in February, in another queue"]
  expect standing(tab, "Ahn") == lines
  tab.click(css(".lane button", text: "Ahn"))
  expect sheet_standing(tab) == lines
}

test "a choice narrows the heading's cutoffs and the columns, and nothing else" {
  tab = open()
  saved = tab.stored(:unsent, "office")
  tab.type("Show", "EB-2")
  expect shown(tab) == ["EB-2", "Showing 4 of 5 families"]
  expect lanes(tab) == ["Cruz Bose", "", "Ahn", "Eze"]
  expect tab.texts(css(".lane .count")) == ["2", "0", "1", "1"]
  expect tab.texts(css("h1")) == ["2 families may file in January"]
  expect_first_lists(tab)
  expect tab.stored(:unsent, "office") == saved and tab.is_disabled("Undo")

  tab.type("Show", "All queues")
  expect_first_board(tab)
}

test "a queue with no families has four empty columns, and both lists" {
  tab = open_on("F4")
  expect shown(tab) == ["F4", "Showing 0 of 5 families"]
  expect lanes(tab) == ["", "", "", ""] and tab.texts(css(".lane .count")) == ["0", "0", "0", "0"]
  expect_first_lists(tab)
}

test "the other tabs cover every queue, and the choice outlasts a visit to them" {
  tab = open()
  var screens = List<Text>()
  for name in ["Waits", "Cutoffs", "Rules"] {
    tab.click(name)
    screens.push(tab.screen())
  }

  tab.click("Board")
  tab.type("Show", "EB-3")
  for at, name in ["Waits", "Cutoffs", "Rules"] {
    tab.click(name)
    expect tab.screen() == screens[at]
  }

  tab.click("Board")
  expect tab.value("Show") == "{eb3}" and shown(tab) == ["EB-3", "Showing 4 of 5 families"]
}

test "the choice lasts through a drag, Undo and the month arrows, but not a reload" {
  set_time_limit(120s)
  tab = open_on("EB-2")
  drag(tab, "Bose", "preparing")
  expect lanes(tab) == ["Cruz", "Bose", "Ahn", "Eze"]
  var started = january_office()
  started.set_started(started.families.keys()[1], true)
  expect tab.stored(:unsent, "office") == scene.saved_text(started)

  tab.click("Undo")
  expect lanes(tab) == ["Cruz Bose", "", "Ahn", "Eze"] and tab.value("Show") == "{eb2}"
  tab.click("Previous month")
  expect standing(tab, "Ahn")[0] == "Eligible in Dec 2026 through EB-2"
  expect shown(tab) == ["EB-2", "Showing 4 of 5 families"]

  tab.reload()
  expect_first_board(tab)
}

test "a choice leaves a change to be undone or redone" {
  tab = open()
  tab.click("Start paperwork for Cruz")
  tab.type("Show", "EB-2")
  tab.press("ctrl+z")
  expect lanes(tab)[1] == "" and tab.is_disabled("Undo")
  tab.type("Show", "EB-3")
  tab.click("Redo")
  expect lanes(tab) == ["", "Cruz", "Dar Ahn", "Eze"]
}

// Each row's queue, and how far the family is from its cutoff.
fn rows(tab: BrowserTab, name: Str) -> List<Text> {
  tab.texts(test_tabs.in_row(name, css(".routes :is(b, .distance)")))
}

test "a card leaves out its other queues, and its sheet and filing form don't" {
  set_time_limit(120s)
  tab = open_on("EB-2")
  expect standing(tab, "Ahn") == ["Eligible through EB-2", "Not yet confirmed for February"]
  expect rows(tab, "Ahn") == ["EB-2", "214 days clear"]
  expect standing(tab, "Cruz") == ["Estimate: about 15 months"]
  expect rows(tab, "Cruz") == ["EB-2", "439 days short"]
  expect standing(tab, "Eze") == ["Filed Jan 5, 2027 in EB-3", "Final action reached"]
  expect rows(tab, "Eze") == ["EB-2"]

  tab.click(css(".lane button", text: "Ahn"))
  expect sheet_standing(tab)[0] == "Eligible through EB-2 and EB-3"
  expect tab.count(css("dialog .route")) == 2
  tab.click("Record filing")
  expect tab.count(css("dialog [type=radio]")) == 2
}

test "next month's news is about the chosen queue" {
  set_time_limit(120s)
  tab = open_on("EB-2")
  enter_february(tab)
  expect standing(tab, "Ahn")
    == ["Eligible through EB-2", "Still eligible in February, in another queue"]
  expect standing(tab, "Cruz") == ["Estimate: about 28 months"]
  expect tab.texts(css("#at-risk :is(h2, b)")) == ["About to lose their opening"]

  tab.type("Show", "All queues")
  expect standing(tab, "Ahn")[1] == "Still eligible in February"
  expect standing(tab, "Cruz") == ["Opens in February"]
}

test "a card that the chosen queue doesn't let through stays eligible, and names the one that does" {
  set_time_limit(120s)
  var office = january_office()
  _ = office.add_family("Fox", [place(eb2, "2022-01-10"), place(eb3, "2022-12-25")])
  tab = scene.open_with(office)
  tab.type("Show", "EB-2")
  expect lanes(tab)[2] == "Fox Ahn"
  expect standing(tab, "Fox") == ["Eligible through EB-3", "Only 7 days clear"]
  expect rows(tab, "Fox") == ["EB-2", "10 days short"]

  enter_february(tab)
  expect standing(tab, "Fox") == ["Eligible through EB-3", "Still eligible in February"]
}

test "a card goes once its family leaves the chosen queue" {
  set_time_limit(120s)
  tab = open_on("EB-2")
  tab.click(css(".lane button", text: "Cruz"))
  tab.click("Edit")
  tab.click("Remove queue 1")
  tab.click("Save family")
  tab.click("Close")
  expect lanes(tab)[0] == "Bose" and shown(tab) == ["EB-2", "Showing 3 of 5 families"]
  tab.type("Show", "EB-3")
  expect lanes(tab)[0] == "Cruz" and standing(tab, "Cruz") == ["Estimate: about 3 months"]
}

fn rename(tab: BrowserTab, name: Str, new_name: Str) {
  tab.click("Rules")
  tab.type("Name of {name}", new_name)
  tab.press("enter")
  tab.click("Board")
}

fn remove(tab: BrowserTab, name: Str) {
  tab.click("Rules")
  tab.click("Remove {name}")
  tab.click("Remove queue")
  tab.click("Board")
}

test "the choice follows a renamed queue, goes with it, and doesn't come back" {
  set_time_limit(120s)
  tab = open_on("F4")
  rename(tab, "F4", "F4 Mexico")
  expect shown(tab) == ["F4 Mexico", "Showing 0 of 5 families"]
  tab.click("Undo")
  expect shown(tab) == ["F4", "Showing 0 of 5 families"]
  tab.click("Redo")

  remove(tab, "F4 Mexico")
  expect tab.value("Show") == "" and shown(tab) == ["EB-2", "EB-3"]
  expect tab.count(css(".family")) == 5
  tab.click("Undo")
  expect tab.value("Show") == "" and shown(tab) == ["EB-2", "EB-3", "F4 Mexico"]
}

test "the choice goes when Undo takes its queue away, and doesn't pass to the next new one" {
  set_time_limit(120s)
  tab = open()
  for name in ["F1", "F2"] {
    tab.click("Rules")
    tab.type("New queue", name)
    tab.click("Add queue")
    tab.click("Board")
    expect shown(tab) == ["EB-2", "EB-3", "F4", name]
    tab.type("Show", name)
    tab.click("Undo")
    expect_first_board(tab)
  }
}

test "restoring a backup returns to all queues, and a file that's refused doesn't" {
  set_time_limit(120s)
  tab = open_on("EB-3")
  upload(tab, "half a board")
  tab.click("Board")
  expect shown(tab) == ["EB-3", "Showing 4 of 5 families"]

  upload(tab, backup_of(tab))
  expect_first_board(tab)
}

test "loading the sample or starting over returns to all queues" {
  set_time_limit(120s)
  (button, yes) = each(("Load the sample", "Replace"), ("Erase everything", "Start empty"))
  tab = open_tab("/")
  tab.type("Show", tab.texts(css("option"))[1])
  tab.click("Rules")
  tab.click(button)
  tab.click(yes)
  expect tab.value("Show") == "" and tab.count(css(".showing")) == 0
}

test "undoing the sample doesn't pass the choice to the queue that had the same id" {
  set_time_limit(120s)
  tab = open()
  tab.click("Rules")
  tab.click("Load the sample")
  tab.click("Replace")
  tab.type("Show", tab.texts(css("option"))[1])
  expect tab.value("Show") == "{eb2}"
  tab.click("Undo")
  expect_first_board(tab)
}

test "each tab has its own choice, which follows what the other does to its queue" {
  set_time_limit(120s)
  tab = open_on("F4")
  other = open_tab("/")
  expect_first_board(other)
  other.click("Start paperwork for Cruz")
  rename(other, "F4", "F4 Mexico")
  expect shown(tab) == ["F4 Mexico", "Showing 0 of 5 families"]
  remove(other, "F4 Mexico")
  expect shown(tab) == ["EB-2", "EB-3"]

  tab.type("Show", "EB-2")
  other.click("Rules")
  wait(5s)  // In a real window, the toasts cover the button until then.
  other.click("Load the sample")
  other.click("Replace")
  expect tab.value("Show") == "" and lanes(tab) == lanes(other)
}

test "a long queue's name doesn't push Show off a phone" {
  set_time_limit(120s)
  name = "Employment-based second preference ".repeat(3).trim()
  var office = january_office()
  office.rename_queue(eb2, name)
  tab = scene.open_with(office)
  tab.resize(360, 740)
  tab.type("Show", name)
  expect shown(tab) == [name, "Showing 4 of 5 families"]
  expect not tab.overflows_horizontally(css("html"))
}
