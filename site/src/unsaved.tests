// When a save fails, the case manager can see that, and can still keep the change. Today is
// January 9, 2027.
import clock { FakeClock }
import test_tabs { BrowserTab, css, open_tab, wait }
import ./rules/office { Office }
import ./scene { january_9_ms, january_office, lanes }
import ./steps { download, upload }

with test_tabs
with Clock = FakeClock { ms: january_9_ms }

const warning = "This browser couldn't save your latest changes, and they'll go when the page does."

data Viewport { width: Int, height: Int }

const laptop = Viewport { width: 1366, height: 650 }
const phone = Viewport { width: 390, height: 800 }

fn open_full(window: Viewport, office: Office = january_office()) -> BrowserTab {
  tab = scene.open_with(office)
  tab.resize(window.width, window.height)
  tab.set_storage_full(true)
  tab
}

// The warning and its button are wholly in the window, with nothing over them. `within` is the part
// of the page that has to show them.
fn expect_in_view(tab: BrowserTab, window: Viewport, within: Str = "body") {
  for target in [
    css("{within} span", text: warning),
    css("{within} button", text: "Download them"),
  ] {
    box = tab.bounding_box(target)
    expect box.x >= 0.0 and box.x + box.width <= F64(window.width)
    expect box.y >= 0.0 and box.y + box.height <= F64(window.height)
    tab.point_at(target, box.width / 2.0, box.height / 2.0)
  }
}

test "a filing that couldn't be saved is warned of where it was made, until a save works" {
  set_time_limit(120s)
  window = each(laptop, phone)
  tab = open_full(window)
  tab.click("Record filing for Ahn")
  tab.click("Mark as filed")
  expect tab.bounding_box(css("h1")).y < 0.0
  expect_in_view(tab, window)
  wait(1m)
  expect_in_view(tab, window)

  changes = download(tab, "Download them")
  other = open_tab("/", browser: "other")
  upload(other, changes)
  expect lanes(other)[3] == "Ahn Eze"

  tab.click(css(".lane button", text: "Dar"))
  wait(1s)
  expect_in_view(tab, window, within: "dialog")
  tab.click("Close")

  tab.set_storage_full(false)
  tab.click("Start paperwork for Dar")
  expect not tab.is_visible(warning)
  tab.reload()
  expect tab.browser_messages().is_empty() and lanes(tab)[3] == "Ahn Eze"
}

// A test's tab always agrees to leave.
test "the browser asks before a reload that would lose a filing" {
  set_time_limit(120s)
  tab = open_full(laptop)
  tab.click("Record filing for Ahn")
  tab.click("Mark as filed")
  tab.reload()
  expect tab.browser_messages() == ["Leave site?"]
}

fn expect_in_view_however_scrolled(tab: BrowserTab, window: Viewport, within: Str) {
  for distance in [5000.0, -200.0, -5000.0] {
    tab.scroll_by(css(within), 0.0, distance)
    wait(1s)
    expect_in_view(tab, window, within: within)
  }
}

test "the warning stays in view on every tab, and in every sheet and form" {
  set_time_limit(5m)
  window = each(laptop, phone, Viewport { width: 640, height: 320 })
  var office = january_office()
  for i in 0..8 { _ = office.add_queue("Queue {i}") }
  tab = open_full(window, office: office)
  tab.click("Start paperwork for Cruz")
  for name in ["Waits", "Cutoffs", "Rules", "Board"] {
    tab.click(name)
    expect_in_view_however_scrolled(tab, window, "body")
  }

  for (name, button) in [
    ("Board", "Add family"),
    ("Board", "Edit January"),
    ("Board", "Record filing for Ahn"),
    ("Waits", "Open Dar"),
    ("Cutoffs", "Paste history"),
  ] {
    tab.click(name)
    tab.click(button)
    expect not tab.is_focused(css("dialog button", text: "Download them"))
    expect_in_view_however_scrolled(tab, window, "dialog")
    expect not tab.overflows_horizontally(css("dialog"))
    tab.press("escape")
  }
}

test "the page warns, and the browser asks, exactly when a reload would lose something" {
  set_time_limit(5m)
  tab = scene.open_with(january_office())
  for name in ["Ahn", "Dar"] {
    tab.set_storage_full(each(false, true))
    step = each("Start paperwork for {name}", "Undo", "Board")
    if tab.is_enabled(step) { tab.click(step) }
  }

  (shown, was_warned) = (tab.texts(css("#to-start b")), tab.is_visible(warning))
  tab.reload()
  is_lost = tab.texts(css("#to-start b")) != shown
  expect was_warned == is_lost and tab.browser_messages().has("Leave site?") == is_lost
}

test "a save that fails isn't reported as done" {
  tab = scene.open_with(january_office())
  tab.set_storage_full(true)
  tab.click("Start paperwork for Cruz")
  expect tab.has_text(css(".notice"), "couldn't save your latest changes")
  expect not tab.is_visible("Started the paperwork for Cruz")
}

test "a change that couldn't be saved can be undone, and a Redo is saved once there's room" {
  tab = scene.open_with(january_office())
  tab.set_storage_full(true)
  tab.click("Start paperwork for Cruz")
  expect lanes(tab)[1] == "Cruz"
  tab.click("Undo")
  expect lanes(tab)[1] == ""

  tab.set_storage_full(false)
  tab.click("Redo")
  tab.reload()
  expect lanes(tab)[1] == "Cruz"
}

test "undoing a change that couldn't be saved doesn't erase another tab's filing" {
  set_time_limit(120s)
  tab = scene.open_with(january_office())
  other = open_tab("/")
  tab.set_storage_full(true)
  tab.click("Start paperwork for Cruz")
  tab.set_storage_full(false)
  other.click("Record filing for Ahn")
  other.click("Mark as filed")

  tab.click("Undo")
  other.reload()
  expect lanes(other)[3] == "Ahn Eze"
}

test "changes that couldn't be saved can be downloaded, even over a board that can't be read" {
  tab = scene.open_saved("half a board")
  tab.set_storage_full(true)
  upload(tab, scene.saved_text(january_office()))
  tab.click("Record filing for Ahn")
  tab.click("Mark as filed")
  changes = download(tab, "Download them")
  expect download(tab, "Download the saved text") == "half a board"

  other = open_tab("/", browser: "other")
  upload(other, changes)
  expect lanes(other)[3] == "Ahn Eze"
}

test "after a failed save, each way to download gives the board that's on the screen" {
  set_time_limit(120s)
  saved: Text? = each(none, some("half a board"), some(scene.saved_text(january_office())))
  button = each("Download them", "Download a backup")
  tab = open_tab("/")
  tab.store(:unsent, "office", saved)
  tab.reload()
  tab.set_storage_full(true)
  tab.click(css("#to-start li:first-child > button"))
  (shown, to_start) = (lanes(tab), tab.texts(css("#to-start b")))
  tab.click("Rules")
  changes = download(tab, button)

  other = open_tab("/", browser: "other")
  upload(other, changes)
  expect lanes(other) == shown and other.texts(css("#to-start b")) == to_start
}
