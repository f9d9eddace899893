// While a change is unsaved, the case manager can see that. Today is January 9, 2027.
import clock { FakeClock }
import test_tabs { BrowserTab, css, open_tab, wait }
import ./scene { january_9_ms, january_office, lanes }

with test_tabs
with Clock = FakeClock { ms: january_9_ms }

const warning = "This browser couldn't save your latest changes, and they'll go when the page does."

data Viewport { width: Int, height: Int }

const laptop = Viewport { width: 1366, height: 650 }
const phone = Viewport { width: 390, height: 800 }

fn open_full(window: Viewport) -> BrowserTab {
  tab = scene.open_with(january_office())
  tab.resize(window.width, window.height)
  tab.set_storage_full(true)
  tab
}

// The warning and its button are wholly in the window, with nothing over them. `within` is the part
// of the page that has to show them.
fn expect_in_view(tab: BrowserTab, window: Viewport, within: Str = "body") {
  for target in [
    css("{within} span", text: warning),
    css("{within} button", text: "Download them"),
  ] {
    box = tab.bounding_box(target)
    expect box.x >= 0.0 and box.x + box.width <= F64(window.width)
    expect box.y >= 0.0 and box.y + box.height <= F64(window.height)
    tab.point_at(target, box.width / 2.0, box.height / 2.0)
  }
}

test "a filing that couldn't be saved is warned of where it was made, until a save works" {
  set_time_limit(120s)
  window = each(laptop, phone)
  tab = open_full(window)
  tab.click("Record filing for Ahn")
  tab.click("Mark as filed")
  expect tab.bounding_box(css("h1")).y < 0.0
  expect_in_view(tab, window)
  wait(1m)
  expect_in_view(tab, window)

  tab.click("Download them")
  other = open_tab("/", browser: "other")
  scene.upload(other, tab.downloads()[0].text())
  expect lanes(other)[3] == "Ahn Eze"

  tab.click(css(".lane button", text: "Dar"))
  wait(1s)
  expect_in_view(tab, window, within: "dialog")
  tab.click("Close")

  tab.set_storage_full(false)
  tab.click("Start paperwork for Dar")
  expect not tab.is_visible(warning)
  tab.reload()
  expect tab.browser_messages().is_empty() and lanes(tab)[3] == "Ahn Eze"
}

// A test's tab always agrees to leave.
test "the browser asks before a reload that would lose a filing" {
  tab = open_full(laptop)
  tab.click("Record filing for Ahn")
  tab.click("Mark as filed")
  tab.reload()
  expect tab.browser_messages() == ["Leave site?"]
}
