import test_tabs { open_tab }
import ./scene { lanes }

with test_tabs

test "undoing a change that couldn't be saved doesn't erase another tab's filing" {
  tab = scene.open()
  other = open_tab("/")
  tab.set_storage_full(true)
  tab.click("Start paperwork for Cruz")
  tab.set_storage_full(false)
  other.click("Record filing for Baek")
  other.click("Mark as filed")

  tab.click("Undo")
  other.reload()
  expect lanes(other)[3] == "Baek Faro"
}
