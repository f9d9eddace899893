// What a person does on the page, where that takes more than one click.
import test_tabs { BrowserTab, css, in_row }
import ./rules/cutoffs { Chart }

pub fn click_all(tab: BrowserTab, buttons: [Str]) {
  for button in buttons { tab.click(button) }
}

pub fn drag(tab: BrowserTab, name: Str, lane: Str) {
  tab.drag(in_row(name, css(".standing")), css("[data-lane={lane}] .cards"))
}

// Picks up a row or a card by the keys, and drops it this many places higher.
pub fn move_up(tab: BrowserTab, name: Str, places: Int) {
  tab.press_in("Move {name}", "space")
  for _ in 0..places { tab.press("up") }
  tab.press("space")
}

pub fn open_paste_form(tab: BrowserTab) { click_all(tab, ["Cutoffs", "Paste history"]) }

// Opens the paste form and fills it in, but doesn't save it.
pub fn paste(tab: BrowserTab, rows: Str, chart: Chart = :final_action, is_ticked: Bool = false) {
  open_paste_form(tab)
  tab.type("Chart to fill", chart.label)
  if is_ticked { tab.click("These govern filing") }
  tab.paste("Rows", rows)
}

// The text of the file that this button gives.
pub fn download(tab: BrowserTab, button: Str) -> Text {
  count = tab.downloads().size
  tab.click(button)
  tab.downloads()[count].text()
}

pub fn backup_of(tab: BrowserTab) -> Text {
  tab.click("Rules")
  download(tab, "Download a backup")
}

// Picks a backup that has this text, but doesn't answer the question.
pub fn pick_backup(tab: BrowserTab, text: Str) {
  tab.click("Rules")
  tab.add_file("backup.json", "application/json", text.bytes)
  tab.type(css("input[type=file]"), "backup.json")
}

// Restores a backup that has this text.
pub fn upload(tab: BrowserTab, text: Str) {
  pick_backup(tab, text)
  tab.click("Replace")
}
