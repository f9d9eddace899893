// The office as it's saved in this browser. Every change goes through `change`, and can be undone.
import json
import router
import storage
import extra/undo
import widgets/toasts
import ./calendar
import ./copies
import ./rules/cards { Card }
import ./rules/families { FamilyId }
import ./rules/office { Office, Refusal }
import ./rules/sample
import ./saved_board { Saved, storage_key }

// What was saved at some point, and the change that led to it.
data Version { saved: Saved, deed: Text }

var first_visit = sample_for_today()
var history = undo.History<Version>.new(max_steps: 50)
var last_deed = ""

// Whether there's saved text that can't be read, in the board's own place or in a copy.
pub var has_unreadable_text = unreadable_text() is not none

// Undoing across another tab's save would erase that tab's work.
live store = storage.slot(
  storage_key,
  @first_visit,
  from_text: saved_board.read,
  area: :unsent,
  shows_notice: false,
  on.outside_change: @history.clear(),
)

live other_tabs = storage.watch(storage_key, on.outside_change: look_for_unreadable_text())

pub live office = @store.value.office
pub live is_sample = @store.value.is_sample
pub live has_save_failed = @store.has_failed
pub live cards = cards.deal(@office, calendar.month)
pub live can_undo = @history.can_undo()
pub live can_redo = @history.can_redo()

task guard_unsaved_changes {
  run while @has_save_failed

  await router.ask_before_leaving("Your latest changes aren't saved. Leave anyway?")
}

fn sample_for_today() -> Saved {
  Saved { office: sample.office(calendar.today), is_sample: true }
}

pub fn card(id: FamilyId) -> Card? { @cards.first_where(card => card.id == id) }

// `deed` says what was done, as in "Added Okafor". It's shown if the change is undone.
pub fn change(deed: Str, make_change: pure fn(edit Office) fails Refusal) {
  before = @store.change(saved => {
    was = copy saved
    make_change(edit saved.office)
    was
  })

  remember(before, deed)
}

// A save may come upon unreadable text that this tab hadn't heard of, and then it either copies
// that aside or fails. Any other save is spared reading the whole board again.
fn look_after_saving() {
  if @store.has_failed or copies.newest_unread(storage_key) is not none {
    look_for_unreadable_text()
  }
}

fn remember(before: Saved, deed: Str) {
  look_after_saving()
  if before == @store.value { return }
  @history.record(Version { saved: before, deed: @last_deed })
  @last_deed = deed
}

pub fn undo() {
  var version = Version { saved: @store.value, deed: @last_deed }
  if not @history.undo(edit version) { return }
  go_to(version, "Undone: {@last_deed}")
}

pub fn redo() {
  var version = Version { saved: @store.value, deed: @last_deed }
  if not @history.redo(edit version) { return }
  go_to(version, "Redone: {version.deed}")
}

// The store's `set` would write over a save that this tab hasn't taken in, as `change` never does.
fn go_to(version: Version, report: Text) {
  shown = copy @store.value
  @store.change(saved => {
    if saved != shown { fail Refusal.changed_meanwhile }
    saved = copy version.saved
  }) catch _ {
    @history.clear()
    toasts.show("Another tab has saved since, so nothing was undone or redone.", kind: :error)
    return
  }

  look_after_saving()
  @last_deed = version.deed
  toasts.show(report)
}

pub fn start_empty() {
  replace_all(Saved { office: Office(), is_sample: false }, "Started an empty board")
}

pub fn load_sample() { replace_all(sample_for_today(), "Loaded the sample") }

// This asks the storage itself, since the store may not have taken in another tab's save.
fn unreadable_board() -> Text? {
  text = try Storage.get(:unsent, storage_key)
  if saved_board.read(text) is none { text } else { none }
}

// The newest text that couldn't be read is given as it stands, so that it can be mended by hand.
pub fn unreadable_text() -> Text? { unreadable_board() else copies.newest_unread(storage_key) }

// Finding a copy is quicker than reading the board.
fn look_for_unreadable_text() {
  @has_unreadable_text = (copies.newest_unread(storage_key) else unreadable_board()) is not none
}

// `agreed` is the text that the question was about. A yes doesn't cover any that has come since.
pub fn discard_unreadable(agreed: Text?) {
  look_for_unreadable_text()
  if unreadable_text() is some(text) and agreed != text { fail Refusal.changed_meanwhile }
  copies.erase(storage_key)
  if unreadable_board() is not none {
    // Unless the sample is only standing in, the board on the screen takes the text's place.
    shown = copy @store.found
    _ = Storage.set(:unsent, storage_key, none)
    if shown is some(saved) { @store.set(saved) }
  }

  look_for_unreadable_text()
}

pub fn erase_everything(agreed: Text?) {
  discard_unreadable(agreed)
  start_empty()

  // That save may have made a copy of the board that it replaced.
  copies.erase(storage_key)
}

// While the sample only stands in for an unreadable board, it's that board that needs keeping.
pub fn backup() -> Text {
  if @store.is_unreadable and not @store.has_failed and unreadable_board() is some(text) {
    return text
  }

  json.encode(@store.value)
}

// Returns false, and changes nothing, unless the text is a backup that keeps the office's rules.
pub fn restore(text: Str) -> Bool {
  replace_all(saved_board.read(text) else return false, "Restored a backup")
  true
}

fn replace_all(saved: Saved, deed: Str) {
  remember(@store.change(it => replace(edit it, copy saved)), deed)
}
