// The office as it's saved in this browser, and Undo. `change` saves an edit and `replace_all` a
// whole board, and each records a step to undo. `go_to` saves the board that Undo or Redo returns
// to. The only other save is in `discard_unreadable`, and keeps the board that's on the screen.
import json
import router
import storage
import extra/undo
import widgets/toasts
import ./calendar
import ./rules/cards { Card }
import ./rules/families { FamilyId }
import ./rules/office { Office, Refusal }
import ./rules/sample
import ./saved_board { Saved, storage_key }
import ./unreadable

// What was saved at some point, and the change that led to it.
data Version { saved: Saved, deed: Text }

var first_visit = sample_for_today()
var history = undo.History<Version>.new(max_steps: 50)
var last_deed = ""

// Undoing across another tab's save would erase that tab's work.
live store = storage.slot(
  storage_key,
  @first_visit,
  from_text: saved_board.read,
  area: :unsent,
  shows_notice: false,
  on.outside_change: @history.clear(),
)

pub live office = @store.value.office
pub live is_sample = @store.value.is_sample
pub live has_save_failed = @store.has_failed
pub live cards = cards.deal(@office, calendar.month)
pub live can_undo = @history.can_undo()
pub live can_redo = @history.can_redo()

task guard_unsaved_changes {
  run while @has_save_failed

  await router.ask_before_leaving("Your latest changes aren't saved. Leave anyway?")
}

fn sample_for_today() -> Saved {
  Saved { office: sample.office(calendar.today), is_sample: true }
}

pub fn card(id: FamilyId) -> Card? { @cards.first_where(card => card.id == id) }

// `deed` says what was done, as in "Added Okafor". It's shown if the change is undone.
pub fn change(deed: Str, make_change: pure fn(edit Office) fails Refusal) {
  before = @store.change(saved => {
    was = copy saved
    make_change(edit saved.office)
    was
  })

  remember(before, deed)
}

fn remember(before: Saved, deed: Str) {
  unreadable.look_after_saving(@store.has_failed)
  if before == @store.value { return }
  @history.record(Version { saved: before, deed: @last_deed })
  @last_deed = deed
}

pub fn undo() {
  var version = Version { saved: @store.value, deed: @last_deed }
  if not @history.undo(edit version) { return }
  go_to(version, "Undone: {@last_deed}")
}

pub fn redo() {
  var version = Version { saved: @store.value, deed: @last_deed }
  if not @history.redo(edit version) { return }
  go_to(version, "Redone: {version.deed}")
}

// The store's `set` would write over a save that this tab hasn't taken in, as `change` never does.
fn go_to(version: Version, report: Text) {
  shown = copy @store.value
  @store.change(saved => {
    if saved != shown { fail Refusal.changed_meanwhile }
    saved = copy version.saved
  }) catch _ {
    @history.clear()
    toasts.show("Another tab has saved since, so nothing was undone or redone.", kind: :error)
    return
  }

  unreadable.look_after_saving(@store.has_failed)
  @last_deed = version.deed
  toasts.show(report)
}

pub fn start_empty() {
  replace_all(Saved { office: Office(), is_sample: false }, "Started an empty board")
}

pub fn load_sample() { replace_all(sample_for_today(), "Loaded the sample") }

// While the sample only stands in for an unreadable board, it's that board that needs keeping.
pub fn backup() -> Text {
  if @store.is_unreadable
      and not @store.has_failed
      and unreadable.in_place_of_board() is some(text) {
    return text
  }

  json.encode(@store.value)
}

// Returns false, and changes nothing, unless the text is a backup that keeps the office's rules.
pub fn restore(text: Str) -> Bool {
  replace_all(saved_board.read(text) else return false, "Restored a backup")
  true
}

fn replace_all(saved: Saved, deed: Str) {
  remember(@store.change(it => replace(edit it, copy saved)), deed)
}

// Unless the sample is only standing in, the board on the screen takes the text's place.
pub fn discard_unreadable(agreed: Text?) {
  unreadable.discard(agreed, () => {
    shown = copy @store.found
    _ = Storage.set(:unsent, storage_key, none)
    if shown is some(saved) { @store.set(saved) }
  })
}

pub fn erase_everything(agreed: Text?) {
  discard_unreadable(agreed)
  start_empty()

  // That save may have made a copy of the board that it replaced.
  unreadable.erase_copies()
}
