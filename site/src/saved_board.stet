// A board as it's kept in the browser and in a backup, and how its text is read and repaired.
import json { Json }
import ./rules/names { is_legible }
import ./rules/office { Office }

pub const storage_key = "office"

pub data Saved { office: Office, is_sample: Bool }
pub Saved is Json { is_saved = true }

// It's none unless the text is a board that keeps the office's rules.
pub fn read(text: Str) -> Saved? {
  var saved = try json.try_decode<Saved>(text)
  if not saved.office.has_room() { return none }
  name_the_unnamed(edit saved.office) catch _ { return none }
  saved
}

// An earlier release or an edit by hand may have left a name that draws nothing. Such a board is
// somebody's work, so the queue or family is given a name and the board isn't refused.
fn name_the_unnamed(edit office: Office) {
  for queue in office.queues.keys() {
    if is_legible(office.queues[queue]) { continue }
    var name = "Unnamed queue {queue}", count = 1
    while office.queue_named(name) is not none {
      count += 1
      name = "Unnamed queue {queue} ({count})"
    }

    office.rename_queue(queue, name)
  }

  for id in office.families.keys() {
    if not is_legible(office.families[id].name) { office.rename_family(id, "Unnamed family {id}") }
  }
}
