// What's open on the screen. None of it is saved.
import time { YearMonth }
import ./calendar
import ./desk
import ./rules/cutoffs { QueueId }
import ./rules/families { FamilyId }
import ./rules/office { Office }

pub table Tab | label: Str {
  board       | "Board"
  waits       | "Waits"
  cutoffs     | "Cutoffs"
  rules       | "Rules"
}

pub var tab = Tab.board

// Only the board can be held against another month, so the other tabs always speak of today.
pub fn open_tab(tab: Tab) {
  @tab = tab
  calendar.show(calendar.this_month)
}

// The queue whose graph was last asked for.
pub var graphed_queue: QueueId? = none

pub fn open_graph(queue: QueueId) {
  @graphed_queue = queue
  open_tab(:cutoffs)
}

// A queue, and the office that it was last seen in.
data Choice { queue: QueueId, office: Office }

var choice: Choice? = none

// The one queue that the board shows, or none for all of them.
pub live only_queue = @choice?.queue

tested claim if @only_queue is some(queue) { desk.office.queues.has(queue) }

pub fn show_only(queue: QueueId?) {
  @choice = queue.map(id => Choice { queue: id, office: desk.office })
}

task show_all_when_queue_goes {
  run while @choice is not none
  restart on desk.office

  last = @choice else return
  show_only(if desk.office.still_has(last.queue, last.office) { last.queue } else { none })
}

// A board that's just been put in place is shown whole, even if it has the same queues.
pub fn open_new_board() {
  show_only(none)
  open_tab(:board)
}

pub type Form = new_family | family(FamilyId) | filing(FamilyId) | cutoffs(YearMonth) | paste

pub var form: Form? = none

pub fn open_form(form: Form) { @form = form }

pub fn close_form() { @form = none }

// The family whose sheet is open.
pub var family: FamilyId? = none

// An id that outlived its family would open a sheet unasked, on whoever has that id next.
tested claim if @family is some(id) { desk.office.families.has(id) }

pub fn open_family(id: FamilyId) { @family = id }

pub fn close_family() { @family = none }

task close_when_removed {
  run while @family is some(id) and not desk.office.families.has(id)

  close_family()
}
