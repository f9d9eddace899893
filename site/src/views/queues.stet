// Adds, renames and removes queues.
import icons { Icon }
import unicode
import widgets/dialog
import widgets/toasts
import ../desk
import ../rules/cutoffs { QueueId }
import ../rules/office { Refusal }
import ./deeds
import ./words

pub view Queues() {
  var typed = ""

  <section class="panel" id="queues">
    <header><h2>"Queues"</h2></header>
    <p class="muted">
      "A queue is anything with a cutoff of its own, usually a category and a country."
    </p>
    for queue, name in desk.office.queues { <QueueRow queue={queue} name={name}/> }
    <form class="add-row" on.submit={if add(unicode.trim(@typed)) { @typed = "" }}>
      <input aria-label="New queue" placeholder="F3 Mexico" value={edit @typed}/>
      <button disabled={@typed.is_blank()}>"Add queue"</button>
    </form>
  </section>
}

view QueueRow(queue: QueueId, name: Text) {
  live count = desk.office.families.count((_, family) => family.is_in(queue))

  <div class="add-row">
    <input aria-label="Name of {name}" value={name} on.change={rename(queue, unicode.trim(value))}/>
    <small class="muted">{words.families(@count)}</small>
    <button
      class="icon ghost small"
      aria-label="Remove {name}"
      on.click={remove(queue, name, @count)}
    >
      <Icon name={icons.x}/>
    </button>
  </div>
}

fn add(name: Str) -> Bool {
  deeds.attempt("Added the queue {name}", office => _ = office.add_queue(name))
}

fn rename(queue: QueueId, name: Str) {
  deeds.attempt("Renamed a queue to {name}", office => office.rename_queue(queue, name))
}

action remove(queue: QueueId, name: Text, families: Int) {
  skip if running

  // There's no point in asking about a queue that's in use, since the office would refuse.
  if families > 0 {
    toasts.show(words.refusal(:queue_in_use), kind: :error)
    return
  }

  detail = "Every cutoff that was entered for it goes too."
  if await dialog.confirm(
    "Remove {name}?",
    detail: detail,
    accept: "Remove queue",
    is_destructive: true,
  ) {
    deeds.attempt("Removed the queue {name}", office => {
      if (office.queues.get(queue) else name) != name { fail Refusal.changed_meanwhile }
      office.remove_queue(queue)
    })
  }
}
