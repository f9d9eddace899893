// Stands in for the lists and columns until there's a family to show.
import icons { Icon }
import ../calendar
import ../desk
import ../screen
import ./words

pub view FirstSteps() {
  live has_queues = not desk.office.queues.is_empty()

  <section class="panel">
    <header><h2>"Set up your board"</h2></header>
    <ol>
      <Step is_done={@has_queues} title="Name your queues">
        <p>"One for each cutoff that you follow, such as F2A Mexico."</p>
        <button on.click={screen.open_tab(:rules)}>"Add queues"</button>
      </Step>
      <Step is_done={desk.office.tables.has(calendar.this_month)} title="Enter the cutoffs">
        <p>
          "Enter either chart or both, and say which governs filing. Earlier months, under Cutoffs, give you estimates."
        </p>
        <button
          disabled={not @has_queues}
          on.click={screen.open_form(:cutoffs(calendar.this_month))}
        >
          "Enter {words.month(calendar.this_month)}"
        </button>
      </Step>
      <Step is_done={false} title="Add a family">
        <p>"Give its place-in-line date in every queue that it qualifies for."</p>
        <button disabled={not @has_queues} on.click={screen.open_form(:new_family)}>
          "Add the first family"
        </button>
      </Step>
    </ol>
  </section>
}

view Step(is_done: Bool, title: Str, children: view()) {
  <li class.done={is_done}>
    <h3>
      {title} if is_done {
        <Icon name={icons.circle_check}/> <span class="sr-only">" (done)"</span>
      }
    </h3>
    children()
  </li>
}
