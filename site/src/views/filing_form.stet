import icons { Icon }
import locale
import time { Date }
import ../calendar
import ../desk
import ../rules/cutoffs { QueueId }
import ../rules/eligibility
import ../rules/families { Family, FamilyId, Opening }
import ../screen
import ./deeds
import ./frames { FormFrame }
import ./words

pub view FilingForm(id: FamilyId, family: Family) {
  var date: Date? = calendar.today
  var picked: QueueId? = none

  live opened_by_table = if @date is some(day) {
    eligibility.openings(family, desk.office.tables, day.year_month())
  } else {
    []
  }

  live openings =
    @opened_by_table.filter(opening => @date is some(day) and opening.place.date <= day)

  // The other tabs cover every queue, whichever one the board is narrowed to.
  live only_queue = if screen.tab is :board { screen.only_queue } else { none }

  // The opening that the form is on. A queue that was picked for one date may be shut on another.
  live selected =
    opening_in(@picked, @openings) else opening_in(@only_queue, @openings) else @openings.first()
  live missing = desk.office.firm.missing_papers(family.paperwork)
  live problem = problem_with(family, @date, @opened_by_table, @openings)

  fn save() {
    (some(day), some(opening)) = (@date, @selected) else return
    if record(id, family.name, opening.place.queue, day) { screen.close_form() }
  }

  <FormFrame
    title="Record a filing for {family.name}"
    label="Record a filing"
    problem={@problem}
    submit_label="Mark as filed"
    can_submit={@problem is none}
    on.submit={save()}
  >
    <label>"Filed on" <input type="date" autofocus value={edit @date}/></label>
    if not @openings.is_empty() {
      <fieldset>
        <legend>"Queue"</legend>
        for opening in @openings key opening.place.queue {
          <label>
            // A press on the queue that the form is on already sends no change, but is a pick.
            <input
              type="radio"
              name="queue"
              checked={@selected?.place.queue == opening.place.queue}
              on.change={@picked = opening.place.queue}
              on.click={@picked = opening.place.queue}
            />
            "{words.with_chart(desk.office.queue_name(opening.place.queue), opening.chart)}, cutoff {words.cutoff(opening.cutoff)}"
          </label>
        }
      </fieldset>
    }
    if not @missing.is_empty() {
      <p class="alert warning">
        <Icon name={icons.files}/>"Not yet gathered: {locale.list(@missing)}."
      </p>
    }
  </FormFrame>
}

fn opening_in(queue: QueueId?, openings: [Opening]) -> Opening? {
  openings.first_where(opening => queue == opening.place.queue)
}

fn record(id: FamilyId, name: Str, queue: QueueId, date: Date) -> Bool {
  today = calendar.today
  deeds.attempt(
    "Recorded the filing for {name}",
    office => office.record_filing(id, queue, date, today),
  )
}

// The office refuses all of these too. Saying so early saves a wasted press.
fn problem_with(
  family: Family,
  date: Date?,
  opened_by_table: [Opening],
  openings: [Opening],
) -> Text? {
  day = date else return "Enter the date of the filing."
  if family.filing is not none { return words.refusal(:already_filed) }
  if day > calendar.today { return words.refusal(:in_the_future) }
  if opened_by_table.is_empty() {
    return words.shut_out("this family", family, desk.office.tables, day.year_month())
  }

  if openings.is_empty() { return words.refusal(:not_yet_in_line) }
  if not desk.office.firm.lets_file(family.paperwork) { return words.refusal(:papers_missing) }
  none
}
