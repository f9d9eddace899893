import ../calendar
import ../desk
import ../rules/cutoffs { Chart }
import ../rules/months
import ../rules/pasted_history { Pasted, Problem, Target }
import ../screen
import ./deeds
import ./frames { FormFrame }
import ./words

type Reading = cutoffs(List<Pasted>) | mistake(Text)

pub view PasteForm() {
  var text = ""
  var chart = Chart.final_action
  var is_governing = false

  live target = target_for(@chart, @is_governing)
  live reading = if @text.is_blank() { Reading.cutoffs([]) } else { read(@text) }
  live pasted = if @reading is :cutoffs(found) { found } else { [] }

  <FormFrame
    title="Paste past cutoffs"
    class="paste-form"
    submit_label="Save cutoffs"
    can_submit={not @pasted.is_empty()}
    on.submit={if save(@pasted, @target) { screen.close_form() }}
  >
    <p class="muted">
      "Copy them from a spreadsheet, or separate them with commas. Put “Month” and then your queues' names across the top, and a month at the start of each row."
    </p>
    <div class="row target">
      <label>
        "Chart to fill"
        <select value={edit @chart}>
          for choice in Chart.all { <option value={choice.name}>{choice.label}</option> }
        </select>
      </label>
      if @chart is :dates_for_filing {
        <label class="governs">
          <input type="checkbox" checked={edit @is_governing}/>"These govern filing"
        </label>
      }
    </div>
    <textarea
      aria-label="Rows"
      autofocus
      spellcheck="false"
      placeholder={example()}
      value={edit @text}
    ></textarea>
    <p role="status" class.danger={@reading is :mistake(_)}>
      if @reading is :mistake(message) { {message} } else { {summary(@pasted, @chart)} }
    </p>
  </FormFrame>
}

// The box is shown only for Dates for filing, and a tick that's out of sight counts for nothing.
table target_for(chart: Chart, is_governing: Bool) -> Target {
  :final_action     | _     => :final_action
  :dates_for_filing | false => :dates_for_filing
  :dates_for_filing | true  => :governing_dates_for_filing
}

fn example() -> Text {
  name = desk.office.queues.values().first() else ""
  "Month, {name}\n2026-01, 15MAR22\nFeb 2026, C"
}

fn read(text: Str) -> Reading {
  pasted = pasted_history.read(text, desk.office, months.after(calendar.this_month)) catch problem {
    return :mistake(explain(problem))
  }

  :cutoffs(pasted)
}

fn summary(pasted: [Pasted], chart: Chart) -> Text {
  month_count = Set.of(pasted.map(new => new.month)).size
  found = "Found {pasted.size.with_noun("cutoff", "cutoffs")} in {month_count.with_noun("month", "months")}."
  changes = pasted_history.count_changes(pasted, chart, desk.office)
  if changes == 0 {
    found
  } else {
    "{found} This will change {changes} that you've already saved."
  }
}

fn explain(problem: Problem) -> Text {
  match problem {
    :not_a_table => "It needs a row of queue names, and at least one month below that."
    :queue_above_months(name) =>
      "Start the top row with “Month”, since “{name.trim()}” is now above the months."
    :unknown_queue(name) => "No queue is named “{name.trim()}”. Add it under Rules first."
    :repeated(name) => "“{name.trim()}” appears twice."
    :bad_month(text) => "“{text}” has to be a month such as 2026-01, and no later than next month."
    :unnamed_column(month) => "{words.month(month)} has a cutoff whose column has no queue name."
    :too_many_cells(month) => "{words.month(month)} has more cutoffs than there are queue names."
    :bad_cutoff(month, queue, entry) =>
      "{desk.office.queue_name(queue)}, {words.month(month)}: {words.mistake(entry) else ""}"
  }
}

fn save(pasted: [Pasted], target: Target) -> Bool {
  deed = "Saved {pasted.size.with_noun("pasted cutoff", "pasted cutoffs")}"
  deeds.attempt(deed, office => pasted_history.enter(pasted, target, edit office))
}
