// The firm's rules and its checklist. Each change is saved as it's made.
import icons { Icon }
import unicode
import extra/sortable { Sortable }
import ../desk
import ../rules/firm { Firm, HistoryMonths, LeadMonths, MarginDays, Planning }
import ../rules/forecast
import ../rules/names { is_legible, looks_alike }
import ./deeds

fn change_firm(deed: Str, make_change: pure fn(edit Firm)) {
  deeds.attempt(deed, office => {
    var firm = copy office.firm
    make_change(edit firm)
    office.set_firm(firm)
  })
}

fn set_lead(count: LeadMonths) {
  change_firm("Changed the lead time", firm => firm.lead_months = count)
}

fn set_planning(planning: Planning) {
  change_firm("Changed how paperwork is planned", firm => firm.planning = planning)
}

fn set_margin(days: MarginDays) {
  change_firm("Changed the thin margin", firm => firm.thin_margin_days = days)
}

fn set_history(count: HistoryMonths) {
  change_firm("Changed how far estimates look back", firm => firm.history_months = count)
}

fn set_strict(is_strict: Bool) {
  change_firm("Changed what a filing needs", firm => firm.needs_all_papers = is_strict)
}

pub view FirmRules() {
  live firm = desk.office.firm

  <section class="panel">
    <header><h2>"Your firm's rules"</h2></header>
    <p class="muted">
      "These shape the warnings and the to-do list. None can make a family eligible."
    </p>
    // The notice for a bad entry quotes its whole label, so that has the limits and not the hint.
    <div class="rule">
      <label>
        "Lead time, in months (1 to 36)"
        <input
          inputmode="numeric"
          name="lead"
          aria-describedby="lead-hint"
          value={@firm.lead_months}
          on.change={set_lead(value)}
        />
      </label>
      <small id="lead-hint">"Paperwork starts this long before a family's turn."</small>
    </div>
    <label>
      "Plan paperwork by"
      <select name="planning" value={@firm.planning} on.change={set_planning(value)}>
        <option value="soonest">"The soonest estimate"</option>
        <option value="likely">"The typical estimate"</option>
      </select>
      <small>"The soonest is safer, but papers may go stale while they wait."</small>
    </label>
    <div class="rule">
      <label>
        "Thin margin, in days (0 to 730)"
        <input
          inputmode="numeric"
          name="margin"
          aria-describedby="margin-hint"
          value={@firm.thin_margin_days}
          on.change={set_margin(value)}
        />
      </label>
      <small id="margin-hint">
        "Until next month is entered, a family this close to its cutoff is flagged."
      </small>
    </div>
    <div class="rule">
      <label>
        "Months of history to estimate from (6 to 120)"
        <input
          inputmode="numeric"
          name="history"
          aria-describedby="history-hint"
          value={@firm.history_months}
          on.change={set_history(value)}
        />
      </label>
      <small id="history-hint">
        "Every stretch of {forecast.shortest_stretch} to {forecast.longest_stretch} months in that time gives a pace. "
        "A range covers the middle half of them. "
        "If none of that half gains but the newest stretch did, it sets the faster pace."
      </small>
    </div>
  </section>
}

pub view Checklist() {
  var typed = ""

  live checklist = desk.office.firm.checklist
  live is_listed = is_legible(@typed) and @checklist.any(paper => looks_alike(paper, @typed))

  <section class="panel" id="checklist">
    <header><h2>"Paperwork checklist"</h2></header>
    <Sortable
      items={@checklist}
      id={paper => paper}
      name={paper => paper}
      label="Papers"
      on.move={move_paper(value)}
    >
      view row(paper) {
        <span class="paper">{paper}</span>
        <button class="icon ghost small" aria-label="Remove {paper}" on.click={remove_paper(paper)}>
          <Icon name={icons.x}/>
        </button>
      }
    </Sortable>
    <form
      class="add-row"
      on.submit={
        add_paper(unicode.trim(@typed))
        @typed = ""
      }
    >
      <input aria-label="New paper" placeholder="Police certificate" value={edit @typed}/>
      <button disabled={not is_legible(@typed) or @is_listed}>"Add paper"</button>
    </form>
    if @is_listed { <p class="danger">"That's on the list already."</p> }
    <label>
      <input
        type="checkbox"
        role="switch"
        checked={desk.office.firm.needs_all_papers}
        on.change={set_strict(checked)}
      />
      "Hold each filing until every paper is in"
    </label>
  </section>
}

fn add_paper(paper: Str) {
  change_firm("Added {paper} to the checklist", firm => if not firm.checklist.has(paper) {
    firm.checklist.push(paper)
  })
}

fn remove_paper(paper: Str) {
  change_firm(
    "Took {paper} off the checklist",
    firm => firm.checklist.retain(other => other != paper),
  )
}

fn move_paper(move: sortable.Move<Text>) {
  change_firm("Reordered the checklist", firm => move.apply(edit firm.checklist, paper => paper))
}
