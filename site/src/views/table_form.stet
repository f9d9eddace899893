// Enters or corrects one month's cutoffs and which of them govern, and shows whom that will affect
// before it's saved.
import locale
import time { YearMonth }
import ../desk
import ../rules/bulletin_text
import ../rules/cutoffs { Chart, Cutoff, QueueId, Row, Table }
import ../rules/impact { Impact }
import ../rules/months
import ../rules/row_draft { RowDraft }
import ../screen
import ./deeds
import ./frames { FormFrame }
import ./movement { MovementTag }
import ./words

pub view TableForm(month: YearMonth) {
  // A new month starts blank, so that last month's cutoffs can't slip into it unread.
  var typed = saved_drafts(month)
  var last_seen = saved_drafts(month)
  var problem: Text? = none

  live drafts =
    Map.of(desk.office.queues.keys(), queue => (queue, @typed.get(queue) else RowDraft {}))
  live table = table_of(@drafts, month)
  live has_mistake = @drafts.any((_, draft) => draft.has_mistake(month))

  fn choose_for_all(chart: Chart) {
    for queue in desk.office.queues.keys() {
      @typed.get_or_insert(queue, RowDraft {}).governing = chart
    }
  }

  fn submit() {
    if @has_mistake {
      @problem = "Correct or clear the cutoffs that are marked in red."
    } else if saved_drafts(month) != @last_seen {
      (@last_seen, @problem) = (saved_drafts(month), words.changed_elsewhere)
    } else if save(month, @table) {
      screen.close_form()
    }
  }

  <FormFrame
    title="Cutoffs for {words.month(month)}"
    class="table-form"
    problem={@problem}
    submit_label="Save cutoffs"
    can_submit={not @table.is_empty() or @has_mistake or desk.office.tables.by_month.has(month)}
    on.submit={submit()}
    on.input={@problem = none}
  >
    <p class="muted">
      "Type a date such as 15MAR22 or 2022-03-15, C for current, or U for unavailable."
    </p>
    <div class="row for-all" role="group" aria-labelledby="for-all">
      <span id="for-all">"For every queue:"</span>
      for chart in Chart.all {
        <button type="button" class="small" on.click={choose_for_all(chart)}>
          {words.governs(chart)}
        </button>
      }
    </div>
    <div class="queue headings" aria-hidden="true">
      <span></span>
      for chart in Chart.all { <span>{chart.label}</span> }
      <span>"Governs filing"</span>
    </div>
    for queue, name in desk.office.queues {
      <QueueFields
        name={name}
        month={month}
        is_first={desk.office.queues.keys().first() == queue}
        draft={@typed.get(queue) else RowDraft {}}
        previous={desk.office.tables.row(months.before(month), queue)}
        on.revise={@typed[queue] = value}
      />
    }
    <Preview month={month} table={@table} drafts={@drafts}/>
  </FormFrame>
}

fn saved_drafts(month: YearMonth) -> Map<QueueId, RowDraft> {
  Map.of(
    desk.office.queues.keys(),
    queue => (queue, row_draft.of(desk.office.tables.row(month, queue))),
  )
}

// A choice of Dates for filing is kept even if both of its cutoffs are blank.
fn table_of(drafts: Map<QueueId, RowDraft>, month: YearMonth) -> Table {
  var table = Map<QueueId, Row>()
  for queue, draft in drafts {
    row = draft.read(month)
    if row != Row {} { table[queue] = row }
  }

  table
}

fn save(month: YearMonth, table: Table) -> Bool {
  deed = "{if table.is_empty() { "Cleared" } else { "Saved" }} the cutoffs for {words.month(month)}"
  deeds.attempt(deed, office => office.enter_table(month, table))
}

view QueueFields(
  name: Str,
  month: YearMonth,
  is_first: Bool,
  draft: RowDraft,
  previous: Row,
  on.revise: RowDraft,
) {
  <div class="queue">
    <b>{name}</b>
    <CutoffField
      name={name}
      chart={:final_action}
      month={month}
      text={draft.final_action}
      previous={previous.final_action}
      takes_focus={is_first}
      on.type={on.revise(RowDraft { ..draft, final_action: value })}
    />
    <CutoffField
      name={name}
      chart={:dates_for_filing}
      month={month}
      text={draft.dates_for_filing}
      previous={previous.dates_for_filing}
      on.type={on.revise(RowDraft { ..draft, dates_for_filing: value })}
    />
    <div class="field choice">
      <small aria-hidden="true">"Governs filing"</small>
      <select
        aria-label="{name}: Governs filing"
        value={draft.governing}
        on.change={on.revise(RowDraft { ..draft, governing: value })}
      >
        for chart in Chart.all { <option value={chart.name}>{chart.label}</option> }
      </select>
    </div>
  </div>
}

view CutoffField(
  name: Str,
  chart: Chart,
  month: YearMonth,
  text: Str,
  previous: Cutoff?,
  takes_focus: Bool = false,
  on.type: Text,
) {
  live entry = bulletin_text.entry(text, month)
  live mistake = words.mistake(@entry)

  <div class="field">
    <small aria-hidden="true">{chart.label}</small>
    <input
      aria-label="{name}: {chart.label}"
      autofocus={takes_focus}
      autocomplete="off"
      spellcheck="false"
      value={text}
      aria-invalid={@mistake is not none}
      on.input={on.type(value)}
    />
    <p class="reading">
      if @mistake is some(message) {
        <span class="danger">{message}</span>
      } else if @entry is :cutoff(cutoff) {
        <span>{words.cutoff(cutoff)}</span>
        if previous is some(was) { <MovementTag movement={cutoffs.movement(was, cutoff)}/> }
      } else if previous is some(was) {
        <button
          type="button"
          class="link"
          tabindex="-1"
          aria-label="Repeat last month for {name}: {chart.label}"
          on.click={on.type(bulletin_text.write(was))}
        >
          "Same as last month: {bulletin_text.write(was)}"
        </button>
      }
    </p>
  </div>
}

view Preview(month: YearMonth, table: Table, drafts: Map<QueueId, RowDraft>) {
  live blanks =
    drafts.count((_, draft) => not draft.read(month).has_cutoff() and not draft.has_mistake(month))
  live ungoverned = table.count((_, row) => row.has_cutoff() and row.cutoff() is none)
  live effect = impact.of(desk.office, month, table)
  live baseline = if desk.office.tables.has(month) {
    "what's saved"
  } else {
    words.month_name(months.before(month))
  }

  <div class="preview" role="status">
    <b>"Compared with {@baseline}"</b>
    if not @effect.shuts_out.is_empty() {
      <p class="danger">"Shuts out {locale.list(@effect.shuts_out)}."</p>
    }
    if not @effect.opens_for.is_empty() {
      <p class="success">"Opens for {locale.list(@effect.opens_for)}."</p>
    }
    if not @effect.next_shuts_out.is_empty() {
      next = words.month_name(months.after(month))
      <p class="danger">"{next}'s table then shuts out {locale.list(@effect.next_shuts_out)}."</p>
    }
    if @effect == Impact {} { <p>"No card moves so far."</p> }
    if @blanks > 0 {
      <p>"{@blanks.with_noun("queue is", "queues are")} blank, and a blank lets nobody through."</p>
    }
    if @ungoverned > 0 {
      <p>
        "{@ungoverned.with_noun("queue has", "queues have")} a cutoff only in the chart that doesn't govern, which lets nobody through."
      </p>
    }
  </div>
}
