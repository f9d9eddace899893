// Enters or corrects one month's cutoffs, and shows whom they'll affect before they're saved.
import locale
import time { YearMonth }
import widgets/dialog
import ../desk
import ../rules/bulletin_text { Entry }
import ../rules/cutoffs { Cutoff, QueueId, Row, Table }
import ../rules/impact
import ../rules/months
import ../screen
import ./deeds
import ./movement { MovementTag }
import ./words

pub view TableForm(month: YearMonth) {
  // A new month starts blank, so that last month's cutoffs can't slip into it unread.
  var typed = saved_texts(month)
  var last_seen = saved_texts(month)
  var problem: Text? = none

  live entries = desk.office.queues.map(
    (queue, _) => (queue, bulletin_text.entry(@typed.get(queue) else "", month))
  )
  live table = table_of(@entries)
  live blanks = @entries.count(((_, entry)) => entry is :blank)
  live has_mistake = @table.size + @blanks < @entries.size

  fn submit() {
    if @has_mistake {
      @problem = "Correct or clear the cutoffs that are marked in red."
    } else if saved_texts(month) != @last_seen {
      (@last_seen, @problem) = (saved_texts(month), words.changed_elsewhere)
    } else if save(month, @table) {
      screen.close_form()
    }
  }

  <dialog.AlertDialog
    aria-label="Cutoffs for {words.month(month)}"
    class="table-form"
    on.close={screen.close_form()}
  >
    <form on.submit={submit()} on.input={@problem = none}>
      <h2>"Cutoffs for {words.month(month)}"</h2>
      <p class="muted">
        "Type a date such as 15MAR22 or 2022-03-15, C for current, or U for unavailable."
      </p>
      for queue, name in desk.office.queues {
        <CutoffField
          name={name}
          month={month}
          text={@typed.get(queue) else ""}
          previous={desk.office.tables.cutoff(months.before(month), queue)}
          on.type={@typed[queue] = value}
        />
      }
      <Preview month={month} table={@table} blanks={@blanks}/>
      if @problem is some(message) { <p class="alert danger" role="alert">{message}</p> }
      <footer>
        <button type="button" on.click={screen.close_form()}>"Cancel"</button>
        <button
          class="primary"
          disabled={@blanks == @entries.size and not desk.office.tables.has(month)}
        >
          "Save cutoffs"
        </button>
      </footer>
    </form>
  </dialog.AlertDialog>
}

fn saved_texts(month: YearMonth) -> Map<QueueId, Text> {
  Map.of(
    desk.office.queues.keys(),
    queue => (queue, desk.office.tables.cutoff(month, queue).map(bulletin_text.write) else ""),
  )
}

fn table_of(entries: [(QueueId, Entry)]) -> Table {
  var table = Map<QueueId, Row>()
  for (queue, entry) in entries {
    if entry is :cutoff(cutoff) { table[queue] = Row { final_action: cutoff } }
  }

  table
}

fn save(month: YearMonth, table: Table) -> Bool {
  deed = "{if table.is_empty() { "Cleared" } else { "Saved" }} the cutoffs for {words.month(month)}"
  deeds.attempt(deed, office => office.enter_table(month, table))
}

view CutoffField(name: Str, month: YearMonth, text: Str, previous: Cutoff?, on.type: Text) {
  live entry = bulletin_text.entry(text, month)
  live mistake = words.mistake(@entry)

  <div class="field">
    <label>
      <span>{name}</span>
      <input
        autocomplete="off"
        spellcheck="false"
        value={text}
        aria-invalid={@mistake is not none}
        on.input={on.type(value)}
      />
    </label>
    <p class="reading">
      if @mistake is some(message) {
        <span class="danger">{message}</span>
      } else if @entry is :cutoff(cutoff) {
        <span>{words.cutoff(cutoff)}</span>
        if previous is some(was) { <MovementTag movement={cutoffs.movement(was, cutoff)}/> }
      } else if previous is some(was) {
        <button
          type="button"
          class="link"
          tabindex="-1"
          aria-label="Repeat last month for {name}"
          on.click={on.type(bulletin_text.write(was))}
        >
          "Same as last month: {bulletin_text.write(was)}"
        </button>
      }
    </p>
  </div>
}

view Preview(month: YearMonth, table: Table, blanks: Int) {
  live effect = impact.of(desk.office, month, table)
  live baseline = if desk.office.tables.has(month) {
    "what's saved"
  } else {
    words.month_name(months.before(month))
  }

  <div class="preview" role="status">
    <b>"Compared with {@baseline}"</b>
    if not @effect.shuts_out.is_empty() {
      <p class="danger">"Shuts out {locale.list(@effect.shuts_out)}."</p>
    }
    if not @effect.opens_for.is_empty() {
      <p class="success">"Opens for {locale.list(@effect.opens_for)}."</p>
    }
    if @effect.shuts_out.is_empty() and @effect.opens_for.is_empty() {
      <p>"No card moves so far."</p>
    }
    if blanks > 0 {
      <p>"{blanks.with_noun("queue is", "queues are")} blank, and a blank lets nobody through."</p>
    }
  </div>
}
