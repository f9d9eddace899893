// Every month's table, newest first.
import fields
import icons { Icon }
import time { Date, YearMonth }
import extra/data_table
import ../calendar
import ../desk
import ../rules/bulletin_text
import ../rules/cutoffs { Chart, QueueId }
import ../rules/months
import ../screen
import ./governs { Governs }
import ./movement { MovementTag }
import ./words

pub data MonthRow { first_day: Date }
pub MonthRow is fields.Fields

pub view History() {
  // Months that were skipped get a row too, so that a gap shows and can be filled.
  live entered =
    desk.office.tables.months() + [calendar.this_month, months.after(calendar.this_month)]
  live first = @entered.min() else calendar.this_month
  live rows = @first.through(@entered.max() else @first)
    .reversed()
    .map(month => MonthRow { first_day: month.first_day() })
  live columns = [data_table.column("first_day", "Month", sortable: false)]
    + desk.office.queues.map((queue, name) => data_table.column("{queue}", name, has_data: false))
  live table = data_table.table(@rows, row => "{row.first_day}", @columns)
  live with_two_charts =
    Set.of(desk.office.queues.keys().filter(queue => desk.office.tables.charts_of(queue).size > 1))

  <section class="panel" id="history">
    <header>
      <h2>"Month by month"</h2>
      <button on.click={screen.open_form(:cutoffs(months.before(@first)))}>
        <Icon name={icons.plus}/>"Add {words.month(months.before(@first))}"
      </button>
      <button on.click={screen.open_form(:paste)}>
        <Icon name={icons.clipboard_paste}/>"Paste history"
      </button>
    </header>
    <data_table.Table table={@table} label="Cutoffs by month" cards={false} class="pin-first">
      view cell(row, field) {
        month = row.first_day.year_month()
        if field.to_int() is some(queue) {
          if @with_two_charts.has(queue) {
            <BothCutoffs month={month} queue={queue}/>
          } else {
            <CutoffCell month={month} queue={queue} chart={:final_action}/>
          }
        } else {
          <MonthCell month={month}/>
        }
      }
    </data_table.Table>
    <data_table.Footer table={@table}/>
  </section>
}

view MonthCell(month: YearMonth) {
  <button
    class="link"
    aria-label="Edit {words.month(month)}"
    on.click={screen.open_form(:cutoffs(month))}
  >
    {words.short_month(month)}
  </button>
  if month == calendar.this_month { " " <span class="badge primary">"Now"</span> }
}

view BothCutoffs(month: YearMonth, queue: QueueId) {
  <div class="both">
    for chart in Chart.all {
      <div>
        <div class="label">
          {chart.label}
          if desk.office.tables.row(month, queue).is_marked(chart) { " " <Governs/> }
        </div>
        <CutoffCell month={month} queue={queue} chart={chart}/>
      </div>
    }
  </div>
}

view CutoffCell(month: YearMonth, queue: QueueId, chart: Chart) {
  if desk.office.tables.row(month, queue).cutoff_in(chart) is some(cutoff) {
    <div class="cutoff">
      <b>{bulletin_text.write(cutoff)}</b>
      if desk.office.tables.series(queue, chart).movement_into(month) is some(movement) {
        <MovementTag movement={movement}/>
      }
    </div>
  } else {
    <span class="muted">"Not entered"</span>
  }
}
