// The cutoffs that are published each month, and whom they let through.
import json { Json }
import time { Date, YearMonth }

pub type QueueId = Int

// Bulletins print a date, C for a queue that's open to all, or U for one that's open to nobody.
pub type Cutoff = before(Date) | current | unavailable

pub table Chart    | label: Str {
  final_action     | "Final action"
  dates_for_filing | "Dates for filing"
}

pub table Chart.other(self) -> Chart {
  :final_action     => :dates_for_filing
  :dates_for_filing => :final_action
}

// What one month's bulletin says of one queue. A cutoff that isn't entered admits nobody.
pub data Row {
  final_action: Cutoff? = none,
  dates_for_filing: Cutoff? = none,
  governing: Chart = :final_action,
}

// One month's bulletin. A queue that's missing has a blank row.
pub type Table = Map<QueueId, Row>

pub data Tables { by_month: Map<YearMonth, Table> = Map() }

pub Tables is Json {
  version = 2
  fn upgrade(take old: TablesV1) -> Tables { from_one_chart(old) }
}

// This is how tables were saved when a queue had one cutoff a month.
data TablesV1 { by_month: Map<YearMonth, Map<QueueId, Cutoff>> = Map() }
pub TablesV1 is Json

fn from_one_chart(saved: TablesV1) -> Tables {
  // Every cutoff is loaded as Final action, governing, and nothing else is.
  claim every month: YearMonth {
    every queue: QueueId {
      was = if saved.by_month.get(month) is some(cutoffs) { cutoffs.get(queue) } else { none }
      result.row(month, queue)
        == Row { final_action: was, dates_for_filing: none, governing: :final_action }
    }
  }

  var tables = Tables {}
  for month, cutoffs in saved.by_month { tables.by_month[month] = final_action_only(cutoffs) }

  tables
}

pub fn final_action_only(cutoffs: Map<QueueId, Cutoff>) -> Table {
  claim every queue: QueueId {
    result.get(queue) == cutoffs.get(queue).map(cutoff => Row { final_action: cutoff })
  }

  Map.of(cutoffs.keys(), queue => (queue, Row { final_action: cutoffs[queue] }))
}

// A date that falls on the cutoff itself is the first one to be left out.
pub fn Cutoff.admits(self, date: Date) -> Bool {
  claim result == (self == :current or (self is :before(limit) and date < limit))

  match self {
    :before(limit) => date < limit
    :current => true
    :unavailable => false
  }
}

pub proof fn nobody_is_passed_over(cutoff: Cutoff, earlier: Date, later: Date) {
  claim if earlier <= later and cutoff.admits(later) { cutoff.admits(earlier) }
}

pub fn Row.cutoff_in(self, chart: Chart) -> Cutoff? {
  claim if chart is :final_action { result == @final_action } else { result == @dates_for_filing }

  match chart {
    :final_action => @final_action
    :dates_for_filing => @dates_for_filing
  }
}

// The cutoff that governs. If that's blank, the other chart's doesn't stand in.
pub fn Row.cutoff(self) -> Cutoff? { @cutoff_in(@governing) }

pub fn Row.has_cutoff(self) -> Bool { @final_action is not none or @dates_for_filing is not none }

// Whether to mark a chart as governing. Nothing is marked where nothing has been entered or chosen.
pub fn Row.is_marked(self, chart: Chart) -> Bool { @governing == chart and self != Row {} }

// Never falls back on another month, however near.
pub fn Tables.row(self, month: YearMonth, queue: QueueId) -> Row {
  claim result
    == if @by_month.get(month) is some(table) and table.get(queue) is some(row) {
      row
    } else {
      Row {}
    }

  table = @by_month.get(month) else return Row {}
  table.get(queue) else Row {}
}

// The cutoff that governs a queue in a month.
pub fn Tables.cutoff(self, month: YearMonth, queue: QueueId) -> Cutoff? {
  spec entered = @row(month, queue)
  claim result
    == if entered.governing is :final_action {
      entered.final_action
    } else {
      entered.dates_for_filing
    }

  @row(month, queue).cutoff()
}

// Whether any cutoff is entered for the month, in either chart.
pub fn Tables.has(self, month: YearMonth) -> Bool {
  claim result == any queue: QueueId { @row(month, queue).has_cutoff() }

  @by_month.get(month) is some(table) and table.any((_, row) => row.has_cutoff())
}

// The charts to show for a queue. Dates for filing count once they have a cutoff, or govern, in any
// month.
pub fn Tables.charts_of(self, queue: QueueId) -> List<Chart> {
  has_second = @by_month.any(
    (_, table) => table.get(queue) is some(row)
      and (row.dates_for_filing is not none or row.governing is :dates_for_filing)
  )
  if has_second { Chart.all } else { [:final_action] }
}

// The chart that last governed an entered cutoff in a queue, up to and including `until`.
pub fn Tables.last_governing(self, queue: QueueId, until: YearMonth) -> Chart {
  claim every month: YearMonth {
    if is_last_governed(month, self, queue, until) { result == @row(month, queue).governing }
  }

  claim result is :final_action
    or any month: YearMonth { is_last_governed(month, self, queue, until) }

  governed = @by_month.keys().filter(month => month <= until and @cutoff(month, queue) is not none)
  @row(governed.max() else return :final_action, queue).governing
}

spec fn is_last_governed(
  month: YearMonth,
  tables: Tables,
  queue: QueueId,
  until: YearMonth,
) -> Bool {
  month <= until and tables.cutoff(month, queue) is not none and every later: YearMonth {
    if month < later <= until { tables.cutoff(later, queue) is none }
  }
}

// Drops a queue's cutoffs and choices, and any table that held nothing else.
pub fn Tables.forget(edit self, queue: QueueId) {
  claim forgets_only(queue, old self, self)

  for _, edit table in @by_month { table.retain((id, _) => id != queue) }
  @by_month.retain((_, table) => not table.is_empty())
}

pub spec fn forgets_only(gone: QueueId, was: Tables, now: Tables) -> Bool {
  every month: YearMonth {
    every queue: QueueId {
      now.row(month, queue) == if queue == gone { Row {} } else { was.row(month, queue) }
    }
  }
}

// The months that have a table, oldest first.
pub fn Tables.months(self) -> List<YearMonth> { @by_month.keys().sorted() }

// How a cutoff changed from one month to the next. C and U have no distance in days.
pub type Movement = advanced(days: Int?) | held | retreated(days: Int?)

pub fn movement(from: Cutoff, to: Cutoff) -> Movement {
  // Anything that shuts a family out is called a retreat.
  claim every date: Date {
    if from.admits(date) and not to.admits(date) { result is :retreated(_) }
  }

  if from == to { return :held }
  match (from, to) {
    (:before(was), :before(now)) if was < now => :advanced(time.days_between(was, now))
    (:before(was), :before(now)) => :retreated(time.days_between(now, was))
    (:unavailable, _) | (_, :current) => :advanced(none)
    else => :retreated(none)
  }
}

// One queue's cutoffs in one chart, whether or not they governed. Movements and paces are worked
// out from a series, which gives no way to reach the other chart.
pub type Series { tables: read Tables, queue: QueueId, chart: Chart }

pub fn Tables.series(self, queue: QueueId, chart: Chart) -> Series {
  claim every month: YearMonth { result.cutoff(month) == @row(month, queue).cutoff_in(chart) }

  Series { tables: self, queue, chart }
}

pub fn Series.cutoff(self, month: YearMonth) -> Cutoff? {
  @tables.row(month, @queue).cutoff_in(@chart)
}

// How the cutoff moved into this month. It's none unless both months' were entered.
pub fn Series.movement_into(self, month: YearMonth) -> Movement? {
  movement(try @cutoff(try month.plus_months(-1)), try @cutoff(month))
}
