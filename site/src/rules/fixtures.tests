// Short ways to write the values that tests need.
import time { Date, YearMonth }
import ./bulletin_text
import ./cutoffs { Chart, Cutoff, QueueId, Row, Table, Tables, final_action_only }
import ./families { Place }
import ./months
import ./office { Office }

pub fn day(text: Str) -> Date { Date.parse(text) else panic("that isn't a date") }

// The date that's this many days after January 1, 2020.
pub fn nth_day(count: Int) -> Date {
  day("2020-01-01").plus_days(count) else panic("it's in range")
}

pub fn month(text: Str) -> YearMonth { YearMonth.parse(text) else panic("that isn't a month") }

pub fn before(text: Str) -> Cutoff { :before(day(text)) }

// The ids that `small_office` gives its queues.
pub const spouses = 1
pub const skilled = 2

pub fn small_office() -> Office {
  var office = Office()
  _ = office.add_queue("Spouses")
  _ = office.add_queue("Skilled")
  office
}

pub fn place(queue: QueueId, date: Str) -> Place { Place { queue, date: day(date) } }

// A table that has only Final action.
pub fn table_of(cutoffs: [(QueueId, Cutoff)]) -> Table {
  final_action_only(Map.of(cutoffs, pair => pair))
}

pub fn table_with(rows: [(QueueId, Row)]) -> Table { Map.of(rows, pair => pair) }

// Each cutoff is written as it would be typed.
pub fn row(final_action: Str, dates_for_filing: Str = "", governing: Chart = :final_action) -> Row {
  Row {
    final_action: bulletin_text.read(final_action),
    dates_for_filing: bulletin_text.read(dates_for_filing),
    governing,
  }
}

// A table for each month, up to and including `last`.
pub fn tables_ending(last: Str, each_month: [Table]) -> Tables {
  var tables = Tables {}
  for i, table in each_month {
    tables.by_month[months.after(month(last), i + 1 - each_month.size)] = table
  }

  tables
}

// A cutoff or a blank, for a test to have generated.
pub type Cell = blank | current | unavailable | dated(u8) | dated_later(u8)

pub fn cutoff_in(cell: Cell) -> Cutoff? {
  match cell {
    :blank => none
    :current => :current
    :unavailable => :unavailable
    :dated(days) => :before(nth_day(days))
    :dated_later(days) => :before(nth_day(366 + Int(days)))
  }
}

// Spouses has gained 30 days a month and stands at 2020-04-30. Skilled has always been at 2015.
pub fn steady_office() -> Office {
  var office = small_office()
  for i in 0..5 {
    table = table_of([(spouses, :before(nth_day(30 * i))), (skilled, before("2015-01-01"))])
    office.enter_table(months.after(month("2026-09"), i), table)
  }

  office
}
