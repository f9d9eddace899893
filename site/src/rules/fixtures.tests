// Short ways to write the values that tests need.
import time { Date, YearMonth }
import ./bulletin_text
import ./cutoffs { Chart, Cutoff, QueueId, Row, Table, final_action_only }
import ./families { Place }
import ./office { Office }

pub fn day(text: Str) -> Date { Date.parse(text) else panic("that isn't a date") }

pub fn month(text: Str) -> YearMonth { YearMonth.parse(text) else panic("that isn't a month") }

pub fn before(text: Str) -> Cutoff { :before(day(text)) }

// The ids that `small_office` gives its queues.
pub const spouses = 1
pub const skilled = 2

pub fn small_office() -> Office {
  var office = Office()
  _ = office.add_queue("Spouses")
  _ = office.add_queue("Skilled")
  office
}

pub fn place(queue: QueueId, date: Str) -> Place { Place { queue, date: day(date) } }

// A table that has only Final action.
pub fn table_of(cutoffs: [(QueueId, Cutoff)]) -> Table {
  final_action_only(Map.of(cutoffs, pair => pair))
}

pub fn table_with(rows: [(QueueId, Row)]) -> Table { Map.of(rows, pair => pair) }

// Each cutoff is written as it would be typed.
pub fn row(final_action: Str, dates_for_filing: Str, governing: Chart = :final_action) -> Row {
  Row {
    final_action: bulletin_text.read(final_action),
    dates_for_filing: bulletin_text.read(dates_for_filing),
    governing,
  }
}
