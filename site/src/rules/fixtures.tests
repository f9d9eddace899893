// Short ways to write the values that tests need.
import time { Date, YearMonth }
import ./cutoffs { Cutoff, QueueId, Table }
import ./families { Place }
import ./office { Office }

pub fn day(text: Str) -> Date { Date.parse(text) else panic("that isn't a date") }

pub fn month(text: Str) -> YearMonth { YearMonth.parse(text) else panic("that isn't a month") }

pub fn before(text: Str) -> Cutoff { :before(day(text)) }

// The ids that `small_office` gives its queues.
pub const spouses = 1
pub const skilled = 2

pub fn small_office() -> Office {
  var office = Office()
  _ = office.add_queue("Spouses")
  _ = office.add_queue("Skilled")
  office
}

pub fn place(queue: QueueId, date: Str) -> Place { Place { queue, date: day(date) } }

pub fn table_of(rows: [(QueueId, Cutoff)]) -> Table { Map.of(rows, row => row) }
