// Stepping between months, and how far back the calendar goes.
import time { YearMonth }

// No place-in-line date, cutoff or pasted month may be earlier. That would be a slip, such as 1021
// for 2021, which could put a family at the front of the line.
pub const earliest_year = 1950

// The claims about this month, the next and the last all rest on these two.
pub fn after(month: YearMonth, count: Int = 1) -> YearMonth {
  claim result.year * 12 + result.month == month.year * 12 + month.month + count

  month.plus_months(count) else panic("no table is kept for either end of the calendar")
}

pub fn before(month: YearMonth) -> YearMonth {
  claim result.year * 12 + result.month == month.year * 12 + month.month - 1

  after(month, -1)
}
