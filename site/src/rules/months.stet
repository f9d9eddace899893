import time { YearMonth }

// The claims about this month, the next and the last all rest on these two.
pub fn after(month: YearMonth, count: Int = 1) -> YearMonth {
  claim result.year * 12 + result.month == month.year * 12 + month.month + count

  month.plus_months(count) else panic("no table is kept for either end of the calendar")
}

pub fn before(month: YearMonth) -> YearMonth {
  claim result.year * 12 + result.month == month.year * 12 + month.month - 1

  after(month, -1)
}
