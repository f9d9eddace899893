import time { YearMonth }

pub fn after(month: YearMonth, count: Int = 1) -> YearMonth {
  month.plus_months(count) else panic("no table is kept for either end of the calendar")
}

pub fn before(month: YearMonth) -> YearMonth { after(month, -1) }
