// What each of a queue's two charts foretells, and which of them a card goes by.
import time { Date, YearMonth }
import ./cutoffs { Chart, QueueId, Tables }
import ./forecast { Trend, Wait }
import ./months

// `shown` is the trend of `chart`, and `other` that of the other chart.
pub data Outlook { chart: Chart, shown: Trend, other: Trend, governs_next_month: Bool }

pub fn of(tables: Tables, queue: QueueId, month: YearMonth, history_months: Int) -> Outlook {
  claim result.chart == tables.last_governing(queue, months.after(month))
  claim result.shown == forecast.trend(tables.series(queue, result.chart), month, history_months)
  claim result.other
    == forecast.trend(tables.series(queue, result.chart.other()), month, history_months)
  claim knows_next(result, tables, queue, month)

  next = months.after(month)
  chart = tables.last_governing(queue, next)
  Outlook {
    chart,
    shown: forecast.trend(tables.series(queue, chart), month, history_months),
    other: forecast.trend(tables.series(queue, chart.other()), month, history_months),
    governs_next_month: tables.row(next, queue).governing == chart,
  }
}

// An outlook has next month's governing cutoff, if that's entered, and takes no other for it.
pub spec fn knows_next(outlook: Outlook, tables: Tables, queue: QueueId, month: YearMonth) -> Bool {
  if month.plus_months(1) is some(next) {
    tables.cutoff(next, queue)
      == if outlook.governs_next_month { outlook.shown.next_cutoff } else { none }
  }
}

// A cutoff for next month that doesn't govern promises no opening, however far ahead it is.
pub fn Outlook.wait_for(self, date: Date) -> Wait {
  claim if @shown.wait_for(date) is :next_month {
    result is :next_month | :on_return
  } else {
    result == @shown.wait_for(date)
  }

  wait = @shown.wait_for(date)
  if wait is :next_month and not @governs_next_month { :on_return } else { wait }
}
