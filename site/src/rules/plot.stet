// Lays out one queue's graph: each chart's cutoff month by month, where it might go, and who is
// waiting.
import time { Date, YearMonth }
import ./cutoffs { Chart, QueueId }
import ./eligibility
import ./families { FamilyId }
import ./forecast { Reading, Trend }
import ./months
import ./office { Office }

pub const months_ahead = 12
const fewest_months_back = 6
const padding_days = 30

// A month's cutoff, drawn level across that month. `from` is the month before's, if that had a
// date.
pub data Step { at: Int, date: Date, from: Date? }

// A month whose cutoff was C or U.
pub data Mark { at: Int, is_current: Bool }

// Where the cutoff would be at the graph's right edge, as day numbers, at each of the three paces.
pub data Fan { start: Reading, slow: Int, typical: Int, fast: Int }

// All that's drawn for one chart.
pub data Line { key chart: Chart, steps: List<Step>, marks: List<Mark>, fan: Fan? }

// An unfiled family's date in this queue.
pub data Waiter { id: FamilyId, name: Text, date: Date, is_open: Bool }

// The months run from `first_at`, where this month is 0, and the days from `low` to `high`.
pub data Plot {
  first_at: Int,
  low: Int,
  high: Int,
  lines: List<Line>,
  waiters: List<Waiter>,
  off_graph: List<Waiter>,
}

// It's none if the queue has no dated cutoff to draw.
pub fn of(office: Office, queue: QueueId, month: YearMonth) -> Plot? {
  lines = office.tables.charts_of(queue).map(chart => line_of(office, queue, chart, month))
  var first_at = -fewest_months_back, days = List<Int>()
  for line in lines {
    if line.steps.first() is some(step) { first_at = min(first_at, step.at) }
    if line.marks.first() is some(mark) { first_at = min(first_at, mark.at) }
    days.extend(line.steps.map(step => Int(step.date.day_number())))
    if line.fan is some(ends) { days.extend([ends.slow, ends.fast]) }
  }

  (low, high) = (try days.min() - padding_days, try days.max() + padding_days)
  everyone = waiters(office, queue, month)
  Plot {
    first_at,
    low,
    high,
    lines,
    waiters: everyone.filter(waiter => low <= waiter.date.day_number() <= high),
    off_graph: everyone.filter(waiter => not (low <= waiter.date.day_number() <= high)),
  }
}

fn line_of(office: Office, queue: QueueId, chart: Chart, month: YearMonth) -> Line {
  series = office.tables.series(queue, chart)
  var steps = List<Step>(), marks = List<Mark>()
  for at in -office.firm.history_months..=1 {
    cutoff = series.cutoff(months.after(month, at)) else continue
    if cutoff is :before(date) {
      previous = steps.last_where(step => step.at == at - 1)?.date
      steps.push(Step { at, date, from: previous })
    } else {
      marks.push(Mark { at, is_current: cutoff is :current })
    }
  }

  Line {
    chart,
    steps,
    marks,
    fan: fan_of(forecast.trend(series, month, office.firm.history_months)),
  }
}

// A queue that was last seen current has no date to carry forward.
fn fan_of(trend: Trend) -> Fan? {
  if trend.last_offered is some(:current) { return none }
  (start, pace) = (try trend.start, try trend.pace)
  Fan {
    start,
    slow: reach(start, pace.slow),
    typical: reach(start, pace.typical),
    fast: reach(start, pace.fast),
  }
}

fn reach(start: Reading, days_a_year: Int) -> Int {
  start.date.day_number() + days_a_year * (months_ahead - start.at) / 12
}

fn waiters(office: Office, queue: QueueId, month: YearMonth) -> List<Waiter> {
  var found = List<Waiter>()
  for id, family in office.families {
    if family.filing is not none { continue }
    place = family.places.first_where(place => place.queue == queue) else continue
    is_open = eligibility.opening_for(place, office.tables, month) is not none
    found.push(Waiter { id, name: family.name, date: place.date, is_open })
  }

  found.sorted_by(waiter => waiter.date)
}

// The first days of up to seven evenly spaced months, to label the dates by.
pub fn Plot.date_ticks(self) -> List<Date> {
  (first, last) = (month_of(@low), month_of(@high))
  span = first.months_until(last)
  spacing = [1, 2, 3, 6, 12].first_where(size => span < size * 7) else (12 * (span / 84 + 1))
  first.through(last)[1..]
    .filter(month => (month.year * 12 + month.month - 1) % spacing == 0)
    .map(month => month.first_day())
}

// A steep enough fan can point outside the calendar.
fn month_of(day: Int) -> YearMonth {
  Date.from_day_number(day.clamp(-719_528, 2_932_896)).year_month()
}

// Moves labels up from the heights that they want, which go from the bottom up, until none overlap.
// Those that would then be above `top` push the others back down.
pub fn spread(wanted: [F64], gap: F64, top: F64) -> List<F64> {
  var placed = List<F64>()
  for y in wanted {
    placed.push(if placed.last() is some(below) { min(y, below - gap) } else { y })
  }

  var ceiling = top
  for i in reverse 0..placed.size {
    placed[i] = max(placed[i], ceiling)
    ceiling = placed[i] + gap
  }

  placed
}
