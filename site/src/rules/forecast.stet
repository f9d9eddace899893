// Guesses at how long a place has to wait, from how its queue has moved. A guess can put a family
// on a to-do list, but eligibility.stet never reads one.
import time { Date, YearMonth }
import ./cutoffs { Cutoff, Series }
import ./families { Place }
import ./months

// Cutoffs move in fits and starts, so a stretch of fewer months than this says little about the
// pace. Stretches of over a year all come out near the average, and would make a range look too
// sure.
pub const shortest_stretch = 3
pub const longest_stretch = 12
const fewest_stretches = 3

// A dated cutoff. `at` counts months from the month that the forecast is made in.
pub data Reading { at: Int, date: Date }

// How many days a cutoff gains in a year. It's negative for one that's losing ground.
pub data Pace { slow: Int, typical: Int, fast: Int } where slow <= typical <= fast

// What's known of one chart of one queue in a given month, which includes next month's table if
// that's out.
pub data Trend {
  next_cutoff: Cutoff?,
  // The newest cutoff that isn't U, which is where the queue would pick up again.
  last_offered: Cutoff?,
  // What estimates are carried forward from. It's the newest dated cutoff, taken as a month later
  // for each U since, because a queue gains no ground while it's closed.
  start: Reading?,
  pace: Pace?,
}

// Months from now. An end is none if the cutoff would never get there at that pace.
pub type Range { pub readonly soonest: Int, pub readonly likely: Int?, pub readonly latest: Int? }
  claim @soonest >= 1
  claim if @likely is some(likely) { @soonest <= likely }
  claim if @latest is some(latest) { @likely is some(likely) and likely <= latest }

// When a place will next be let through, after this month.
pub type Wait =
  | next_month  // This isn't a guess, since next month's table says so.
  | on_return   // It cleared the last cutoff on offer, and there's been only U or nothing since.
  | within(Range)
  | stalled  // Neither the faster stretches nor the newest gained any ground.
  | unknown  // There are too few dated cutoffs to go by.

pub fn trend(series: Series, month: YearMonth, history_months: Int) -> Trend {
  claim result.next_cutoff == series.cutoff(months.after(month))
  claim is_start_of(result.start, series, month, -history_months, 2)

  var readings = List<Reading>(), last_offered: Cutoff? = none, start: Reading? = none
  for at in -history_months..=1 {
    invariant is_start_of(start, series, month, -history_months, at)

    cutoff = series.cutoff(months.after(month, at)) else continue
    if cutoff != :unavailable { last_offered = cutoff }
    if cutoff is :unavailable and edit start is some(reading) { reading.at += 1 }
    if cutoff is :before(date) {
      readings.push(Reading { at, date })
      start = Reading { at, date }
    }
  }

  next_cutoff = series.cutoff(months.after(month))
  Trend { next_cutoff, last_offered, start, pace: pace(readings) }
}

// Measures every stretch between two readings, and takes the quartiles. So retreats count as much
// as advances do, and no single leap sets the pace of a queue that's gaining anyway.
fn pace(readings: [Reading]) -> Pace? {
  var rates = List<Int>()
  for from in readings {
    for to in readings {
      if rate_over(from, to) is some(rate) { rates.push(rate) }
    }
  }

  if rates.size < fewest_stretches { return none }
  rates.sort()
  quarter = rates.size / 4
  var fast = rates[rates.size - 1 - quarter]

  // A long standstill would otherwise hide that the queue has begun to move.
  if fast <= 0 and newest_rate(readings) is some(rate) and rate > 0 { fast = rate }
  Pace { slow: rates[quarter], typical: rates[rates.size / 2], fast }
}

// The days gained in a year. It's none unless the two readings are a stretch apart.
fn rate_over(from: Reading, to: Reading) -> Int? {
  if not (shortest_stretch <= to.at - from.at <= longest_stretch) { return none }
  time.days_between(from.date, to.date) * 12 / (to.at - from.at)
}

// The rate over the shortest stretch that ends at the newest reading. Readings come oldest first.
fn newest_rate(readings: [Reading]) -> Int? {
  newest = try readings.last()
  readings.filter_map(from => rate_over(from, newest)).last()
}

pub fn Trend.wait_for(self, date: Date) -> Wait {
  claim (result == :next_month) == (@next_cutoff is some(cutoff) and cutoff.admits(date))

  // No estimate contradicts a table that's already out.
  claim if result is :within(range) and @next_cutoff is not none { range.soonest >= 2 }

  if @next_cutoff is some(cutoff) and cutoff.admits(date) { return :next_month }
  if @last_offered is some(cutoff) and cutoff.admits(date) { return :on_return }
  reading = @start else return :unknown
  pace = @pace else return :unknown

  first_unknown = if @next_cutoff is none { 1 } else { 2 }
  soonest = months_to_pass(date, reading, pace.fast, first_unknown) else return :stalled
  likely = months_to_pass(date, reading, pace.typical, soonest)
  latest = months_to_pass(date, reading, pace.slow, likely else soonest)
  :within(Range { soonest, likely, latest })
}

// The cutoff has to go one day past the date.
fn months_to_pass(date: Date, from: Reading, days_a_year: Int, at_least: Int) -> Int? {
  claim if result is some(wait) {
    is_just_enough(wait, -from.at, time.days_between(from.date, date) + 1, days_a_year, at_least)
  }

  if days_a_year <= 0 { return none }
  days = time.days_between(from.date, date) + 1
  max(at_least, from.at + (days * 12).ceil_div(days_a_year))
}

// Whether that month's cutoff is this date, and no later one before `end` is dated.
spec fn is_newest_dated(at: Int, date: Date, series: Series, month: YearMonth, end: Int) -> Bool {
  series.cutoff(months.after(month, at)) == Cutoff.before(date) and every later in at + 1..end {
    series.cutoff(months.after(month, later)) is not some(:before(_))
  }
}

// How many of the months from `first` up to `end` were entered as U.
spec fn closed_months(series: Series, month: YearMonth, first: Int, end: Int) -> Int {
  range_list(first, end).count(at => series.cutoff(months.after(month, at)) is some(:unavailable))
}

// What `Trend.start` has to be, going by the months from `first` up to `end`.
spec fn is_start_of(
  start: Reading?,
  series: Series,
  month: YearMonth,
  first: Int,
  end: Int,
) -> Bool {
  every at in first..end {
    if series.cutoff(months.after(month, at)) is some(:before(date))
        and is_newest_dated(at, date, series, month, end) {
      start is some(reading)
        and reading.date == date
        and reading.at == at + closed_months(series, month, at + 1, end)
    }
  }
}

// A wait leaves the cutoff enough months to move `days` in, and unless it's the least that may be
// given, none to spare. `lead` is how many such months have already gone by.
spec fn is_just_enough(wait: Int, lead: Int, days: Int, days_a_year: Int, least: Int) -> Bool {
  wait >= least
    and (lead + wait) * days_a_year >= days * 12
    and (wait == least or (lead + wait - 1) * days_a_year < days * 12)
}

// Each end of a range is worked out from the newest dated cutoff, and only months that weren't
// entered as U count toward it.
pub proof fn a_month_of_u_gains_no_ground(
  series: Series,
  month: YearMonth,
  history_months: Int,
  newest: Reading,
  date: Date,
) {
  require -history_months <= newest.at <= 1
    and is_newest_dated(newest.at, newest.date, series, month, 2)

  spec known = trend(series, month, history_months)
  spec lead = -newest.at - closed_months(series, month, newest.at + 1, 2)
  spec days = time.days_between(newest.date, date) + 1
  spec least = if known.next_cutoff is none { 1 } else { 2 }
  claim if known.wait_for(date) is :within(range) {
    known.pace is some(pace)
      and is_just_enough(range.soonest, lead, days, pace.fast, least)
      and (if range.likely is some(wait) {
        is_just_enough(wait, lead, days, pace.typical, range.soonest)
      })
      and (if range.latest is some(wait) {
        is_just_enough(wait, lead, days, pace.slow, range.likely else 0)
      })
  }
}

// Sorts the nearest waits first.
pub fn Wait.rank(self) -> (Int, Int, Int) {
  match self {
    :next_month => (0, 0, 0)
    :on_return => (1, 0, 0)
    :within(range) => (2, range.soonest, range.likely else Int.max_value())
    :stalled => (3, 0, 0)
    :unknown => (4, 0, 0)
  }
}
