import ./cutoffs { Tables }
import ./fixtures { month, nth_day, table_of, tables_ending }

const queue = 1

// Enters one cutoff a month, each given as days after 2020-01-01, with the last in January 2027.
fn tables_ending_now(days: [Int]) -> Tables {
  tables_ending("2027-01", days.map(count => table_of([(queue, :before(nth_day(count)))])))
}

fn wait_in(tables: Tables, days: Int, history_months: Int = 24) -> Wait {
  trend(tables.series(queue, :final_action), month("2027-01"), history_months)
    .wait_for(nth_day(days))
}

fn exactly(count: Int) -> Wait {
  :within(Range { soonest: count, likely: count, latest: count })
}

test "a steady queue gives one answer, and the cutoff has to pass the date" {
  tables = tables_ending_now([0, 30, 60, 90, 120])
  expect wait_in(tables, 209) == exactly(3)
  expect wait_in(tables, 210) == exactly(4)
}

test "an uneven queue gives a range" {
  // The six stretches gain 240, 240, 270, 288, 360 and 360 days a year.
  tables = tables_ending_now([0, 0, 60, 60, 90, 120])
  expect trend(tables.series(queue, :final_action), month("2027-01"), 24).pace
    == Pace { slow: 240, typical: 288, fast: 360 }
  expect wait_in(tables, 479) == :within(Range { soonest: 12, likely: 15, latest: 18 })
}

test "a queue that has lost ground has no latest date, or no estimate at all" {
  expect wait_in(tables_ending_now([0, 100, 100, 90, 90]), 179)
    == :within(Range { soonest: 3, likely: 4, latest: none })
  expect wait_in(tables_ending_now([50, 50, 50, 20, 20]), 60) == :stalled
}

test "too little history gives no estimate, and older history than the firm allows isn't used" {
  expect wait_in(Tables {}, 500) == :unknown
  expect wait_in(tables_ending_now([0, 30, 60, 90]), 500) == :unknown

  tables = tables_ending_now([0, 100, 200, 300, 300, 300, 300, 300, 300, 300])
  expect wait_in(tables, 400, history_months: 6) == :stalled
  expect wait_in(tables, 400) is :within(_)
}

test "cutoffs that are over a year apart aren't compared" {
  readings = [0, 13, 26, 39].map(at => Reading { at, date: nth_day(30 * at) })
  expect pace(readings) is none
  expect pace([0, 12, 24, 36].map(at => Reading { at, date: nth_day(30 * at) }))?.typical == 360
}

test "next month's table is a fact, and is where an estimate starts from" {
  var tables = tables_ending_now([0, 30, 60, 90, 120])
  tables.by_month[month("2027-02")] = table_of([(queue, :before(nth_day(150)))])
  expect wait_in(tables, 149) == :next_month
  expect wait_in(tables, 150) == exactly(2)

  tables.by_month[month("2027-02")] = table_of([(queue, :unavailable)])
  expect wait_in(tables, 119) == :on_return
  expect wait_in(tables, 120) == exactly(2)
}

test "a later place never gets a sooner estimate" (steps: List<u8>, first: u16, gap: u8) {
  tables = tables_ending_now(steps[..min(steps.size, 30)].map(step => Int(step)))
  expect wait_in(tables, first).rank() <= wait_in(tables, Int(first) + gap).rank()
}

type Move = blank | closed | current | holds | gains(days: u8) | loses(days: u8)

test "a queue isn't said to be stalled while its newest stretch gains" (
  moves: List<Move>,
  is_next_entered: Bool,
  is_history_short: Bool,
) {
  history = if is_history_short { 6 } else { 24 }

  // The moves come after two years at a standstill.
  all = List.filled(24, Move.holds) + moves[..min(moves.size, 8)]
  var tables = Tables {}, level = 0, dated = List<(Int, Int)>()
  for i, move in all {
    at = i - all.size + if is_next_entered { 2 } else { 1 }
    if move is :gains(days) { level += days }
    if move is :loses(days) { level -= days }
    cutoff: Cutoff = match move {
      :blank => continue
      :closed => :unavailable
      :current => :current
      else => :before(nth_day(level))
    }

    tables.by_month[months.after(month("2027-01"), at)] = table_of([(queue, cutoff)])
    if cutoff is :before(_) and at >= -history { dated.push((at, level)) }
  }

  newest = dated.last() else return
  from = dated.last_where(reading => 3 <= newest.0 - reading.0 <= 12) else return
  if newest.1 > from.1 {
    expect wait_in(tables, 5000, history_months: history) is not :stalled
  }
}

fn pace_after_standstill(newest: [(Int, Int)]) -> Pace? {
  pace((List.filled_by(24, at => (at, 0)) + newest).map(((at, days)) => Reading {
    at,
    date: nth_day(days),
  }))
}

test "the newest stretch is the shortest of 3 to 12 months, and changes only the faster pace" {
  expect pace_after_standstill([(24, 10), (25, 20), (26, 30), (27, 100)])
    == Pace { slow: 0, typical: 0, fast: 360 }
  expect pace_after_standstill([(27, 100), (28, 100)])?.fast == 240
  expect pace_after_standstill([(35, 100)])?.fast == 100
  expect pace_after_standstill([(36, 100)])?.fast == 0
}

test "the newest stretch replaces a faster pace that loses ground, but only if it gained" {
  falling = List.filled_by(20, i => -30 * i)
  for (last, fast) in [(-500, 40), (-510, -360), (-520, -360)] {
    tables = tables_ending_now(falling + [last])
    expect trend(tables.series(queue, :final_action), month("2027-01"), 24).pace?.fast == fast
  }
}
