// Reads many months of cutoffs at once, as copied from a spreadsheet. The first row has any
// heading and then the queues' names, and each later one has a month and then its cutoffs.
import csv
import time { YearMonth }
import unicode
import ./bulletin_text { Entry }
import ./cutoffs { Chart, Cutoff, QueueId, Row, Tables }
import ./months { earliest_year }
import ./office { Office }

pub data Pasted { month: YearMonth, queue: QueueId, cutoff: Cutoff }

// The chart that a paste fills, and whether it's to govern wherever it's filled.
pub table Target             | chart: Chart {
  final_action               | :final_action
  dates_for_filing           | :dates_for_filing
  governing_dates_for_filing | :dates_for_filing
}

pub type Problem =
  | not_a_table
  | queue_above_months(name: Text)
  | unknown_queue(name: Text)
  | repeated(name: Text)
  | bad_month(text: Text)
  | unnamed_column(month: YearMonth)
  | too_many_cells(month: YearMonth)
  | bad_cutoff(month: YearMonth, queue: QueueId, entry: Entry)

// Nothing is read unless all of it can be. `latest` is the last month whose table could be out.
pub fn read(text: Str, office: Office, latest: YearMonth) -> List<Pasted> {
  rows = csv.rows(text, if text.has('\t') { '\t' } else { ',' }) catch _ {
    fail Problem.not_a_table
  }

  if rows.size < 2 or rows[0].size < 2 { fail Problem.not_a_table }

  // With no heading for the months, every name would stand above its neighbor's cutoffs.
  if office.queue_named(rows[0][0]) is not none { fail Problem.queue_above_months(rows[0][0]) }
  queues = read_queues(rows[0][1..], office)

  var pasted = List<Pasted>(), seen = Set<YearMonth>()
  for row in rows[1..] {
    if row.all(cell => cell.is_blank()) { continue }
    month = read_month(row[0], latest) else fail Problem.bad_month(row[0])
    if seen.has(month) { fail Problem.repeated(row[0]) }
    seen.add(month)
    pasted.extend(read_cutoffs(row[1..], month, queues))
  }

  pasted
}

// A column whose heading is blank has no queue.
fn read_queues(names: [Text], office: Office) -> List<QueueId?> {
  var queues = List<QueueId?>()
  for name in names {
    if unicode.trim(name).is_empty() {
      queues.push(none)
      continue
    }

    queue = office.queue_named(unicode.trim(name)) else fail Problem.unknown_queue(name)
    if queues.has(queue) { fail Problem.repeated(name) }
    queues.push(queue)
  }

  queues
}

// Reads 2026-03, Mar 2026 or March 2026.
fn read_month(cell: Str, latest: YearMonth) -> YearMonth? {
  month = try (YearMonth.parse(cell.trim())
    else bulletin_text.read_date("1 {cell}")?.year_month()
    else read_spelled_month(cell))
  if month.year >= earliest_year and month <= latest { month } else { none }
}

fn read_spelled_month(cell: Str) -> YearMonth? {
  [name, year] = unicode.words(cell.replace("-", " ")) else return none
  index = try time.month_names.find_where(known => known.equals_no_case_ascii(name))
  YearMonth.parse("{year}-{(index + 1).zero_pad(2)}")
}

fn read_cutoffs(cells: [Text], month: YearMonth, queues: [QueueId?]) -> List<Pasted> {
  var pasted = List<Pasted>()
  for i, cell in cells {
    entry = bulletin_text.entry(cell, month)
    if entry is :blank { continue }
    if i >= queues.size { fail Problem.too_many_cells(month) }
    queue = queues[i] else fail Problem.unnamed_column(month)
    :cutoff(cutoff) = entry else fail Problem.bad_cutoff(month, queue, entry)
    pasted.push(Pasted { month, queue, cutoff })
  }

  pasted
}

// How many saved cutoffs these would replace with a different one.
pub fn count_changes(pasted: [Pasted], chart: Chart, office: Office) -> Int {
  pasted.count(
    new => office.tables.row(new.month, new.queue).cutoff_in(chart) is some(saved)
      and saved != new.cutoff
  )
}

spec fn changes_only_tables(was: Office, now: Office) -> Bool {
  identical(now.families, was.families)
    and identical(now.queues, was.queues)
    and identical(now.firm, was.firm)
}

// The row has this cutoff in the target's chart. Its other chart is as it was, and so is its choice
// unless the paste is to govern.
spec fn is_filled(cutoff: Cutoff, target: Target, was: Row, now: Row) -> Bool {
  match target {
    :final_action => now == Row { ..was, final_action: cutoff }
    :dates_for_filing => now == Row { ..was, dates_for_filing: cutoff }
    :governing_dates_for_filing => now
      == Row { ..was, dates_for_filing: cutoff, governing: :dates_for_filing }
  }
}

// A cell that was pasted holds what was pasted for it, and every other is as it was.
spec fn is_laid_over(pasted: [Pasted], target: Target, was: Tables, now: Tables) -> Bool {
  every month: YearMonth {
    every queue: QueueId {
      if any new in pasted { new.month == month and new.queue == queue } {
        any new in pasted {
          new.month == month
            and new.queue == queue
            and is_filled(new.cutoff, target, was.row(month, queue), now.row(month, queue))
        }
      } else {
        now.row(month, queue) == was.row(month, queue)
      }
    }
  }
}

// A blank cell, or a queue that wasn't pasted, leaves what's saved alone.
pub fn enter(pasted: [Pasted], target: Target, edit office: Office) {
  claim changes_only_tables(old office, office)
  claim is_laid_over(pasted, target, old office.tables, office.tables)

  for at, new in pasted {
    invariant changes_only_tables(old office, office)
    invariant is_laid_over(pasted[..at], target, old office.tables, office.tables)

    var row = office.tables.row(new.month, new.queue)
    match target.chart {
      :final_action => row.final_action = new.cutoff
      :dates_for_filing => row.dates_for_filing = new.cutoff
    }

    if target is :governing_dates_for_filing { row.governing = :dates_for_filing }

    var table = copy (office.tables.by_month.get(new.month) else Map())
    table[new.queue] = row
    office.enter_table(new.month, table)
  }
}
