import ./cutoffs { Row }
import ./fixtures { Cell, cutoff_in, month, row, table_with, tables_ending }

const queue = 1

// The last row is for February 2027, which is next month.
fn tables_of(rows: [Row]) -> Tables {
  tables_ending("2027-02", rows.map(each_row => table_with([(queue, each_row)])))
}

test "the chart that's shown is the last to govern an entered cutoff, however long ago, up to next month" {
  switched = row("", "U", :dates_for_filing)
  shown = [
    tables_of([]),
    tables_of([row("", "C")]),
    tables_of([row("C", "C"), row("C", "", :dates_for_filing)]),
    tables_of([row("C", "C"), switched]),
    tables_of([switched] + List.filled(9, row("", "C"))),
  ].map(tables => of(tables, queue, month("2027-01"), 6).chart)
  expect shown
    == [:final_action, :final_action, :final_action, :dates_for_filing, :dates_for_filing]
  expect of(tables_of([row("C", "C"), switched]), queue, month("2026-12"), 6).chart == :final_action
}

type Months = List<(Cell, Cell, Chart)> where 5 <= it.size <= 14

test "each chart's trend is the one that it would have if it were the only chart" (cells: Months) {
  rows = cells.map(((one, other, governing)) => Row {
    final_action: cutoff_in(one),
    dates_for_filing: cutoff_in(other),
    governing,
  })

  both = of(tables_of(rows), queue, month("2027-01"), 24)
  for (chart, trend) in [(both.chart, both.shown), (both.chart.other(), both.other)] {
    alone = tables_of(rows.map(each_row => Row { final_action: each_row.cutoff_in(chart) }))
    expect trend == of(alone, queue, month("2027-01"), 24).shown
  }
}
