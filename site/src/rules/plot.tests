import ./fixtures { before, day, month, row, skilled, small_office, spouses, table_of, table_with }

test "a step joins only the month just before it, and C and U are marked" {
  var office = small_office()
  office.enter_table(month("2026-10"), table_of([(spouses, before("2020-03-01"))]))
  office.enter_table(month("2026-11"), table_of([(spouses, before("2020-01-01"))]))
  office.enter_table(month("2026-12"), table_of([(spouses, :unavailable), (skilled, :current)]))
  office.enter_table(month("2027-01"), table_of([(spouses, before("2020-02-01"))]))

  plot = of(office, spouses, month("2027-01")) else panic("it has dates")
  [line] = plot.lines else panic("it has only Final action")
  expect line.steps.map(step => (step.at, step.from))
    == [(-3, none), (-2, some(day("2020-03-01"))), (0, none)]
  expect line.marks == [Mark { at: -1, is_current: false }]
  expect plot.date_ticks() == [day("2020-01-01"), day("2020-02-01"), day("2020-03-01")]
  expect line.fan is none
  expect of(office, skilled, month("2027-01")) is none
}

test "each chart has a line of its own, and the graph has room for both" {
  var office = small_office()
  office.enter_table(month("2026-01"), table_with([(spouses, row("", "C"))]))
  office.enter_table(
    month("2026-12"),
    table_with([(spouses, row("U", "01JAN21", :dates_for_filing))]),
  )
  office.enter_table(month("2027-01"), table_with([(spouses, row("01JAN20", "01FEB21"))]))

  plot = of(office, spouses, month("2027-01")) else panic("it has dates")
  expect plot.lines.map(line => line.steps.map(step => step.from))
    == [[none], [none, some(day("2021-01-01"))]]
  expect plot.lines.map(line => line.marks.map(mark => mark.at)) == [[-1], [-12]]
  expect (plot.first_at, plot.low, plot.high)
    == (-12, Int(day("2019-12-02").day_number()), Int(day("2021-03-03").day_number()))
}

test "labels keep apart, and below the top" {
  expect spread([100.0, 98.0, 50.0], 10.0, 0.0) == [100.0, 90.0, 50.0]
  expect spread([12.0, 11.0, 10.0], 10.0, 5.0) == [25.0, 15.0, 5.0]
}
