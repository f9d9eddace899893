import ./fixtures { before, day, month, row, table_of, table_with }

test "a date has to fall strictly before the cutoff" {
  cutoff = before("2020-03-15")
  expect cutoff.admits(day("2020-03-14"))
  expect not cutoff.admits(day("2020-03-15"))
  expect not cutoff.admits(day("2021-01-01"))
}

test "C admits everyone, and U nobody" (date: Date) {
  expect Cutoff.current.admits(date) and not Cutoff.unavailable.admits(date)
}

test "a movement has a direction, and a distance if both ends are dates" {
  expect movement(before("2020-02-01"), before("2020-03-01")) == :advanced(29)
  expect movement(before("2020-03-01"), before("2019-03-01")) == :retreated(366)
  expect movement(before("2020-03-01"), before("2020-03-01")) == :held
  expect movement(:current, before("2020-03-01")) == :retreated(none)
  expect movement(before("2020-03-01"), :unavailable) == :retreated(none)
  expect movement(:unavailable, before("2020-03-01")) == :advanced(none)
  expect movement(before("2020-03-01"), :current) == :advanced(none)
}

test "a month that wasn't entered has no cutoff and no movement" {
  var tables = Tables {}
  tables.by_month[month("2027-01")] = table_of([(1, :current)])
  tables.by_month[month("2026-11")] = table_of([(1, :unavailable)])
  expect tables.months() == [month("2026-11"), month("2027-01")]
  expect tables.cutoff(month("2026-12"), 1) is none
  expect tables.cutoff(month("2027-01"), 2) is none
  expect tables.series(1, :final_action).movement_into(month("2027-01")) is none
}

test "a chart moves only against itself, whichever governs" {
  var tables = Tables {}
  tables.by_month[month("2027-01")] =
    table_with([(1, row("01JAN22", "01JAN23", :dates_for_filing))])
  tables.by_month[month("2027-02")] = table_with([(1, row("01FEB22", "01APR23"))])
  expect Chart.all.map(chart => tables.series(1, chart).movement_into(month("2027-02")))
    == [some(:advanced(31)), some(:advanced(90))]
}
