import ./fixtures { before, day, month }

test "a date has to fall strictly before the cutoff" {
  cutoff = before("2020-03-15")
  expect cutoff.admits(day("2020-03-14"))
  expect not cutoff.admits(day("2020-03-15"))
  expect not cutoff.admits(day("2021-01-01"))
}

test "C admits everyone, and U nobody" (date: Date) {
  expect Cutoff.current.admits(date) and not Cutoff.unavailable.admits(date)
}

test "a movement has a direction, and a distance if both ends are dates" {
  expect movement(before("2020-02-01"), before("2020-03-01")) == :advanced(29)
  expect movement(before("2020-03-01"), before("2019-03-01")) == :retreated(366)
  expect movement(before("2020-03-01"), before("2020-03-01")) == :held
  expect movement(:current, before("2020-03-01")) == :retreated(none)
  expect movement(before("2020-03-01"), :unavailable) == :retreated(none)
  expect movement(:unavailable, before("2020-03-01")) == :advanced(none)
  expect movement(before("2020-03-01"), :current) == :advanced(none)
}

test "a month that wasn't entered has no cutoff and no movement" {
  var tables = Tables {}
  tables.by_month[month("2027-01")] = Map.of([1], queue => (queue, Cutoff.current))
  tables.by_month[month("2026-11")] = Map.of([1], queue => (queue, Cutoff.unavailable))
  expect tables.months() == [month("2026-11"), month("2027-01")]
  expect tables.cutoff(month("2026-12"), 1) is none
  expect tables.cutoff(month("2027-01"), 2) is none
  expect tables.movement_into(month("2027-01"), 1) is none
}
