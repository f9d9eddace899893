import ./firm { Firm }
import ./fixtures { month, place, row, spouses, steady_office, table_with }

test "estimates use only as much history as the firm allows" {
  var office = steady_office()
  _ = office.add_family("Gill", [place(spouses, "2021-01-01")])
  expect deal(office, month("2027-06"))[0].best_route().wait is :within(_)
  office.set_firm(Firm { history_months: 6 })
  expect deal(office, month("2027-06"))[0].best_route().wait == :unknown
}

test "a route says what next month's governing cutoff does to it, whether or not it's open now" {
  date = each("2020-01-01", "2021-01-01")
  var office = steady_office()
  _ = office.add_family("Gill", [place(spouses, date)])
  for (february, expected) in [
    (row("C"), NextMonth.open),
    (row("U", "C", :dates_for_filing), NextMonth.open),
    (row(date, "C"), NextMonth.closed),
    (row("U"), NextMonth.closed),
    (row(""), NextMonth.blank),
    (row("C", "", :dates_for_filing), NextMonth.blank),
  ] {
    office.enter_table(month("2027-02"), table_with([(spouses, february)]))
    expect deal(office, month("2027-01"))[0].routes[0].next_month == expected
  }
}
