import ./fixtures {
  before, day, month, nth_day, place, row, skilled, small_office, spouses, table_of, table_with,
}
import ./months

fn names(cards: [Card]) -> List<Text> { cards.map(card => card.family.name) }

fn queue_names(routes: [Route]) -> List<Text> { routes.map(route => route.queue_name) }

// Spouses has gained 30 days a month and stands at 2020-04-30. Skilled has always been at 2015.
fn steady_office() -> Office {
  var office = small_office()
  for i in 0..5 {
    table = table_of([(spouses, :before(nth_day(30 * i))), (skilled, before("2015-01-01"))])
    office.enter_table(months.after(month("2026-09"), i), table)
  }

  office
}

test "paperwork is due when any queue could open within the firm's lead time" {
  var office = steady_office()
  _ = office.add_family("Five months", [place(spouses, "2020-08-28")])
  _ = office.add_family("Four months", [place(skilled, "2016-01-01"), place(spouses, "2020-08-27")])
  _ = office.add_family("Open", [place(skilled, "2014-01-01")])
  _ = office.add_family("Stalled", [place(skilled, "2015-01-01")])
  started = office.add_family("Started", [place(spouses, "2020-05-01")])
  office.set_started(started, true)

  cards = deal(office, month("2027-01"))
  expect names(to_start(cards, office.firm)) == ["Open", "Four months"]
  expect names(to_start(cards, Firm { lead_months: 5 })) == ["Open", "Four months", "Five months"]
  expect cards[1].best_route().queue_name == "Spouses"
  expect names(lane(cards, :waiting)) == ["Four months", "Five months", "Stalled"]
}

test "those whose opening closes come before those with a thin margin, and a filing is safe" {
  var office = steady_office()
  _ = office.add_family("Roomy", [place(skilled, "2010-01-01")])
  _ = office.add_family("Thin", [place(skilled, "2014-12-25")])
  _ = office.add_family("Closing", [place(spouses, "2019-06-01")])
  filed = office.add_family("Filed", [place(spouses, "2019-06-01")])
  office.record_filing(filed, spouses, day("2027-01-04"), day("2027-01-08"))
  office.enter_table(month("2027-02"), table_of([(spouses, before("2019-01-01"))]))

  cards = deal(office, month("2027-01"))
  expect names(at_risk(cards)) == ["Closing", "Thin"]
  expect names(lane(cards, :eligible)) == ["Closing", "Thin", "Roomy"]
  expect names(deal(office, month("2027-02")).filter(card => card.lost is not none)) == ["Closing"]
}

test "a card names every queue that's open to it, and no other" {
  var office = steady_office()
  _ = office.add_family("Both", [place(spouses, "2020-01-01"), place(skilled, "2014-01-01")])
  _ = office.add_family("Second", [place(spouses, "2021-01-01"), place(skilled, "2014-01-01")])
  expect deal(office, month("2027-01")).map(card => queue_names(card.named_routes(none)))
    == [["Spouses", "Skilled"], ["Skilled"]]
}

test "estimates use only as much history as the firm allows" {
  var office = steady_office()
  _ = office.add_family("Gill", [place(spouses, "2021-01-01")])
  expect deal(office, month("2027-06"))[0].best_route().wait is :within(_)
  office.set_firm(Firm { history_months: 6 })
  expect deal(office, month("2027-06"))[0].best_route().wait == :unknown
}

test "a card names the chosen queue alone if that's open, and otherwise all that are" {
  var office = steady_office()
  blank = office.add_queue("Blank")
  places = [place(blank, "2010-01-01"), place(spouses, "2020-01-01"), place(skilled, "2014-01-01")]
  _ = office.add_family("Three", places)
  card = deal(office, month("2027-01"))[0]
  expect queue_names(card.named_routes(skilled)) == ["Skilled"]
  expect queue_names(card.named_routes(blank)) == ["Spouses", "Skilled"]
}

test "a route says what next month's governing cutoff does to it, whether or not it's open now" {
  date = each("2020-01-01", "2021-01-01")
  var office = steady_office()
  _ = office.add_family("Gill", [place(spouses, date)])
  for (february, expected) in [
    (row("C"), NextMonth.open),
    (row("U", "C", :dates_for_filing), NextMonth.open),
    (row(date, "C"), NextMonth.closed),
    (row("U"), NextMonth.closed),
    (row(""), NextMonth.blank),
    (row("C", "", :dates_for_filing), NextMonth.blank),
  ] {
    office.enter_table(month("2027-02"), table_with([(spouses, february)]))
    expect deal(office, month("2027-01"))[0].routes[0].next_month == expected
  }
}
