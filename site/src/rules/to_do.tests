import ./fixtures { before, day, month, place, skilled, spouses, steady_office, table_of }
import ./ordering { lane }

fn names(cards: [Card]) -> List<Text> { cards.map(card => card.family.name) }

test "paperwork is due when any queue could open within the firm's lead time" {
  var office = steady_office()
  _ = office.add_family("Five months", [place(spouses, "2020-08-28")])
  _ = office.add_family("Four months", [place(skilled, "2016-01-01"), place(spouses, "2020-08-27")])
  _ = office.add_family("Open", [place(skilled, "2014-01-01")])
  _ = office.add_family("Stalled", [place(skilled, "2015-01-01")])
  started = office.add_family("Started", [place(spouses, "2020-05-01")])
  office.set_started(started, true)

  cards = deal(office, month("2027-01"))
  expect names(to_start(cards, office.firm)) == ["Open", "Four months"]
  expect names(to_start(cards, Firm { lead_months: 5 })) == ["Open", "Four months", "Five months"]
  expect cards[1].best_route().queue_name == "Spouses"
  expect names(lane(cards, :waiting)) == ["Four months", "Five months", "Stalled"]
}

test "those whose opening closes come before those with a thin margin, and a filing is safe" {
  var office = steady_office()
  _ = office.add_family("Roomy", [place(skilled, "2010-01-01")])
  _ = office.add_family("Thin", [place(skilled, "2014-12-25")])
  _ = office.add_family("Closing", [place(spouses, "2019-06-01")])
  filed = office.add_family("Filed", [place(spouses, "2019-06-01")])
  office.record_filing(filed, spouses, day("2027-01-04"), day("2027-01-08"))
  office.enter_table(month("2027-02"), table_of([(spouses, before("2019-01-01"))]))

  cards = deal(office, month("2027-01"))
  expect names(at_risk(cards)) == ["Closing", "Thin"]
  expect names(lane(cards, :eligible)) == ["Closing", "Thin", "Roomy"]
  expect names(deal(office, month("2027-02")).filter(card => card.lost is not none)) == ["Closing"]
}
