import ./cards

test "the sample tells the same story on any day" (days: u16) {
  today = shifted(Date { year: 2000, month: 1, day: 1 }, days)
  dealt = cards.deal(office(today), today.year_month())
  expect dealt.count(card => card.stage == :eligible) == 5
  expect dealt.count(card => card.risk is some(:closing)) == 2
  expect dealt.count(card => card.risk is some(:switch)) == 1
  expect dealt.filter_map(card => card.lost).map(loss => loss.switched_to)
    == [none, some(:final_action)]
}
