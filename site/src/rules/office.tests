import ./fixtures {
  before, day, month, place, row, skilled, small_office, spouses, table_of, table_with,
}

test "a family needs a place, only in queues that exist, and just one in each" {
  var office = small_office()
  expect office.add_family("Okafor", []) fails Refusal.bad_places
  expect office.add_family("Okafor", [place(99, "2020-01-01")]) fails Refusal.bad_places
  twice: List<Place> = [place(spouses, "2020-01-01"), place(spouses, "2021-01-01")]
  expect office.add_family("Okafor", twice) fails Refusal.bad_places
  expect office.families.is_empty()
}

test "a queue can be removed only when nobody stands in it, and its cutoffs go too" {
  var office = small_office()
  _ = office.add_family("Okafor", [place(spouses, "2020-01-01")])
  office.enter_table(month("2026-12"), table_of([(skilled, :current)]))
  office.enter_table(month("2027-01"), table_of([(spouses, :current), (skilled, :current)]))
  expect office.remove_queue(spouses) fails Refusal.queue_in_use

  office.remove_queue(skilled)
  expect office.queues.keys() == [spouses]
  expect office.tables.months() == [month("2027-01")]
  expect office.tables.cutoff(month("2027-01"), skilled) is none
}

test "entering a month again replaces its whole table" {
  var office = small_office()
  january = month("2027-01")
  office.enter_table(january, table_of([(spouses, :current), (skilled, :current)]))
  office.enter_table(january, table_of([(spouses, before("2020-01-01"))]))
  expect office.tables.cutoff(january, spouses) == before("2020-01-01")
  expect office.tables.cutoff(january, skilled) is none

  office.enter_table(january, table_of([]))
  expect not office.tables.has(january)
}

test "gathering a paper starts the paperwork, and a paper counts once" {
  var office = small_office()
  id = office.add_family("Okafor", [place(spouses, "2020-01-01")])
  office.tick_paper(id, "Passports", true)
  office.tick_paper(id, "Passports", true)
  office.tick_paper(id, "Medical exam", true)
  office.tick_paper(id, "Medical exam", false)
  expect office.families[id].paperwork == Paperwork { is_started: true, papers: ["Passports"] }
}

test "an office reads back from JSON, unless it has been made inconsistent" {
  var office = small_office()
  _ = office.add_family("Okafor", [place(skilled, "2020-01-01")])
  office.enter_table(month("2027-01"), table_of([(spouses, before("2020-01-01"))]))
  saved = json.encode(office)
  expect json.try_decode<Office>(saved) == office
  expect json.try_decode<Office>(saved.replace(`"queue":2`, `"queue":7`)) is none
}

test "a saved office is refused if a queue has no name, or has another's" {
  saved = json.encode(small_office())
  expect json.try_decode<Office>(saved.replace("Spouses", "F2A")) is not none
  for name in ["", " ", "\u{a0}\u{200b}", "Skilled", " SKILLED"] {
    expect json.try_decode<Office>(saved.replace("Spouses", name)) is none
  }
}

test "a saved office is refused if a filing isn't in one of its family's own places" {
  var office = small_office()
  id = office.add_family("Okafor", [place(spouses, "2020-01-01")])
  office.enter_table(month("2027-01"), table_of([(spouses, :current), (skilled, :current)]))
  office.record_filing(id, spouses, day("2027-01-08"), day("2027-01-08"))
  saved = json.encode(office)
  expect json.try_decode<Office>(saved) == office

  // These are a queue that doesn't exist, one that the family isn't in, and another date.
  own = `"place":` + `{"queue":1,"date":"2020-01-01"}`
  for forged in [
    own.replace(":1,", ":9,"), own.replace(":1,", ":2,"), own.replace("2020", "2019"),
  ] {
    expect json.try_decode<Office>(saved.replace(own, forged)) is none
  }
}

test "a new queue doesn't inherit a stray cutoff that was saved under its id" {
  var office = small_office()
  january = month("2027-01")
  office.enter_table(january, table_of([(spouses, :unavailable), (3, :current)]))
  siblings = office.add_queue("Siblings")
  expect siblings == 3 and office.tables.cutoff(january, siblings) is none
  expect office.tables.cutoff(january, spouses) == :unavailable
}

test "removing a queue takes both of its charts and its choices, and leaves the others'" {
  var office = small_office()
  (december, january) = (month("2026-12"), month("2027-01"))
  both = row("U", "C", :dates_for_filing)
  office.enter_table(december, table_with([(skilled, row("", "", :dates_for_filing))]))
  office.enter_table(january, table_with([(spouses, both), (skilled, both)]))
  expect not office.tables.has(december) and office.tables.has(january)

  office.remove_queue(skilled)
  expect office.tables.months() == [january]
  expect office.tables.by_month[january] == table_with([(spouses, both)])
}
