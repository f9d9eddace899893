import ./fixtures {
  before, day, month, place, row, skilled, small_office, spouses, table_of, table_with,
}
import ./firm
import ./office { Refusal }

test "any of a family's queues can open the way, each by its own date" {
  var office = small_office()
  id = office.add_family("Rao", [place(spouses, "2022-06-01"), place(skilled, "2019-01-01")])
  january = month("2027-01")
  office.enter_table(january, table_of([
    (spouses, before("2020-01-01")),
    (skilled, before("2019-01-02")),
  ]))

  expect stage(office.families[id], office.tables, january) == :eligible
  expect openings(office.families[id], office.tables, january).map(open => open.place.queue)
    == [skilled]
}

test "the months on either side lend nothing to one that's missing or blank" {
  var office = small_office()
  id = office.add_family("Rao", [place(spouses, "2001-01-01")])
  office.enter_table(month("2026-12"), table_of([(spouses, :current)]))
  office.enter_table(month("2027-02"), table_of([(spouses, :current)]))
  expect stage(office.families[id], office.tables, month("2027-01")) == :waiting

  office.enter_table(month("2027-01"), table_of([(skilled, :current)]))
  expect stage(office.families[id], office.tables, month("2027-01")) == :waiting
}

test "a retreat pulls unfiled cards back to where they were, and leaves a filed one" {
  var office = small_office()
  ids = ["Idle", "Busy", "Done"].map(name => office.add_family(name, [
    place(spouses, "2020-05-01"),
  ]))
  office.enter_table(month("2027-01"), table_of([(spouses, before("2021-01-01"))]))
  office.set_started(ids[1], true)
  office.record_filing(ids[2], spouses, day("2027-01-05"), day("2027-01-08"))
  office.enter_table(month("2027-02"), table_of([(spouses, before("2020-05-01"))]))

  families = office.families.values()
  expect families.map(family => stage(family, office.tables, month("2027-01")))
    == [:eligible, :eligible, :filed]
  expect families.map(family => stage(family, office.tables, month("2027-02")))
    == [:waiting, :preparing, :filed]
  expect families.all(family => family.places == [place(spouses, "2020-05-01")])
}

test "a filing is judged by the table of its own date" {
  var office = small_office()
  id = office.add_family("Rao", [place(spouses, "2020-05-01"), place(skilled, "2024-01-01")])
  office.enter_table(month("2026-12"), table_of([(spouses, :current), (skilled, :unavailable)]))
  office.enter_table(month("2027-01"), table_of([(spouses, :unavailable)]))
  office.enter_table(month("2027-02"), table_of([(spouses, :current)]))
  today = day("2027-01-08")

  expect office.record_filing(id, spouses, day("2027-01-01"), today) fails Refusal.not_open
  expect office.record_filing(id, spouses, day("2027-02-01"), today) fails Refusal.in_the_future
  expect office.record_filing(id, skilled, day("2026-12-31"), today) fails Refusal.not_open
  office.record_filing(id, spouses, day("2026-12-31"), today)
  expect office.record_filing(id, spouses, day("2026-12-30"), today) fails Refusal.already_filed
  expect office.correct_family(
    id,
    "Rao",
    [place(spouses, "2020-05-02")],
    "",
  ) fails Refusal.already_filed
}

test "the firm can hold a filing until its papers are in, without changing who is eligible" {
  var office = small_office()
  id = office.add_family("Rao", [place(spouses, "2020-05-01")])
  office.enter_table(month("2027-01"), table_of([(spouses, :current)]))
  office.set_firm(firm.Firm { checklist: ["Passports"], needs_all_papers: true })
  today = day("2027-01-08")

  expect stage(office.families[id], office.tables, month("2027-01")) == :eligible
  expect office.record_filing(id, spouses, today, today) fails Refusal.papers_missing
  office.tick_paper(id, "Passports", true)
  office.record_filing(id, spouses, today, today)
}

test "only the chart that governs opens a queue or allows a filing, and the filing keeps it" {
  var office = small_office()
  id = office.add_family("Rao", [place(spouses, "2020-05-01")])
  (january, today) = (month("2027-01"), day("2027-01-08"))
  for shut in [
    row("U", "C"), row("", "C"), row("C", "U", :dates_for_filing), row("C", "", :dates_for_filing),
  ] {
    office.enter_table(january, table_with([(spouses, shut)]))
    expect stage(office.families[id], office.tables, january) == :waiting
    expect office.record_filing(id, spouses, today, today) fails Refusal.not_open
  }

  office.enter_table(january, table_with([(spouses, row("U", "C", :dates_for_filing))]))
  expect stage(office.families[id], office.tables, january) == :eligible
  office.record_filing(id, spouses, today, today)
  office.enter_table(january, table_of([(spouses, :current)]))
  expect office.families[id].filing?.opening.chart is some(:dates_for_filing)
}
