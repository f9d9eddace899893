import ./cutoffs { Cutoff, QueueId, Row }
import ./fixtures { before, month, place, row, skilled, spouses, table_of, table_with }

type Rows = [(QueueId, Cutoff)]

fn two_queue_family() -> Family {
  Family { name: "Rao", places: [place(spouses, "2020-01-01"), place(skilled, "2021-01-01")] }
}

fn tables_of(january: Rows, february: Rows) -> Tables {
  var tables = Tables {}
  tables.by_month[month("2027-01")] = table_of(january)
  tables.by_month[month("2027-02")] = table_of(february)
  tables
}

fn january_risk(january: Rows, february: Rows) -> Risk? {
  risk(two_queue_family(), tables_of(january, february), month("2027-01"), 30)
}

test "an opening closes only if no queue takes over" {
  expect january_risk([(spouses, :current)], [(spouses, before("2020-01-01"))]) == :closing
  expect january_risk([(spouses, :current)], [(spouses, :unavailable), (skilled, :current)])
    == :holds
  expect january_risk([(spouses, :unavailable)], [(spouses, :current)]) is none
}

test "until next month is entered, the widest margin decides" {
  expect january_risk([(spouses, before("2020-01-31"))], []) == :thin(30)
  expect january_risk([(spouses, before("2020-02-01"))], []) == :unconfirmed
  expect january_risk([(spouses, before("2020-01-03")), (skilled, before("2021-01-10"))], [])
    == :thin(9)
  expect january_risk([(spouses, before("2020-01-03")), (skilled, :current)], []) == :unconfirmed
}

test "a queue that's known to close lends no margin to one that isn't entered" {
  january: Rows = [(spouses, before("2020-01-03")), (skilled, :current)]
  expect january_risk(january, [(skilled, :unavailable)]) == :thin(2)
}

test "an opening is lost to a retreat, but not to a blank or while another is open" {
  lost = lost_opening(two_queue_family(), _, month("2027-02"))
  expect lost(tables_of([(spouses, :current)], [(spouses, :unavailable)]))?.place.queue == spouses
  expect lost(tables_of([(spouses, :current)], [(skilled, :unavailable)])) is none
  expect lost(tables_of([(spouses, :current)], [(spouses, :unavailable), (skilled, :current)]))
    is none
}

fn tables_with(january: [(QueueId, Row)], february: [(QueueId, Row)]) -> Tables {
  var tables = Tables {}
  tables.by_month[month("2027-01")] = table_with(january)
  tables.by_month[month("2027-02")] = table_with(february)
  tables
}

fn risk_with(january: [(QueueId, Row)], february: [(QueueId, Row)]) -> Risk? {
  risk(two_queue_family(), tables_with(january, february), month("2027-01"), 30)
}

test "a switch is a risk if Final action is entered and shuts the family out, unless the margin is thin" {
  for (final_action, dates_for_filing, expected) in [
    ("01JAN20", "01JAN21", Risk.switch),
    ("U", "C", Risk.switch),
    ("02JAN20", "01JAN21", Risk.unconfirmed),
    ("C", "C", Risk.unconfirmed),
    ("", "C", Risk.unconfirmed),
    ("U", "31JAN20", Risk.thin(30)),
  ] {
    expect risk_with([(spouses, row(final_action, dates_for_filing, :dates_for_filing))], [])
      == expected
  }
}

test "only an open queue whose governing cutoff for next month is blank can guard against a switch" {
  exposed = (spouses, row("U", "C", :dates_for_filing))
  expect risk_with([exposed, (skilled, row("C", ""))], []) == :unconfirmed
  expect risk_with([exposed, (skilled, row("C", ""))], [(skilled, row("U", "C"))]) == :switch
  expect risk_with([exposed, (skilled, row("C", "U", :dates_for_filing))], []) == :switch
  expect risk_with([exposed], [(spouses, row("", "C"))]) == :switch
  expect risk_with([exposed], [(spouses, row("C", "", :dates_for_filing))]) == :switch
}

test "a loss is put down to a switch in either direction, even if a chart retreated too" {
  cases: List<(Row, Row, Chart?)> = [
    (row("U", "C", :dates_for_filing), row("U", "U"), :final_action),
    (row("C", "C"), row("C", "U", :dates_for_filing), :dates_for_filing),
    (row("U", "C", :dates_for_filing), row("C", "U", :dates_for_filing), none),
  ]
  for (january, february, switched_to) in cases {
    tables = tables_with([(spouses, january)], [(spouses, february)])
    expect lost_opening(two_queue_family(), tables, month("2027-02"))
      == Loss { place: place(spouses, "2020-01-01"), switched_to }
  }
}
