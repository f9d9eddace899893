import ./cutoffs { QueueId, Row }
import ./fixtures { month, place, row, skilled, spouses, table_with, tables_ending }

type Rows = [(QueueId, Row)]

fn two_queue_family() -> Family {
  Family { name: "Rao", places: [place(spouses, "2020-01-01"), place(skilled, "2021-01-01")] }
}

fn tables_of(january: Rows, february: Rows) -> Tables {
  tables_ending("2027-02", [table_with(january), table_with(february)])
}

fn january_risk(january: Rows, february: Rows) -> Risk? {
  risk(two_queue_family(), tables_of(january, february), month("2027-01"), 30)
}

test "an opening closes only if no queue takes over" {
  expect january_risk([(spouses, row("C"))], [(spouses, row("2020-01-01"))]) == :closing
  expect january_risk([(spouses, row("C"))], [(spouses, row("U")), (skilled, row("C"))]) == :holds
  expect january_risk([(spouses, row("U"))], [(spouses, row("C"))]) is none
}

test "until next month is entered, the widest margin decides" {
  expect january_risk([(spouses, row("2020-01-31"))], []) == :thin(30)
  expect january_risk([(spouses, row("2020-02-01"))], []) == :unconfirmed
  expect january_risk([(spouses, row("2020-01-03")), (skilled, row("2021-01-10"))], []) == :thin(9)
  expect january_risk([(spouses, row("2020-01-03")), (skilled, row("C"))], []) == :unconfirmed
}

test "a queue that's known to close lends no margin to one that isn't entered" {
  january: Rows = [(spouses, row("2020-01-03")), (skilled, row("C"))]
  expect january_risk(january, [(skilled, row("U"))]) == :thin(2)
}

test "an opening is lost to a retreat, but not to a blank or while another is open" {
  lost = lost_opening(two_queue_family(), _, month("2027-02"))
  expect lost(tables_of([(spouses, row("C"))], [(spouses, row("U"))]))?.place.queue == spouses
  expect lost(tables_of([(spouses, row("C"))], [(skilled, row("U"))])) is none
  expect lost(tables_of([(spouses, row("C"))], [(spouses, row("U")), (skilled, row("C"))])) is none
}

test "a switch is a risk if Final action is entered and shuts the family out, unless the margin is thin" {
  for (final_action, dates_for_filing, expected) in [
    ("01JAN20", "01JAN21", Risk.switch),
    ("U", "C", Risk.switch),
    ("02JAN20", "01JAN21", Risk.unconfirmed),
    ("C", "C", Risk.unconfirmed),
    ("", "C", Risk.unconfirmed),
    ("U", "31JAN20", Risk.thin(30)),
  ] {
    expect january_risk([(spouses, row(final_action, dates_for_filing, :dates_for_filing))], [])
      == expected
  }
}

test "only an open queue whose governing cutoff for next month is blank can guard against a switch" {
  exposed = (spouses, row("U", "C", :dates_for_filing))
  expect january_risk([exposed, (skilled, row("C"))], []) == :unconfirmed
  expect january_risk([exposed, (skilled, row("C"))], [(skilled, row("U", "C"))]) == :switch
  expect january_risk([exposed, (skilled, row("C", "U", :dates_for_filing))], []) == :switch
  expect january_risk([exposed], [(spouses, row("", "C"))]) == :switch
  expect january_risk([exposed], [(spouses, row("C", "", :dates_for_filing))]) == :switch
}

test "a loss is put down to a switch in either direction, even if a chart retreated too" {
  cases: List<(Row, Row, Chart?)> = [
    (row("U", "C", :dates_for_filing), row("U", "U"), :final_action),
    (row("C", "C"), row("C", "U", :dates_for_filing), :dates_for_filing),
    (row("U", "C", :dates_for_filing), row("C", "U", :dates_for_filing), none),
  ]
  for (january, february, switched_to) in cases {
    tables = tables_of([(spouses, january)], [(spouses, february)])
    expect lost_opening(two_queue_family(), tables, month("2027-02"))
      == Loss { place: place(spouses, "2020-01-01"), switched_to }
  }
}
