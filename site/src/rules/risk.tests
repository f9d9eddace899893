import ./cutoffs { Cutoff, QueueId }
import ./fixtures { before, month, place, skilled, spouses, table_of }

type Rows = [(QueueId, Cutoff)]

fn two_queue_family() -> Family {
  Family { name: "Rao", places: [place(spouses, "2020-01-01"), place(skilled, "2021-01-01")] }
}

fn tables_of(january: Rows, february: Rows) -> Tables {
  var tables = Tables {}
  tables.by_month[month("2027-01")] = table_of(january)
  tables.by_month[month("2027-02")] = table_of(february)
  tables
}

fn january_risk(january: Rows, february: Rows) -> Risk? {
  risk(two_queue_family(), tables_of(january, february), month("2027-01"), 30)
}

test "an opening closes only if no queue takes over" {
  expect january_risk([(spouses, :current)], [(spouses, before("2020-01-01"))]) == :closing
  expect january_risk([(spouses, :current)], [(spouses, :unavailable), (skilled, :current)])
    == :holds
  expect january_risk([(spouses, :unavailable)], [(spouses, :current)]) is none
}

test "until next month is entered, the widest margin decides" {
  expect january_risk([(spouses, before("2020-01-31"))], []) == :thin(30)
  expect january_risk([(spouses, before("2020-02-01"))], []) == :unconfirmed
  expect january_risk([(spouses, before("2020-01-03")), (skilled, before("2021-01-10"))], [])
    == :thin(9)
  expect january_risk([(spouses, before("2020-01-03")), (skilled, :current)], []) == :unconfirmed
}

test "a queue that's known to close lends no margin to one that isn't entered" {
  january: Rows = [(spouses, before("2020-01-03")), (skilled, :current)]
  expect january_risk(january, [(skilled, :unavailable)]) == :thin(2)
}

test "an opening is lost to a retreat, but not to a blank or while another is open" {
  lost = lost_opening(two_queue_family(), _, month("2027-02"))
  expect lost(tables_of([(spouses, :current)], [(spouses, :unavailable)]))?.place.queue == spouses
  expect lost(tables_of([(spouses, :current)], [(skilled, :unavailable)])) is none
  expect lost(tables_of([(spouses, :current)], [(spouses, :unavailable), (skilled, :current)]))
    is none
}
