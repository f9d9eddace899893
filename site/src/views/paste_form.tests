import clock { FakeClock }
import test_tabs { css }
import ../rules/fixtures { month, table_of }
import ../scene { january_9_ms, january_office }
import ../steps { open_paste_form }

with test_tabs

test "pasted months are checked, counted, saved and undone as one" {
  tab = scene.open()
  open_paste_form(tab)
  tab.type("Rows", "Month, Spouses\nOct 2026, soon")
  expect tab.is_visible("Spouses, October 2026: That isn't a date, C or U.")
  expect tab.is_disabled("Save cutoffs")

  tab.type("Rows", "Month, Spouses, Skilled\nOct 2026, 01DEC19\n2026-11, 01JAN20, U")
  expect tab.is_visible(
    "Found 3 cutoffs in 2 months. This will change 1 that you've already saved."
  )
  tab.click("Save cutoffs")
  expect tab.texts(css("#history tbody tr"))[5..]
    == ["Nov 2026 01JAN20 Forward 31 days U", "Oct 2026 01DEC19 Not entered"]

  tab.click("Undo")
  expect tab.texts(css("#history tbody tr"))[5..] == ["Nov 2026 01JAN20 01JUN15"]
}

test "a top row with only the queues' names doesn't give one queue's cutoff to the next" {
  tab = scene.open()
  open_paste_form(tab)
  tab.type("Rows", "Spouses, Skilled\nMar 2027, 30MAY20, ")
  expect tab.is_disabled("Save cutoffs")
  expect tab.is_visible("Start the top row with “Month”, since “Spouses” is now above the months.")
}

test "a name that was copied with a no-break space still finds its queue" {
  var office = scene.office()
  office.rename_queue(1, "F2A Mexico")
  tab = scene.open_with(office)
  open_paste_form(tab)
  tab.type("Rows", "Month, F2A\u{a0}Mexico\nOct 2026, C")
  expect tab.is_visible("Found 1 cutoff in 1 month.")
}

test "months may be spelled out, and a spreadsheet's empty last column is ignored" {
  var office = scene.office()
  office.rename_queue(1, "EB-4")
  office.enter_table(month("2026-11"), table_of([]))
  tab = scene.open_with(office)
  open_paste_form(tab)
  for (rows, message) in [
    (
      "October 2026,01JAN22,\nNOVEMBER 2026,U,01FEB22",
      "November 2026 has a cutoff whose column has no queue name.",
    ),
    ("October 2026,01JAN22,\n2026-10,U,", "“2026-10” appears twice."),
  ] {
    tab.type("Rows", "Month,EB-4,\n{rows}")
    expect tab.texts(css("dialog [role=status]")) == [message] and tab.is_disabled("Save cutoffs")
  }

  tab.type("Rows", "Month,EB-4,\nOctober 2026,01JAN22,\nNOVEMBER 2026,U,")
  expect tab.texts(css("dialog [role=status]")) == ["Found 2 cutoffs in 2 months."]
  tab.click("Save cutoffs")
  expect tab.texts(css("#history tbody tr"))[5..]
    == ["Nov 2026 U Retreated Not entered", "Oct 2026 01JAN22 Not entered"]
}

test "a tick that's left behind on the way back to Final action changes no choice" {
  tab = scene.open()
  open_paste_form(tab)
  expect tab.value("Chart to fill") == "final_action" and not tab.is_visible("These govern filing")
  tab.type("Chart to fill", "Dates for filing")
  tab.click("These govern filing")
  tab.type("Chart to fill", "Final action")
  tab.type("Rows", "Month, Spouses\nMar 2027, C")
  tab.click("Save cutoffs")
  tab.click("Board")
  expect scene.standing(tab, "Diaz")[0] == "Eligible through Spouses"
}

test "a paste that can't be read says why, and can't be saved" {
  set_time_limit(120s)
  with Clock = FakeClock { ms: january_9_ms } {
    tab = scene.open_with(january_office())
    open_paste_form(tab)
    for (rows, message) in [
      ("Month,F4", "It needs a row of queue names, and at least one month below that."),
      ("Month,F3\n2026-12,C", "No queue is named “F3”. Add it under Rules first."),
      (
        "Month,F4\n2027-03,C",
        "“2027-03” has to be a month such as 2026-01, and no later than next month.",
      ),
      ("Month,F4\n2026-12,C,U", "December 2026 has more cutoffs than there are queue names."),
      ("Month,F4\n2026-12,1949-12-31", "F4, December 2026: That's before 1950."),
    ] {
      tab.type("Rows", rows)
      expect tab.texts(css("dialog [role=status]")) == [message] and tab.is_disabled("Save cutoffs")
    }
  }
}
