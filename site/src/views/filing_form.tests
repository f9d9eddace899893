import clock { FakeClock }
import test_tabs { css, open_tab }
import ../rules/firm { Firm }
import ../rules/fixtures { day, month, place, skilled, small_office, spouses, table_of }
import ../rules/office { Office }
import ../scene { eb2, eb3, january_9_ms, january_office, lanes, standing }
import ../steps { click_all, upload }

with test_tabs

test "a filing is recorded in the queue that's picked" {
  var office = scene.office()
  _ = office.add_family("Gill", [place(spouses, "2019-01-01"), place(skilled, "2014-01-01")])
  tab = scene.open_with(office)
  expect standing(tab, "Gill")[0] == "Eligible through Spouses and Skilled"
  tab.click("Record filing for Gill")
  tab.click("Skilled, cutoff Jan 1, 2015")
  tab.click("Mark as filed")
  expect lanes(tab)[3] == "Gill Faro"
  expect standing(tab, "Gill") == ["Filed Mar 1, 2027 in Skilled", "Final action reached"]
}

test "a filing can't be undated or dated tomorrow" {
  tab = scene.open()
  tab.click("Record filing for Abara")
  tab.type("Filed on", "2027-03-02")
  expect tab.is_visible("A filing can't be dated in the future.")
    and tab.is_disabled("Mark as filed")
  tab.type("Filed on", "")
  expect tab.is_visible("Enter the date of the filing.") and tab.is_disabled("Mark as filed")
}

test "missing papers are a warning, or a bar if the firm says so" {
  var office = scene.office()
  office.set_firm(Firm { checklist: ["Passports", "Photos"] })
  tab = scene.open_with(office)
  tab.click("Record filing for Abara")
  expect tab.is_visible("Not yet gathered: Passports and Photos.")
    and tab.is_enabled("Mark as filed")

  office.set_firm(Firm { needs_all_papers: true })
  strict = scene.open_with(office)
  strict.click("Record filing for Abara")
  expect strict.is_disabled("Mark as filed")
}

test "a filing from another tab isn't recorded twice" {
  tab = scene.open()
  other = open_tab("/")
  tab.click("Record filing for Abara")
  other.click("Record filing for Abara")
  other.click("Mark as filed")
  expect tab.texts(css("dialog [role=alert]")) == ["This family has already filed."]
}

const too_early = "A filing can't be dated before the place-in-line date."

fn current_in_january_and_june() -> Office {
  var office = small_office()
  for name in ["2026-01", "2026-06"] {
    office.enter_table(month(name), table_of([(spouses, :current), (skilled, :current)]))
  }

  office
}

test "a filing can be dated on the day that the family joined the line, and no earlier" {
  var office = current_in_january_and_june()
  _ = office.add_family("Diaz", [place(spouses, "2026-06-15")])
  tab = scene.open_with(office)
  tab.click(css(".lane button", text: "Diaz"))
  tab.click("Record filing")
  for (date, message) in [
    ("2026-01-05", too_early),
    ("2026-06-14", too_early),
    ("2026-05-31", "No cutoff entered for May 2026 lets this family through."),
  ] {
    tab.type("Filed on", date)
    expect tab.texts(css("dialog [role=alert]")) == [message]
    expect tab.is_disabled("Mark as filed") and tab.count(css("dialog [type=radio]")) == 0
  }

  tab.type("Filed on", "2026-06-15")
  tab.click("Mark as filed")
  tab.click("Close")
  expect standing(tab, "Diaz") == ["Filed Jun 15, 2026 in Spouses", "Final action: not entered"]
}

test "a queue that the family hadn't yet joined isn't offered, even if it was picked" {
  var office = current_in_january_and_june()
  _ = office.add_family("Ito", [place(spouses, "2026-06-15"), place(skilled, "2020-03-01")])
  tab = scene.open_with(office)
  tab.click(css(".lane button", text: "Ito"))
  tab.click("Record filing")
  tab.type("Filed on", "2026-06-15")
  tab.click("Skilled, cutoff Current")
  tab.click("Spouses, cutoff Current")
  tab.type("Filed on", "2026-06-14")
  expect tab.texts(css("dialog fieldset label")) == ["Skilled, cutoff Current"]
  tab.click("Mark as filed")
  tab.click("Close")
  expect standing(tab, "Ito") == ["Filed Jun 14, 2026 in Skilled", "Final action: not entered"]
}

test "an early filing that's already in a backup is restored, and kept through later saves" {
  var office = current_in_january_and_june()
  diaz = office.add_family("Diaz", [place(spouses, "2026-06-15")])
  office.record_filing(diaz, spouses, day("2026-06-20"), day("2026-06-20"))
  tab = open_tab("/")
  upload(tab, scene.saved_text(office).replace("2026-06-20", "2026-01-05"))
  expect standing(tab, "Diaz") == ["Filed Jan 5, 2026 in Spouses", "Final action: not entered"]

  click_all(tab, ["Open Diaz", "Edit"])
  tab.type("Notes", "Check the date.")
  tab.click("Save family")
  tab.reload()
  expect tab.has_text(css(".family"), "Filed Jan 5, 2026 in Spouses")
  expect (tab.stored(:unsent, "office") else "").contains("Check the date.")
}

test "a filing is recorded in the queue that's shown, unless another is picked" {
  set_time_limit(120s)
  with Clock = FakeClock { ms: january_9_ms } {
    (show, pick, filed) = each(
      ("EB-3", "", "EB-3"),
      ("EB-3", "EB-2, cutoff Jan 1, 2022", "EB-2"),
      ("All queues", "", "EB-2"),
    )
    tab = scene.open_with(january_office())
    tab.type("Show", show)
    tab.click("Record filing for Ahn")
    expect tab.count(css("dialog [type=radio]")) == 2
    if not pick.is_empty() { tab.click(pick) }
    tab.click("Mark as filed")
    expect standing(tab, "Ahn")[0] == "Filed Jan 9, 2027 in {filed}"
  }
}

test "the filing form starts on an open queue if the one that's shown is shut" {
  set_time_limit(120s)
  with Clock = FakeClock { ms: january_9_ms } {
    tab = scene.open_with(january_office())
    tab.type("Show", "EB-3")
    tab.click("Edit January")
    tab.type("EB-3: Final action", "U")
    tab.click("Save cutoffs")
    tab.click("Record filing for Ahn")
    expect tab.count(css("dialog [type=radio]")) == 1 and tab.is_checked("EB-2, cutoff Jan 1, 2022")
  }
}

test "on any date the form is on the pick, else the Board's queue, else the first that it offers" {
  set_time_limit(5m)
  with Clock = FakeClock { ms: january_9_ms } {
    var office = january_office()
    office.enter_table(month("2026-11"), table_of([(eb2, :current), (eb3, :unavailable)]))
    tab = scene.open_with(office)
    (show, tab_name) = (each("All queues", "EB-2", "EB-3"), each("Board", "Waits"))
    tab.type("Show", show)
    tab.click(tab_name)
    tab.click(css(":is(.lane, td) button", text: "Ahn"))
    tab.click("Record filing")

    var wanted: List<Text> = if tab_name == "Board" { [show] } else { [] }
    for pick in ["", "EB-2", "EB-3"] {
      if not pick.is_empty() {
        // A press counts even on the only queue on offer, which the form is on already.
        tab.type("Filed on", if pick == "EB-2" { "2026-11-10" } else { "2026-03-10" })
        tab.click(css("dialog [type=radio]"))
        wanted = [pick]
      }

      for (date, offered) in [
        ("2027-01-09", "EB-2 EB-3"), ("2026-11-10", "EB-2"), ("2026-03-10", "EB-3"),
        ("2026-12-10", "EB-2 EB-3"),
      ] {
        tab.type("Filed on", date)
        queue = wanted.first_where(name => offered.contains(name)) else offered[..4]
        expect tab.texts(css("fieldset label")).map(label => label[..4]).join(" ") == offered
        expect tab.texts(css("fieldset label:has(:checked)")).map(label => label[..4]) == [queue]
      }
    }
  }
}
