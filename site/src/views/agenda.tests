import clock { FakeClock }
import test_tabs { css, wait }
import ../rules/fixtures { month, place, skilled, spouses, table_of }
import ../scene { half_entered_office, january_9_ms, january_office, standing }

with test_tabs

test "the lists say who is at risk and whose paperwork is due" {
  set_time_limit(120s)
  var office = scene.office()
  office.enter_table(month("2027-04"), table_of([(skilled, :unavailable)]))
  tab = scene.open_with(office)
  expect tab.texts(css("#at-risk b")) == ["Baek", "Abara"]
  expect tab.texts(css("#at-risk small"))
    == ["Skilled will be closed to them in April.", "A retreat of 10 days would close Spouses."]
  expect tab.texts(css("#at-risk .badge")) == ["31 days left"]
  expect tab.texts(css("#to-start b")) == ["Baek", "Abara", "Cruz"]
  expect tab.texts(css("#to-start small"))
    == ["Skilled · Already open", "Spouses · Already open", "Spouses · Estimate: about 2 months"]

  wait(30 * 24h)
  expect tab.texts(css("#at-risk .badge")) == ["Last day"]
}

test "the list owns up to the families that it can't judge" {
  var office = scene.office()
  office.enter_table(month("2026-11"), table_of([]))
  tab = scene.open_with(office)
  expect tab.texts(css("#to-start b")) == ["Abara", "Baek"]
  expect tab.has_text(css("#unjudged"), "This leaves out 2 families")
}

test "a long name wraps in its toast" {
  name = "Wolfeschlegelstein".repeat(6)
  var office = scene.office()
  _ = office.add_family(name, [place(spouses, "2020-01-01")])
  tab = scene.open_with(office)
  tab.resize(each(360, 1300), 740)
  tab.click("Start paperwork for {name}")
  expect tab.has_text(css(".toasts"), name)
  expect not tab.overflows_horizontally(css(".toasts [data-kind]"))
  expect tab.bounding_box(css(".toasts [data-kind]")).x >= 0.0
}

test "an empty list's title has no count" {
  with Clock = FakeClock { ms: january_9_ms } {
    tab = scene.open_with(january_office())
    for name in ["Dar", "Ahn"] { tab.click("Start paperwork for {name}") }
    expect tab.texts(css("#to-start h2")) == ["Start paperwork now (1)"]
    tab.click("Start paperwork for Cruz")
    expect tab.texts(css("#to-start h2")) == ["Start paperwork now"]
  }
}

test "a row about a retreat or a switch says which queue is known to close" {
  set_time_limit(120s)
  with Clock = FakeClock { ms: january_9_ms } {
    tab = scene.open_with(half_entered_office())
    at_risk = css("#at-risk :is(b, small)")
    tab.click("Edit January")
    tab.type("EB-3: Final action", "18JUN21")
    tab.click("Save cutoffs")
    expect tab.texts(at_risk)
      == ["Ahn", "A retreat of 17 days would close EB-3. EB-2 will be closed to them in February."]
    expect standing(tab, "Ahn") == ["Eligible through EB-2 and EB-3", "Only 17 days clear"]

    tab.click("Edit January")
    tab.type("EB-3: Final action", "01MAY21")
    tab.type("EB-3: Dates for filing", "01JAN23")
    tab.type("EB-3: Governs filing", "Dates for filing")
    tab.click("Save cutoffs")
    expect tab.texts(at_risk) == [
      "Dar",
      "A retreat of 17 days would close EB-3.",
      "Ahn",
      "A switch to final action would close EB-3. EB-2 will be closed to them in February.",
    ]
  }
}
