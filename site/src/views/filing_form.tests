import test_tabs { css, open_tab }
import ../rules/firm { Firm }
import ../rules/fixtures { place, skilled, spouses }
import ../scene { lanes, standing }

with test_tabs

test "a filing is recorded in the queue that's picked" {
  var office = scene.office()
  _ = office.add_family("Gill", [place(spouses, "2019-01-01"), place(skilled, "2014-01-01")])
  tab = scene.open_with(office)
  expect standing(tab, "Gill")[0] == "Eligible through Spouses and Skilled"
  tab.click("Record filing for Gill")
  tab.click("Skilled, cutoff Jan 1, 2015")
  tab.click("Mark as filed")
  expect lanes(tab)[3] == "Gill Faro"
  expect standing(tab, "Gill") == ["Filed Mar 1, 2027 in Skilled"]
}

test "a filing can't be undated or dated tomorrow" {
  tab = scene.open()
  tab.click("Record filing for Abara")
  tab.type("Filed on", "2027-03-02")
  expect tab.is_visible("A filing can't be dated in the future.")
    and tab.is_disabled("Mark as filed")
  tab.type("Filed on", "")
  expect tab.is_visible("Enter the date of the filing.") and tab.is_disabled("Mark as filed")
}

test "missing papers are a warning, or a bar if the firm says so" {
  var office = scene.office()
  office.set_firm(Firm { checklist: ["Passports", "Photos"] })
  tab = scene.open_with(office)
  tab.click("Record filing for Abara")
  expect tab.is_visible("Not yet gathered: Passports and Photos.")
    and tab.is_enabled("Mark as filed")

  office.set_firm(Firm { needs_all_papers: true })
  strict = scene.open_with(office)
  strict.click("Record filing for Abara")
  expect strict.is_disabled("Mark as filed")
}

test "a filing from another tab isn't recorded twice" {
  tab = scene.open()
  other = open_tab("/")
  tab.click("Record filing for Abara")
  other.click("Record filing for Abara")
  other.click("Mark as filed")
  expect tab.texts(css("dialog [role=alert]")) == ["This family has already filed."]
}
