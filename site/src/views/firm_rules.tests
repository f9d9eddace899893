import clock { FakeClock }
import test_tabs { BrowserTab, css }
import ../rules/fixtures { before, month, place, spouses, table_of }
import ../scene { january_9_ms, january_office, lanes }
import ../steps { move_up }

with test_tabs

fn set_rule(tab: BrowserTab, name: Str, text: Str) {
  tab.click("Rules")
  tab.type(css("[name={name}]"), text)
  tab.click("Board")
}

test "the lead time and the margin change the lists, and never the columns" {
  tab = scene.open()
  set_rule(tab, "lead", "12")
  expect tab.texts(css("#to-start b")) == ["Abara", "Baek", "Cruz", "Diaz"]
  set_rule(tab, "margin", "9")
  expect tab.texts(css("#at-risk b")).is_empty()
  set_rule(tab, "margin", "365")
  expect tab.texts(css("#at-risk b")) == ["Abara", "Baek"]
  expect lanes(tab) == ["Cruz Diaz", "Ekwe", "Abara Baek", "Faro"]
}

test "planning by the typical estimate starts paperwork later" {
  // Gill is 120 days short, which takes 4 months at the faster pace and 6 at the typical one.
  var office = scene.office()
  office.enter_table(month("2027-03"), table_of([(spouses, before("2020-03-31"))]))
  _ = office.add_family("Gill", [place(spouses, "2020-07-28")])
  tab = scene.open_with(office)
  expect tab.texts(css("#to-start b")).has("Gill")
  set_rule(tab, "planning", "The typical estimate")
  expect not tab.texts(css("#to-start b")).has("Gill")
}

test "a number that's out of range isn't saved" {
  tab = scene.open()
  set_rule(tab, "lead", "0")
  set_rule(tab, "history", "lots")
  expect tab.is_disabled("Undo")
  set_rule(tab, "history", "6")
  tab.click("Rules")
  expect tab.value(css("[name=lead]")) == "4"
  expect tab.value(css("[name=history]")) == "6"
}

test "cards count the papers that are on the checklist now" {
  tab = scene.open()
  tab.click("Rules")
  tab.type("New paper", "passports")
  expect tab.is_disabled("Add paper")
  tab.type("New paper", "Photos")
  tab.click("Add paper")
  tab.click("Remove Passports")
  tab.click("Remove Medical exam")
  tab.click("Hold each filing until every paper is in")
  tab.click("Board")
  expect tab.texts(css(".papers")) == ["0 of 4 papers"]
  tab.click("Record filing for Abara")
  expect tab.is_disabled("Mark as filed")
}

test "a paper can't be invisible, or look like one that's listed" {
  tab = scene.open()
  tab.click("Rules")
  for name in ["\u{200e}", "Medical\u{a0}exam", "Medical  exam"] {
    tab.type("New paper", name)
    expect tab.is_disabled("Add paper")
  }
}

test "each number's limits can be set, and one beyond them is told what they are" {
  (name, label, low, high) = each(
    ("lead", "Lead time, in months", 1, 36),
    ("margin", "Thin margin, in days", 0, 730),
    ("history", "Months of history to estimate from", 6, 120),
  )
  field = css("[name={name}]")
  tab = scene.open()
  tab.click("Rules")
  for (limit, beyond) in [(low, low - 1), (high, high + 1)] {
    for number in [limit, beyond] {
      tab.type(field, "{number}")
      tab.press("tab")
      expect tab.value(field) == "{limit}"
    }

    expect tab.screen().contains("{label} ({low} to {high}): This isn't valid.")
  }
}

test "the checklist's order is saved, and is the order in which a filing form asks" {
  set_time_limit(120s)
  with Clock = FakeClock { ms: january_9_ms } {
    tab = scene.open_with(january_office())
    tab.click("Rules")
    move_up(tab, "Medical exam", 2)
    tab.reload()
    tab.click("Record filing for Ahn")
    expect tab.texts(css("dialog .alert")) == [
      "Not yet gathered: Medical exam, Passports, Birth and marriage records, Proof of support, and Signed forms and fees.",
    ]
  }
}
