import test_tabs { css }
import ../rules/fixtures { before, month, place, spouses, table_of }
import ../scene

with test_tabs

test "each family is listed with its best queue and its wait, soonest first" {
  tab = scene.open()
  tab.click("Waits")
  expect tab.texts(css("tbody tr")) == [
    "Abara Eligible Spouses Apr 20, 2020 Open now",
    "Baek Eligible Skilled Jan 1, 2014 Open now",
    "Cruz Waiting Spouses Jun 15, 2020 Estimate: about 2 months",
    "Diaz Waiting Spouses Apr 24, 2021 Estimate: about 12 months",
    "Ekwe Preparing Skilled Mar 1, 2015 No estimate: the queue isn't gaining",
    "Faro Filed Skilled Mar 1, 2015 Filed Feb 10, 2027",
  ]

  tab.type(css("input[type=search]"), "diaz")
  expect test_tabs.becomes_true(1s, () => tab.texts(css("tbody b")) == ["Diaz"])
}

test "a bar covers the months of its range" {
  // With March at day 90, the three stretches gain 360, 270 and 240 days a year.
  var office = scene.office()
  office.enter_table(month("2027-03"), table_of([(spouses, before("2020-03-31"))]))
  gill = office.add_family("Gill", [place(spouses, "2021-03-25")])
  _ = office.add_family("Hale", [place(spouses, "2023-09-15")])
  tab = scene.open_with(office)
  tab.click("Waits")

  expect tab.has_text(css("tr", showing: "Gill"), "Estimate: 12–18 months")
  bar = css("[data-family='{gill}'] .bar")
  expect tab.attribute(bar, "data-tip") == "Mar 2028 to Sep 2028"
  expect tab.attribute(bar, "style") == "left: 33.3%; width: 19.4%;"
  expect tab.attribute(css("[data-family='{gill}'] .dot"), "style") == "left: 44.4%;"
  expect tab.has_text(css("tr", showing: "Hale"), "Estimate: 3–6 years")
  expect tab.texts(css(".later")) == ["Later →"]
}

test "the timeline's years are labeled, each over the month that it names" {
  var office = scene.office()
  gill = office.add_family("Gill", [place(spouses, "2021-04-24")])
  tab = scene.open_with(office)
  tab.resize(1300, 800)
  tab.click("Waits")
  expect tab.texts(css(".years span")) == ["Mar 2027", "Mar 2028", "Mar 2029"]

  bar = css("[data-family='{gill}'] .bar")
  expect tab.attribute(bar, "data-tip") == "Mar 2028 to Mar 2028"
  label = css(".years span", text: "Mar 2028")
  expect (tab.bounding_box(bar).x - tab.bounding_box(label).x).abs() < 2.0
}
