import test_tabs { css, in_row, open_tab, wait }
import ../scene { lanes, standing }

with test_tabs

test "each card is in its column, and says why" {
  tab = scene.open()
  expect lanes(tab) == ["Cruz Diaz", "Ekwe", "Abara Baek", "Faro"]
  expect tab.texts(css(".lane .count")) == ["2", "1", "2", "1"]
  expect standing(tab, "Abara") == ["Eligible through Spouses", "Only 10 days clear"]
  expect standing(tab, "Baek") == ["Eligible through Skilled", "Not yet confirmed for April"]
  expect standing(tab, "Cruz") == ["Estimate: about 2 months"]
  expect standing(tab, "Ekwe")
    == ["No estimate: the queue isn't gaining", "Pulled back: Skilled retreated"]
  expect standing(tab, "Faro") == ["Filed Feb 10, 2027 in Skilled"]
  expect tab.texts(in_row("Baek", css(".distance"))) == ["360 days short", "365 days clear"]
  expect tab.texts(css(".papers")) == ["1 of 5 papers"]
}

test "a board that's left open doesn't carry March's cutoffs into April" {
  tab = scene.open()
  wait(31 * 24h)
  expect lanes(tab) == ["Abara Baek Cruz Diaz", "Ekwe", "", "Faro"]
}

test "the first visit has a sample with a card in every column" {
  expect lanes(open_tab("/")).all(names => not names.is_empty())
}
