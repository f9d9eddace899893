import clock { FakeClock }
import test_tabs { css, in_row, open_tab, wait }
import ../scene { january_9_ms, january_office, lanes, standing }
import ../steps { drag, move_up }

with test_tabs

test "each card is in its column, and says why" {
  tab = scene.open()
  expect lanes(tab) == ["Cruz Diaz", "Ekwe", "Abara Baek", "Faro"]
  expect tab.texts(css(".lane .count")) == ["2", "1", "2", "1"]
  expect standing(tab, "Abara") == ["Eligible through Spouses", "Only 10 days clear"]
  expect standing(tab, "Baek") == ["Eligible through Skilled", "Not yet confirmed for April"]
  expect standing(tab, "Cruz") == ["Estimate: about 2 months"]
  expect standing(tab, "Ekwe")
    == ["No estimate: the queue isn't gaining", "Pulled back: Skilled retreated"]
  expect standing(tab, "Faro") == ["Filed Feb 10, 2027 in Skilled", "Final action: 60 days short"]
  expect tab.texts(in_row("Baek", css(".distance"))) == ["360 days short", "365 days clear"]
  expect tab.texts(css(".papers")) == ["1 of 5 papers"]
}

test "a board that's left open doesn't carry March's cutoffs into April" {
  set_time_limit(120s)
  tab = scene.open()
  wait(31 * 24h)
  expect lanes(tab) == ["Abara Baek Cruz Diaz", "Ekwe", "", "Faro"]
}

test "the first visit has a sample with a card in every column" {
  expect lanes(open_tab("/")).all(names => not names.is_empty())
}

test "a card can be dragged between Waiting and Preparing" {
  tab = scene.open()
  drag(tab, "Diaz", "preparing")
  drag(tab, "Ekwe", "waiting")
  expect lanes(tab) == ["Ekwe Cruz", "Diaz", "Abara Baek", "Faro"]
}

test "no drag makes a card eligible, hides one that is, or takes back a filing" {
  tab = scene.open()
  drag(tab, "Cruz", "eligible")
  expect tab.is_visible("No cutoff entered for March 2027 lets Cruz through.")
  drag(tab, "Abara", "preparing")
  expect tab.is_visible("Abara stays eligible through Spouses.")
  drag(tab, "Faro", "waiting")
  expect tab.has_text(css(".toasts"), "A filing stays on record.")
  expect lanes(tab) == ["Cruz Diaz", "Ekwe", "Abara Baek", "Faro"]
}

test "a drop in Filed asks first, and changes nothing if it's canceled" {
  tab = scene.open()
  drag(tab, "Abara", "filed")
  tab.click("Cancel")
  expect lanes(tab)[2..] == ["Abara Baek", "Faro"]
}

test "a late filing can be recorded, by the table of the month that it was made in" {
  tab = scene.open()
  drag(tab, "Ekwe", "filed")
  expect tab.is_visible("No cutoff entered for March 2027 lets this family through.")
  expect tab.is_disabled("Mark as filed")
  tab.type("Filed on", "2027-02-28")
  tab.click("Mark as filed")
  expect standing(tab, "Ekwe") == ["Filed Feb 28, 2027 in Skilled", "Final action: 60 days short"]
}

test "a move within a column changes nothing, and says why" {
  set_time_limit(120s)
  with Clock = FakeClock { ms: january_9_ms } {
    tab = scene.open_with(january_office())
    move_up(tab, "Bose", 1)
    expect tab.is_visible("Cards keep their own order, with the most urgent first.")
    expect lanes(tab)[0] == "Cruz Bose" and tab.is_disabled("Undo")
  }
}
