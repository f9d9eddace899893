import test_tabs { css }
import ../rules/fixtures { place }
import ../scene { standing }

with test_tabs

test "a renamed queue keeps its cutoffs, and can't take another's name or none" {
  tab = scene.open()
  tab.click("Rules")
  for name in ["SKILLED", " "] {
    tab.type("Name of Spouses", name)
    tab.press("enter")
    expect tab.value("Name of Spouses") == "Spouses"
  }

  expect tab.has_text(css(".toasts"), "Each queue needs a name of its own.")
  tab.type("Name of Spouses", "F2A")
  tab.click("Board")
  expect standing(tab, "Abara")[0] == "Eligible through F2A"
}

test "only a queue that nobody stands in can be removed" {
  tab = scene.open()
  tab.click("Rules")
  tab.type("New queue", "Siblings")
  tab.click("Add queue")
  expect tab.texts(css("#queues small")) == ["4 families", "3 families", "0 families"]
  tab.click("Remove Skilled")
  expect tab.is_visible("A queue can't be removed while a family stands in it.")
  tab.click("Remove Siblings")
  tab.click("Remove queue")
  expect tab.count(css("#queues small")) == 2
}

test "a yes about one queue doesn't fall on another, after a backup has been restored elsewhere" {
  var office = scene.office()
  _ = office.add_queue("Siblings")
  tab = scene.open_with(office)
  tab.click("Rules")
  tab.click("Remove Siblings")
  tab.store(:unsent, "office", scene.saved_text(office).replace("Siblings", "Parents"))
  tab.click("Remove queue")
  expect tab.is_visible("Remove Parents")
}

test "a queue can't be added twice under names that look the same" {
  tab = scene.open()
  tab.click("Rules")
  for name in ["F2A Mexico", "F2A\u{a0}Mexico"] {
    tab.type("New queue", name)
    tab.click("Add queue")
  }

  expect tab.count(css("#queues small")) == 3
}

test "a queue isn't removed unasked, though another tab has only just emptied it" {
  var office = scene.office()
  siblings = office.add_queue("Siblings")
  gill = office.add_family("Gill", [place(siblings, "2020-01-01")])
  tab = scene.open_with(office)
  tab.click("Rules")
  office.remove_family(gill)
  tab.store(:unsent, "office", scene.saved_text(office), is_heard: false)
  tab.click("Remove Siblings")
  expect tab.stored(:unsent, "office") == scene.saved_text(office)
}
