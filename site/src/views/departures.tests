import test_tabs { css }
import ../rules/fixtures { before, month, skilled, spouses, table_of }
import ../scene { lanes, standing }

with test_tabs

test "the panel has this month's cutoffs, and how each one moved" {
  tab = scene.open()
  expect tab.texts(css("h1")) == ["2 families may file in March"]
  expect tab.is_visible("April's cutoffs aren't entered yet. A retreat has pulled back 1 family.")
  expect tab.texts(css(".flaps")).map(text => text.replace(" ", "")) == ["30APR20", "01JAN15"]
  expect tab.texts(css(".tile .movement")) == ["Forward 30 days", "Back 151 days"]
  expect tab.texts(css(".tile .next")) == ["April: not entered", "April: not entered"]
}

test "next month's table warns now, and pulls cards back only in its own month" {
  var office = scene.office()
  office.enter_table(
    month("2027-04"),
    table_of([(spouses, before("2020-07-01")), (skilled, :unavailable)]),
  )
  tab = scene.open_with(office)
  expect lanes(tab) == ["Cruz Diaz", "Ekwe", "Baek Abara", "Faro"]
  expect standing(tab, "Baek") == ["Eligible through Skilled", "Closes after Mar 31"]
  expect standing(tab, "Cruz") == ["Opens in April"]
  expect tab.has_text(css("hgroup"), "April's cutoffs shut out 1 of them.")
  expect tab.texts(css(".tile .next")) == ["April: 01JUL20", "April: U"]

  tab.click("Next month")
  expect tab.texts(css("h1")) == ["2 families eligible under April's table"]
  expect lanes(tab) == ["Baek Diaz", "Ekwe", "Cruz Abara", "Faro"]
  expect standing(tab, "Cruz")[0] == "Eligible in Apr 2027 through Spouses"
  expect tab.count(css(".family > button, .agenda")) == 0 and tab.is_disabled("Next month")

  tab.click("Back to this month")
  expect tab.texts(css("output")) == ["March 2027"]
  expect tab.count(css(".family > button, .agenda")) == 3
}

test "a month with no table makes nobody eligible, and says so" {
  tab = scene.open()
  tab.click("Next month")
  expect tab.texts(css("h1")) == ["No cutoffs are entered for April"]
  expect lanes(tab)[2..] == ["", "Faro"]
  expect standing(tab, "Abara") == ["No cutoff to go by, but cleared the last one"]
}

test "the months go back as far as the first table" {
  tab = scene.open()
  tab.click("Previous month")
  expect lanes(tab)[2] == "Ekwe Baek"
  for _ in 0..3 { tab.click("Previous month") }
  expect tab.texts(css("output")) == ["November 2026"] and tab.is_disabled("Previous month")
}
