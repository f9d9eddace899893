import test_tabs { css, open_tab }
import ../scene { lanes }
import ../steps { backup_of, upload }

with test_tabs

test "a backup restores the board in another browser, and that can be undone" {
  text = backup_of(scene.open())
  other = open_tab("/", browser: "other")
  upload(other, text)
  expect lanes(other) == ["Cruz Diaz", "Ekwe", "Abara Baek", "Faro"]
  other.click("Undo")
  expect other.count(css(".sample")) == 1
}
