// One course in two tabs.
import test_tabs { open_tab }
import ./clerk { written }

with test_tabs

test "Clear it asks again, and says why, if another tab has marked the round since" {
  tab = open_tab("/")
  tab.press("e")
  other = open_tab("/report")
  other.click("Practice: A late slip beats the roll")
  expect other.is_visible("Clear the round on your desk?")
  expect other.is_visible("The marks that you've made on it will be lost.")
  tab.press("e")
  other.click("Clear it")
  expect other.is_visible("Clear the round on your desk?")
  expect other.is_visible("Another tab has changed it since you were asked.")
  other.click("Cancel")
  other.click("Desk")
  expect written(tab, 1) == "E E" and written(other, 1) == "E E"
}
