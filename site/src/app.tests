import test_tabs { css, open_tab }
import ./clerk { type_lines, written }

with test_tabs

test "choosing a pupil opens their papers" {
  tab = open_tab("/")
  expect tab.texts(css(".folder h2")) == ["Milo Gill"]
  tab.click("Otto Novak")
  expect tab.texts(css(".folder h2")) == ["Otto Novak"]
  expect tab.texts(css(".roll .seen")) == ["not here", "here", "here", "here", "here", "here"]
  expect tab.count(css(".slip")) == 1
  tab.click("Idris Lam")
  expect tab.is_visible("No slip, note or trip list for Idris.")
}

test "an unknown address leads back to the desk" {
  tab = open_tab("/staffroom")
  tab.click("Back to the desk")
  expect tab.is_visible("Where was everyone today?")
}

test "stamps fill a line, and then the next child's folder opens" {
  tab = open_tab("/")
  for stamp in ["Late", "Trip", "Excused", "Unexcused", "Present", "Ditto", "Call home"] {
    tab.click(stamp)
  }

  expect written(tab, 1) == "L T E U P P Call home"
  expect tab.texts(css(".folder h2")) == ["Nia Ito"]
  expect tab.is_visible("28 boxes to go")
}

test "keys write, move and erase, and ditto leaves written boxes alone" {
  tab = open_tab("/")
  for key in ["d", "up", "left", "right", "right", "u", "left", "left", "left", "p", "d", "l"] {
    tab.press(key)
  }

  expect written(tab, 1) == "P P U P P P"
  for key in ["a", "backspace", "backspace"] { tab.press(key) }
  expect written(tab, 1) == "P P U P P"
  expect tab.is_focused("Milo, period 6: blank")
}

test "half a register survives a reload, and shows in another tab" {
  tab = open_tab("/")
  other = open_tab("/")
  type_lines(tab, ["EEEEEP N", "EE"])
  other.click("Otto Novak")
  other.click("Late")
  tab.reload()
  tab.press("u")
  expect written(tab, 2) == "E E U" and written(tab, 4) == "L"
  expect written(other, 2) == "E E U"
}
