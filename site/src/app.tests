import test_tabs { css, open_tab }

with test_tabs

test "choosing a pupil opens their papers" {
  tab = open_tab("/")
  expect tab.texts(css(".folder h2")) == ["Milo Gill"]
  tab.click("Otto Novak")
  expect tab.texts(css(".folder h2")) == ["Otto Novak"]
  expect tab.texts(css(".roll .seen")) == ["not here", "here", "here", "here", "here", "here"]
  expect tab.count(css(".slip")) == 1
  tab.click("Idris Lam")
  expect tab.is_visible("No slip, note or trip list for Idris.")
}

test "an unknown address leads back to the desk" {
  tab = open_tab("/staffroom")
  tab.click("Back to the desk")
  expect tab.is_visible("Where was everyone today?")
}
