// The sign-out book, as the page shows it.
import test_tabs { css, open_tab }

with test_tabs

test "the handbook and the stamps' captions cover the book" {
  tab = open_tab("/")
  expect tab.texts(css(".stamps small"))[3..] == [
    "good note or sign-out",
    "no good excuse",
    "nothing to raise",
    "any U, or back from a non-contact",
    "missing, or out with a non-contact",
  ]

  tab.click("Open the handbook")
  expect tab.texts(css(".handbook li b"))[..4]
    == ["Trips.", "The sign-out book.", "Late slips.", "Rolls."]
  expect tab.has_text(css("dialog"), "The line has a U, or someone who isn't on the card signed")
}
