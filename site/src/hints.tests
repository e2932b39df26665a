// What a hint says, and what it costs.
import test_tabs { css, open_tab }
import ./clerk { first_answers_but, hand_in, practice }

with test_tabs

test "a hint explains a call, and isn't a mark that Practice has to ask about" {
  tab = open_tab("/")
  for (box, words) in [
    ("Milo, family: blank", "Every period is attended or properly excused."),
    ("Otto, family: blank", "This school doesn't call about lateness."),
  ] {
    tab.click(box)
    tab.click("Hint")
    expect tab.texts(css(".hint")) == [words]
  }

  practice(tab, "A late slip beats the roll")
  expect tab.count(css("dialog")) == 0 and tab.count(css(".pupil")) == 2
  tab.click("Hint")
  expect tab.texts(css(".instruction"))
    == ["You've asked for a hint, so this pair is only practice."]
}

test "on another try, the corrections take the hint's place as the reason that it's only practice" {
  tab = open_tab("/")
  tab.click("Hint")
  hand_in(tab, first_answers_but(1, "TEUUUU A"))
  expect tab.has_text(css(".remarks"), "You had a hint, so this register is only practice.")
  tab.click("Try it again")
  expect tab.texts(css(".instruction")) == [
    "You've seen the corrections, so this try is only practice. Errors still count against you.",
  ]
  hand_in(tab, ["EEUUUU A"])
  expect tab.has_text(css(".remarks"), "You'd seen the corrections, so this try is only practice.")
  expect not tab.has_text(css(".remarks"), "hint")
}
