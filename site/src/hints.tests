// What a hint says, what it costs, and when it's held back.
import test_tabs { css, open_tab }
import ./clerk {
  after_dentist_error, botch_round, first_answers_but, hand_in, practice, twins_in_two_tabs,
  work_round,
}

with test_tabs

test "a hint explains only the box that it was asked for" {
  tab = open_tab("/")
  tab.press("h")
  expect tab.texts(css(".hint")) == ["Not in class. The note about the doctor covers this time."]
  tab.click("Idris, family: blank")
  expect tab.count(css(".hint")) == 0
  tab.click("Hint")
  expect tab.texts(css(".hint")) == ["Nothing explains period 2, and no adult has seen them since."]
}

test "a hint explains a call, and isn't a mark that Practice has to ask about" {
  tab = open_tab("/")
  for (box, words) in [
    ("Milo, family: blank", "Every period is attended or properly excused."),
    ("Otto, family: blank", "This school doesn't call about lateness."),
  ] {
    tab.click(box)
    tab.click("Hint")
    expect tab.texts(css(".hint")) == [words]
  }

  practice(tab, "A late slip beats the roll")
  expect tab.count(css("dialog")) == 0 and tab.count(css(".pupil")) == 2
  tab.click("Hint")
  expect tab.texts(css(".instruction"))
    == ["You've asked for a hint, so this pair is only practice."]
}

test "the desk says that a register with a hint is only practice" {
  (takes_hint, is_right) = (each(true, false), each(true, false))
  tab = open_tab("/")
  if takes_hint { tab.click("Hint") }
  expect tab.has_text(css(".instruction"), "only practice") == takes_hint
  if is_right { work_round(tab) } else { botch_round(tab) }
  expect tab.has_text(css(".remarks"), "only practice") == (takes_hint and is_right)
}

test "a hint keeps twins from counting, and a reload doesn't wash it off" {
  uses_hint = each(false, true)
  tab = after_dentist_error()
  tab.click("Next: twin cases")
  if uses_hint { tab.click("Hint") } else { tab.click("Open the handbook") }
  tab.reload()
  work_round(tab)
  expect tab.has_text(css(".finding"), "but with a hint") == uses_hint
  expect tab.has_text(css(".finding"), "marking this rule as learned") != uses_hint
}

test "another try gives hints, and keeps those that were asked for" {
  tab = open_tab("/")
  tab.press("h")
  hand_in(tab, first_answers_but(1, "TEUUUU A"))
  tab.click("Try it again")
  expect tab.count(css(".hint")) == 0
  tab.press("h")
  expect tab.texts(css(".hint")) == ["Not in class. The note about the dentist covers this time."]
  tab.click("Milo Gill")
  expect tab.texts(css(".hint")) == ["Not in class. The note about the doctor covers this time."]
}

test "on another try, the corrections take the hint's place as the reason that it's only practice" {
  tab = open_tab("/")
  tab.click("Hint")
  hand_in(tab, first_answers_but(1, "TEUUUU A"))
  expect tab.has_text(css(".remarks"), "You had a hint, so this register is only practice.")
  tab.click("Try it again")
  expect tab.texts(css(".instruction")) == [
    "You've seen the corrections, so this try is only practice. Errors still count against you.",
  ]
  hand_in(tab, ["EEUUUU A"])
  expect tab.has_text(css(".remarks"), "You'd seen the corrections, so this try is only practice.")
  expect not tab.has_text(css(".remarks"), "hint")
}

test "a hint that's taken in another tab counts, even if its box is then erased" {
  (tab, other) = twins_in_two_tabs()
  for key in ["h", "p", "backspace"] { other.press(key) }

  work_round(tab)
  expect tab.has_text(css(".finding"), "Both right, but with a hint")
  expect other.texts(css(".stars small")) == ["0 of 17 rules learned"]
}

test "a hint counts even if the browser had no room to save it" {
  (tab, _) = twins_in_two_tabs()
  tab.set_storage_full(true)
  tab.press("h")
  expect (tab.count(css(".hint")), tab.count(css(".held-back"))) == (0, 1)
  tab.set_storage_full(false)
  if each(false, true) {
    tab.press("h")
    expect (tab.count(css(".hint")), tab.count(css(".held-back"))) == (1, 0)
  }

  work_round(tab)
  expect tab.has_text(css(".finding"), "Both right, but with a hint")
}

test "a browser that stores nothing still gives hints and takes marks, on any round" {
  tab = open_tab("/")
  tab.set_storage_full(true)
  if each(false, true) { practice(tab, "A late slip beats the roll") }
  tab.press("h")
  expect tab.count(css(".hint")) == 1
  work_round(tab)
  expect tab.is_visible("Passed")
}

test "a hint on twins isn't shown while a reload would forget it" {
  (tab, _) = twins_in_two_tabs()
  tab.set_storage_full(true)
  tab.press("h")
  has_seen_hint = tab.count(css(".hint")) > 0
  tab.reload()
  tab.set_storage_full(false)
  work_round(tab)
  expect tab.texts(css(".stars small"))
    == ["{if has_seen_hint { 0 } else { 1 }} of 17 rules learned"]
}

test "a hint on a register isn't shown while a reload would forget it" {
  tab = open_tab("/")
  for key in ["p", "backspace"] { tab.press(key) }

  tab.set_storage_full(true)
  tab.press("h")
  expect (tab.count(css(".hint")), tab.count(css(".held-back"))) == (0, 1)
  tab.set_storage_full(false)
  tab.press("h")
  expect (tab.count(css(".hint")), tab.count(css(".held-back"))) == (1, 0)
}
