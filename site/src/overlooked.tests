// What the desk and the report card say to a clerk who overlooks a missing child.
import test_tabs { BrowserTab, css, open_tab }
import ./clerk {
  alarm_belief, alarm_rule, confusions, finish_course, first_answers_but, hand_in, none_at_all,
  none_but_pass, note_belief, note_rule, on_card, practice, score, standing, work_round,
  work_round_but,
}

with test_tabs

fn hunch(names: Str, belief: Str) -> Text {
  "From how you marked {names}, I suspect you think that {belief}."
}

// Gets the next pair of twins right, and returns the rule that they tested.
fn work_next_twins(tab: BrowserTab) -> Text {
  tab.click("Next: twin cases")
  work_round(tab)
  tab.texts(css(".lesson u"))[0].replace(".", "")
}

// Hands in a round that's right, but for No call on its first missing child. Returns false if
// nobody was missing.
fn overlook_one(tab: BrowserTab) -> Bool {
  var missing = 0
  work_round_but(tab, answer => {
    if answer.ends_with("A") { missing += 1 }
    if missing == 1 { answer.replace("A", "N") } else { answer }
  })
}

fn after_whole_course() -> BrowserTab {
  tab = open_tab("/")
  finish_course(tab)
  tab
}

test "the red pen names every child who was overlooked" {
  tab = open_tab("/")
  hand_in(tab, ["EEEEEP N", "EEUUUU C", "PUUUUU C", "LPPPPP N", "PPPUUP C"])
  expect tab.texts(css(".overlooked")) == [
    "No adult can account for Nia Ito or Idris Lam, and you didn't raise the alarm. That alone fails the round.",
  ]
}

test "no call for two missing children is a pattern" {
  tab = open_tab("/")
  hand_in(tab, ["EEEEEP N", "EEUUUU N", "PUUUUU N", "LPPPPP N", "PPPUUP C"])
  expect score(tab) == "3 of 5 lines right. You need 4. Failed"
  expect standing(tab, alarm_rule) == "Suspected"
  expect tab.texts(css(".hunch")) == [hunch("Nia and Idris", alarm_belief)]
  expect tab.texts(css(".plan")) == ["It may have been a one-off. Twin cases will tell me."]
  expect confusions(tab) == ["May think that {alarm_belief}."]
  expect work_next_twins(tab) == alarm_rule
}

test "an ordinary call for one missing child and none for another make one hunch" {
  tab = open_tab("/")
  hand_in(tab, ["EEEEEP N", "EEUUUU N", "PUUUUU C", "LPPPPP N", "PPPUUP C"])
  expect tab.texts(css(".hunch")) == [hunch("Nia and Idris", alarm_belief)]
}

test "a missing child who's marked present all day casts suspicion too" {
  tab = open_tab("/")
  hand_in(tab, first_answers_but(2, "PPPPPP N"))
  expect score(tab) == "4 of 5 lines right. You need 4. Failed"
  expect standing(tab, alarm_rule) == "Suspected"
  expect work_next_twins(tab) == alarm_rule
}

test "another rule that explains the missed alarm takes the blame" {
  tab = open_tab("/")
  hand_in(tab, first_answers_but(1, "EEEEEE N"))
  expect score(tab) == "4 of 5 lines right. You need 4. Failed"
  expect standing(tab, note_rule) == "Suspected"
  expect standing(tab, alarm_rule) == "Untested"
}

test "each missed alarm is blamed by itself, and the missing child's twins come first" {
  tab = open_tab("/")
  hand_in(tab, ["EEEEEP N", "EEEEEE N", "EEEEEE N", "LPPPPP N", "PPPUUP C"])
  expect tab.texts(css(".hunch")) == [hunch("Nia", note_belief), hunch("Idris", alarm_belief)]
  expect work_next_twins(tab) == alarm_rule
  expect work_next_twins(tab) == note_rule
}

test "the missing child's twins come first among four suspicions, and there are still three pairs" {
  tab = open_tab("/")
  hand_in(tab, ["EEEEEP N", "EEEEEE N", each("PUUUUU N", "PUUUUU C"), "UPPPPP C", "PPPUUP N"])
  expect tab.count(css(".hunch")) == 4
  for rule in [alarm_rule, note_rule, "A late slip beats the roll"] {
    expect work_next_twins(tab) == rule
  }

  expect tab.texts(css(".next")) == ["Next register"]
}

test "a stray error on a child who isn't missing casts no suspicion" {
  tab = open_tab("/")
  hand_in(tab, first_answers_but(3, "LTPPPP N"))
  expect score(tab) == "4 of 5 lines right. You need 4. Passed"
  expect tab.count(css(".hunch")) == 0
  expect on_card(tab, "[data-standing]") == List<Text>.filled(4, "Untested")
}

test "no call for the missing twin confirms the confusion" {
  tab = open_tab("/")
  practice(tab, alarm_rule)
  expect overlook_one(tab)
  expect score(tab) == "1 of 2 lines right. You need 2. Failed"
  expect standing(tab, alarm_rule) == "Confused"
  expect tab.texts(css(".hunch, .finding"))
    == ["So you do think that {alarm_belief}. It will come round again."]
}

test "a clerk who was ready overlooks a child, and then owes both the star and a pass" {
  set_time_limit(5m)
  tab = after_whole_course()
  while not overlook_one(tab) { tab.click("Next register") }

  for _ in 0..2 {
    expect tab.texts(css(".stars small")) == ["16 of 17 rules learned"]
    expect not tab.has_text(css(".remarks"), "The register is yours")
    expect confusions(tab) == ["May think that {alarm_belief}."]
    tab.reload()
  }

  expect work_next_twins(tab) == alarm_rule
  expect tab.texts(css(".stars small")) == ["17 of 17 rules learned"]
  expect not tab.has_text(css(".remarks"), "The register is yours")
  expect confusions(tab) == [none_but_pass]

  tab.click("Next register")
  work_round(tab)
  expect tab.has_text(css(".remarks"), "The register is yours")
  expect confusions(tab) == [none_at_all]
}

test "a child who's overlooked on another rule's twins costs the star" {
  set_time_limit(5m)
  tab = after_whole_course()
  expect standing(tab, alarm_rule) == "Learned"
  loop {
    practice(tab, "Listed isn't counted")
    if overlook_one(tab) { break }
  }

  expect score(tab) == "1 of 2 lines right. You need 2. Failed"
  expect standing(tab, alarm_rule) == "Suspected"
}

// Raises every alarm, but takes a slip for an absence, and doesn't call about a child who's back.
fn with_two_other_mistakes(answer: Str) -> Text {
  if answer.contains("L") {
    answer.replace("L", "U").replace("N", "C")
  } else {
    answer.replace("C", "N")
  }
}

test "while that rule is in doubt, its twins come first after a register that raised every alarm" {
  tab = open_tab("/")
  practice(tab, alarm_rule)
  hand_in(tab, ["TTTTTT N", "TTTTTT N"])
  expect standing(tab, alarm_rule) == "Suspected"
  tab.click("Next register")
  expect work_round_but(tab, with_two_other_mistakes)
  if each(false, true) {
    wrong_lines = 5 - tab.count(css("tr.right"))
    tab.click("Try it again")
    expect work_round_but(tab, with_two_other_mistakes, lines: wrong_lines)
  }

  expect tab.texts(css(".overlooked, .hunch u"))
    == ["a child who turns up again needs no call", "the teacher's roll outranks a late slip"]
  for rule in [alarm_rule, "Coming back doesn't cancel the call", "A late slip beats the roll"] {
    expect work_next_twins(tab) == rule
  }

  tab.click("Next register")
  expect tab.count(css(".pupil")) == 5
}
