// The standing pass, which a clerk needs to move up or to be called ready.
import test_tabs { BrowserTab, css, open_tab }
import ./clerk {
  botch_round, confusions, finish_course, none_at_all, none_but_pass, none_named, on_card, score,
  work_round,
}

with test_tabs

// What the red pen says of the course as a whole, and then what the card does.
fn outlook(tab: BrowserTab) -> List<Text> { tab.texts(css(".farewell, .owed")) + confusions(tab) }

const ready: List<Text> = [
  "That's every rule learned. The register is yours. Carry on for as long as you like.",
  none_at_all,
]

const owing_a_pass: List<Text> = [
  "That's every rule so far, but you still have to pass a register without a hint.",
  none_but_pass,
]

const full_marks = "5 of 5 lines right. You need 4. Passed"
const no_marks = "0 of 5 lines right. You need 4. Failed"

fn work_rounds(tab: BrowserTab, count: Int) {
  for _ in 0..count {
    tab.click(css(".next"))
    work_round(tab)
  }
}

test "a clerk who fails a register isn't ready until they pass one without a hint" {
  set_time_limit(5m)
  tab = open_tab("/")
  finish_course(tab)
  botch_round(tab)
  for _ in 0..2 {
    expect score(tab) == no_marks and on_card(tab, ".stats dd")[0] == "17 of 17"
    expect outlook(tab) == owing_a_pass
    tab.reload()
  }

  for (takes_hint, is_right, passed, expected) in [
    (true, true, "11 of 12", owing_a_pass),
    (false, true, "12 of 13", ready),
    (true, true, "13 of 14", ready),
    (true, false, "13 of 15", owing_a_pass),
  ] {
    tab.click("Next register")
    if takes_hint { tab.click("Hint") }
    if is_right { work_round(tab) } else { botch_round(tab) }
    expect score(tab) == if is_right { full_marks } else { no_marks }
    expect on_card(tab, ".stats dd")[..2] == ["17 of 17", passed]
    expect outlook(tab) == expected
  }
}

test "a failed register holds a clerk at the first stage, even with all of its stars" {
  tab = open_tab("/")
  work_round(tab)
  work_rounds(tab, 2)
  tab.click("Next register")
  botch_round(tab)
  expect outlook(tab) == [none_named]
  work_rounds(tab, 2)
  expect tab.texts(css(".stars small, .next")) == ["4 of 17 rules learned", "Next register"]
  expect outlook(tab) == owing_a_pass

  work_rounds(tab, 1)
  expect tab.texts(css(".stage, .next"))
    == ["Stage 1 of 5 · Slips and notes", "Move up: Bells and trips"]
  expect outlook(tab) == [none_named]
}

test "putting a failed register right on another try doesn't give the pass" {
  tab = open_tab("/")
  botch_round(tab)
  work_rounds(tab, 2)
  tab.click("Next register")
  botch_round(tab)
  tab.click("Try it again")
  work_round(tab)
  expect score(tab) == full_marks
  work_rounds(tab, 2)
  expect tab.texts(css(".stars small, .next")) == ["4 of 17 rules learned", "Next register"]
  expect outlook(tab) == owing_a_pass
}
