// How long a rule stays under "Confusions that remain".
import test_tabs { BrowserTab, open_tab }
import ./clerk {
  after_dentist_error, alarm_belief, alarm_rule, confusions, hand_in, none_named, note_belief,
  note_rule, practice, score, standing, too_soon,
}
import ./reader { Policy, read_folder }

with test_tabs

// Puts a fresh pair of twins on the desk, and returns their right answers.
fn fresh_pair(tab: BrowserTab, rule: Str) -> List<Text> {
  practice(tab, rule)
  tab.press("down")
  second = read_folder(tab, Policy {})
  tab.press("up")
  [read_folder(tab, Policy {}), second]
}

// The same, for a pair on the note's rule in which just this many twins need the alarm.
fn pair_with_alarms(tab: BrowserTab, alarms: Int) -> List<Text> {
  loop {
    answers = fresh_pair(tab, note_rule)
    if answers.count(it => it.ends_with("A")) == alarms { return answers }
  }
}

fn as_if_noted_all_day(answers: [Text], call: Str = "N") -> List<Text> {
  answers.map(it => it[..6].replace("U", "E") + call)
}

fn pass_with_hint(tab: BrowserTab, rule: Str) {
  answers = fresh_pair(tab, rule)
  tab.click("Hint")
  hand_in(tab, answers)
  expect score(tab) == "2 of 2 lines right. You need 2. Passed"
}

fn fail_with_stray_trips(tab: BrowserTab) {
  hand_in(tab, fresh_pair(tab, note_rule).map(it => "T{it[1..]}"))
  expect score(tab) == "0 of 2 lines right. You need 2. Failed"
}

fn confused_over_notes() -> BrowserTab {
  tab = after_dentist_error()
  hand_in(tab, as_if_noted_all_day(fresh_pair(tab, note_rule)))
  expect standing(tab, note_rule) == "Confused"
  tab
}

test "doing worse on a rule's twins doesn't clear its confusion" {
  tab = confused_over_notes()
  hand_in(tab, as_if_noted_all_day(pair_with_alarms(tab, 0), call: "C"))
  expect score(tab) == "0 of 2 lines right. You need 2. Failed"
  expect standing(tab, note_rule) == "Confused"
  expect confusions(tab) == ["Thinks that {note_belief}."]
}

test "a confusion outlasts hinted twins and a reload, and ends with the star" {
  tab = confused_over_notes()
  pass_with_hint(tab, note_rule)
  for _ in 0..2 {
    expect standing(tab, note_rule) == "Confused"
    expect confusions(tab) == ["Thinks that {note_belief}."]
    tab.reload()
  }

  hand_in(tab, fresh_pair(tab, note_rule))
  expect standing(tab, note_rule) == "Learned"
  expect confusions(tab) == [none_named]
}

test "a suspicion outlasts hinted twins" {
  tab = after_dentist_error()
  pass_with_hint(tab, note_rule)
  expect standing(tab, note_rule) == "Suspected"
  expect confusions(tab) == ["May think that {note_belief}."]
}

test "a suspicion outlasts stray errors, until twins confirm it" {
  tab = after_dentist_error()
  fail_with_stray_trips(tab)
  expect standing(tab, note_rule) == "Suspected"
  expect confusions(tab) == ["May think that {note_belief}."]
  hand_in(tab, as_if_noted_all_day(fresh_pair(tab, note_rule)))
  expect standing(tab, note_rule) == "Confused"
}

test "overlooking a twin adds a second confusion, and keeps the first" {
  tab = confused_over_notes()
  hand_in(tab, pair_with_alarms(tab, 1).map(it => it.replace("A", "N")))
  expect (standing(tab, note_rule), standing(tab, alarm_rule)) == ("Confused", "Suspected")
  expect confusions(tab) == ["Thinks that {note_belief}.", "May think that {alarm_belief}."]
}

test "hinted twins or stray errors make an untested rule Not yet, which isn't listed" {
  uses_hint = each(true, false)
  tab = open_tab("/")
  if uses_hint { pass_with_hint(tab, note_rule) } else { fail_with_stray_trips(tab) }
  expect standing(tab, note_rule) == "Not yet"
  expect confusions(tab) == [none_named]
}

test "a learned rule keeps its star after hinted twins, and is Not yet after stray errors" {
  tab = open_tab("/")
  hand_in(tab, fresh_pair(tab, note_rule))
  pass_with_hint(tab, note_rule)
  expect standing(tab, note_rule) == "Learned"
  fail_with_stray_trips(tab)
  expect standing(tab, note_rule) == "Not yet"
  expect confusions(tab) == [none_named]
}

test "a confusion over missing children outlasts hinted twins too" {
  tab = open_tab("/")
  hand_in(tab, fresh_pair(tab, alarm_rule).map(it => it.replace("A", "N")))
  expect standing(tab, alarm_rule) == "Confused"
  pass_with_hint(tab, alarm_rule)
  expect standing(tab, alarm_rule) == "Confused"
  expect confusions(tab) == ["Thinks that {alarm_belief}."]
}

test "starting over wipes a confusion" {
  tab = confused_over_notes()
  for control in ["Report card", "Start over", "Wipe it"] { tab.click(control) }

  expect standing(tab, note_rule) == "Untested"
  expect confusions(tab) == [too_soon]
}
