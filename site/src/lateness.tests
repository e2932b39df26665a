// The call about lateness, at a school that makes it.
import test_tabs { BrowserTab, css, open_tab }
import ./clerk {
  confusions, finish_course, none_at_all, on_card, practice, score, standing, work_round,
  work_round_but,
}
import ./reader { Policy }

with test_tabs

const late_rule = "A late mark means a call"
const late_belief = "a child who's only late needs no call"

const calling = Policy { calls_about_lates: true }

fn flip_setting(tab: BrowserTab) {
  for control in ["School rules", "Call home about lateness", "Save rules"] { tab.click(control) }
}

// Hands in a round that's right, but for No call on each line that has an L and no U. Returns false
// if there was no such line.
fn spare_latecomers(tab: BrowserTab) -> Bool { work_round_but(tab, without_late_call, calling) }

fn without_late_call(answer: Str) -> Text {
  if answer.contains("L") and not answer.contains("U") { answer.replace("C", "N") } else { answer }
}

test "switching the call on takes ready away, until its twins are learned" {
  set_time_limit(5m)
  tab = open_tab("/")
  finish_course(tab)
  flip_setting(tab)
  expect confusions(tab) != [none_at_all]
  expect (standing(tab, late_rule), on_card(tab, ".stats dd")[0]) == ("Untested", "17 of 18")

  practice(tab, late_rule)
  work_round(tab, calling)
  expect tab.has_text(css(".lesson"), "{late_rule}.") and tab.is_visible(css(".farewell"))
  expect on_card(tab, ".stats dd")[0] == "18 of 18" and confusions(tab) == [none_at_all]

  flip_setting(tab)
  expect standing(tab, late_rule) == "Not at this school"
  expect on_card(tab, ".stats dd")[0] == "17 of 17" and confusions(tab) == [none_at_all]
  flip_setting(tab)
  expect standing(tab, late_rule) == "Untested" and confusions(tab) != [none_at_all]
}

test "a clerk who never calls about a late child is suspected of just that, and twins confirm it" {
  set_time_limit(5m)
  tab = open_tab("/")
  flip_setting(tab)
  finish_course(tab, calling)
  while not spare_latecomers(tab) { tab.click("Next register") }

  expect confusions(tab) == ["May think that {late_belief}."]
  tab.click("Next: twin cases")
  expect spare_latecomers(tab)
  expect score(tab) == "1 of 2 lines right. You need 2. Failed"
  expect standing(tab, late_rule) == "Confused"
  expect confusions(tab) == ["Thinks that {late_belief}."]
  expect on_card(tab, ".stats dd")[0] == "17 of 18"
}
