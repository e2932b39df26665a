// What the page does when the browser can't save.
import test_tabs { BrowserTab, css, open_tab, wait }
import ./clerk {
  after_slip_on_nia, alarm_rule, confusions, first_answers, first_answers_but, hand_in, on_card,
  practice, score, standing, too_soon, type_lines, work_round, written,
}
import ./reader { Policy, read_folder }

with test_tabs

const refusal = "Your hand-in couldn't be saved, so it hasn't been marked. Make room in this browser's storage, and hand in again. If there's room already, reload the page."

// All that's on the desk, and where the cursor is.
fn desk(tab: BrowserTab) -> List<Text> {
  tab.texts(css(".stars, .instruction, .book table, .blanks, .remarks, .papers"))
    + [tab.attribute(css(".cursor"), "aria-label") else ""]
}

fn expect_refusal(tab: BrowserTab) {
  before = desk(tab)
  tab.click("Hand in")
  expect score(tab) == "" and tab.is_visible(refusal)
  expect desk(tab) == before
}

test "a stored register whose hand-in can't be saved stays open, and is marked once there's room" {
  tab = open_tab("/")
  type_lines(tab, first_answers_but(2, "PUUUUU C"))
  tab.set_storage_full(true)
  expect_refusal(tab)
  expect on_card(tab, ".stats dd") == ["0 of 17", "None yet", "None yet", "None yet"]
  expect confusions(tab) == [too_soon]

  tab.reload()
  expect tab.is_visible("0 boxes to go") and written(tab, 3) == "P U U U U U Call home"
  expect_refusal(tab)
  tab.set_storage_full(false)
  tab.click("Hand in")
  expect score(tab) == "4 of 5 lines right. You need 4. Failed" and not tab.is_visible(refusal)
  expect standing(tab, alarm_rule) == "Suspected"
  tab.reload()
  expect score(tab) == "4 of 5 lines right. You need 4. Failed"
}

test "twins that are right are refused in the same words, and keep marks that weren't saved" {
  tab = open_tab("/")
  practice(tab, alarm_rule)
  tab.set_storage_full(each(false, true))
  for _ in 0..2 { type_lines(tab, [read_folder(tab, Policy {})]) }

  tab.set_storage_full(true)
  expect_refusal(tab)
  expect tab.texts(css(".stars small")) == ["0 of 17 rules learned"]
  tab.set_storage_full(false)
  tab.click("Hand in")
  expect on_card(tab, ".stats dd")[..3] == ["1 of 17", "None yet", "2 of 2"]
}

test "another try that's stored is refused too, so a reload can't forget its errors" {
  tab = open_tab("/")
  hand_in(tab, first_answers_but(1, "TEUUUU A"))
  tab.click("Try it again")
  tab.set_storage_full(true)
  type_lines(tab, [each("EEUUUU A", "EEUUUU C")])
  expect_refusal(tab)
  expect tab.texts(css(".try")) == ["Second try"]
}

test "a try that the browser had no room to save still takes marks" {
  tab = after_slip_on_nia()
  tab.set_storage_full(true)
  tab.click("Try it again")
  hand_in(tab, ["EEUUUU A"])
  expect score(tab) == "5 of 5 lines right. You need 4. Passed"
}

test "the refusal comes into view, even in a short window" {
  set_time_limit(5m)
  (width, height) = each((1280, 640), (390, 800), (844, 390))
  tab = open_tab("/")
  tab.resize(width, height)
  type_lines(tab, first_answers)
  tab.set_storage_full(true)
  tab.click("Hand in")
  wait(1s)
  box = tab.bounding_box(css(".refused"))
  expect box.y >= 0.0 and (box.y + box.height).round() <= F64(height)
}

// A tab that has marks which it couldn't save no longer hears other tabs.
test "a refused hand-in doesn't undo what another tab has saved since" {
  (tab, other) = (open_tab("/"), open_tab("/"))
  tab.press("h")
  tab.set_storage_full(true)
  type_lines(tab, first_answers)
  tab.set_storage_full(false)
  other.press("t")
  expect_refusal(tab)
  tab.reload()
  expect written(tab, 1) == "T" and written(other, 1) == "T"
}

test "with storage full, a round that has a blank box is just sent back to be filled in" {
  tab = open_tab("/")
  tab.press("e")
  tab.set_storage_full(true)
  tab.press("e")
  tab.click("Hand in")
  expect tab.is_visible("Fill in every box before you hand it in.") and not tab.is_visible(refusal)
}

// To the page, a browser that blocks site data is one that's both empty and full.
test "a round that the browser never stored is marked, and the course goes on" {
  tab = open_tab("/")
  tab.set_storage_full(true)
  hand_in(tab, first_answers)
  expect score(tab) == "5 of 5 lines right. You need 4. Passed"
  tab.click("Next: twin cases")
  work_round(tab)
  expect tab.texts(css(".stars small")) == ["1 of 17 rules learned"]
}

test "so is a round that was dealt over the one that the browser holds" {
  tab = open_tab("/")
  tab.press("h")
  tab.set_storage_full(true)
  tab.click("School rules")
  for control in ["Add a period", "Save rules"] { tab.click(control) }

  hand_in(tab, List<Text>.filled(5, "TDA"))
  expect score(tab) == "0 of 5 lines right. You need 4. Failed"
}

const rules_lost =
  "Your rules couldn't be saved, so a reload will lose them. Here's a fresh register under them."

fn save_grace(tab: BrowserTab, grace: Int) {
  tab.click("School rules")
  tab.type("Minutes of grace after a bell", "{grace}")
  tab.click("Save rules")
  if tab.is_visible("Clear it") { tab.click("Clear it") }
}

fn grace_on_desk(tab: BrowserTab) -> Text { tab.texts(css(".desk-card b"))[0] }

test "rules that can't be saved still apply, and the page says so each time, and never Saved" {
  tab = open_tab("/")
  if each(false, true) { tab.press("h") }
  tab.set_storage_full(true)
  tab.press("e")
  tab.click("Dismiss")
  for grace in [10, 11] {
    save_grace(tab, grace)
    expect grace_on_desk(tab) == "{grace} minutes"
    expect not tab.screen().contains("Saved") and tab.is_visible(rules_lost)
    tab.click(css(".toast button[aria-label=Dismiss]"))
    expect not tab.is_visible(rules_lost)
  }

  tab.set_storage_full(false)
  save_grace(tab, 12)
  expect tab.screen().contains("Saved") and not tab.is_visible(rules_lost)
  tab.reload()
  expect grace_on_desk(tab) == "12 minutes"
}

test "that warning shows once, and stays until a later change is saved and the rules with it" {
  tab = open_tab("/")
  tab.set_storage_full(true)
  for grace in [10, 11] { save_grace(tab, grace) }

  tab.press("e")
  wait(1h)
  expect tab.count(css(".toast", showing: rules_lost)) == 1
  tab.set_storage_full(false)
  tab.press("e")
  expect not tab.is_visible(rules_lost)
  tab.reload()
  expect grace_on_desk(tab) == "11 minutes"
}

test "the page says Saved exactly when a reload keeps the rules, and otherwise that it won't" {
  (tab, other) = (open_tab("/"), open_tab("/"))
  if each(false, true) { tab.press("h") }
  tab.set_storage_full(each(false, true))
  tab.press("e")
  tab.set_storage_full(each(false, true))
  if each(false, true) { other.press("t") }

  save_grace(tab, 10)
  said = (tab.screen().contains("Saved"), tab.is_visible(rules_lost))
  tab.reload()
  is_kept = grace_on_desk(tab) == "10 minutes"
  expect said == (is_kept, not is_kept)
}
