// One course in two tabs, of which one may be frozen, and so miss what the other saves.
import test_tabs { css, open_tab }
import ./clerk {
  after_slip_on_nia, first_answers_but, hand_in, note_rule, on_card, practice, score, status,
  type_lines, written,
}
import ./saves { about_to_save, earlier_save, plant, save_of, ways_to_save }

with test_tabs

test "half a register survives a reload, and shows in another tab" {
  tab = open_tab("/")
  other = open_tab("/")
  type_lines(tab, ["EEEEEP N", "EE"])
  other.click("Otto Novak")
  other.click("Late")
  tab.reload()
  tab.press("u")
  expect written(tab, 2) == "E E U" and written(tab, 4) == "L"
  expect written(other, 2) == "E E U"
}

test "a try that one tab starts opens in another, with the cursor in the first blank box" {
  other = open_tab("/")
  tab = after_slip_on_nia()
  tab.click("Try it again")
  other.press("e")
  expect status(other) == ["Second try", "6 boxes to go"] and written(tab, 2) == "E"
}

test "a form that was left open doesn't quietly undo the rules saved in another tab" {
  (tab, other) = (open_tab("/rules"), open_tab("/rules"))
  other.click("Add a period")
  other.click("Save rules")
  tab.type("School name", "Hill Top")
  tab.click("Save rules")
  expect other.count(css(".roll")) == 7
  (answer, name, periods) = each(("Cancel", "Larkfield School", 7), ("Replace them", "Hill Top", 6))
  tab.click(answer)
  expect other.is_visible("{name}, Class 7B") and other.count(css(".roll")) == periods
}

test "Replace them asks before it clears marks that were made while its question was open" {
  (tab, other) = (open_tab("/rules"), open_tab("/rules"))
  other.type("School name", "Oakhill")
  other.click("Save rules")
  tab.type("School name", "Elm Road")
  tab.click("Save rules")
  type_lines(other, ["PPPPPP N", "PPP"])
  tab.click("Replace them")
  expect tab.is_visible("Clear the round on your desk?")
  if each(false, true) {
    tab.click("Cancel")
    expect (written(other, 1), written(other, 2)) == ("P P P P P P No call", "P P P")
    expect other.is_visible("Oakhill, Class 7B") and tab.value("School name") == "Elm Road"
    for control in ["Save rules", "Clear it", "Replace them"] { tab.click(control) }
  } else {
    tab.click("Clear it")
  }

  for desk in [tab, other] {
    expect desk.is_visible("Elm Road, Class 7B") and desk.is_visible("35 boxes to go")
  }
}

test "Clear it asks again, and says why, if another tab has marked the round since" {
  tab = open_tab("/")
  tab.press("e")
  other = open_tab("/report")
  other.click("Practice: A late slip beats the roll")
  expect other.is_visible("Clear the round on your desk?")
  expect other.is_visible("The marks that you've made on it will be lost.")
  tab.press("e")
  other.click("Clear it")
  expect other.is_visible("Clear the round on your desk?")
  expect other.is_visible("Another tab has changed it since you were asked.")
  other.click("Cancel")
  other.click("Desk")
  expect written(tab, 1) == "E E" and written(other, 1) == "E E"
}

test "whichever question is open, a yes doesn't clear marks that were made after it was asked" {
  (address, controls) = each(
    ("/report", ["Practice: A late slip beats the roll"]),
    ("/rules", ["Add a period", "Save rules"]),
    ("/rules", ["Add a period", "Save rules", "Clear it"]),
  )
  (tab, elsewhere) = (open_tab(address), open_tab("/rules", browser: "elsewhere"))
  has_newer_rules = controls.has("Clear it")
  if has_newer_rules {
    elsewhere.type("School name", "Oakhill")
    elsewhere.click("Save rules")
  }

  elsewhere.visit("/")
  elsewhere.press("e")
  plant(tab, save_of(elsewhere))
  for control in controls { tab.click(control) }

  // The newer mark is on the same round, or on another.
  if each(false, true) {
    practice(elsewhere, note_rule)
    elsewhere.click("Clear it")
  }

  elsewhere.press("e")
  newer = save_of(elsewhere)
  plant(tab, newer, is_heard: each(true, false))
  tab.click(if has_newer_rules { "Replace them" } else { "Clear it" })
  expect save_of(tab) == newer and tab.is_visible("Clear the round on your desk?")
  tab.click("Clear it")
  expect tab.address() == "/" and written(tab, 1) == ""
}

test "nothing that's done in a stale tab loses newer rules without asking" {
  (address, controls) = ways_to_save[each(0..ways_to_save.size)]
  tab = about_to_save(address, controls)
  newer = save_of(tab).replace(`"grace":5`, `"grace":9`)
  plant(tab, newer, is_heard: each(true, false))
  for control in controls.split_text(", ") { tab.click(control) }

  expect open_tab("/rules").value("Minutes of grace after a bell") == "9"
  if address == "/rules" {
    tab.click("Replace them")
    expect tab.count(css(".roll")) == 7
  }
}

test "a stamp in a frozen tab isn't aimed at a line that's no longer there" {
  tab = open_tab("/")
  tab.click("Hana Okafor")
  plant(tab, earlier_save, is_heard: false)
  tab.press("p")
  expect tab.texts(css(".pupil")) == ["Hana Lam", "Zoe Lam"]
}

test "a frozen tab doesn't touch a round that it hasn't shown, without asking" {
  (address, controls) = each(
    ("/", "Present"),
    ("/", "Alarm"),
    ("/", "Erase"),
    ("/", "Nia Ito, Hint"),
    ("/", "Hand in"),
    ("/report", "Practice: A late slip beats the roll"),
    ("/rules", "Add a period, Save rules"),
  )
  elsewhere = open_tab("/", browser: "elsewhere")
  practice(elsewhere, "A late slip beats the roll")
  type_lines(elsewhere, ["LDN", "UDC"])
  newer = save_of(elsewhere)

  tab = open_tab(address)
  plant(tab, newer, is_heard: false)
  for control in controls.split_text(", ") { tab.click(control) }

  expect save_of(tab) == newer
  expect tab.is_visible(if address == "/" { "0 boxes to go" } else { "Clear it" })
}

test "a frozen tab's buttons don't wipe a try that it has missed, or touch a newer round" {
  (control, has_moved_on) = (each("Try it again", "Next: twin cases"), each(false, true))
  elsewhere = open_tab("/", browser: "elsewhere")
  hand_in(elsewhere, first_answers_but(1, "TEUUUU A"))
  if has_moved_on {
    elsewhere.click("Next: twin cases")
    hand_in(elsewhere, ["TDA", "TDA"])
  } else {
    elsewhere.click("Try it again")
    type_lines(elsewhere, ["EE"])
  }

  newer = save_of(elsewhere)
  tab = after_slip_on_nia()
  plant(tab, newer, is_heard: false)
  tab.click(control)
  expect save_of(tab) == newer
  expect written(tab, 2) == written(elsewhere, 2) and status(tab) == status(elsewhere)
}

test "a stamp in a frozen tab doesn't change a kept line on a try that it hasn't shown" {
  elsewhere = open_tab("/", browser: "elsewhere")
  hand_in(elsewhere, first_answers_but(1, "TEUUUU A"))
  elsewhere.click("Try it again")
  tab = open_tab("/")
  tab.click("Idris Lam")
  plant(tab, save_of(elsewhere), is_heard: false)
  tab.click("No call")
  expect written(tab, 3) == "P U U U U U Alarm" and status(tab) == ["Second try", "7 boxes to go"]
}

test "a frozen tab that has only missed marks on its own round still writes there" {
  tab = open_tab("/")
  tab.press("e")
  newer = save_of(tab).replace(`["excused",null,null`, `["excused",null,"trip"`)
  plant(tab, newer, is_heard: false)
  tab.press("u")
  expect written(tab, 1) == "E U T"
}

test "a tab by itself skips nothing after a hundred rounds, and saves ten periods without asking" {
  tab = open_tab("/")
  tab.press("e")
  outcome =
    `{"kind":"register","right_lines":5,"lines":5,"missing":0,"overlooked":0,"has_passed":true}`
  record = `"history":[` + List<Text>.filled(101, outcome).join(",")
  plant(tab, save_of(tab).replace(`"history":[`, record))
  tab.reload()

  tab.press("e")
  expect written(tab, 1) == "E E"
  tab.click("Hint")
  expect tab.count(css(".hint")) == 1
  hand_in(tab, first_answers_but(0, "EEEP N"))
  expect score(tab) == "5 of 5 lines right. You need 4. Passed"
  expect on_card(tab, ".stats dd")[1] == "102 of 102"

  tab.click("School rules")
  for _ in 0..4 { tab.click("Add a period") }

  tab.click("Save rules")
  expect tab.count(css("dialog")) == 0 and tab.count(css(".roll")) == 10
  expect tab.is_visible("55 boxes to go")
}
