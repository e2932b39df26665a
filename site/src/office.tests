// What the page makes of the progress that it finds saved in the browser.
import test_tabs { BrowserTab, css, open_tab, wait }
import ./clerk {
  botch_round, first_answers, first_answers_but, note_rule, on_card, red_ink, score, standing,
  type_lines, work_round, written,
}
import ./saves { earlier_save, open_save, plant, save_of }

with test_tabs

test "progress that an earlier page saved keeps its star, its marks and its hint" {
  tab = open_save(earlier_save)
  expect written(tab, 1) == "L"
  clerk.hand_in(tab, ["PPPPP N", "UPPPPP C"])
  expect tab.has_text(css(".finding"), "Both right, but with a hint")
  expect tab.texts(css(".stars small")) == ["1 of 17 rules learned"]
}

test "an earlier save keeps its stage and pass, and the call about lateness starts Untested" {
  tab = open_save(
    earlier_save
      .replace(`"calls_about_lates":false`, `"calls_about_lates":true`)
      .replace(`"basics","has_passed_register":false`, `"trips","has_passed_register":true`)
  )
  expect standing(tab, "A late mark means a call") == "Untested"
  expect tab.texts(css(".stage, .stars small"))
    == ["Stage 2 of 5 · Bells and trips", "1 of 18 rules learned"]
  tab.press("p")
  expect save_of(tab).contains(`"has_passed_register":true`)
}

test "a saved Not yet stays so, even after more hinted twins" {
  not_yet = `"standings":[["roll_beats_slip","unsettled"],`
  tab = open_save(earlier_save.replace(`"standings":[`, not_yet))
  expect standing(tab, "A late slip beats the roll") == "Not yet"
  clerk.hand_in(tab, ["PPPPP N", "UPPPPP C"])
  expect tab.has_text(css(".finding"), "Both right, but with a hint")
  expect standing(tab, "A late slip beats the roll") == "Not yet"
}

test "a save with twins for a rule that the clerk hasn't reached is set aside" {
  field = each(`"twins":`, `"due":[`)
  edited = earlier_save.replace(field + `"roll_beats_slip"`, field + `"weekends_count"`)
  tab = open_save(edited)
  expect tab.texts(css(".stars small")) == ["0 of 17 rules learned"]
  tab.press("e")
  expect written(tab, 1) == "E" and tab.stored(:local, "course.unread") == edited
}

test "a save whose round couldn't have been dealt is set aside" {
  (was, now) = each(
    (`"closes_after":25`, `"closes_after":5`),
    (`"ticks":[false,true,`, `"ticks":[false,`),
    (`["late",null,`, `["late",`),
    (`true],"slip":537`, `false],"slip":537`),
  )
  tab = open_save(earlier_save.replace(was, now))
  expect tab.texts(css(".stars small")) == ["0 of 17 rules learned"]
}

const unread_notice =
  "Your saved progress and your school's rules couldn't be read, so the course has started afresh."

test "a save that can't be read is set aside, with a notice that can be dismissed" {
  tab = open_tab("/")
  expect not tab.is_visible(unread_notice)
  clerk.hand_in(tab, first_answers)
  whole = save_of(tab)
  plant(tab, whole[..200], is_heard: false)
  tab.reload()
  expect tab.is_visible("35 boxes to go") and tab.is_visible(unread_notice)

  tab.click("Dismiss")
  tab.press("e")
  expect not tab.is_visible(unread_notice)
  tab.reload()
  expect written(tab, 1) == "E" and not tab.is_visible(unread_notice)
  expect tab.stored(:local, "course.unread") == whole[..200]
}

test "a tab that has no course yet shows that notice if it hears of a save that it can't read" {
  tab = open_tab("/")
  plant(tab, "\{")
  expect tab.is_visible(unread_notice)
}

test "that notice outlasts time, saves, other screens and other toasts, but not a reload" {
  tab = open_save("\{")
  tab.press("e")
  for _ in 0..4 { tab.click("Hand in") }

  for screen in ["Report card", "School rules", "Desk"] {
    tab.click(screen)
    wait(1h)
    expect tab.count(css(".toast", showing: unread_notice)) == 1
  }

  tab.reload()
  expect not tab.is_visible(unread_notice)
}

test "nothing on the desk gives a mark away before the round is handed in" {
  tab = open_tab("/")
  type_lines(tab, first_answers_but(1, "EEEEEE N"))
  expect red_ink.all(it => tab.count(css(it)) == 0)
  tab.click("Hand in")
  expect red_ink.all(it => tab.count(css(it)) > 0)
}

test "starting over keeps the school's rules" {
  tab = open_save(earlier_save.replace(`"grace":5`, `"grace":9`))
  for control in ["Report card", "Start over", "Wipe it"] { tab.click(control) }

  expect tab.texts(css(".stars small")) == ["0 of 17 rules learned"]
  expect tab.texts(css(".desk-card b")) == ["9 minutes", "25 minutes", "3 school days"]
}

// An address, and the controls there that lead to one of office.stet's calls that save.
const ways_to_save: List<(Text, Text)> = [
  ("/", "Present"),
  ("/", "Hint"),
  ("/", "Hand in"),
  ("/", "Next: twin cases"),
  ("/", "Try it again"),
  ("/report", "Practice: A late slip beats the roll"),
  ("/report", "Start over, Wipe it"),
  ("/rules", "Add a period, Save rules"),
]

// A tab that has saved something, and in which these controls can be pressed.
fn about_to_save(address: Str, controls: Str) -> BrowserTab {
  tab = open_tab("/")
  tab.click("Hint")
  if controls.starts_with("Next") { work_round(tab) }
  if controls.starts_with("Try") { botch_round(tab) }
  tab.visit(address)
  tab
}

test "however a tab comes upon a save that it can't read, it keeps its course or says so, once" {
  (address, controls) = ways_to_save[each(0..ways_to_save.size)]
  found_by = each("reloading", "hearing", "saving")
  tab = about_to_save(address, controls)
  plant(tab, save_of(tab).replace(`"grace":5`, `"grace":9`))
  if address == "/rules" { tab.reload() }
  plant(tab, "\{", is_heard: found_by == "hearing")
  if found_by == "reloading" { tab.reload() }
  if found_by == "saving" {
    for control in controls.split_text(", ") { tab.click(control) }
  }

  for control in ["Report card", "Start over", "Wipe it"] { tab.click(control) }

  expect (tab.texts(css(".desk-card b"))[0], tab.count(css(".toast", showing: unread_notice)))
    == if found_by == "reloading" { ("5 minutes", 1) } else { ("9 minutes", 0) }
  expect tab.stored(:local, "course.unread") == "\{"
}

test "nothing that's done in a stale tab loses newer rules without asking" {
  (address, controls) = ways_to_save[each(0..ways_to_save.size)]
  tab = about_to_save(address, controls)
  newer = save_of(tab).replace(`"grace":5`, `"grace":9`)
  plant(tab, newer, is_heard: each(true, false))
  for control in controls.split_text(", ") { tab.click(control) }

  expect open_tab("/rules").value("Minutes of grace after a bell") == "9"
  if address == "/rules" {
    tab.click("Replace them")
    expect tab.count(css(".roll")) == 7
  }
}

test "a stamp in a frozen tab isn't aimed at a line that's no longer there" {
  tab = open_tab("/")
  tab.click("Hana Okafor")
  plant(tab, earlier_save, is_heard: false)
  tab.press("p")
  expect tab.texts(css(".pupil")) == ["Hana Lam", "Zoe Lam"]
}

test "a frozen tab doesn't touch a round that it hasn't shown, without asking" {
  (address, controls) = each(
    ("/", "Present"),
    ("/", "Alarm"),
    ("/", "Erase"),
    ("/", "Nia Ito, Hint"),
    ("/", "Hand in"),
    ("/report", "Practice: A late slip beats the roll"),
    ("/rules", "Add a period, Save rules"),
  )
  elsewhere = open_tab("/", browser: "elsewhere")
  clerk.practice(elsewhere, "A late slip beats the roll")
  type_lines(elsewhere, ["LDN", "UDC"])
  newer = save_of(elsewhere)

  tab = open_tab(address)
  plant(tab, newer, is_heard: false)
  for control in controls.split_text(", ") { tab.click(control) }

  expect save_of(tab) == newer
  expect tab.is_visible(if address == "/" { "0 boxes to go" } else { "Clear it" })
}

test "whichever question is open, a yes doesn't clear marks that were made after it was asked" {
  (address, controls) = each(
    ("/report", ["Practice: A late slip beats the roll"]),
    ("/rules", ["Add a period", "Save rules"]),
    ("/rules", ["Add a period", "Save rules", "Clear it"]),
  )
  (tab, elsewhere) = (open_tab(address), open_tab("/rules", browser: "elsewhere"))
  has_newer_rules = controls.has("Clear it")
  if has_newer_rules {
    elsewhere.type("School name", "Oakhill")
    elsewhere.click("Save rules")
  }

  elsewhere.visit("/")
  elsewhere.press("e")
  plant(tab, save_of(elsewhere))
  for control in controls { tab.click(control) }

  // The newer mark is on the same round, or on another.
  if each(false, true) {
    clerk.practice(elsewhere, note_rule)
    elsewhere.click("Clear it")
  }

  elsewhere.press("e")
  newer = save_of(elsewhere)
  plant(tab, newer, is_heard: each(true, false))
  tab.click(if has_newer_rules { "Replace them" } else { "Clear it" })
  expect save_of(tab) == newer and tab.is_visible("Clear the round on your desk?")
  tab.click("Clear it")
  expect tab.address() == "/" and written(tab, 1) == ""
}

test "a frozen tab that has only missed marks on its own round still writes there" {
  tab = open_tab("/")
  tab.press("e")
  newer = save_of(tab).replace(`["excused",null,null`, `["excused",null,"trip"`)
  plant(tab, newer, is_heard: false)
  tab.press("u")
  expect written(tab, 1) == "E U T"
}

test "a tab by itself skips nothing after a hundred rounds, and saves ten periods without asking" {
  tab = open_tab("/")
  tab.press("e")
  outcome =
    `{"kind":"register","right_lines":5,"lines":5,"missing":0,"overlooked":0,"has_passed":true}`
  record = `"history":[` + List<Text>.filled(101, outcome).join(",")
  plant(tab, save_of(tab).replace(`"history":[`, record))
  tab.reload()

  tab.press("e")
  expect written(tab, 1) == "E E"
  tab.click("Hint")
  expect tab.count(css(".hint")) == 1
  clerk.hand_in(tab, first_answers_but(0, "EEEP N"))
  expect score(tab) == "5 of 5 lines right. You need 4. Passed"
  expect on_card(tab, ".stats dd")[1] == "102 of 102"

  tab.click("School rules")
  for _ in 0..4 { tab.click("Add a period") }

  tab.click("Save rules")
  expect tab.count(css("dialog")) == 0 and tab.count(css(".roll")) == 10
  expect tab.is_visible("55 boxes to go")
}
