import test_tabs { css, open_tab, wait }
import ./clerk {
  first_answers, first_answers_but, hand_in, note_rule, red_ink, standing, type_lines, work_round,
  written,
}

with test_tabs

test "README.md's example runs as shown" {
  tab = open_tab("/")
  hand_in(tab, ["eeeeepn", "eeeeeen", "puuuuua", "lpppppn", "pppuupc"])
  expect tab.texts(css(".score, .verdict, .remarks > p")) == [
    "4 of 5 lines right. You need 4.",
    "Failed",
    "No adult can account for Nia Ito, and you didn't raise the alarm. That alone fails the round.",
    "From how you marked Nia, I suspect you think that a note for an appointment excuses the whole day.",
    "It may have been a one-off. Twin cases will tell me.",
  ]
  expect tab.texts(css(".note .span, .note .reason"))
    == ["from 8:55 to 10:30", "to see the dentist"]
  tab.click("Next: twin cases")
  work_round(tab)
  expect standing(tab, note_rule) == "Learned"
}

test "choosing a pupil opens their papers" {
  tab = open_tab("/")
  expect tab.texts(css(".folder h2")) == ["Milo Gill"]
  tab.click("Otto Novak")
  expect tab.texts(css(".folder h2")) == ["Otto Novak"]
  expect tab.texts(css(".roll .seen")) == ["not here", "here", "here", "here", "here", "here"]
  expect tab.count(css(".slip")) == 1
  tab.click("Idris Lam")
  expect tab.is_visible("No slip, note or trip list for Idris.")
}

test "an unknown address leads back to the desk" {
  tab = open_tab("/staffroom")
  tab.click("Back to the desk")
  expect tab.is_visible("Where was everyone today?")
}

test "stamps fill a line, and then the next child's folder opens" {
  tab = open_tab("/")
  for stamp in ["Late", "Trip", "Excused", "Unexcused", "Present", "Ditto", "Call home"] {
    tab.click(stamp)
  }

  expect written(tab, 1) == "L T E U P P Call home"
  expect tab.texts(css(".folder h2")) == ["Nia Ito"]
  expect tab.is_visible("28 boxes to go")
}

test "keys write, move and erase, and ditto leaves written boxes alone" {
  tab = open_tab("/")
  for key in ["d", "up", "left", "right", "right", "u", "left", "left", "left", "p", "d", "l"] {
    tab.press(key)
  }

  expect written(tab, 1) == "P P U P P P"
  for key in ["a", "backspace", "backspace"] { tab.press(key) }
  expect written(tab, 1) == "P P U P P"
  expect tab.is_focused("Milo, period 6: blank")
}

test "a code does nothing in the call's box, and a call goes there from any box of its line" {
  tab = open_tab("/")
  tab.click("Nia, family: blank")
  type_lines(tab, ["PD"])
  expect written(tab, 2) == "" and tab.is_focused("Nia, family: blank")
  expect tab.is_visible("35 boxes to go")

  tab.click("Hana, period 4: blank")
  tab.press("c")
  expect tab.is_visible("Hana, family: Call home") and tab.is_focused("Hana, period 1: blank")
  type_lines(tab, ["PDC"])
  expect written(tab, 5) == "P P P P P P Call home" and tab.is_focused("Milo, period 1: blank")
  expect tab.is_visible("28 boxes to go")
}

test "every letter works as a capital too, as it's printed on its stamp" {
  tab = open_tab("/")
  for letter in "pltedaudcpdnh".chars { tab.press("shift+{letter}") }

  expect [1, 2, 3].map(line => written(tab, line))
    == ["P L T E E E Alarm", "U U U U U U Call home", "P P P P P P No call"]
  expect tab.count(css(".hint")) == 1
}

test "a register with a blank box isn't taken, and the cursor goes to that box" {
  tab = open_tab("/")
  type_lines(tab, first_answers)
  expect tab.is_focused("Hand in")
  tab.click("Idris, period 3: U")
  tab.click("Erase")
  tab.click("Hana Okafor")
  tab.click("Hand in")
  expect tab.is_visible("Fill in every box before you hand it in.")
  hand_in(tab, ["U"])
  expect tab.texts(css(".score, .verdict")) == ["5 of 5 lines right. You need 4.", "Passed"]
}

test "one wrong line passes, unless it overlooks a missing child" {
  (line, answer, verdict) = each((4, "PPPUUP N", "Passed"), (2, "PUUUUU C", "Failed"))
  tab = open_tab("/")
  hand_in(tab, first_answers_but(line, answer))
  expect tab.texts(css(".score, .verdict")) == ["4 of 5 lines right. You need 4.", verdict]
  expect tab.has_text(css(".remarks"), "No adult can account for Idris Lam,")
    == (verdict == "Failed")
}

test "nothing on the desk gives a mark away before the round is handed in" {
  tab = open_tab("/")
  type_lines(tab, first_answers_but(1, "EEEEEE N"))
  expect red_ink.all(it => tab.count(css(it)) == 0)
  tab.click("Hand in")
  expect red_ink.all(it => tab.count(css(it)) > 0)
}

test "the red pen corrects each wrong box, and proves it from the papers" {
  tab = open_tab("/")
  hand_in(tab, first_answers_but(1, "EEEEEE N"))
  expect tab.texts(css("ins")) == ["U", "U", "U", "U", "Alarm"]
  expect tab.texts(css(".workings .when")) == ["Periods 1–2", "Periods 3–6", "Family"]
  expect tab.texts(css(".workings b")) == ["Excused", "Unexcused", "Alarm"]
  expect tab.texts(css(".missed .why")) == [
    "Not in class. No note covers this time.",
    "Nothing explains period 3, and no adult has seen them since.",
  ]

  tab.press("a")
  tab.reload()
  expect written(tab, 2) == "E E E E E E No call" and tab.is_visible("Failed")
}

test "keys don't write in the register while the handbook is open" {
  tab = open_tab("/")
  tab.click("Open the handbook")
  expect tab.has_text(css("dialog"), "Up to 5 minutes is P, up to 25 minutes is L")
  tab.press("p")
  tab.press("escape")
  tab.press("e")
  expect written(tab, 1) == "E"
}

test "keys work straight after coming back to the desk" {
  tab = open_tab("/report")
  tab.click("Desk")
  tab.press("e")
  expect written(tab, 1) == "E"
}

test "keys still work after clicking Desk while on the desk" {
  tab = open_tab("/")
  tab.press("e")
  tab.click("Desk")
  tab.press("e")
  expect written(tab, 1) == "E E"
}

// Handing in too soon raises a toast, which has a button of its own.
test "whatever is clicked, if the desk is still showing then a key writes in the chosen box" {
  tab = open_tab("/")
  for control in ["Hand in", "Nia, period 3: blank"] { tab.click(control) }

  links = tab.texts(css(".office > header a"))
  targets = links + ["Dismiss", "Hint", "Ditto", css("h1"), css(".folder h2"), css(".desk-card h2")]
  tab.click(targets[each(0..targets.size)])
  if tab.address() != "/" { return }
  tab.press("e")
  expect tab.is_visible("Nia, period 3: E")
}

test "each register is the next school day's, twins share its date, and the term starts over" {
  set_time_limit(5m)
  tab = open_tab("/")
  var dates = List<Text>()
  while dates.size < 51 {
    today = tab.texts(css(".today"))[0]
    if tab.count(css(".pupil")) == 5 { dates.push(today) } else { expect dates.last() == today }
    work_round(tab)
    tab.click(css(".next"))
  }

  expect dates[..6] == [
    "Monday 5 Oct", "Tuesday 6 Oct", "Wednesday 7 Oct", "Thursday 8 Oct", "Friday 9 Oct",
    "Monday 12 Oct",
  ]
  expect dates[49..] == ["Friday 11 Dec", "Monday 5 Oct"]
}

test "a double click on Hand in doesn't skip the red pen, and the next round starts at the top" {
  tab = open_tab("/")
  tab.resize(390, 500)
  type_lines(tab, List<Text>.filled(5, "UDA"))
  tab.double_click("Hand in")
  expect tab.is_visible("Failed")
  tab.click(css(".next"))
  expect tab.bounding_box(css("h1")).y > 0
}

test "every screen fits a phone, even with ten periods" {
  tab = open_tab("/rules")
  tab.resize(360, 800)
  for _ in 0..4 { tab.click("Add a period") }

  expect tab.is_disabled("Add a period") and not tab.overflows_horizontally(css("html"))
  for control in ["Save rules", "Report card"] {
    tab.click(control)
    expect not tab.overflows_horizontally(css("html"))
  }
}

test "on a phone, a notice doesn't cover the stamps" {
  tab = open_tab("/")
  tab.resize(390, 800)
  tab.click("Hand in")
  wait(1s)
  expect not tab.bounding_box(css(".toast")).overlaps(tab.bounding_box(css(".tray")))
}

test "nothing that's clicked or typed at random breaks the page" {
  set_time_limit(5m)
  tab = open_tab(each("/", "/report", "/rules"))
  tab.run_random_steps(150)
}
