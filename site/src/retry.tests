// Trying a round again.
import test_tabs { BrowserTab, css, open_tab, wait }
import ./clerk {
  after_slip_on_nia, alarm_belief, alarm_rule, confusions, first_answers, first_answers_but,
  hand_in, note_rule, on_card, practice, red_ink, score, standing, status, type_lines, work_round,
  written,
}

with test_tabs

fn buttons(tab: BrowserTab) -> List<Text> { tab.texts(css(".remarks button")) }

// The register's date, and each child's whole folder.
fn paperwork(tab: BrowserTab) -> List<Text> {
  var found = tab.texts(css(".today"))
  for name in tab.texts(css(".pupil")) {
    tab.click(css(".pupil", text: name))
    found += tab.texts(css(".folder"))
  }

  found
}

test "a second try has the same papers, with just the wrong line blank and no red ink" {
  tab = after_slip_on_nia()
  expect score(tab) == "4 of 5 lines right. You need 4. Passed"
  expect buttons(tab) == ["Next: twin cases", "Try it again"]
  expect tab.texts(css(".remarks .primary")) == ["Next: twin cases"]
  expect tab.count(css(".try")) == 0 and red_ink.all(it => tab.count(css(it)) > 0)
  before = paperwork(tab)

  tab.click("Try it again")
  expect status(tab) == ["Second try", "7 boxes to go"]
  expect tab.attribute(css(".cursor"), "aria-label") == "Nia, period 1: blank"
  expect tab.is_focused("Nia, period 1: blank")
  expect [1, 2, 3, 4, 5].map(line => written(tab, line)) == [
    "E E E E E P No call",
    "",
    "P U U U U U Alarm",
    "L P P P P P No call",
    "P P P U U P Call home",
  ]
  expect red_ink.all(it => tab.count(css(it)) == 0)
  expect before.size == 6 and paperwork(tab) == before
}

test "a try survives a reload, is handed in as usual, and twins can be tried again and again" {
  tab = after_slip_on_nia()
  tab.click("Try it again")
  type_lines(tab, ["EE"])
  tab.reload()
  expect status(tab) == ["Second try", "5 boxes to go"] and written(tab, 2) == "E E"
  tab.click("Hand in")
  expect tab.is_visible("Fill in every box before you hand it in.")

  hand_in(tab, ["UUUU A"])
  expect score(tab) == "5 of 5 lines right. You need 4. Passed"
  expect buttons(tab) == ["Next: twin cases"]
  tab.click("Next: twin cases")
  expect status(tab) == ["14 boxes to go"]

  twins = paperwork(tab)
  tab.click(css("#box-0-0"))
  for label in ["Second try", "Third try", "Another try", "Another try"] {
    hand_in(tab, ["TTTTTT A", "TTTTTT A"])
    expect paperwork(tab) == twins
    tab.click("Try it again")
    expect status(tab) == [label, "14 boxes to go"]
  }
}

test "a round that's wholly right offers no other try, before or after it's handed in" {
  tab = open_tab("/")
  type_lines(tab, first_answers)
  expect not tab.is_visible("Try it again")
  tab.click("Hand in")
  expect buttons(tab) == ["Next: twin cases"]
}

test "a line that was right can be changed, and is then the one that the next try blanks" {
  tab = after_slip_on_nia()
  tab.click("Try it again")
  type_lines(tab, ["EEUDA"])
  tab.click("Otto, period 1: L")
  tab.click("Trip")
  tab.click("Hand in")
  expect tab.texts(css("ins")) == ["L"]
  tab.click("Try it again")
  expect (written(tab, 2), written(tab, 4)) == ("E E U U U U Alarm", "")
  expect tab.attribute(css(".cursor"), "aria-label") == "Otto, period 1: blank"
}

test "twins that are put right on another try earn no star, even after a reload" {
  tab = open_tab("/")
  practice(tab, note_rule)
  hand_in(tab, ["TDA", "TDA"])
  tab.click("Try it again")
  tab.reload()
  expect tab.has_text(css(".instruction"), "this try is only practice")
  work_round(tab)
  expect tab.has_text(css(".finding"), "Both right, but you'd seen the corrections")
  expect standing(tab, note_rule) == "Not yet"
}

test "putting a missed alarm right leaves the register failed on the card, and its twins due" {
  tab = open_tab("/")
  hand_in(tab, first_answers_but(2, "PUUUUU C"))
  tab.click("Try it again")
  hand_in(tab, ["PUUUUU A"])
  expect score(tab) == "5 of 5 lines right. You need 4. Passed"
  expect tab.is_visible("You'd seen the corrections, so this try is only practice.")
  expect on_card(tab, ".stats dd") == ["0 of 17", "0 of 1", "4 of 5", "1 of 2"]
  expect confusions(tab) == ["May think that {alarm_belief}."]
  tab.click("Next: twin cases")
  work_round(tab)
  expect standing(tab, alarm_rule) == "Learned"
}

test "overlooking a child on another try fails it, and the card names the confusion" {
  tab = after_slip_on_nia()
  tab.click("Try it again")
  hand_in(tab, ["EEUUUU C"])
  expect score(tab) == "4 of 5 lines right. You need 4. Failed"
  expect confusions(tab) == ["May think that {alarm_belief}."]
}

test "on a phone both buttons fit, and then the label, the blank line and the stamps are in view" {
  set_time_limit(5m)
  (width, height, line, answer) = each(
    (390, 800, 1, "TEUUUU A"),
    (390, 800, 4, "TPPUUP C"),
    (360, 640, 4, "TPPUUP C"),
    (360, 500, 4, "TPPUUP C"),
  )
  tab = open_tab("/")
  tab.resize(width, height)
  hand_in(tab, first_answers_but(line, answer))
  (next, again) = (tab.bounding_box("Next: twin cases"), tab.bounding_box("Try it again"))
  expect 0.0 <= next.x and next.x + next.width <= again.x and again.x + again.width <= F64(width)
  expect not tab.overflows_horizontally(css("html"))

  tab.click("Try it again")
  wait(1s)
  (blank, tray) = (tab.bounding_box(css("tr.current")), tab.bounding_box(css(".tray")))
  expect written(tab, line + 1) == "" and tab.count(css("tr.current .mark")) == 0
  expect tab.bounding_box(css(".try")).y >= 0.0
  expect blank.y >= 0.0 and blank.y + blank.height <= tray.y
  expect (tray.y + tray.height).round() <= F64(height)
  expect not tab.overflows_horizontally(css("html"))
}
