import test_tabs { css, open_tab }
import ./clerk { after_dentist_error, first_answers_but, hand_in, type_lines, work_round }
import ./reader { Policy, read_folder }

with test_tabs

test "an error raises a hunch, which twins confirm, and a lesson follows" {
  tab = after_dentist_error()
  expect tab.texts(css(".hunch")) == [
    "From how you marked Nia, I suspect you think that a note for an appointment excuses the whole day.",
  ]
  tab.click("Next: twin cases")
  var spans = List<Text>(), answers = ""
  for _ in 0..2 {
    spans += tab.texts(css(".note .span"))
    answer = read_folder(tab, Policy {})
    answers += answer[..6]
    type_lines(tab, [answer[..6].replace("U", "E") + "N"])
  }

  expect tab.count(css(".lesson")) == 0
  tab.click("Hand in")
  expect tab.has_text(css(".finding"), "So you do think that a note for an appointment")
  expect tab.has_text(css(".lesson"), "A note covers only its hours.")
  expect tab.texts(css(".fact mark")) == spans.map(span => "the note says “{span}”")
  expect tab.texts(css(".track .period")).join("") == answers
}

test "an error that fits no mistaken rule raises no hunch" {
  tab = open_tab("/")
  hand_in(tab, first_answers_but(3, "LPPTPP N"))
  expect tab.count(css(".hunch")) == 0 and tab.has_text(css(".plan"), "can't see a pattern")
}

test "a note's bar on the timeline lies over just the excused periods" {
  tab = after_dentist_error()
  tab.click("Next: twin cases")
  work_round(tab)
  note = tab.bounding_box(css(".twin:last-child .paper"))
  for i, letter in tab.texts(css(".twin:last-child .period")) {
    period = tab.bounding_box(css(".twin:last-child .period:nth-child({i + 2})"))
    expect (letter == "E") == (note.x < period.x + period.width and period.x < note.x + note.width)
  }
}

test "a clerk who reads only the screen gets every case right, and finishes the course" {
  set_time_limit(5m)
  tab = open_tab("/")
  var stages = Set<Text>()
  for round in 1..=27 {
    stages.add(tab.texts(css(".stage"))[0])
    work_round(tab)
    expect tab.texts(css("ins")) == [] and tab.is_visible("Passed")
    expect tab.is_visible(css(".farewell")) == (round == 27)
    tab.click(css(".next"))
  }

  expect stages.size == 5 and stages.has("Stage 5 of 5 · Comings and goings")
}
