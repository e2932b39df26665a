import test_tabs { BrowserTab, css, open_tab }
import ./clerk { after_dentist_error, confusions, hand_in, work_round, work_round_but, written }
import ./saves { earlier_save, open_save }

with test_tabs

fn figures(tab: BrowserTab) -> List<Text> { tab.texts(css(".stats dd")) }

test "a new clerk's card is blank, and only the first stage can be practiced" {
  tab = open_tab("/report")
  expect figures(tab) == ["0 of 17", "None yet", "None yet", "None yet"]
  var standings = List<Text>.filled(4, "Untested") + List<Text>.filled(13, "Still to come")
  standings.insert(8, "Not at this school")
  expect tab.texts(css(".standing")) == standings
  expect tab.count(css("td button")) == 4
}

test "the card follows suspicion, confirmation and learning" {
  tab = open_tab("/")
  hand_in(tab, ["EEEEEP N", "EEEEEE N", "PUUUUU A", "UPPPPP C", "PPPUUP C"])
  tab.click("Report card")
  expect figures(tab) == ["0 of 17", "0 of 1", "3 of 5", "1 of 2"]

  // Just one of these twins is missing.
  tab.click("Practice: A missing child can't wait")
  work_round(tab)
  expect tab.texts(css(".stars small")) == ["1 of 17 rules learned"]
  tab.click("Report card")
  tab.click("Practice: Coming back doesn't cancel the call")
  expect work_round_but(tab, answer => answer.replace("C", "N"))
  expect tab.texts(css(".stars i"))[..4] == ["?", "?", "★", "!"]
  tab.click("Report card")
  expect figures(tab) == ["1 of 17", "0 of 1", "6 of 9", "2 of 3"]
  expect tab.texts(css("[data-standing]")) == ["Suspected", "Suspected", "Learned", "Confused"]
  expect confusions(tab) == [
    "Thinks that a child who turns up again needs no call.",
    "May think that a note for an appointment excuses the whole day.",
    "May think that the teacher's roll outranks a late slip.",
  ]
}

test "practice asks before it clears a half-marked round" {
  answer = each("Cancel", "Clear it")
  tab = open_tab("/")
  tab.press("e")
  tab.click("Report card")
  tab.click("Practice: A late slip beats the roll")
  tab.click(answer)
  tab.click("Desk")
  expect (written(tab, 1), tab.count(css(".pupil")))
    == if answer == "Cancel" { ("E", 5) } else { ("", 2) }
}

test "starting over wipes the card only once it's confirmed" {
  (answer, lines_right) = each(("Cancel", "4 of 5"), ("Wipe it", "None yet"))
  tab = after_dentist_error()
  tab.click("Report card")
  tab.click("Start over")
  tab.click(answer)
  tab.visit("/report")
  expect figures(tab)[2] == lines_right
}

test "starting over keeps the school's rules" {
  tab = open_save(earlier_save.replace(`"grace":5`, `"grace":9`))
  for control in ["Report card", "Start over", "Wipe it"] { tab.click(control) }

  expect tab.texts(css(".stars small")) == ["0 of 17 rules learned"]
  expect tab.texts(css(".desk-card b")) == ["9 minutes", "25 minutes", "3 school days"]
}
