import test_tabs { css, open_tab }
import ./clerk { standing, work_round, written }
import ./reader { Policy }

with test_tabs

test "under a clerk's own rules, the whole course can still be proved from the screen" {
  set_time_limit(5m)
  tab = open_tab("/rules")
  tab.type("School name", "Hill Top")
  tab.type("Minutes of grace after a bell", "10")
  tab.type("Minutes until the register closes", "15")
  tab.type("School days to send a note", "6")
  tab.type("Period 1 starts", "08:15")
  tab.type("Lunch comes after period", "2")
  for control in [
    "Add a period",
    "Call home about lateness",
    "a funeral",
    "a wedding",
    "Save rules",
  ] {
    tab.click(control)
  }

  tab.reload()
  bells = tab.texts(css(".roll .bell"))
  expect (bells[0], bells[6]) == ("8:15–9:40", "15:30–16:20")
    and tab.count(css(".lunch ~ .roll")) == 5
  expect tab.is_visible("Hill Top, Class 7B")
  expect tab.texts(css(".desk-card b")) == ["10 minutes", "15 minutes", "6 school days"]
  expect tab.has_text(css(".desk-card"), "the doctor, a religious festival or a wedding.")

  good_reasons: List<Text> = ["cold", "dentist", "doctor", "festival", "wedding"]
  for _ in 0..29 {
    work_round(tab, Policy {
      grace: 10,
      closes_after: 15,
      note_days: 6,
      good_reasons,
      calls_about_lates: true,
    })

    expect tab.texts(css("ins")) == []
    tab.click(css(".next"))
  }

  expect tab.texts(css(".stars small")) == ["18 of 18 rules learned"]
}

test "rules that don't make sense are explained, and can't be saved" {
  (field, entry, problem) = each(
    ("School name", " ", "Give the school a name."),
    ("Minutes of grace after a bell", "", "The grace has to be 0 to 30 minutes."),
    ("School days to send a note", "11", "Notes have to be due in 1 to 10 school days."),
    (
      "Minutes of grace after a bell",
      "25",
      "The register has to close after the grace ends, or nobody could be late.",
    ),
    ("Period 2 starts", "09:39", "Period 2 starts before period 1 has ended."),
    ("Period 6 ends", "03:25", "Period 6 has to end at least 10 minutes after it starts."),
    ("Period 3 ends", "", "Period 3 needs a start and an end."),
  )
  tab = open_tab("/rules")
  tab.type(field, entry)
  expect tab.is_visible(problem) and tab.is_disabled("Save rules")
  tab.click("Use Larkfield's rules")
  expect not tab.is_visible(problem)
}

test "the register closes after 1 to 120 minutes, and a school's name is trimmed" {
  tab = open_tab("/rules")
  tab.type("Minutes until the register closes", each("0", "121"))
  expect tab.is_visible("The register has to close after 1 to 120 minutes.")
  tab.type("Minutes until the register closes", "120")
  tab.type("School name", "  Oakhill  ")
  tab.click("Save rules")
  expect tab.texts(css(".stars small, .book h2")) == ["0 of 16 rules learned", "Oakhill, Class 7B"]
  expect standing(tab, "The register closes") == "Not at this school"
  tab.click("School rules")
  expect tab.value("School name") == "Oakhill"
}

test "removing periods keeps an afternoon, and a rule that can't arise leaves the course" {
  tab = open_tab("/rules")
  tab.click("Remove the last")
  tab.click("Remove the last")
  expect tab.is_disabled("Remove the last") and tab.value("Lunch comes after period") == "3"
  tab.click("Save rules")
  tab.click("Report card")
  expect tab.is_visible("0 of 16") and tab.texts(css(".standing"))[10] == "Not at this school"
}

test "saving asks before it clears a half-marked round" {
  tab = open_tab("/")
  desk = open_tab("/")
  tab.press("e")
  tab.click("School rules")
  tab.click("Add a period")
  tab.click("Save rules")
  tab.click("Cancel")
  expect written(desk, 1) == "E" and desk.count(css(".roll")) == 6
  tab.click("Save rules")
  tab.click("Clear it")
  expect written(desk, 1) == "" and desk.count(css(".roll")) == 7
}
