// Helpers for the page tests, which work the desk as a person would.
import test_tabs { BrowserTab, css }
import ./reader { Policy, read_folder }

// The right answers for the first register, worked out by hand from its papers.
pub const first_answers: List<Text> = ["EEEEEP N", "EEUUUU A", "PUUUUU A", "LPPPPP N", "PPPUUP C"]

pub const alarm_rule = "A missing child can't wait"
pub const alarm_belief = "a child nobody can account for needs no alarm"
pub const note_rule = "A note covers only its hours"
pub const note_belief = "a note for an appointment excuses the whole day"

pub fn type_lines(tab: BrowserTab, lines: [Text]) {
  for letter in lines.join("").replace(" ", "").lower_ascii().chars { tab.press("{letter}") }
}

// What's written on one line of the register, where the top line is 1.
pub fn written(tab: BrowserTab, line: Int) -> Text {
  tab.texts(css("tbody tr:nth-child({line}) .mark")).join(" ")
}

pub fn hand_in(tab: BrowserTab, lines: [Text]) {
  type_lines(tab, lines)
  tab.click("Hand in")
}

// The first register, with one line answered differently.
pub fn first_answers_but(line: Int, answer: Str) -> List<Text> {
  var lines = first_answers
  lines[line] = answer
  lines
}

// Marks every line by reading its folder, and hands the round in.
pub fn work_round(tab: BrowserTab, policy: Policy = Policy {}) {
  _ = work_round_but(tab, answer => answer, policy)
}

// The same, but it writes what `alter` makes of each answer, and returns whether that changed any.
// On another try, `lines` is how many are blank.
pub fn work_round_but(
  tab: BrowserTab,
  alter: fn(Str) -> Text,
  policy: Policy = Policy {},
  lines: Int? = none,
) -> Bool {
  var has_altered = false
  for _ in 0..(lines else tab.count(css(".pupil"))) {
    answer = read_folder(tab, policy)
    altered = alter(answer)
    type_lines(tab, [altered])
    if altered != answer { has_altered = true }
  }

  tab.click("Hand in")
  has_altered
}

// Puts a stray L in period 6 of every line, which fits no mistaken rule.
pub fn botch_round(tab: BrowserTab) {
  _ = work_round_but(tab, answer => "{answer[..5]}L{answer[6..]}")
}

// Gets every round right until the course is complete, and moves on to the next register.
pub fn finish_course(tab: BrowserTab, policy: Policy = Policy {}) {
  loop {
    work_round(tab, policy)
    is_finished = tab.has_text(css(".remarks"), "The register is yours")
    tab.click(css(".next"))
    if is_finished { return }
  }
}

pub fn score(tab: BrowserTab) -> Text { tab.texts(css(".score, .verdict")).join(" ") }

// Reads part of the report card, and goes back to the desk.
pub fn on_card(tab: BrowserTab, selector: Str) -> List<Text> {
  tab.click("Report card")
  found = tab.texts(css(selector))
  tab.click("Desk")
  found
}

pub fn standing(tab: BrowserTab, rule: Str) -> Text {
  row = on_card(tab, "td .rule").find_where(it => it == rule) else panic("no such rule")
  on_card(tab, ".standing")[row]
}

pub fn practice(tab: BrowserTab, rule: Str) {
  tab.click("Report card")
  tab.click("Practice: {rule}")
}
