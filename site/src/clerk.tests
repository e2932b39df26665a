// Helpers for the page tests, which work the desk as a person would.
import test_tabs { BrowserTab, css }
import ./reader { Policy, read_folder }

// The right answers for the first register, worked out by hand from its papers.
pub const first_answers: List<Text> = ["EEEEEP N", "EEUUUU A", "PUUUUU A", "LPPPPP N", "PPPUUP C"]

pub fn type_lines(tab: BrowserTab, lines: [Text]) {
  for letter in lines.join("").replace(" ", "").lower_ascii().chars { tab.press("{letter}") }
}

// What's written on one line of the register, where the top line is 1.
pub fn written(tab: BrowserTab, line: Int) -> Text {
  tab.texts(css("tbody tr:nth-child({line}) .mark")).join(" ")
}

pub fn hand_in(tab: BrowserTab, lines: [Text]) {
  type_lines(tab, lines)
  tab.click("Hand in")
}

// The first register, with one line answered differently.
pub fn first_answers_but(line: Int, answer: Str) -> List<Text> {
  var lines = first_answers
  lines[line] = answer
  lines
}

// Marks every line by reading its folder, and hands the round in.
pub fn work_round(tab: BrowserTab, policy: Policy = Policy {}) {
  for _ in 0..tab.count(css(".pupil")) { type_lines(tab, [read_folder(tab, policy)]) }

  tab.click("Hand in")
}
