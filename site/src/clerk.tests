// Helpers for the page tests, which work the desk as a person would.
import test_tabs { BrowserTab, css, open_tab }
import ./reader { Policy, read_folder }

// The right answers for the first register, worked out by hand from its papers.
pub const first_answers: List<Text> = ["EEEEEP N", "EEUUUU A", "PUUUUU A", "LPPPPP N", "PPPUUP C"]

pub const alarm_rule = "A missing child can't wait"
pub const alarm_belief = "a child nobody can account for needs no alarm"
pub const note_rule = "A note covers only its hours"
pub const note_belief = "a note for an appointment excuses the whole day"

// What the report card says when it lists no confusion.
pub const too_soon = "Too soon to say. Hand in a register, and we'll see."
pub const none_named = "None that I can name, but there's more of the course to go."
pub const none_but_pass = "None, but you still have to pass a register without a hint."
pub const none_at_all = "None at all. Ready for the real register."

// What's on the desk only once a round has been handed in.
pub const red_ink = [".workings", "ins", ".wrong", "tr.right", ".remarks"]

pub fn type_lines(tab: BrowserTab, lines: [Text]) {
  for letter in lines.join("").replace(" ", "").lower_ascii().chars { tab.press("{letter}") }
}

// What's written on one line of the register, where the top line is 1.
pub fn written(tab: BrowserTab, line: Int) -> Text {
  tab.texts(css("tbody tr:nth-child({line}) .mark")).join(" ")
}

pub fn hand_in(tab: BrowserTab, lines: [Text]) {
  type_lines(tab, lines)
  tab.click("Hand in")
}

// The first register, with one line answered differently.
pub fn first_answers_but(line: Int, answer: Str) -> List<Text> {
  var lines = first_answers
  lines[line] = answer
  lines
}

// A fresh course, whose first register is right but for Nia's line.
fn after_marking_nia(answer: Str) -> BrowserTab {
  tab = open_tab("/")
  hand_in(tab, first_answers_but(1, answer))
  tab
}

// A stray T fits no mistaken rule, and the register passes.
pub fn after_slip_on_nia() -> BrowserTab { after_marking_nia("TEUUUU A") }

// Letting her dentist excuse the whole day fails the register, and casts doubt on the note's rule.
pub fn after_dentist_error() -> BrowserTab {
  tab = after_marking_nia("EEEEEE N")
  expect standing(tab, note_rule) == "Suspected"
  tab
}

// Marks every line by reading its folder, and hands the round in.
pub fn work_round(tab: BrowserTab, policy: Policy = Policy {}) {
  _ = work_round_but(tab, answer => answer, policy)
}

// The same, but it writes what `alter` makes of each answer, and returns whether that changed any.
// On another try, `lines` is how many are blank.
pub fn work_round_but(
  tab: BrowserTab,
  alter: fn(Str) -> Text,
  policy: Policy = Policy {},
  lines: Int? = none,
) -> Bool {
  var has_altered = false
  for _ in 0..(lines else tab.count(css(".pupil"))) {
    answer = read_folder(tab, policy)
    altered = alter(answer)
    type_lines(tab, [altered])
    if altered != answer { has_altered = true }
  }

  tab.click("Hand in")
  has_altered
}

// Puts a stray L in period 6 of every line, which fits no mistaken rule.
pub fn botch_round(tab: BrowserTab) {
  _ = work_round_but(tab, answer => "{answer[..5]}L{answer[6..]}")
}

// Gets every round right until the course is complete, and moves on to the next register.
pub fn finish_course(tab: BrowserTab, policy: Policy = Policy {}) {
  loop {
    work_round(tab, policy)
    is_finished = tab.has_text(css(".remarks"), "The register is yours")
    tab.click(css(".next"))
    if is_finished { return }
  }
}

// The try's label, if there is one, and how much is left to write.
pub fn status(tab: BrowserTab) -> List<Text> { tab.texts(css(".try, .blanks")) }

pub fn score(tab: BrowserTab) -> Text { tab.texts(css(".score, .verdict")).join(" ") }

// Reads part of the report card, and goes back to the desk.
pub fn on_card(tab: BrowserTab, selector: Str) -> List<Text> {
  tab.click("Report card")
  found = tab.texts(css(selector))
  tab.click("Desk")
  found
}

// What the card says under "Confusions that remain".
pub fn confusions(tab: BrowserTab) -> List<Text> { on_card(tab, ".confusions p") }

pub fn standing(tab: BrowserTab, rule: Str) -> Text {
  row = on_card(tab, "td .rule").find_where(it => it == rule) else panic("no such rule")
  on_card(tab, ".standing")[row]
}

pub fn practice(tab: BrowserTab, rule: Str) {
  tab.click("Report card")
  tab.click("Practice: {rule}")
}

// Practices twins in one tab, with the same desk open in another.
pub fn twins_in_two_tabs() -> (BrowserTab, BrowserTab) {
  tab = open_tab("/report")
  tab.click("Practice: A late slip beats the roll")
  (tab, open_tab("/"))
}

// The first four stages are cleared, and the clerk isn't called ready.
pub fn expect_offer_of_stage_five(tab: BrowserTab) {
  expect tab.texts(css(".stars small, .next"))
    == ["14 of 17 rules learned", "Move up: Comings and goings"]
  expect tab.count(css(".farewell")) == 0 and confusions(tab) == [none_named]
}
