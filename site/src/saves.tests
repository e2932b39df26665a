// Helpers for the page tests that read or plant a save, and three saves that earlier pages wrote.
// Those have to stay readable, so never bring them up to date.
import json
import test_tabs { BrowserTab, open_tab }
import ./clerk { botch_round, work_round }
import ./course { Course }
import ./mistakes { Stage }
import ./papers { Papers }

pub fn save_of(tab: BrowserTab) -> Text {
  tab.stored(:local, "course") else panic("nothing was saved")
}

// The tab takes this for another tab's save. A frozen tab doesn't hear of one.
pub fn plant(tab: BrowserTab, save: Str, is_heard: Bool = true) {
  tab.store(:local, "course", save, is_heard: is_heard)
}

pub fn open_save(save: Str) -> BrowserTab {
  tab = open_tab("/")
  plant(tab, save)
  tab.reload()
  tab
}

// A save of a new course that's been put at this stage. Its first children have these papers.
pub fn save_at(stage: Stage, course: Course, bundles: [Papers] = []) -> Text {
  var cases = course.round.cases
  for line, papers in bundles { cases[line].papers = papers }

  json.encode(course)
    .replace(json.encode(course.round.cases), json.encode(cases))
    .replace(`"stage":"basics"`, `"stage":` + json.encode(stage))
}

// An address, and the controls there that lead to one of office.stet's calls that save.
pub const ways_to_save: List<(Text, Text)> = [
  ("/", "Present"),
  ("/", "Hint"),
  ("/", "Hand in"),
  ("/", "Next: twin cases"),
  ("/", "Try it again"),
  ("/report", "Practice: A late slip beats the roll"),
  ("/report", "Start over, Wipe it"),
  ("/rules", "Add a period, Save rules"),
]

// A tab that has saved something, and in which these controls can be pressed.
pub fn about_to_save(address: Str, controls: Str) -> BrowserTab {
  tab = open_tab("/")
  tab.click("Hint")
  if controls.starts_with("Next") { work_round(tab) }
  if controls.starts_with("Try") { botch_round(tab) }
  tab.visit(address)
  tab
}

// The page wrote this before Course had any claims. The clerk has one star, and has had a hint on
// the twins that they've just begun.
pub const earlier_save: Text = [
  `{"round":{"school":{"name":"Larkfield School","bells":[{"from":530,"to":580},`,
  `{"from":585,"to":635},{"from":660,"to":715},{"from":720,"to":770},{"from":820,"to":870},`,
  `{"from":875,"to":925}],"morning_periods":4,"grace":5,"closes_after":25,"note_days":3,`,
  `"also_accepts":["funeral","festival"],"calls_about_lates":false},"today":20,`,
  `"kind":{"twins":"roll_beats_slip"},"cases":[{"pupil":{"given":"Hana","family":"Lam"},`,
  `"papers":{"day":20,"ticks":[false,true,true,true,true,true],"slip":537}},`,
  `{"pupil":{"given":"Zoe","family":"Lam"},`,
  `"papers":{"day":20,"ticks":[false,true,true,true,true,true]}}],`,
  `"entries":[{"codes":["late",null,null,null,null,null]},`,
  `{"codes":[null,null,null,null,null,null]}],"hints":[{"line":0,"column":0}],`,
  `"is_handed_in":false},"seed":788639468,"card":{"standings":[["note_covers_day","learned"]]},`,
  `"stage":"basics","has_passed_register":false,"due":["roll_beats_slip"],"history":[`,
  `{"kind":"register","right_lines":4,"lines":5,"missing":2,"overlooked":1,"has_passed":false},`,
  `{"kind":{"twins":"note_covers_day"},"right_lines":2,"lines":2,"missing":1,"overlooked":0,`,
  `"has_passed":true}]}`,
].join("")

// The page wrote this at "The register is yours", before there was a book. Its record has been cut
// to the first round.
pub const finished_save: Text = [
  `{"round":{"school":{"name":"Larkfield School","bells":[{"from":530,"to":580},{"from":585,`,
  `"to":635},{"from":660,"to":715},{"from":720,"to":770},{"from":820,"to":870},{"from":875,`,
  `"to":925}],"morning_periods":4,"grace":5,"closes_after":25,"note_days":3,`,
  `"also_accepts":["funeral","festival"],"calls_about_lates":false},"today":27,`,
  `"kind":{"twins":"any_reason_will_do"},"cases":[{"pupil":{"given":"Gus","family":"Quinn"},`,
  `"papers":{"day":27,"ticks":[false,false,false,false,false,false],"note":{"reason":"funeral",`,
  `"span":"all_day","received":27}}},{"pupil":{"given":"Hana","family":"Quinn"},`,
  `"papers":{"day":27,"ticks":[false,false,false,false,false,false],"note":{"reason":"wedding",`,
  `"span":"all_day","received":27}}}],"entries":[{"codes":["excused","excused","excused",`,
  `"excused","excused","excused"],"call":"no_call"},{"codes":["unexcused","unexcused",`,
  `"unexcused","unexcused","unexcused","unexcused"],"call":"home"}],"hints":[],`,
  `"is_handed_in":true},"seed":416678007,"card":{"standings":[["note_covers_day","learned"],`,
  `["roll_beats_slip","learned"],["missing_can_wait","learned"],["back_means_fine","learned"],`,
  `["any_slip_is_late","learned"],["register_never_closes","learned"],["roll_beats_trip",`,
  `"learned"],["list_is_head_count","learned"],["half_is_whole","learned"],`,
  `["half_ends_at_noon","learned"],["note_beats_roll","learned"],["deadline_ignored",`,
  `"learned"],["weekends_count","learned"],["any_reason_will_do","learned"]]},`,
  `"stage":"belated","has_passed_register":true,"due":[],"history":[{"kind":"register",`,
  `"right_lines":5,"lines":5,"missing":2,"overlooked":0,"has_passed":true}]}`,
].join("")

// The page wrote this before there were other tries, with a T in Nia's first period.
pub const marked_save: Text = [
  `{"round":{"school":{"name":"Larkfield School","bells":[{"from":530,"to":580},{"from":585,`,
  `"to":635},{"from":660,"to":715},{"from":720,"to":770},{"from":820,"to":870},{"from":875,`,
  `"to":925}],"morning_periods":4,"grace":5,"closes_after":25,"note_days":3,`,
  `"also_accepts":["funeral","festival"],"calls_about_lates":false},"today":20,`,
  `"kind":"register","cases":[{"pupil":{"given":"Milo","family":"Gill"},"papers":{"day":20,`,
  `"ticks":[false,false,false,false,false,true],"note":{"reason":"doctor",`,
  `"span":{"between":{"from":540,"to":860}},"received":20}}},{"pupil":{"given":"Nia",`,
  `"family":"Ito"},"papers":{"day":20,"ticks":[false,false,false,false,false,false],`,
  `"note":{"reason":"dentist","span":{"between":{"from":535,"to":630}},"received":20}}},`,
  `{"pupil":{"given":"Idris","family":"Lam"},"papers":{"day":20,"ticks":[true,false,false,false,`,
  `false,false]}},{"pupil":{"given":"Otto","family":"Novak"},"papers":{"day":20,"ticks":[false,`,
  `true,true,true,true,true],"slip":541}},{"pupil":{"given":"Hana","family":"Okafor"},`,
  `"papers":{"day":20,"ticks":[true,true,true,false,false,true]}}],`,
  `"entries":[{"codes":["excused","excused","excused","excused","excused","present"],`,
  `"call":"no_call"},{"codes":["trip","excused","unexcused","unexcused","unexcused",`,
  `"unexcused"],"call":"alarm"},{"codes":["present","unexcused","unexcused","unexcused",`,
  `"unexcused","unexcused"],"call":"alarm"},{"codes":["late","present","present","present",`,
  `"present","present"],"call":"no_call"},{"codes":["present","present","present","unexcused",`,
  `"unexcused","present"],"call":"home"}],"hints":[],"is_handed_in":true},"seed":5,`,
  `"card":{"standings":[]},"stage":"basics","has_passed_register":true,"due":["note_covers_day",`,
  `"roll_beats_slip"],"history":[{"kind":"register","right_lines":4,"lines":5,"missing":2,`,
  `"overlooked":0,"has_passed":true}]}`,
].join("")
