// Stage 5, from the end of the old course to being ready.
import test_tabs { BrowserTab, css, open_tab }
import ./clerk {
  confusions, finish_course, none_at_all, none_named, on_card, practice, standing, work_round,
}
import ./reader { Belief, Policy }

with test_tabs

// The page wrote this at "The register is yours", before there was a book. Its record has been cut
// to the first round.
const finished_save: List<Text> = [
  `{"round":{"school":{"name":"Larkfield School","bells":[{"from":530,"to":580},{"from":585,`,
  `"to":635},{"from":660,"to":715},{"from":720,"to":770},{"from":820,"to":870},{"from":875,`,
  `"to":925}],"morning_periods":4,"grace":5,"closes_after":25,"note_days":3,`,
  `"also_accepts":["funeral","festival"],"calls_about_lates":false},"today":27,`,
  `"kind":{"twins":"any_reason_will_do"},"cases":[{"pupil":{"given":"Gus","family":"Quinn"},`,
  `"papers":{"day":27,"ticks":[false,false,false,false,false,false],"note":{"reason":"funeral",`,
  `"span":"all_day","received":27}}},{"pupil":{"given":"Hana","family":"Quinn"},`,
  `"papers":{"day":27,"ticks":[false,false,false,false,false,false],"note":{"reason":"wedding",`,
  `"span":"all_day","received":27}}}],"entries":[{"codes":["excused","excused","excused",`,
  `"excused","excused","excused"],"call":"no_call"},{"codes":["unexcused","unexcused",`,
  `"unexcused","unexcused","unexcused","unexcused"],"call":"home"}],"hints":[],`,
  `"is_handed_in":true},"seed":416678007,"card":{"standings":[["note_covers_day","learned"],`,
  `["roll_beats_slip","learned"],["missing_can_wait","learned"],["back_means_fine","learned"],`,
  `["any_slip_is_late","learned"],["register_never_closes","learned"],["roll_beats_trip",`,
  `"learned"],["list_is_head_count","learned"],["half_is_whole","learned"],`,
  `["half_ends_at_noon","learned"],["note_beats_roll","learned"],["deadline_ignored",`,
  `"learned"],["weekends_count","learned"],["any_reason_will_do","learned"]]},`,
  `"stage":"belated","has_passed_register":true,"due":[],"history":[{"kind":"register",`,
  `"right_lines":5,"lines":5,"missing":2,"overlooked":0,"has_passed":true}]}`,
]

fn open_finished_save() -> BrowserTab {
  tab = open_tab("/")
  tab.store(:local, "course", finished_save.join(""))
  tab.reload()
  tab
}

fn expect_offer_of_stage_five(tab: BrowserTab) {
  expect tab.texts(css(".stars small, .next"))
    == ["14 of 17 rules learned", "Move up: Comings and goings"]
  expect tab.count(css(".farewell")) == 0 and confusions(tab) == [none_named]
}

// How many of the round's folders have the book.
fn count_books(tab: BrowserTab) -> Int {
  var books = 0
  names = tab.texts(css(".pupil"))
  for name in reverse names {
    tab.click(name)
    books += tab.count(css(".sign-outs"))
  }

  books
}

test "the book comes after 8 registers and 14 pairs, and takes 2 and 3 more to learn" {
  set_time_limit(5m)
  tab = open_tab("/")
  var sizes = List<Int>()
  for round in 1..=27 {
    (lines, books) = (tab.count(css(".pupil")), count_books(tab))
    sizes.push(lines)
    expect if round <= 22 { books == 0 } else { books >= 2 }
    work_round(tab)
    if round == 22 { expect_offer_of_stage_five(tab) }
    if round < 27 { tab.click(css(".next")) }
  }

  expect sizes[..22].count(it => it == 5) == 8 and sizes[22..] == [5, 2, 2, 5, 2]
  expect tab.texts(css(".stars small")) == ["17 of 17 rules learned"]
  expect confusions(tab) == [none_at_all]
}

test "a course that was finished before the book keeps all that it had, and has a stage to go" {
  tab = open_finished_save()
  expect tab.texts(css(".stage, .pupil"))
    == ["Stage 4 of 5 · Belated notes", "Gus Quinn", "Hana Quinn"]
  expect_offer_of_stage_five(tab)
  tab.click("Move up: Comings and goings")
  expect on_card(tab, "[data-standing]")
    == List<Text>.filled(14, "Learned") + List<Text>.filled(3, "Untested")
}

// Hands in the round as a believer would mark it, and returns whether that got any line wrong.
fn work_as_believer(tab: BrowserTab, belief: Belief) -> Bool {
  work_round(tab, Policy { belief })
  tab.count(css("ins")) > 0
}

test "each of the book's mistakes is suspected, confirmed by its twins, and then unlearned" {
  set_time_limit(5m)
  (belief, rule, words) = each(
    (Belief.trusts_ticks, "The book beats the roll", "a teacher's tick outranks the sign-out book"),
    (
      Belief.excuses_rest_of_day,
      "Back in means back in class",
      "signing out excuses the rest of the day",
    ),
    (Belief.trusts_any_adult, "Only a contact may collect", "any adult may sign a child out"),
  )
  tab = open_finished_save()
  tab.click("Move up: Comings and goings")
  finish_course(tab)
  while not work_as_believer(tab, belief) { tab.click("Next register") }

  expect confusions(tab) == ["May think that {words}."]
  tab.click("Next: twin cases")
  expect work_as_believer(tab, belief)
  expect tab.has_text(css(".lesson"), "{rule}.") and tab.texts(css(".track .out")).size == 2
  expect standing(tab, rule) == "Confused"
  expect confusions(tab) == ["Thinks that {words}."]

  practice(tab, rule)
  work_round(tab)
  expect standing(tab, rule) == "Learned"
}
