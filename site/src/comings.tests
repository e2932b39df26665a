// Stage 5, from the end of the old course to being ready.
import test_tabs { BrowserTab, css, open_tab }
import ./clerk {
  confusions, finish_course, none_at_all, none_named, on_card, practice, standing, work_round,
}
import ./reader { Belief, Policy }
import ./saves { finished_save, open_save }

with test_tabs

fn expect_offer_of_stage_five(tab: BrowserTab) {
  expect tab.texts(css(".stars small, .next"))
    == ["14 of 17 rules learned", "Move up: Comings and goings"]
  expect tab.count(css(".farewell")) == 0 and confusions(tab) == [none_named]
}

// How many of the round's folders have the book.
fn count_books(tab: BrowserTab) -> Int {
  var books = 0
  names = tab.texts(css(".pupil"))
  for name in reverse names {
    tab.click(name)
    books += tab.count(css(".sign-outs"))
  }

  books
}

test "the book comes after 8 registers and 14 pairs, and takes 2 and 3 more to learn" {
  set_time_limit(5m)
  tab = open_tab("/")
  var sizes = List<Int>()
  for round in 1..=27 {
    (lines, books) = (tab.count(css(".pupil")), count_books(tab))
    sizes.push(lines)
    expect if round <= 22 { books == 0 } else { books >= 2 }
    work_round(tab)
    if round == 22 { expect_offer_of_stage_five(tab) }
    if round < 27 { tab.click(css(".next")) }
  }

  expect sizes[..22].count(it => it == 5) == 8 and sizes[22..] == [5, 2, 2, 5, 2]
  expect tab.texts(css(".stars small")) == ["17 of 17 rules learned"]
  expect confusions(tab) == [none_at_all]
}

test "a course that was finished before the book keeps all that it had, and has a stage to go" {
  tab = open_save(finished_save)
  expect tab.texts(css(".stage, .pupil"))
    == ["Stage 4 of 5 · Belated notes", "Gus Quinn", "Hana Quinn"]
  expect_offer_of_stage_five(tab)
  tab.click("Move up: Comings and goings")
  expect on_card(tab, "[data-standing]")
    == List<Text>.filled(14, "Learned") + List<Text>.filled(3, "Untested")
}

// Hands in the round as a believer would mark it, and returns whether that got any line wrong.
fn work_as_believer(tab: BrowserTab, belief: Belief) -> Bool {
  work_round(tab, Policy { belief })
  tab.count(css("ins")) > 0
}

test "each of the book's mistakes is suspected, confirmed by its twins, and then unlearned" {
  set_time_limit(5m)
  (belief, rule, words) = each(
    (Belief.trusts_ticks, "The book beats the roll", "a teacher's tick outranks the sign-out book"),
    (
      Belief.excuses_rest_of_day,
      "Back in means back in class",
      "signing out excuses the rest of the day",
    ),
    (Belief.trusts_any_adult, "Only a contact may collect", "any adult may sign a child out"),
  )
  tab = open_save(finished_save)
  tab.click("Move up: Comings and goings")
  finish_course(tab)
  while not work_as_believer(tab, belief) { tab.click("Next register") }

  expect confusions(tab) == ["May think that {words}."]
  tab.click("Next: twin cases")
  expect work_as_believer(tab, belief)
  expect tab.has_text(css(".lesson"), "{rule}.") and tab.texts(css(".track .out")).size == 2
  expect standing(tab, rule) == "Confused"
  expect confusions(tab) == ["Thinks that {words}."]

  practice(tab, rule)
  work_round(tab)
  expect standing(tab, rule) == "Learned"
}
