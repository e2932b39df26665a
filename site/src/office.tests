// What the page makes of a save that an earlier page wrote, or that it can't read.
import test_tabs { css, open_tab, wait }
import ./clerk { expect_offer_of_stage_five, first_answers, on_card, standing, status, written }
import ./saves {
  about_to_save, earlier_save, finished_save, marked_save, open_save, plant, save_of, ways_to_save,
}

with test_tabs

test "progress that an earlier page saved keeps its star, its marks and its hint" {
  tab = open_save(earlier_save)
  expect written(tab, 1) == "L"
  clerk.hand_in(tab, ["PPPPP N", "UPPPPP C"])
  expect tab.has_text(css(".finding"), "Both right, but with a hint")
  expect tab.texts(css(".stars small")) == ["1 of 17 rules learned"]
}

test "an earlier save keeps its stage and pass, and the call about lateness starts Untested" {
  tab = open_save(
    earlier_save
      .replace(`"calls_about_lates":false`, `"calls_about_lates":true`)
      .replace(`"basics","has_passed_register":false`, `"trips","has_passed_register":true`)
  )
  expect standing(tab, "A late mark means a call") == "Untested"
  expect tab.texts(css(".stage, .stars small"))
    == ["Stage 2 of 5 · Bells and trips", "1 of 18 rules learned"]
  tab.press("p")
  expect save_of(tab).contains(`"has_passed_register":true`)
}

test "a saved Not yet stays so, even after more hinted twins" {
  not_yet = `"standings":[["roll_beats_slip","unsettled"],`
  tab = open_save(earlier_save.replace(`"standings":[`, not_yet))
  expect standing(tab, "A late slip beats the roll") == "Not yet"
  clerk.hand_in(tab, ["PPPPP N", "UPPPPP C"])
  expect tab.has_text(css(".finding"), "Both right, but with a hint")
  expect standing(tab, "A late slip beats the roll") == "Not yet"
}

test "a course that was finished before the book keeps all that it had, and has a stage to go" {
  tab = open_save(finished_save)
  expect tab.texts(css(".stage, .pupil"))
    == ["Stage 4 of 5 · Belated notes", "Gus Quinn", "Hana Quinn"]
  expect_offer_of_stage_five(tab)
  tab.click("Move up: Comings and goings")
  expect on_card(tab, "[data-standing]")
    == List<Text>.filled(14, "Learned") + List<Text>.filled(3, "Untested")
}

test "an earlier page's save of a marked round offers another try, and keeps its record" {
  tab = open_save(marked_save)
  expect tab.texts(css(".remarks button")) == ["Next: twin cases", "Try it again"]
  expect tab.count(css(".try")) == 0
  tab.click("Try it again")
  expect status(tab) == ["Second try", "7 boxes to go"]
  clerk.hand_in(tab, ["EEUUUU A"])
  expect on_card(tab, ".stats dd") == ["0 of 17", "1 of 1", "4 of 5", "2 of 2"]
}

test "a save with twins for a rule that the clerk hasn't reached is set aside" {
  field = each(`"twins":`, `"due":[`)
  edited = earlier_save.replace(field + `"roll_beats_slip"`, field + `"weekends_count"`)
  tab = open_save(edited)
  expect tab.texts(css(".stars small")) == ["0 of 17 rules learned"]
  tab.press("e")
  expect written(tab, 1) == "E" and tab.stored(:local, "course.unread") == edited
}

test "a save whose round couldn't have been dealt is set aside" {
  (was, now) = each(
    (`"closes_after":25`, `"closes_after":5`),
    (`"ticks":[false,true,`, `"ticks":[false,`),
    (`["late",null,`, `["late",`),
    (`true],"slip":537`, `false],"slip":537`),
  )
  tab = open_save(earlier_save.replace(was, now))
  expect tab.texts(css(".stars small")) == ["0 of 17 rules learned"]
}

const unread_notice =
  "Your saved progress and your school's rules couldn't be read, so the course has started afresh."

test "a save that can't be read is set aside, with a notice that can be dismissed" {
  tab = open_tab("/")
  expect not tab.is_visible(unread_notice)
  clerk.hand_in(tab, first_answers)
  whole = save_of(tab)
  plant(tab, whole[..200], is_heard: false)
  tab.reload()
  expect tab.is_visible("35 boxes to go") and tab.is_visible(unread_notice)

  tab.click("Dismiss")
  tab.press("e")
  expect not tab.is_visible(unread_notice)
  tab.reload()
  expect written(tab, 1) == "E" and not tab.is_visible(unread_notice)
  expect tab.stored(:local, "course.unread") == whole[..200]
}

test "a tab that has no course yet shows that notice if it hears of a save that it can't read" {
  tab = open_tab("/")
  plant(tab, "\{")
  expect tab.is_visible(unread_notice)
}

test "that notice outlasts time, saves, other screens and other toasts, but not a reload" {
  tab = open_save("\{")
  tab.press("e")
  for _ in 0..4 { tab.click("Hand in") }

  for screen in ["Report card", "School rules", "Desk"] {
    tab.click(screen)
    wait(1h)
    expect tab.count(css(".toast", showing: unread_notice)) == 1
  }

  tab.reload()
  expect not tab.is_visible(unread_notice)
}

test "however a tab comes upon a save that it can't read, it keeps its course or says so, once" {
  (address, controls) = ways_to_save[each(0..ways_to_save.size)]
  found_by = each("reloading", "hearing", "saving")
  tab = about_to_save(address, controls)
  plant(tab, save_of(tab).replace(`"grace":5`, `"grace":9`))
  if address == "/rules" { tab.reload() }
  plant(tab, "\{", is_heard: found_by == "hearing")
  if found_by == "reloading" { tab.reload() }
  if found_by == "saving" {
    for control in controls.split_text(", ") { tab.click(control) }
  }

  for control in ["Report card", "Start over", "Wipe it"] { tab.click(control) }

  expect (tab.texts(css(".desk-card b"))[0], tab.count(css(".toast", showing: unread_notice)))
    == if found_by == "reloading" { ("5 minutes", 1) } else { ("9 minutes", 0) }
  expect tab.stored(:local, "course.unread") == "\{"
}
