// The words for a half day, which depend on whether the school's day spans noon.
import json
import test_tabs { BrowserTab, css, open_tab }
import ./calendar { at, clock_time }
import ./clerk { hand_in, practice, type_lines }
import ./course { Course }
import ./helpers { noted, random_school }
import ./papers { Papers, Span }
import ./reader { Policy, read_folder }
import ./saves { open_save, plant, save_at, save_of }

with test_tabs

// Six periods of 40 minutes with lunch after the third, but for the last, which ends at
// `last_bell`.
fn open_school(first_bell: Int, last_bell: Int) -> BrowserTab {
  tab = open_tab("/rules")
  for period in 1..=6 {
    from = first_bell + 45 * (period - 1)
    tab.type("Period {period} starts", clock_time(from).pad_start(5, '0'))
    to = if period == 6 { last_bell } else { from + 40 }
    tab.type("Period {period} ends", clock_time(to).pad_start(5, '0'))
  }

  tab.type("Lunch comes after period", "3")
  tab.click("Save rules")
  tab
}

const half_day_words: List<Text> = ["morning", "afternoon", "until lunch", "after lunch"]

fn words_in(tab: BrowserTab, selector: Str) -> List<Text> {
  shown = tab.texts(css(selector)).join(" ").lower_ascii()
  half_day_words.filter(words => shown.contains(words))
}

test "a whole course at a morning school says until lunch and after lunch, and can be marked" {
  set_time_limit(5m)
  tab = open_school(at(7, 30), at(11, 55))
  var seen = Set<Text>()
  loop {
    for _ in 0..tab.count(css(".pupil")) {
      for words in words_in(tab, "main") { seen.add(words) }
      type_lines(tab, [read_folder(tab, Policy {})])
    }

    tab.click("Hand in")
    expect tab.texts(css("ins")) == []
    for words in words_in(tab, "main") { seen.add(words) }
    if tab.count(css(".farewell")) > 0 { break }
    tab.click(css(".next"))
  }

  expect seen == Set.of(["until lunch", "after lunch"])
}

test "notes, the introduction and the handbook say morning and afternoon only if the day has both" {
  (first_bell, last_bell, words) = each(
    (at(7, 30), at(11, 55), ["until lunch", "after lunch"]),
    (at(7, 30), at(12, 0), ["until lunch", "after lunch"]),
    (at(12, 0), at(16, 25), ["until lunch", "after lunch"]),
    (at(7, 30), at(12, 5), ["all morning", "all afternoon"]),
    (at(11, 59), at(16, 24), ["all morning", "all afternoon"]),
  )
  tab = open_school(first_bell, last_bell)
  course = json.try_decode<Course>(save_of(tab)) else panic("the save can't be read")
  for half, span in [Span.morning, :afternoon] {
    papers = Papers { ..noted("x//xxx", span, :illness), slip: first_bell + 23 }
    plant(tab, save_at(:half_days, course, [papers]))
    expect tab.texts(css(".note .span")) == [words[half]]
  }

  tab.click("Open the handbook")
  names = words.map(it => it.replace("all ", ""))
  expect words_in(tab, ".instruction") == names and words_in(tab, ".handbook") == names
  tab.click("Close")
  hand_in(tab, ["LPPEEE N", "TDA", "TDA", "TDA", "TDA"])
  expect tab.count(css("tbody tr:nth-child(1).right")) == 1
}

test "at any school, no screen speaks of a morning or an afternoon unless the day has both" {
  seed = each(0..20)
  school = random_school(seed)
  tab = open_save(save_at(:half_days, Course(school, seed)))
  tab.click("Open the handbook")
  var shown = words_in(tab, "main, .handbook")
  tab.click("Close")
  practice(tab, "Half a day is only half")
  hand_in(tab, ["TDA", "TDA"])
  shown += words_in(tab, "main")

  has_both =
    school.bells.any(it => it.from < at(12, 0)) and school.bells.any(it => it.to > at(12, 0))
  expect shown.any(it => it is "morning" | "afternoon") == has_both
  expect shown.any(it => it is "until lunch" | "after lunch") != has_both
}
