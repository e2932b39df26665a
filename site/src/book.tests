// Stage 5 on the page: the sign-out book, its three rules, and its papers on a phone.
import json
import test_tabs { BoundingBox, BrowserTab, css, open_tab, wait }
import ./calendar { Hours, at }
import ./clerk {
  confusions, expect_offer_of_stage_five, finish_course, hand_in, none_at_all, practice, score,
  standing, work_round, written,
}
import ./course { Course }
import ./helpers { noted, rolls, signed_out }
import ./papers { Papers, Trip }
import ./reader { Belief, Policy }
import ./round { Case }
import ./saves { finished_save, open_save, save_at }
import ./school { larkfield }

with test_tabs

test "the handbook and the stamps' captions cover the book" {
  tab = open_tab("/")
  expect tab.texts(css(".stamps small"))[3..] == [
    "good note or book entry",
    "no good excuse",
    "nothing to raise",
    "any U, or left with a non-contact",
    "missing, or still with a non-contact",
  ]

  tab.click("Open the handbook")
  expect tab.texts(css(".handbook li b"))[..4]
    == ["Trips.", "The sign-out book.", "Late slips.", "Rolls."]
  expect tab.has_text(css("dialog"), "The line has a U, or someone who isn't on the card signed")
}

// Opens a register at stage 5, whose first children have these papers. The rest were in all day.
fn open_register(bundles: [Papers]) -> BrowserTab {
  everyone = List.filled_by(5, line => bundles.get(line) else rolls("//////"))
  open_save(save_at(:sign_outs, Course(larkfield(), 5), everyone))
}

test "a folder shows the child's entry among others, in order, with their contact card" {
  tab = open_register([signed_out("/xx///", at(11, 20), :funeral, :carer, at(13, 45))])
  expect tab.texts(css(".sign-outs th")) == ["Pupil", "Out", "Reason", "Signed by", "Back"]
  expect tab.texts(css(".sign-outs td")).chunks(5).map(row => row.join(", ")) == [
    "Hugo Marsh, 10:26, the dentist, Carla Marsh, 11:30",
    "Milo Gill, 11:20, a funeral, Mei Costa, 13:45",
    "Mina Park, 12:02, the doctor, Ben Hale, 13:38",
    "Leo Stone, 14:10, illness, Dev Stone, —",
  ]
  expect tab.texts(css(".contacts li")) == ["Jamal Gill", "Mei Costa"]
  expect tab.count(css(".nothing-else")) == 0
  tab.click("Nia Ito")
  expect tab.count(css(".sign-outs, .contacts")) == 0 and tab.count(css(".nothing-else")) == 1
}

test "a clerk who reads only the screen gets the book's hardest cases right" {
  trip = Trip { hours: Hours { from: at(9, 45), to: at(11, 55) }, is_counted: true }
  note = noted("", :afternoon, :doctor).note
  tab = open_register([
    signed_out("/xxxxx", at(9, 42), back: at(10, 50)),
    signed_out("//////", at(11, 10), back: at(11, 50)),
    Papers { ..signed_out("////xx", at(13, 0), :doctor, :namesake, at(14, 32)), note },
    Papers { ..signed_out("x/xxxx", at(11, 58), :illness, :carer), slip: at(9, 0) },
    Papers { ..signed_out("xxx/xx", at(13, 0), :funeral, :neighbor), slip: at(9, 0), trip },
  ])
  work_round(tab)
  expect score(tab) == "5 of 5 lines right. You need 4. Passed"
}

test "no call for a child who left off the card fails the register, and leaves a confusion" {
  tab = open_register([signed_out("//////", at(15, 0), :doctor, :namesake)])
  hand_in(tab, List<Text>.filled(5, "PDN"))
  expect score(tab) == "4 of 5 lines right. You need 4. Failed"
  expect confusions(tab) == ["May think that any adult may sign a child out."]
}

// How many of the round's folders have the book.
fn count_books(tab: BrowserTab) -> Int {
  var books = 0
  names = tab.texts(css(".pupil"))
  for name in reverse names {
    tab.click(name)
    books += tab.count(css(".sign-outs"))
  }

  books
}

test "the book comes after 8 registers and 14 pairs, and takes 2 and 3 more to learn" {
  set_time_limit(5m)
  tab = open_tab("/")
  var sizes = List<Int>()
  for round in 1..=27 {
    (lines, books) = (tab.count(css(".pupil")), count_books(tab))
    sizes.push(lines)
    expect if round <= 22 { books == 0 } else { books >= 2 }
    work_round(tab)
    if round == 22 { expect_offer_of_stage_five(tab) }
    if round < 27 { tab.click(css(".next")) }
  }

  expect sizes[..22].count(it => it == 5) == 8 and sizes[22..] == [5, 2, 2, 5, 2]
  expect tab.texts(css(".stars small")) == ["17 of 17 rules learned"]
  expect confusions(tab) == [none_at_all]
}

// Hands in the round as a believer would mark it, and returns whether that got any line wrong.
fn work_as_believer(tab: BrowserTab, belief: Belief) -> Bool {
  work_round(tab, Policy { belief })
  tab.count(css("ins")) > 0
}

test "each of the book's mistakes is suspected, confirmed by its twins, and then unlearned" {
  set_time_limit(5m)
  (belief, rule, words) = each(
    (Belief.trusts_ticks, "The book beats the roll", "a teacher's tick outranks the sign-out book"),
    (
      Belief.excuses_rest_of_day,
      "Back in means back in class",
      "signing out excuses the rest of the day",
    ),
    (Belief.trusts_any_adult, "Only a contact may collect", "any adult may sign a child out"),
  )
  tab = open_save(finished_save)
  tab.click("Move up: Comings and goings")
  finish_course(tab)
  while not work_as_believer(tab, belief) { tab.click("Next register") }

  expect confusions(tab) == ["May think that {words}."]
  tab.click("Next: twin cases")
  expect work_as_believer(tab, belief)
  expect tab.has_text(css(".lesson"), "{rule}.") and tab.texts(css(".track .out")).size == 2
  expect standing(tab, rule) == "Confused"
  expect confusions(tab) == ["Thinks that {words}."]

  practice(tab, rule)
  work_round(tab)
  expect standing(tab, rule) == "Learned"
}

fn bottom(box: BoundingBox) -> F64 { box.y + box.height }

// Scrolls a paper to just under the chosen line, and checks what's on a screen of 390 by 800.
fn expect_in_view(tab: BrowserTab, paper: Str) {
  tab.scroll_by(css(".stamps"), 0.0, tab.bounding_box(paper).y - 90.0)
  wait(1s)
  (line, shown, stamps) = (
    tab.bounding_box(css("tr.current")),
    tab.bounding_box(paper),
    tab.bounding_boxes(css(".stamps button")),
  )
  expect line.y >= 0.0
    and bottom(line) <= shown.y
    and bottom(shown) <= tab.bounding_box(css(".tray")).y
  expect shown.x >= 0.0 and shown.x + shown.width <= 390.0
  expect stamps.size == 8 and stamps.all(stamp => bottom(stamp) <= 800.0)
  expect not tab.overflows_horizontally(css("html"))
}

// How far down a paper and the stamps are. It's in whole pixels, since a hint rewords the heading
// and the browser makes up for that only to within a fraction of one.
fn places(tab: BrowserTab, paper: Str) -> (F64, F64) {
  (tab.bounding_box(paper).y.round(), tab.bounding_box(css(".stamps")).y.round())
}

test "on a phone, the chosen line and the stamps stay in view while each paper is read" {
  (name, line) = each(("Milo Gill", 1), ("Hana Okafor", 5))
  trip = Trip { hours: Hours { from: at(9, 45), to: at(11, 55) }, is_counted: true }
  entered = signed_out("xxx/xx", at(13, 0), :festival, :namesake, at(14, 50))
  thickest = Papers { ..entered, slip: at(9, 0), trip, note: noted("", :afternoon).note }
  tab = open_register(List.filled(5, thickest))
  tab.resize(390, 800)
  tab.click(name)
  wait(1s)
  for i, selector in [".rolls", ".slip", ".note", ".folder .trip", ".sign-outs", ".contacts"] {
    paper = css(selector)
    expect_in_view(tab, paper)
    before = places(tab, paper)
    tab.click("Hint")
    expect places(tab, paper) == before
    if i % 2 == 0 { tab.click("Excused") } else { tab.press("e") }
    expect places(tab, paper) == before
  }

  expect written(tab, line) == "E E E E E E"
  expect not tab.overflows_horizontally(css(".sign-outs div:has(> table)"))
}
