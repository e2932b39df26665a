import random
import ./calendar { Hours, at }
import ./card { Standing }
import ./helpers { answered, noted, random_school, rolls, sprawling_school, strict_school }
import ./mistakes { mistaken_marking }
import ./pen { Stroke }
import ./school { Reason, larkfield }
import ./twins { is_trap_for }

// Marks the round as a clerk would who holds this mistaken rule, or none, and hands it in.
fn sit(edit course: Course, belief: Mistake? = none) {
  round = copy course.round
  for line, case in round.cases {
    marking = if belief is some(mistake) {
      mistaken_marking(mistake, round.school, case.papers)
    } else {
      round.answer(line)
    }

    for column, code in marking.codes { course.write_code(Spot { line, column }, code) }
    course.write_call(line, marking.call)
  }

  course.hand_in()
}

test "a perfect clerk finishes in ten registers and seventeen pairs of twins" {
  var course = Course(larkfield(), 1)
  for seed in 0..27 {
    expect not course.is_complete()
    course.deal_next(seed)
    sit(edit course)
  }

  expect course.is_complete() and course.registers().size == 10
}

test "the course can be finished at any school, and goes on afterward" (seed: u16) {
  var course = Course(each(random_school(seed), sprawling_school(seed)), seed)
  for step in 0..31 {
    course.deal_next(step + seed)
    sit(edit course)
  }

  expect course.is_complete() and course.round.kind == :register
}

test "a mistaken rule is found, holds the clerk back, and returns until it's unlearned" {
  (school, belief) = (each(larkfield(), strict_school()), Mistake.all[each(0..18)])
  if not belief.matters_at(school) { return }
  var course = Course(school, 1)
  for seed in 0..55 {
    course.deal_next(seed)
    if course.round.kind == :register and course.card.standing(belief) == :confirmed {
      expect course.round.cases.any(case => is_trap_for(belief, school, case.papers))
    }

    sit(edit course, belief)
  }

  expect Mistake.all.filter(it => course.card.standing(it) == :confirmed) == [belief]
  expect Int(course.stage) <= Int(belief.stage) and not course.is_complete()
  for seed in 55..90 {
    course.deal_next(seed)
    sit(edit course)
  }

  expect course.is_complete()
}

test "a perfect register learns nothing, and nor do twins with a hint" {
  var course = Course(larkfield(), 1)
  sit(edit course)
  course.deal_next(2)
  course.take_hint(Spot { line: 1, column: 0 })
  sit(edit course)
  expect course.unlearned().size == 4
  expect course.card.standing(:note_covers_day) == :unsettled
}

test "practicing again doesn't bring back the pair that was just hinted" {
  var course = Course(larkfield(), 1)
  course.practice(:missing_can_wait, 2)
  course.take_hint(Spot { line: 0, column: 6 })
  hinted = course.round.cases.map(case => case.papers)
  course.practice(:missing_can_wait, each(3..20))
  expect not course.round.cases.any(case => hinted.has(case.papers))
}

// At a small school, a register can leave no pair in which both twins are new.
test "at any school, twins repeat neither of the last pair, and their trap is never a repeat" (
  seed: u16,
  stage: Stage,
) {
  school = each(larkfield(), random_school(seed), sprawling_school(seed))
  var course = Course { ..Course(school, seed), stage }
  for tested in syllabus(school, stage) {
    course.open_register(school, course.seed + 1)
    for is_due in [true, false, true] {
      before = copy course.round
      if is_due {
        sit(edit course)
        course.due = [tested]
        course.deal_next(course.seed + 1)
      } else {
        course.practice(tested, course.seed + 1)
      }

      for case in course.round.cases {
        if before.kind == :register and not is_trap_for(tested, school, case.papers) { continue }
        expect before.cases.all(seen => seen.papers != case.papers)
      }
    }
  }
}

test "a learned rule falls under suspicion again if its error comes back" {
  var course = Course(larkfield(), 1)
  register = course.round
  course.practice(:note_covers_day, 2)
  sit(edit course)
  expect course.card.has_learned(:note_covers_day)
  course.round = register
  sit(edit course, :note_covers_day)
  expect course.card.standing(:note_covers_day) == :suspected and course.due[0] == :note_covers_day
}

test "handing in twice counts once, and an open round can't be skipped" {
  var course = Course(larkfield(), 1)
  course.deal_next(2)
  expect course.seed == 1
  sit(edit course)
  course.hand_in()
  expect course.history.size == 1
}

test "changing a rule reopens just what was learned about it" {
  var course = Course(larkfield(), 1)
  for seed in 0..27 {
    course.deal_next(seed)
    sit(edit course)
  }

  course.change_school(School { ..larkfield(), name: "Hill Top" }, 30)
  expect course.is_complete()
  course.change_school(School { ..larkfield(), grace: 0, note_days: 5 }, 31)
  expect course.unlearned() == [:any_slip_is_late, :deadline_ignored, :weekends_count]
}

test "each setting reopens its own rules" {
  (school, reopened) = each(
    (School { ..larkfield(), closes_after: 20 }, "register_never_closes"),
    (strict_school(), "late_needs_no_call"),
    (School { ..larkfield(), morning_periods: 2 }, "half_ends_at_noon"),
    (School { ..larkfield(), also_accepts: [:funeral] }, "any_reason_will_do"),
    (School { ..larkfield(), also_accepts: [:festival, :funeral] }, ""),
  )
  var course = having_cleared(larkfield(), last_stage)
  course.change_school(school, 1)
  expect course.unlearned().map(it => it.name).join(" ") == reopened
}

test "a confusion is off the list for as long as its rule can't matter at the school" {
  var course = having_cleared(larkfield(), last_stage)
  course.practice(:any_reason_will_do, 1)
  sit(edit course, :any_reason_will_do)
  expect course.confusions() == [:any_reason_will_do]
  course.change_school(School { ..larkfield(), also_accepts: Reason.all }, 2)
  expect course.confusions().is_empty() and course.is_complete()
  course.change_school(larkfield(), 3)
  expect course.confusions() == [:any_reason_will_do]
}

test "twins for one rule can cast suspicion on another" {
  var course = Course(larkfield(), 1), seed = 0
  while course.round.kind == :register or course.round.answer(0).call != :alarm {
    seed += 1
    course.practice(:note_covers_day, seed)
  }

  sit(edit course, :missing_can_wait)
  expect course.card.standing(:note_covers_day) == :unsettled
  expect course.card.standing(:missing_can_wait) == :suspected
}

test "practicing a learned rule with a hint doesn't cost its star" {
  var course = Course(larkfield(), 1)
  course.practice(:roll_beats_slip, 2)
  sit(edit course)
  course.practice(:roll_beats_slip, 3)
  course.take_hint(Spot { line: 0, column: 0 })
  sit(edit course)
  expect course.card.has_learned(:roll_beats_slip)
}

test "on the missing child's own twins, no call counts just as an ordinary call does" {
  call = each("N", "C")
  (plain, codes, expected) = each(
    ("PPPUUP C", "PPPUUU", Standing.confirmed),
    ("PPPUUP C", "LPPUUU", Standing.confirmed),
    ("PPPUUP C", "PPPPPP", Standing.suspected),
    ("PPPUUP N", "PPPUUU", Standing.suspected),
    ("PPPUUP A", "PPPUUU", Standing.suspected),
  )
  pair = [rolls("///xx/"), rolls("///xxx")]
  var course = Course(larkfield(), 1)
  was_confused = each(false, true)
  if was_confused {
    course.practice(:missing_can_wait, 2)
    sit(edit course, :missing_can_wait)
  }

  course.round = answered(pair, [plain, "{codes} {call}"], :twins(:missing_can_wait))
  course.hand_in()
  expect course.card.standing(:missing_can_wait) == if was_confused { :confirmed } else { expected }
}

test "on another rule's twins, that rule takes the blame only if it's confirmed and fits the call" {
  (plain, trap, note_standing, alarm_standing) = each(
    ("EEEEEE N", "EEEEEE N", Standing.confirmed, Standing.untested),
    ("EEEEEE N", "EEEEEE C", Standing.confirmed, Standing.suspected),
    ("PEEEEE N", "EEEEEE N", Standing.unsettled, Standing.suspected),
    ("EEEEEE N", "EEUUUU N", Standing.unsettled, Standing.suspected),
  )
  dentist = noted("xxxxxx", :between(Hours { from: at(9, 0), to: at(10, 0) }))
  var course = Course(larkfield(), 1)
  course.round =
    answered([noted("xxxxxx", :all_day), dentist], [plain, trap], :twins(:note_covers_day))
  course.hand_in()
  expect course.card.standing(:note_covers_day) == note_standing
  expect course.card.standing(:missing_can_wait) == alarm_standing
}

// Each line follows a mistaken rule or none, and then any of its boxes may get a stray mark.
fn sit_carelessly(edit course: Course, edit rng: random.Rng) {
  round = copy course.round
  for line, case in round.cases {
    traps = Mistake.all.filter(it => is_trap_for(it, round.school, case.papers))
    var markings = traps.map(it => mistaken_marking(it, round.school, case.papers))
    markings.push(round.answer(line))
    marking = markings[rng.below(markings.size)]
    for column, code in marking.codes {
      stray = Code.all[rng.below(Code.all.size)]
      course.write_code(Spot { line, column }, if rng.chance(0.05) { stray } else { code })
    }

    stray = Call.all[rng.below(Call.all.size)]
    course.write_call(line, if rng.chance(0.4) { stray } else { marking.call })
  }

  course.hand_in()
}

// A clerk who has just cleared this stage without an error.
fn having_cleared(school: School, stage: Stage) -> Course {
  var course = Course(school, 0)
  while course.stage != stage or not course.has_cleared_stage() {
    course.deal_next(course.seed + 1)
    sit(edit course)
  }

  course
}

test "however a child is overlooked, a confusion remains and holds the clerk back" (
  seed: u16,
  stage: Stage,
) {
  cleared = having_cleared(random_school(seed), stage)
  rules = syllabus(cleared.round.school, stage)
  var rng = random.new(seed)
  for deal in 0..rules.size * 2 {
    var course = copy cleared
    if rules.get(deal) is some(tested) {
      course.practice(tested, deal + seed)
    } else {
      course.open_register(cleared.round.school, deal + seed)
    }

    sit_carelessly(edit course, edit rng)
    if not course.round.lines().any(line => course.round.overlooks(line)) {
      expect not course.confusions().has(:missing_can_wait)
      continue
    }

    expect not course.confusions().is_empty() and not course.is_complete()
    is_due = course.round.kind == :register and course.confusions().has(:missing_can_wait)
    expect course.due.size <= 3
    course.deal_next(seed)
    expect course.stage == stage
    if is_due { expect course.round.kind == :twins(:missing_can_wait) }
  }
}

test "a register that overlooks a child isn't a pass, and passing twins doesn't make up for it" {
  var course = Course(larkfield(), 1)
  course.round = answered(List.filled(4, rolls("//////")) + [rolls("////xx")], [
    "PPPPPP N", "PPPPPP N", "PPPPPP N", "PPPPPP N", "PPPPUU C",
  ])
  course.hand_in()
  expect course.history == [
    Outcome {
      kind: :register,
      right_lines: 4,
      lines: 5,
      missing: 1,
      overlooked: 1,
      has_passed: false,
    },
  ]

  for mistake in course.unlearned() {
    course.practice(mistake, 2)
    sit(edit course)
  }

  expect course.unlearned().is_empty() and course.promotion() is none
  course.deal_next(3)
  sit(edit course)
  expect course.promotion() == Stage.trips
}

type Deed =
  | stamp(Stroke)
  | move(down: i8, across: i8)
  | take_hint
  | hand_in
  | mark_well
  | mark_carelessly
  | try_again
  | move_on
  | practice(Mistake)
  | change_school(seed: u16)

type Deeds = List<Deed> where it.size <= 30

// A save that couldn't be read would cost the clerk all of their progress.
test "whatever a clerk does, the cursor stays in the register and the course reads back" (
  seed: u16,
  stage: Stage,
  deeds: Deeds,
) {
  var course = Course { ..Course(larkfield(), seed), stage }
  var cursor = Spot { line: 0, column: 0 }, rng = random.new(seed)
  for deed in deeds {
    dealt_by = course.seed
    match deed {
      :stamp(stroke) => cursor = pen.write(edit course, cursor, stroke)
      :move(down, across) => cursor = pen.moved(course.round, cursor, down, across)
      :take_hint => course.take_hint(cursor)
      :hand_in => course.hand_in()
      :mark_well => sit(edit course)
      :mark_carelessly => sit_carelessly(edit course, edit rng)
      :try_again => course.try_again()
      :move_on => course.deal_next(dealt_by + 1)
      :practice(mistake) => course.practice(mistake, dealt_by + 1)
      :change_school(other) => course.change_school(sprawling_school(other), dealt_by + 1)
    }

    // The desk starts each round at its first box.
    if course.seed != dealt_by { cursor = Spot { line: 0, column: 0 } }
    expect 0 <= cursor.line < course.round.cases.size
    expect 0 <= cursor.column <= course.round.school.periods()
    expect json.try_decode<Course>(json.encode(course)) == course
  }
}

// Whether the clerk's own rule gets some line wrong in a way that no other mistaken rule does.
fn has_telling_line(round: Round, belief: Mistake) -> Bool {
  round.cases.any(case => {
    written = mistaken_marking(belief, round.school, case.papers)
    is_trap_for(belief, round.school, case.papers)
      and Mistake.all.all(
        it => it == belief or mistaken_marking(it, round.school, case.papers) != written
      )
  })
}

test "at any school, each of the book's mistakes is suspected, confirmed alone, and unlearned" (
  seed: u16,
) {
  cleared =
    having_cleared(each(larkfield(), random_school(seed), sprawling_school(seed)), last_stage)
  for belief in [Mistake.roll_beats_book, :out_for_the_day, :any_adult_will_do] {
    var course = Course { ..cleared, seed }
    while course.round.kind != :register or not has_telling_line(course.round, belief) {
      course.open_register(cleared.round.school, course.seed + 1)
    }

    sit(edit course, belief)
    expect course.confusions() == [belief] and course.card.standing(belief) == :suspected
    course.deal_next(course.seed + 1)
    sit(edit course, belief)
    expect course.confusions() == [belief] and course.card.standing(belief) == :confirmed
    course.practice(belief, course.seed + 1)
    sit(edit course)
    expect course.unlearned().is_empty()
  }
}

test "copying the corrections changes nothing but the round, however often it's tried" (
  seed: u16,
  stage: Stage,
) {
  var course = Course { ..Course(random_school(seed), seed), stage }, rng = random.new(seed)
  for _ in 0..6 {
    sit_carelessly(edit course, edit rng)
    first = copy course
    for _ in 0..rng.below(3) {
      course.try_again()
      sit_carelessly(edit course, edit rng)
    }

    marked = copy course
    course.try_again()
    sit(edit course)
    expect course.round.right_lines() == first.round.cases.size
    expect Course { ..course, round: marked.round } == marked
    expect course.history == first.history and course.round.cases == first.round.cases
    expect Mistake.all.all(it => first.card.has_learned(it) or not course.card.has_learned(it))
    expect first.has_passed_register or not course.has_passed_register
    expect course.due.size <= 3 and Set.of(course.due).size == course.due.size
    course.deal_next(course.seed + 1)
  }
}

test "another try of a register brings the twins for a new suspect, and keeps an earlier one's" {
  (first, second, due) = each(
    (Mistake.note_covers_day, Mistake.note_covers_day, "note_covers_day roll_beats_slip"),
    (Mistake.note_covers_day, Mistake.back_means_fine, "note_covers_day back_means_fine"),
    (Mistake.back_means_fine, Mistake.roll_beats_slip, "back_means_fine roll_beats_slip"),
    (Mistake.back_means_fine, Mistake.missing_can_wait, "missing_can_wait back_means_fine"),
    (Mistake.missing_can_wait, Mistake.back_means_fine, "missing_can_wait back_means_fine"),
  )
  var course = Course(larkfield(), 5)
  sit(edit course, first)
  course.try_again()
  sit(edit course, second)
  expect course.due.map(it => it.name).join(" ") == due
  expect Set.of(course.confusions()) == Set.of([first, second])
}

test "overlooking a child on another try cancels the pass, though the first try's record stands" {
  var course = having_cleared(larkfield(), :basics)
  course.round = answered(List.filled(4, rolls("//////")) + [rolls("////xx")], [
    "PPPPPP N", "PPPPPP N", "PPPPPP N", "PPPPPP N", "TPPPUU A",
  ])
  course.hand_in()
  expect course.promotion() == Stage.trips
  record = copy course.history
  course.try_again()
  sit(edit course, :missing_can_wait)
  expect not course.round.passes() and not course.has_passed_register and course.history == record
  expect course.confusions() == [:missing_can_wait] and course.due == [:missing_can_wait]
}

// The missing child's rule is Suspected, and those that come before it on the card are Confused.
fn doubting_missing_child() -> Course {
  var course = Course(larkfield(), 5)
  course.card.suspect(:missing_can_wait)
  for belief in [Mistake.note_covers_day, :roll_beats_slip] {
    course.practice(belief, 2)
    sit(edit course, belief)
  }

  course.round = Course(larkfield(), 5).round
  course
}

test "the missing child's twins go ahead of those that a register makes due, up to three pairs" {
  (lines, others) = each(
    (
      ["EEEEEP N", "EEUUUU A", "PUUUUU A", "LPPPPP N", "PPPUUP C"],
      "note_covers_day roll_beats_slip",
    ),
    (
      ["EEEEEP N", "EEUUUU A", "PUUUUU A", "LPPPPP N", "PPPUUP N"],
      "back_means_fine note_covers_day",
    ),
    (
      ["EEEEEP N", "EEEEEE N", "PUUUUU A", "UPPPPP C", "PPPUUP N"],
      "note_covers_day roll_beats_slip",
    ),
  )
  var course = doubting_missing_child()
  course.round = answered(course.round.cases.map(case => case.papers), lines)
  course.hand_in()
  expect course.due.map(it => it.name).join(" ") == "missing_can_wait {others}"

  course.try_again()
  sit(edit course)
  expect course.due.map(it => it.name).join(" ") == "missing_can_wait {others}"
}

test "they do so too after a register that an earlier page marked, and left them out of" {
  var course = doubting_missing_child()
  sit(edit course, :back_means_fine)
  course.due = [:back_means_fine, :roll_beats_slip, :note_covers_day]
  if each(false, true) {
    course.try_again()
    sit(edit course)
  }

  course.deal_next(3)
  expect course.round.kind == :twins(:missing_can_wait)
  expect course.due == [:missing_can_wait, :back_means_fine, :roll_beats_slip]
}
