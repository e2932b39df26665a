// The clerk's progress, and the pacing that decides what lands on their desk next.
import json { Json }
import ./calendar { Today }
import ./card { Card, earns, keeps_confusions, learns_nothing }
import ./dealer { deal_register, deal_twins, has_twins_for, suits }
import ./diagnosis {
  Suspicion, blame_falls_somewhere, blame_missed_alarms, blames_every_missed_alarm, suspicions,
  verdict,
}
import ./inventor { Inventor }
import ./marking { Call, Code }
import ./mistakes { Mistake, Stage, last_stage, syllabus }
import ./outcome { Outcome, outcome_of }
import ./round {
  Round, Spot, is_filled_in, is_handing_in, is_marking, is_trying_again, is_unaided, is_untouched,
}
import ./schedule
import ./school { School }

pub type Course {
  // The school's current rules are the round's own, so its cases can't be from older ones.
  pub readonly round: Round,
  pub readonly seed: Int,
  pub readonly card: Card,
  pub readonly stage: Stage = :basics,
  // The standing pass at this stage, which a failed register cancels.
  pub readonly has_passed_register: Bool = false,
  // The rules whose twins come before the next register.
  pub readonly due: List<Mistake> = [],
  pub readonly history: List<Outcome> = [],
}
  // Twins, whether on the desk or due, are for a rule that the clerk has reached. Otherwise they
  // could confirm a confusion that the card doesn't list, or never be dealt.
  claim is_on_syllabus(@round, @stage)
  claim every mistake in @due { syllabus(@round.school, @stage).has(mistake) }
  // A star comes only from handing in that rule's twins, both right, first try and no hint.
  claim every pub method {
    every mistake: Mistake {
      if @card.has_learned(mistake) and not old @card.has_learned(mistake) {
        is_handing_in(old @round, @round) and earns(@round, mistake)
      }
    }
  }
  // Copying the red pen's corrections never brings a clerk closer to being called ready, and never
  // takes a confusion off their card or improves its totals.
  claim every pub method {
    if @round.retries > 0 {
      learns_nothing(old @card, @card)
        and (old @has_passed_register or not @has_passed_register)
        and (@stage, @history) == old (@stage, @history)
        and every mistake: Mistake {
          if old @card.is_in_doubt(mistake) { @card.is_in_doubt(mistake) }
        }
    }
  }
  // A round whose corrections have been shown is never open as a first try, unless a blank round
  // has taken its place.
  claim every pub method {
    if old @round.is_handed_in or old @round.retries > 0 {
      @round.is_handed_in or @round.retries > 0 or is_untouched(@round)
    }
  }
  // On any later try, the school, the date, the children and their papers are those of the first.
  claim every pub method {
    if @round.retries > 0 {
      (@round.school, @round.today, @round.kind, @round.cases)
        == old (@round.school, @round.today, @round.kind, @round.cases)
    }
  }
  // A confusion ends only with its star.
  claim every pub method { keeps_confusions(old @card, @card) }
  // A hint goes only when the round does, along with all that's written on it.
  claim every pub method {
    is_untouched(@round) or every spot in old @round.hints { @round.hints.has(spot) }
  }
  // The seed changes only when a blank round is dealt, so a new one means that the round has gone.
  claim every pub method { @seed == old @seed or is_untouched(@round) }
  // A register that passes on its first try with no hint gives the pass, and one that fails on any
  // try cancels it. Nothing else touches it, but it doesn't carry over to the next stage.
  claim every pub method {
    is_register_in = is_handing_in(old @round, @round) and @round.kind == :register
    @has_passed_register
      == if is_register_in {
        @round.passes() and (is_unaided(@round) or old @has_passed_register)
      } else {
        old @has_passed_register and @stage == old @stage
      }
  }
  // Once a register is handed in, on any try, no twins are due before the missing child's while
  // that rule is in doubt.
  claim every pub method {
    if is_handing_in(old @round, @round) and owes_missing_child(self) {
      @due.first() == :missing_can_wait
    }
  }
  // The book comes to the desk only at stage 5, and only for a day that's possible.
  claim every pub method {
    @round.cases == old @round.cases
      or every case in @round.cases { suits(@stage, @round.school, case.papers) }
  }
  // The stage changes only by one step up, and only once that's been earned.
  claim every pub method {
    @stage == old @stage or (has_mastered_stage(old self) and Int(@stage) == Int(old @stage) + 1)
  }
  // The record is never rewritten, and grows only by a round that's handed in for the first time.
  claim every pub method {
    if is_handing_in(old @round, @round) and @round.retries == 0 {
      @history == old @history + [outcome_of(@round)]
    } else {
      @history == old @history
    }
  }

pub Course is Json

spec fn is_on_syllabus(round: Round, stage: Stage) -> Bool {
  match round.kind {
    :register => true
    :twins(tested) => syllabus(round.school, stage).has(tested)
  }
}

// A marked register is on the desk, and the missing child's rule is Suspected or Confused.
spec fn owes_missing_child(course: Course) -> Bool {
  course.round.kind == :register
    and course.round.is_handed_in
    and course.card.standing(:missing_can_wait) is :suspected | :confirmed
}

pub fn Course.new(school: School, seed: Int) -> Course {
  claim every mistake: Mistake { not result.card.has_learned(mistake) }
  claim result.stage == :basics and not result.has_passed_register and result.history.is_empty()
  claim result.round.school == school
  claim every case in result.round.cases { case.papers.sign_out is none }
  claim never panics

  var make = Inventor(school, day_after(0), seed)
  Course { round: deal_register(edit make, :basics, syllabus(school, :basics)), seed, card: Card() }
}

// Each register is the next school day's, and the term starts over when it runs out.
fn day_after(registers: Size) -> Today { 20 + registers % 50 }

// Tells one try at a round from any other.
pub fn Course.sitting(self) -> (Int, Int) { (@seed, @round.retries) }

pub fn Course.registers(self) -> List<Outcome> { @history.filter(it => it.kind == :register) }

// The rules that are still to be learned at this stage, with the most troubled first.
pub fn Course.unlearned(self) -> List<Mistake> {
  claim every mistake: Mistake {
    result.has(mistake)
      == (syllabus(@round.school, @stage).has(mistake) and @card.standing(mistake) != :learned)
  }

  syllabus(@round.school, @stage)
    .filter(mistake => not @card.has_learned(mistake))
    .sorted_by(mistake => Int(@card.standing(mistake)))
}

// The clerk is suspected of a mistaken rule that they've reached, or is known to hold it.
spec fn has_confusion(course: Course) -> Bool {
  any mistake in syllabus(course.round.school, course.stage) {
    course.card.standing(mistake) is :confirmed | :suspected
  }
}

// What the report card lists under "Confusions that remain".
pub fn Course.confusions(self) -> List<Mistake> {
  claim result.is_empty() == not has_confusion(self)
  claim every mistake: Mistake {
    result.has(mistake)
      == (syllabus(@round.school, @stage).has(mistake)
        and @card.standing(mistake) is :confirmed | :suspected)
  }

  @unlearned().filter(mistake => @card.is_in_doubt(mistake))
}

spec fn has_every_star(course: Course) -> Bool {
  every mistake in syllabus(course.round.school, course.stage) {
    course.card.standing(mistake) == :learned
  }
}

// The clerk has a standing pass at this stage, and has learned every rule so far.
spec fn has_mastered_stage(course: Course) -> Bool {
  course.has_passed_register and has_every_star(course)
}

pub fn Course.lacks_only_pass(self) -> Bool {
  claim result == (has_every_star(self) and not has_mastered_stage(self))

  not @has_passed_register and @unlearned().is_empty()
}

pub fn Course.has_cleared_stage(self) -> Bool {
  claim result == has_mastered_stage(self)

  @has_passed_register and @unlearned().is_empty()
}

// The stage that the next register will move up to, if this one is cleared.
pub fn Course.promotion(self) -> Stage? {
  claim if has_confusion(self) { result is none }
  claim (result is not none) == (has_mastered_stage(self) and @stage != last_stage)
  claim if result is some(next) { Int(next) == Int(@stage) + 1 }

  if @has_cleared_stage() { Stage.all.get(Int(@stage) + 1) } else { none }
}

pub fn Course.is_complete(self) -> Bool {
  claim if has_confusion(self) { not result }
  claim result == (has_mastered_stage(self) and @stage == last_stage)

  // Nobody is called ready with a rule unlearned, if it matters at their school.
  claim every mistake: Mistake {
    if result and mistake.matters_at(@round.school) { @card.standing(mistake) == :learned }
  }

  claim if result and @round.school.calls_about_lates { @card.has_learned(:late_needs_no_call) }

  @stage == last_stage and @has_cleared_stage()
}

// Nothing has changed but what's written on a round that's still open.
pub spec fn changes_only_marks(before: Course, after: Course) -> Bool {
  identical(after, Course { ..before, round: after.round })
    and is_marking(before.round, after.round)
}

pub fn Course.write_code(edit self, spot: Spot, code: Code?) {
  claim changes_only_marks(old self, self)

  @round.write_code(spot, code)
}

pub fn Course.write_call(edit self, line: Int, call: Call?) {
  claim changes_only_marks(old self, self)

  @round.write_call(line, call)
}

pub fn Course.take_hint(edit self, spot: Spot) {
  claim identical(@card, old @card) and (@round.is_handed_in or @round.hints.has(spot))
  claim @round.entries == old @round.entries and @sitting() == old @sitting()

  @round.take_hint(spot)
}

// The mistaken rules that this round's errors point to. Twins that don't settle the rule that they
// test may still point to another.
pub fn Course.hunches(self) -> List<Suspicion> {
  claim every hunch in result { syllabus(@round.school, @stage).has(hunch.mistake) }
  claim blames_every_missed_alarm(@round, result)
  claim if @round.kind != :register and @round.is_right(0) and @round.is_right(1) {
    result.is_empty()
  }

  named: List<Suspicion> = match @round.kind {
    :register => suspicions(@round, @stage)
    :twins(tested) if verdict(@round, tested) == :muddled =>
      suspicions(@round, @stage).filter(it => it.mistake != tested)
    :twins(_) => []
  }

  blame_missed_alarms(@round, named)
}

pub fn Course.hand_in(edit self) {
  claim @round.hints == old @round.hints and @stage == old @stage
  claim @round.entries == old @round.entries

  // Twins that earn a star always get it, and an error on either twin always costs it.
  claim if is_handing_in(old @round, @round) and @round.kind is :twins(tested) {
    @card.has_learned(tested)
      == (@round.is_right(0)
        and @round.is_right(1)
        and (is_unaided(@round) or old @card.has_learned(tested)))
  }

  // Whoever trains the clerk never loses sight of a confusion that's still to be put right.
  claim every mistake in old @confusions() { @confusions().has(mistake) or earns(@round, mistake) }

  // A rule becomes Confused exactly when its own twins confirm it.
  claim every mistake: Mistake {
    if is_handing_in(old @round, @round) and old @card.standing(mistake) != :confirmed {
      (@card.standing(mistake) == :confirmed)
        == (@round.kind == :twins(mistake) and verdict(@round, mistake) == :confirmed)
    }
  }

  // While there's a rule to learn, every register is followed by one to three pairs of twins.
  // Another try sees to that again, unless it leaves the card and those twins just as they were.
  claim if is_handing_in(old @round, @round) and @round.kind == :register {
    is_as_before = @round.retries > 0 and identical(@card, old @card) and @due == old @due
    is_as_before
      or (@due.size <= 3 and every mistake in syllabus(@round.school, @stage) {
        @card.has_learned(mistake) or not @due.is_empty()
      })
  }

  // Twins that are handed in are no longer due, so they can't hold up the next register.
  claim if is_handing_in(old @round, @round) and @round.kind is :twins(tested) {
    every mistake: Mistake {
      @due.has(mistake) == (old @due.has(mistake) and mistake != tested)
    }
  }

  // Whatever else was written, an overlooked child leaves a confusion on the report card.
  claim if @round.is_handed_in and not old @round.is_handed_in {
    every line in 0..@round.cases.size {
      if @round.overlooks(line) { has_confusion(self) }
    }
  }

  // Nobody who has just failed a register is offered the next stage, or is called ready.
  claim if is_handing_in(old @round, @round) and @round.kind == :register and not @round.passes() {
    @promotion() is none and not @is_complete()
  }

  // A full round is handed in as it stands, and is recorded once, by its first try.
  claim if old @round.is_handed_in or not is_filled_in(old @round) {
    identical(self, old self)
  } else {
    is_handing_in(old @round, @round)
      and @history
        == if @round.retries == 0 { old @history + [outcome_of(@round)] } else { old @history }
  }

  if not @round.hand_in() { return }
  if @round.retries == 0 { @history.push(outcome_of(@round)) }
  hunches = @hunches()
  proof blame_falls_somewhere(@round, hunches)
  suspects = hunches.map(it => it.mistake)
  @card.record(@round, suspects)

  // The confusion is the rule that these twins confirmed, or else the first suspect.
  prove if suspects.first() is some(first) {
    @card.is_in_doubt(first) and syllabus(@round.school, @stage).has(first)
  }

  @has_passed_register = holds_pass_after(@round, @has_passed_register)
  @due = schedule.after_hand_in(self, suspects)
}

// Only a register counts. Failing one cancels the pass, and it takes an unaided one to give it.
fn holds_pass_after(round: Round, held_pass: Bool) -> Bool {
  if round.kind != :register { return held_pass }
  round.passes() and (held_pass or round.aid() is none)
}

// Opens the round again, if it has come back with a wrong line.
pub fn Course.try_again(edit self) {
  claim identical(self, Course { ..old self, round: @round })
  claim if old @round.can_try_again() {
    is_trying_again(old @round, @round)
  } else {
    identical(self, old self)
  }

  @round.try_again()
}

// Moves on from a round that's been handed in.
pub fn Course.deal_next(edit self, seed: Int) {
  claim identical(@card, old @card)
  claim if has_confusion(old self) { @stage == old @stage }
  claim if owes_missing_child(old self) { @round.kind == :twins(:missing_can_wait) }

  // Once no twins are due, a clerk who has earned it moves up, and owes the new stage a register.
  claim if old @round.is_handed_in and old @due.is_empty() and old @promotion() is some(next) {
    @stage == next and not @has_passed_register
  } else {
    @stage == old @stage and @has_passed_register == old @has_passed_register
  }

  // There's always a next round: the first twins that are due, or else a register.
  claim never panics
  claim @round.school == old @round.school
  claim @due
    == if owes_missing_child(old self) {
      schedule.missing_child_first(old @due, @card)
    } else {
      old @due
    }

  claim if old @round.is_handed_in {
    is_untouched(@round) and match @due.first() {
      some(mistake) => @round.kind == :twins(mistake) and has_twins_for(mistake, @round)
      none => @round.kind == :register
    }
  } else {
    identical(self, old self)
  }

  if not @round.is_handed_in { return }

  // Handing in has seen to this already, unless it was an earlier page that marked the register.
  if @round.kind == :register { @due = schedule.missing_child_first(@due, @card) }
  if @due.first() is some(mistake) { return @practice(mistake, seed) }
  if @promotion() is some(next) { (@stage, @has_passed_register) = (next, false) }
  @open_register(@round.school, seed)
}

fn Course.open_register(edit self, school: School, seed: Int) {
  proved require school == @round.school or @due.is_empty()

  var make = Inventor(school, day_after(@registers().size), seed)
  var wanted = syllabus(school, @stage)
  make.rng.shuffle(edit wanted)
  if not @is_complete() {
    wanted.sort_by(mistake => (Int(@card.standing(mistake)), mistake.stage != @stage))
  }

  (@round, @seed) = (deal_register(edit make, @stage, wanted), seed)
}

// Puts a fresh pair of twins on the desk, in place of whatever is there.
pub fn Course.practice(edit self, mistake: Mistake, seed: Int) {
  claim identical(@card, old @card) and @stage == old @stage
  claim never panics
  claim @round.school == old @round.school
  claim if syllabus(@round.school, @stage).has(mistake) {
    @round.kind == :twins(mistake) and has_twins_for(mistake, @round) and is_untouched(@round)
  } else {
    identical(self, old self)
  }

  if not syllabus(@round.school, @stage).has(mistake) { return }
  var make = Inventor(@round.school, @round.today, seed)
  (@round, @seed) = (deal_twins(edit make, mistake, @round.cases), seed)
}

// The round on the desk is replaced, and a learned rule that has changed has to be earned again.
pub fn Course.change_school(edit self, school: School, seed: Int) {
  claim learns_nothing(old @card, @card)
  claim @round.school == school and @stage == old @stage
  claim @round.kind == :register and is_untouched(@round)
  claim never panics

  // A star for the call about lateness never outlasts a change to that setting.
  claim if school.calls_about_lates != old @round.school.calls_about_lates {
    not @card.has_learned(:late_needs_no_call)
  }

  // Nothing else on the card changes, so editing the rules can't wipe out a confusion.
  claim every mistake: Mistake {
    is_reopened = old @card.has_learned(mistake) and mistake.rule_differs(old @round.school, school)
    @card.standing(mistake) == if is_reopened { :untested } else { old @card.standing(mistake) }
  }

  for at, mistake in Mistake.all {
    invariant every other: Mistake {
      is_reopened = Int(other) < at
        and old @card.has_learned(other)
        and other.rule_differs(@round.school, school)
      @card.standing(other) == if is_reopened { :untested } else { old @card.standing(other) }
    }

    if mistake.rule_differs(@round.school, school) { @card.unlearn(mistake) }
  }

  @due = []
  @open_register(school, seed)
}
