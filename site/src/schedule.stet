// Which rules' twins are due before the next register, and in what order.
import ./card { Card }
import ./course { Course }
import ./mistakes { Mistake, syllabus }

// No more pairs than this follow a register, counting the missing child's.
const most_pairs = 3

// If fewer rules than this are suspected, spot checks make up the number.
const least_pairs = 2

// What's due once the course's round has been handed in, and its `suspects` are on the card. After
// a register, the order is:
// 1. the missing child's twins, if that rule is in doubt;
// 2. on a later try, those that were due already and are in doubt;
// 3. those of this try's suspects;
// 4. spot checks of rules that aren't learned yet.
// A later try that raises no suspicion keeps what was due, in place of 2 to 4.
pub fn after_hand_in(course: Course, suspects: [Mistake]) -> List<Mistake> {
  claim every mistake in result {
    course.due.has(mistake)
      or suspects.has(mistake)
      or syllabus(course.round.school, course.stage).has(mistake)
  }

  claim if course.round.kind is :twins(tested) {
    every mistake: Mistake {
      result.has(mistake) == (course.due.has(mistake) and mistake != tested)
    }
  }

  claim if course.round.kind == :register and course.card.is_in_doubt(:missing_can_wait) {
    result.first() == :missing_can_wait
  }

  claim if course.round.kind == :register {
    (course.round.retries > 0 and suspects.is_empty() and result == course.due)
      or (result.size <= 3 and every mistake in syllabus(course.round.school, course.stage) {
        course.card.has_learned(mistake) or not result.is_empty()
      })
  }

  if course.round.kind is :twins(tested) { return course.due.filter(it => it != tested) }

  others = if course.round.retries == 0 {
    with_spot_checks(suspects, course.unlearned())
  } else if suspects.is_empty() {
    course.due
  } else {
    earlier = course.due.filter(it => course.card.is_in_doubt(it))
    with_spot_checks(earlier + suspects.filter(it => not earlier.has(it)), course.unlearned())
  }

  missing_child_first(others, course.card)
}

fn with_spot_checks(take suspects: List<Mistake>, unlearned: [Mistake]) -> List<Mistake> {
  claim result.size <= 3
  claim every mistake in result { suspects.has(mistake) or unlearned.has(mistake) }
  claim if not unlearned.is_empty() { not result.is_empty() }

  var due = suspects
  due.truncate(most_pairs)
  for mistake in unlearned {
    if due.size < least_pairs and not due.has(mistake) { due.push(mistake) }
  }

  due
}

// Overlooking a child is the worst error, so it doesn't matter which round cast the doubt.
pub fn missing_child_first(others: [Mistake], card: Card) -> List<Mistake> {
  claim every mistake in result { others.has(mistake) or mistake == :missing_can_wait }

  if not card.is_in_doubt(:missing_can_wait) { return others }
  var due = others.filter(it => it != :missing_can_wait)
  due.insert(0, :missing_can_wait)
  due.truncate(most_pairs)
  due
}
