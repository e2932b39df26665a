// A drill for a new attendance clerk. Each screen has its own file, and README.md has a map.
import calls { CallError }
import widgets/dialog
import widgets/toasts
import ./card { Card }
import ./consent { Consent }
import ./course { Course }
import ./desk
import ./evidence
import ./frame { Frame }
import ./office
import ./report
import ./round { Round }
import ./settings
import ./workings

// A report card is never wiped without asking.
claim before office.start_over() { dialog.confirm returned true }
claim never uses Course.new except [office.start_over, office.first_course]

// Nor is a round that has marks on it and hasn't been handed in, and a yes is only for that round.
claim before Course.change_school(course, _, _) { may_clear(course.round) }
claim before Course.practice(course, _, _) { may_clear(course.round) }

claim before Consent.give(_, _) {
  dialog.confirm("Clear the round on your desk?") returned true
}

spec fn may_clear(round: Round) -> Bool {
  not round.is_under_way() or Consent.covers(_, round) returned true
}

// Nothing is announced as a success unless the browser has taken it.
claim before toasts.show(_, kind, _) { kind != :success or office.is_saved returned true }

// Nothing is saved but by way of these.
claim never uses Storage.set except [
  office.write,
  office.take_hint,
  office.hand_in,
  office.try_again,
  office.deal_next,
  office.practice,
  office.change_school,
  office.start_over,
]

// Only handing in and changing the rules write on the card.
claim never uses Card.record_twins except [office.hand_in]
claim never uses Card.suspect except [office.hand_in]
claim never uses Card.unlearn except [office.change_school]

// Only the clerk's pen writes in the register.
claim never uses Round.write_code except [office.write]
claim never uses Round.write_call except [office.write]

// Only asking for another try opens a marked round again.
claim never uses Round.try_again except [office.try_again]

// Only asking for a hint counts as one. Marking, hints and handing in never deal a round, which is
// the only way to lose a hint.
claim never uses Round.take_hint except [office.take_hint]

claim never uses Round.new except [
  office.deal_next,
  office.practice,
  office.change_school,
  office.start_over,
  office.first_course,
]

// The words that give a mark away are only used by a hint, and by the red pen's workings.
claim never uses evidence.for_period except [evidence.hint, workings.Workings]
claim never uses evidence.for_call except [evidence.hint, workings.Workings]

view NotFound(error: CallError) at else in Frame {
  <title>"Not found"</title>
  <main class="sheet-of-paper">
    <h1>{error.message}</h1>
    <a href="/">"Back to the desk"</a>
  </main>
}
