// The course, as it's saved in the browser. Other files change it only through these functions.
// Each claims which call it makes on the saved course, and that call's claims say what may change.
import storage
import widgets/toasts
import ./consent { Consent }
import ./course { Course }
import ./mistakes { Mistake }
import ./pen { Stroke }
import ./round { Round, Spot }
import ./school { School, larkfield }

// Everyone starts with the same register, which was picked for its good mix of cases.
const first_seed = 5

fn first_course() -> Course { Course(larkfield(), first_seed) }

live saved = storage.slot("course", first_course())

// The slot sets such a save aside when it next saves. A tab that has already read a course keeps
// it, and so has nothing to report.
task report_unreadable_save {
  run while @saved.is_unreadable and @saved.found is none

  toasts.show(
    "Your saved progress and your school's rules couldn't be read, so the course has started afresh.",
    kind: :warning,
    duration: 0s,
  )
}

pub live progress = @saved.value
pub live rules = @saved.value.round.school

// `saved` keeps a change that the browser had no room for. This slot is never written, so it has
// what a reload would find.
live stored = storage.slot("course", first_course())

pub live stored_round = @stored.found?.round

// Whether the browser took the latest change.
pub fn is_saved() -> Bool { not @saved.has_failed }

// A frozen tab misses what another saves. Returns whether the try that it showed has gone.
fn catch_up() -> Bool {
  // The desk's controls are skipped when this is true, so it mustn't be at any other time.
  claim result
    == (@progress.seed != old @progress.seed
      or @progress.round.retries != old @progress.round.retries)

  shown = @progress.sitting()
  @saved.read_again()
  @stored.read_again()
  @progress.sitting() != shown
}

// Returns where the cursor goes next.
pub fn write(spot: Spot, stroke: Stroke) -> Spot {
  claim catch_up returned true or pen.write(_, spot, stroke) called

  if catch_up() { return spot }
  @saved.change(it => pen.write(edit it, spot, stroke))
}

pub fn take_hint(spot: Spot) {
  claim catch_up returned true or Course.take_hint(_, spot) called

  if catch_up() { return }
  @saved.change(it => it.take_hint(spot))
}

// Returns whether it was refused. That's when it can't be saved, and a reload would open the round
// again for a clerk who had seen its result.
pub fn hand_in() -> Bool {
  claim catch_up returned true or Course.hand_in called

  if catch_up() { return false }
  before = copy @progress
  @saved.change(it => it.hand_in())
  is_refused =
    @saved.has_failed and @progress.round.is_handed_in and is_open_copy(@stored_round, before.round)

  // This undoes it before anything is drawn. Unlike `set`, `change` can't erase another tab's save.
  if is_refused { @saved.change(it => it = copy before) }
  is_refused
}

fn is_open_copy(other: Round?, round: Round) -> Bool {
  other is some(it) and it.cases == round.cases and not it.is_handed_in
}

pub fn try_again() {
  claim catch_up returned true or Course.try_again called

  if catch_up() { return }
  @saved.change(it => it.try_again())
}

pub fn deal_next() {
  claim catch_up returned true or Course.deal_next called

  if catch_up() { return }
  seed = fresh_seed()
  @saved.change(it => it.deal_next(seed))
}

// Returns false, and changes nothing, if the desk has marks that `consent` doesn't cover.
pub fn practice(mistake: Mistake, consent: Consent) -> Bool {
  claim if result { Course.practice(_, mistake, _) called }
  claim result or replace_round(_, mistake, consent, _) returned false

  seed = fresh_seed()
  @saved.change(it => replace_round(edit it, mistake, consent, seed))
}

fn replace_round(edit course: Course, mistake: Mistake, consent: Consent, seed: Int) -> Bool {
  claim result == consent.covers(old course.round)
  claim result or identical(course, old course)

  if not consent.covers(course.round) { return false }
  course.practice(mistake, seed)
  true
}

// Returns false, and changes nothing, if another tab has saved other rules than `replaced`, or the
// desk has marks that `consent` doesn't cover.
pub fn change_school(school: School, replaced: School, consent: Consent) -> Bool {
  claim if result { Course.change_school(_, school, _) called }
  claim result or replace_school(_, school, replaced, consent, _) returned false

  seed = fresh_seed()
  @saved.change(it => replace_school(edit it, school, replaced, consent, seed))
}

fn replace_school(
  edit course: Course,
  school: School,
  replaced: School,
  consent: Consent,
  seed: Int,
) -> Bool {
  claim result == (old course.round.school == replaced and consent.covers(old course.round))
  claim if result { course.round.school == school } else { identical(course, old course) }

  if course.round.school != replaced or not consent.covers(course.round) { return false }
  course.change_school(school, seed)
  true
}

pub fn start_over() {
  seed = fresh_seed()
  @saved.change(it => it = Course(copy it.round.school, seed))
}

fn fresh_seed() -> Int { Random.below(1_000_000_000) }
