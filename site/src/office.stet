// The course, as it's saved in the browser. Other files change it only through these functions.
// Each claims which call it makes on the course, and that call's claims say what may change. Two
// changes have no such claim, and are only tested: the undo in `hand_in`, and `start_over`.
import storage
import widgets/toasts
import ./consent { Consent }
import ./course { Course }
import ./mistakes { Mistake }
import ./pen { Stroke }
import ./reload
import ./round { Round, Spot }
import ./school { School, larkfield }

// A call that can be refused returns why it was, or else none. A refusal changes nothing.
pub type Refusal =
  // It can't be saved, and a reload would open the round again for a clerk who had seen its result.
  | cannot_save
  // The desk has marks that the clerk hasn't agreed to clear.
  | needs_consent
  // Another tab has saved other rules than those that were to be replaced.
  | newer_rules

// Everyone starts with the same register, which was picked for its good mix of cases.
const first_seed = 5

fn first_course() -> Course { Course(larkfield(), first_seed) }

// This tab's course. It keeps a change that the browser had no room for.
live in_tab = storage.slot("course", first_course())

// The slot sets an unreadable save aside when it next saves. A tab that has already read a course
// keeps it, and so has nothing to report.
task report_unreadable_save {
  run while @in_tab.is_unreadable and @in_tab.found is none

  toasts.show(
    "Your saved progress and your school's rules couldn't be read, so the course has started afresh.",
    kind: :warning,
    duration: 0s,
  )
}

pub live progress = @in_tab.value
pub live rules = @in_tab.value.round.school

// The browser's course. This slot is never written, so it has what a reload would find.
live in_browser = storage.slot("course", first_course())

pub live held_round = @in_browser.found?.round

// Whether the browser took the latest change.
pub fn is_saved() -> Bool { not @in_tab.has_failed }

// A frozen tab misses what another saves. Returns whether the try that it showed has gone.
fn catch_up() -> Bool {
  // The desk's controls are skipped when this is true, so it mustn't be at any other time.
  claim result
    == (@progress.seed != old @progress.seed
      or @progress.round.retries != old @progress.round.retries)

  shown = @progress.sitting()
  @in_tab.read_again()
  @in_browser.read_again()
  @progress.sitting() != shown
}

// Returns where the cursor goes next.
pub fn write(spot: Spot, stroke: Stroke) -> Spot {
  claim catch_up returned true or pen.write(_, spot, stroke) called

  if catch_up() { return spot }
  @in_tab.change(it => pen.write(edit it, spot, stroke))
}

pub fn take_hint(spot: Spot) {
  claim catch_up returned true or Course.take_hint(_, spot) called

  if catch_up() { return }
  @in_tab.change(it => it.take_hint(spot))
}

pub fn hand_in() -> Refusal? {
  claim catch_up returned true or Course.hand_in called

  if catch_up() { return none }
  before = copy @progress
  @in_tab.change(it => it.hand_in())
  is_refused = @in_tab.has_failed
    and @progress.round.is_handed_in
    and reload.would_reopen(before.round, @held_round)
  if not is_refused { return none }

  // This undoes it before anything is drawn. Unlike `set`, `change` can't erase another tab's save.
  @in_tab.change(it => it = copy before)
  :cannot_save
}

pub fn try_again() {
  claim catch_up returned true or Course.try_again called

  if catch_up() { return }
  @in_tab.change(it => it.try_again())
}

pub fn deal_next() {
  claim catch_up returned true or Course.deal_next called

  if catch_up() { return }
  seed = fresh_seed()
  @in_tab.change(it => it.deal_next(seed))
}

pub fn practice(mistake: Mistake, consent: Consent) -> Refusal? {
  claim if result is none { Course.practice(_, mistake, _) called }
  claim result is none or deal_over(_, consent) returned result

  seed = fresh_seed()
  @in_tab.change(it => deal_over(edit it, consent, course => course.practice(mistake, seed)))
}

// `replaced` is the rules that the clerk means to replace.
pub fn change_school(school: School, replaced: School, consent: Consent) -> Refusal? {
  claim if result is none { Course.change_school(_, school, _) called }
  claim result is none or replace_school(_, school, replaced, consent, _) returned result

  seed = fresh_seed()
  @in_tab.change(it => replace_school(edit it, school, replaced, consent, seed))
}

fn replace_school(
  edit course: Course,
  school: School,
  replaced: School,
  consent: Consent,
  seed: Int,
) -> Refusal? {
  claim (result is none)
    == (old course.round.school == replaced and consent.covers(old course.round))
  claim (result == :needs_consent) == not consent.covers(old course.round)
  claim if result is none { course.round.school == school } else { identical(course, old course) }

  // If there are both marks and newer rules, the clerk is asked about the marks first.
  if course.round.school != replaced and consent.covers(course.round) { return :newer_rules }
  deal_over(edit course, consent, it => it.change_school(school, seed))
}

// Has `deal` replace the round, unless that would lose marks. Call it inside a change, so that it
// judges the newest save.
fn deal_over(edit course: Course, consent: Consent, deal: fn(edit Course)) -> Refusal? {
  claim (result is none) == consent.covers(old course.round)
  claim result is none or (result == :needs_consent and identical(course, old course))

  if not consent.covers(course.round) { return :needs_consent }
  deal(edit course)
  none
}

pub fn start_over() {
  seed = fresh_seed()
  @in_tab.change(it => it = Course(copy it.round.school, seed))
}

fn fresh_seed() -> Int { Random.below(1_000_000_000) }
