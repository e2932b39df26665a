// The mistaken rules that a beginner might hold, and how someone who held each would mark a case.
import json { Json }
import ./calendar { Day, Hours, Minute, noon, with_weekends }
import ./marking { Code, Marking, finding, is_missing, ordinary_call, right_marking }
import ./papers { Note, Papers, SignOut, Span }
import ./school { Reason, School }

// The course adds a kind of paperwork at each stage.
pub table Stage | title: Str {
  basics        | "Slips and notes"
  trips         | "Bells and trips"
  half_days     | "Half days"
  belated       | "Belated notes"
  sign_outs     | "Comings and goings"
}

pub Stage is Json

pub const last_stage = Stage.sign_outs

pub table Mistake       | stage: Stage {
  note_covers_day       | :basics
  roll_beats_slip       | :basics
  missing_can_wait      | :basics
  back_means_fine       | :basics
  any_slip_is_late      | :trips
  register_never_closes | :trips
  roll_beats_trip       | :trips
  list_is_head_count    | :trips
  late_needs_no_call    | :trips
  half_is_whole         | :half_days
  half_ends_at_noon     | :half_days
  note_beats_roll       | :half_days
  deadline_ignored      | :belated
  weekends_count        | :belated
  any_reason_will_do    | :belated
  roll_beats_book       | :sign_outs
  out_for_the_day       | :sign_outs
  any_adult_will_do     | :sign_outs
}

pub Mistake is Json

pub fn Mistake.is_open_at(self, stage: Stage) -> Bool { Int(@stage) <= Int(stage) }

// A school's own rules can make a mistake harmless, and then there's nothing to drill.
pub fn Mistake.matters_at(self, school: School) -> Bool {
  match self {
    :register_never_closes => school.bells.any(bell => bell.length() > school.closes_after + 1)
    :late_needs_no_call => school.calls_about_lates
    :half_ends_at_noon => noon_misleads(school, :morning) or noon_misleads(school, :afternoon)
    :any_reason_will_do => Reason.all.any(reason => not school.accepts(reason))
    else => true
  }
}

// Whether the true rule behind this mistake is different at two schools.
pub fn Mistake.rule_differs(self, a: School, b: School) -> Bool {
  match self {
    :any_slip_is_late => a.grace != b.grace
    :register_never_closes => a.closes_after != b.closes_after
    :late_needs_no_call => a.calls_about_lates != b.calls_about_lates
    :half_ends_at_noon => a.lunch() != b.lunch()
    :deadline_ignored | :weekends_count => a.note_days != b.note_days
    :any_reason_will_do => Reason.all.any(reason => a.accepts(reason) != b.accepts(reason))
    else => false
  }
}

// Under the same bells, no setting can change a right marking without changing a rule on the card.
// This stops being true if School gets a setting that has no Mistake.
pub proof fn every_setting_has_a_rule(a: School, b: School, papers: Papers) {
  require a.bells == b.bells and papers.fit(a)
  require every mistake: Mistake { not mistake.rule_differs(a, b) }
  claim right_marking(a, papers) == right_marking(b, papers)
}

// The mistakes that a clerk at this stage can be drilled on.
pub fn syllabus(school: School, stage: Stage) -> List<Mistake> {
  claim never panics
  claim every mistake: Mistake {
    result.has(mistake) == (Int(mistake.stage) <= Int(stage) and mistake.matters_at(school))
  }

  // No stage and no setting takes the missing child out of the course.
  claim result.has(:missing_can_wait)

  Mistake.all.filter(mistake => mistake.is_open_at(stage) and mistake.matters_at(school))
}

// A half day, as it's read by someone who divides the day at twelve o'clock.
pub fn split_at_noon(school: School, span: Span) -> Span {
  if not school.spans_noon() { return span }
  day = school.hours()
  match span {
    :morning => :between(Hours { from: day.from, to: noon })
    :afternoon => :between(Hours { from: noon, to: day.to })
    else => span
  }
}

pub fn noon_misleads(school: School, half: Span) -> Bool {
  misread = split_at_noon(school, half)
  any period in 0..school.periods() {
    half.covers(school, period) != misread.covers(school, period)
  }
}

// Counting weekends moves a note to the day after its deadline, which has to be within the term.
pub fn can_misread(mistake: Mistake, school: School, papers: Papers) -> Bool {
  papers.fit(school)
    and (mistake != :weekends_count or Day.of(papers.day + school.note_days + 1) is not none)
}

// What a clerk would write if this were their only mistake.
pub fn mistaken_marking(mistake: Mistake, school: School, papers: Papers) -> Marking {
  require can_misread(mistake, school, papers)
  claim never panics

  match effect_of(mistake, school, papers) {
    :reads(seen) => right_marking(school, seen)
    :writes(marking) => marking
  }
}

// Most mistakes amount to applying the right rules to papers that say something else. The rest
// can't be put that way, and give their own marking.
type Effect = reads(Papers) | writes(Marking)

// What each mistake does. A new one gets a row here.
fn effect_of(mistake: Mistake, school: School, papers: Papers) -> Effect {
  require can_misread(mistake, school, papers)
  claim never panics

  match mistake {
    :note_covers_day => :reads(with_hours_as_all_day(papers))
    :roll_beats_slip => :reads(Papers { ..papers, slip: none })
    :missing_can_wait => :writes(calling_home_for_alarm(school, papers))
    :back_means_fine => :writes(sparing_whoever_is_back(school, papers))
    :any_slip_is_late => :reads(with_stamps_moved(school, papers, past_grace))
    :register_never_closes => :reads(with_stamps_moved(school, papers, before_closing))
    :roll_beats_trip => :reads(Papers { ..papers, trip: none })
    :list_is_head_count => :reads(with_head_count(papers))
    :late_needs_no_call => :writes(sparing_latecomers(school, papers))
    :half_is_whole => :reads(with_half_as_all_day(papers))
    :half_ends_at_noon => :reads(with_halves_split_at_noon(school, papers))
    :note_beats_roll => :reads(without_noted_ticks(school, papers))
    :deadline_ignored => :reads(with_note_on_time(papers))
    :weekends_count => :reads(with_weekends_counted(school, papers))
    :any_reason_will_do => :reads(with_good_reasons(papers))
    :roll_beats_book => :writes(trusting_ticks(school, papers))
    :out_for_the_day => :writes(as_if_still_out(school, papers))
    :any_adult_will_do => :reads(with_contact_signing(papers))
  }
}

// The papers as this mistake reads them, for the lemmas in twinning.stet.
pub spec fn misread(mistake: Mistake, school: School, papers: Papers) -> Papers {
  require can_misread(mistake, school, papers)

  if effect_of(mistake, school, papers) is :reads(seen) { seen } else { papers }
}

fn with_hours_as_all_day(take papers: Papers) -> Papers {
  if edit papers.note is some(note) and note.span is :between(_) { note.span = :all_day }
  papers
}

fn calling_home_for_alarm(school: School, papers: Papers) -> Marking {
  require papers.fit(school)

  var marking = right_marking(school, papers)
  if marking.call == :alarm { marking.call = :home }
  marking
}

fn sparing_whoever_is_back(school: School, papers: Papers) -> Marking {
  require papers.fit(school)

  var marking = right_marking(school, papers)
  is_back = marking.codes[school.periods() - 1].was_seen and not papers.is_still_with_non_contact()
  if is_back and marking.codes.has(:unexcused) { marking.call = :no_call }
  marking
}

// The slip's stamp and the book's time back are each moved within the period that they're for.
fn with_stamps_moved(
  school: School,
  take papers: Papers,
  move: fn(School, Minute) -> Minute,
) -> Papers {
  if papers.slip is some(stamp) { papers.slip = move(school, stamp) }
  if edit papers.sign_out is some(entry) and entry.back is some(back) {
    entry.back = move(school, back)
  }

  papers
}

fn past_grace(school: School, stamp: Minute) -> Minute {
  bell = school.bells.first_where(hours => stamp < hours.to) else return stamp
  max(stamp, bell.from + school.grace + 1)
}

fn before_closing(school: School, stamp: Minute) -> Minute {
  bell = school.bells.first_where(hours => stamp < hours.to) else return stamp
  min(stamp, bell.from + school.closes_after)
}

fn with_head_count(take papers: Papers) -> Papers {
  if edit papers.trip is some(trip) { trip.is_counted = true }
  papers
}

fn sparing_latecomers(school: School, papers: Papers) -> Marking {
  require papers.fit(school)

  var marking = right_marking(school, papers)
  is_only_late = marking.codes.has(:late)
    and not marking.codes.has(:unexcused)
    and not papers.left_with_non_contact()
  if is_only_late { marking.call = :no_call }
  marking
}

fn with_half_as_all_day(take papers: Papers) -> Papers {
  if edit papers.note is some(note) and note.span is :morning | :afternoon { note.span = :all_day }
  papers
}

fn with_halves_split_at_noon(school: School, take papers: Papers) -> Papers {
  if edit papers.note is some(note) { note.span = split_at_noon(school, note.span) }
  papers
}

fn without_noted_ticks(school: School, take papers: Papers) -> Papers {
  require papers.fit(school)

  if papers.note is some(note) { misread_rolls(school, note, edit papers.ticks) }
  papers
}

fn misread_rolls(school: School, note: Note, edit ticks: List<Bool>) {
  require ticks.size == school.periods()
  claim ticks.size == school.periods()
  claim every period, tick in ticks {
    tick == ((old ticks)[period] and not note.span.covers(school, period))
  }

  for period in 0..school.periods() {
    if note.span.covers(school, period) { ticks[period] = false }
  }
}

fn with_note_on_time(take papers: Papers) -> Papers {
  if edit papers.note is some(note) { note.received = papers.day }
  papers
}

// A note that would be late if weekends counted is read as a day overdue.
fn with_weekends_counted(school: School, take papers: Papers) -> Papers {
  require can_misread(:weekends_count, school, papers)

  if edit papers.note is some(note)
      and with_weekends(note.received) - with_weekends(papers.day) > school.note_days {
    note.received = papers.day + school.note_days + 1
  }

  papers
}

fn with_good_reasons(take papers: Papers) -> Papers {
  if edit papers.note is some(note) { note.reason = :illness }
  if edit papers.sign_out is some(entry) { entry.reason = :illness }
  papers
}

// A tick in one of the book's periods is P, unless a trip comes first.
fn trusting_ticks(school: School, papers: Papers) -> Marking {
  require papers.fit(school)

  entry = papers.sign_out else return right_marking(school, papers)
  codes = List.filled_by(school.periods(), period => {
    code = finding(school, papers, period).code
    if papers.ticks[period] and entry.settles(school, period) and code != :trip {
      Code.present
    } else {
      code
    }
  })

  Marking {
    call: if is_missing(school, papers) { :alarm } else { ordinary_call(school, papers, codes) },
    codes,
  }
}

// Each absence is marked as if the child had never signed back in, so a contact accounts for them
// all.
fn as_if_still_out(school: School, papers: Papers) -> Marking {
  require papers.fit(school)

  entry = papers.sign_out else return right_marking(school, papers)
  still_out = Papers { ..papers, sign_out: SignOut { ..entry, back: none } }
  codes = List.filled_by(school.periods(), period => {
    code = finding(school, papers, period).code
    if code.was_seen { code } else { finding(school, still_out, period).code }
  })

  is_alarm = papers.left_with_non_contact() and is_missing(school, papers)
  Marking { call: if is_alarm { :alarm } else { ordinary_call(school, papers, codes) }, codes }
}

fn with_contact_signing(take papers: Papers) -> Papers {
  if edit papers.sign_out is some(entry) and not entry.signed_by.is_contact {
    entry.signed_by = :parent
  }

  papers
}
