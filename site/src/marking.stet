// Works out the right marks and the right call from a child's papers. handbook.stet proves that
// they are the only ones that the rules allow.
import json { Json }
import ./calendar { Minute }
import ./papers { Papers, SignOut }
import ./school { School }

pub table Code | letter: Str | label: Str  | was_seen: Bool {
  present      | "P"         | "Present"   | true
  late         | "L"         | "Late"      | true
  trip         | "T"         | "Trip"      | true
  excused      | "E"         | "Excused"   | false
  unexcused    | "U"         | "Unexcused" | false
}

pub Code is Json

pub table Call | letter: Str | label: Str {
  no_call      | "N"         | "No call"
  home         | "C"         | "Call home"
  alarm        | "A"         | "Alarm"
}

pub Call is Json

// What the papers establish about one period. It settles the code, and the red pen quotes it.
pub table Finding  | code: Code {
  counted_on_trip  | :trip
  stamped_on_time  | :present
  stamped_late     | :late
  ticked           | :present
  signed_out       | :excused
  sign_out_refused | :unexcused
  note_accepted    | :excused
  reason_refused   | :unexcused
  note_overdue     | :unexcused
  unexplained      | :unexcused
}

pub data Marking { codes: List<Code>, call: Call }

pub fn finding(school: School, papers: Papers, period: Int) -> Finding {
  require papers.fit(school) and 0 <= period < school.periods()

  bell = school.bells[period]
  if papers.trip is some(trip) and trip.is_counted and trip.hours.overlaps(bell) {
    return :counted_on_trip
  }

  if papers.sign_out is some(entry) and entry.settles(school, period) {
    if entry.back is some(back) and arrival(school, back, period) is some(found) { return found }
    return absence_in_book(school, entry, absence(school, papers, period))
  }

  if papers.slip is some(stamp) and (period == 0 or stamp >= school.bells[period - 1].to) {
    return arrival(school, stamp, period) else absence(school, papers, period)
  }

  if papers.ticks[period] { :ticked } else { absence(school, papers, period) }
}

// This is none if the child came too late for the period.
fn arrival(school: School, stamp: Minute, period: Int) -> Finding? {
  bell = school.bells[period]
  delay = stamp - bell.from
  if stamp >= bell.to or delay > school.closes_after { return none }
  if delay > school.grace { :stamped_late } else { :stamped_on_time }
}

// `by_note` is what the absence would be without the book.
fn absence_in_book(school: School, entry: SignOut, by_note: Finding) -> Finding {
  if not entry.signed_by.is_contact { return by_note }
  if school.accepts(entry.reason) { return :signed_out }
  if by_note == :unexplained { :sign_out_refused } else { by_note }
}

fn absence(school: School, papers: Papers, period: Int) -> Finding {
  note = papers.note else return :unexplained
  if not note.span.covers(school, period) { return :unexplained }
  if not school.accepts(note.reason) { return :reason_refused }
  if note.received - papers.day > school.note_days { :note_overdue } else { :note_accepted }
}

fn was_at_office_since(papers: Papers, time: Minute) -> Bool {
  if papers.slip is some(stamp) and stamp >= time { return true }
  entry = papers.sign_out else return false
  entry.out >= time or (entry.back is some(back) and back >= time)
}

// Whether nothing explains this period, and no adult has seen the child since.
pub fn is_lost_from(school: School, papers: Papers, period: Int) -> Bool {
  require papers.fit(school) and 0 <= period < school.periods()

  if finding(school, papers, period) != :unexplained { return false }
  if was_at_office_since(papers, school.bells[period].from) { return false }
  every later in period..school.periods() { not finding(school, papers, later).code.was_seen }
}

// Whether no adult can account for the child.
pub fn is_missing(school: School, papers: Papers) -> Bool {
  require papers.fit(school)
  claim never panics

  papers.is_still_with_non_contact()
    or any period in 0..school.periods() { is_lost_from(school, papers, period) }
}

pub fn right_marking(school: School, papers: Papers) -> Marking {
  require papers.fit(school)
  claim never panics
  claim result.codes.size == school.periods()
  claim (result.call == :alarm) == is_missing(school, papers)

  codes = List.filled_by(school.periods(), period => finding(school, papers, period).code)
  if is_missing(school, papers) { return Marking { codes, call: :alarm } }

  Marking { call: ordinary_call(school, papers, codes), codes }
}

// The call for a child who isn't missing, and whose line has these codes.
pub fn ordinary_call(school: School, papers: Papers, codes: [Code]) -> Call {
  needs_call = codes.has(:unexcused)
    or (school.calls_about_lates and codes.has(:late))
    or papers.left_with_non_contact()
  if needs_call { :home } else { :no_call }
}
