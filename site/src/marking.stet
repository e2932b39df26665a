// Works out the right marks and the right call from a child's papers. handbook.stet proves that
// they are the only ones that the rules allow.
import json { Json }
import ./papers { Papers }
import ./school { School }

pub table Code | letter: Str | label: Str  | was_seen: Bool {
  present      | "P"         | "Present"   | true
  late         | "L"         | "Late"      | true
  trip         | "T"         | "Trip"      | true
  excused      | "E"         | "Excused"   | false
  unexcused    | "U"         | "Unexcused" | false
}

pub Code is Json

pub table Call | letter: Str | label: Str {
  no_call      | "N"         | "No call"
  home         | "C"         | "Call home"
  alarm        | "A"         | "Alarm"
}

pub Call is Json

// What the papers establish about one period. It settles the code, and the red pen quotes it.
pub table Finding | code: Code {
  counted_on_trip | :trip
  stamped_on_time | :present
  stamped_late    | :late
  ticked          | :present
  note_accepted   | :excused
  reason_refused  | :unexcused
  note_overdue    | :unexcused
  unexplained     | :unexcused
}

pub data Marking { codes: List<Code>, call: Call }

pub fn finding(school: School, papers: Papers, period: Int) -> Finding {
  require papers.fit(school) and 0 <= period < school.periods()

  bell = school.bells[period]
  if papers.trip is some(trip) and trip.is_counted and trip.hours.overlaps(bell) {
    return :counted_on_trip
  }

  if papers.slip is some(stamp) and (period == 0 or stamp >= school.bells[period - 1].to) {
    delay = stamp - bell.from
    if stamp >= bell.to or delay > school.closes_after { return absence(school, papers, period) }
    return if delay > school.grace { :stamped_late } else { :stamped_on_time }
  }

  if papers.ticks[period] { :ticked } else { absence(school, papers, period) }
}

fn absence(school: School, papers: Papers, period: Int) -> Finding {
  note = papers.note else return :unexplained
  if not note.span.covers(school, period) { return :unexplained }
  if not school.accepts(note.reason) { return :reason_refused }
  if note.received - papers.day > school.note_days { :note_overdue } else { :note_accepted }
}

// Whether nothing explains this period, and no adult has seen the child since.
pub fn is_lost_from(school: School, papers: Papers, period: Int) -> Bool {
  require papers.fit(school) and 0 <= period < school.periods()

  if finding(school, papers, period) != :unexplained { return false }
  if papers.slip is some(stamp) and stamp >= school.bells[period].from { return false }
  every later in period..school.periods() { not finding(school, papers, later).code.was_seen }
}

// Whether no adult can account for the child.
pub fn is_missing(school: School, papers: Papers) -> Bool {
  require papers.fit(school)
  claim never panics

  any period in 0..school.periods() { is_lost_from(school, papers, period) }
}

pub fn right_marking(school: School, papers: Papers) -> Marking {
  require papers.fit(school)
  claim never panics
  claim result.codes.size == school.periods()
  claim (result.call == :alarm) == is_missing(school, papers)

  codes = List.filled_by(school.periods(), period => finding(school, papers, period).code)
  if is_missing(school, papers) { return Marking { codes, call: :alarm } }

  needs_call = codes.has(:unexcused) or (school.calls_about_lates and codes.has(:late))
  Marking { codes, call: if needs_call { :home } else { :no_call } }
}
