// The marking as it was before there was a sign-out book, and the proof that papers with no entry
// are still marked that way. It's a fixed record, so it shares no code with marking.stet.
import ./marking { Call, Code, right_marking }
import ./papers { Papers }
import ./school { School }

spec fn is_noted(school: School, papers: Papers, period: Int) -> Bool {
  papers.note is some(note) and note.span.covers(school, period)
}

spec fn absence_before(school: School, papers: Papers, period: Int) -> Code {
  note = papers.note else return :unexcused
  is_good = school.accepts(note.reason) and note.received - papers.day <= school.note_days
  if is_good and is_noted(school, papers, period) { :excused } else { :unexcused }
}

spec fn code_before(school: School, papers: Papers, period: Int) -> Code {
  bell = school.bells[period]
  if papers.trip is some(trip) and trip.is_counted and trip.hours.overlaps(bell) { return :trip }
  if papers.slip is some(stamp) and (period == 0 or stamp >= school.bells[period - 1].to) {
    delay = stamp - bell.from
    if stamp >= bell.to or delay > school.closes_after {
      return absence_before(school, papers, period)
    }

    return if delay > school.grace { :late } else { :present }
  }

  if papers.ticks[period] { :present } else { absence_before(school, papers, period) }
}

spec fn call_before(school: School, papers: Papers) -> Call {
  is_missing = any period in 0..school.periods() {
    not is_noted(school, papers, period)
      and not (papers.slip is some(stamp) and stamp >= school.bells[period].from)
      and every later in period..school.periods() {
        not code_before(school, papers, later).was_seen
      }
  }

  needs_call = any period in 0..school.periods() {
    code = code_before(school, papers, period)
    code == :unexcused or (school.calls_about_lates and code == :late)
  }

  if is_missing { :alarm } else if needs_call { :home } else { :no_call }
}

pub proof fn no_entry_is_marked_as_before(school: School, papers: Papers) {
  require papers.fit(school) and papers.sign_out is none

  claim every period, code in right_marking(school, papers).codes {
    code == code_before(school, papers, period)
  }

  claim right_marking(school, papers).call == call_before(school, papers)
}
