// The office handbook as logic, and the proof that any papers have exactly one right marking.
//
// Each code and each call has its own clause, and no clause takes priority over another, so nothing
// in their form stops two from applying at once, or none. They share no code with marking.stet.
import ./calendar { Minute }
import ./marking { Call, Code, right_marking }
import ./papers { Papers }
import ./school { Reason, School }

spec fn is_on_trip(school: School, papers: Papers, period: Int) -> Bool {
  bell = school.bells[period]
  papers.trip is some(trip)
    and trip.is_counted
    and trip.hours.from < bell.to
    and bell.from < trip.hours.to
}

// The period starts at or after the time out, and the child didn't return for an earlier one.
spec fn is_in_book(school: School, papers: Papers, period: Int) -> Bool {
  papers.sign_out is some(entry) and school.bells[period].from >= entry.out and match entry.back {
    some(back) => period == 0 or school.bells[period - 1].to <= back
    none => true
  }
}

spec fn is_signed_by_contact(papers: Papers) -> Bool {
  papers.sign_out is some(entry) and entry.signed_by is :parent | :carer
}

spec fn is_signed_off_card(papers: Papers) -> Bool {
  papers.sign_out is some(entry) and entry.signed_by is :namesake | :neighbor
}

spec fn is_signed_back_in(papers: Papers) -> Bool {
  papers.sign_out is some(entry) and entry.back is not none
}

// In the book's periods it's the time back that counts, and in any other it's the slip's stamp.
spec fn time_in(school: School, papers: Papers, period: Int) -> Minute? {
  if is_in_book(school, papers, period) { papers.sign_out?.back } else { papers.slip }
}

// The child came in during this period, or in the gap before it.
spec fn arrives_for(school: School, papers: Papers, period: Int) -> Bool {
  time_in(school, papers, period) is some(stamp)
    and stamp < school.bells[period].to
    and (period == 0 or school.bells[period - 1].to <= stamp)
}

spec fn arrives_within(school: School, papers: Papers, period: Int, minutes: Int) -> Bool {
  arrives_for(school, papers, period)
    and time_in(school, papers, period) is some(stamp)
    and stamp <= school.bells[period].from + minutes
}

// A tick only stands once the period that the slip settles is over, and never in the book's
// periods.
spec fn has_standing_tick(school: School, papers: Papers, period: Int) -> Bool {
  papers.ticks[period] and not is_in_book(school, papers, period) and match papers.slip {
    some(stamp) => period > 0 and stamp < school.bells[period - 1].to
    none => true
  }
}

spec fn is_absent(school: School, papers: Papers, period: Int) -> Bool {
  not is_on_trip(school, papers, period)
    and not arrives_within(school, papers, period, school.closes_after)
    and not has_standing_tick(school, papers, period)
}

spec fn has_note_for(school: School, papers: Papers, period: Int) -> Bool {
  bell = school.bells[period]
  papers.note is some(note) and match note.span {
    :all_day => true
    :morning => period + 1 <= school.morning_periods
    :afternoon => period + 1 > school.morning_periods
    :between(hours) => hours.from < bell.to and bell.from < hours.to
  }
}

spec fn is_with_contact(school: School, papers: Papers, period: Int) -> Bool {
  is_in_book(school, papers, period) and is_signed_by_contact(papers)
}

spec fn is_good_reason(school: School, reason: Reason) -> Bool {
  reason is :illness | :dentist | :doctor or school.also_accepts.has(reason)
}

spec fn has_excuse_for(school: School, papers: Papers, period: Int) -> Bool {
  by_note = has_note_for(school, papers, period)
    and papers.note is some(note)
    and is_good_reason(school, note.reason)
    and note.received <= papers.day + school.note_days
  by_book = is_with_contact(school, papers, period)
    and papers.sign_out is some(entry)
    and is_good_reason(school, entry.reason)
  by_note or by_book
}

spec fn allows_code(school: School, papers: Papers, period: Int, code: Code) -> Bool {
  is_on_time = arrives_within(school, papers, period, school.grace)
  is_in_class = arrives_within(school, papers, period, school.closes_after)
  is_away = is_on_trip(school, papers, period)
  match code {
    :trip => is_away
    :present => not is_away and (is_on_time or has_standing_tick(school, papers, period))
    :late => not is_away and is_in_class and not is_on_time
    :excused => is_absent(school, papers, period) and has_excuse_for(school, papers, period)
    :unexcused => is_absent(school, papers, period) and not has_excuse_for(school, papers, period)
  }
}

// The child was stamped in, signed out or signed back in, at this time or later.
spec fn has_passed_office(papers: Papers, since: Minute) -> Bool {
  (papers.slip is some(stamp) and stamp >= since)
    or (papers.sign_out is some(entry) and entry.out >= since)
    or (papers.sign_out?.back is some(back) and back >= since)
}

// The child is still out with someone off the card. Or else neither a note nor a contact speaks for
// some absence, and no teacher, trip leader or clerk has seen the child since.
spec fn is_unaccounted_for(school: School, papers: Papers) -> Bool {
  (is_signed_off_card(papers) and not is_signed_back_in(papers))
    or any period in 0..school.bells.size {
      not has_note_for(school, papers, period)
        and not is_with_contact(school, papers, period)
        and not has_passed_office(papers, school.bells[period].from)
        and every later in period..school.bells.size { is_absent(school, papers, later) }
    }
}

spec fn concerns_the_family(school: School, papers: Papers) -> Bool {
  is_signed_off_card(papers) or any period in 0..school.bells.size {
    allows_code(school, papers, period, :unexcused)
      or (school.calls_about_lates and allows_code(school, papers, period, :late))
  }
}

spec fn allows_call(school: School, papers: Papers, call: Call) -> Bool {
  match call {
    :alarm => is_unaccounted_for(school, papers)
    :home => concerns_the_family(school, papers) and not is_unaccounted_for(school, papers)
    :no_call => not concerns_the_family(school, papers)
  }
}

// The handbook allows the page's code for a period, and no other.
pub proof fn has_one_right_code(school: School, papers: Papers, period: Int, code: Code) {
  require papers.fit(school) and 0 <= period < school.bells.size
  claim allows_code(school, papers, period, code)
    == (code == right_marking(school, papers).codes[period])
}

// The handbook allows the page's call, and no other.
pub proof fn has_one_right_call(school: School, papers: Papers, call: Call) {
  require papers.fit(school)
  claim allows_call(school, papers, call) == (call == right_marking(school, papers).call)
}

// This is the harm that the rules are there to stop. Whatever a school's settings, a child who ends
// the day with no adult's word for where they are gets the alarm. A note, a trip or a slip from
// earlier in the day makes no difference, so this covers one who never comes back from the dentist.
// Nor does an outing in the book that they've signed back in from.
pub proof fn nobody_vanishes_quietly(school: School, papers: Papers) {
  spec last = school.bells.size - 1

  require papers.fit(school) and not papers.ticks[last]
  require not has_note_for(school, papers, last)
  require not is_on_trip(school, papers, last)
  require not has_passed_office(papers, school.bells[last - 1].to)
  require not is_signed_by_contact(papers) or is_signed_back_in(papers)

  claim right_marking(school, papers).call == :alarm
}

// Whatever the other papers say, the family hears of a child who left with someone off their
// contact card, and it's the alarm unless the child has signed back in.
pub proof fn nobody_is_taken_quietly(school: School, papers: Papers) {
  require papers.fit(school) and is_signed_off_card(papers)

  claim right_marking(school, papers).call != :no_call
  claim is_signed_back_in(papers) or right_marking(school, papers).call == :alarm
}

// The opposite harm is an alarm that's raised so often that nobody heeds it. There's none for a
// child whom the last period's teacher ticked, or who's out on a trip then, unless they're still
// out with someone off the card.
pub proof fn no_alarm_for_a_child_in_sight(school: School, papers: Papers) {
  spec last = school.bells.size - 1

  require papers.fit(school)
  require papers.ticks[last] or is_on_trip(school, papers, last)
  require not is_signed_off_card(papers) or is_signed_back_in(papers)

  claim right_marking(school, papers).call != :alarm
}

// Nor is there one for a child whom a contact took home, whatever the reason.
pub proof fn no_alarm_for_a_child_taken_home(school: School, papers: Papers) {
  require papers.fit(school) and is_signed_by_contact(papers) and not is_signed_back_in(papers)

  claim right_marking(school, papers).call != :alarm
}
