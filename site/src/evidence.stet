// Puts into words how the papers prove each mark. No sentence names a code, so they serve as hints.
import ./calendar { Minute, clock_time }
import ./marking { Code, finding, is_lost_from, right_marking }
import ./papers { Note, Papers, SignOut }
import ./reload
import ./round { Round, Spot }
import ./school { School }

pub fn for_period(school: School, papers: Papers, period: Int) -> Text {
  words = about_finding(school, papers, period)
  outside_book(school, papers, period).map(why => "{why} {words}") else words
}

fn about_finding(school: School, papers: Papers, period: Int) -> Text {
  found = finding(school, papers, period)
  note = if papers.note is some(it) and it.span.covers(school, period) { some(it) } else { none }
  match found {
    :counted_on_trip => "The trip covers this time, and its leader counted them onto the coach."
    :stamped_on_time | :stamped_late => whereabouts(school, papers, period)
    :ticked if note is not none => "Ticked on the roll, whatever the note expected."
    :ticked => "Ticked on the roll."
    :signed_out => whereabouts(school, papers, period)
    else => {
      excuse = note.map(it => about_note(school, papers, it)) else "No note covers this time."
      "{whereabouts(school, papers, period)} {excuse}"
    }
  }
}

// Says why the book leaves a period alone, where a clerk might think that it didn't.
fn outside_book(school: School, papers: Papers, period: Int) -> Text? {
  (entry, bell) = (try papers.sign_out, school.bells[period])
  if bell.from < entry.out < bell.to {
    return "This period began before they signed out at {clock_time(entry.out)}."
  }

  back = try entry.back
  if bell.from < entry.out or entry.settles(school, period) or papers.ticks[period] { return none }
  "They signed back in at {clock_time(back)}, so the book doesn't cover this."
}

fn about_entry(school: School, entry: SignOut, is_ticked: Bool, period: Int) -> Text {
  bell = school.bells[period]
  despite = if is_ticked { " The book outranks the tick." } else { "" }
  var where_they_were = "Signed out since {clock_time(entry.out)}."
  if entry.back is some(back) and back < bell.to {
    where_they_were = about_stamp(school, "Signed back in", back, period)
    if back - bell.from <= school.closes_after { return where_they_were + despite }
  }

  excuse = if not entry.signed_by.is_contact {
    "Whoever signed isn't on the contact card."
  } else if school.accepts(entry.reason) {
    "A contact signed, and this school accepts {entry.reason.label}."
  } else {
    "A contact signed, but this school doesn't excuse {entry.reason.label}."
  }

  "{where_they_were}{despite} {excuse}"
}

fn whereabouts(school: School, papers: Papers, period: Int) -> Text {
  if papers.sign_out is some(entry) and entry.settles(school, period) {
    return about_entry(school, entry, papers.ticks[period], period)
  }

  if papers.slip is some(stamp) and (period == 0 or stamp >= school.bells[period - 1].to) {
    if stamp >= school.bells[period].to { return "Not stamped in until {clock_time(stamp)}." }
    return about_stamp(school, "Stamped in", stamp, period)
  }

  if papers.trip is some(trip) and trip.hours.overlaps(school.bells[period]) {
    return "Listed for the trip, but neither counted onto the coach nor in class."
  }

  "Not in class."
}

fn about_stamp(school: School, came_in: Str, stamp: Minute, period: Int) -> Text {
  bell = school.bells[period]
  delay = stamp - bell.from
  if delay <= 0 {
    return "{came_in} at {clock_time(stamp)}, in time for the bell."
  }

  limit = if delay <= school.grace {
    "within the {school.grace}-minute grace"
  } else if delay <= school.closes_after {
    "past the grace, but before the register closed"
  } else {
    "after the register closed at {clock_time(bell.from + school.closes_after)}"
  }

  "{came_in} at {clock_time(stamp)}, {minutes(delay)} after the bell. That's {limit}."
}

fn about_note(school: School, papers: Papers, note: Note) -> Text {
  taken = note.received - papers.day
  if not school.accepts(note.reason) { return "This school doesn't excuse {note.reason.label}." }
  if taken == 0 {
    return "The note about {note.reason.label} covers this time."
  }

  "The note took {school_days(taken)}, and the limit is {school.note_days}."
}

pub fn for_call(school: School, papers: Papers) -> Text {
  if papers.is_still_with_non_contact() {
    return "They left with someone who isn't on the contact card, and haven't signed back in."
  }

  for period in 0..school.periods() {
    if is_lost_from(school, papers, period) {
      return "Nothing explains period {period + 1}, and no adult has seen them since."
    }
  }

  if papers.left_with_non_contact() {
    return "They signed back in, but they had left with someone who isn't on the contact card."
  }

  codes = right_marking(school, papers).codes
  if codes.find(Code.unexcused) is some(period) {
    "Period {period + 1} has no valid excuse, but an adult can account for them."
  } else if codes.has(:late) {
    "This school {if school.calls_about_lates { "calls" } else { "doesn't call" }} about lateness."
  } else {
    "Every period is attended or properly excused."
  }
}

// `held` is the round in the browser's storage.
pub fn hint(round: Round, held: Round?, spot: Spot) -> Text? {
  // A hint has no words until it's recorded, so a reload can't turn it into a star or a pass.
  claim (result is not none)
    == (round.hints.has(spot) and not reload.would_leave_unhinted(round, held))

  if not round.hints.has(spot) or reload.would_leave_unhinted(round, held) { return none }
  (school, papers) = (round.school, round.cases[spot.line].papers)
  match round.box_at(spot) {
    :period(period) => for_period(school, papers, period)
    :call => for_call(school, papers)
  }
}

pub fn minutes(count: Int) -> Text { count.with_noun("minute", "minutes") }

pub fn school_days(count: Int) -> Text { count.with_noun("school day", "school days") }

// Periods in a row that have the same evidence.
pub data Step { key first: Int, last: Int, code: Code, words: Text }

pub fn steps(school: School, papers: Papers) -> List<Step> {
  var found = List<Step>()
  for period, code in right_marking(school, papers).codes {
    words = for_period(school, papers, period)
    if found.last()?.words == words {
      found[found.size - 1].last = period
    } else {
      found.push(Step { first: period, last: period, code, words })
    }
  }

  found
}
