// For each mistake, ways to invent a pair of cases that would show it up. Each is proved to give
// twins at any school and for any draw, by the lemmas in twinning.stet.
import ./calendar { Day, Hours, days_in_week }
import ./inventor { Inventor }
import ./mistakes { Mistake, noon_misleads, split_at_noon }
import ./papers { Adult, Note, Papers, SignOut, Span, is_possible_day }
import ./school { Reason, School }
import ./twinning {
  missed_end, misled_period, shown_by_alarm, shown_by_call_home, shown_by_code, shown_by_late_call,
  shown_by_later_absence, shown_by_signer, shown_by_tick,
}
import ./twins { are_twins }

// The mistaken rule happens to get `plain` right, and gets `trap` wrong.
pub data Pair { plain: Papers, trap: Papers }

// Only the book's own rules have twins with an entry, and then both have had a possible day.
pub spec fn keeps_to_book(mistake: Mistake, school: School, pair: Pair) -> Bool {
  if mistake.stage == :sign_outs {
    is_possible_day(school, pair.plain) and is_possible_day(school, pair.trap)
  } else {
    pair.plain.sign_out is none and pair.trap.sign_out is none
  }
}

pub fn propose(edit make: Inventor, mistake: Mistake) -> Pair {
  proved require mistake.matters_at(make.school)
  claim never panics
  claim are_twins(mistake, make.school, result)
  claim keeps_to_book(mistake, make.school, result)

  match mistake {
    :note_covers_day => overstayed_appointment(edit make)
    :roll_beats_slip => late_arrival(edit make)
    :missing_can_wait => vanished(edit make)
    :back_means_fine => skipped_lesson(edit make)
    :any_slip_is_late => just_in_time(edit make)
    :register_never_closes => just_too_late(edit make)
    :roll_beats_trip => outing(edit make, is_trap_counted: true)
    :list_is_head_count => outing(edit make, is_trap_counted: false)
    :late_needs_no_call => only_late(edit make)
    :half_is_whole => overstayed_half_day(edit make)
    :half_ends_at_noon => away_at_noon(edit make)
    :note_beats_roll => came_after_all(edit make)
    :deadline_ignored => overdue_note(edit make)
    :weekends_count => note_after_weekend(edit make)
    :any_reason_will_do => day_off(edit make)
    :roll_beats_book => ticked_from_habit(edit make)
    :out_for_the_day => never_reached_class(edit make)
    :any_adult_will_do => collected(edit make)
  }
}

fn with_tick(papers: Papers, period: Int) -> Papers {
  var ticked = papers
  ticked.ticks[period] = true
  ticked
}

fn overstayed_appointment(edit make: Inventor) -> Pair {
  claim never panics
  claim are_twins(:note_covers_day, make.school, result)

  end = make.last_period()
  first = if make.rng.chance(0.6) { 0 } else { make.rng.between(0, end - 2) }
  last_covered = first + make.rng.below(2)
  last_away = if make.rng.chance(0.3) { end } else { make.rng.between(last_covered + 1, end) }
  short = make.appointment(first, last_covered)
  long = Hours { ..make.appointment(first, last_away), from: short.from }
  enough: Span = if first == 0 and last_away == end { :all_day } else { :between(long) }
  reason = make.one_of([Reason.dentist, :dentist, :doctor])
  rolls = make.away(first, last_away)
  pair = Pair {
    plain: Papers { ..rolls, note: make.note(reason, enough) },
    trap: Papers { ..rolls, note: make.note(reason, :between(short)) },
  }

  proof shown_by_code(:note_covers_day, make.school, pair, :note_span, last_away)
  pair
}

fn late_arrival(edit make: Inventor) -> Pair {
  claim never panics
  claim are_twins(:roll_beats_slip, make.school, result)

  period = make.one_of([0, 0, 0, 1, 2])

  // Some teachers tick a latecomer when they walk in, and others leave the cross.
  plain = make.away(0, if make.rng.chance(0.25) { period - 1 } else { period })
  pair = Pair { trap: Papers { ..plain, slip: make.late_stamp(period) }, plain }
  proof shown_by_code(:roll_beats_slip, make.school, pair, :slip, period)
  pair
}

fn vanished(edit make: Inventor) -> Pair {
  claim never panics
  claim are_twins(:missing_can_wait, make.school, result)

  end = make.last_period()
  first = make.rng.between(0, end - 1)
  trap = make.away(first, end)
  if first == 0 {
    pair = Pair { plain: Papers { ..trap, note: make.note(:illness, :all_day) }, trap }
    proof shown_by_alarm(make.school, pair, :note, end)
    return pair
  }

  pair = Pair { plain: with_tick(trap, end), trap }
  proof shown_by_alarm(make.school, pair, :roll(end), end)
  pair
}

fn skipped_lesson(edit make: Inventor) -> Pair {
  claim never panics
  claim are_twins(:back_means_fine, make.school, result)

  first = make.rng.between(1, make.last_period() - 1)
  last = min(first + make.rng.below(2), make.last_period() - 1)
  trap = make.away(first, last)
  hours = make.appointment(first, last)
  pair = Pair { plain: Papers { ..trap, note: make.note(:doctor, :between(hours)) }, trap }
  proof shown_by_call_home(make.school, pair, :note, first)
  pair
}

fn just_in_time(edit make: Inventor) -> Pair {
  claim never panics
  claim are_twins(:any_slip_is_late, make.school, result)

  period = make.one_of([0, 0, 0, 1])
  grace = make.school.grace
  last_on_time = make.school.bells[period].from + grace
  rolls = make.away(0, period)
  pair = Pair {
    plain: Papers {
      ..rolls,
      slip: last_on_time + make.rng.between(1, min(4, make.school.closes_after - grace)),
    },
    trap: Papers { ..rolls, slip: last_on_time - make.rng.between(0, grace / 2) },
  }

  proof shown_by_code(:any_slip_is_late, make.school, pair, :slip, period)
  pair
}

fn just_too_late(edit make: Inventor) -> Pair {
  proved require Mistake.register_never_closes.matters_at(make.school)
  claim never panics
  claim are_twins(:register_never_closes, make.school, result)

  (grace, closes_after) = (make.school.grace, make.school.closes_after)
  var long_enough = List<Int>()
  for index, bell in make.school.bells {
    invariant every found in long_enough {
      0 <= found < index and make.school.bells[found].length() > closes_after + 1
    }

    invariant every earlier in 0..index {
      make.school.bells[earlier].length() <= closes_after + 1 or long_enough.size > 0
    }

    if bell.length() > closes_after + 1 { long_enough.push(index) }
  }

  long_enough.truncate(2)
  period = make.one_of(long_enough)
  bell = make.school.bells[period]
  closing = bell.from + closes_after
  rolls = make.away(0, if make.rng.chance(0.3) { period - 1 } else { period })
  pair = Pair {
    plain: Papers { ..rolls, slip: closing - make.rng.below(min(7, closes_after - grace)) },
    trap: Papers { ..rolls, slip: make.rng.between(closing + 1, min(closing + 9, bell.to - 1)) },
  }

  proof shown_by_code(:register_never_closes, make.school, pair, :slip, period)
  pair
}

fn outing(edit make: Inventor, is_trap_counted: Bool) -> Pair {
  spec mistake = if is_trap_counted { Mistake.roll_beats_trip } else { :list_is_head_count }
  claim never panics
  claim are_twins(mistake, make.school, result)

  first = make.rng.between(1, make.last_period() - 1)
  last = min(first + make.rng.between(1, 2), make.last_period())
  rolls = make.away(first, last)
  pair = Pair {
    plain: Papers { ..rolls, trip: make.trip(first, last, not is_trap_counted) },
    trap: Papers { ..rolls, trip: make.trip(first, last, is_trap_counted) },
  }

  proof shown_by_code(mistake, make.school, pair, :head_count, first)
  pair
}

// An appointment excuses any periods before the stamp, so that neither twin has a U to call about.
fn only_late(edit make: Inventor) -> Pair {
  proved require Mistake.late_needs_no_call.matters_at(make.school)
  claim never panics
  claim are_twins(:late_needs_no_call, make.school, result)

  period = make.one_of([0, 0, 1, 2])
  var rolls = make.away(0, if make.rng.chance(0.25) { period - 1 } else { period })
  if period > 0 {
    reason = make.one_of([Reason.dentist, :doctor])
    hours = make.appointment(0, period - 1)
    rolls.note = make.note(reason, :between(hours))
  }

  on_time = make.school.bells[period].from + make.rng.between(0, make.school.grace)
  pair = Pair {
    plain: Papers { ..rolls, slip: on_time },
    trap: Papers { ..rolls, slip: make.late_stamp(period) },
  }

  proof shown_by_late_call(make.school, pair, :slip, period)
  pair
}

// If noon falls in the first period or the last, it stretches one half over the whole day. A note
// for that half can't tell `half_ends_at_noon` from `half_is_whole`, so this picks the other.
fn telling_half(school: School, wanted: Span) -> Span {
  if split_at_noon(school, :morning).covers(school, school.periods() - 1) { return :afternoon }
  if split_at_noon(school, :afternoon).covers(school, 0) { :morning } else { wanted }
}

fn overstayed_half_day(edit make: Inventor) -> Pair {
  claim never panics
  claim are_twins(:half_is_whole, make.school, result)

  reason = make.medical_reason()
  wanted = make.one_of([Span.morning, :afternoon])
  half = telling_half(make.school, wanted)
  var trap = make.away_with(make.note(reason, half))
  across_lunch = make.school.morning_periods - if half == :morning { 0 } else { 1 }

  // One extra cross won't do if dividing the day at noon would excuse it too.
  if make.rng.chance(0.4) or split_at_noon(make.school, half).covers(make.school, across_lunch) {
    trap.ticks.fill(false)
    pair = Pair { plain: Papers { ..trap, note: make.note(reason, :all_day) }, trap }
    proof shown_by_code(:half_is_whole, make.school, pair, :note_span, across_lunch)
    return pair
  }

  trap.ticks[across_lunch] = false
  pair = Pair { plain: with_tick(trap, across_lunch), trap }
  proof shown_by_code(:half_is_whole, make.school, pair, :roll(across_lunch), across_lunch)
  pair
}

fn away_at_noon(edit make: Inventor) -> Pair {
  proved require Mistake.half_ends_at_noon.matters_at(make.school)
  claim never panics
  claim are_twins(:half_ends_at_noon, make.school, result)

  reason = make.medical_reason()
  halves = [Span.morning, :afternoon].filter(span => noon_misleads(make.school, span))
  wanted = make.one_of(halves)
  half = telling_half(make.school, wanted)
  if not noon_misleads(make.school, half) {
    pair = opposite_halves(make, reason, half, wanted)
    spec shown_in = misled_period(make.school, wanted)
    proof shown_by_code(:half_ends_at_noon, make.school, pair, :note_span, shown_in)
    return pair
  }

  by_the_clock = split_at_noon(make.school, half)
  var trap = make.away_with(make.note(reason, half))

  spec misled = misled_period(make.school, half)
  prove trap.ticks[misled] == by_the_clock.covers(make.school, misled)

  // Where noon stretches the half day, only a longer absence tells this from `half_is_whole`.
  is_stretched = any period in 0..trap.ticks.size {
    trap.ticks[period] and by_the_clock.covers(make.school, period)
  }

  if is_stretched { trap.ticks.fill(false) }
  prove not trap.ticks[misled]

  pair = Pair { plain: Papers { ..trap, note: make.note(reason, by_the_clock) }, trap }
  proof shown_by_code(:half_ends_at_noon, make.school, pair, :note_span, misled)
  pair
}

// Both twins are away all day. Noon stretches the trap's note over all of it, but not the plain
// twin's, which a believer in `half_is_whole` gets wrong.
fn opposite_halves(make: Inventor, reason: Reason, plain: Span, trap: Span) -> Pair {
  rolls = make.away(0, make.last_period())
  Pair {
    plain: Papers { ..rolls, note: make.note(reason, plain) },
    trap: Papers { ..rolls, note: make.note(reason, trap) },
  }
}

fn came_after_all(edit make: Inventor) -> Pair {
  claim never panics
  claim are_twins(:note_beats_roll, make.school, result)

  reason = make.medical_reason()
  lunch = make.school.morning_periods
  choices = [(Span.morning, lunch - 1), (Span.afternoon, lunch), (Span.all_day, make.last_period())]
  (span, seen_in) = make.one_of(choices)
  plain = make.away_with(make.note(reason, span))
  pair = Pair { trap: with_tick(plain, seen_in), plain }
  proof shown_by_code(:note_beats_roll, make.school, pair, :roll(seen_in), seen_in)
  pair
}

fn day_off(edit make: Inventor) -> Pair {
  proved require Mistake.any_reason_will_do.matters_at(make.school)
  claim never panics
  claim are_twins(:any_reason_will_do, make.school, result)

  accepted = Reason.all.filter(reason => make.school.accepts(reason))
  refused = Reason.all.filter(reason => not make.school.accepts(reason))
  (good, bad) = (make.one_of(accepted), make.one_of(refused))
  span = make.one_of([Span.all_day, :all_day, :afternoon])
  pair = Pair {
    plain: make.away_with(make.note(good, span)),
    trap: make.away_with(make.note(bad, span)),
  }

  proof shown_by_code(:any_reason_will_do, make.school, pair, :note_reason, make.last_period())
  pair
}

fn overdue_note(edit make: Inventor) -> Pair {
  claim never panics
  claim are_twins(:deadline_ignored, make.school, result)

  allowed = make.school.note_days
  taken = allowed + make.rng.between(1, 2)
  (in_time, overdue) = belated_notes(edit make, make.today - taken, taken)
  pair = Pair { plain: in_time, trap: overdue }
  proof shown_by_code(:deadline_ignored, make.school, pair, :note_received, missed_end(pair.trap))
  pair
}

fn note_after_weekend(edit make: Inventor) -> Pair {
  claim never panics
  claim are_twins(:weekends_count, make.school, result)

  allowed = make.school.note_days
  friday = (make.today - allowed) / days_in_week * days_in_week - 1
  day = friday - make.rng.below(min(allowed, 3))
  (in_time, overdue) = belated_notes(edit make, day, allowed + 1)
  pair = Pair { plain: overdue, trap: in_time }
  proof shown_by_code(:weekends_count, make.school, pair, :note_received, missed_end(pair.trap))
  pair
}

// An earlier absence, with its note arriving on the last day allowed, and then after `taken` days.
// The note covers all of the absence, since nobody could still be missing from days ago.
fn belated_notes(edit make: Inventor, day: Day, taken: Int) -> (Papers, Papers) {
  reason = make.medical_reason()
  span = make.one_of([Span.all_day, :all_day, :morning, :afternoon])
  note = Note { reason, span, received: day + make.school.note_days }
  in_time = Papers { ..make.away_with(note), day }
  (in_time, Papers { ..in_time, note: Note { ..note, received: day + taken } })
}

// Both twins are ticked in one period, but the book has only the trap out then.
fn ticked_from_habit(edit make: Inventor) -> Pair {
  claim never panics
  claim are_twins(:roll_beats_book, make.school, result)

  end = make.last_period()
  if make.rng.chance(0.4) {
    period = make.rng.between(2, end - 1)
    entry = make.sign_out(period - 1)
    rolls = make.away(period - 1, period - 1)
    pair = Pair {
      plain: Papers { ..rolls, sign_out: SignOut { ..entry, back: make.timely_stamp(period) } },
      trap: Papers { ..rolls, sign_out: SignOut { ..entry, back: make.timely_stamp(period + 1) } },
    }

    proof shown_by_tick(make.school, pair, :time_back, period)
    return pair
  }

  period = make.rng.between(1, end)
  entry = make.sign_out(period)
  bell = make.school.bells[period]
  after_the_bell = bell.from + make.rng.between(1, min(10, bell.length() - 1))
  rolls = make.away(period + 1, end)
  pair = Pair {
    plain: Papers { ..rolls, sign_out: SignOut { ..entry, out: after_the_bell } },
    trap: Papers { ..rolls, sign_out: entry },
  }

  proof shown_by_tick(make.school, pair, :time_out, period)
  pair
}

// The trap signs back in and then misses a period. The plain twin stays out, or else goes to class.
fn never_reached_class(edit make: Inventor) -> Pair {
  claim never panics
  claim are_twins(:out_for_the_day, make.school, result)

  end = make.last_period()
  first = make.rng.between(1, end - 2)
  returns_for = make.rng.between(first + 1, end - 1)
  entry = make.sign_out(first)
  returned = SignOut { ..entry, back: make.timely_stamp(returns_for) }
  if make.rng.chance(0.5) {
    rolls = make.away(first, end)
    pair = Pair {
      plain: Papers { ..rolls, sign_out: entry },
      trap: Papers { ..rolls, sign_out: returned },
    }

    proof shown_by_later_absence(make.school, pair, :time_back, end)
    return pair
  }

  skipped = make.rng.between(returns_for + 1, end)
  plain = Papers { ..make.away(first, returns_for - 1), sign_out: returned }
  var trap = plain
  trap.ticks[skipped] = false
  pair = Pair { plain, trap }
  proof shown_by_later_absence(make.school, pair, :roll(skipped), skipped)
  pair
}

// The plain twin needs no call. A note, or leaving in the last period, gives the trap the same
// codes.
fn collected(edit make: Inventor) -> Pair {
  claim never panics
  claim are_twins(:any_adult_will_do, make.school, result)

  end = make.last_period()
  first = make.rng.between(1, end)
  var entry = make.sign_out(first), plain = make.away(first, end)
  if first < end and make.rng.chance(0.4) {
    returns_for = make.rng.between(first + 1, end)
    entry.back = make.timely_stamp(returns_for)
    plain = make.away(first, returns_for - 1)
  } else if first == end and make.rng.chance(0.5) {
    entry.out = make.rng.between(make.school.bells[end].from + 1, make.school.bells[end].to - 1)
    plain = make.in_all_day()
  }

  if make.rng.chance(0.3) { plain.note = make.note_about(entry) }
  plain.sign_out = entry
  signed_by = make.one_of([Adult.namesake, :namesake, :neighbor])
  pair = Pair { trap: Papers { ..plain, sign_out: SignOut { ..entry, signed_by } }, plain }
  proof shown_by_signer(make.school, pair, signed_by)
  pair
}
