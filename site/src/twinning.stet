// The lemmas by which each scene proves that its pair are twins. A scene names the one fact that
// differs, and a period in which that shows.
import ./marking { Code, finding, is_lost_from, is_missing, right_marking }
import ./mistakes { Mistake, can_misread, misread, mistaken_marking, noon_misleads, split_at_noon }
import ./papers { Adult, Papers, SignOut, Span }
import ./scenes { Pair }
import ./school { School }
import ./twins {
  Fact, are_twins, differences, disagree_on, is_trap_for, one_difference_is_one_fact,
}

spec fn differ_only_in(fact: Fact, school: School, pair: Pair) -> Bool {
  pair.plain.fit(school)
    and pair.trap.fit(school)
    and every other: Fact { disagree_on(other, pair.plain, pair.trap) == (other == fact) }
}

spec fn code_in(period: Int, school: School, papers: Papers) -> Code {
  finding(school, papers, period).code
}

spec fn prove_the_same(school: School, a: Papers, b: Papers) -> Bool {
  a.slip == b.slip and a.sign_out == b.sign_out and every period in 0..school.periods() {
    finding(school, a, period) == finding(school, b, period)
  }
}

proof fn are_marked_alike(school: School, a: Papers, b: Papers) {
  require a.fit(school) and b.fit(school) and prove_the_same(school, a, b)
  claim right_marking(school, a) == right_marking(school, b)
}

// Misreading changes nothing for the plain twin, and changes this period's code for the trap.
pub proof fn shown_by_code(mistake: Mistake, school: School, pair: Pair, fact: Fact, period: Int) {
  require mistake is not :missing_can_wait | :back_means_fine | :late_needs_no_call
  require mistake is not :roll_beats_book | :out_for_the_day
  require can_misread(mistake, school, pair.plain) and can_misread(mistake, school, pair.trap)
  require differ_only_in(fact, school, pair)
  require 0 <= period < school.periods()
  require code_in(period, school, pair.trap) != code_in(period, school, pair.plain)
  require code_in(period, school, pair.trap)
    != code_in(period, school, misread(mistake, school, pair.trap))
  require prove_the_same(school, pair.plain, misread(mistake, school, pair.plain))
  claim are_twins(mistake, school, pair)

  one_difference_is_one_fact(pair.plain, pair.trap, fact)
  are_marked_alike(school, pair.plain, misread(mistake, school, pair.plain))
}

// Just the trap is missing, and has been since this period.
pub proof fn shown_by_alarm(school: School, pair: Pair, fact: Fact, period: Int) {
  require differ_only_in(fact, school, pair)
  require 0 <= period < school.periods()
  require is_lost_from(school, pair.trap, period) and not is_missing(school, pair.plain)
  claim are_twins(:missing_can_wait, school, pair)
}

// Just the trap has a U, in this period, and is back by the end of the day.
pub proof fn shown_by_call_home(school: School, pair: Pair, fact: Fact, period: Int) {
  require differ_only_in(fact, school, pair)
  require 0 <= period < school.periods()
  require code_in(period, school, pair.trap) == :unexcused
  require code_in(school.periods() - 1, school, pair.trap).was_seen and pair.trap.sign_out is none
  require every other in 0..school.periods() { code_in(other, school, pair.plain) != :unexcused }
  claim are_twins(:back_means_fine, school, pair)

  one_difference_is_one_fact(pair.plain, pair.trap, fact)
  prove not right_marking(school, pair.plain).codes.has(:unexcused)
}

// Just the trap has an L, in this period, and it has no U.
pub proof fn shown_by_late_call(school: School, pair: Pair, fact: Fact, period: Int) {
  require school.calls_about_lates and differ_only_in(fact, school, pair)
  require 0 <= period < school.periods()
  require code_in(period, school, pair.trap) == :late and pair.trap.sign_out is none
  require every other in 0..school.periods() { code_in(other, school, pair.trap) != :unexcused }
  require every other in 0..school.periods() { code_in(other, school, pair.plain) != :late }
  claim are_twins(:late_needs_no_call, school, pair)

  one_difference_is_one_fact(pair.plain, pair.trap, fact)
}

// Just the trap has a tick that the book overrules, in this period.
pub proof fn shown_by_tick(school: School, pair: Pair, fact: Fact, period: Int) {
  require differ_only_in(fact, school, pair)
  require 0 <= period < school.periods()
  require pair.trap.sign_out is some(entry) and entry.settles(school, period)
  require pair.plain.ticks[period] and pair.trap.ticks[period]
  require code_in(period, school, pair.trap) == :excused
  require every other in 0..school.periods() {
    not pair.plain.ticks[other] or code_in(other, school, pair.plain) == :present
  }

  claim are_twins(:roll_beats_book, school, pair)

  prove mistaken_marking(:roll_beats_book, school, pair.plain).codes
    == right_marking(school, pair.plain).codes
}

// Just the trap has an absence after signing back in, in this period.
pub proof fn shown_by_later_absence(school: School, pair: Pair, fact: Fact, period: Int) {
  require differ_only_in(fact, school, pair)
  require 0 <= period < school.periods()
  require pair.trap.sign_out is some(entry)
    and entry.out <= school.bells[period].from
    and entry.signed_by.is_contact
    and school.accepts(entry.reason)
  require code_in(period, school, pair.trap) == :unexcused
  require pair.plain.sign_out is some(entry) and entry.signed_by.is_contact
  require every other in 0..school.periods() {
    finding(school, pair.plain, other) is :ticked | :stamped_on_time | :signed_out
  }

  claim are_twins(:out_for_the_day, school, pair)

  one_difference_is_one_fact(pair.plain, pair.trap, fact)
}

// Just the trap left with someone off the card, and there's nothing else to call about.
pub proof fn shown_by_signer(school: School, pair: Pair, signed_by: Adult) {
  require differ_only_in(:signed_by, school, pair)
  require pair.plain.sign_out is some(entry)
    and entry.signed_by.is_contact
    and identical(pair.trap, Papers { ..pair.plain, sign_out: SignOut { ..entry, signed_by } })
  require not signed_by.is_contact
  require every period in 0..school.periods() {
    code_in(period, school, pair.plain) is :present | :excused
  }

  claim are_twins(:any_adult_will_do, school, pair)

  one_difference_is_one_fact(pair.plain, pair.trap, :signed_by)
  spec believed = misread(:any_adult_will_do, school, pair.trap)
  prove every period in 0..school.periods() {
    finding(school, believed, period) == finding(school, pair.plain, period)
  }

  prove not is_missing(school, believed) and not is_missing(school, pair.plain)
}

// The dealer may put either twin first.
pub proof fn either_way_round(a: Papers, b: Papers) {
  require a.ticks.size == b.ticks.size and differences(a, b).size == 1
  claim differences(b, a).size == 1

  // It's the same fact, since disagreeing goes both ways.
  one_difference_is_one_fact(b, a, differences(a, b)[0])
}

// The first period or the last. Anyone who's away for a half day has missed one of them.
pub spec fn missed_end(papers: Papers) -> Int {
  if papers.ticks[0] { papers.ticks.size - 1 } else { 0 }
}

// A period that's on the wrong side of the half day, for someone who divides the day at noon.
pub spec fn misled_period(school: School, half: Span) -> Int {
  require noon_misleads(school, half)
  claim 0 <= result < school.periods()
  claim half.covers(school, result) != split_at_noon(school, half).covers(school, result)

  range_list(0, school.periods()).first_where(
    period => half.covers(school, period) != split_at_noon(school, half).covers(school, period)
  ) else 0
}
