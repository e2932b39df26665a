// Twin cases differ in one fact, and a mistaken rule gets one of them right and the other wrong.
import ./marking { right_marking }
import ./mistakes { Mistake, can_misread, mistaken_marking }
import ./papers { Papers }
import ./scenes { Pair }
import ./school { School }

// One thing that the papers say. `note`, `trip` and `sign_out` are whether there's such a paper at
// all.
pub type Fact =
  | day
  | roll(period: Int)
  | slip
  | note
  | note_reason
  | note_span
  | note_received
  | trip
  | trip_hours
  | head_count
  | sign_out
  | time_out
  | sign_out_reason
  | signed_by
  | time_back

// A note's details can only be compared if both have a note, and the same goes for a trip's and an
// entry's.
pub spec fn disagree_on(fact: Fact, a: Papers, b: Papers) -> Bool {
  match fact {
    :day => a.day != b.day
    :roll(period) => a.ticks.get(period) != b.ticks.get(period)
    :slip => a.slip != b.slip
    :note => (a.note is none) != (b.note is none)
    :note_reason => a.note is some(x) and b.note is some(y) and x.reason != y.reason
    :note_span => a.note is some(x) and b.note is some(y) and x.span != y.span
    :note_received => a.note is some(x) and b.note is some(y) and x.received != y.received
    :trip => (a.trip is none) != (b.trip is none)
    :trip_hours => a.trip is some(x) and b.trip is some(y) and x.hours != y.hours
    :head_count => a.trip is some(x) and b.trip is some(y) and x.is_counted != y.is_counted
    :sign_out => (a.sign_out is none) != (b.sign_out is none)
    :time_out => a.sign_out is some(x) and b.sign_out is some(y) and x.out != y.out
    :sign_out_reason => a.sign_out is some(x) and b.sign_out is some(y) and x.reason != y.reason
    :signed_by => a.sign_out is some(x) and b.sign_out is some(y) and x.signed_by != y.signed_by
    :time_back => a.sign_out is some(x) and b.sign_out is some(y) and x.back != y.back
  }
}

// No difference between two bundles of papers falls outside the facts. This stops being true if
// Papers gets a field that has no Fact.
pub proof fn facts_cover_the_papers(a: Papers, b: Papers) {
  require a.ticks.size == b.ticks.size
  claim differences(a, b).is_empty() == (a == b)

  spec found = differences(a, b)
  prove every period in 0..a.ticks.size {
    found.has(:roll(period)) == (a.ticks[period] != b.ticks[period])
  }

  prove found.has(:day) == (a.day != b.day) and found.has(:slip) == (a.slip != b.slip)
  prove a.note == b.note
    or found.has(:note)
    or found.has(:note_reason)
    or found.has(:note_span)
    or found.has(:note_received)
  prove a.trip == b.trip or found.has(:trip) or found.has(:trip_hours) or found.has(:head_count)
  prove a.sign_out == b.sign_out
    or found.has(:sign_out)
    or found.has(:time_out)
    or found.has(:sign_out_reason)
    or found.has(:signed_by)
    or found.has(:time_back)
}

spec fn has_no_repeats(facts: [Fact]) -> Bool {
  every later in 0..facts.size {
    every earlier in 0..later { facts[earlier] != facts[later] }
  }
}

pub fn differences(a: Papers, b: Papers) -> List<Fact> {
  require a.ticks.size == b.ticks.size
  claim every fact: Fact { result.has(fact) == disagree_on(fact, a, b) }
  claim has_no_repeats(result)
  claim never panics

  var found = List<Fact>()
  for period in 0..a.ticks.size {
    invariant has_no_repeats(found)
    invariant every fact: Fact {
      found.has(fact) == (fact is :roll(done) and done < period and disagree_on(fact, a, b))
    }

    if a.ticks[period] != b.ticks[period] { found.push(:roll(period)) }
  }

  if a.day != b.day { found.push(:day) }
  if a.slip != b.slip { found.push(:slip) }
  if a.note is some(first) and b.note is some(second) {
    if first.reason != second.reason { found.push(:note_reason) }
    if first.span != second.span { found.push(:note_span) }
    if first.received != second.received { found.push(:note_received) }
  } else if a.note != b.note {
    found.push(:note)
  }

  if a.trip is some(first) and b.trip is some(second) {
    if first.hours != second.hours { found.push(:trip_hours) }
    if first.is_counted != second.is_counted { found.push(:head_count) }
  } else if a.trip != b.trip {
    found.push(:trip)
  }

  if a.sign_out is some(first) and b.sign_out is some(second) {
    if first.out != second.out { found.push(:time_out) }
    if first.reason != second.reason { found.push(:sign_out_reason) }
    if first.signed_by != second.signed_by { found.push(:signed_by) }
    if first.back != second.back { found.push(:time_back) }
  } else if a.sign_out != b.sign_out {
    found.push(:sign_out)
  }

  found
}

// What "the twins differ in one fact" means: the papers disagree on that fact, and on no other.
pub proof fn one_difference_is_one_fact(a: Papers, b: Papers, fact: Fact) {
  spec found = differences(a, b)

  require a.ticks.size == b.ticks.size

  claim (found.size == 1 and found[0] == fact)
    == every other: Fact { disagree_on(other, a, b) == (other == fact) }
}

pub fn is_trap_for(mistake: Mistake, school: School, papers: Papers) -> Bool {
  require can_misread(mistake, school, papers)
  claim never panics

  mistaken_marking(mistake, school, papers) != right_marking(school, papers)
}

// A mistake only leaves the course if no papers at that school could show it up.
pub proof fn dropped_mistakes_are_harmless(mistake: Mistake, school: School, papers: Papers) {
  require papers.fit(school) and not mistake.matters_at(school)
  claim not is_trap_for(mistake, school, papers)
}

// The twins' right markings have to differ too, so that copying one answer can't pass both.
pub fn are_twins(mistake: Mistake, school: School, pair: Pair) -> Bool {
  claim never panics

  // The dealer's proofs need this, since they rest on a call that's claimed but never run.
  claim terminates

  can_misread(mistake, school, pair.plain)
    and can_misread(mistake, school, pair.trap)
    and differences(pair.plain, pair.trap).size == 1
    and right_marking(school, pair.plain) != right_marking(school, pair.trap)
    and is_trap_for(mistake, school, pair.trap)
    and not is_trap_for(mistake, school, pair.plain)
}
