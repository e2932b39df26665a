// Twin cases differ in one fact, and a mistaken rule gets one of them right and the other wrong.
import ./inventor { Inventor }
import ./marking { right_marking }
import ./mistakes { Mistake, mistaken_marking }
import ./papers { Papers }
import ./scenes { Pair }
import ./school { School }

// One thing that the papers say. `note` and `trip` are whether there's such a paper at all.
pub type Fact =
  | day
  | roll(period: Int)
  | slip
  | note
  | note_reason
  | note_span
  | note_received
  | trip
  | trip_hours
  | head_count

pub fn differences(a: Papers, b: Papers) -> List<Fact> {
  require a.ticks.size == b.ticks.size

  var found = List<Fact>()
  for period in 0..a.ticks.size {
    if a.ticks[period] != b.ticks[period] { found.push(:roll(period)) }
  }

  if a.day != b.day { found.push(:day) }
  if a.slip != b.slip { found.push(:slip) }
  if a.note is some(first) and b.note is some(second) {
    if first.reason != second.reason { found.push(:note_reason) }
    if first.span != second.span { found.push(:note_span) }
    if first.received != second.received { found.push(:note_received) }
  } else if a.note != b.note {
    found.push(:note)
  }

  if a.trip is some(first) and b.trip is some(second) {
    if first.hours != second.hours { found.push(:trip_hours) }
    if first.is_counted != second.is_counted { found.push(:head_count) }
  } else if a.trip != b.trip {
    found.push(:trip)
  }

  found
}

pub fn is_trap_for(mistake: Mistake, school: School, papers: Papers) -> Bool {
  mistaken_marking(mistake, school, papers) != right_marking(school, papers)
}

// The twins' right markings have to differ too, so that copying one answer can't pass both.
pub fn are_twins(mistake: Mistake, school: School, pair: Pair) -> Bool {
  pair.plain.fit(school)
    and pair.trap.fit(school)
    and differences(pair.plain, pair.trap).size == 1
    and right_marking(school, pair.plain) != right_marking(school, pair.trap)
    and is_trap_for(mistake, school, pair.trap)
    and not is_trap_for(mistake, school, pair.plain)
}

pub fn invent(edit make: Inventor, mistake: Mistake) -> Pair {
  claim are_twins(mistake, make.school, result)

  pair = scenes.propose(edit make, mistake)
  if not are_twins(mistake, make.school, pair) { panic("these twins don't test their rule") }
  pair
}
