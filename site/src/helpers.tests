// Short ways to write papers and markings in the tests of the rules.
import random
import ./calendar { Day, Hours, at }
import ./marking { Marking }
import ./papers { Note, Papers, Span }
import ./school { Reason, School, max_periods, min_periods, room_to_be_late }

pub const monday: Day = 20

// Rolls are written with a slash for a tick and an x for a cross, as in "xx////".
pub fn rolls(marks: Str) -> Papers {
  Papers { day: monday, ticks: marks.bytes.map(mark => mark == '/') }
}

pub fn noted(marks: Str, span: Span, reason: Reason = :dentist, days_after: Int = 0) -> Papers {
  Papers { ..rolls(marks), note: Note { reason, span, received: monday + days_after } }
}

// A marking as its letters, such as "ULPPPP C".
pub fn letters(marking: Marking) -> Text {
  "{marking.codes.map(code => code.letter).join("")} {marking.call.letter}"
}

// A school with any settings that the page accepts, which leans toward the ends of their ranges.
pub fn random_school(seed: Int) -> School {
  var rng = random.new(seed)
  grace = often_extreme(edit rng, 0, 30)
  var bells = List<Hours>(), next: Int = often_extreme(edit rng, 0, at(12, 0))
  for _ in 0..rng.between(min_periods, max_periods) {
    end = next + often_extreme(edit rng, grace + room_to_be_late, 60)
    bells.push(Hours { from: next, to: end })
    next = end + often_extreme(edit rng, 0, 12)
  }

  School {
    name: "Any School",
    morning_periods: rng.between(1, bells.size - 1),
    bells,
    grace,
    closes_after: often_extreme(edit rng, grace + 1, 120),
    note_days: often_extreme(edit rng, 1, 10),
    also_accepts: rng.sample(Reason.all, often_extreme(edit rng, 0, Reason.all.size)),
    calls_about_lates: rng.chance(0.5),
  }
}

fn often_extreme(edit rng: random.Rng, low: Int, high: Int) -> Int {
  match rng.below(5) {
    0 => low
    1 => high
    else => rng.between(low, high)
  }
}
