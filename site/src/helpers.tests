// Short ways to write papers and markings in the tests of the rules.
import random
import ./calendar { Day, Hours, Minute, at }
import ./cast { Pupil }
import ./marking { Call, Code, Marking }
import ./papers { Adult, Note, Papers, SignOut, Span }
import ./round { Case, Kind, Round, Spot }
import ./school { Reason, School, larkfield, max_periods, min_periods, room_to_be_late }

pub const monday: Day = 20

// Rolls are written with a slash for a tick and an x for a cross, as in "xx////".
pub fn rolls(marks: Str) -> Papers {
  Papers { day: monday, ticks: marks.bytes.map(mark => mark == '/') }
}

pub fn noted(marks: Str, span: Span, reason: Reason = :dentist, days_after: Int = 0) -> Papers {
  Papers { ..rolls(marks), note: Note { reason, span, received: monday + days_after } }
}

pub fn signed_out(
  marks: Str,
  out: Minute,
  reason: Reason = :dentist,
  signed_by: Adult = :parent,
  back: Minute? = none,
) -> Papers {
  Papers { ..rolls(marks), sign_out: SignOut { out, reason, signed_by, back } }
}

// A marking as its letters, such as "ULPPPP C".
pub fn letters(marking: Marking) -> Text {
  "{marking.codes.map(code => code.letter).join("")} {marking.call.letter}"
}

// A blank round.
pub fn round_of(bundles: [Papers], kind: Kind = :register, school: School = larkfield()) -> Round {
  pupil = Pupil { given: "Ada", family: "Lam" }
  Round(school, monday, kind, bundles.map(papers => Case { pupil, papers }))
}

// Fills in a line from letters such as "ULPPPP C".
pub fn write_line(edit round: Round, line: Int, written: Str) {
  for column in 0..written.size - 2 {
    code = Code.all.first_where(it => it.letter[0] == written[column])
    round.write_code(Spot { line, column }, code)
  }

  round.write_call(line, Call.all.first_where(call => written.ends_with(call.letter)))
}

pub fn answered(
  bundles: [Papers],
  lines: [Str],
  kind: Kind = :register,
  school: School = larkfield(),
) -> Round {
  var round = round_of(bundles, kind, school)
  for line, written in lines { write_line(edit round, line, written) }

  round
}

// Larkfield, but with a call about lateness, so that every rule matters.
pub fn strict_school() -> School { School { ..larkfield(), calls_about_lates: true } }

// A school with any settings that the page accepts, which leans toward the ends of their ranges.
pub fn random_school(seed: Int) -> School {
  var rng = random.new(seed)
  grace = often_extreme(edit rng, 0, 30)
  var bells = List<Hours>(), next: Int = often_extreme(edit rng, 0, at(12, 0))
  for _ in 0..rng.between(min_periods, max_periods) {
    end = next + often_extreme(edit rng, grace + room_to_be_late, 60)
    bells.push(Hours { from: next, to: end })
    next = end + often_extreme(edit rng, 0, 12)
  }

  School {
    name: "Any School",
    morning_periods: rng.between(1, bells.size - 1),
    bells,
    grace,
    closes_after: often_extreme(edit rng, grace + 1, 120),
    note_days: often_extreme(edit rng, 1, 10),
    also_accepts: rng.sample(Reason.all, often_extreme(edit rng, 0, Reason.all.size)),
    calls_about_lates: rng.chance(0.5),
  }
}

// The same, with bells anywhere from midnight to midnight, so a period or a break can last for
// hours.
pub fn sprawling_school(seed: Int) -> School {
  school = random_school(seed)
  shortest = school.grace + room_to_be_late
  spare = at(23, 59) - school.periods() * shortest
  var rng = random.stream(seed, 1)
  var delays = List<Int>()
  for _ in 0..2 * school.periods() { delays.push(often_extreme(edit rng, 0, spare)) }

  delays.sort()
  bells = List.filled_by(school.periods(), period => Hours {
    from: period * shortest + delays[2 * period],
    to: (period + 1) * shortest + delays[2 * period + 1],
  })

  School { ..school, bells }
}

fn often_extreme(edit rng: random.Rng, low: Int, high: Int) -> Int {
  match rng.below(5) {
    0 => low
    1 => high
    else => rng.between(low, high)
  }
}
