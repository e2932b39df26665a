// What each stamp writes in the register, and where it leaves the cursor.
import ./course { Course, changes_only_marks }
import ./marking { Call, Code }
import ./round { Round, Spot }

pub type Stroke = code(Code) | call(Call) | ditto | erase

pub fn Stroke.works_at(self, round: Round, spot: Spot) -> Bool {
  is_period = round.box_at(spot) != :call
  not round.is_handed_in and match self {
    :code(_) => is_period
    :ditto => is_period and spot.column > 0 and not round.is_blank(moved(round, spot, 0, -1))
    :call(_) | :erase => true
  }
}

// Returns where the cursor goes next.
pub fn write(edit course: Course, spot: Spot, stroke: Stroke) -> Spot {
  claim changes_only_marks(old course, course)

  // An alarm that the clerk stamps is the one that's graded, and no code or ditto can smudge it.
  claim every line, entry in course.round.entries {
    match stroke {
      :call(call) if line == spot.line and not course.round.is_handed_in => entry.call == call
      :erase => entry.call is none or entry.call == (old course).round.entries[line].call
      else => entry.call == (old course).round.entries[line].call
    }
  }

  // A code goes in the box under the cursor, and in no other.
  claim if stroke is :code(code) and not course.round.is_handed_in {
    every line, entry in course.round.entries {
      every column, mark in entry.codes {
        if line == spot.line and column == spot.column {
          mark == code
        } else {
          mark == (old course).round.entries[line].codes[column]
        }
      }
    }
  }

  if not stroke.works_at(course.round, spot) { return spot }
  match stroke {
    :code(code) => {
      course.write_code(spot, code)
      moved(course.round, spot, 0, 1)
    }
    :call(call) => {
      course.write_call(spot.line, call)
      first_blank(course.round, spot.line) else spot
    }
    :ditto => ditto(edit course, spot)
    :erase => erase(edit course, spot)
  }
}

// Repeats the code that's before the cursor, in each blank period from there on.
fn ditto(edit course: Course, spot: Spot) -> Spot {
  code = course.round.entries[spot.line].codes[spot.column - 1]
  for column in spot.column..course.round.school.periods() {
    if course.round.is_blank(Spot { ..spot, column }) {
      course.write_code(Spot { ..spot, column }, code)
    }
  }

  course.round.call_spot(spot.line)
}

// As Backspace does, this steps back first if there's nothing here to erase.
fn erase(edit course: Course, spot: Spot) -> Spot {
  target = if not course.round.is_blank(spot) {
    spot
  } else if spot.column == 0 and spot.line > 0 {
    course.round.call_spot(spot.line - 1)
  } else {
    moved(course.round, spot, 0, -1)
  }

  match course.round.box_at(target) {
    :period(_) => course.write_code(target, none)
    :call => course.write_call(target.line, none)
  }

  target
}

// The cursor stops at the register's edges.
pub fn moved(round: Round, spot: Spot, down: Int, across: Int) -> Spot {
  Spot {
    line: (spot.line + down).clamp(0, round.cases.size - 1),
    column: (spot.column + across).clamp(0, round.columns() - 1),
  }
}

// Searches from the start of a line, and wraps around to the top.
pub fn first_blank(round: Round, from_line: Int) -> Spot? {
  for step in 0..round.cases.size {
    for column in 0..round.columns() {
      spot = Spot { line: (from_line + step) % round.cases.size, column }
      if round.is_blank(spot) { return spot }
    }
  }

  none
}
