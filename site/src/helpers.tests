// Short ways to write papers and markings in the tests of the rules.
import ./calendar { Day }
import ./marking { Marking }
import ./papers { Note, Papers, Span }
import ./school { Reason }

pub const monday: Day = 20

// Rolls are written with a slash for a tick and an x for a cross, as in "xx////".
pub fn rolls(marks: Str) -> Papers {
  Papers { day: monday, ticks: marks.bytes.map(mark => mark == '/') }
}

pub fn noted(marks: Str, span: Span, reason: Reason = :dentist, days_after: Int = 0) -> Papers {
  Papers { ..rolls(marks), note: Note { reason, span, received: monday + days_after } }
}

// A marking as its letters, such as "ULPPPP C".
pub fn letters(marking: Marking) -> Text {
  "{marking.codes.map(code => code.letter).join("")} {marking.call.letter}"
}
