// The parts that cases are invented from, each chosen at random to suit a school's bells.
import random { Rng }
import ./calendar { Hours, Minute, Today }
import ./papers { Adult, Note, Papers, SignOut, Span, Trip }
import ./school { Reason, School }

pub data Inventor { school: School, today: Today, rng: Rng }

pub fn Inventor.new(school: School, today: Today, seed: Int) -> Inventor {
  Inventor { school, today, rng: random.new(seed) }
}

pub fn Inventor.last_period(self) -> Int { @school.periods() - 1 }

pub fn Inventor.one_of<T: Copy>(edit self, choices: [T]) -> T {
  @rng.choice(choices) else panic("there's nothing to choose from")
}

pub fn Inventor.in_all_day(self) -> Papers {
  Papers { day: @today, ticks: List.filled(@school.periods(), true) }
}

// Rolls that have a cross from the first period to the last, including both, and ticks elsewhere.
pub fn Inventor.away(self, first: Int, last: Int) -> Papers {
  ticks = List.filled_by(@school.periods(), period => not (first <= period <= last))
  Papers { day: @today, ticks }
}

// Rolls that have a cross for just the periods that a note covers, along with that note.
pub fn Inventor.away_with(self, note: Note) -> Papers {
  ticks = List.filled_by(@school.periods(), period => not note.span.covers(@school, period))
  Papers { day: @today, ticks, note }
}

pub fn Inventor.note(self, reason: Reason, span: Span) -> Note {
  Note { reason, span, received: @today }
}

pub fn Inventor.medical_reason(edit self) -> Reason {
  @one_of(Reason.all.filter(reason => reason.is_medical))
}

pub fn Inventor.trip(self, first: Int, last: Int, is_counted: Bool) -> Trip {
  Trip { hours: Hours { from: @school.bells[first].from, to: @school.bells[last].to }, is_counted }
}

// An appointment that starts early in the first period, and ends in the second half of the last.
pub fn Inventor.appointment(edit self, first: Int, last: Int) -> Hours {
  (start, end) = (@school.bells[first], @school.bells[last])
  Hours {
    from: @round_minute(start.from, start.from + start.length() / 4),
    to: @round_minute(end.from + end.length() / 2 + 1, end.to - 1),
  }
}

// Parents write times such as 9:15, so this is a multiple of five if the range has one.
fn Inventor.round_minute(edit self, low: Int, high: Int) -> Minute {
  if low.ceil_div(5) > high / 5 { low } else { @rng.between(low.ceil_div(5), high / 5) * 5 }
}

// A stamp that's past the grace, and before the period's register closes.
pub fn Inventor.late_stamp(edit self, period: Int) -> Minute {
  bell = @school.bells[period]
  bell.from + @rng.between(@school.grace + 1, min(@school.closes_after, bell.length() - 1))
}

// A stamp that's in the gap before a period, or within its grace. The period isn't the first.
pub fn Inventor.timely_stamp(edit self, period: Int) -> Minute {
  @rng.between(@school.bells[period - 1].to, @school.bells[period].from + @school.grace)
}

// A contact signs the child out for a good reason, so that `first` is the book's first period. It's
// in the second half of the period before that, or in the gap between them.
pub fn Inventor.sign_out(edit self, first: Int) -> SignOut {
  before = @school.bells[first - 1]
  SignOut {
    out: @round_minute(before.from + before.length() / 2, @school.bells[first].from),
    reason: @medical_reason(),
    signed_by: @one_of([Adult.parent, :carer]),
  }
}

// A note about the same reason as an entry in the book, for just the time that the child is out.
pub fn Inventor.note_about(self, entry: SignOut) -> Note {
  @note(entry.reason, :between(Hours { from: entry.out, to: entry.back else @school.hours().to }))
}
