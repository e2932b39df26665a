// The paperwork about one child on one day.
import json { Json }
import ./calendar { Day, Hours, Minute }
import ./school { Reason, School }

// The part of the day that a parent's note speaks for.
pub type Span = all_day | morning | afternoon | between(Hours)
pub Span is Json

pub data Note { reason: Reason, span: Span, received: Day }
pub Note is Json

// The child is on this trip's list. `is_counted` says whether its leader counted them on the coach.
pub data Trip { hours: Hours, is_counted: Bool }
pub Trip is Json

pub data Papers {
  day: Day,
  // For each period, whether its teacher ticked the child on the roll.
  ticks: List<Bool>,
  // When the office stamped the child in.
  slip: Minute? = none,
  note: Note? = none,
  trip: Trip? = none,
}

pub Papers is Json

pub fn Papers.fit(self, school: School) -> Bool { @ticks.size == school.periods() }

pub fn Span.covers(self, school: School, period: Int) -> Bool {
  match self {
    :all_day => true
    :morning => period < school.morning_periods
    :afternoon => period >= school.morning_periods
    :between(hours) => hours.overlaps(school.bells[period])
  }
}
