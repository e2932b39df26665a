// The bell times and the rules that a clerk can change to match their own school.
import json { Json }
import ./calendar { Hours, at, noon }

pub const min_periods = 4
pub const max_periods = 10

// A period has to outlast the grace by this many minutes, so that a child can be late for it.
pub const room_to_be_late = 5

pub type Grace = Int where 0 <= it <= 30
pub type Closing = Int where 1 <= it <= 120
pub type NoteDays = Int where 1 <= it <= 10

// Why a parent says that their child was away. Every school accepts the medical reasons.
pub table Reason | label: Str             | is_medical: Bool {
  illness        | "illness"              | true
  dentist        | "the dentist"          | true
  doctor         | "the doctor"           | true
  funeral        | "a funeral"            | false
  festival       | "a religious festival" | false
  wedding        | "a wedding"            | false
  holiday        | "a family holiday"     | false
  birthday       | "a birthday outing"    | false
}

pub Reason is Json

pub data School {
  name: Text,
  bells: List<Hours>,
  // Lunch comes after this many periods.
  morning_periods: Int,
  // A child is on time for this many minutes after a bell, and then late until `closes_after`.
  grace: Grace,
  closes_after: Closing,
  // A note has this many school days to reach the office.
  note_days: NoteDays,
  also_accepts: List<Reason>,
  calls_about_lates: Bool,
} where is_timetable(bells, grace) and 1 <= morning_periods < bells.size and grace < closes_after

pub School is Json

fn is_timetable(bells: [Hours], grace: Grace) -> Bool {
  min_periods <= bells.size <= max_periods
    and bells.all(bell => bell.length() >= grace + room_to_be_late)
    and every i in 1..bells.size { bells[i - 1].to <= bells[i].from }
}

pub fn larkfield() -> School {
  School {
    name: "Larkfield School",
    bells: [
      Hours { from: at(8, 50), to: at(9, 40) },
      Hours { from: at(9, 45), to: at(10, 35) },
      Hours { from: at(11, 0), to: at(11, 55) },
      Hours { from: at(12, 0), to: at(12, 50) },
      Hours { from: at(13, 40), to: at(14, 30) },
      Hours { from: at(14, 35), to: at(15, 25) },
    ],
    morning_periods: 4,
    grace: 5,
    closes_after: 25,
    note_days: 3,
    also_accepts: [:funeral, :festival],
    calls_about_lates: false,
  }
}

pub fn School.periods(self) -> Size { @bells.size }

// From the first bell to the last.
pub fn School.hours(self) -> Hours {
  Hours { from: @bells[0].from, to: @bells[@bells.size - 1].to }
}

// A day that doesn't is all morning or all afternoon, so its halves need other names.
pub fn School.spans_noon(self) -> Bool { @hours().from < noon < @hours().to }

pub fn School.lunch(self) -> Hours {
  Hours { from: @bells[@morning_periods - 1].to, to: @bells[@morning_periods].from }
}

pub fn School.accepts(self, reason: Reason) -> Bool {
  reason.is_medical or @also_accepts.has(reason)
}

expect larkfield().hours().label() == "8:50–15:25"

expect Reason.all.filter(reason => not larkfield().accepts(reason))
  == [:wedding, :holiday, :birthday]
