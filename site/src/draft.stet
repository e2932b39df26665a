// A school's rules while they're being edited, when any field may be blank or at odds with another.
import time { TimeOfDay }
import ./calendar { Hours, Minute, at }
import ./school {
  Closing, Grace, NoteDays, Reason, School, max_periods, min_periods, room_to_be_late,
}

pub data Bell { from: TimeOfDay?, to: TimeOfDay? }

pub data Draft {
  name: Text,
  bells: List<Bell>,
  morning_periods: Int,
  grace: Int?,
  closes_after: Int?,
  note_days: Int?,
  // This has an item for each of `Reason.all`.
  accepts: List<Bool>,
  calls_about_lates: Bool,
}

pub data Problem { words: Text }

pub fn Draft.new(school: School) -> Draft {
  Draft {
    name: school.name,
    bells: school.bells.map(it => Bell { from: time_of(it.from), to: time_of(it.to) }),
    morning_periods: school.morning_periods,
    grace: school.grace,
    closes_after: school.closes_after,
    note_days: school.note_days,
    accepts: Reason.all.map(reason => school.accepts(reason)),
    calls_about_lates: school.calls_about_lates,
  }
}

// This is none past midnight.
fn time_of(minute: Int) -> TimeOfDay? { TimeOfDay.of(minute / 60, minute % 60, 0) }

fn minute_of(clock: TimeOfDay) -> Minute { at(clock.hour, clock.minute) }

fn Bell.hours(self) -> Hours? { Hours { from: minute_of(try @from), to: minute_of(try @to) } }

// The new period starts five minutes after the last one, and is as long.
pub fn Draft.add_period(edit self) {
  if @bells.size >= max_periods { return }
  last = @bells[@bells.size - 1].hours() else return @bells.push(Bell { from: none, to: none })
  @bells.push(Bell { from: time_of(last.to + 5), to: time_of(last.to + 5 + max(last.length(), 0)) })
}

pub fn Draft.remove_period(edit self) {
  if @bells.size <= min_periods { return }
  @bells.truncate(@bells.size - 1)
  @morning_periods = min(@morning_periods, @bells.size - 1)
}

// Fails with the first thing that's wrong, in words for the clerk.
pub fn Draft.to_school(self) -> School {
  // The rules that cases are marked by are the ones that the clerk entered.
  claim if succeeds {
    @grace == result.grace
      and @closes_after == result.closes_after
      and @note_days == result.note_days
      and @morning_periods == result.morning_periods
      and @calls_about_lates == result.calls_about_lates
      and are_rung_as(@bells, result.bells)
      and every reason: Reason {
        result.accepts(reason) == (reason.is_medical or @accepts[Int(reason)])
      }
  }

  if @name.is_blank() { fail Problem { words: "Give the school a name." } }
  grace = Grace.of(@grace else -1)
    else fail Problem { words: "The grace has to be 0 to 30 minutes." }
  closes_after = Closing.of(@closes_after else -1)
    else fail Problem { words: "The register has to close after 1 to 120 minutes." }
  note_days = NoteDays.of(@note_days else -1)
    else fail Problem { words: "Notes have to be due in 1 to 10 school days." }
  if closes_after <= grace {
    fail Problem {
      words: "The register has to close after the grace ends, or nobody could be late.",
    }
  }

  School {
    name: @name.trim(),
    bells: timetable(@bells, grace),
    morning_periods: @morning_periods,
    grace,
    closes_after,
    note_days,
    also_accepts: Reason.all.filter(reason => not reason.is_medical and @accepts[Int(reason)]),
    calls_about_lates: @calls_about_lates,
  }
}

spec fn are_rung_as(bells: [Bell], periods: [Hours]) -> Bool {
  bells.size == periods.size and every index, bell in bells {
    bell.from is some(from)
      and bell.to is some(to)
      and periods[index].from == 60 * from.hour + from.minute
      and periods[index].to == 60 * to.hour + to.minute
  }
}

fn timetable(bells: [Bell], grace: Grace) -> List<Hours> {
  var periods = List<Hours>()
  for index, bell in bells {
    name = "Period {index + 1}"
    hours = bell.hours() else fail Problem { words: "{name} needs a start and an end." }
    if hours.length() < grace + room_to_be_late {
      fail Problem {
        words: "{name} has to end at least {grace + room_to_be_late} minutes after it starts.",
      }
    }

    if periods.last() is some(earlier) and hours.from < earlier.to {
      fail Problem { words: "{name} starts before period {index} has ended." }
    }

    periods.push(hours)
  }

  periods
}
