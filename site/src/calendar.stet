// Times of day, and the days of the invented school's term.
import json { Json }
import time

// Minutes since midnight.
pub type Minute = Int where 0 <= it < 1440

pub const noon: Minute = 720

// A stretch of the day, which includes `from` and stops just short of `to`.
pub data Hours { from: Minute, to: Minute }
pub Hours is Json

pub fn Hours.length(self) -> Int { @to - @from }

pub fn Hours.overlaps(self, other: Hours) -> Bool { @from < other.to and other.from < @to }

pub fn Hours.label(self) -> Text { "{clock_time(@from)}–{clock_time(@to)}" }

pub fn at(hour: Int, minute: Int) -> Minute { hour * 60 + minute }

pub fn clock_time(minute: Minute) -> Text { "{minute / 60}:{(minute % 60).zero_pad(2)}" }

// School days since the term began. It began on a Monday, and has no holidays.
pub type Day = Int where 0 <= it < 100

// A day that the clerk works on. It leaves room before it for the absence behind a belated note.
pub type Today = Int where 20 <= it < 70

pub const days_in_week = 5

const weekdays: List<Text> = ["Monday", "Tuesday", "Wednesday", "Thursday", "Friday"]

const months: List<Text> = [
  "Jan", "Feb", "Mar", "Apr", "May", "Jun", "Jul", "Aug", "Sep", "Oct", "Nov", "Dec",
]

// Days since the term began, with the weekends counted.
pub fn with_weekends(day: Day) -> Int { day / days_in_week * 7 + day % days_in_week }

pub fn date_of(day: Day) -> Text {
  first = time.Date { year: 2026, month: 9, day: 7 }
  date = first.plus_days(with_weekends(day)) else panic("the term is only a few months long")
  "{weekdays[day % days_in_week]} {date.day} {months[date.month - 1]}"
}

expect clock_time(at(9, 5)) == "9:05"
expect date_of(19) == "Friday 2 Oct"
expect date_of(20) == "Monday 5 Oct"
