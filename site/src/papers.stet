// The paperwork about one child on one day.
import json { Json }
import ./calendar { Day, Hours, Minute }
import ./school { Reason, School }

// The part of the day that a parent's note speaks for.
pub type Span = all_day | morning | afternoon | between(Hours)
pub Span is Json

pub data Note { reason: Reason, span: Span, received: Day }
pub Note is Json

// The child is on this trip's list. `is_counted` says whether its leader counted them on the coach.
pub data Trip { hours: Hours, is_counted: Bool }
pub Trip is Json

// Who signed a child out. The contact card names a parent and a carer. Of the two who aren't on it,
// the namesake has the child's family name.
pub table Adult | is_contact: Bool {
  parent        | true
  carer         | true
  namesake      | false
  neighbor      | false
}

pub Adult is Json

// A child's entry in the sign-out book.
pub data SignOut { out: Minute, reason: Reason, signed_by: Adult, back: Minute? = none }
pub SignOut is Json

pub data Papers {
  day: Day,
  // For each period, whether its teacher ticked the child on the roll.
  ticks: List<Bool>,
  // When the office stamped the child in.
  slip: Minute? = none,
  note: Note? = none,
  trip: Trip? = none,
  sign_out: SignOut? = none,
}

pub Papers is Json

pub fn Papers.fit(self, school: School) -> Bool { @ticks.size == school.periods() }

pub fn Papers.has_slip_note_or_trip(self) -> Bool {
  @slip is not none or @note is not none or @trip is not none
}

pub fn Span.covers(self, school: School, period: Int) -> Bool {
  match self {
    :all_day => true
    :morning => period < school.morning_periods
    :afternoon => period >= school.morning_periods
    :between(hours) => hours.overlaps(school.bells[period])
  }
}

// The book's periods start at or after the time out, and end with the one that the child returns
// for.
pub fn SignOut.settles(self, school: School, period: Int) -> Bool {
  is_over = period > 0 and @back is some(back) and back < school.bells[period - 1].to
  @out <= school.bells[period].from and not is_over
}

// Someone who isn't on the contact card signed the child out.
pub fn Papers.left_with_non_contact(self) -> Bool {
  @sign_out is some(entry) and not entry.signed_by.is_contact
}

pub fn Papers.is_still_with_non_contact(self) -> Bool {
  @left_with_non_contact() and @sign_out?.back is none
}

// The child signs out after arriving and before the last bell, and isn't out during their trip.
pub spec fn is_possible_day(school: School, papers: Papers) -> Bool {
  entry = papers.sign_out else return true
  last_bell = school.bells[school.bells.size - 1].to
  has_arrived = match papers.slip {
    some(stamp) => stamp < entry.out
    none => any period in 0..papers.ticks.size {
      papers.ticks[period] and school.bells[period].from < entry.out
    }
  }

  has_arrived
    and entry.out < last_bell
    and not (entry.back is some(back) and (back <= entry.out or back >= last_bell))
    and not (papers.trip is some(trip)
      and entry.out < trip.hours.to
      and trip.hours.from < (entry.back else last_bell))
}
