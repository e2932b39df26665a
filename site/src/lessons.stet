// The words for each mistake: the true rule's name, the false belief, and the lesson in red pen.
import ./calendar { clock_time }
import ./evidence { minutes, school_days }
import ./mistakes { Mistake }
import ./school { Reason, School }

pub table title(mistake: Mistake) -> Str {
  :note_covers_day       => "A note covers only its hours"
  :roll_beats_slip       => "A late slip beats the roll"
  :missing_can_wait      => "A missing child can't wait"
  :back_means_fine       => "Coming back doesn't cancel the call"
  :any_slip_is_late      => "Within the grace is on time"
  :register_never_closes => "The register closes"
  :roll_beats_trip       => "A trip isn't an absence"
  :list_is_head_count    => "Listed isn't counted"
  :late_needs_no_call    => "A late mark means a call"
  :half_is_whole         => "Half a day is only half"
  :half_ends_at_noon     => "Lunch divides the day"
  :note_beats_roll       => "A tick beats a note"
  :deadline_ignored      => "Notes have a deadline"
  :weekends_count        => "Only school days count"
  :any_reason_will_do    => "Not every reason excuses"
  :roll_beats_book       => "The book beats the roll"
  :out_for_the_day       => "Back in means back in class"
  :any_adult_will_do     => "Only a contact may collect"
}

// Each of these finishes the sentence "You think that…".
pub table belief(mistake: Mistake) -> Str {
  :note_covers_day       => "a note for an appointment excuses the whole day"
  :roll_beats_slip       => "the teacher's roll outranks a late slip"
  :missing_can_wait      => "a child nobody can account for needs no alarm"
  :back_means_fine       => "a child who turns up again needs no call"
  :any_slip_is_late      => "every late slip means a late mark"
  :register_never_closes => "arriving at any point in a period is just late"
  :roll_beats_trip       => "a cross on the roll outranks a trip's head count"
  :list_is_head_count    => "a name on a trip list proves that the child went"
  :late_needs_no_call    => "a child who's only late needs no call"
  :half_is_whole         => "a note for half the day excuses all of it"
  :half_ends_at_noon     => "the morning ends at twelve o'clock"
  :note_beats_roll       => "a parent's note outranks a teacher's tick"
  :deadline_ignored      => "a note counts however late it comes"
  :weekends_count        => "weekends count toward a note's deadline"
  :any_reason_will_do    => "any reason from a parent is good enough"
  :roll_beats_book       => "a teacher's tick outranks the sign-out book"
  :out_for_the_day       => "signing out excuses the rest of the day"
  :any_adult_will_do     => "any adult may sign a child out"
}

pub fn lesson(mistake: Mistake, school: School) -> Text {
  match mistake {
    :note_covers_day => "An hour at the dentist isn't a day off. Hold the note's hours against the bells, and excuse only the periods that they touch."
    :roll_beats_slip => "A roll can't tell you when a child walked in, and the office stamp can. Find the period that the stamp falls in, and mark that one from the slip."
    :missing_can_wait => "Read the rolls from the right. If there's a gap that no paper speaks for, and no adult has seen the child since, stop and raise the alarm."
    :back_means_fine => "We know that they're safe now, but not where they were. Any U on the line means that the family hears from us."
    :any_slip_is_late => "The office stamps everyone who comes past the desk. Count from the bell: up to {minutes(school.grace)} is still present."
    :register_never_closes => "Late has a limit. More than {minutes(school.closes_after)} after the bell, the period is an absence, slip or no slip."
    :roll_beats_trip => "Of course the teacher put a cross: the child was on the coach. Once the leader has counted them, the trip's periods are T."
    :list_is_head_count => "A list is only a plan. If the leader didn't count them, each teacher thinks that the other one has them. Look for the tick."
    :late_needs_no_call => "They got here in the end, but this school tells the family. An L on the line means a call home, even when there's no U."
    :half_is_whole => "A half-day note stops at lunch. A cross on the other side of lunch needs an explanation of its own."
    :half_ends_at_noon => "Go by the bells. Our morning runs to the end of period {school.morning_periods}, at {clock_time(school.lunch().from)}, and the afternoon is what's left."
    :note_beats_roll => "A note says what a parent expected, and a tick says what a teacher saw. If they were in the room, they were present."
    :deadline_ignored => "Read the office's stamp before you read the note. After {school_days(school.note_days)} it excuses nothing, however good the reason."
    :weekends_count => "Nobody can hand in a note on a Sunday. From Friday to Monday is one school day, and a family has {school.note_days}."
    :any_reason_will_do => "A note tells us where they were, but it only excuses {accepted_reasons(school)}. For anything else, it's U and a call."
    :roll_beats_book => "Teachers tick from habit, but we watched this child leave. Every period that starts at or after the time out is the book's, up to the one that they return for. Time that one as you would a late slip."
    :out_for_the_day => "An entry ends with the period that the child returns for. After that they should be in class, so a cross needs an explanation of its own. If nobody has seen them since, raise the alarm."
    :any_adult_will_do => "Hold the signature against the contact card, and never go by the family name. Anyone else's excuses nothing. Raise the alarm if the child is still out, and call home even if they're back."
  }
}

pub fn accepted_reasons(school: School) -> Text {
  labels = Reason.all.filter(reason => school.accepts(reason)).map(reason => reason.label)
  "{labels[..labels.size - 1].join(", ")} or {labels[labels.size - 1]}"
}
