import ./calendar { at }
import ./helpers { letters, noted, rolls, signed_out, strict_school }
import ./papers { Trip }
import ./school { larkfield }

// The right marking, and then the mistaken one.
fn compared(mistake: Mistake, papers: Papers, school: School = larkfield()) -> Text {
  right = letters(right_marking(school, papers))
  "{right} -> {letters(mistaken_marking(mistake, school, papers))}"
}

fn stamped(hour: Int, minute: Int) -> Papers {
  Papers { ..rolls("x/////"), slip: at(hour, minute) }
}

fn listed(is_counted: Bool) -> Papers {
  hours = Hours { from: at(13, 40), to: at(15, 25) }
  Papers { ..rolls("////xx"), trip: Trip { hours, is_counted } }
}

test "mistakes about slips, trips and calls" {
  expect compared(:roll_beats_slip, stamped(9, 0)) == "LPPPPP N -> UPPPPP C"
  expect compared(:any_slip_is_late, stamped(8, 53)) == "PPPPPP N -> LPPPPP N"
  expect compared(:register_never_closes, stamped(9, 30)) == "UPPPPP C -> LPPPPP N"
  expect compared(:roll_beats_trip, listed(true)) == "PPPPTT N -> PPPPUU A"
  expect compared(:list_is_head_count, listed(false)) == "PPPPUU A -> PPPPTT N"
  expect compared(:missing_can_wait, rolls("///xxx")) == "PPPUUU A -> PPPUUU C"
  expect compared(:back_means_fine, rolls("//x///")) == "PPUPPP C -> PPUPPP N"
}

test "the mistake about lateness spares only a line that has an L and no U" {
  (marks, expected) = each(
    ("x/////", "LPPPPP C -> LPPPPP N"),
    ("x//x//", "LPPUPP C -> LPPUPP C"),
    ("x////x", "LPPPPU A -> LPPPPU A"),
  )
  papers = Papers { ..rolls(marks), slip: at(9, 0) }
  expect compared(:late_needs_no_call, papers, strict_school()) == expected
}

test "mistakes about notes" {
  visit = Span.between(Hours { from: at(9, 0), to: at(10, 0) })
  expect compared(:note_covers_day, noted("xxxxxx", visit)) == "EEUUUU A -> EEEEEE N"
  expect compared(:note_beats_roll, noted("x/////", visit)) == "EPPPPP N -> EEPPPP N"
  expect compared(:half_is_whole, noted("xxxxxx", :morning)) == "EEEEUU A -> EEEEEE N"
  expect compared(:half_ends_at_noon, noted("xxxx//", :morning)) == "EEEEPP N -> EEEUPP C"

  holiday = noted("xxxxxx", :all_day, reason: :holiday)
  overdue = noted("xxxxxx", :all_day, days_after: 4)
  from_friday = Papers { ..noted("xxxxxx", :all_day, days_after: 2), day: 19 }
  expect compared(:any_reason_will_do, holiday) == "UUUUUU C -> EEEEEE N"
  expect compared(:deadline_ignored, overdue) == "UUUUUU C -> EEEEEE N"
  expect compared(:weekends_count, from_friday) == "EEEEEE N -> UUUUUU C"
}

test "the mistakes about the grace, the register closing and reasons apply to the book too" {
  (mistake, reason, back, expected) = each(
    (Mistake.any_slip_is_late, Reason.dentist, at(11, 5), "PEPPPP N -> PELPPP N"),
    (Mistake.register_never_closes, Reason.dentist, at(11, 26), "PEEPPP N -> PELPPP N"),
    (Mistake.any_reason_will_do, Reason.birthday, at(11, 5), "PUPPPP C -> PEPPPP N"),
    (Mistake.roll_beats_slip, Reason.dentist, at(11, 6), "PELPPP N -> PELPPP N"),
  )
  expect compared(mistake, signed_out("/xx///", at(9, 42), reason, back: back)) == expected
}

test "a time back that settles no period can't be misread into one" {
  mistake = each(Mistake.any_slip_is_late, Mistake.register_never_closes)
  (out, back) = each((at(11, 1), at(11, 3)), (at(11, 40), at(11, 50)))
  expect compared(mistake, signed_out("//////", out, back: back)) == "PPPPPP N -> PPPPPP N"
}

test "the mistakes about coming back and lateness don't excuse leaving with someone off the card" {
  gone = signed_out("x/////", at(15, 0), signed_by: :neighbor)
  expect compared(:back_means_fine, gone) == "UPPPPP A -> UPPPPP A"
  expect compared(:late_needs_no_call, Papers { ..gone, slip: at(9, 0) }, strict_school())
    == "LPPPPP A -> LPPPPP A"
}

test "whoever trusts a tick over the book marks P, and calls as their own line asks" {
  (papers, expected) = each(
    (signed_out("////xx", at(12, 0)), "PPPEEE N -> PPPPEE N"),
    (signed_out("//////", at(14, 0), :birthday), "PPPPPU C -> PPPPPP N"),
    (signed_out("//////", at(14, 0), signed_by: :neighbor), "PPPPPU A -> PPPPPP A"),
    (signed_out("///xxx", at(9, 42), back: at(11, 6)), "PELUUU A -> PPPUUU A"),
  )
  expect compared(:roll_beats_book, papers) == expected
}

test "whoever lets signing out excuse the rest of the day treats later absences as the book's" {
  (papers, expected) = each(
    (signed_out("/xxxxx", at(9, 42), back: at(10, 50)), "PEPUUU A -> PEPEEE N"),
    (signed_out("xxx/x/", at(9, 42), back: at(11, 6)), "UELPUP C -> UELPEP C"),
    (signed_out("/xxxxx", at(9, 42), :birthday, back: at(10, 50)), "PUPUUU A -> PUPUUU C"),
    (signed_out("/xxxxx", at(9, 42), :doctor, :neighbor, at(10, 50)), "PUPUUU A -> PUPUUU A"),
    (signed_out("///x//", at(11, 10), back: at(11, 50)), "PPPUPP C -> PPPEPP N"),
  )
  expect compared(:out_for_the_day, papers) == expected
}

test "whoever lets any adult sign a child out marks as if a contact had" {
  (papers, expected) = each(
    (signed_out("////xx", at(13, 0), :doctor, :namesake), "PPPPUU A -> PPPPEE N"),
    (signed_out("////xx", at(13, 0), :birthday, :neighbor), "PPPPUU A -> PPPPUU C"),
    (signed_out("////xx", at(13, 0), :doctor, :neighbor, at(14, 32)), "PPPPUP C -> PPPPEP N"),
  )
  expect compared(:any_adult_will_do, papers) == expected
}

test "no mistake troubles a child who was in all day" {
  expect compared(Mistake.all[each(0..18)], rolls("//////")) == "PPPPPP N -> PPPPPP N"
}

test "a school's rules can make a mistake harmless" {
  expect Mistake.all.all(mistake => mistake.matters_at(strict_school()))
  expect Mistake.all.filter(mistake => not mistake.matters_at(larkfield())) == [:late_needs_no_call]
  lenient = School { ..larkfield(), closes_after: 90, morning_periods: 3, also_accepts: Reason.all }
  expect Mistake.all.filter(mistake => not mistake.matters_at(lenient))
    == [:register_never_closes, :late_needs_no_call, :half_ends_at_noon, :any_reason_will_do]
}
