import ./calendar { Hours, Minute, at }
import ./helpers { letters, noted, rolls, signed_out, strict_school }
import ./papers { Adult, Span, Trip }
import ./school { larkfield }

fn marked(papers: Papers) -> Text { letters(right_marking(larkfield(), papers)) }

fn stamped(marks: Str, stamp: Minute) -> Text { marked(Papers { ..rolls(marks), slip: stamp }) }

test "with only the rolls, the call depends on whether the child was seen again" {
  expect marked(rolls("//////")) == "PPPPPP N"
  expect marked(rolls("//xx//")) == "PPUUPP C"
  expect marked(rolls("/////x")) == "PPPPPU A"
  expect marked(rolls("xxxxxx")) == "UUUUUU A"
}

test "a slip settles its period to the minute, whatever the roll says" {
  roll = each("x/////", "//////")
  expect stamped(roll, at(8, 40)) == "PPPPPP N"
  expect stamped(roll, at(8, 55)) == "PPPPPP N"
  expect stamped(roll, at(8, 56)) == "LPPPPP N"
  expect stamped(roll, at(9, 15)) == "LPPPPP N"
  expect stamped(roll, at(9, 16)) == "UPPPPP C"
}

test "a child stamped in at break has missed the periods before it" {
  expect stamped("x/x///", at(10, 35)) == "UUPPPP C"
}

test "a slip accounts for a child up to its stamp, and no further" {
  expect stamped("xxxxxx", at(9, 0)) == "LUUUUU A"
  expect stamped("xxxxxx", at(15, 20)) == "UUUUUU C"
}

test "a note excuses just the periods that its hours overlap" {
  visit = Span.between(Hours { from: at(9, 30), to: at(11, 0) })
  expect marked(noted("xx////", visit)) == "EEPPPP N"
  expect marked(noted("xxx///", visit)) == "EEUPPP C"
  expect marked(noted("xxxxxx", visit)) == "EEUUUU A"
  expect marked(noted("x/////", visit)) == "EPPPPP N"
}

test "lunch divides the day in two" {
  expect marked(noted("xxxxxx", :morning)) == "EEEEUU A"
  expect marked(noted("///xxx", :afternoon)) == "PPPUEE A"
}

test "a note that excuses nothing still accounts for the child" {
  expect marked(noted("xxxxxx", :all_day, reason: :funeral)) == "EEEEEE N"
  expect marked(noted("xxxxxx", :all_day, reason: :holiday)) == "UUUUUU C"
  expect marked(noted("xxxxxx", :all_day, days_after: 3)) == "EEEEEE N"
  expect marked(noted("xxxxxx", :all_day, days_after: 4)) == "UUUUUU C"
}

test "a trip counts only if the child was counted on it" {
  hours = Hours { from: at(13, 40), to: at(15, 25) }
  expect marked(Papers { ..rolls("////xx"), trip: Trip { hours, is_counted: true } }) == "PPPPTT N"
  expect marked(Papers { ..rolls("////xx"), trip: Trip { hours, is_counted: false } }) == "PPPPUU A"
}

test "a trip accounts for a child only until it's over" {
  trip = Trip { hours: Hours { from: at(9, 45), to: at(11, 55) }, is_counted: true }
  expect marked(Papers { ..rolls("/xxxxx"), trip }) == "PTTUUU A"
  expect marked(Papers { ..rolls("xxx///"), trip }) == "UTTPPP C"
}

test "a school may call home about lateness" {
  strict = School { ..larkfield(), calls_about_lates: true }
  expect letters(right_marking(strict, Papers { ..rolls("x/////"), slip: at(9, 0) })) == "LPPPPP C"
}

test "the book settles each period that starts at or after the time out" {
  expect marked(signed_out("///xxx", at(11, 20), :illness)) == "PPPEEE N"
  expect marked(signed_out("///xxx", at(11, 20), :birthday)) == "PPPUUU C"
  expect marked(signed_out("////xx", at(12, 0), :illness)) == "PPPEEE N"
  expect marked(signed_out("////xx", at(12, 1), :illness)) == "PPPPEE N"
}

test "the time back settles its period as a late slip would, whatever the roll says" {
  (back, expected, if_strict) = each(
    (at(11, 5), "PEPPPP N", "PEPPPP N"),
    (at(11, 6), "PELPPP N", "PELPPP C"),
    (at(11, 25), "PELPPP N", "PELPPP C"),
    (at(11, 26), "PEEPPP N", "PEEPPP N"),
  )
  papers = signed_out(each("/xx///", "//////"), at(9, 42), back: back)
  expect marked(papers) == expected
  expect letters(right_marking(strict_school(), papers)) == if_strict
}

test "an outing within one period settles nothing" {
  expect marked(signed_out("//////", at(11, 10), back: at(11, 50))) == "PPPPPP N"
}

test "a contact's signature covers no absence after the child is back" {
  signed_by = each(Adult.parent, Adult.carer)
  expect marked(signed_out("/xxxxx", at(9, 42), signed_by: signed_by)) == "PEEEEE N"
  expect marked(signed_out("/xxxxx", at(9, 42), signed_by: signed_by, back: at(10, 50)))
    == "PEPUUU A"
  expect marked(signed_out("/xxxx/", at(9, 42), signed_by: signed_by, back: at(10, 50)))
    == "PEPUUP C"
}

fn with_afternoon_note(papers: Papers) -> Papers {
  Papers { ..papers, note: noted("", :afternoon, :doctor).note }
}

test "leaving with someone off the card is an alarm until the child is back, and then a call" {
  adult = each(Adult.namesake, Adult.neighbor)
  gone = signed_out("////xx", at(13, 0), :doctor, adult)
  returned = signed_out("////xx", at(13, 0), :doctor, adult, at(14, 32))
  expect marked(gone) == "PPPPUU A"
  expect marked(with_afternoon_note(gone)) == "PPPPEE A"
  expect marked(with_afternoon_note(returned)) == "PPPPEP C"
  expect marked(signed_out("//////", at(15, 0), :doctor, adult)) == "PPPPPP A"
}

test "a note can excuse what the book's reason doesn't" {
  expect marked(with_afternoon_note(signed_out("///xxx", at(11, 20), :birthday))) == "PPPUEE C"
}

test "both of the book's times count as the office seeing the child" {
  expect marked(Papers { ..signed_out("x/xxxx", at(11, 58), :illness), slip: at(9, 0) })
    == "LPUEEE C"
  expect marked(signed_out("////xx", at(13, 0), :doctor, :neighbor, at(15, 10))) == "PPPPUU C"
}

test "a slip, a trip and the book each settle their own periods, and a trip comes first" {
  trip = Trip { hours: Hours { from: at(9, 45), to: at(11, 55) }, is_counted: true }
  expect marked(Papers { ..signed_out("xxx/xx", at(13, 0), :funeral), slip: at(9, 0), trip })
    == "LTTPEE N"
  expect marked(Papers { ..signed_out("/xxxxx", at(9, 42)), trip }) == "PTTEEE N"
}
