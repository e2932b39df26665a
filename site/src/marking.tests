import ./calendar { Hours, Minute, at }
import ./helpers { letters, noted, rolls }
import ./papers { Span, Trip }
import ./school { larkfield }

fn marked(papers: Papers) -> Text { letters(right_marking(larkfield(), papers)) }

fn stamped(marks: Str, stamp: Minute) -> Text { marked(Papers { ..rolls(marks), slip: stamp }) }

test "with only the rolls, the call depends on whether the child was seen again" {
  expect marked(rolls("//////")) == "PPPPPP N"
  expect marked(rolls("//xx//")) == "PPUUPP C"
  expect marked(rolls("/////x")) == "PPPPPU A"
  expect marked(rolls("xxxxxx")) == "UUUUUU A"
}

test "a slip settles its period to the minute, whatever the roll says" {
  roll = each("x/////", "//////")
  expect stamped(roll, at(8, 40)) == "PPPPPP N"
  expect stamped(roll, at(8, 55)) == "PPPPPP N"
  expect stamped(roll, at(8, 56)) == "LPPPPP N"
  expect stamped(roll, at(9, 15)) == "LPPPPP N"
  expect stamped(roll, at(9, 16)) == "UPPPPP C"
}

test "a child stamped in at break has missed the periods before it" {
  expect stamped("x/x///", at(10, 35)) == "UUPPPP C"
}

test "a slip accounts for a child up to its stamp, and no further" {
  expect stamped("xxxxxx", at(9, 0)) == "LUUUUU A"
  expect stamped("xxxxxx", at(15, 20)) == "UUUUUU C"
}

test "a note excuses just the periods that its hours overlap" {
  visit = Span.between(Hours { from: at(9, 30), to: at(11, 0) })
  expect marked(noted("xx////", visit)) == "EEPPPP N"
  expect marked(noted("xxx///", visit)) == "EEUPPP C"
  expect marked(noted("xxxxxx", visit)) == "EEUUUU A"
  expect marked(noted("x/////", visit)) == "EPPPPP N"
}

test "lunch divides the day in two" {
  expect marked(noted("xxxxxx", :morning)) == "EEEEUU A"
  expect marked(noted("///xxx", :afternoon)) == "PPPUEE A"
}

test "a note that excuses nothing still accounts for the child" {
  expect marked(noted("xxxxxx", :all_day, reason: :funeral)) == "EEEEEE N"
  expect marked(noted("xxxxxx", :all_day, reason: :holiday)) == "UUUUUU C"
  expect marked(noted("xxxxxx", :all_day, days_after: 3)) == "EEEEEE N"
  expect marked(noted("xxxxxx", :all_day, days_after: 4)) == "UUUUUU C"
}

test "a trip counts only if the child was counted on it" {
  hours = Hours { from: at(13, 40), to: at(15, 25) }
  expect marked(Papers { ..rolls("////xx"), trip: Trip { hours, is_counted: true } }) == "PPPPTT N"
  expect marked(Papers { ..rolls("////xx"), trip: Trip { hours, is_counted: false } }) == "PPPPUU A"
}

test "a trip accounts for a child only until it's over" {
  trip = Trip { hours: Hours { from: at(9, 45), to: at(11, 55) }, is_counted: true }
  expect marked(Papers { ..rolls("/xxxxx"), trip }) == "PTTUUU A"
  expect marked(Papers { ..rolls("xxx///"), trip }) == "UTTPPP C"
}

test "a school may call home about lateness" {
  strict = School { ..larkfield(), calls_about_lates: true }
  expect letters(right_marking(strict, Papers { ..rolls("x/////"), slip: at(9, 0) })) == "LPPPPP C"
}
