import ./helpers { answered, rolls, round_of, write_line }

const in_all_day = "PPPPPP N"

fn with_one_missing(lines: [Str]) -> Round {
  answered(List.filled(4, rolls("//////")) + [rolls("////xx")], lines)
}

test "four lines in five pass, and three don't" {
  one_slip = with_one_missing([in_all_day, in_all_day, in_all_day, "LPPPPP N", "PPPPUU A"])
  two_slips = with_one_missing([in_all_day, in_all_day, "PPPPPP A", "LPPPPP N", "PPPPUU A"])
  expect one_slip.right_lines() == 4 and one_slip.passes()
  expect two_slips.right_lines() == 3 and not two_slips.passes()
}

test "an overlooked child fails a round that's otherwise perfect" {
  round =
    with_one_missing([in_all_day, in_all_day, in_all_day, in_all_day, each("PPPPUU C", "PPPPUU N")])
  expect round.right_lines() == 4 and not round.passes()
}

test "a round is handed in once, when it's full, and can't be changed after that" {
  var round = round_of([rolls("//////")])
  expect round.blanks() == 7 and not round.hand_in()
  write_line(edit round, 0, "LPPPPP N")
  expect round.hand_in()
  expect not round.hand_in()
  write_line(edit round, 0, in_all_day)
  expect not round.is_right(0)
}

test "another try blanks each wrong line, call and all, and keeps the right ones" {
  var round = with_one_missing([in_all_day, "LPPPPP N", in_all_day, "PPPPPP C", "PPPPUU A"])
  expect round.hand_in()
  marked = copy round
  round.try_again()
  expect round.entries.map(entry => entry.blanks()) == [0, 7, 0, 7, 0]
  expect [0, 2, 4].all(line => round.entries[line] == marked.entries[line])
  expect round.cases == marked.cases and round.retries == 1 and not round.is_handed_in
}

test "a round that's still open, or is wholly right, can't be tried again" {
  (written, is_handed_in) = each(("LPPPPP N", false), (in_all_day, false), (in_all_day, true))
  var round = answered([rolls("//////")], [written])
  if is_handed_in { expect round.hand_in() }
  before = copy round
  round.try_again()
  expect not before.can_try_again() and round == before
}
