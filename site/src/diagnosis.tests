import ./calendar { Hours, at }
import ./dealer { deal_register, deal_twins }
import ./helpers {
  answered, letters, noted, random_school, rolls, signed_out, sprawling_school, strict_school,
  write_line,
}
import ./inventor { Inventor }
import ./mistakes { last_stage }
import ./school { larkfield }

fn dentist() -> Papers {
  noted("xxxxxx", :between(Hours { from: at(9, 0), to: at(10, 0) }))
}

fn suspects(bundles: [Papers], lines: [Str]) -> List<Mistake> {
  suspicions(answered(bundles, lines), last_stage).map(it => it.mistake)
}

fn marked_by_believer(take round: Round, mistake: Mistake) -> Round {
  for line in round.lines() {
    written = letters(mistaken_marking(mistake, round.school, round.cases[line].papers))
    write_line(edit round, line, written)
  }

  round
}

test "right answers and stray slips raise no suspicion" {
  expect suspects([dentist()], [each("EEUUUU A", "EEEUUU A", "TTUUUU A")]) == []
}

test "a wrong call isn't blamed on a rule that the clerk's own marks rule out" {
  expect suspects([rolls("//xx//")], ["PPEEPP N"]) == []
  expect suspects([Papers { ..rolls("x/////"), slip: at(9, 0) }], ["LPPPPP C"]) == []
}

test "a missed call is blamed on lateness only if the clerk wrote an L and no U" {
  (marks, written, expected) = each(
    ("x/////", "LPPPPP N", "late_needs_no_call"),
    ("x/////", "LPPPPP A", ""),
    ("x/////", "TPPPPP N", ""),
    ("x/////", "LPPUPP N", ""),
    ("x/////", "PPPPPP N", ""),
    ("x//x//", "LPPUPP N", "back_means_fine"),
    ("x//x//", "LPPEPP N", ""),
  )
  papers = Papers { ..rolls(marks), slip: at(9, 0) }
  round = answered([papers], [written], school: strict_school())
  expect suspicions(round, last_stage).map(it => it.mistake.name).join(" ") == expected
}

test "different errors on the same papers point to different rules" {
  too_late = Papers { ..rolls("x/////"), slip: at(9, 30) }
  expect suspects([dentist()], ["EEEEEE N"]) == [:note_covers_day]
  expect suspects([dentist()], ["EEUUUU C"]) == [:missing_can_wait]
  expect suspects([too_late], ["LPPPPP N"]) == [:register_never_closes]
  expect suspects([too_late], ["UPPPPP N"]) == [:back_means_fine]
  expect suspects([too_late, dentist()], ["LPPPPP N", "EEEEEE N"])
    == [:note_covers_day, :register_never_closes]
}

test "a missed call for a child who left off the card is blamed on the rule that leads to it" {
  gone = signed_out("//////", at(15, 0), signed_by: :namesake)
  expect suspects([gone], ["PPPPPP N"]) == [:any_adult_will_do]
  expect suspects([gone], ["PPPPPP C"]) == [:missing_can_wait]
  returned = signed_out("//////", at(11, 10), signed_by: :neighbor, back: at(11, 50))
  expect suspects([returned], ["PPPPPP N"]) == [:any_adult_will_do]
}

test "a clerk who holds just one mistaken rule is suspected of that one" {
  (school, mistake) = (each(larkfield(), strict_school()), Mistake.all[each(0..18)])
  if not mistake.matters_at(school) { return }
  for seed in 0..25 {
    var make = Inventor(school, 20, seed)
    round = marked_by_believer(deal_register(edit make, last_stage, [mistake]), mistake)
    expect suspicions(round, last_stage).map(it => it.mistake) == [mistake]
  }
}

test "at any school, twins confirm their rule for its believer, and for no other rule's" (
  seed: Int,
) {
  var make = Inventor(each(larkfield(), random_school(seed), sprawling_school(seed)), 20, seed)
  for tested in syllabus(make.school, last_stage) {
    round = deal_twins(edit make, tested, [])
    expect Mistake.all.filter(it => verdict(marked_by_believer(round, it), tested) == :confirmed)
      == [tested]
  }
}

test "each way that twins can come out" {
  (plain, trap, expected) = each(
    ("EEEEEE N", "EEUUUU A", Verdict.learned),
    ("EEEEEE N", "EEEEEE N", Verdict.confirmed),
    ("EEEEEE N", "PPUUUU A", Verdict.muddled),
    ("EEUUUU A", "EEUUUU A", Verdict.muddled),
    ("EEUUUU A", "EEEEEE N", Verdict.muddled),
  )
  var round =
    answered([noted("xxxxxx", :all_day), dentist()], [plain, trap], :twins(:note_covers_day))
  expect verdict(round, :note_covers_day) == expected
  round.take_hint(Spot { line: 0, column: 0 })
  expect verdict(round, :note_covers_day)
    == if expected == :learned { :helped(:hint) } else { expected }
}

test "twins don't confirm a rule when another explains more" {
  from_noon = noted("xxxxxx", :between(Hours { from: at(12, 0), to: at(15, 25) }))
  (trap, expected) = each(("UUUEEE A", Verdict.confirmed), ("EEEEEE N", Verdict.muddled))
  round = answered(
    [from_noon, noted("xxxxxx", :afternoon)],
    ["UUUEEE A", trap],
    :twins(:half_ends_at_noon),
  )
  expect verdict(round, :half_ends_at_noon) == expected
}

test "twins don't confirm a rule when another gives the very same marks" {
  pair = [noted("////xx", :afternoon), noted("///xxx", :afternoon)]
  round = answered(pair, ["PPPPEE N", "PPPEEE N"], :twins(:half_is_whole))
  expect round == marked_by_believer(round, :half_ends_at_noon)
  expect verdict(round, :half_is_whole) == :muddled
}
