import ./calendar { Today }
import ./helpers { random_school, sprawling_school }
import ./school { School, larkfield }

test "a register has a trap for each wanted mistake, and no papers from later stages" (
  seed: Int,
  today: Today,
  stage: Stage,
  chosen: List<Mistake>,
) {
  school = each(random_school(seed), sprawling_school(seed))
  wanted = chosen.filter(it => it.is_open_at(stage) and it.matters_at(school))
  var make = Inventor(school, today, seed)
  cases = deal_register(edit make, stage, wanted).cases
  expect Set.of(cases.map(case => case.pupil.given)).size == 5
  for mistake in wanted[..min(wanted.size, 3)] {
    expect cases.any(case => is_trap_for(mistake, school, case.papers))
  }

  for case in cases {
    if stage != :sign_outs { expect case.papers.sign_out is none }
    if stage == :basics { expect case.papers.trip is none }
    note = case.papers.note else continue
    if stage is :basics | :trips { expect note.span is not :morning | :afternoon }
    if Int(stage) < Int(Stage.belated) { expect note.received == case.papers.day }
  }
}

test "either twin may be the trap" {
  school = random_school(1)
  var first_is_trap = 0
  for seed in 0..100 {
    var make = Inventor(school, 20, seed)
    papers = deal_twins(edit make, :note_covers_day, []).cases[0].papers
    if is_trap_for(:note_covers_day, school, papers) { first_is_trap += 1 }
  }

  expect 30 <= first_is_trap <= 70
}

test "a register at stage 5 has two entries in the book, and one comes with another paper" (
  seed: Int,
  chosen: List<Mistake>,
) {
  var make = Inventor(each(larkfield(), random_school(seed), sprawling_school(seed)), 20, seed)
  cases =
    deal_register(edit make, :sign_outs, chosen.filter(it => it.matters_at(make.school))).cases
  entered = cases.map(case => case.papers).filter(papers => papers.sign_out is not none)
  expect cases.size == 5 and entered.size >= 2
  expect entered.any(it => it.slip is not none or it.note is not none or it.trip is not none)
}

fn expect_possible_day(school: School, papers: Papers) {
  entry = papers.sign_out else return
  last_bell = school.bells[school.periods() - 1].to
  expect papers.slip is not none
    or any period, bell in school.bells { papers.ticks[period] and bell.from < entry.out }
  expect entry.out < last_bell
  if papers.slip is some(stamp) { expect stamp < entry.out }
  if entry.back is some(back) { expect entry.out < back < last_bell }
  if papers.trip is some(trip) {
    expect trip.hours.to <= entry.out or (entry.back else last_bell) <= trip.hours.from
  }
}

test "a child signs out after arriving and before the last bell, and never during their trip" (
  seed: Int,
) {
  var make = Inventor(each(larkfield(), random_school(seed), sprawling_school(seed)), 20, seed)
  for mistake in syllabus(make.school, :sign_outs) {
    register = deal_register(edit make, :sign_outs, [mistake])
    pair = deal_twins(edit make, mistake, [])
    for case in register.cases + pair.cases { expect_possible_day(make.school, case.papers) }
    expect pair.cases.all(
      case => (case.papers.sign_out is not none) == (mistake.stage == :sign_outs)
    )
  }
}

test "the book has traps for the mistakes about the grace, the register closing and reasons" {
  mistake =
    each(Mistake.any_slip_is_late, Mistake.register_never_closes, Mistake.any_reason_will_do)
  var make = Inventor(larkfield(), 20, 1), traps = 0
  for _ in 0..100 {
    if is_trap_for(mistake, larkfield(), errand(edit make, 2)) { traps += 1 }
  }

  expect traps >= 5
}
