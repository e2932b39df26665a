import ./calendar { Today }
import ./helpers { random_school, sprawling_school }

test "a register has a trap for each wanted mistake, and no papers from later stages" (
  seed: Int,
  today: Today,
  stage: Stage,
  chosen: List<Mistake>,
) {
  school = each(random_school(seed), sprawling_school(seed))
  wanted = chosen.filter(it => it.is_open_at(stage) and it.matters_at(school))
  var make = Inventor(school, today, seed)
  cases = deal_register(edit make, stage, wanted).cases
  expect Set.of(cases.map(case => case.pupil.given)).size == 5
  for mistake in wanted[..min(wanted.size, 3)] {
    expect cases.any(case => is_trap_for(mistake, school, case.papers))
  }

  for case in cases {
    if stage == :basics { expect case.papers.trip is none }
    note = case.papers.note else continue
    if stage is :basics | :trips { expect note.span is not :morning | :afternoon }
    if Int(stage) < Int(Stage.belated) { expect note.received == case.papers.day }
  }
}

test "either twin may be the trap" {
  school = random_school(1)
  var first_is_trap = 0
  for seed in 0..100 {
    var make = Inventor(school, 20, seed)
    papers = deal_twins(edit make, :note_covers_day, []).cases[0].papers
    if is_trap_for(:note_covers_day, school, papers) { first_is_trap += 1 }
  }

  expect 30 <= first_is_trap <= 70
}
