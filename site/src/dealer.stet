// Deals fresh rounds: a day's register, or a pair of twins.
import ./cast
import ./inventor { Inventor }
import ./mistakes { Mistake, Stage, syllabus }
import ./papers { Adult, Papers, is_possible_day }
import ./round { Case, Round, is_untouched }
import ./scenes { Pair, keeps_to_book }
import ./school { Reason, School }
import ./twinning { either_way_round }
import ./twins { are_twins, is_trap_for }

pub const register_lines = 5

// The rest of a register is revision, so that the clerk can't assume that every line is a trap.
const most_traps = 3

// Even a scene with just two pairs gives the rarer one in a quarter of its draws.
const most_redraws = 100

// The round's two cases test this mistake, whichever of them is the trap.
pub spec fn has_twins_for(mistake: Mistake, round: Round) -> Bool {
  [first, second] = round.cases else return false
  are_twins(mistake, round.school, Pair { plain: first.papers, trap: second.papers })
    or are_twins(mistake, round.school, Pair { plain: second.papers, trap: first.papers })
}

// The papers may be dealt at this stage. Only stage 5 has the book, and only for a possible day.
pub spec fn suits(stage: Stage, school: School, papers: Papers) -> Bool {
  papers.fit(school)
    and (papers.sign_out is none or (stage == :sign_outs and is_possible_day(school, papers)))
}

// `seen` are the cases on the desk, whose answers the clerk may have just been shown.
pub fn deal_twins(edit make: Inventor, mistake: Mistake, seen: [Case]) -> Round {
  proved require mistake.matters_at(make.school)
  claim result.kind == :twins(mistake) and result.school == old make.school and is_untouched(result)
  claim has_twins_for(mistake, result)
  claim every case in result.cases { suits(mistake.stage, result.school, case.papers) }
  claim never panics

  pair = fresh_pair(edit make, mistake, seen.map(case => case.papers))
  proof either_way_round(pair.plain, pair.trap)
  (first, second) = if make.rng.chance(0.5) {
    (pair.plain, pair.trap)
  } else {
    (pair.trap, pair.plain)
  }

  (elder, younger) = cast.siblings(edit make.rng)
  cases: List<Case> = [
    Case { pupil: elder, papers: first },
    Case { pupil: younger, papers: second },
  ]
  Round(make.school, make.today, :twins(mistake), cases)
}

// A register can have a twin from each of a small school's pairs. Then a new trap matters most.
fn fresh_pair(edit make: Inventor, mistake: Mistake, seen: [Papers]) -> Pair {
  proved require mistake.matters_at(make.school)
  claim make.school == old make.school and are_twins(mistake, make.school, result)
  claim keeps_to_book(mistake, make.school, result)
  claim never panics

  var pair = scenes.propose(edit make, mistake)
  for _ in 0..most_redraws {
    if not seen.has(pair.trap) and not seen.has(pair.plain) { break }
    other = scenes.propose(edit make, mistake)
    if not seen.has(other.trap) { pair = other }
  }

  pair
}

spec fn is_busy_entry(papers: Papers) -> Bool {
  papers.sign_out is not none
    and (papers.slip is not none or papers.note is not none or papers.trip is not none)
}

spec fn fills_the_book(bundles: [Papers]) -> Bool {
  bundles.count(papers => papers.sign_out is not none) >= 2
    and any papers in bundles { is_busy_entry(papers) }
}

// The first few of the `wanted` mistakes each get a case that would show them up.
pub fn deal_register(edit make: Inventor, stage: Stage, wanted: [Mistake]) -> Round {
  proved require every mistake in wanted {
    mistake.matters_at(make.school) and mistake.is_open_at(stage)
  }

  claim result.kind == :register and result.school == old make.school and is_untouched(result)
  claim result.cases.size == 5
  claim every case in result.cases { suits(stage, result.school, case.papers) }
  claim never panics

  // At stage 5, two children have an entry in the book, and one of them has another paper too.
  claim if stage == :sign_outs {
    result.cases.count(case => case.papers.sign_out is not none) >= 2
      and any case in result.cases { is_busy_entry(case.papers) }
  }

  aimed_at = wanted[..min(wanted.size, most_traps)]
  var bundles = List<Papers>()
  for mistake in aimed_at {
    invariant make.school == old make.school
    invariant every papers in bundles { suits(stage, make.school, papers) }

    trap = scenes.propose(edit make, mistake).trap
    busier = with_another_paper(edit make, stage, trap)
    bundles.push(if is_trap_for(mistake, make.school, busier) { busier } else { trap })
  }

  if stage == :sign_outs {
    bundles.push(busy_errand(edit make))
    if bundles.count(papers => papers.sign_out is not none) < 2 {
      first = make.rng.between(1, make.last_period())
      bundles.push(errand(edit make, first))
    }
  }

  var revision = syllabus(make.school, stage)
  make.rng.shuffle(edit revision)
  revision.sort_by(mistake => aimed_at.has(mistake))
  for mistake in revision[..min(revision.size, register_lines - bundles.size)] {
    invariant make.school == old make.school
    invariant every papers in bundles { suits(stage, make.school, papers) }
    invariant if stage == :sign_outs { fills_the_book(bundles) }

    pair = scenes.propose(edit make, mistake)
    is_trap = not aimed_at.has(mistake) and make.rng.chance(0.5)
    bundles.push(with_another_paper(edit make, stage, if is_trap { pair.trap } else { pair.plain }))
  }

  while bundles.size < register_lines {
    invariant make.school == old make.school
    invariant every papers in bundles { suits(stage, make.school, papers) }
    invariant if stage == :sign_outs { fills_the_book(bundles) }

    bundles.push(make.in_all_day())
  }

  make.rng.shuffle(edit bundles)
  prove if stage == :sign_outs { fills_the_book(bundles) }
  pupils = cast.classmates(edit make.rng, register_lines)
  cases = List.filled_by(register_lines, i => Case { pupil: pupils[i], papers: bundles[i] })
  prove cases.map(case => case.papers) == bundles
  prove cases.count(case => case.papers.sign_out is not none)
    == bundles.count(papers => papers.sign_out is not none)
  Round(make.school, make.today, :register, cases)
}

// After the first stage, a case may also have a late slip or a trip where its day has room for one.
// An entry in the book takes up that room.
fn with_another_paper(edit make: Inventor, stage: Stage, papers: Papers) -> Papers {
  require papers.fit(make.school)
  claim never panics
  claim result.fit(make.school)
  claim if papers.sign_out is none { result.sign_out is none } else { identical(result, papers) }

  if stage == :basics or papers.sign_out is not none or make.rng.chance(0.4) { return papers }

  last = make.last_period()
  var busier = papers
  if papers.slip is none and papers.ticks[0] and papers.ticks[1] {
    busier.ticks[0] = false
    busier.slip = make.late_stamp(0)
  } else if papers.trip is none
      and papers.ticks[last - 1]
      and papers.ticks[last]
      and papers.slip is none {
    busier.ticks[last] = false
    busier.trip = make.trip(last, last, true)
  }

  busier
}

// Any adult signs the child out for any reason, and they may come back at any time. So this can
// show up the mistakes about the grace, the register closing and reasons. The book starts at
// `first`.
fn errand(edit make: Inventor, first: Int) -> Papers {
  require 1 <= first < make.school.periods()
  claim never panics
  claim result.sign_out is not none and suits(:sign_outs, make.school, result)

  end = make.last_period()
  var entry = make.sign_out(first), papers = make.away(first, end)
  if make.rng.chance(0.5) { entry.reason = make.one_of(Reason.all) }
  if make.rng.chance(0.25) { entry.signed_by = make.one_of([Adult.namesake, :neighbor]) }
  if first < end and make.rng.chance(0.7) {
    period = make.rng.between(first + 1, end)
    bell = make.school.bells[period]
    entry.back = match make.rng.below(3) {
      0 => make.timely_stamp(period)
      1 => make.late_stamp(period)
      else => make.rng.between(
        bell.from + min(make.school.closes_after + 1, bell.length() - 1),
        bell.to - 1,
      )
    }

    papers = make.away(first, period)
  }

  Papers { ..papers, sign_out: entry }
}

// The same, with a slip or a trip that's over before the child leaves, or else with a note.
fn busy_errand(edit make: Inventor) -> Papers {
  claim never panics
  claim is_busy_entry(result) and suits(:sign_outs, make.school, result)

  first = make.rng.between(2, make.last_period())
  var papers = errand(edit make, first)
  match make.rng.below(3) {
    0 => {
      papers.ticks[0] = false
      papers.slip = make.late_stamp(0)
    }
    1 => {
      papers.ticks[first - 2] = false
      papers.trip = make.trip(first - 2, first - 2, true)
    }
    else => papers.note = papers.sign_out.map(entry => make.note_about(entry))
  }

  papers
}
