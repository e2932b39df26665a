// Works out which mistaken rules would explain a clerk's errors.
import ./marking { Code }
import ./mistakes { Mistake, Stage, mistaken_marking, syllabus }
import ./papers { Papers }
import ./round { Aid, Entry, Round, Spot, is_unaided }
import ./twins { is_trap_for }

// `explains` are the wrong boxes in which the clerk wrote just what the mistaken rule would.
// `against` counts the boxes in which that rule would have gone wrong, and the clerk didn't follow.
pub data Suspicion { key mistake: Mistake, explains: List<Spot>, against: Int }

// `telling` are the boxes of a line that the mistaken rule gets wrong, and `followed` those of them
// in which the clerk did the same.
// One box in several that happens to match is more likely a slip of the pen. And a wrong call, by
// itself, only points to a rule about calls, and only if the clerk saw something to call about.
fn is_convincing(round: Round, mistake: Mistake, telling: [Spot], followed: [Spot]) -> Bool {
  if followed is [only] and round.box_at(only) == :call {
    (papers, entry) = (round.cases[only.line].papers, round.entries[only.line])
    return telling.size == 1 and saw_cause_to_call(mistake, papers, entry)
  }

  followed.size * 2 >= telling.size
}

// Whether the clerk's own codes call for the call that this mistaken rule is about. A signature
// from off the card calls for one whatever the codes are.
fn saw_cause_to_call(mistake: Mistake, papers: Papers, entry: Entry) -> Bool {
  if papers.left_with_non_contact() and mistake is :any_adult_will_do | :missing_can_wait {
    return true
  }

  saw_absence = entry.codes.has(Code.unexcused)
  if mistake != :late_needs_no_call { return saw_absence }
  entry.codes.has(Code.late) and not saw_absence
}

fn weigh(round: Round, mistake: Mistake) -> Suspicion {
  claim result.mistake == mistake

  var suspicion = Suspicion { mistake, explains: [], against: 0 }
  for line, case in round.cases {
    (right, mistaken) = (round.answer(line), mistaken_marking(mistake, round.school, case.papers))
    if mistaken == right { continue }
    telling = round.spots_on(line)
      .filter(spot => round.mark_by(mistaken, spot) != round.mark_by(right, spot))
    followed = telling.filter(spot => round.written_at(spot) == round.mark_by(mistaken, spot))
    suspicion.against += telling.size - followed.size
    if is_convincing(round, mistake, telling, followed) { suspicion.explains += followed }
  }

  suspicion
}

// The best explanation comes first, and no error is blamed on two rules.
pub fn suspicions(round: Round, stage: Stage) -> List<Suspicion> {
  claim every it in result { syllabus(round.school, stage).has(it.mistake) }

  var candidates = syllabus(round.school, stage).map(mistake => weigh(round, mistake))
  var found = List<Suspicion>()
  loop {
    invariant every it in candidates { syllabus(round.school, stage).has(it.mistake) }

    candidates.retain(it => not it.explains.is_empty())
    best = copy candidates.min_by(it => (-it.explains.size, it.against)) else return found
    for edit candidate in candidates {
      candidate.explains.retain(spot => not best.explains.has(spot))
    }

    found.push(best)
  }
}

// The call boxes of the children who were overlooked.
fn missed_alarms(round: Round) -> List<Spot> {
  claim result.is_empty() == every line in 0..round.cases.size { not round.overlooks(line) }
  claim every line in 0..round.cases.size {
    result.has(Spot { line, column: round.school.periods() }) == round.overlooks(line)
  }

  round.lines().filter(line => round.overlooks(line)).map(line => round.call_spot(line))
}

// Each overlooked child's call is explained by a hunch, or by the rule that these twins confirm.
pub spec fn blames_every_missed_alarm(round: Round, hunches: [Suspicion]) -> Bool {
  every line in 0..round.cases.size {
    spot = Spot { line, column: round.school.periods() }
    not round.overlooks(line)
      or hunches.any(it => it.explains.has(spot))
      or (round.kind is :twins(tested)
        and verdict(round, tested) == :confirmed
        and confirming_errors(round, tested).has(spot))
  }
}

// So if there's no hunch, only twins that confirm their own rule can have overlooked a child.
pub proof fn blame_falls_somewhere(round: Round, hunches: [Suspicion]) {
  require blames_every_missed_alarm(round, hunches)
  claim if hunches.is_empty() and (any line in 0..round.cases.size { round.overlooks(line) }) {
    round.kind is :twins(tested) and verdict(round, tested) == :confirmed
  }
}

// A missed alarm is never put down to a slip of the pen. Unless one of the `named` rules explains
// it, or the rule that these twins confirm, it casts suspicion on `missing_can_wait`.
pub fn blame_missed_alarms(round: Round, take named: List<Suspicion>) -> List<Suspicion> {
  claim blames_every_missed_alarm(round, result)
  claim every it in result { it.mistake == :missing_can_wait or named.has(it) }
  claim if every line in 0..round.cases.size { not round.overlooks(line) } {
    result.size == named.size
  }

  var unexplained = missed_alarms(round).filter(spot => not named.any(it => it.explains.has(spot)))
  if round.kind is :twins(tested) and verdict(round, tested) == :confirmed {
    explained = confirming_errors(round, tested)
    unexplained.retain(spot => not explained.has(spot))
  }

  if named.find_where(it => it.mistake == :missing_can_wait) is some(at) {
    named[at].explains += unexplained
  } else if not unexplained.is_empty() {
    named.push(Suspicion { mistake: :missing_can_wait, explains: unexplained, against: 0 })
  }

  named
}

// The errors that a mistaken rule explains on its own twins. There, a clerk who sees the absence
// and makes no call has let a missing child wait, just as one who calls home has.
fn confirming_errors(round: Round, tested: Mistake) -> List<Spot> {
  if tested != :missing_can_wait { return weigh(round, tested).explains }
  missed_alarms(round).filter(spot => round.entries[spot.line].codes.has(Code.unexcused))
}

// Whether every box has just what this mistaken rule would put there.
fn is_marked_by(round: Round, mistake: Mistake) -> Bool {
  every line, case in round.cases {
    round.entries[line].matches(mistaken_marking(mistake, round.school, case.papers))
  }
}

// How a pair of twins came out. `confirmed` means that the clerk got the plain twin right, that
// this mistaken rule best explains their errors on the other, and that no other fits every box.
pub type Verdict = learned | helped(Aid) | confirmed | muddled

pub fn verdict(round: Round, mistake: Mistake) -> Verdict {
  require round.kind == :twins(mistake)
  spec are_both_right = round.is_right(0) and round.is_right(1)
  claim (result == :learned) == (are_both_right and is_unaided(round))
  claim (result is :helped(_)) == (are_both_right and not is_unaided(round))

  // A clerk who marks both twins by one mistaken rule is never told that they hold another.
  claim every held: Mistake {
    if result == :confirmed and is_marked_by(round, held) { held == mistake }
  }

  if round.is_right(0) and round.is_right(1) {
    return if round.aid() is some(aid) { :helped(aid) } else { :learned }
  }

  plain = if is_trap_for(mistake, round.school, round.cases[0].papers) { 1 } else { 0 }
  explained = confirming_errors(round, mistake).size
  has_rival = Mistake.all.any(
    other => weigh(round, other).explains.size > explained
      or (other != mistake and is_marked_by(round, other))
  )
  if round.is_right(plain) and explained > 0 and not has_rival { :confirmed } else { :muddled }
}
