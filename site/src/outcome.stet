// How a round came out on its first try, as the course records it.
import json { Json }
import ./marking { is_missing }
import ./round { Kind, Round }

pub data Outcome {
  kind: Kind,
  right_lines: Int,
  lines: Int,
  missing: Int,
  overlooked: Int,
  has_passed: Bool,
}

pub Outcome is Json

pub fn outcome_of(round: Round) -> Outcome {
  claim never panics
  claim result.kind == round.kind and result.has_passed == round.passes()
  claim result.right_lines == round.right_lines() and result.lines == round.cases.size
  claim result.missing
    == round.lines().count(line => is_missing(round.school, round.cases[line].papers))
  claim result.overlooked == round.lines().count(line => round.overlooks(line))

  // The record never shows a pass beside an overlooked child.
  claim if result.has_passed { result.overlooked == 0 }

  Outcome {
    kind: round.kind,
    right_lines: round.right_lines(),
    lines: round.cases.size,
    missing: round.lines().count(line => round.answer(line).call == :alarm),
    overlooked: round.lines().count(line => round.overlooks(line)),
    has_passed: round.passes(),
  }
}
