// What a reload would do to the round on the desk. `held` is the round in the browser's storage,
// which lags behind this tab's if the last save failed.
import ./round { Round }

pub fn would_reopen(round: Round, held: Round?) -> Bool {
  copy_of(round, held) is some(it) and not it.is_handed_in
}

pub fn would_leave_unhinted(round: Round, held: Round?) -> Bool {
  copy_of(round, held) is some(it) and it.hints.is_empty()
}

// This is none if the browser holds another round, or none at all.
fn copy_of(round: Round, held: Round?) -> read Round? {
  if held is some(it) and it.cases == round.cases { it } else { none }
}
