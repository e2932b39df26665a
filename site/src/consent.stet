// The clerk's yes to clearing their marks, which holds only for those that they were asked about.
import widgets/dialog
import ./round { Round }

pub type Consent { cleared: Round? = none }

pub fn Consent.new() -> Consent {
  claim result.cleared is none

  Consent {}
}

// Whether this round may be dealt over.
pub fn Consent.covers(self, round: Round) -> Bool {
  claim if round.is_under_way() { result == (@cleared == round) } else { result }

  not round.is_under_way() or @cleared == round
}

// Returns false if the clerk would rather keep the round.
pub fn Consent.ask(edit self, take round: Round, detail: Str) -> Bool {
  words = if @cleared is none { detail } else { "Another tab has changed it since you were asked." }
  is_given = await dialog.confirm("Clear the round on your desk?", words, accept: "Clear it")
  if is_given { @give(round) }
  is_given
}

fn Consent.give(edit self, take round: Round) { @cleared = round }
