// The report card: where the clerk stands on each rule.
import json { Json }
import ./diagnosis { Verdict, verdict }
import ./mistakes { Mistake }
import ./round { Round, is_unaided }

// These are in the order in which they need attention.
pub table Standing | label: Str {
  confirmed        | "Confused"
  suspected        | "Suspected"
  unsettled        | "Not yet"
  untested         | "Untested"
  learned          | "Learned"
}

pub Standing is Json

pub type Card { standings: Map<Mistake, Standing> = Map() }
pub Card is Json

pub fn Card.new() -> Card {
  claim every mistake: Mistake { not result.has_learned(mistake) }

  Card {}
}

pub fn Card.standing(self, mistake: Mistake) -> Standing { @standings.get(mistake) else :untested }

pub fn Card.has_learned(self, mistake: Mistake) -> Bool { @standing(mistake) == :learned }

pub fn Card.is_in_doubt(self, mistake: Mistake) -> Bool {
  @standing(mistake) is :confirmed | :suspected
}

// Both of this rule's twins were marked right in every box, on the first try and without a hint.
pub spec fn earns(round: Round, mistake: Mistake) -> Bool {
  round.kind == :twins(mistake) and is_unaided(round) and round.is_right(0) and round.is_right(1)
}

pub spec fn learns_nothing(before: Card, after: Card) -> Bool {
  every mistake: Mistake {
    if after.has_learned(mistake) { before.has_learned(mistake) }
  }
}

// A confusion ends only with its star. Until then, it can only go from Suspected to Confused.
pub spec fn keeps_confusions(before: Card, after: Card) -> Bool {
  every mistake: Mistake {
    match before.standing(mistake) {
      :confirmed => after.standing(mistake) is :confirmed | :learned
      :suspected => after.standing(mistake) is :suspected | :confirmed | :learned
      else => true
    }
  }
}

// Twins that settle nothing leave a confusion as it was, and a hint doesn't cost a star.
table standing_after(before: Standing, outcome: Verdict) -> Standing {
  _                        | :learned               => :learned
  _                        | :confirmed             => :confirmed
  :confirmed or :suspected | :helped(_) or :muddled => before
  :learned                 | :helped(_)             => :learned
  _                        | :helped(_) or :muddled => :unsettled
}

// Writes up a round that's been handed in, whose errors point to these `suspects`.
pub fn Card.record(edit self, round: Round, suspects: [Mistake]) {
  claim every mistake in suspects { @is_in_doubt(mistake) or earns(round, mistake) }
  claim if round.kind == :register and suspects.is_empty() { identical(self, old self) }

  for at, mistake in suspects {
    invariant learns_nothing(old self, self) and keeps_confusions(old self, self)
    invariant every earlier in suspects[..at] { @is_in_doubt(earlier) }
    invariant every other: Mistake {
      if @standing(other) == :confirmed { old @standing(other) == :confirmed }
    }

    invariant if at == 0 { identical(self, old self) }

    @suspect(mistake)
  }

  if round.kind is :twins(tested) { @record_twins(round, tested) }
}

// This is the only way that a rule becomes learned.
pub fn Card.record_twins(edit self, round: Round, tested: Mistake) {
  require round.kind == :twins(tested)
  spec is_kept = old @has_learned(tested) and round.is_right(0) and round.is_right(1)
  claim @has_learned(tested) == (earns(round, tested) or is_kept)
  claim (@standing(tested) == :confirmed)
    == (verdict(round, tested) == :confirmed
      or (old @standing(tested) == :confirmed and not earns(round, tested)))
  claim keeps_confusions(old self, self)
  claim every other: Mistake { other == tested or @standing(other) == old @standing(other) }

  @standings[tested] = standing_after(@standing(tested), verdict(round, tested))
}

// An error can cast doubt on a rule that was learned, but doesn't soften a confirmed confusion.
pub fn Card.suspect(edit self, mistake: Mistake) {
  claim learns_nothing(old self, self)
  claim @is_in_doubt(mistake)
  claim (@standing(mistake) == :confirmed) == (old @standing(mistake) == :confirmed)
  claim every other: Mistake { other == mistake or @standing(other) == old @standing(other) }

  if @standing(mistake) != :confirmed { @standings[mistake] = :suspected }
}

pub fn Card.unlearn(edit self, mistake: Mistake) {
  claim learns_nothing(old self, self)
  claim @standing(mistake)
    == if old @has_learned(mistake) { :untested } else { old @standing(mistake) }
  claim every other: Mistake { other == mistake or @standing(other) == old @standing(other) }

  if @has_learned(mistake) { @standings[mistake] = :untested }
}
