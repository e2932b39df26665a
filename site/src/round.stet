// One page of the register: its cases, what the clerk has written, and whether that passes.
import json { Json }
import ./calendar { Today }
import ./cast { Pupil }
import ./marking { Call, Code, Marking, is_missing, right_marking }
import ./mistakes { Mistake }
import ./papers { Papers }
import ./school { School }
import ./twins { differences }

// This share of a round's lines have to be right in every box.
pub const pass_percent = 80

pub type Kind = register | twins(Mistake)
pub data Case { pupil: Pupil, papers: Papers }

// What the clerk has written on one line. A box that's still blank is none.
pub data Entry { codes: List<Code?>, call: Call? = none }

// Where a box is in the register. `Round.box_at` says what it's for.
pub data Spot { line: Int, column: Int }

pub type BoxKind = period(Int) | call

// What goes in a box.
pub type Mark = code(Code) | call(Call)

pub Kind is Json
pub Case is Json
pub Entry is Json
pub Spot is Json

pub fn Entry.blanks(self) -> Int {
  @codes.count(code => code is none) + if @call is none { 1 } else { 0 }
}

pub fn Entry.matches(self, marking: Marking) -> Bool {
  @call == marking.call
    and @codes.size == marking.codes.size
    and every period in 0..@codes.size { @codes[period] == marking.codes[period] }
}

pub type Round {
  pub readonly school: School,
  pub readonly today: Today,
  pub readonly kind: Kind,
  pub readonly cases: List<Case>,
  pub readonly entries: List<Entry>,
  pub readonly hints: List<Spot> = [],
  pub readonly is_handed_in: Bool = false,
  // How often the round has been opened again after its corrections were shown.
  pub readonly retries: Size = 0,
}
  claim is_fair_deal(@school, @kind, @cases)
  claim @entries.size == @cases.size
  claim every entry in @entries { entry.codes.size == @school.periods() }

pub Round is Json

// Papers that fit the school are all that handbook.stet needs, to prove that they have one marking.
pub fn is_fair_deal(school: School, kind: Kind, cases: [Case]) -> Bool {
  cases.size >= 1
    and cases.all(case => case.papers.fit(school))
    and (kind == :register
      or (cases.size == 2 and differences(cases[0].papers, cases[1].papers).size == 1))
}

spec fn is_blank_line(entry: Entry) -> Bool {
  entry.call is none and every code in entry.codes { code is none }
}

// It's the round's first try, nothing has been written on it, and no hint has been taken.
pub spec fn is_untouched(round: Round) -> Bool {
  not round.is_handed_in
    and round.retries == 0
    and round.hints.is_empty()
    and every entry in round.entries { is_blank_line(entry) }
}

pub fn Round.new(school: School, today: Today, kind: Kind, take cases: List<Case>) -> Round {
  require is_fair_deal(school, kind, cases)
  claim result.school == school and result.kind == kind and not result.is_handed_in
  claim result.cases == cases and is_untouched(result)

  Round { school, today, kind, entries: List.filled(cases.size, blank_entry(school)), cases }
}

fn blank_entry(school: School) -> Entry { Entry { codes: List.filled(school.periods(), none) } }

// The clerk has had no hint on the round, and had never seen its corrections.
pub spec fn is_unaided(round: Round) -> Bool { round.hints.is_empty() and round.retries == 0 }

// Only the entries differ, and not even those if the round has been handed in.
pub spec fn is_marking(before: Round, after: Round) -> Bool {
  identical(
    after,
    if before.is_handed_in { before } else { Round { ..before, entries: after.entries } },
  )
}

// The round was open, and has been handed in just as it stood.
pub spec fn is_handing_in(before: Round, after: Round) -> Bool {
  not before.is_handed_in and identical(after, Round { ..before, is_handed_in: true })
}

// A line has a box for each period, and then one for the call. Only these three know that layout.
pub fn Round.columns(self) -> Int { @school.periods() + 1 }

pub fn Round.call_spot(self, line: Int) -> Spot { Spot { line, column: @school.periods() } }

pub fn Round.box_at(self, spot: Spot) -> BoxKind {
  if spot.column < @school.periods() { :period(spot.column) } else { :call }
}

pub fn Round.spots_on(self, line: Int) -> List<Spot> {
  List.filled_by(@columns(), column => Spot { line, column })
}

// This is none if the box is blank.
pub fn Round.written_at(self, spot: Spot) -> Mark? {
  entry = @entries[spot.line]
  match @box_at(spot) {
    :period(period) => Mark.code(try entry.codes[period])
    :call => Mark.call(try entry.call)
  }
}

// What a marking of the spot's line would put in that box.
pub fn Round.mark_by(self, marking: Marking, spot: Spot) -> Mark {
  match @box_at(spot) {
    :period(period) => :code(marking.codes[period])
    :call => :call(marking.call)
  }
}

pub fn Round.write_code(edit self, spot: Spot, code: Code?) {
  claim identical(self, Round { ..old self, entries: @entries })
  claim if @is_handed_in { identical(self, old self) }

  if not @is_handed_in { @entries[spot.line].codes[spot.column] = code }
}

pub fn Round.write_call(edit self, line: Int, call: Call?) {
  claim identical(self, Round { ..old self, entries: @entries })
  claim if @is_handed_in { identical(self, old self) }

  if not @is_handed_in { @entries[line].call = call }
}

pub fn Round.take_hint(edit self, spot: Spot) {
  claim if @is_handed_in { identical(self, old self) } else { @hints.has(spot) }
  claim identical(self, Round { ..old self, hints: @hints })

  if not @is_handed_in and not @hints.has(spot) { @hints.push(spot) }
}

// Help that keeps a round from earning a star or the pass. The screens say "only practice".
pub type Aid = hint | corrections

// The corrections give away more than any hint, so they're the reason if the clerk has had both.
pub fn Round.aid(self) -> Aid? {
  if @retries > 0 { return :corrections }
  if @hints.is_empty() { none } else { :hint }
}

pub fn Round.is_blank(self, spot: Spot) -> Bool {
  match @box_at(spot) {
    :period(period) => @entries[spot.line].codes[period] is none
    :call => @entries[spot.line].call is none
  }
}

pub fn Round.blanks(self) -> Int { @entries.sum(entry => entry.blanks()) }

// Whether there's work on it that hasn't been handed in.
pub fn Round.is_under_way(self) -> Bool {
  not @is_handed_in and @blanks() < @cases.size * @columns()
}

pub spec fn is_filled_in(round: Round) -> Bool {
  every entry in round.entries {
    entry.call is not none and every code in entry.codes { code is not none }
  }
}

// Returns false if a box is blank, or if the round was handed in before.
pub fn Round.hand_in(edit self) -> Bool {
  claim identical(self, Round { ..old self, is_handed_in: result or old @is_handed_in })
  claim result == (not old @is_handed_in and is_filled_in(self))

  if @is_handed_in or @blanks() > 0 { return false }
  @is_handed_in = true
  true
}

pub fn Round.answer(self, line: Int) -> Marking { right_marking(@school, @cases[line].papers) }

pub fn Round.is_right(self, line: Int) -> Bool {
  spec entry = @entries[line]
  spec marking = right_marking(@school, @cases[line].papers)
  require 0 <= line < @cases.size
  claim never panics
  claim result
    == (entry.call == marking.call
      and every period in 0..@school.periods() { entry.codes[period] == marking.codes[period] })

  @entries[line].matches(@answer(line))
}

pub fn Round.overlooks(self, line: Int) -> Bool {
  require 0 <= line < @cases.size
  claim never panics
  claim result == (is_missing(@school, @cases[line].papers) and @entries[line].call != :alarm)

  @answer(line).call == :alarm and @entries[line].call != :alarm
}

pub fn Round.lines(self) -> List<Int> {
  claim result == range_list(0, @cases.size)

  List.filled_by(@cases.size, line => line)
}

pub fn Round.right_lines(self) -> Int {
  claim never panics
  claim result == range_list(0, @cases.size).count(line => @is_right(line))

  @lines().count(line => @is_right(line))
}

pub fn Round.can_try_again(self) -> Bool {
  claim result == (@is_handed_in and any line in 0..@cases.size { not @is_right(line) })

  @is_handed_in and @lines().any(line => not @is_right(line))
}

// The same round is open again, for one more try. Its wrong lines are blank, and no others are.
pub spec fn is_trying_again(before: Round, after: Round) -> Bool {
  identical(after, Round {
    ..before,
    entries: after.entries,
    retries: after.retries,
    is_handed_in: false,
  })
    and after.retries == before.retries + 1
    and every line, entry in after.entries {
      if before.is_right(line) { entry == before.entries[line] } else { is_blank_line(entry) }
    }
}

pub fn Round.try_again(edit self) {
  claim if old @can_try_again() {
    is_trying_again(old self, self)
  } else {
    identical(self, old self)
  }

  if not @can_try_again() { return }
  @entries =
    @lines().map(line => if @is_right(line) { @entries[line] } else { blank_entry(@school) })
  @is_handed_in = false
  @retries += 1
}

pub fn Round.passes(self) -> Bool {
  claim never panics

  // Overlooking a child whom no adult can account for fails the round, however good the rest was.
  claim every line in 0..@cases.size {
    if is_missing(@school, @cases[line].papers) and @entries[line].call != :alarm { not result }
  }

  // That goes for any child who left with someone off their contact card, and isn't back.
  claim every line, case in @cases {
    if case.papers.sign_out is some(entry)
        and entry.signed_by is :namesake | :neighbor
        and entry.back is none {
      @entries[line].call == :alarm or not result
    }
  }

  claim if every line in 0..@cases.size { @is_right(line) } { result }

  // Otherwise the pass mark decides, and it's four lines in five.
  claim if every line in 0..@cases.size { not @overlooks(line) } {
    result == (5 * @right_lines() >= 4 * @cases.size)
  }

  // Half right isn't enough for twins.
  claim if result and @kind != :register { @is_right(0) and @is_right(1) }

  if any line in 0..@cases.size { @overlooks(line) } { return false }
  @right_lines() * 100 >= @cases.size * pass_percent
}
