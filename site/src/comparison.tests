import ./calendar { at }
import ./helpers { noted, rolls, signed_out }
import ./papers { Trip }
import ./school { larkfield }

test "each fact is described as the papers have it" {
  trip = Trip { hours: Hours { from: at(11, 0), to: at(12, 50) }, is_counted: true }
  full = Papers { ..noted("x/xx//", :morning, :wedding, 2), slip: at(9, 3), trip }
  facts = [Fact.roll(0), :roll(1), :slip, :note_span, :note_reason, :note_received, :head_count]
  expect facts.map(fact => describe(larkfield(), fact, full)) == [
    "not here in period 1",
    "here in period 2",
    "stamped in at 9:03",
    "the note says “all morning”",
    "away for a wedding",
    "the note came on Wednesday 7 Oct",
    "counted onto the coach",
  ]
  expect [Fact.slip, :note, :head_count].map(fact => describe(larkfield(), fact, rolls("//////")))
    == ["no late slip", "no note", "not counted"]
}

test "each part of an entry in the book is described" {
  facts = [Fact.sign_out, :time_out, :sign_out_reason, :signed_by, :time_back]
  expect facts.map(
    fact => describe(larkfield(), fact, signed_out("//////", at(9, 42), :doctor, :carer, at(11, 5)))
  )
    == [
      "signed out at 9:42",
      "signed out at 9:42",
      "signed out for the doctor",
      "signed out by a contact",
      "signed back in at 11:05",
    ]
  expect facts[3..].map(
    fact => describe(larkfield(), fact, signed_out("//////", at(9, 42), :doctor, :namesake))
  ) == ["signed out by someone who isn't on the contact card", "not signed back in"]
  expect describe(larkfield(), :sign_out, rolls("//////")) == "not signed out"
}

test "a half day's bar stops at its own side of lunch" {
  expect hours_of(larkfield(), :morning).label() == "8:50–12:50"
  expect hours_of(larkfield(), :afternoon).label() == "13:40–15:25"
}
