import ./calendar { Hours, at }
import ./helpers { noted, rolls, signed_out }
import ./papers { Trip }
import ./school { larkfield }

test "a slip is explained by the limit that it met or missed" {
  (stamp, words) = each(
    (at(8, 50), "Stamped in at 8:50, in time for the bell."),
    (at(8, 55), "Stamped in at 8:55, 5 minutes after the bell. That's within the 5-minute grace."),
    (
      at(9, 15),
      "Stamped in at 9:15, 25 minutes after the bell. That's past the grace, but before the register closed.",
    ),
    (
      at(9, 16),
      "Stamped in at 9:16, 26 minutes after the bell. That's after the register closed at 9:15. No note covers this time.",
    ),
    (at(9, 40), "Not stamped in until 9:40. No note covers this time."),
  )
  expect for_period(larkfield(), Papers { ..rolls("x/////"), slip: stamp }, 0) == words
}

test "notes and trips are explained" {
  trip = Trip { hours: Hours { from: at(8, 50), to: at(9, 40) }, is_counted: false }
  (papers, words) = each(
    (
      noted("xxxxxx", :all_day, :holiday),
      "Not in class. This school doesn't excuse a family holiday.",
    ),
    (
      noted("xxxxxx", :all_day, :illness, 4),
      "Not in class. The note took 4 school days, and the limit is 3.",
    ),
    (noted("/xxxxx", :all_day), "Ticked on the roll, whatever the note expected."),
    (
      Papers { ..rolls("x/////"), trip },
      "Listed for the trip, but neither counted onto the coach nor in class. No note covers this time.",
    ),
  )
  expect for_period(larkfield(), papers, 0) == words
}

test "an alarm names the period from which the child is lost" {
  expect for_call(larkfield(), rolls("/x//xx"))
    == "Nothing explains period 5, and no adult has seen them since."
  expect for_call(larkfield(), rolls("/x////"))
    == "Period 2 has no valid excuse, but an adult can account for them."
}

fn workings(papers: Papers) -> List<Text> {
  steps(larkfield(), papers).map(it => "{it.first + 1}–{it.last + 1} {it.code.letter}: {it.words}")
    + [for_call(larkfield(), papers)]
}

test "the book is explained from the time out to the absences after the return" {
  expect workings(signed_out("///x/x", at(9, 30), back: at(11, 6))) == [
    "1–1 P: This period began before they signed out at 9:30. Ticked on the roll.",
    "2–2 E: Signed out since 9:30. The book outranks the tick. A contact signed, and this school accepts the dentist.",
    "3–3 L: Signed back in at 11:06, 6 minutes after the bell. That's past the grace, but before the register closed. The book outranks the tick.",
    "4–4 U: They signed back in at 11:06, so the book doesn't cover this. Not in class. No note covers this time.",
    "5–5 P: Ticked on the roll.",
    "6–6 U: They signed back in at 11:06, so the book doesn't cover this. Not in class. No note covers this time.",
    "Nothing explains period 6, and no adult has seen them since.",
  ]
}

test "a refused reason in the book is explained, and so is coming back too late" {
  expect workings(signed_out("/xx///", at(9, 42), :birthday, back: at(11, 26))) == [
    "1–1 P: Ticked on the roll.",
    "2–2 U: Signed out since 9:42. A contact signed, but this school doesn't excuse a birthday outing. No note covers this time.",
    "3–3 U: Signed back in at 11:26, 26 minutes after the bell. That's after the register closed at 11:25. A contact signed, but this school doesn't excuse a birthday outing. No note covers this time.",
    "4–6 P: Ticked on the roll.",
    "Period 2 has no valid excuse, but an adult can account for them.",
  ]
}

test "leaving with someone off the card is explained" {
  gone = signed_out("////xx", at(13, 0), :doctor, :namesake)
  expect workings(Papers { ..gone, note: noted("", :afternoon, :doctor).note })[1..] == [
    "5–6 E: Signed out since 13:00. Whoever signed isn't on the contact card. The note about the doctor covers this time.",
    "They left with someone who isn't on the contact card, and haven't signed back in.",
  ]
  expect workings(signed_out("////xx", at(13, 0), :doctor, :neighbor, at(14, 32)))[1..] == [
    "5–5 U: Signed out since 13:00. Whoever signed isn't on the contact card. No note covers this time.",
    "6–6 P: Signed back in at 14:32, in time for the bell.",
    "They signed back in, but they had left with someone who isn't on the contact card.",
  ]
}
