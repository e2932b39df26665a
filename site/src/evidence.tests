import ./calendar { Hours, at }
import ./helpers { noted, rolls }
import ./papers { Trip }
import ./school { larkfield }

test "a slip is explained by the limit that it met or missed" {
  (stamp, words) = each(
    (at(8, 50), "Stamped in at 8:50, in time for the bell."),
    (at(8, 55), "Stamped in at 8:55, 5 minutes after the bell. That's within the 5-minute grace."),
    (
      at(9, 15),
      "Stamped in at 9:15, 25 minutes after the bell. That's past the grace, but before the register closed.",
    ),
    (
      at(9, 16),
      "Stamped in at 9:16, 26 minutes after the bell. That's after the register closed at 9:15. No note covers this time.",
    ),
    (at(9, 40), "Not stamped in until 9:40. No note covers this time."),
  )
  expect for_period(larkfield(), Papers { ..rolls("x/////"), slip: stamp }, 0) == words
}

test "notes and trips are explained" {
  trip = Trip { hours: Hours { from: at(8, 50), to: at(9, 40) }, is_counted: false }
  (papers, words) = each(
    (
      noted("xxxxxx", :all_day, :holiday),
      "Not in class. This school doesn't excuse a family holiday.",
    ),
    (
      noted("xxxxxx", :all_day, :illness, 4),
      "Not in class. The note took 4 school days, and the limit is 3.",
    ),
    (noted("/xxxxx", :all_day), "Ticked on the roll, whatever the note expected."),
    (
      Papers { ..rolls("x/////"), trip },
      "Listed for the trip, but neither counted onto the coach nor in class. No note covers this time.",
    ),
  )
  expect for_period(larkfield(), papers, 0) == words
}

test "an alarm names the period from which the child is lost" {
  expect for_call(larkfield(), rolls("/x//xx"))
    == "Nothing explains period 5, and no adult has seen them since."
  expect for_call(larkfield(), rolls("/x////"))
    == "Period 2 has no valid excuse, but an adult can account for them."
}
