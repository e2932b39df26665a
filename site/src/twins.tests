import ./calendar { Today, at }
import ./helpers { noted, random_school, rolls, signed_out, sprawling_school }
import ./inventor { Inventor }
import ./school { larkfield }

test "each fact that differs is listed" {
  expect differences(rolls("//////"), rolls("//////")) == []
  expect differences(rolls("/x////"), noted("/////x", :morning)) == [:roll(1), :roll(5), :note]
  expect differences(noted("xxxxxx", :morning), noted("xxxxxx", :all_day, :illness, 1))
    == [:note_reason, :note_span, :note_received]
}

test "having an entry in the book is one fact, and so is each of its four parts" {
  papers = signed_out("//////", at(9, 42))
  expect differences(papers, rolls("//////")) == [:sign_out]
  expect differences(papers, signed_out("//////", at(9, 43), :doctor, :carer, at(11, 0)))
    == [:time_out, :sign_out_reason, :signed_by, :time_back]
}

test "cases that differ in two facts aren't twins" {
  trap = rolls("///xxx")
  expect are_twins(:missing_can_wait, larkfield(), Pair { plain: rolls("///xx/"), trap })
  expect not are_twins(:missing_can_wait, larkfield(), Pair { plain: rolls("///x//"), trap })
}

test "any school has twins for every mistake that matters there" (seed: Int, today: Today) {
  school = each(random_school(seed), sprawling_school(seed))
  var make = Inventor(school, today, seed)
  for mistake in Mistake.all.filter(it => it.matters_at(school)) {
    pair = scenes.propose(edit make, mistake)
    expect are_twins(mistake, school, pair)
    for papers in [pair.plain, pair.trap] {
      if papers.note is some(note) { expect papers.day <= note.received <= today }
      if right_marking(school, papers).call == :alarm { expect papers.day == today }
    }
  }
}
