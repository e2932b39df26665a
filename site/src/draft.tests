import ./helpers { random_school, sprawling_school }

test "a school comes through the form unchanged" (seed: Int) {
  school = each(random_school(seed), sprawling_school(seed))
  saved = Draft(school).to_school()
  expect School { ..saved, also_accepts: school.also_accepts } == school
  expect Reason.all.all(reason => saved.accepts(reason) == school.accepts(reason))
}

test "any entry is either refused in words or makes a school" (
  seed: Int,
  bell: Bell,
  place: u8,
  grace: Int?,
  closes_after: Int?,
) {
  var draft = Draft { ..Draft(random_school(seed)), grace, closes_after }
  draft.bells[Int(place) % draft.bells.size] = bell
  draft.add_period()
  _ = draft.to_school() catch problem { expect problem.words.ends_with(".") }
}
