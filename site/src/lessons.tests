import ./calendar { at }
import ./helpers { random_school, sprawling_school }
import ./mistakes { last_stage, syllabus }
import ./school { larkfield }

test "lessons quote the school's own figures" {
  school = School {
    ..larkfield(),
    grace: 1,
    closes_after: 12,
    note_days: 7,
    morning_periods: 2,
    also_accepts: [:wedding],
  }

  expect lesson(:any_slip_is_late, school).contains("up to 1 minute is still present")
  expect lesson(:register_never_closes, school).contains("More than 12 minutes after")
  expect lesson(:half_ends_at_noon, school).contains("end of period 2, at 10:35")
  expect lesson(:deadline_ignored, school).contains("After 7 school days")
  expect lesson(:weekends_count, school).contains("a family has 7.")
  expect lesson(:any_reason_will_do, school).contains("the dentist, the doctor or a wedding.")
}

test "no rule of a school's course speaks of a morning or an afternoon unless the day has both" (
  seed: u16,
) {
  school = each(random_school(seed), sprawling_school(seed))
  if school.hours().from < at(12, 0) < school.hours().to { return }
  for mistake in syllabus(school, last_stage) {
    words = "{title(mistake)} {belief(mistake)} {lesson(mistake, school)}".lower_ascii()
    expect not words.contains("morning") and not words.contains("afternoon")
  }
}
