import ./calendar { at }
import ./helpers { random_school, sprawling_school }

test "in every family, the card names just the two contacts, and a family name proves nothing" {
  for family in family_names {
    pupil = Pupil { given: "Ada", family }
    (card, adults) = (contact_card(pupil), Adult.all.map(adult => adult_name(pupil, adult)))
    expect card.size == 2 and adults.map(name => card.has(name)) == [true, true, false, false]
    expect adults.map(name => name.ends_with(family)) == [true, false, true, false]
  }
}

test "at any school, the other children in the book come and go within the day" (
  seed: Int,
  day: Day,
) {
  school = each(random_school(seed), sprawling_school(seed))
  entry = SignOut { out: at(12, 0), reason: :illness, signed_by: :parent }
  for line in book_page(school, day, Pupil { given: "Ada", family: "Lam" }, entry) {
    if line.pupil == "Ada Lam" { continue }
    expect school.hours().from < line.out < school.hours().to
    if line.back is some(back) { expect line.out < back < school.hours().to }
  }
}
