// The invented school's people and places. None of this bears on a mark, but a clerk can only tell
// a contact by their name.
import json { Json }
import random { Rng }
import ./calendar { Day, Hours, Minute }
import ./papers { Adult, SignOut }
import ./school { Reason, School }

pub data Pupil { given: Text, family: Text }
pub Pupil is Json

pub fn Pupil.full_name(self) -> Text { "{@given} {@family}" }

const given_names: List<Text> = names(
  "Ada Amir Bea Callum Dara Elif Ezra Farah Gus Hana Idris Jun Kofi Lena Milo Nia Otto Priya Rosa Sami Tess Uma Wren Yusuf Zoe"
)

const family_names: List<Text> = names(
  "Abbott Banerjee Castillo Doyle Eze Fraser Gill Haddad Ito Jonsson Kowal Lam Mensah Novak Okafor Pryce Quinn Rossi Sato Tran Varga Walsh Yilmaz"
)

fn names(text: Str) -> List<Text> { text.split(' ').list().map(name => "{name}") }

// No two of them share a given name or a family name. They're in the register's order.
pub fn classmates(edit rng: Rng, count: Size) -> List<Pupil> {
  given = rng.sample(given_names, count)
  family = rng.sample(family_names, count).sorted()
  List.filled_by(count, i => Pupil { given: given[i], family: family[i] })
}

pub fn siblings(edit rng: Rng) -> (Pupil, Pupil) {
  pupils = classmates(edit rng, 2).sorted_by(pupil => pupil.given[..])
  (pupils[0], Pupil { ..pupils[1], family: pupils[0].family })
}

const teachers: List<Text> = [
  "Mr Osei", "Ms Hart", "Dr Iqbal", "Mrs Bell", "Mr Cho", "Ms Reyes", "Mr Nagy", "Mrs Diaz",
  "Ms Webb", "Mr Roy",
]

pub fn teacher(period: Int) -> Text { teachers[period] }

const destinations: List<Text> = [
  "the Canal Museum",
  "the swimming baths",
  "Heron Marsh",
  "the Old Observatory",
  "the fire station",
  "the town library",
  "Castle Hill",
]

// Trips at the same hours go to the same place.
pub fn destination(hours: Hours) -> Text {
  destinations[(hours.from + hours.to) % destinations.size]
}

// A trip's list, in order of family name, with whether each child was counted on the coach. The
// others on it are from another class.
pub fn trip_list(pupil: Pupil, is_counted: Bool) -> List<(Pupil, Bool)> {
  [
    (Pupil { given: "Noor", family: "Dale" }, true),
    (Pupil { given: "Felix", family: "Kerr" }, true),
    (Pupil { given: "Ivy", family: "Singh" }, true),
    (pupil, is_counted),
  ].sorted_by(row => row.0.family[..])
}

// Notes from home are signed with a J, so that initial mustn't tell a parent from a namesake.
const relatives: List<Text> = names("Jamal Julia Joseph Jenny Javier Joyce Jacob")

const other_adults: List<Text> = [
  "Ruth Adler", "Omar Burke", "Mei Costa", "Paul Dunn", "Asha Ford", "Ivan Grant",
]

// Twins have the same adults. A name that's on one family's card is off another's.
pub fn adult_name(pupil: Pupil, adult: Adult) -> Text {
  pick = pupil.family.bytes.sum(byte => Int(byte)) + if adult.is_contact { 0 } else { 1 }
  match adult {
    :parent | :namesake => "{relatives[pick % relatives.size]} {pupil.family}"
    :carer | :neighbor => other_adults[pick % other_adults.size]
  }
}

pub fn contact_card(pupil: Pupil) -> List<Text> {
  Adult.all.filter(adult => adult.is_contact).map(adult => adult_name(pupil, adult))
}

pub data BookLine {
  pupil: Text,
  out: Minute,
  reason: Reason,
  signed_by: Text,
  back: Minute? = none,
}

// The day's page of the sign-out book, in order of time out. The others on it are from another
// class.
pub fn book_page(school: School, day: Day, pupil: Pupil, entry: SignOut) -> List<BookLine> {
  (start, step) = (school.hours().from, school.hours().length() / 12)
  first = start + step * (1 + day % 3)
  [
    BookLine {
      pupil: "Hugo Marsh",
      out: first,
      reason: :dentist,
      signed_by: "Carla Marsh",
      back: first + 2 * step,
    },
    BookLine {
      pupil: "Mina Park",
      out: first + 3 * step,
      reason: :doctor,
      signed_by: "Ben Hale",
      back: first + 6 * step,
    },
    BookLine {
      pupil: "Leo Stone",
      out: first + 7 * step,
      reason: :illness,
      signed_by: "Dev Stone",
    },
    BookLine {
      pupil: pupil.full_name(),
      out: entry.out,
      reason: entry.reason,
      signed_by: adult_name(pupil, entry.signed_by),
      back: entry.back,
    },
  ].sorted_by(line => line.out)
}
