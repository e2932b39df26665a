// The invented school's people and places. None of this bears on a mark.
import json { Json }
import random { Rng }
import ./calendar { Hours }

pub data Pupil { given: Text, family: Text }
pub Pupil is Json

pub fn Pupil.full_name(self) -> Text { "{@given} {@family}" }

const given_names: List<Text> = names(
  "Ada Amir Bea Callum Dara Elif Ezra Farah Gus Hana Idris Jun Kofi Lena Milo Nia Otto Priya Rosa Sami Tess Uma Wren Yusuf Zoe"
)

const family_names: List<Text> = names(
  "Abbott Banerjee Castillo Doyle Eze Fraser Gill Haddad Ito Jonsson Kowal Lam Mensah Novak Okafor Pryce Quinn Rossi Sato Tran Varga Walsh Yilmaz"
)

fn names(text: Str) -> List<Text> { text.split(' ').list().map(name => "{name}") }

// No two of them share a given name or a family name. They're in the register's order.
pub fn classmates(edit rng: Rng, count: Size) -> List<Pupil> {
  given = rng.sample(given_names, count)
  family = rng.sample(family_names, count).sorted()
  List.filled_by(count, i => Pupil { given: given[i], family: family[i] })
}

pub fn siblings(edit rng: Rng) -> (Pupil, Pupil) {
  pupils = classmates(edit rng, 2).sorted_by(pupil => pupil.given[..])
  (pupils[0], Pupil { ..pupils[1], family: pupils[0].family })
}

const teachers: List<Text> = [
  "Mr Osei", "Ms Hart", "Dr Iqbal", "Mrs Bell", "Mr Cho", "Ms Reyes", "Mr Nagy", "Mrs Diaz",
  "Ms Webb", "Mr Roy",
]

pub fn teacher(period: Int) -> Text { teachers[period] }

const destinations: List<Text> = [
  "the Canal Museum",
  "the swimming baths",
  "Heron Marsh",
  "the Old Observatory",
  "the fire station",
  "the town library",
  "Castle Hill",
]

// Trips at the same hours go to the same place.
pub fn destination(hours: Hours) -> Text {
  destinations[(hours.from + hours.to) % destinations.size]
}

// A trip's list, in order of family name, with whether each child was counted on the coach. The
// others on it are from another class.
pub fn trip_list(pupil: Pupil, is_counted: Bool) -> List<(Pupil, Bool)> {
  [
    (Pupil { given: "Noor", family: "Dale" }, true),
    (Pupil { given: "Felix", family: "Kerr" }, true),
    (Pupil { given: "Ivy", family: "Singh" }, true),
    (pupil, is_counted),
  ].sorted_by(row => row.0.family[..])
}
