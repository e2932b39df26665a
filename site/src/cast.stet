// The invented school's people and places. None of this bears on a mark.
import json { Json }
import random { Rng }

pub data Pupil { given: Text, family: Text }
pub Pupil is Json

pub fn Pupil.full_name(self) -> Text { "{@given} {@family}" }

const given_names: List<Text> = names(
  "Ada Amir Bea Callum Dara Elif Ezra Farah Gus Hana Idris Jun Kofi Lena Milo Nia Otto Priya Rosa Sami Tess Uma Wren Yusuf Zoe"
)

const family_names: List<Text> = names(
  "Abbott Banerjee Castillo Doyle Eze Fraser Gill Haddad Ito Jonsson Kowal Lam Mensah Novak Okafor Pryce Quinn Rossi Sato Tran Varga Walsh Yilmaz"
)

fn names(text: Str) -> List<Text> { text.split(' ').list().map(name => "{name}") }

// No two of them share a given name or a family name. They're in the register's order.
pub fn classmates(edit rng: Rng, count: Size) -> List<Pupil> {
  given = rng.sample(given_names, count)
  family = rng.sample(family_names, count).sorted()
  List.filled_by(count, i => Pupil { given: given[i], family: family[i] })
}

pub fn siblings(edit rng: Rng) -> (Pupil, Pupil) {
  pupils = classmates(edit rng, 2).sorted_by(pupil => pupil.given[..])
  (pupils[0], Pupil { ..pupils[1], family: pupils[0].family })
}
