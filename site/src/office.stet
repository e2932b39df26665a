// The course, as it's saved in the browser. Other files change it only through these functions.
import storage
import ./course { Course }
import ./mistakes { Mistake }
import ./pen { Stroke }
import ./round { Spot }
import ./school { School, larkfield }

// Everyone starts with the same register, which was picked for its good mix of cases.
const first_seed = 5

live saved = storage.slot("course", Course(larkfield(), first_seed))

pub live progress = @saved.value
pub live rules = @saved.value.round.school

// Returns where the cursor goes next.
pub fn write(spot: Spot, stroke: Stroke) -> Spot {
  @saved.change(it => pen.write(edit it, spot, stroke))
}

pub fn take_hint(spot: Spot) { @saved.change(it => it.take_hint(spot)) }

pub fn hand_in() { @saved.change(it => it.hand_in()) }

pub fn deal_next() {
  seed = fresh_seed()
  @saved.change(it => it.deal_next(seed))
}

pub fn practice(mistake: Mistake) {
  seed = fresh_seed()
  @saved.change(it => it.practice(mistake, seed))
}

pub fn change_school(school: School) {
  seed = fresh_seed()
  @saved.change(it => it.change_school(school, seed))
}

pub fn start_over() { @saved.set(Course(@rules, fresh_seed())) }

fn fresh_seed() -> Int { Random.below(1_000_000_000) }
