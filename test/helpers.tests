// Makes and draws the values that tests in several files need.

import random
import shedder { Group, Importance, Rank }

pub fn at(importance: Importance, group: Group) -> Rank { :ordinary(importance, group) }

// Each group is as likely as any other.
pub fn draw_rank(edit rng: random.Rng, importance: Importance) -> Rank {
  at(importance, u8(rng.below(256)))
}

pub fn pick<T: Copy>(edit rng: random.Rng, choices: [T]) -> T { choices[rng.below(choices.size)] }

pub fn percent(part: Int, whole: Int) -> F64 { F64(100 * part) / F64(whole) }
