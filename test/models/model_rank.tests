// The models' own form of a rank, so that they don't rely on how the package orders ranks.

import shedder { Rank }

// A rank as (importance, group), which tuples put in the right order.
pub type Place = (Int, Int)

pub const exempt: Place = (256, 0)

pub fn rank_of(place: Place) -> Rank {
  if place == exempt { :exempt } else { :ordinary(u8(place.0), u8(place.1)) }
}
