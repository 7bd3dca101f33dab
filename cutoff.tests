test "importance counts first, and then the group" {
  cutoff = Cutoff.at(:ordinary(2, 100))
  expect cutoff.admits(:ordinary(2, 100)) and cutoff.admits(:ordinary(3, 0))
  expect not cutoff.admits(:ordinary(2, 99)) and not cutoff.admits(:ordinary(1, 255))
  expect cutoff.lowest_admitted() == :ordinary(2, 100)
}

test "the open cutoff admits the lowest rank" { expect Cutoff.open().admits(:ordinary(0, 0)) }

test "the strictest cutoff admits only exempt requests" {
  cutoff = Cutoff.at(:exempt)
  expect cutoff.admits(:exempt) and not cutoff.admits(:ordinary(255, 255))
}

test "a cutoff is sent as the lowest rank that it admits" (lowest: Rank) {
  expect "{Cutoff.at(lowest)}" == "{lowest}"
  expect Cutoff.read("{lowest}") == Cutoff.at(lowest)
}

expect Cutoff.read("256/1") is none

test "two cutoffs combine in either order" {
  low = Cutoff.at(:ordinary(1, 200))
  high = Cutoff.at(:ordinary(2, 3))
  expect low.stricter(high) == high and high.stricter(low) == high
  expect low.looser(high) == low and high.looser(low) == low
}
