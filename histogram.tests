fn histogram_of(ranks: [Rank]) -> Histogram {
  var histogram = Histogram.new()
  for rank in ranks { histogram.record(rank) }
  histogram
}

fn cutoff_at(importance: u8, group: u8) -> Cutoff { Cutoff.at(:ordinary(importance, group)) }

test "tightening stops as soon as enough is shed" {
  histogram = histogram_of([:ordinary(5, 0), :ordinary(0, 9), :ordinary(0, 9), :ordinary(0, 3)])
  expect histogram.tighten(Cutoff.open(), 0) == Cutoff.open()
  expect histogram.tighten(Cutoff.open(), 1) == cutoff_at(0, 4)
  expect histogram.tighten(Cutoff.open(), each(2, 3)) == cutoff_at(0, 10)
  expect histogram.tighten(Cutoff.open(), 4) == cutoff_at(5, 1)
}

test "what was already refused doesn't count as newly shed" {
  histogram = histogram_of([:ordinary(0, 3), :ordinary(0, 9)])
  expect histogram.tighten(cutoff_at(0, 4), 1) == cutoff_at(0, 10)
  expect histogram.tighten(cutoff_at(7, 0), 1) == cutoff_at(7, 0)
}

test "exempt arrivals are counted, but can't be shed" {
  histogram = histogram_of([:exempt, :exempt, :ordinary(1, 1)])
  expect histogram.total == 3
  expect histogram.tighten(Cutoff.open(), 3) == cutoff_at(1, 2)
}

test "the highest ordinary rank can be shed" {
  expect histogram_of([:ordinary(255, 255)]).tighten(Cutoff.open(), 1) == Cutoff.at(:exempt)
}

test "a new interval starts with no arrivals" {
  var histogram = histogram_of([:ordinary(1, 1), :exempt])
  histogram.roll_over(Cutoff.open())
  expect histogram.total == 0 and histogram.refused_by(Cutoff.at(:exempt)) == 0
}

test "loosening lets in only as many as there's room for" {
  histogram = histogram_of([:ordinary(0, 9), :ordinary(0, 7), :ordinary(0, 5), :ordinary(0, 5)])
  expect histogram.loosen(cutoff_at(0, 10), room: 1, stride: 256) == cutoff_at(0, 8)
  expect histogram.loosen(cutoff_at(0, 10), room: each(2, 3), stride: 256) == cutoff_at(0, 6)
  expect histogram.loosen(cutoff_at(0, 10), room: 4, stride: 256) == Cutoff.open()
}

test "a group that's larger than the room still gets back in, by itself" {
  histogram = histogram_of([:ordinary(0, 9), :ordinary(0, 9)])
  expect histogram.loosen(cutoff_at(0, 10), room: 0, stride: 256) == cutoff_at(0, 9)
}

test "loosening stops at its floor, even if that lets nobody in" {
  histogram = histogram_of([:ordinary(0, 9)])
  floor = cutoff_at(0, each(4, 10))
  expect histogram.loosen(cutoff_at(0, 10), room: 1000, stride: 256, floor: floor) == floor
}

test "groups that look empty are opened a stride at a time" {
  histogram = histogram_of([:ordinary(0, 200)])
  expect histogram.loosen(cutoff_at(0, 100), room: 1000, stride: 3) == cutoff_at(0, 97)
}

test "loosening skips unused importances, but not one that has only gone quiet" {
  var histogram = histogram_of([:ordinary(10, 0)])
  histogram.roll_over(Cutoff.open())
  histogram.record(:ordinary(200, 50))
  expect histogram.loosen(cutoff_at(200, 1), room: 1000, stride: 3) == cutoff_at(10, 254)
  expect histogram.loosen(cutoff_at(10, 1), room: 0, stride: 1) == Cutoff.open()
}

// Five requests came from each group of importance 0, and now callers refuse them early.
fn histogram_after_rush() -> Histogram {
  var histogram = histogram_of(List.filled_by(5 * 256, n => Rank.ordinary(0, u8(n % 256))))
  histogram.roll_over(Cutoff.open())
  histogram.record(:ordinary(1, 100))
  histogram.roll_over(cutoff_at(1, 0))
  histogram
}

test "the groups of a lower importance are taken to be as large as when they were last in" {
  histogram = histogram_after_rush()
  expect histogram.loosen(cutoff_at(1, 10), room: 50, stride: 256) == cutoff_at(0, 246)
  expect histogram.loosen(cutoff_at(1, 10), room: 4, stride: 256) == cutoff_at(1, 0)
}

test "however large they were, an importance that has shrunk can double the groups that it has in" {
  var histogram = histogram_after_rush()
  expect histogram.loosen(cutoff_at(1, 0), room: 0, stride: 256) == cutoff_at(0, 255)
  histogram.record(:ordinary(0, each(0, 250)))
  expect histogram.loosen(cutoff_at(0, 246), room: 0, stride: 256) == cutoff_at(0, 235)
  expect histogram.loosen(cutoff_at(0, 246), room: 10, stride: 256) == cutoff_at(0, 233)
}

test "an importance that's silent isn't taken to have shrunk" {
  histogram = histogram_after_rush()
  expect histogram.loosen(cutoff_at(0, 246), room: 0, stride: 256) == cutoff_at(0, 245)
  expect histogram.loosen(cutoff_at(0, 246), room: 20, stride: 256) == cutoff_at(0, 242)
}

test "the nearest groups are taken to be no larger than those that are in, nor than they were" {
  (sent, lowest) = each((20, 236), (29, 236), (40, 241), (50, 242), (900, 242))
  var histogram = histogram_after_rush()
  for _ in 0..sent { histogram.record(:ordinary(0, 250)) }
  expect histogram.loosen(cutoff_at(0, 246), room: 20, stride: 256) == cutoff_at(0, u8(lowest))
}

test "a group's size is replaced once it's admitted again, even if it sends nothing" {
  var histogram = histogram_after_rush()
  histogram.roll_over(cutoff_at(0, 100))
  expect histogram.loosen(cutoff_at(1, 0), room: 0, stride: 256) == cutoff_at(0, 100)
}
