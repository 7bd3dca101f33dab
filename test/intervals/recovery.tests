// Times the recovery from an overload that shed every ordinary request.

import shedder { Cutoff, Importance, Rank, Settings, Shedder }

// Spreads the importances over their whole range, which leaves gaps unless there are 256.
fn importances(count: Size) -> List<Importance> {
  List.filled_by(count, n => u8(255 - n * (256 / count)))
}

// Every request that's admitted starts at once.
fn run_calm_interval(edit gate: Shedder, ranks: [Rank]) {
  for rank in ranks {
    if gate.admit(rank) { gate.report_delay(0s) }
  }

  _ = gate.end_interval()
}

// Each importance sent one request from its top group, and `rush` more that were spread evenly.
fn after_total_overload(importances: [Importance], capacity: Size, rush: Size = 0) -> Shedder {
  var gate = Shedder.new(Settings { max_shed_percent: 100 })
  for importance in importances {
    _ = gate.admit(:ordinary(importance, 255))
    for n in 0..rush { _ = gate.admit(:ordinary(importance, u8(n % 256))) }
  }

  for _ in 0..capacity {
    _ = gate.admit(:exempt)
    gate.report_delay(1s)
  }

  _ = gate.end_interval()
  expect gate.cutoff() == Cutoff.at(:exempt)
  gate
}

fn intervals_to_recover(take gate: Shedder, arrivals: fn(Cutoff) -> List<Rank>) -> Int {
  var intervals = 0
  while gate.cutoff() != Cutoff.open() {
    ranks = arrivals(gate.cutoff())
    run_calm_interval(edit gate, ranks)
    intervals += 1
    expect intervals <= 1000
  }

  intervals
}

// The exempt requests use all of the capacity, so the stride never doubles. They leave room for the
// one request that each importance sent.
test "a busy service whose callers refuse early takes just as long as the proved bound" {
  (count, bound) = each((1, 23), (8, 64), (128, 256), (256, 384))
  gate = after_total_overload(importances(count), capacity: 20)
  expect intervals_to_recover(gate, _ => List.filled(20, Rank.exempt)) == bound
}

test "with no room for what an importance sent before, it starts back with one group" {
  (count, expected) = each((1, 23), (8, 66), (256, 421))
  gate = after_total_overload(importances(count), capacity: 1)
  expect intervals_to_recover(gate, _ => [:exempt]) == expected
}

// The first nine intervals open 1 + 2 + 4 + … + 256 groups, and each later one opens 256.
test "an idle service wins back an importance in each interval, once its stride has grown" {
  count = each(1, 3, 16, 256)
  gate = after_total_overload(importances(count), capacity: 1000)
  expect intervals_to_recover(gate, _ => []) == 8 + count
}

// One request from the group of the top importance that's next in line.
fn crowd_next_group(cutoff: Cutoff) -> List<Rank> {
  crowd = List.filled_by(256, group => Rank.ordinary(255, u8(group)))
  [crowd.last_where(rank => not cutoff.admits(rank)) else panic("the cutoff is open")]
}

test "traffic that keeps crowding the next group in line can hold it to a group an interval" {
  gate = after_total_overload([255], capacity: 1)
  expect intervals_to_recover(gate, crowd_next_group) == 256
}

test "the longest hold on the top group adds 128 intervals to that" {
  var gate = after_total_overload([255], capacity: 1)
  for _ in 0..6 {
    while gate.cutoff() == Cutoff.at(:exempt) { run_calm_interval(edit gate, []) }
    for _ in 0..1000 { _ = gate.admit(:ordinary(255, 255)) }
    gate.report_delay(1s)
    _ = gate.end_interval()
  }

  expect intervals_to_recover(gate, crowd_next_group) == 256 + 128
}

// Only the latest overload's capacity is known. If that was tiny, the room grows 5% at a time.
test "steady traffic gets back in, though its refused requests keep arriving" {
  (count, capacity, expected) = each(
    (1, 1000, 9),
    (3, 1000, 11),
    (16, 1000, 24),
    (256, 1000, 264),
    (1, 1, 84),
    (3, 1, 106),
    (16, 1, 107),
    (256, 1, 291),
  )

  used = importances(count)
  ranks = List.filled_by(700, n => Rank.ordinary(used[n % count], u8(n * 37 % 256)))
  expect intervals_to_recover(after_total_overload(used, capacity), _ => ranks) == expected
}

test "a rush that's over costs each importance at most the nine intervals of doubling" {
  (count, rush, expected) = each((1, 50_000, 9), (3, 1700, 13), (3, 50_000, 23), (16, 5000, 63))
  used = importances(count)
  ranks = List.filled_by(700, n => Rank.ordinary(used[n % count], u8(n * 37 % 256)))
  gate = after_total_overload(used, capacity: 1000, rush)
  intervals = intervals_to_recover(gate, cutoff => ranks.filter(rank => cutoff.admits(rank)))
  expect intervals <= 9 * count
  expect intervals == expected
}

// Each interval has room for half of the capacity, and expects what the groups sent in the rush.
test "an importance that has gone silent comes back only as fast as its rush would fit" {
  (rush, expected) = each((1700, 9), (5000, 14), (50_000, 129))
  gate = after_total_overload([255], capacity: 1000, rush)
  expect intervals_to_recover(gate, _ => []) == expected
}
