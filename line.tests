const start = MonotonicTime.distant_past()

// Each request is its index, and joins that many seconds after `start`.
fn line_of(ranks: [Rank]) -> Line<Int> {
  var line = Line<Int>.new()
  for request, rank in ranks {
    line.join(Waiting { request, rank, since: start + 1s * request })
  }

  line
}

const mixed: List<Rank> = [:exempt, :ordinary(0, 9), :ordinary(1, 0), :exempt, :ordinary(0, 9)]

test "the oldest leaves first, exempt or not" {
  var line = line_of(mixed)
  for request in 0..5 { expect line.pop_oldest()?.request == request }
  expect line.pop_oldest() is none
}

test "the lowest leaves first, and the newest among equals, but never an exempt one" {
  var line = line_of(mixed)
  for request in [4, 1, 2] { expect line.pop_lowest()?.request == request }
  expect line.pop_lowest() is none and line.size() == 2
}

test "the excess is chosen by rank and leaves newest first, but never an exempt one" {
  for (limit, expected) in [(5, ""), (4, "4"), (3, "4 1"), (2, "4 2 1"), (1, "4 2 1")] {
    var line = line_of(mixed)
    excess = line.pop_excess(limit)
    expect excess.map(waiting => "{waiting.request}").join(" ") == expected
    expect line.size() == 5 - excess.size and line.drop_order.size == 3 - excess.size
  }
}

test "a late request is found behind an exempt one, and one that's just in time stays" {
  var line = line_of(mixed)
  expect line.pop_late(1s, now: start + 3s)?.request == 1
  expect line.pop_late(1s, now: start + 3s) is none
}

test "a request leaves nothing behind, whichever way it goes" {
  var line = line_of(mixed)
  _ = line.pop_late(1s, now: start + 1h)
  _ = line.pop_lowest()
  for _ in 0..3 { _ = line.pop_oldest() }
  expect line.size() == 0 and line.drop_order.is_empty()
}
