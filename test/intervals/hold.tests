// Steps a shedder through the intervals in which a hot group is held, tried again and forgotten.

import shedder { Cutoff, Rank }
import /test/helpers { at }
import ./scenes { Scene }

// The hot group is 0/0, and comes first in each list of arrivals.
const arrivals: List<(Rank, Size)> = [(at(0, 0), 1200), (at(1, 0), 800), (at(0, 2), 100)]

fn Scene.set_hot(edit self, hot: Size) { @arrivals[0] = (at(0, 0), hot) }

fn Scene.surge(edit self, started: Size = 1000) -> Rank { @interval(started, 200ms) }

fn Scene.quiet(edit self, started: Size = 900) -> Rank { @interval(started, 0s) }

// A quiet interval with another number of arrivals at 0/0.
fn Scene.quiet_with(edit self, hot: Size) -> Rank {
  (_, usual) = @arrivals[0]
  @set_hot(hot)
  lowest = @quiet()
  @set_hot(usual)
  lowest
}

fn Scene.opening(edit self) {
  expect [@surge(), @quiet(), @surge()] == [at(0, 1), at(0, 0), at(0, 1)]
}

// Runs quiet intervals until everyone is in, and counts those that kept out just 0/0.
fn Scene.sit_out_hold(edit self, started: Size = 900) -> Int {
  var intervals = 0
  while @quiet(started) == at(0, 1) {
    intervals += 1
    expect intervals <= 1000
  }

  expect @gate.cutoff() == Cutoff.open()
  intervals
}

test "a group that floods again as soon as it's let back in is held for 8 calm intervals" {
  var scene = Scene { arrivals, callers_refuse_early: each(false, true) }
  scene.opening()
  expect scene.sit_out_hold() == 8
}

test "each hold of the same group is twice as long as its last, up to 128" {
  var scene = Scene { arrivals, callers_refuse_early: each(false, true) }
  scene.opening()
  expect scene.sit_out_hold() == 8
  for length in [16, 32, 64, 128, 128] {
    expect scene.surge() == at(0, 1)
    expect scene.sit_out_hold() == length
  }
}

// The room is 50, which is half of the unused capacity.
test "a hold ends early once its group fits the room, but the group is remembered" {
  var scene = Scene { arrivals }
  scene.opening()
  expect scene.quiet_with(each(0, 51)) == at(0, 1)
  expect scene.quiet_with(each(1, 50)) == at(0, 0)
  expect scene.surge() == at(0, 1)
  expect scene.sit_out_hold() == 16
}

test "a hold that ended early stays ended, though the cutoff hadn't come down to its group" {
  var scene = Scene { arrivals }
  scene.opening()
  expect scene.interval(1000, 320ms) == at(0, 3)
  expect scene.quiet_with(1) == at(0, 2)
  expect scene.quiet() == at(0, 1)
  expect scene.quiet() == at(0, 0)
}

test "only a calm interval ends a hold early" {
  var scene = Scene { arrivals }
  scene.opening()
  scene.set_hot(1)
  expect scene.interval(each(0, 1000), 21ms) == at(0, 1)
  scene.set_hot(1200)
  expect scene.sit_out_hold() == 8
}

test "a group is forgotten once a calm interval has admitted it" {
  var scene = Scene { arrivals }
  scene.opening()
  expect scene.sit_out_hold() == 8
  expect scene.quiet_with(0) == at(0, 0)
  scene.opening()
  expect scene.sit_out_hold() == 8
}

test "stalled and overloaded intervals neither count toward a hold nor end it" {
  var scene = Scene { arrivals }
  scene.opening()
  expect scene.interval(0, 0s) == at(0, 1)
  expect scene.interval(1000, 320ms) == at(0, 3)
  expect scene.interval(800, 0s) == at(0, 2)
  expect scene.sit_out_hold() == 7
}

test "only a group that sent over a quarter of what was admitted is held" {
  (hot, length) = each((300, 0), (301, 8))
  highest = each(at(1, 0), Rank.exempt)
  var scene = Scene { arrivals: [(at(0, 0), hot), (highest, 800), (at(0, 2), 100)] }
  scene.opening()
  expect scene.sit_out_hold() == length
}

test "only a group that sent at least 50 requests is held" {
  (hot, length) = each((49, 0), (50, 8))
  var scene = Scene { arrivals: [(at(0, 0), hot), (at(1, 0), 60)] }
  expect [scene.surge(70), scene.quiet(60), scene.surge(70)] == [at(0, 1), at(0, 0), at(0, 1)]
  expect scene.sit_out_hold(started: 60) == length
}

test "a group is still held if a stall, or an overload that spares it, comes first" {
  var scene = Scene { arrivals }
  expect [scene.surge(), scene.quiet()] == [at(0, 1), at(0, 0)]
  expect scene.interval(each(0, 2400), 200ms) == at(0, 0)
  expect scene.surge() == at(0, 1)
  expect scene.sit_out_hold() == 8
}

test "the highest of several hot groups is held, and keeps out those below it" {
  var scene = Scene { arrivals, callers_refuse_early: true }
  scene.set_hot(700)
  scene.arrivals.push((at(0, 1), 700))

  // The second quiet interval has a stride of two, and so lets in both groups.
  expect scene.interval(500, 200ms) == at(0, 2)
  expect scene.interval(850, 21ms) == at(0, 3)
  expect [scene.quiet(), scene.quiet(), scene.surge()] == [at(0, 2), at(0, 0), at(0, 2)]
  for _ in 0..8 { expect scene.quiet() == at(0, 2) }
  expect scene.quiet() == at(0, 0)
}

test "a new hold replaces the old one, and starts at 8" {
  var scene = Scene { arrivals }
  scene.opening()
  expect scene.sit_out_hold() == 8
  expect scene.surge() == at(0, 1)

  // With 16 intervals to go for 0/0, group 0/1 floods twice.
  scene.arrivals.push((at(0, 1), 1200))
  expect [scene.surge(), scene.quiet(), scene.surge()] == [at(0, 2), at(0, 1), at(0, 2)]
  for _ in 0..8 { expect scene.quiet() == at(0, 2) }
  expect scene.quiet() == at(0, 1)
  _ = scene.arrivals.pop()
  expect scene.sit_out_hold() == 0
}
