// Steps a shedder through intervals in which only the drops show that anything is wrong.

import shedder { Delay, Rank, Settings, Shedder }
import /test/helpers { at }
import ./scenes { Scene }

const arrivals: List<(Rank, Size)> = List.filled_by(20, group => (at(0, u8(group)), 100))

fn Scene.spill(edit self, delay: Delay = 5ms) -> Rank { @interval(1000, delay, dropped: 1000) }

fn after_two_spills() -> Scene {
  var scene = Scene { arrivals }
  expect [scene.spill(), scene.spill()] == [at(0, 0), at(0, 10)]
  scene
}

test "after two spills, drops within the tolerance loosen, and one more tightens" {
  var scene = after_two_spills()
  (started, dropped, group) = each((980, 20, 9), (979, 21, 11))
  expect scene.interval(started, 5ms, dropped) == at(0, u8(group))
}

test "drops keep an otherwise silent interval from loosening" {
  var scene = after_two_spills()
  scene.arrivals = []
  expect scene.interval(started: 0, dropped: 5) == at(0, 10)
}

test "spills that alternate with calm intervals shed nobody" {
  var scene = Scene { arrivals }
  for _ in 0..5 {
    expect scene.spill() == at(0, 0)
    expect scene.interval(started: 2000, dropped: 0) == at(0, 0)
  }
}

test "a stall between two spills doesn't part them" {
  var scene = Scene { arrivals }
  _ = scene.spill()
  _ = scene.interval(started: 0, dropped: 0)
  expect scene.spill() == at(0, 10)
}

test "a stall with no drops doesn't count as a first spill" {
  var scene = Scene { arrivals }
  _ = scene.interval(started: 0, dropped: 0)
  expect scene.spill() == at(0, 0)
}

test "drops shed nobody until something starts" {
  var scene = Scene { arrivals }
  for _ in 0..3 { expect scene.interval(started: 0, dropped: 2000) == at(0, 0) }
  expect scene.spill() == at(0, 10)
}

test "drops of exactly the tolerance are tolerated" {
  (tolerance_percent, group) = each((50, 0), (49, 10))
  var scene = Scene { arrivals, gate: Shedder.new(Settings { tolerance_percent }) }
  _ = scene.spill()
  expect scene.spill() == at(0, u8(group))
}

test "a first spill is an overload if its delay is above the target" {
  var scene = Scene { arrivals }
  expect scene.spill(delay: 21ms) == at(0, 10)
}

test "a first spill is an overload if it follows one" {
  var scene = Scene { arrivals }
  expect scene.interval(started: 1800, delay: 21ms) == at(0, 2)
  expect scene.spill() == at(0, 10)
}

test "a group that spills the queue as soon as it's let back in is held" {
  var scene = Scene { arrivals: [(at(1, 0), 800), (at(0, 2), 100), (at(0, 0), 1200)] }
  spill = (1000, 1100)
  quiet = (900, 0)
  steps = [(spill, 0), (spill, 1), (quiet, 0), (spill, 0), (spill, 1)]
    + List.filled(8, (quiet, 1))
    + [(quiet, 0)]
  for ((started, dropped), group) in steps {
    expect scene.interval(started, 0s, dropped) == at(0, u8(group))
  }
}
