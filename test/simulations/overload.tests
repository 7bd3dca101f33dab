// Overloads a plain shedder whose queue has no limit, to see where the cutoff settles.

import random
import shedder { Cutoff }
import ./crowds { Crowd, Runaway, Simulation, rank_at }
import ./queues { OwnQueue }
import ./services { Callers, Service, capacity }

fn unlimited(
  refuses_early: Bool,
  take crowd: Crowd = :even,
  take rng: random.Rng = random.new(1),
) -> Simulation<OwnQueue> {
  callers: Callers = if refuses_early { :know_the_cutoff } else { :send_everything }
  Simulation { service: Service { queue: OwnQueue {}, callers }, crowd, rng }
}

test "a service with room to spare refuses nobody" {
  var sim = unlimited(refuses_early: false)
  expect sim.run(30, rate: 900).all(traffic => traffic.admitted == traffic.arrived)
}

test "under lasting overload, the queue stays short and the service stays busy" {
  var sim = unlimited(refuses_early: each(false, true), rng: random.new(each(1, 2, 3)))
  rate = each(1200, 2000, 3000, 5000)
  _ = sim.run(45, rate)
  sim.service.start_measuring()
  settled = sim.run(30, rate)
  expect sim.service.longest_wait < 250ms
  expect settled.all(traffic => traffic.delay is some(delay) and delay < 250ms)
  expect settled.sum(traffic => traffic.started) >= 30 * capacity * 95 / 100
}

test "a sudden overload builds a backlog before the cutoff catches up" {
  var sim = unlimited(refuses_early: each(false, true))
  (rate, low, high) = each((2000, 900ms, 1.1s), (5000, 5s, 6s))
  _ = sim.run(15, rate)
  expect low <= sim.service.longest_wait <= high
}

test "a quiet importance above a busy one doesn't keep the cutoff from settling" {
  var sim = unlimited(refuses_early: each(false, true), crowd: :mix([80.0, 1.0, 20.0]))
  _ = sim.run(45, rate: 3000)
  sim.service.start_measuring()
  var started = 0
  for _ in 0..30 {
    expect sim.cutoff().admits(:ordinary(1, 0))
    started += sim.run(1, rate: 3000)[0].started
  }

  expect sim.service.longest_wait < 250ms
  expect started >= 30 * capacity * 95 / 100
}

// Draws a few importances that together take 50 to 80% of the capacity, above one that takes the
// total to between 2 and 6 times it. Their sizes differ by up to a thousandfold.
fn draw_rates(edit rng: random.Rng) -> List<F64> {
  weights = List.filled_by(rng.between(1, 4), _ => 1000.0.pow(rng.float()))
  fitting = F64(rng.between(500, 800))
  [F64(rng.between(2000, 6000)) - fitting] + weights.map(weight => fitting * weight / weights.sum())
}

test "under any steady mix, the cutoff settles below the importances that fit" (seed: u64) {
  var rng = random.new(seed)
  rates = draw_rates(edit rng)
  rate = rates.sum().to_int() else panic("the rates are finite")
  var sim = unlimited(refuses_early: rng.chance(0.75), crowd: :mix(rates), rng: rng)
  _ = sim.run(75, rate)
  sim.service.start_measuring()
  for _ in 0..25 {
    expect sim.cutoff().admits(:ordinary(1, 0))
    _ = sim.run(1, rate)
  }

  expect sim.service.longest_wait < 500ms
}

// This is the price of a hold. A cutoff can't keep out one group alone, so the 200 below it wait
// too. With early refusal they look empty, and so most of them join each of its trials.
test "a hot group that ranks high is seldom tried, and leaves the service mostly idle" {
  (refuses_early, longest_wait) = each((false, 500ms), (true, 1.1s))
  var sim = unlimited(refuses_early, crowd: :hot_group)
  _ = sim.run(300, rate: 2000)
  sim.service.start_measuring()
  var started = 0, hot_turns = 0
  for _ in 0..600 {
    expect sim.cutoff().admits(:ordinary(10, 201))
    hot_turns += Int(sim.cutoff().admits(:ordinary(10, 200)))
    started += sim.run(1, rate: 2000)[0].started
  }

  expect hot_turns == 4
  expect 100 * started / (600 * capacity) == 18
  expect sim.service.longest_wait < longest_wait
}

// 700 requests a second are important and 200 aren't, and the hot group sends another 1,200.
test "a hot group at the lowest rank seldom gets important users refused" {
  var sim = unlimited(refuses_early: each(false, true), crowd: :hot_lowest_group)
  _ = sim.run(300, rate: 2100)
  var started = 0, intervals_refusing = 0
  for _ in 0..600 {
    intervals_refusing += Int(not sim.cutoff().admits(:ordinary(200, 0)))
    started += sim.run(1, rate: 2100)[0].started
  }

  expect intervals_refusing <= 600 * 15 / 100
  expect started >= 600 * capacity * 80 / 100

  // RULES.md gives these figures.
  expect 6 <= 100 * intervals_refusing / 600 <= 7
  expect 87 <= 100 * started / (600 * capacity) <= 88
}

// Those above the group fit the service, and the group alone is more than it can take.
test "wherever a runaway group ranks, those above it are seldom refused" (seed: u64) {
  var rng = random.new(seed)
  runaway = Runaway {
    group: rng.below(256),
    rate: rng.between(1100, 5000),
    above: rng.between(300, 900),
    below: if rng.chance(0.3) { 0 } else { rng.below(1500) },
  }

  var sim = unlimited(refuses_early: rng.chance(0.5), crowd: :runaway(runaway), rng: rng)
  _ = sim.run(200, runaway.total_rate())
  next_above = rank_at(runaway.position() + 1)
  var intervals_refusing = 0
  for _ in 0..200 {
    intervals_refusing += Int(not sim.cutoff().admits(next_above))
    _ = sim.run(1, runaway.total_rate())
  }

  expect intervals_refusing <= 200 / 5
}

test "under lasting overload, nearly every user gets the same answer throughout" {
  var sim = unlimited(refuses_early: each(false, true), rng: random.new(each(1, 2, 3)))
  _ = sim.run(30, rate: 2000)
  var strictest = sim.cutoff(), loosest = strictest
  for _ in 0..60 {
    _ = sim.run(1, rate: 2000)
    strictest = strictest.stricter(sim.cutoff())
    loosest = loosest.looser(sim.cutoff())
  }

  ranks = List.filled_by(1000, n => sim.groups.rank(10, "user {n}", Moment.epoch()))
  expect ranks.count(rank => strictest.admits(rank) == loosest.admits(rank)) >= 850
  expect strictest.admits(:ordinary(200, 0))
}

test "everyone is back within a minute of the overload's end" {
  var sim = unlimited(refuses_early: each(false, true))
  _ = sim.run(30, rate: 5000)
  expect sim.cutoff() != Cutoff.open()
  _ = sim.run(60, rate: 700)
  expect sim.cutoff() == Cutoff.open()
}

test "capacity isn't left unused for long after a backlog drains" {
  var sim = unlimited(refuses_early: each(false, true))
  intervals = sim.run(45, rate: each(2000, 5000))
  expect intervals.count(traffic => traffic.started < capacity * 8 / 10) <= 7
}
