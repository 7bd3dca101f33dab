// Overflows a short queue, to see that it tells bursts that it has time for from an overload.

import random
import shedder { Rank, Shedder }
import /test/helpers { draw_rank }
import ./crowds { Simulation }
import ./queues { OwnQueue, PackageQueue }
import ./services { Callers, Service, capacity, tick, ticks_per_second }

// An interval ends each second.
data Plan {
  limit: Int,

  // Each burst is from one drawn group.
  burst: Size = 0,
  ticks_per_burst: Int = 10,

  // The requests in each tick from groups that are drawn one by one, and more for the first 10s.
  steady: Size = 0,
  rush: Size = 0,

  // Whether the workers look at the queue's size first, and so never take from an empty one.
  checks_size: Bool = false,
}

data Counts { arrived: Int = 0, admitted: Int = 0, started: Int = 0, dropped: Int = 0 }

fn Plan.draw_requests(self, edit rng: random.Rng, elapsed: Duration) -> List<Rank> {
  var ranks = List<Rank>()
  if elapsed.ms() % (tick * @ticks_per_burst).ms() == 0 {
    ranks.grow_by(@burst, draw_rank(edit rng, 0))
  }

  for _ in 0..@steady + if elapsed < 10s { @rush } else { 0 } { ranks.push(draw_rank(edit rng, 0)) }
  ranks
}

// Runs for `seconds` to settle, and then counts for as many again.
fn Plan.measure(self, seconds: Int, seed: u64 = 1) -> Counts {
  var service = Service { queue: PackageQueue(@limit), checks_size: @checks_size }
  var rng = random.new(seed), counts = Counts {}
  for second in 0..2 * seconds {
    traffic = service.run_interval(ticks_per_second, elapsed => @draw_requests(edit rng, elapsed))
    if second >= seconds {
      counts.arrived += traffic.arrived
      counts.admitted += traffic.admitted
      counts.started += traffic.started
      counts.dropped += traffic.dropped
    }
  }

  counts
}

test "bursts that are a little larger than the queue lose only what doesn't fit" {
  plan = Plan { limit: 25, burst: 30, rush: each(0, 20), checks_size: each(false, true) }
  counts = plan.measure(seconds: 300)
  expect counts.started * 6 == counts.arrived * 5
}

test "bursts that just fit the queue lose nothing" {
  counts = Plan { limit: 30, burst: 30 }.measure(seconds: 300)
  expect counts.started == counts.arrived
}

test "a short queue still sheds a real overload, and stays busy" {
  counts = Plan { limit: 15, steady: 20 }.measure(seconds: 60, seed: each(1, 2, 3))
  expect counts.started * 100 >= 60 * 1000 * 90
  expect counts.dropped * 100 <= counts.admitted * 5
}

// The workers clear what's left of each burst in under a third of the time until the next.
test "however much of each burst is dropped, a queue that's mostly idle refuses nobody" (
  seed: u64,
) {
  var rng = random.new(seed)
  limit = rng.between(3, 60)
  steady = rng.below(4)
  plan = Plan {
    limit,
    burst: rng.between(1, 3 * limit),
    ticks_per_burst: rng.between(3 * max(limit.ceil_div(10 - steady), 2), 50),
    steady,
    rush: if rng.chance(0.5) { 20 } else { 0 },
    checks_size: rng.chance(0.5),
  }

  counts = plan.measure(seconds: 100, seed)
  expect counts.admitted == counts.arrived
}

// With a limit of 10, the workers empty the queue at each tick, and yet are never free.
test "any queue that keeps its workers busy sheds a real overload" (seed: u64) {
  var rng = random.new(seed)
  plan = Plan {
    limit: if rng.chance(0.3) { 10 } else { rng.between(11, 200) },
    steady: rng.between(15, 40),
    checks_size: rng.chance(0.5),
  }

  counts = plan.measure(seconds: 30, seed)
  expect counts.admitted * 100 <= 30 * 1000 * 110
  expect counts.started * 100 >= 30 * 1000 * 65
}

// RULES.md gives these as the limits of the rule.
test "bursts that leave too little time to spare are shed until they leave enough" {
  counts = Plan { limit: 25, burst: 30, ticks_per_burst: 4 }.measure(seconds: 300)
  expect 100 * counts.admitted / counts.arrived == 70
}

test "a plain shedder takes such bursts for an overload, unless its queue holds them" {
  (limit, low, high) = each((25, 5, 10), (30, 100, 100))
  var gate = Shedder.new(), rng = random.new(1), started = 0
  for second in 0..600 {
    for _ in 0..10 {
      rank = draw_rank(edit rng, 0)
      for place in 0..30 {
        if not gate.admit(rank) { continue }
        if place < limit { gate.report_delay(tick * (place / 10)) } else { gate.report_drop() }
      }
    }

    traffic = gate.end_interval()
    if second >= 300 { started += traffic.started }
  }

  expect low <= 100 * started / (300 * 300) <= high
}

// The short queue drops half of the requests, whatever their rank, but no wait reaches the target.
test "if drops aren't reported, a queue shows an overload only if it holds the target delay" {
  (limit, is_noticed) = each((20, false), (100, true))
  var sim = Simulation { service: Service { queue: OwnQueue { limit } } }
  last = sim.run(30, rate: 2000)[29]
  expect (last.admitted < last.arrived) == is_noticed
  expect (last.admitted < capacity * 11 / 10) == is_noticed
}

test "with a queue of 15 at twice the capacity, few are dropped and none that are important" {
  callers = each(Callers.send_everything, Callers.know_the_cutoff)
  service = Service { queue: PackageQueue(limit: 15), callers }
  var sim = Simulation { service, rng: random.new(each(1, 2, 3)) }
  _ = sim.run(60, rate: 2000)
  sim.service.start_measuring()
  settled = sim.run(60, rate: 2000)
  admitted = settled.sum(traffic => traffic.admitted)
  dropped = settled.sum(traffic => traffic.dropped)
  started = settled.sum(traffic => traffic.started)
  expect sim.service.turned_away[200] == 0  // That's the importance of the important ones.
  expect dropped * 100 <= admitted * 5
  expect started >= 60 * capacity * 85 / 100
}

// RULES.md gives these figures.
test "a very short queue leaves the service partly idle" {
  (limit, expected_percent) = each((5, 50), (10, 86), (15, 92), (100, 98))
  callers = each(Callers.send_everything, Callers.know_the_cutoff)
  var sim = Simulation { service: Service { queue: PackageQueue(limit), callers } }
  _ = sim.run(60, rate: 2000)
  busy_percent = 100 * sim.run(60, rate: 2000).sum(traffic => traffic.started) / (60 * capacity)
  expect busy_percent == expected_percent
}

test "a pause sheds nobody unless it spans two intervals, with no time to spare in either" {
  (rate, start, does_shed) =
    each((700, 2.2s, false), (700, 2.85s, false), (900, 2.2s, false), (900, 2.85s, true))

  service = Service { queue: PackageQueue(limit: 15), pause: (start, start + 300ms) }
  var sim = Simulation { service }
  intervals = sim.run(8, rate)
  expect intervals.sum(traffic => traffic.dropped) > 150
  expect intervals.any(traffic => traffic.admitted < traffic.arrived) == does_shed
}
