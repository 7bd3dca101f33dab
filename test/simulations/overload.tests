// Runs the package in front of a simulated queue, to see that the cutoff settles where it should.

import random
import request_queue { RequestQueue }
import shedder { Cutoff, Groups, Rank, Shedder, Traffic }
import /test/helpers { draw_rank }

const tick = 10ms
const ticks_per_second = 100
const capacity = 1000  // Requests a second.

// Who sends the requests. A hot group stands for one user who sends most of them. A mix gives
// the weight of each importance from 0 up, which is spread evenly over its groups.
type Crowd = even | hot_group | hot_lowest_group | mix(List<F64>) | runaway(Runaway)

// One group at importance 1, and the requests a second from it and from those above and below it.
// The others are spread evenly, over the rest of that importance and the ones on either side.
type Runaway { group: Int, rate: Size, above: Size, below: Size }

fn Runaway.total_rate(self) -> Size { @below + @rate + @above }

fn Runaway.position(self) -> Int { 256 + @group }

fn rank_at(position: Int) -> Rank { :ordinary(u8(position / 256), u8(position % 256)) }

fn Runaway.draw_rank(self, edit rng: random.Rng) -> Rank {
  drawn = rng.below(@total_rate())
  if drawn < @below { return rank_at(rng.below(@position())) }
  if drawn < @below + @rate { return rank_at(@position()) }
  rank_at(rng.between(@position() + 1, 3 * 256 - 1))
}

type Service {
  // Whether callers know the cutoff, so that what's below it never arrives.
  callers_refuse_early: Bool,
  crowd: Crowd = :even,
  gate: Shedder = Shedder.new(),
  groups: Groups = Groups.new("secret"),
  queue: Deque<Moment> = Deque(),
  queue_limit: Size? = none,
  now: Moment = Moment.epoch(),
  rng: random.Rng = random.new(1),
  longest_wait: Duration = 0s,
}

fn Service.draw_rank(edit self) -> Rank {
  match @crowd {
    // A tenth of the requests are important.
    :even => {
      importance: u8 = if @rng.below(10) == 0 { 200 } else { 10 }
      @groups.rank(importance, "user {@rng.below(5000)}", @now)
    }
    :hot_group => if @rng.below(100) < 60 { :ordinary(10, 200) } else { draw_rank(edit @rng, 10) }
    :hot_lowest_group => match @rng.below(21) {
      0..=11 => :ordinary(10, 0)
      12 | 13 => draw_rank(edit @rng, 10)
      else => draw_rank(edit @rng, 200)
    }
    :mix(weights) => {
      importance = @rng.weighted(weights) else panic("a mix has some weight")
      draw_rank(edit @rng, u8(importance))
    }
    :runaway(runaway) => runaway.draw_rank(edit @rng)
  }
}

fn Service.receive_request(edit self) {
  rank = @draw_rank()
  if @callers_refuse_early and not @gate.cutoff().admits(rank) { return }
  is_full = @queue_limit is some(limit) and @queue.size >= limit
  if @gate.admit(rank) and not is_full { @queue.push_back(@now) }
}

// Requests arrive at an uneven pace around `rate`.
fn Service.draw_arrivals_in_tick(edit self, rate: Size) -> Int {
  rate / ticks_per_second + @rng.below(7) - 3
}

// Runs one interval a second.
fn Service.run(edit self, seconds: Size, rate: Size) -> List<Traffic> {
  var intervals = List<Traffic>()
  for _ in 0..seconds {
    for _ in 0..ticks_per_second {
      for _ in 0..@draw_arrivals_in_tick(rate) { @receive_request() }
      for _ in 0..capacity / ticks_per_second {
        queued_at = @queue.pop_front() else break
        @gate.report_delay(@now - queued_at)
        @longest_wait = max(@longest_wait, @now - queued_at)
      }

      @now += tick
    }

    intervals.push(@gate.end_interval())
  }

  intervals
}

test "a service with room to spare refuses nobody" {
  var service = Service { callers_refuse_early: false }
  expect service.run(30, rate: 900).all(traffic => traffic.admitted == traffic.arrived)
}

test "under lasting overload, the queue stays short and the service stays busy" {
  var service = Service { callers_refuse_early: each(false, true), rng: random.new(each(1, 2, 3)) }
  rate = each(1200, 2000, 3000, 5000)
  _ = service.run(45, rate)
  service.longest_wait = 0s
  settled = service.run(30, rate)
  expect service.longest_wait < 250ms
  expect settled.all(traffic => traffic.delay is some(delay) and delay < 250ms)
  expect settled.sum(traffic => traffic.started) >= 30 * capacity * 95 / 100
}

test "a sudden overload builds a backlog before the cutoff catches up" {
  var service = Service { callers_refuse_early: each(false, true) }
  (rate, low, high) = each((2000, 900ms, 1.1s), (5000, 5s, 6s))
  _ = service.run(15, rate)
  expect low <= service.longest_wait <= high
}

test "a quiet importance above a busy one doesn't keep the cutoff from settling" {
  var service = Service { callers_refuse_early: each(false, true), crowd: :mix([80.0, 1.0, 20.0]) }
  _ = service.run(45, rate: 3000)
  service.longest_wait = 0s
  var started = 0
  for _ in 0..30 {
    expect service.gate.cutoff().admits(:ordinary(1, 0))
    started += service.run(1, rate: 3000)[0].started
  }

  expect service.longest_wait < 250ms
  expect started >= 30 * capacity * 95 / 100
}

// Draws a few importances that together take 50 to 80% of the capacity, above one that takes the
// total to between 2 and 6 times it. Their sizes differ by up to a thousandfold.
fn draw_rates(edit rng: random.Rng) -> List<F64> {
  weights = List.filled_by(rng.between(1, 4), _ => 1000.0.pow(rng.float()))
  fitting = F64(rng.between(500, 800))
  [F64(rng.between(2000, 6000)) - fitting] + weights.map(weight => fitting * weight / weights.sum())
}

test "under any steady mix, the cutoff settles below the importances that fit" (seed: u64) {
  var rng = random.new(seed)
  rates = draw_rates(edit rng)
  rate = rates.sum().to_int() else panic("the rates are finite")
  var service = Service { callers_refuse_early: rng.chance(0.75), crowd: :mix(rates), rng }
  _ = service.run(75, rate)
  service.longest_wait = 0s
  for _ in 0..25 {
    expect service.gate.cutoff().admits(:ordinary(1, 0))
    _ = service.run(1, rate)
  }

  expect service.longest_wait < 500ms
}

// This is the price of a hold. A cutoff can't keep out one group alone, so the 200 below it wait
// too. With early refusal they look empty, and so most of them join each of its trials.
test "a hot group that ranks high is seldom tried, and leaves the service mostly idle" {
  (callers_refuse_early, longest_wait) = each((false, 500ms), (true, 1.1s))
  var service = Service { callers_refuse_early, crowd: :hot_group }
  _ = service.run(300, rate: 2000)
  service.longest_wait = 0s
  var started = 0, hot_turns = 0
  for _ in 0..600 {
    expect service.gate.cutoff().admits(:ordinary(10, 201))
    hot_turns += Int(service.gate.cutoff().admits(:ordinary(10, 200)))
    started += service.run(1, rate: 2000)[0].started
  }

  expect hot_turns == 4
  expect 100 * started / (600 * capacity) == 18
  expect service.longest_wait < longest_wait
}

// 700 requests a second are important and 200 aren't, and the hot group sends another 1,200.
test "a hot group at the lowest rank seldom gets important users refused" {
  var service = Service { callers_refuse_early: each(false, true), crowd: :hot_lowest_group }
  _ = service.run(300, rate: 2100)
  var started = 0, intervals_refusing = 0
  for _ in 0..600 {
    intervals_refusing += Int(not service.gate.cutoff().admits(:ordinary(200, 0)))
    started += service.run(1, rate: 2100)[0].started
  }

  expect intervals_refusing <= 600 * 15 / 100
  expect started >= 600 * capacity * 80 / 100

  // README.md gives these figures.
  expect 6 <= 100 * intervals_refusing / 600 <= 7
  expect 87 <= 100 * started / (600 * capacity) <= 88
}

// Those above the group fit the service, and the group alone is more than it can take.
test "wherever a runaway group ranks, those above it are seldom refused" (seed: u64) {
  var rng = random.new(seed)
  runaway = Runaway {
    group: rng.below(256),
    rate: rng.between(1100, 5000),
    above: rng.between(300, 900),
    below: if rng.chance(0.3) { 0 } else { rng.below(1500) },
  }

  var service = Service { callers_refuse_early: rng.chance(0.5), crowd: :runaway(runaway), rng }
  _ = service.run(200, runaway.total_rate())
  next_above = rank_at(runaway.position() + 1)
  var intervals_refusing = 0
  for _ in 0..200 {
    intervals_refusing += Int(not service.gate.cutoff().admits(next_above))
    _ = service.run(1, runaway.total_rate())
  }

  expect intervals_refusing <= 200 / 5
}

// The short queue drops half of the requests, whatever their rank, but no wait reaches the target.
test "if drops aren't reported, a queue shows an overload only if it holds the target delay" {
  (queue_limit, is_noticed) = each((20, false), (100, true))
  var service = Service { callers_refuse_early: false, queue_limit }
  last = service.run(30, rate: 2000)[29]
  expect (last.admitted < last.arrived) == is_noticed
  expect (last.admitted < capacity * 11 / 10) == is_noticed
}

test "under lasting overload, nearly every user gets the same answer throughout" {
  var service = Service { callers_refuse_early: each(false, true), rng: random.new(each(1, 2, 3)) }
  _ = service.run(30, rate: 2000)
  var strictest = service.gate.cutoff(), loosest = strictest
  for _ in 0..60 {
    _ = service.run(1, rate: 2000)
    strictest = strictest.stricter(service.gate.cutoff())
    loosest = loosest.looser(service.gate.cutoff())
  }

  ranks = List.filled_by(1000, n => service.groups.rank(10, "user {n}", service.now))
  expect ranks.count(rank => strictest.admits(rank) == loosest.admits(rank)) >= 850
  expect strictest.admits(:ordinary(200, 0))
}

test "everyone is back within a minute of the overload's end" {
  var service = Service { callers_refuse_early: each(false, true) }
  _ = service.run(30, rate: 5000)
  expect service.gate.cutoff() != Cutoff.open()
  _ = service.run(60, rate: 700)
  expect service.gate.cutoff() == Cutoff.open()
}

test "capacity isn't left unused for long after a backlog drains" {
  var service = Service { callers_refuse_early: each(false, true) }
  intervals = service.run(45, rate: each(2000, 5000))
  expect intervals.count(traffic => traffic.started < capacity * 8 / 10) <= 7
}

// The same service, with the package's queue in place of its own queue and shedder.
type QueuedService {
  service: Service,
  queue: RequestQueue<()>,

  // The workers do nothing from the first of these times until the second.
  pause: (Duration, Duration) = (0s, 0s),
  important_turned_away: Int = 0,
}

fn QueuedService.new(limit: Int, callers_refuse_early: Bool, seed: u64 = 1) -> QueuedService {
  QueuedService {
    service: Service { callers_refuse_early, rng: random.new(seed) },
    queue: RequestQueue.new(limit, longest_wait: 1s),
  }
}

fn QueuedService.elapsed(self) -> Duration { @service.now - Moment.epoch() }

fn QueuedService.now(self) -> MonotonicTime { MonotonicTime.distant_past() + @elapsed() }

fn QueuedService.turn_away(edit self, ranks: [Rank]) {
  @important_turned_away += ranks.count(rank => rank is :ordinary(200, _))
}

fn QueuedService.receive_request(edit self) {
  rank = @service.draw_rank()
  if @service.callers_refuse_early and not @queue.cutoff().admits(rank) {
    @turn_away([rank])
  } else {
    @turn_away(@queue.offer((), rank, @now()).map(away => away.rank))
  }
}

fn QueuedService.run(edit self, seconds: Size, rate: Size) -> List<Traffic> {
  var intervals = List<Traffic>()
  for _ in 0..seconds {
    for _ in 0..ticks_per_second {
      for _ in 0..@service.draw_arrivals_in_tick(rate) { @receive_request() }
      if not (@pause.0 <= @elapsed() < @pause.1) {
        for _ in 0..capacity / ticks_per_second {
          @turn_away(@queue.take(@now()).1.map(away => away.rank))
        }
      }

      @service.now += tick
    }

    (traffic, late) = @queue.end_interval(@now())
    @turn_away(late.map(away => away.rank))
    intervals.push(traffic)
  }

  intervals
}

test "with a queue of 15 at twice the capacity, few are dropped and none that are important" {
  var queued = QueuedService.new(15, callers_refuse_early: each(false, true), seed: each(1, 2, 3))
  _ = queued.run(60, rate: 2000)
  queued.important_turned_away = 0
  settled = queued.run(60, rate: 2000)
  admitted = settled.sum(traffic => traffic.admitted)
  dropped = settled.sum(traffic => traffic.dropped)
  started = settled.sum(traffic => traffic.started)
  expect queued.important_turned_away == 0
  expect dropped * 100 <= admitted * 5
  expect started >= 60 * capacity * 85 / 100
}

// README.md gives these figures.
test "a very short queue leaves the service partly idle" {
  (limit, expected_percent) = each((5, 50), (10, 86), (15, 92), (100, 98))
  var queued = QueuedService.new(limit, callers_refuse_early: each(false, true))
  _ = queued.run(60, rate: 2000)
  busy_percent = 100 * queued.run(60, rate: 2000).sum(traffic => traffic.started) / (60 * capacity)
  expect busy_percent == expected_percent
}

test "a pause sheds nobody unless it spans two intervals, with no time to spare in either" {
  (rate, start, does_shed) =
    each((700, 2.2s, false), (700, 2.85s, false), (900, 2.2s, false), (900, 2.85s, true))

  var queued = QueuedService.new(15, callers_refuse_early: false)
  queued.pause = (start, start + 300ms)
  intervals = queued.run(8, rate)
  expect intervals.sum(traffic => traffic.dropped) > 150
  expect intervals.any(traffic => traffic.admitted < traffic.arrived) == does_shed
}
