// Has callers refuse early as README.md tells them to. Each learns the cutoff only from its own
// responses, so one that sends nothing hears nothing until its report expires.

import downstreams { Downstreams }
import random
import request_queue { RequestQueue, TurnedAway }
import shedder { Period }
import /test/helpers { draw_rank }

// A caller is known by the importance of its requests, which is also the value that's queued.
const unimportant = 0
const important = 1

const tick = 10ms

// At each tick the requests arrive in a drawn order, and then up to 10 are taken.
data Plan {
  ticks_per_interval: Int,
  important_per_tick: Size,
  unimportant_per_tick: Size,
  max_age: Period = Downstreams.new().max_age,
}

type Run {
  plan: Plan,
  rng: random.Rng,
  queue: RequestQueue<Int> = RequestQueue.new(limit: 1000, longest_wait: 1s),
  heard: List<Downstreams>,
  now: MonotonicTime,
  started: Int = 0,
  important_turned_away: Int = 0,
}

fn Run.respond(edit self, caller: Int) { @heard[caller].record("service", @queue.cutoff(), @now) }

fn Run.turn_away(edit self, turned_away: [TurnedAway<Int>]) {
  for away in turned_away {
    @important_turned_away += Int(away.request == important)
    @respond(away.request)
  }
}

fn Run.send(edit self, caller: Int) {
  rank = draw_rank(edit @rng, u8(caller))
  if @heard[caller].cutoff_of("service", @now).admits(rank) {
    @turn_away(@queue.offer(caller, rank, @now))
  } else {
    @important_turned_away += Int(caller == important)
  }
}

fn Run.interval(edit self) {
  var callers = List.filled(@plan.important_per_tick, important)
    + List.filled(@plan.unimportant_per_tick, unimportant)
  for _ in 0..@plan.ticks_per_interval {
    @rng.shuffle(edit callers)
    for caller in callers { @send(caller) }
    for _ in 0..10 {
      (taken, late) = @queue.take(@now)
      @turn_away(late)
      caller = taken else break
      @started += 1
      @respond(caller)
    }

    @now += tick
  }

  @turn_away(@queue.end_interval(@now).1)
}

// These are in whole percent, rounded down.
data Outcome { important_turned_away: Int, busy: Int }

// Runs `intervals` to settle, and then measures as many again.
fn Plan.measure(self, intervals: Int, seed: u64) -> Outcome {
  heard = List.filled_by(2, _ => Downstreams.new(@max_age))
  var run = Run { plan: self, rng: random.new(seed), heard, now: Clock.monotonic() }
  for _ in 0..intervals { run.interval() }
  run.started = 0
  run.important_turned_away = 0
  for _ in 0..intervals { run.interval() }
  ticks = intervals * @ticks_per_interval
  Outcome {
    important_turned_away: 100 * run.important_turned_away / (ticks * @important_per_tick),
    busy: 100 * run.started / (ticks * 10),
  }
}

test "callers that refuse early don't flood the service again and again" {
  (plan, intervals) = each(
    (Plan { ticks_per_interval: 25, important_per_tick: 8, unimportant_per_tick: 52 }, 1200),
    (Plan { ticks_per_interval: 100, important_per_tick: 9, unimportant_per_tick: 100 }, 300),
  )

  outcome = plan.measure(intervals, seed: each(1, 2, 3))
  expect outcome.important_turned_away == 0 and outcome.busy >= 90
}

// The important requests fit, and the others are 2 to 10 times the capacity.
test "whatever their rates and the interval, early refusal costs important users nothing" (
  seed: u64,
) {
  var rng = random.new(seed)
  plan = Plan {
    ticks_per_interval: rng.between(25, 100),
    important_per_tick: rng.between(5, 9),
    unimportant_per_tick: rng.between(20, 100),
  }

  outcome = plan.measure(intervals: 6000 / plan.ticks_per_interval, seed)
  expect outcome.important_turned_away == 0 and outcome.busy >= 90
}

// README.md gives this as the limit of the rule.
test "a report that lasts for 40 intervals still lets its caller flood the service" {
  plan = Plan {
    ticks_per_interval: 25,
    important_per_tick: 8,
    unimportant_per_tick: 52,
    max_age: 10s,
  }

  expect 8 <= plan.measure(intervals: 1200, seed: 1).important_turned_away <= 9
}
