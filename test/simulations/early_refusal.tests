// Has callers refuse early as README.md tells them to. Each learns the cutoff only from its own
// responses, so one that sends nothing hears nothing until its report expires.

import downstreams { Downstreams }
import random
import shedder { Period }
import /test/helpers { draw_rank, percent }
import ./queues { PackageQueue }
import ./services { Service, takes_per_tick }

// A caller is known by the importance of its requests.
const unimportant = 0
const important = 1

// At each tick the requests arrive in a drawn order.
data Plan {
  ticks_per_interval: Int,
  important_per_tick: Size,
  unimportant_per_tick: Size,
  max_age: Period = Downstreams.new().max_age,
}

// Returns how many requests started.
fn Plan.run(
  self,
  edit service: Service<PackageQueue>,
  edit rng: random.Rng,
  intervals: Int,
) -> Int {
  var started = 0
  for _ in 0..intervals {
    var callers =
      List.filled(@important_per_tick, important) + List.filled(@unimportant_per_tick, unimportant)
    traffic = service.run_interval(@ticks_per_interval, _ => {
      rng.shuffle(edit callers)
      callers.map(caller => draw_rank(edit rng, u8(caller)))
    })

    started += traffic.started
  }

  started
}

data Outcome { percent_important_lost: F64, percent_busy: F64 }

// Runs `intervals` to settle, and then measures as many again.
fn Plan.measure(self, intervals: Int, seed: u64) -> Outcome {
  heard = List.filled_by(2, _ => Downstreams.new(@max_age))
  var service = Service { queue: PackageQueue(limit: 1000), callers: :keep_reports(heard) }
  var rng = random.new(seed)
  _ = @run(edit service, edit rng, intervals)
  service.start_measuring()
  started = @run(edit service, edit rng, intervals)
  ticks = intervals * @ticks_per_interval
  Outcome {
    percent_important_lost: percent(service.turned_away[important], ticks * @important_per_tick),
    percent_busy: percent(started, ticks * takes_per_tick),
  }
}

test "callers that refuse early don't flood the service again and again" {
  (plan, intervals) = each(
    (Plan { ticks_per_interval: 25, important_per_tick: 8, unimportant_per_tick: 52 }, 1200),
    (Plan { ticks_per_interval: 100, important_per_tick: 9, unimportant_per_tick: 100 }, 300),
  )

  outcome = plan.measure(intervals, seed: each(1, 2, 3))
  expect outcome.percent_important_lost < 1.0 and outcome.percent_busy >= 90.0
}

// The important requests fit, and the others are 2 to 10 times the capacity.
test "whatever their rates and the interval, early refusal costs important users under 1%" (
  seed: u64,
) {
  var rng = random.new(seed)
  plan = Plan {
    ticks_per_interval: rng.between(25, 100),
    important_per_tick: rng.between(5, 9),
    unimportant_per_tick: rng.between(20, 100),
  }

  outcome = plan.measure(intervals: 6000 / plan.ticks_per_interval, seed)
  expect outcome.percent_important_lost < 1.0 and outcome.percent_busy >= 90.0
}

// RULES.md gives this as the limit of the rule.
test "a report that lasts for 40 intervals still lets its caller flood the service" {
  plan = Plan {
    ticks_per_interval: 25,
    important_per_tick: 8,
    unimportant_per_tick: 52,
    max_age: 10s,
  }

  expect 8.0 <= plan.measure(intervals: 1200, seed: 1).percent_important_lost < 10.0
}
