// Shows what README.md warns of, when one queue's requests differ greatly in cost.

import random
import request_queue { RequestQueue }
import /test/helpers { draw_rank, percent }

// A queue and its workers. A request is just how long it takes, and its importance.
type Pool { queue: RequestQueue<(Duration, u8)>, busy_until: List<MonotonicTime> }

fn Pool.new(workers: Size) -> Pool {
  Pool {
    queue: RequestQueue.new(limit: 1000, longest_wait: 1s),
    busy_until: List.filled(workers, Clock.monotonic()),
  }
}

// Gives each free worker a request, and returns how many important ones it started.
fn Pool.start_work(edit self, now: MonotonicTime) -> Int {
  var important = 0
  for edit until in @busy_until {
    if until > now { continue }
    (cost, importance) = @queue.take(now).0 else break
    until = now + cost
    important += Int(importance)
  }

  important
}

// Each second has 500 important requests that take 10ms, and 15 others that take 1s. The costly
// ones go to the last pool. Returns the percent of the important ones that didn't start in the last
// 300s.
fn percent_turned_away(take pools: List<Pool>, seed: u64) -> F64 {
  var rng = random.new(seed), started = 0
  for ms in 0..600_000 {
    now = Clock.monotonic() + 1ms * ms
    if ms % 2 == 0 {
      _ = pools[0].queue.offer((10ms, 1), draw_rank(edit rng, 1), now)
    }

    if ms * 15 % 1000 < 15 {
      _ = pools[pools.size - 1].queue.offer((1s, 0), draw_rank(edit rng, 0), now)
    }

    for edit pool in pools {
      started += pool.start_work(now) * Int(ms >= 300_000)
      if ms % 1000 == 999 { _ = pool.queue.end_interval(now) }
    }
  }

  percent(300 * 500 - started, 300 * 500)
}

test "costly requests get important ones turned away, unless they have their own queue" {
  (seed, rounded_down) = each((1, 10.0), (2, 32.0), (3, 21.0))
  expect percent_turned_away([Pool.new(workers: 6), Pool.new(workers: 4)], u64(seed)) < 1.0
  expect percent_turned_away([Pool.new(workers: 10)], u64(seed)).floor() == rounded_down
}
