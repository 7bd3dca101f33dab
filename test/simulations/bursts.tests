// Sends bursts to a service that has room for them, to see that they don't pass for an overload.

import random
import shedder { Rank, Settings, Shedder }
import /test/helpers { draw_rank }
import ./queues { OwnQueue, PackageQueue, Queue }

// In a slow spell, a request starts only at every tenth step. In a rush, two more arrive at each.
type Upset = slow_spell | rush

// A service that starts one request at each step, and ends an interval each second. Its users send
// a steady stream, and a job sends a batch at a time.
data Plan {
  steps_per_second: Int = 1000,
  steps_per_user: Int = 2,
  batch: Size = 60,
  batch_at_step: Int = 100,
  steps_per_batch: Int = 1000,
  is_batch_exempt: Bool = true,
  upset: Upset = :slow_spell,

  // These are in seconds.
  upset_from: Int = 60,
  upset_until: Int = 64,
  length: Int = 600,
}

// Returns how many requests were turned away in each second.
fn Plan.run<Q: Queue>(self, take queue: Q, seed: u64 = 1) -> List<Int> {
  var rng = random.new(seed), turned_away = List<Int>(), now = Clock.monotonic()
  for second in 0..@length {
    is_upset = @upset_from <= second < @upset_until
    var away = 0
    for step in second * @steps_per_second..(second + 1) * @steps_per_second {
      if step % @steps_per_user == 0 { away += queue.offer(draw_rank(edit rng, 0), now).size }
      if step % @steps_per_batch == @batch_at_step {
        for _ in 0..@batch {
          rank: Rank = if @is_batch_exempt { :exempt } else { draw_rank(edit rng, 2) }
          away += queue.offer(rank, now).size
        }
      }

      if is_upset and @upset is :rush {
        for _ in 0..2 { away += queue.offer(draw_rank(edit rng, 1), now).size }
      }

      if not (is_upset and @upset is :slow_spell) or step % 10 == 0 {
        away += queue.take_oldest(now).1.size
      }

      now += 1s / @steps_per_second
    }

    turned_away.push(away + queue.end_interval(now).1.size)
  }

  turned_away
}

fn Plan.run_either(self, has_own_queue: Bool, seed: u64 = 1) -> List<Int> {
  if has_own_queue { @run(OwnQueue {}, seed) } else { @run(PackageQueue(limit: 1000), seed) }
}

test "everyone gets back in after four slow seconds, though a batch comes each second" {
  turned_away = Plan {}.run_either(has_own_queue: each(false, true))
  expect turned_away[..60].sum() == 0
  expect turned_away[60..65].sum() > 0
  expect turned_away[240..].sum() == 0
}

test "everyone gets back in whatever the batch's size or rank, and whatever upset the service" {
  plan = each(
    Plan { batch: 100, upset_until: 70 },
    Plan { is_batch_exempt: false, upset_until: 70 },
    Plan { upset: :rush, upset_until: 70 },
    Plan { batch: 200, upset_until: 60 },
  )

  expect plan.run_either(has_own_queue: each(false, true))[240..].sum() == 0
}

// Draws traffic that takes at most 90% of the capacity. An exempt batch can fall anywhere in an
// interval. Any other changes size with the cutoff, so it's cleared before the interval ends.
fn Plan.draw(edit rng: random.Rng) -> Plan {
  steps = rng.choice([100, 125, 200]) else panic("there are choices")
  steps_per_user = rng.between(2, 5)
  batch = rng.between(0, steps * 9 / 10 - steps / steps_per_user)
  steps_to_clear = (batch * steps_per_user).ceil_div(steps_per_user - 1)
  is_batch_exempt = rng.chance(0.5)
  Plan {
    steps_per_second: steps,
    steps_per_user,
    batch,
    batch_at_step: rng.below(if is_batch_exempt { steps } else { steps - steps_to_clear }),
    steps_per_batch: steps,
    is_batch_exempt,
    upset: if rng.chance(0.5) { :slow_spell } else { :rush },
    upset_from: 5,
    upset_until: rng.between(5, 15),
    length: 330,
  }
}

test "a service that clears its queue in each interval lets everyone back in" (seed: u64) {
  var rng = random.new(seed)
  plan = Plan.draw(edit rng)
  expect plan.run_either(has_own_queue: rng.chance(0.5), seed)[300..].sum() == 0
}

// The batch is cleared in a third of an interval, whenever it comes.
test "the package's queue lets everyone back in however a short batch is timed" (seed: u64) {
  var rng = random.new(seed)
  drawn = Plan.draw(edit rng)
  steps = drawn.steps_per_second
  steps_per_batch = rng.between(steps, 3 * steps)
  plan = Plan {
    ..drawn,
    batch: rng.between(0, (steps - steps / drawn.steps_per_user) / 3),
    batch_at_step: rng.below(steps_per_batch),
    steps_per_batch,
  }

  expect plan.run(PackageQueue(limit: 1000), seed)[300..].sum() == 0
}

// RULES.md gives these as the limits of the rules.
test "a burst that outlasts its interval can keep users out for good" {
  plan = Plan { batch: 800, steps_per_batch: 5000 }
  turned_away = plan.run_either(has_own_queue: each(false, true))[300..].sum()
  expect 60 <= 100 * turned_away / (300 * 500) <= 80
}

test "so can a short one that a plain shedder sees half of, unless the target delay allows for it" {
  (target_delay, percent) = each((20ms, 100), (100ms, 0))
  plan = Plan { batch: 200, batch_at_step: 900, steps_per_batch: 2000 }
  turned_away = plan.run(OwnQueue { gate: Shedder.new(Settings { target_delay }) })[300..].sum()
  expect turned_away == 300 * 500 * percent / 100
}
