// Times a million offers to a queue with a limit of 100,000, with a take after every second one.

import random
import request_queue { RequestQueue }
import shedder { Rank }

const limit = 100_000
const offers = 1_000_000
const time_limit = 10s

// Ranks are drawn, except in the two cases where a search of the queue would be at its longest.
type Crowd = drawn | all_equal | mostly_exempt

fn Crowd.draw_rank(self, edit rng: random.Rng) -> Rank {
  if self is :all_equal { return :ordinary(0, 0) }
  if self is :mostly_exempt and rng.chance(0.9) { return :exempt }
  :ordinary(u8(rng.below(256)), u8(rng.below(256)))
}

// Returns whether it was in time, and had as many requests at the end as were offered.
fn run(crowd: Crowd) -> Bool {
  var queue = RequestQueue<Int>.new(limit, longest_wait: 1s), rng = random.new(1), back = 0
  start = Clock.monotonic()
  for request in 0..offers {
    // The queue is passed a time of its own, so that a slow machine gets the same answers.
    now = start + 3us * request
    back += queue.offer(request, crowd.draw_rank(edit rng), now).size
    if request % 2 == 1 {
      (taken, late) = queue.take(now)
      back += Int(taken is not none) + late.size
    }
  }

  elapsed = Clock.monotonic() - start
  Console.print("{crowd}: {elapsed.ms()}ms, {back} came back and {queue.size()} are waiting")
  elapsed < time_limit and back + queue.size() == offers and queue.size() >= limit - 1
}

fn main() -> u8 {
  if Crowd.all.all(crowd => run(crowd)) { 0 } else { 1 }
}
