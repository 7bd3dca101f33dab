// Times setting the limit of a queue of 100,000 a million times, and then cutting it to 1.

import request_queue { RequestQueue }

const waiting = 100_000
const changes = 1_000_000
const time_limit = 10s

fn main() -> u8 {
  var queue = RequestQueue<Int>.new(limit: waiting, longest_wait: 1s), back_early = 0

  // The queue's time stands still, so that nobody is late on a slow machine.
  start = Clock.monotonic()
  for request in 0..waiting {
    back_early += queue.offer(request, :ordinary(0, 0), start).size
  }

  for change in 0..changes {
    back_early += queue.set_limit(if change % 2 == 0 { 2 * waiting } else { waiting }, start).size
  }

  cut = queue.set_limit(1, start)
  (taken, _) = queue.take(start)
  elapsed = Clock.monotonic() - start
  Console.print("{elapsed.ms()}ms, {back_early} came back before the cut and {cut.size} from it")

  is_cut_right = cut.all(away => away.reason is :full)
    and cut.map(away => away.request) == List.filled_by(waiting - 1, n => waiting - 1 - n)
  if elapsed < time_limit and back_early == 0 and is_cut_right and taken == 0 { 0 } else { 1 }
}
