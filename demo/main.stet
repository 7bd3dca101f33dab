// A service that can take about 1,000 requests a second gets 1,500 for three seconds.

import semaphore { Semaphore }
import shedder { Groups, Importance, Rank, Shedder }
import tasks

const browsing: Importance = 0
const checkout: Importance = 1

const interval = 250ms
const requests_each_second = [600, 1500, 1500, 1500, 600, 600, 600]

locked port Gate = Shedder
shared port Workers = Semaphore

fn handle(rank: Rank) {
  if not Gate.admit(rank) { return }  // A real service would respond with a 503.
  queued_at = Clock.monotonic()
  semaphore.with_permit(Workers, () => {
    Gate.report_delay(Clock.monotonic() - queued_at)
    _ = tasks.sleep(10ms)  // This stands for the work.
  })
}

fn move_cutoff_on_a_timer() {
  while tasks.sleep(interval) is :woke {
    traffic = Gate.end_interval()
    wait = if traffic.delay is some(delay) { "waited {delay.ms()}ms" } else { "none started" }
    Console.print(
      "admitted {traffic.admitted} of {traffic.arrived}, {wait}, cutoff {Gate.cutoff()}"
    )
  }
}

fn send_requests(groups: Groups) {
  var arrivals = List<Duration>()
  for second, count in requests_each_second {
    for n in 0..count { arrivals.push(1s * second + 1s * n / count) }
  }

  tasks.each_index(arrivals.size, max_tasks: tasks.unlimited, n => {
    _ = tasks.sleep(arrivals[n])
    importance = if n % 10 == 0 { checkout } else { browsing }
    handle(groups.rank(importance, "user {n % 997}", Clock.now()))
  })
}

fn main() {
  // A real service reads this from a secret setting, which is the same on each of its machines.
  groups = Groups.new("demo secret")
  with Gate = Shedder.new(), Workers = Semaphore.new(10) {
    _ = tasks.race(move_cutoff_on_a_timer, () => {
      send_requests(groups) catch why { Log.line("stopped early: {why}") }
    })
  }
}
