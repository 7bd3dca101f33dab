// A service that can take about 1,000 requests a second gets 1,500 for three seconds.

import request_queue { RequestQueue, TurnedAway }
import shedder { Groups, Importance, Rank }
import tasks

const browsing: Importance = 0
const checkout: Importance = 1

const interval = 250ms
const requests_each_second = [600, 1500, 1500, 1500, 600, 600, 600]

// A request is just its number here. A real service would queue what it needs to respond.
locked port Requests = RequestQueue<Int>

const request_offered = tasks.Notify.new()

// A real service would respond to each of these with a 503.
fn apologize(_turned_away: [TurnedAway<Int>]) {}

fn receive(request: Int, rank: Rank) {
  apologize(Requests.offer(request, rank, Clock.monotonic()))
  request_offered.wake_all()
}

fn take_request() -> Int? {
  (request, late) = Requests.take(Clock.monotonic())
  apologize(late)
  request
}

fn run_workers() {
  tasks.workers(
    max_tasks: 10,
    () => request_offered.wait_for_item(take_request),
    _request => {
      _ = tasks.sleep(10ms)  // This stands for the work.
    },
  )
}

fn move_cutoff_on_a_timer() {
  while tasks.sleep(interval) is :woke {
    (traffic, late) = Requests.end_interval(Clock.monotonic())
    apologize(late)
    counts = "admitted {traffic.admitted} of {traffic.arrived}, dropped {traffic.dropped}"
    wait = if traffic.delay is some(delay) { "waited {delay.ms()}ms" } else { "none started" }
    Console.print("{counts}, {wait}, cutoff {Requests.cutoff()}")
  }
}

fn send_requests(groups: Groups) {
  var arrivals = List<Duration>()
  for second, count in requests_each_second {
    for n in 0..count { arrivals.push(1s * second + 1s * n / count) }
  }

  tasks.each_index(arrivals.size, max_tasks: tasks.unlimited, n => {
    _ = tasks.sleep(arrivals[n])
    importance = if n % 10 == 0 { checkout } else { browsing }
    receive(n, groups.rank(importance, "user {n % 997}", Clock.now()))
  })
}

fn main() {
  // A real service reads this from a secret setting, which is the same on each of its machines.
  groups = Groups.new("demo secret")
  with Requests = RequestQueue<Int>.new(limit: 15, longest_wait: 1s) {
    _ = tasks.race(move_cutoff_on_a_timer, run_workers, () => send_requests(groups))
  }
}
