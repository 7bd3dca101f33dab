// A simulated service. At each tick the requests arrive, and then its workers take up to 10.

import downstreams { Downstreams }
import shedder { Rank, Traffic }
import ./queues { Queue }

pub const tick = 10ms
pub const ticks_per_second = 100
pub const takes_per_tick = 10
pub const capacity = takes_per_tick * ticks_per_second  // Requests a second.

const start = MonotonicTime.distant_past()

// Callers that know the cutoff don't send what's below it. Those that keep reports know only what
// their own responses said, and there's one of them for each importance from 0 up.
pub type Callers = send_everything | know_the_cutoff | keep_reports(List<Downstreams>)

pub data Service<Q: Queue> {
  queue: Q,
  callers: Callers = :send_everything,

  // Whether the workers look at the queue's size first, and so never take from an empty one.
  checks_size: Bool = false,

  // The workers do nothing from the first of these times until the second.
  pause: (Duration, Duration) = (0s, 0s),
  now: MonotonicTime = start,

  // These are measured. Those turned away are by importance, and include early refusals.
  longest_wait: Duration = 0s,
  turned_away: [Int; 256] = [0; 256],
}

// Forgets what was measured while the service settled.
pub fn Service.start_measuring(edit self) {
  @longest_wait = 0s
  @turned_away = [0; 256]
}

// Runs one interval. `draw_requests` gives each tick's requests, from the time that has elapsed.
pub fn Service.run_interval(
  edit self,
  ticks: Int,
  draw_requests: fn(Duration) -> List<Rank>,
) -> Traffic {
  for _ in 0..ticks {
    elapsed = @now - start
    ranks = draw_requests(elapsed)
    for rank in ranks { @send(rank) }
    if not (@pause.0 <= elapsed < @pause.1) { @work() }
    @now += tick
  }

  (traffic, late) = @queue.end_interval(@now)
  for away in late { @turn_away(away.rank) }
  traffic
}

fn Service.send(edit self, rank: Rank) {
  is_sent = match @callers {
    :send_everything => true
    :know_the_cutoff => @queue.cutoff().admits(rank)
    :keep_reports(heard) => heard[importance_of(rank)].cutoff_of("service", @now).admits(rank)
  }

  if is_sent {
    turned_away = @queue.offer(rank, @now)
    for away in turned_away { @turn_away(away.rank) }
  } else {
    @turned_away[importance_of(rank)] += 1
  }
}

fn Service.work(edit self) {
  for _ in 0..takes_per_tick {
    if @checks_size and @queue.size() == 0 { break }
    (taken, late) = @queue.take_oldest(@now)
    for away in late { @turn_away(away.rank) }
    request = taken else break
    @longest_wait = max(@longest_wait, @now - request.sent_at)
    @respond(request.rank)
  }
}

fn Service.turn_away(edit self, rank: Rank) {
  @turned_away[importance_of(rank)] += 1
  @respond(rank)
}

fn Service.respond(edit self, rank: Rank) {
  if edit @callers is :keep_reports(heard) {
    heard[importance_of(rank)].record("service", @queue.cutoff(), @now)
  }
}

fn importance_of(rank: Rank) -> Int {
  :ordinary(importance, _) = rank else panic("this service's callers send nothing exempt")
  importance
}
