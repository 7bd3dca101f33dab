// Compares a queue with a plain list that's searched from end to end, over long drawn runs of
// calls. The list reports to a plain shedder, which shedder_model.tests checks. One of those
// reports is internal, so the package is imported by its path.

import random
import /request_queue { Reason, RequestQueue, TurnedAway }
import /shedder { Settings, Shedder, Traffic }
import /test/helpers { pick }
import ./model_rank { Place, exempt, rank_of }

const places: List<Place> = [(0, 0), (0, 1), (0, 255), (1, 0), (255, 255), exempt]
const limits: List<Int> = [1, 2, 5, 40]

// The model's times are in microseconds.
type Job { id: Int, place: Place, offered_at: Int }

fn Job.turned_away(self, reason: Reason) -> TurnedAway<Int> {
  TurnedAway { request: @id, rank: rank_of(@place), reason }
}

type Model {
  limit: Int,
  longest_wait: Int,
  gate: Shedder,
  jobs: List<Job> = [],
  now: Int = Int.min_value(),

  // When an offer last overflowed the queue, unless a take has found it empty since.
  overflowed_at: Int? = none,

  // For each microsecond of this interval, whether the queue was idle.
  idleness: List<Bool> = [],
}

fn Model.drop_late(edit self, now: Int) -> List<TurnedAway<Int>> {
  if @now == Int.min_value() { @now = now }
  while @now < now {
    is_busy = @overflowed_at is some(at) and (@now - at) * 1us < @gate.settings.target_delay
    @idleness.push(@jobs.is_empty() and not is_busy)
    @now += 1
  }

  late = @jobs.filter(job => job.place != exempt and @now - job.offered_at > @longest_wait)
  @jobs.retain(job => not late.has(job))
  for _ in late { @gate.report_drop() }
  late.map(job => job.turned_away(:late))
}

fn Model.offer(edit self, id: Int, place: Place, now: Int) -> List<TurnedAway<Int>> {
  late = @drop_late(now)
  job = Job { id, place, offered_at: @now }
  if not @gate.admit(rank_of(place)) { return late + [job.turned_away(:refused)] }
  @jobs.push(job)
  var lowest = 0
  for index, other in @jobs {
    if other.place <= @jobs[lowest].place { lowest = index }
  }

  if @jobs.size <= @limit or @jobs[lowest].place == exempt { return late }
  @gate.report_drop()
  @overflowed_at = @now
  late + [@jobs.remove(lowest).turned_away(:full)]
}

fn Model.take(edit self, now: Int) -> (Int?, List<TurnedAway<Int>>) {
  late = @drop_late(now)
  if @jobs.is_empty() {
    @overflowed_at = none
    return (none, late)
  }

  job = @jobs.remove(0)
  @gate.report_delay((@now - job.offered_at) * 1us)
  (job.id, late)
}

fn Model.end_interval(edit self, now: Int) -> (Traffic, List<TurnedAway<Int>>) {
  late = @drop_late(now)
  is_mostly_idle = 5 * @idleness.count(is_idle => is_idle) > 3 * @idleness.size
  @idleness.clear()
  (@gate.end_timed_interval(is_mostly_idle), late)
}

// Drops from the back, but passes over a job that's exempt, or that ranks above one that would have
// to stay in its place.
fn Model.set_limit(edit self, limit: Int, now: Int) -> List<TurnedAway<Int>> {
  var turned_away = @drop_late(now)
  @limit = limit
  for index in reverse 0..@jobs.size {
    place = @jobs[index].place
    excess = @jobs.size - limit
    if place != exempt and @jobs.count(other => other.place < place) < excess {
      @gate.report_drop()
      turned_away.push(@jobs.remove(index).turned_away(:full))
    }
  }

  turned_away
}

test "a queue agrees with a plain list through 1,000 calls" (seed: u64) {
  var rng = random.new(seed)
  limit = pick(edit rng, limits)
  longest_wait = pick(edit rng, [1, 4, 30, 1000])
  settings = Settings {
    target_delay: pick(edit rng, [2us, 20ms]),
    tolerance_percent: pick(edit rng, [0, 2, 50, 100]),
  }

  var queue = RequestQueue<Int>.new(limit, longest_wait * 1us, settings)
  var model = Model { limit, longest_wait, gate: Shedder.new(settings) }
  in_use = rng.sample(places, rng.between(1, places.size))
  offer_chance = pick(edit rng, [0.3, 0.5, 0.8])
  set_limit_chance = pick(edit rng, [0.0, 0.02, 0.1])
  var micros = 0
  for id in 0..1000 {
    // The time often stands still, and sometimes goes back or jumps.
    micros += if rng.chance(0.02) { rng.below(50) } else { pick(edit rng, [-2, 0, 0, 0, 1, 1, 2]) }
    now = Clock.monotonic() + micros * 1us
    if rng.chance(0.03) {
      expect queue.end_interval(now) == model.end_interval(micros)
    } else if rng.chance(set_limit_chance) {
      new_limit = pick(edit rng, limits)
      expect queue.set_limit(new_limit, now) == model.set_limit(new_limit, micros)
    } else if rng.chance(offer_chance) {
      place = pick(edit rng, in_use)
      expect queue.offer(id, rank_of(place), now) == model.offer(id, place, micros)
    } else {
      expect queue.take(now) == model.take(micros)
    }

    expect queue.size() == model.jobs.size and queue.cutoff() == model.gate.cutoff()
    expect queue.limit == model.limit
  }
}
