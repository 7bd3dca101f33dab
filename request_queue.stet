// A queue with its own shedder. It drops by rank when it's full, and drops what has waited too
// long.

pub module

// A server shares a queue among its requests, where a panic would end the process.
must only panic explicitly

import ./idle_timer { IdleTimer }
import ./line { Line, Offer, Waiting }
import ./shedder { Cutoff, Period, Rank, Settings, Shedder, Traffic }

pub type Limit = Int where it >= 1
pub type Reason = refused | full | late

// A request that the service won't work on, and still has to answer.
pub data TurnedAway<Request: Owned> { request: Request, rank: Rank, reason: Reason }

// Call `offer` as each request arrives, `take` when a worker is free, and `end_interval` on a
// timer. Each returns the requests that it turned away, with the late ones first, oldest first. To
// share it among tasks or cores, make a locked port of it.
pub port type RequestQueue<Request: Owned> {
  pub readonly limit: Limit,
  pub readonly longest_wait: Period,
  gate: Shedder,
  line: Line<Request> = Line.new(),
  idle_timer: IdleTimer = IdleTimer.new(),

  // The latest time that was passed. Cores read the clock before they get the lock, so their times
  // can arrive out of order.
  latest: MonotonicTime = MonotonicTime.distant_past(),
}
  claim every waiting: Waiting<Request> {
    if @line.has(waiting) { waiting.since <= @latest }
  }

  // It's over its limit only when it holds nothing but exempt requests.
  claim @line.size() <= @limit or @line.is_all_exempt()
  claim every method {
    @longest_wait == old @longest_wait and @gate.settings == old @gate.settings
  }
  claim every method except [set_limit] { @limit == old @limit }
  claim every method except [end_interval] { @gate.cutoff() == (old @gate).cutoff() }
  claim every method except [offer] { @line.is_part_of(old @line) }

// How many times an offer is either still waiting, or among those that were turned away.
spec fn RequestQueue.accounted_for(
  self,
  offer: Offer<Request>,
  turned_away: [TurnedAway<Request>],
) -> Int {
  @line.count_offers(offer)
    + turned_away.count(away => identical(away.request, offer.request) and away.rank == offer.rank)
}

// Whether a request had been in the line `before` for more than the longest wait.
spec fn RequestQueue.was_late(self, away: TurnedAway<Request>, before: Line<Request>) -> Bool {
  any waiting: Waiting<Request> {
    before.has(waiting)
      and identical(waiting.request, away.request)
      and waiting.rank == away.rank
      and @latest - waiting.since > @longest_wait
  }
}

// Whether each was rightly dropped as late.
spec fn RequestQueue.were_all_late(
  self,
  turned_away: [TurnedAway<Request>],
  before: Line<Request>,
) -> Bool {
  every away in turned_away {
    away.rank is not :exempt and away.reason is :late and @was_late(away, before)
  }
}

pub fn RequestQueue.new(
  limit: Limit,
  longest_wait: Period,
  settings: Settings = Settings {},
) -> RequestQueue<Request> {
  claim result.limit == limit and result.longest_wait == longest_wait and result.size() == 0
  claim result.gate.settings == settings and result.cutoff() == Cutoff.open()
  claim every offer: Offer<Request> { result.line.count_offers(offer) == 0 }

  RequestQueue { limit, longest_wait, gate: Shedder.new(settings) }
}

// Send this with each response, including refusals, so that callers can refuse doomed work early.
pub fn RequestQueue.cutoff(self) -> Cutoff { @gate.cutoff() }

// The same as `limit`, for a shared queue, whose port has methods but no fields.
pub fn RequestQueue.current_limit(self) -> Limit { @limit }

// How many requests are waiting.
pub fn RequestQueue.size(self) -> Size { @line.size() }

// Counts an arrival, which joins the back if it's admitted. If that's one too many, the
// lowest-ranked request is dropped, which may be this one.
pub fn RequestQueue.offer(
  edit self,
  take request: Request,
  rank: Rank,
  now: MonotonicTime,
) -> List<TurnedAway<Request>> {
  claim every offer: Offer<Request> {
    @accounted_for(offer, result)
      == (old @line).count_offers(offer)
        + Int(identical(offer, Offer { request: old request, rank }))
  }

  claim @latest == max(old @latest, now)
  claim @size() + result.size == (old self).size() + 1
  claim every away in result { away.rank is not :exempt }
  claim every away in result {
    if away.reason is :late { @was_late(away, before: old @line) }
  }

  // A request's wait is counted from its offer.
  claim every waiting: Waiting<Request> {
    @line.count_of(waiting) <= (old @line).count_of(waiting) or waiting.since == @latest
  }

  // Only the cutoff refuses a request, and only as it's offered.
  claim result.count(away => away.reason is :refused) == Int(not @cutoff().admits(rank))
  claim every away in result {
    if away.reason is :refused { identical(away.request, old request) and away.rank == rank }
  }

  // Nobody is dropped to make room while there is room, or while a lower-ranked request is kept.
  claim every away in result {
    if away.reason is :full { @size() >= @limit and @line.may_drop(away.rank) }
  }

  var turned_away = @advance_to(now)
  if not @gate.admit(rank) {
    turned_away.push(TurnedAway { request, rank, reason: :refused })
    return turned_away
  }

  @line.join(Waiting { request, rank, since: @latest })
  if @line.size() > @limit and take @line.pop_lowest() is some(lowest) {
    @gate.report_drop()
    @idle_timer.set_busy_until(@latest + @gate.settings.target_delay)
    turned_away.push(turn_away(lowest, :full))
  }

  turned_away
}

// Gives the oldest request, or none if nobody's waiting. Start work on it at once, since its wait
// is reported as its delay.
pub fn RequestQueue.take(edit self, now: MonotonicTime) -> (Request?, List<TurnedAway<Request>>) {
  claim if result.0 is some(request) {
    any rank: Rank {
      every offer: Offer<Request> {
        @accounted_for(offer, result.1) + Int(identical(offer, Offer { request, rank }))
          == (old @line).count_offers(offer)
      }
    }
  } else {
    @size() == 0 and every offer: Offer<Request> {
      @accounted_for(offer, result.1) == (old @line).count_offers(offer)
    }
  }

  claim @latest == max(old @latest, now)
  claim @size() + Int(result.0 is not none) + result.1.size == (old self).size()
  claim @were_all_late(result.1, before: old @line)

  late = @advance_to(now)
  oldest = @line.pop_oldest() else {
    @idle_timer.set_busy_until(@latest)
    return (none, late)
  }

  @gate.report_delay(@latest - oldest.since)
  (take oldest.request, late)
}

// Moves the cutoff, which removes nobody who's waiting, and starts a new interval. Returns what
// happened in the one that ended, which includes this call's drops.
pub fn RequestQueue.end_interval(
  edit self,
  now: MonotonicTime,
) -> (Traffic, List<TurnedAway<Request>>) {
  claim every offer: Offer<Request> {
    @accounted_for(offer, result.1) == (old @line).count_offers(offer)
  }

  claim @latest == max(old @latest, now)
  claim @size() + result.1.size == (old self).size()
  claim @were_all_late(result.1, before: old @line)
  claim if @gate.settings.is_lossy(result.0.dropped, result.0.started, result.0.is_loss_excused)
      or @gate.settings.load(result.0) is :overloaded {
    every rank: Rank {
      (old self).cutoff().admits(rank) or not @cutoff().admits(rank)
    }
  }

  late = @advance_to(now)
  is_mostly_idle = @idle_timer.end_interval(@latest)
  (@gate.end_timed_interval(is_mostly_idle), late)
}

// Changes the limit at once, and leaves the cutoff alone. If too many are waiting, it drops those
// that a full queue would, and returns them newest first, after the late ones. They count as drops,
// so a sharp cut can make the interval lossy.
pub fn RequestQueue.set_limit(
  edit self,
  limit: Limit,
  now: MonotonicTime,
) -> List<TurnedAway<Request>> {
  claim every offer: Offer<Request> {
    @accounted_for(offer, result) == (old @line).count_offers(offer)
  }

  claim @limit == limit and @current_limit() == limit and @latest == max(old @latest, now)
  claim @size() + result.size == (old self).size()
  claim every away in result { away.rank is not :exempt and away.reason is not :refused }
  claim every away in result {
    if away.reason is :late { @was_late(away, before: old @line) }
  }

  // The late ones all go, and if the rest fit, nobody else does.
  claim @line.has_none_late(@longest_wait, @latest)
  claim if (old self).size() - result.count(away => away.reason is :late) <= limit {
    @were_all_late(result, before: old @line)
  }

  // Nobody is dropped to make room while there is room, or while a lower-ranked request is kept.
  claim every away in result {
    if away.reason is :full { @size() >= limit and @line.may_drop(away.rank) }
  }

  var turned_away = @advance_to(now)
  excess = @line.pop_excess(limit)
  @limit = limit
  for waiting in take excess {
    @gate.report_drop()
    turned_away.push(turn_away(waiting, :full))
  }

  turned_away
}

// Moves the time on, and drops the requests that are then late.
fn RequestQueue.advance_to(edit self, now: MonotonicTime) -> List<TurnedAway<Request>> {
  claim terminates
  claim every offer: Offer<Request> {
    @accounted_for(offer, result) == (old @line).count_offers(offer)
  }

  claim @latest == max(old @latest, now)
  claim @size() + result.size == (old self).size()
  claim @were_all_late(result, before: old @line)
  claim @line.has_none_late(@longest_wait, @latest)

  @idle_timer.advance(from: @latest, to: max(@latest, now), is_empty: @line.size() == 0)
  @latest = max(@latest, now)
  var late = List<TurnedAway<Request>>()
  loop {
    invariant @line.is_part_of(old @line)
    decreases @line.size()

    waiting = @line.pop_late(@longest_wait, @latest) else return late
    @gate.report_drop()
    late.push(turn_away(waiting, :late))
  }
}

fn turn_away<Request: Owned>(
  take waiting: Waiting<Request>,
  reason: Reason,
) -> TurnedAway<Request> {
  Waiting { request, rank, .. } = take waiting
  TurnedAway { request, rank, reason }
}
