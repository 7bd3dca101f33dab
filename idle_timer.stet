// Times how long a queue stands idle in each interval, which shows whether it has time to spare.

// A queue is mostly idle if it's idle for more than this much of an interval. Half would be too
// little, since workers that take several at a time leave it empty that long when they're 90% busy.
const mostly_idle_percent = 60

internal type IdleTimer {
  // The first interval begins with the first time that's passed.
  interval_began: MonotonicTime? = none,
  idle: Duration = 0s,

  // An empty queue isn't idle before this time. Workers that took all of a full queue at once leave
  // it empty, however overloaded they are.
  busy_until: MonotonicTime = MonotonicTime.distant_past(),
}

internal fn IdleTimer.new() -> IdleTimer { IdleTimer {} }

// Counts the time between two calls on the queue, during which it was empty or else it wasn't.
internal fn IdleTimer.advance(edit self, from: MonotonicTime, to: MonotonicTime, is_empty: Bool) {
  if @interval_began is none {
    @interval_began = to
  } else if is_empty {
    @idle += max(to - max(from, @busy_until), 0s)
  }
}

// Replaces the last guess at when the workers will be free.
internal fn IdleTimer.set_busy_until(edit self, time: MonotonicTime) { @busy_until = time }

// Starts a new interval. Returns whether the queue was mostly idle in the one that ended.
internal fn IdleTimer.end_interval(edit self, now: MonotonicTime) -> Bool {
  length = now - (@interval_began else now)
  was_mostly_idle = i128(@idle.micros()) * 100 > i128(length.micros()) * mostly_idle_percent
  @interval_began = now
  @idle = 0s
  was_mostly_idle
}
