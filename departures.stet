// Counts the requests that leave a queue in one interval.

import ./policy { Delay }

internal data Departures {
  started: Size = 0,

  // Those of them that waited no longer than the target delay.
  started_promptly: Size = 0,
  total_delay: Delay = 0s,
  dropped: Size = 0,
}

internal fn Departures.mean_delay(self) -> Delay? {
  // It's rounded down to a microsecond.
  claim (result is none) == (@started == 0)
  claim if result is some(mean) {
    0 <= @total_delay.micros() - mean.micros() * @started < @started
  }

  if @started == 0 { none } else { @total_delay / @started }
}
