// Steps a plain shedder through intervals whose counts a test gives by hand.

import shedder { Delay, Rank, Shedder }

pub data Scene {
  // How many requests arrive at each rank, in every interval.
  arrivals: List<(Rank, Size)>,
  gate: Shedder = Shedder.new(),
  callers_refuse_early: Bool = false,
}

// Returns the lowest rank that's admitted after the interval.
pub fn Scene.interval(edit self, started: Size, delay: Delay = 5ms, dropped: Size = 0) -> Rank {
  for (rank, count) in @arrivals {
    if @callers_refuse_early and not @gate.cutoff().admits(rank) { continue }
    for _ in 0..count { _ = @gate.admit(rank) }
  }

  for _ in 0..started { @gate.report_delay(delay) }
  for _ in 0..dropped { @gate.report_drop() }
  _ = @gate.end_interval()
  @gate.cutoff().lowest_admitted()
}
