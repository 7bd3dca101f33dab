// Proves how soon everyone gets back in after an overload. None of this runs.

part of shedder

// The calm intervals since the last overloaded one. Stalled ones neither count nor end the run.
spec data CalmRun {
  intervals: Int = 0,

  // Those of them that had room for all that they expected from the groups within their stride.
  roomy: Int = 0,

  // Those of them in which a hold applied. They come first, since only an overload starts a hold.
  held: Int = 0,
}

spec fn CalmRun.extended(self, is_roomy: Bool, is_held: Bool) -> CalmRun {
  CalmRun { intervals: @intervals + 1, roomy: @roomy + Int(is_roomy), held: @held + Int(is_held) }
}

// The fewest groups that the run lets in, unless it runs out of them. After any hold, its roomy
// intervals let in at least 1, 2, 3 and so on up to 256, and each of the others lets in at least
// one.
spec fn CalmRun.fewest_groups_opened(self) -> Int {
  roomy = max(@roomy - @held, 0)
  ramp = min(roomy, 256)
  ramp * (ramp + 1) / 2 + 256 * (roomy - ramp) + (@intervals - @held - roomy)
}

// Whether the calm run agrees with the stride, and with what's left of any hold.
spec fn Controller.is_calm_run_in_step(self) -> Bool {
  run = @calm_run
  0 <= run.roomy <= run.intervals
    and @stride > min(run.intervals, 255)
    and 0 <= run.held <= min(run.intervals, 128 - @holds.time_left())
    and (@holds.time_left() == 0 or run.held == run.intervals)
}

// Whether the cutoff has come as far as the calm run should have brought it.
spec fn Controller.is_recovering_on_time(self, arrivals: Histogram) -> Bool {
  refused = arrivals.groups_refused(@cutoff)
  all = arrivals.groups_refused(Cutoff.at(:exempt))
  @calm_run.intervals == @calm_run.held
    or @cutoff == Cutoff.open()
    or 0 < refused <= all - @calm_run.fewest_groups_opened()
}

// This holds after any sequence of calls, and so for any traffic.
pub proof fn everyone_gets_back_in(shedder: Shedder) {
  spec run = shedder.controller.calm_run
  spec importances = shedder.arrivals.importances_seen()
  spec is_open = shedder.cutoff() == Cutoff.open()

  claim run.held <= 128
  claim if run.intervals >= 256 * max(importances, 1) + run.held { is_open }
  claim if run.roomy >= 128 + importances + run.held { is_open }
  claim if run.roomy >= 64 + run.held and importances <= 8 { is_open }
  claim if run.roomy >= 23 + run.held and importances <= 1 { is_open }

  shedder.arrivals.each_importance_has_256_groups()
}
