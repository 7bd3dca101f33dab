// Judges an interval: what a burst excuses, and whether it was calm, overloaded or stalled.

part of policy

// What happened in one interval.
pub data Traffic {
  arrived: Size,
  admitted: Size,

  // The requests that left the queue to be worked on, whenever they were admitted.
  started: Size,

  // The mean queueing delay of those, or none if there weren't any.
  delay: Delay?,

  // The requests that were admitted, in this interval or an earlier one, and then dropped.
  dropped: Size = 0,

  // Whether it was lossy, and an earlier interval was lossy or overloaded, with no calm one since.
  is_loss_sustained: Bool = false,

  // Whether the mean delay was above the target, but is put down to a burst and not an overload.
  is_delay_excused: Bool = false,

  // The same for drops that were over the tolerance. Only a RequestQueue can tell.
  is_loss_excused: Bool = false,
}

// An interval is stalled if it admitted requests but started none, so that there's no delay to
// read. So is a lossy one that may have been just a short pause, and one whose burst left a longer
// queue behind, since that may be the start of an overload.
pub type Load = calm | overloaded | stalled

// The worst that any interval has been since the last calm one.
internal type Strain = unstrained | lossy | overloaded

// All that's decided about an interval. Its strain is what the next one starts with.
internal data Verdict { traffic: Traffic, load: Load, strain: Strain }

// Judges an interval that began under `strain`. It reads only the counts and the delay of
// `counted`, and works out the rest.
internal fn Settings.judge(
  self,
  counted: Traffic,
  started_promptly: Size,
  is_mostly_idle: Bool,
  strain: Strain,
) -> Verdict {
  proved require started_promptly <= counted.started
  proved require (counted.delay is none) == (counted.started == 0)

  spec was_slow = counted.delay is some(mean) and mean > @target_delay
  spec was_over_tolerance =
    100 * counted.dropped > @tolerance_percent * (counted.dropped + counted.started)
  spec kept_up = started_promptly > max(counted.admitted - counted.started, 0)
  spec had_spare_time = is_mostly_idle and counted.started > 0
  spec was_lossy = was_over_tolerance and not had_spare_time
  spec queue_grew = counted.admitted > counted.started + counted.dropped

  claim never panics
  claim result.load == @load(result.traffic)
  claim result.traffic == Traffic {
    ..counted,
    is_loss_sustained: was_lossy and strain is :lossy | :overloaded,
    is_delay_excused: was_slow and (kept_up or had_spare_time),
    is_loss_excused: was_over_tolerance and had_spare_time,
  }

  // Only a calm interval loosens the cutoff. A lossy one is never calm, and nor is a slow one that
  // has no excuse, or whose queue grew.
  claim if was_lossy { result.load is not :calm }
  claim if was_slow and (not (kept_up or had_spare_time) or queue_grew) { result.load is not :calm }

  // A service that got through all that it admitted, and had no standing queue, never sheds more.
  claim if counted.started >= counted.admitted and counted.dropped == 0 and started_promptly > 0 {
    result.load is :calm
  }

  // Nor does one with time to spare, whatever it dropped.
  claim if had_spare_time {
    result.load is :calm or (queue_grew and result.load is :stalled)
  }

  // A stall neither starts nor ends an overload, but a lossy one is remembered.
  claim match result.load {
    :overloaded => result.strain is :overloaded
    :calm => result.strain is :unstrained
    :stalled if was_lossy and strain is not :overloaded => result.strain is :lossy
    :stalled => result.strain == strain
  }

  is_slow = @is_slow(counted.delay)
  is_over_tolerance = @is_over_tolerance(counted.dropped, counted.started)

  // A request that starts promptly shows that there was no standing queue. An overload begins with
  // a few of those too, but falls behind by more.
  has_kept_up = started_promptly > max(counted.admitted - counted.started, 0)

  // If nothing started, the workers may be gone and not idle.
  had_time_to_spare = is_mostly_idle and counted.started > 0
  is_lossy = is_over_tolerance and not had_time_to_spare
  traffic = Traffic {
    ..counted,
    is_loss_sustained: is_lossy and strain is not :unstrained,
    is_delay_excused: is_slow and (has_kept_up or had_time_to_spare),
    is_loss_excused: is_over_tolerance and had_time_to_spare,
  }

  load = load_of(traffic, is_slow, is_lossy)
  Verdict { traffic, load, strain: next_strain(strain, load, is_lossy) }
}

fn load_of(traffic: Traffic, is_slow: Bool, is_lossy: Bool) -> Load {
  if is_slow and not traffic.is_delay_excused { return :overloaded }
  if is_lossy {
    return if traffic.started > 0 and traffic.is_loss_sustained { :overloaded } else { :stalled }
  }

  if traffic.is_delay_excused and traffic.admitted - traffic.started > traffic.dropped {
    return :stalled
  }

  // A cutoff that admits nothing causes no reports, so it would never loosen if it waited for one.
  if traffic.delay is none and traffic.admitted > 0 { :stalled } else { :calm }
}

fn next_strain(strain: Strain, load: Load, is_lossy: Bool) -> Strain {
  match load {
    :calm => :unstrained
    :overloaded => :overloaded
    :stalled => if is_lossy and strain is :unstrained { :lossy } else { strain }
  }
}

fn Settings.is_slow(self, mean_delay: Delay?) -> Bool {
  mean_delay is some(mean) and mean > @target_delay
}

fn Settings.is_over_tolerance(self, dropped: Size, started: Size) -> Bool {
  claim result == (100 * dropped > @tolerance_percent * (dropped + started))

  // The drops are all on one side, since a product of the sum could overflow.
  dropped * (100 - @tolerance_percent) > started * @tolerance_percent
}

// Whether an interval was lossy. Pass its `dropped`, `started` and `is_loss_excused`.
pub fn Settings.is_lossy(self, dropped: Size, started: Size, is_excused: Bool = false) -> Bool {
  claim result == (not is_excused and 100 * dropped > @tolerance_percent * (dropped + started))

  not is_excused and @is_over_tolerance(dropped, started)
}

// Which kind of interval it was, given what `end_interval` returned.
pub fn Settings.load(self, traffic: Traffic) -> Load {
  spec is_slow = traffic.delay is some(delay) and delay > @target_delay
  spec is_lossy = @is_lossy(traffic.dropped, traffic.started, traffic.is_loss_excused)
  spec has_queue_grown = traffic.admitted > traffic.started + traffic.dropped

  claim never panics
  claim (result is :overloaded)
    == ((is_slow and not traffic.is_delay_excused)
      or (is_lossy and traffic.started > 0 and traffic.is_loss_sustained))
  claim (result is :stalled)
    == (result is not :overloaded
      and (is_lossy
        or (traffic.is_delay_excused and has_queue_grown)
        or (traffic.delay is none and traffic.admitted > 0)))

  load_of(
    traffic,
    is_slow: @is_slow(traffic.delay),
    is_lossy: @is_lossy(traffic.dropped, traffic.started, traffic.is_loss_excused),
  )
}
