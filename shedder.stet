// Sheds load by priority, so that overload turns away the same few users consistently.

pub module

// A server shares this package's state among its requests, where a panic would end the process.
must only panic explicitly

part recovery

import ./cutoff as cutoffs
import ./departures { Departures }
import ./groups
import ./histogram { Histogram, Stride }
import ./hold { Holds }
import ./policy { Strain }
import ./rank as ranks { Position }

pub type Importance = ranks.Importance
pub type Group = ranks.Group
pub type Rank = ranks.Rank
pub type Cutoff = cutoffs.Cutoff
pub type Period = groups.Period
pub type Groups = groups.Groups
pub type Delay = policy.Delay
pub type Percent = policy.Percent
pub type Tolerance = policy.Tolerance
pub type Settings = policy.Settings
pub type Traffic = policy.Traffic
pub type Load = policy.Load

// Guards one queue. Call `admit` as each request arrives, `report_delay` as work on it starts,
// `report_drop` if it's dropped instead, and `end_interval` on a timer. To share it among tasks or
// cores, make a locked port of it.
pub port type Shedder {
  pub readonly settings: Settings,
  current: Cutoff = Cutoff.open(),
  arrivals: Histogram = Histogram.new(),
  departures: Departures = Departures {},
  stride: Stride = 1,
  strain: Strain = :unstrained,

  // The most requests that started in an interval of the latest overload. Its last interval alone
  // would be too low, since the queue may have run dry partway through.
  known_capacity: Size = 0,
  holds: Holds = Holds {},

  // recovery.stet uses this to bound the time that it takes for everyone to get back in.
  calm_run: ProofOnly<CalmRun> = proof_only(CalmRun {}),
}
  claim @departures.started_promptly <= @departures.started
  claim 0 <= @calm_run.roomy <= @calm_run.intervals and @stride > min(@calm_run.intervals, 255)
  claim 0 <= @calm_run.held <= min(@calm_run.intervals, 128 - @holds.time_left())
  claim @holds.time_left() == 0 or @calm_run.held == @calm_run.intervals
  claim @is_recovering_on_time()

  // A held group is never let in.
  claim if @holds.latest is some(hold) and hold.left > 0 {
    not @current.admits(Rank.at_position(hold.position))
  }

  // Each field changes only in the methods that claim how it does.
  claim every pub method except [end_interval, end_timed_interval] { @current == old @current }
  claim every pub method except [admit, end_interval, end_timed_interval] {
    identical(@arrivals, old @arrivals)
  }
  claim every pub method except [report_delay, report_drop, end_interval, end_timed_interval] {
    @departures == old @departures
  }
  claim every pub method except [end_interval, end_timed_interval] {
    @stride == old @stride
      and @strain == old @strain
      and @known_capacity == old @known_capacity
      and @holds == old @holds
      and @calm_run == old @calm_run
  }
  claim every pub method { @settings == old @settings }

// Whether nothing has been counted in this interval yet.
spec fn Shedder.is_interval_empty(self) -> Bool {
  @arrivals.total == 0 and @departures == Departures {}
}

pub fn Shedder.new(settings: Settings = Settings {}) -> Shedder {
  claim never panics
  claim result.cutoff() == Cutoff.open()
  claim result.settings == settings and result.is_interval_empty()
  claim result.strain is :unstrained and result.known_capacity == 0
  claim result.holds.latest is none and result.holds.calm_cutoff == Cutoff.open()
  claim every importance: Importance { not result.arrivals.has_seen(importance) }
  claim every position: Position { result.arrivals.last_size_at(position) == 0 }

  Shedder { settings }
}

// Send this with each response, including refusals, so that callers can refuse doomed work early.
pub fn Shedder.cutoff(self) -> Cutoff { @current }

// Counts an arrival, and returns whether it may join the queue.
pub fn Shedder.admit(edit self, rank: Rank) -> Bool {
  claim result == @cutoff().admits(rank)
  claim if rank is :exempt { result }
  claim @arrivals.total == old @arrivals.total + 1
  claim every cutoff: Cutoff {
    @arrivals.refusals(cutoff) == (old @arrivals).refusals(cutoff) + Int(not cutoff.admits(rank))
  }

  claim every importance: Importance {
    @arrivals.has_seen(importance)
      == ((old @arrivals).has_seen(importance) or (rank is :ordinary(own, _) and own == importance))
  }

  claim every position: Position {
    @arrivals.last_size_at(position) == (old @arrivals).last_size_at(position)
  }

  @arrivals.record(rank)
  proof @arrivals.groups_only_grow(old @arrivals, @current)
  @current.admits(rank)
}

// Reports how long a request waited before work on it started. Report every one, exempt or not, and
// not a sample, since the number of reports is taken as what the service can get through.
pub fn Shedder.report_delay(edit self, delay: Delay) {
  spec before = old @departures

  claim @departures.started == before.started + 1 and @departures.dropped == before.dropped
  claim @departures.started_promptly
    == before.started_promptly + Int(delay <= @settings.target_delay)

  // A Duration stops at 2^60 microseconds, which is some 36,000 years.
  claim @departures.total_delay.micros()
    == min(before.total_delay.micros() + delay.micros(), 1 << 60)

  @departures.started += 1
  if delay <= @settings.target_delay { @departures.started_promptly += 1 }
  @departures.total_delay += delay
}

// Reports that an admitted request will never start, because the queue was full or it waited too
// long. A request that `admit` refused isn't a drop.
pub fn Shedder.report_drop(edit self) {
  spec before = old @departures

  claim @departures.dropped == before.dropped + 1
  claim @departures == Departures { ..before, dropped: @departures.dropped }

  @departures.dropped += 1
}

// Moves the cutoff and starts a new interval. Returns what happened in the one that ended.
pub fn Shedder.end_interval(edit self) -> Traffic {
  claim terminates
  claim never panics
  claim not result.is_loss_excused

  @end_timed_interval(is_mostly_idle: false)
}

// The same for a RequestQueue, which has a clock, and so knows whether it was mostly idle.
internal fn Shedder.end_timed_interval(edit self, is_mostly_idle: Bool) -> Traffic {
  spec before = old @current
  spec arrivals = old @arrivals
  spec its_room = (old @settings).room_to_grow(result, old @known_capacity)
  spec its_floor = (old @holds).floor(arrivals, its_room)
  spec had_time_to_spare = is_mostly_idle and (old @departures).started > 0
  spec is_over_tolerance =
    (old @settings).is_lossy((old @departures).dropped, (old @departures).started)
  spec is_lossy = is_over_tolerance and not had_time_to_spare
  spec is_slow = result.delay is some(mean) and mean > (old @settings).target_delay
  spec has_kept_up = (old @departures).started_promptly > max(result.admitted - result.started, 0)
  spec has_queue_grown = result.admitted > result.started + result.dropped

  claim terminates
  claim never panics
  claim result.arrived == arrivals.total
  claim result.admitted == arrivals.total - arrivals.refusals(before)
  claim result.started == (old @departures).started and result.dropped == (old @departures).dropped
  claim result.is_loss_sustained == (is_lossy and (old @strain) is not :unstrained)
  claim result.is_delay_excused == (is_slow and (has_kept_up or had_time_to_spare))
  claim result.is_loss_excused == (is_over_tolerance and had_time_to_spare)
  claim result.delay == (old @departures).mean_delay()

  claim @is_interval_empty() and @arrivals.remembers(arrivals, before)
  claim if @settings.load(result) is :stalled { @cutoff() == before }

  // Overload never lets in a request that was being refused. Nor does any long delay while the
  // queue is growing.
  claim if is_slow and (not (has_kept_up or had_time_to_spare) or has_queue_grown) {
    every rank: Rank { before.admits(rank) or not @cutoff().admits(rank) }
  }

  // Nor does a lossy interval, whatever its kind.
  claim if is_lossy {
    every rank: Rank { before.admits(rank) or not @cutoff().admits(rank) }
  }

  // A service that got through all that it admitted, and had no standing queue, never sheds more.
  claim if result.started >= result.admitted
      and result.dropped == 0
      and (old @departures).started_promptly > 0 {
    @settings.load(result) is :calm
  }

  // Nor does one with time to spare, whatever it dropped.
  claim if had_time_to_spare {
    @settings.load(result) is :calm or (has_queue_grown and @cutoff() == before)
  }

  // It sheds the needed amount, or else all that it can, and no nearer cutoff would have.
  claim if @settings.load(result) is :overloaded {
    arrivals.is_nearest_to_shed(@settings.amount_to_shed(result), from: before, to: @cutoff())
  }

  claim if @settings.load(result) is :calm {
    @cutoff().lowest_admitted().is_below(before.lowest_admitted()) or @cutoff() == its_floor
  }

  // It lets in all that the stride, the room and any hold allow, and no more.
  claim if @settings.load(result) is :calm {
    arrivals.is_furthest_within_limits(
      its_room,
      old @stride,
      from: before,
      to: @cutoff(),
      floor: its_floor,
    )
  }

  // Whoever a calm interval refuses, though it had the stride and the room for them, is at or below
  // a group that was being held.
  claim if @settings.load(result) is :calm {
    every rank: Rank {
      if not @cutoff().admits(rank)
          and arrivals.is_within_limits(its_room, old @stride, from: before, to: Cutoff.at(rank)) {
        (old @holds).latest is some(hold)
          and hold.left > 0
          and not Rank.at_position(hold.position).is_below(rank)
      }
    }
  }

  claim @holds == match @settings.load(result) {
    :overloaded => (old @holds).after_overload(arrivals, result.admitted, before, to: @cutoff())
    :calm => (old @holds).after_calm(arrivals, its_room, before)
    :stalled => old @holds
  }

  claim @stride == match @settings.load(result) {
    :overloaded => 1
    :calm => policy.next_stride(old @stride, result, old @known_capacity)
    :stalled => old @stride
  }

  claim every importance: Importance {
    @arrivals.has_seen(importance) == arrivals.has_seen(importance)
  }

  // A new overload replaces the known capacity, and one that goes on can only raise it.
  claim (@strain is :overloaded) == match @settings.load(result) {
    :overloaded => true
    :calm => false
    :stalled => (old @strain) is :overloaded
  }

  claim @known_capacity == match @settings.load(result) {
    :overloaded if (old @strain) is :overloaded => max(old @known_capacity, result.started)
    :overloaded => result.started
    :calm | :stalled => old @known_capacity
  }

  claim (@strain is not :unstrained) == match @settings.load(result) {
    :overloaded => true
    :calm => false
    :stalled => is_lossy or (old @strain) is not :unstrained
  }

  // Every calm interval counts toward recovery.
  claim match @settings.load(result) {
    :overloaded => @calm_run == CalmRun {}
    :calm => @calm_run == (old @calm_run).extended(
      is_roomy: arrivals.has_room_for_stride(its_room, old @stride, from: before),
      is_held: its_floor != Cutoff.open(),
    )
    :stalled => @calm_run == old @calm_run
  }

  verdict = @settings.judge(@counted(), @departures.started_promptly, is_mostly_idle, @strain)
  traffic = verdict.traffic
  cutoff_in_force = @current
  match verdict.load {
    :overloaded => {
      @current = @arrivals.tighten(@current, @settings.amount_to_shed(traffic))
      @holds = @holds.after_overload(@arrivals, traffic.admitted, cutoff_in_force, to: @current)
      if @strain is not :overloaded or traffic.started > @known_capacity {
        @known_capacity = traffic.started
      }

      @stride = 1
      @calm_run = proof_only(CalmRun {})
    }
    :calm => {
      room = @settings.room_to_grow(traffic, @known_capacity)
      floor = @holds.floor(@arrivals, room)
      @calm_run = proof_only(
        @calm_run.extended(
          is_roomy: @arrivals.has_room_for_stride(room, @stride, from: @current),
          is_held: floor != Cutoff.open(),
        )
      )
      @current = @arrivals.loosen(@current, room, @stride, floor)
      @holds = @holds.after_calm(@arrivals, room, cutoff_in_force)
      @stride = policy.next_stride(@stride, traffic, @known_capacity)
    }
    :stalled => {}
  }

  @strain = verdict.strain
  @arrivals.roll_over(cutoff_in_force)
  @departures = Departures {}
  traffic
}

fn Shedder.counted(self) -> Traffic {
  Traffic {
    arrived: @arrivals.total,
    admitted: @arrivals.total - @arrivals.refused_by(@current),
    started: @departures.started,
    delay: @departures.mean_delay(),
    dropped: @departures.dropped,
  }
}

// Nothing calls this. It's here to prove that only a full count can make these calls panic.
fn Shedder.prove_counting_never_panics(edit self, rank: Rank, delay: Delay) {
  require @arrivals.total < 1 << 56
  require @departures.started < 1 << 56 and @departures.dropped < 1 << 56

  claim never panics

  _ = @admit(rank)
  @report_delay(delay)
  @report_drop()
}
