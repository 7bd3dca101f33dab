// Sheds load by priority, so that overload turns away the same few users consistently.

pub module

// A server shares this package's state among its requests, where a panic would end the process.
must only panic explicitly

part controller, recovery

import ./cutoff as cutoffs
import ./departures { Departures }
import ./groups
import ./histogram { Histogram, Stride }
import ./hold { Holds }
import ./policy { Strain, Verdict }
import ./rank as ranks { Position }

pub type Importance = ranks.Importance
pub type Group = ranks.Group
pub type Rank = ranks.Rank
pub type Cutoff = cutoffs.Cutoff
pub type Period = groups.Period
pub type Groups = groups.Groups
pub type Delay = policy.Delay
pub type Percent = policy.Percent
pub type Tolerance = policy.Tolerance
pub type Settings = policy.Settings
pub type Traffic = policy.Traffic
pub type Load = policy.Load

// Guards one queue. Call `admit` as each request arrives, `report_delay` as work on it starts,
// `report_drop` if it's dropped instead, and `end_interval` on a timer. To share it among tasks or
// cores, make a locked port of it.
pub port type Shedder {
  pub readonly settings: Settings,

  // What's been counted in this interval.
  arrivals: Histogram = Histogram.new(),
  departures: Departures = Departures {},

  // What the earlier ones have led to.
  strain: Strain = :unstrained,
  controller: Controller = Controller {},
}
  claim @departures.started_promptly <= @departures.started
  claim @controller.is_calm_run_in_step() and @controller.is_recovering_on_time(@arrivals)

  // Each field changes only in the methods that claim how it does.
  claim every pub method except [admit, end_interval, end_timed_interval] {
    identical(@arrivals, old @arrivals)
  }
  claim every pub method except [report_delay, report_drop, end_interval, end_timed_interval] {
    @departures == old @departures
  }
  claim every pub method except [end_interval, end_timed_interval] {
    @strain == old @strain and identical(@controller, old @controller)
  }
  claim every pub method { @settings == old @settings }

// Whether nothing has been counted in this interval yet.
spec fn Shedder.is_interval_empty(self) -> Bool {
  @arrivals.total == 0 and @departures == Departures {}
}

pub fn Shedder.new(settings: Settings = Settings {}) -> Shedder {
  claim never panics
  claim result.cutoff() == Cutoff.open()
  claim result.settings == settings and result.is_interval_empty()
  claim result.strain is :unstrained and result.controller.known_capacity == 0
  claim result.controller.holds.latest is none
  claim result.controller.holds.calm_cutoff == Cutoff.open()
  claim every importance: Importance { not result.arrivals.has_seen(importance) }
  claim every position: Position { result.arrivals.last_size_at(position) == 0 }

  Shedder { settings }
}

// Send this with each response, including refusals, so that callers can refuse doomed work early.
pub fn Shedder.cutoff(self) -> Cutoff { @controller.cutoff }

// Counts an arrival, and returns whether it may join the queue.
pub fn Shedder.admit(edit self, rank: Rank) -> Bool {
  claim result == @cutoff().admits(rank)
  claim if rank is :exempt { result }
  claim @arrivals.total == old @arrivals.total + 1
  claim every cutoff: Cutoff {
    @arrivals.refusals(cutoff) == (old @arrivals).refusals(cutoff) + Int(not cutoff.admits(rank))
  }

  claim every importance: Importance {
    @arrivals.has_seen(importance)
      == ((old @arrivals).has_seen(importance) or (rank is :ordinary(own, _) and own == importance))
  }

  claim every position: Position {
    @arrivals.last_size_at(position) == (old @arrivals).last_size_at(position)
  }

  @arrivals.record(rank)
  proof @arrivals.groups_only_grow(old @arrivals, @controller.cutoff)
  @controller.cutoff.admits(rank)
}

// Reports how long a request waited before work on it started. Report every one, exempt or not, and
// not a sample, since the number of reports is taken as what the service can get through.
pub fn Shedder.report_delay(edit self, delay: Delay) {
  spec before = old @departures

  claim @departures.started == before.started + 1 and @departures.dropped == before.dropped
  claim @departures.started_promptly
    == before.started_promptly + Int(delay <= @settings.target_delay)

  // A Duration stops at 2^60 microseconds, which is some 36,000 years.
  claim @departures.total_delay.micros()
    == min(before.total_delay.micros() + delay.micros(), 1 << 60)

  @departures.started += 1
  if delay <= @settings.target_delay { @departures.started_promptly += 1 }
  @departures.total_delay += delay
}

// Reports that an admitted request will never start, because the queue was full or it waited too
// long. A request that `admit` refused isn't a drop.
pub fn Shedder.report_drop(edit self) {
  spec before = old @departures

  claim @departures.dropped == before.dropped + 1
  claim @departures == Departures { ..before, dropped: @departures.dropped }

  @departures.dropped += 1
}

// Moves the cutoff and starts a new interval. Returns what happened in the one that ended.
pub fn Shedder.end_interval(edit self) -> Traffic {
  claim terminates
  claim never panics
  claim @follows(old self, result, is_mostly_idle: false)
  claim @settings.load(result) is :calm or @admits_no_more_than(old self)

  @end_timed_interval(is_mostly_idle: false)
}

// The same for a RequestQueue, which has a clock, and so knows whether it was mostly idle.
internal fn Shedder.end_timed_interval(edit self, is_mostly_idle: Bool) -> Traffic {
  claim terminates
  claim never panics
  claim @follows(old self, result, is_mostly_idle)
  claim @settings.load(result) is :calm or @admits_no_more_than(old self)

  Verdict { traffic, load, strain } =
    @settings.judge(@counted(), @departures.started_promptly, is_mostly_idle, @strain)
  controller = match load {
    :overloaded => @controller.after_overload(@settings, @arrivals, traffic, @strain)
    :calm => @controller.after_calm(@settings, @arrivals, traffic)
    :stalled => @controller
  }

  @arrivals.roll_over(@controller.cutoff)
  @departures = Departures {}
  @strain = strain
  @controller = controller
  traffic
}

// Whether ending the interval of `before` gives this shedder and this traffic. This only joins the
// steps together. Each rule is claimed by the step that carries it out.
spec fn Shedder.follows(self, before: Shedder, traffic: Traffic, is_mostly_idle: Bool) -> Bool {
  Shedder { settings, arrivals, departures, strain, controller } = before
  verdict = settings.judge(before.counted(), departures.started_promptly, is_mostly_idle, strain)
  moved = match settings.load(traffic) {
    :overloaded => controller.after_overload(settings, arrivals, traffic, strain)
    :calm => controller.after_calm(settings, arrivals, traffic)
    :stalled => controller
  }

  traffic == verdict.traffic
    and @strain == verdict.strain
    and identical(@controller, moved)
    and @is_interval_empty()
    and @arrivals.remembers(arrivals, before.cutoff())
    and every importance: Importance {
      @arrivals.has_seen(importance) == arrivals.has_seen(importance)
    }
}

spec fn Shedder.admits_no_more_than(self, before: Shedder) -> Bool {
  every rank: Rank { before.cutoff().admits(rank) or not @cutoff().admits(rank) }
}

// This interval's traffic, before it's judged.
fn Shedder.counted(self) -> Traffic {
  claim terminates
  claim never panics
  claim result.arrived == @arrivals.total
  claim result.admitted == @arrivals.total - @arrivals.refusals(@cutoff())
  claim result.started == @departures.started and result.dropped == @departures.dropped
  claim result.delay == @departures.mean_delay()

  Traffic {
    arrived: @arrivals.total,
    admitted: @arrivals.total - @arrivals.refused_by(@controller.cutoff),
    started: @departures.started,
    delay: @departures.mean_delay(),
    dropped: @departures.dropped,
  }
}

// Nothing calls this. It's here to prove that only a full count can make these calls panic.
fn Shedder.prove_counting_never_panics(edit self, rank: Rank, delay: Delay) {
  require @arrivals.total < 1 << 56
  require @departures.started < 1 << 56 and @departures.dropped < 1 << 56

  claim never panics

  _ = @admit(rank)
  @report_delay(delay)
  @report_drop()
}
