// Remembers the cutoffs of the services that a program calls, so that it can refuse doomed work
// before it starts.

pub module

must only panic explicitly

import ./shedder { Cutoff, Period, Rank }

type Report { cutoff: Cutoff, heard_at: MonotonicTime }

// A report expires after `max_age`. Otherwise a strict cutoff could stop every call to a service,
// and with them the responses that would say it has recovered.
pub port type Downstreams { pub readonly max_age: Period, reports: Map<Text, Report> = Map() }
  claim every pub method { @max_age == old @max_age }

  // A cutoff is held against a service only if it was recorded for that service.
  claim every pub method except [record] {
    every service, report in @reports { (old @reports).get(service) == report }
  }

  // A service's older report never replaces its newer one.
  claim every pub method {
    every service, report in @reports {
      if (old @reports).get(service) is some(before) { report.heard_at >= before.heard_at }
    }
  }

pub fn Downstreams.new(max_age: Period = 3s) -> Downstreams {
  claim never panics
  claim result.max_age == max_age and result.reports.is_empty()

  Downstreams { max_age }
}

// Records the cutoff that came with a service's response, in place of its last one. It's ignored if
// that one's time is later, since responses can be recorded out of order.
pub fn Downstreams.record(edit self, service: Str, cutoff: Cutoff, now: MonotonicTime) {
  spec is_older = (old @reports).get(service) is some(kept) and now < kept.heard_at

  claim never panics
  claim every later: MonotonicTime {
    @cutoff_of(service, later)
      == if is_older {
        (old self).cutoff_of(service, later)
      } else if later - now < @max_age {
        cutoff
      } else {
        Cutoff.open()
      }
  }

  claim every other: Text {
    other == service or @reports.get(other) == (old @reports).get(other)
  }

  if @reports.get(service) is some(last) and now < last.heard_at { return }
  @reports[service] = Report { cutoff, heard_at: now }
}

// A service that hasn't been heard from lately is taken to admit everything.
pub fn Downstreams.cutoff_of(self, service: Str, now: MonotonicTime) -> Cutoff {
  claim never panics
  claim @reports.has(service) or result == Cutoff.open()
  claim if @reports.get(service) is some(last) {
    result == if now - last.heard_at < @max_age { last.cutoff } else { Cutoff.open() }
  }

  report = @reports.get(service) else return Cutoff.open()
  if report.is_fresh(@max_age, now) { report.cutoff } else { Cutoff.open() }
}

// The cutoff for work that needs every one of these services.
pub fn Downstreams.cutoff_for(self, services: [Str], now: MonotonicTime) -> Cutoff {
  claim never panics
  claim every rank: Rank {
    result.admits(rank) == every service in services { @cutoff_of(service, now).admits(rank) }
  }

  var combined = Cutoff.open()
  for service in services { combined = combined.stricter(@cutoff_of(service, now)) }
  combined
}

// Frees the expired reports. Only a program whose services' names keep changing needs to call this.
pub fn Downstreams.forget_expired(edit self, now: MonotonicTime) {
  claim never panics
  claim every _, report in @reports { now - report.heard_at < @max_age }

  // No answer changes, now or later.
  claim every service: Text, later: MonotonicTime {
    later < now or @cutoff_of(service, later) == (old self).cutoff_of(service, later)
  }

  @reports.retain((_, report) => report.is_fresh(@max_age, now))
}

fn Report.is_fresh(self, max_age: Period, now: MonotonicTime) -> Bool { now - @heard_at < max_age }
