// Decides whether an interval was overloaded, and how much to shed or let back in.

import ./groups { Period }
import ./histogram { Stride }
import ./rank { group_count }

pub type Delay = Duration where it >= 0s
pub type Percent = Int where 1 <= it <= 100
pub type Tolerance = Int where 0 <= it <= 100

pub data Settings {
  // An interval is overloaded if its mean queueing delay is above this, unless a burst excuses it.
  target_delay: Delay = 20ms,

  // How soon to work off the delay that's above the target. Keep it to two intervals or more, or
  // the cutoff will overshoot.
  drain_time: Period = 2s,

  // The most of its admitted requests that one interval may shed. This limits the harm of one
  // misleading interval, such as one in which the process was paused.
  max_shed_percent: Percent = 50,

  // How much one calm interval may add to its admitted requests, to find out if more will fit.
  growth_percent: Percent = 5,

  // An interval is lossy if its drops are more than this percent of its drops and starts together,
  // unless a burst excuses them.
  tolerance_percent: Tolerance = 2,
}

// What happened in one interval.
pub data Traffic {
  arrived: Size,
  admitted: Size,

  // The requests that left the queue to be worked on, whenever they were admitted.
  started: Size,

  // The mean queueing delay of those, or none if there weren't any.
  delay: Delay?,

  // The requests that were admitted, in this interval or an earlier one, and then dropped.
  dropped: Size = 0,

  // Whether it was lossy, and an earlier interval was lossy or overloaded, with no calm one since.
  is_loss_sustained: Bool = false,

  // Whether the mean delay was above the target, but is put down to a burst and not an overload.
  is_delay_excused: Bool = false,

  // The same for drops that were over the tolerance. Only a RequestQueue can tell.
  is_loss_excused: Bool = false,
}

// An interval is stalled if it admitted requests but started none, so that there's no delay to
// read. So is a lossy one that may have been just a short pause, and one whose burst left a longer
// queue behind, since that may be the start of an overload.
pub type Load = calm | overloaded | stalled

pub fn Settings.is_lossy(self, dropped: Size, started: Size, is_excused: Bool = false) -> Bool {
  claim result == (not is_excused and 100 * dropped > @tolerance_percent * (dropped + started))

  // The drops are all on one side, since a product of the sum could overflow.
  not is_excused and dropped * (100 - @tolerance_percent) > started * @tolerance_percent
}

// Whether the service kept up with an interval's requests, however long some of them waited. One
// that starts promptly, which is within the target delay, shows that there was no standing queue.
// An overload begins with a few of those too, but falls behind by more.
internal fn has_kept_up(admitted: Size, started: Size, started_promptly: Size) -> Bool {
  started_promptly > max(admitted - started, 0)
}

pub fn Settings.load(self, traffic: Traffic) -> Load {
  spec is_slow = traffic.delay is some(delay) and delay > @target_delay
  spec is_lossy = @is_lossy(traffic.dropped, traffic.started, traffic.is_loss_excused)
  spec has_queue_grown = traffic.admitted > traffic.started + traffic.dropped

  claim never panics
  claim (result is :overloaded)
    == ((is_slow and not traffic.is_delay_excused)
      or (is_lossy and traffic.started > 0 and traffic.is_loss_sustained))
  claim (result is :stalled)
    == (result is not :overloaded
      and (is_lossy
        or (traffic.is_delay_excused and has_queue_grown)
        or (traffic.delay is none and traffic.admitted > 0)))

  if traffic.delay is some(delay) and delay > @target_delay and not traffic.is_delay_excused {
    return :overloaded
  }

  if @is_lossy(traffic.dropped, traffic.started, traffic.is_loss_excused) {
    return if traffic.started > 0 and traffic.is_loss_sustained { :overloaded } else { :stalled }
  }

  if traffic.is_delay_excused and traffic.admitted - traffic.started > traffic.dropped {
    return :stalled
  }

  // A cutoff that admits nothing causes no reports, so it would never loosen if it waited for one.
  if traffic.delay is none and traffic.admitted > 0 { :stalled } else { :calm }
}

// How many fewer requests to admit after an overloaded interval. The workers were busy, so the
// number that started is what the service can take. Aiming at that, and not at a share of what was
// admitted, keeps a long backlog from tightening the cutoff again and again as it drains.
internal fn Settings.amount_to_shed(self, traffic: Traffic) -> Size {
  claim result * 100 < traffic.admitted * @max_shed_percent + 100

  // What's left fits the service, unless the limit on one move is in the way.
  claim traffic.admitted - result <= traffic.started
    or result * 100 >= traffic.admitted * @max_shed_percent

  // However long the delay, it never aims below half of what the service got through.
  claim result == 0 or 2 * (traffic.admitted - result) >= traffic.started

  // It leaves no more of the service idle than the excess delay's share of the drain time. So a
  // delay that's barely over the target turns away only what the service couldn't get through.
  spec spare = traffic.started - (traffic.admitted - result)
  spec backlog = traffic.started * @excess_micros(traffic)

  claim result == 0 or spare * @drain_time.micros() <= backlog

  // Nor does it leave less than that, rounded down, unless one of the limits is reached.
  claim (spare + 1) * @drain_time.micros() > backlog
    or (spare + 1) * @drain_time.micros() > traffic.started * (@drain_time.micros() / 2)
    or result * 100 >= traffic.admitted * @max_shed_percent

  wanted = traffic.started - @kept_for_backlog(traffic)
  limit = (traffic.admitted * @max_shed_percent).ceil_div(100)
  min(max(traffic.admitted - wanted, 0), limit)
}

// How far the mean delay is above the target.
spec fn Settings.excess_micros(self, traffic: Traffic) -> Int {
  if traffic.delay is some(delay) { max(delay.micros() - @target_delay.micros(), 0) } else { 0 }
}

// The part of the service's capacity that works off the excess delay within the drain time. It's at
// most half, so that the most important requests keep their place.
fn Settings.kept_for_backlog(self, traffic: Traffic) -> Size {
  claim 2 * result <= traffic.started

  delay = traffic.delay else return 0
  drain_micros = @drain_time.micros()
  excess_micros = (delay - @target_delay).micros().clamp(0, drain_micros / 2)
  Int(i128(traffic.started) * excess_micros / drain_micros)
}

// How many more requests there's room for after a calm interval. Working off a backlog leaves the
// cutoff well short of the capacity that the overload showed, so half of that gap is offered at
// once.
internal fn Settings.room_to_grow(self, traffic: Traffic, known_capacity: Size) -> Size {
  spec unused = known_capacity - traffic.admitted
  spec growth = traffic.admitted * @growth_percent

  claim result * 100 <= growth or result * 2 <= unused
  claim (result + 1) * 100 > growth and (result + 1) * 2 > unused

  max(traffic.admitted * @growth_percent / 100, (known_capacity - traffic.admitted) / 2)
}

// The stride after a calm interval. It grows slowly near the service's capacity, so that few users
// see their answer change, and doubles while a tenth of that capacity is going unused.
internal fn next_stride(stride: Stride, traffic: Traffic, known_capacity: Size) -> Stride {
  spec unused = known_capacity - traffic.admitted

  claim result > stride or result == group_count
  claim if unused * 10 > known_capacity {
    result == min(2 * stride, group_count)
  } else {
    result <= stride + 1
  }

  is_underused = traffic.admitted * 10 < known_capacity * 9
  min(if is_underused { stride * 2 } else { stride + 1 }, group_count)
}
