// The settings, and how much they say to shed or let back in after an interval.

part verdict

import ./groups { Period }
import ./histogram { Stride }
import ./rank { group_count }

pub type Delay = Duration where it >= 0s
pub type Percent = Int where 1 <= it <= 100
pub type Tolerance = Int where 0 <= it <= 100

pub data Settings {
  // An interval is overloaded if its mean queueing delay is above this, unless a burst excuses it.
  target_delay: Delay = 20ms,

  // How soon to work off the delay that's above the target. Keep it to two intervals or more, or
  // the cutoff will overshoot.
  drain_time: Period = 2s,

  // The most of its admitted requests that one interval may shed. This limits the harm of one
  // misleading interval, such as one in which the process was paused.
  max_shed_percent: Percent = 50,

  // How much one calm interval may add to its admitted requests, to find out if more will fit.
  growth_percent: Percent = 5,

  // An interval is lossy if its drops are more than this percent of its drops and starts together,
  // unless a burst excuses them.
  tolerance_percent: Tolerance = 2,
}

// How many fewer requests to admit after an overloaded interval. The workers were busy, so the
// number that started is what the service can take. Aiming at that, and not at a share of what was
// admitted, keeps a long backlog from tightening the cutoff again and again as it drains.
internal fn Settings.amount_to_shed(self, traffic: Traffic) -> Size {
  claim result * 100 < traffic.admitted * @max_shed_percent + 100

  // What's left fits the service, unless the limit on one move is in the way.
  claim traffic.admitted - result <= traffic.started
    or result * 100 >= traffic.admitted * @max_shed_percent

  // However long the delay, it never aims below half of what the service got through.
  claim result == 0 or 2 * (traffic.admitted - result) >= traffic.started

  // It leaves no more of the service idle than the excess delay's share of the drain time. So a
  // delay that's barely over the target turns away only what the service couldn't get through.
  spec spare = traffic.started - (traffic.admitted - result)
  spec backlog = traffic.started * @excess_micros(traffic)

  claim result == 0 or spare * @drain_time.micros() <= backlog

  // Nor does it leave less than that, rounded down, unless one of the limits is reached.
  claim (spare + 1) * @drain_time.micros() > backlog
    or (spare + 1) * @drain_time.micros() > traffic.started * (@drain_time.micros() / 2)
    or result * 100 >= traffic.admitted * @max_shed_percent

  wanted = traffic.started - @kept_for_backlog(traffic)
  limit = (traffic.admitted * @max_shed_percent).ceil_div(100)
  min(max(traffic.admitted - wanted, 0), limit)
}

// How far the mean delay is above the target.
spec fn Settings.excess_micros(self, traffic: Traffic) -> Int {
  if traffic.delay is some(delay) { max(delay.micros() - @target_delay.micros(), 0) } else { 0 }
}

// The part of the service's capacity that works off the excess delay within the drain time. It's at
// most half, so that the most important requests keep their place.
fn Settings.kept_for_backlog(self, traffic: Traffic) -> Size {
  claim 2 * result <= traffic.started

  delay = traffic.delay else return 0
  drain_micros = @drain_time.micros()
  excess_micros = (delay - @target_delay).micros().clamp(0, drain_micros / 2)
  Int(i128(traffic.started) * excess_micros / drain_micros)
}

// How many more requests there's room for after a calm interval. Working off a backlog leaves the
// cutoff well short of the capacity that the overload showed, so half of that gap is offered at
// once.
internal fn Settings.room_to_grow(self, traffic: Traffic, known_capacity: Size) -> Size {
  spec unused = known_capacity - traffic.admitted
  spec growth = traffic.admitted * @growth_percent

  claim result * 100 <= growth or result * 2 <= unused
  claim (result + 1) * 100 > growth and (result + 1) * 2 > unused

  max(traffic.admitted * @growth_percent / 100, (known_capacity - traffic.admitted) / 2)
}

// The stride after a calm interval. It grows slowly near the service's capacity, so that few users
// see their answer change, and doubles while a tenth of that capacity is going unused.
internal fn next_stride(stride: Stride, traffic: Traffic, known_capacity: Size) -> Stride {
  spec unused = known_capacity - traffic.admitted

  claim result > stride or result == group_count
  claim if unused * 10 > known_capacity {
    result == min(2 * stride, group_count)
  } else {
    result <= stride + 1
  }

  is_underused = traffic.admitted * 10 < known_capacity * 9
  min(if is_underused { stride * 2 } else { stride + 1 }, group_count)
}
