// Holds a group out for a while, if it floods the service as soon as it's let back in.

import ./cutoff { Cutoff }
import ./histogram { Histogram }
import ./rank { Position, exempt_position }

// These count calm intervals.
const first_hold = 8
const longest_hold = 128

// A quarter of a quiet interval can be just a few requests, which flood nothing.
const smallest_flood = 50

// A hold on the group at `position`. It has ended once none of its calm intervals are left.
internal data Hold { position: Position, length: Size, left: Size }
  where position < exempt_position and left <= length and first_hold <= length <= longest_hold

internal data Holds {
  // It's kept after it ends, until its group is forgotten, so that the next one can be longer.
  latest: Hold? = none,

  // The cutoff that the latest calm interval ran under. Only calm intervals loosen, so that one let
  // in whatever is below this and is admitted now.
  calm_cutoff: Cutoff = Cutoff.open(),
}

// Whether it applies to the move after a calm interval. It ends early if its group would now fit
// the room. Silence doesn't show that, since the group's callers may be refusing early.
fn Hold.goes_on(self, arrivals: Histogram, room: Size) -> Bool {
  sent = arrivals.count_at(@position)
  @left > 0 and (sent == 0 or sent > room)
}

// The loosest cutoff that a calm interval may move to.
internal fn Holds.limit(self, arrivals: Histogram, room: Size) -> Cutoff {
  if @latest is some(hold) and hold.goes_on(arrivals, room) {
    Cutoff { position: hold.position + 1 }
  } else {
    Cutoff.open()
  }
}

// The holds after an overloaded interval, which moved the cutoff `from` one place `to` another.
internal fn Holds.after_overload(
  self,
  arrivals: Histogram,
  admitted: Size,
  from: Cutoff,
  to: Cutoff,
) -> Holds {
  for position in reverse from.position..to.looser(@calm_cutoff).position {
    sent = arrivals.count_at(position)
    if sent >= smallest_flood and sent * 4 > admitted {
      return Holds { ..self, latest: @next_hold_on(position) }
    }
  }

  self
}

fn Holds.next_hold_on(self, position: Position) -> Hold {
  require position < exempt_position

  length = if @latest is some(last) and last.position == position {
    min(2 * last.length, longest_hold)
  } else {
    first_hold
  }

  Hold { position, length, left: length }
}

// The holds after a calm interval that ran under `cutoff`.
internal fn Holds.after_calm(self, arrivals: Histogram, room: Size, cutoff: Cutoff) -> Holds {
  if @latest is some(hold) and hold.position < cutoff.position {
    left = if hold.goes_on(arrivals, room) { hold.left - 1 } else { 0 }
    Holds { latest: Hold { ..hold, left }, calm_cutoff: cutoff }
  } else {
    Holds { latest: none, calm_cutoff: cutoff }
  }
}
