// Holds a group out for a while, if it floods the service as soon as it's let back in.

import ./cutoff { Cutoff }
import ./histogram { Histogram }
import ./rank { Position, Rank, exempt_position }

// These count calm intervals.
const first_hold = 8
const longest_hold = 128

// When little is admitted, a quarter of it can be just a few requests, which flood nothing.
const smallest_flood = 50

// A hold on the group at `position`. It has ended once none of its calm intervals are left.
internal data Hold { position: Position, length: Size, left: Size }
  where position < exempt_position and left <= length and first_hold <= length <= longest_hold

internal data Holds {
  // It's kept after it ends, until its group is forgotten, so that the next one can be longer.
  latest: Hold? = none,

  // The cutoff that the latest calm interval ran under. Only calm intervals loosen, so that one let
  // in whatever is below this and is admitted now.
  calm_cutoff: Cutoff = Cutoff.open(),
}

// The most calm intervals for which a group is still held, or 0 if none is.
internal spec fn Holds.time_left(self) -> Int {
  if @latest is some(hold) { hold.left } else { 0 }
}

// Whether it applies to the move after a calm interval. It ends early if its group would now fit
// the room. Silence doesn't show that, since the group's callers may be refusing early.
fn Hold.goes_on(self, arrivals: Histogram, room: Size) -> Bool {
  sent = arrivals.count_at(@position)
  @left > 0 and (sent == 0 or sent > room)
}

// The loosest cutoff that a calm interval may move to.
internal fn Holds.floor(self, arrivals: Histogram, room: Size) -> Cutoff {
  // It refuses the held group and those below it, and nobody else.
  claim every rank: Rank {
    result.admits(rank) == match @latest {
      some(hold) if hold.left > 0 and not (1 <= arrivals.count_at(hold.position) <= room) => {
        Rank.at_position(hold.position).is_below(rank)
      }
      else => true
    }
  }

  if @latest is some(hold) and hold.goes_on(arrivals, room) {
    Cutoff { position: hold.position + 1 }
  } else {
    Cutoff.open()
  }
}

// Whether an overloaded interval has the grounds to hold a group.
spec fn Holds.qualifies(
  self,
  position: Position,
  arrivals: Histogram,
  admitted: Int,
  from: Cutoff,
  to: Cutoff,
) -> Bool {
  rank = Rank.at_position(position)
  was_let_in = from.admits(rank) and not @calm_cutoff.admits(rank)
  sent = arrivals.count_at(position)
  was_let_in and not to.admits(rank) and sent >= 50 and sent > admitted / 4
}

// The holds after an overloaded interval, which moved the cutoff `from` one place `to` another.
internal fn Holds.after_overload(
  self,
  arrivals: Histogram,
  admitted: Size,
  from: Cutoff,
  to: Cutoff,
) -> Holds {
  claim result.calm_cutoff == @calm_cutoff

  // The highest group that qualifies is held. If none does, nothing changes.
  claim result == self
    or (result.latest is some(hold)
      and @qualifies(hold.position, arrivals, admitted, from, to)
      and hold == @next_hold_on(hold.position))
  claim every position: Position {
    if @qualifies(position, arrivals, admitted, from, to) {
      result.latest is some(hold)
        and hold.position >= position
        and @qualifies(hold.position, arrivals, admitted, from, to)
        and hold == @next_hold_on(hold.position)
    }
  }

  for position in reverse from.position..to.looser(@calm_cutoff).position {
    sent = arrivals.count_at(position)
    if sent >= smallest_flood and sent * 4 > admitted {
      return Holds { ..self, latest: @next_hold_on(position) }
    }
  }

  self
}

fn Holds.next_hold_on(self, position: Position) -> Hold {
  require position < exempt_position

  claim result.position == position and result.left == result.length
  claim result.length == match @latest {
    some(last) if last.position == position => min(2 * last.length, 128)
    else => 8
  }

  length = if @latest is some(last) and last.position == position {
    min(2 * last.length, longest_hold)
  } else {
    first_hold
  }

  Hold { position, length, left: length }
}

// The holds after a calm interval that ran under `cutoff`.
internal fn Holds.after_calm(self, arrivals: Histogram, room: Size, cutoff: Cutoff) -> Holds {
  claim result.calm_cutoff == cutoff

  // A hold that kept its group out has one interval less to go, and any other has ended.
  claim if result.latest is some(kept) {
    kept.left == if @floor(arrivals, room) == Cutoff.open() { 0 } else { @time_left() - 1 }
  }

  // A group and the length of its hold are remembered until this cutoff admits it.
  claim match @latest {
    some(hold) if not cutoff.admits(Rank.at_position(hold.position)) => {
      result.latest is some(kept) and kept.position == hold.position and kept.length == hold.length
    }
    else => result.latest is none
  }

  if @latest is some(hold) and hold.position < cutoff.position {
    left = if hold.goes_on(arrivals, room) { hold.left - 1 } else { 0 }
    Holds { latest: Hold { ..hold, left }, calm_cutoff: cutoff }
  } else {
    Holds { latest: none, calm_cutoff: cutoff }
  }
}
