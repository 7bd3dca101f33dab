// Counts an interval's arrivals by rank, and finds where a cutoff has to move to shed or let in a
// given number of them.

import ./cutoff { Cutoff }
import ./rank { Position, Rank, exempt_position, group_count, importance_count }

// The most groups that one move may let back in.
internal type Stride = Int where 1 <= it <= group_count

internal type Histogram {
  // The ordinary arrivals, by position. It grows to cover the highest importance that has arrived.
  counts: List<Size> = [],

  // This includes the exempt arrivals.
  pub readonly total: Size = 0,

  // Whether each importance has ever arrived, in this interval or an earlier one.
  is_in_use: [Bool; importance_count] = [false; importance_count],
}
  claim @counts.size <= exempt_position and @counts.sum() <= @total

internal fn Histogram.new() -> Histogram {
  claim result.total == 0

  Histogram {}
}

// How many of the arrivals a cutoff refuses.
internal spec fn Histogram.refusals(self, cutoff: Cutoff) -> Int {
  claim 0 <= result <= @total

  @counts[..min(cutoff.position, @counts.size)].sum()
}

internal fn Histogram.record(edit self, rank: Rank) {
  claim @total == old @total + 1
  claim every cutoff: Cutoff {
    @refusals(cutoff) == (old self).refusals(cutoff) + Int(not cutoff.admits(rank))
  }

  @total += 1
  :ordinary(importance, _) = rank else return
  @is_in_use[importance] = true
  @counts.grow_to((Int(importance) + 1) * group_count, 0)
  @counts[rank.position()] += 1
}

internal fn Histogram.clear(edit self) {
  claim @total == 0

  @counts.clear()
  @total = 0
}

internal fn Histogram.refused_by(self, cutoff: Cutoff) -> Size {
  claim result == @refusals(cutoff)

  var refused: Size = 0
  for position in 0..min(cutoff.position, @counts.size) { refused += @counts[position] }

  refused
}

spec fn Histogram.refusal_goal(self, needed: Int, from: Cutoff) -> Int {
  min(@refusals(from) + needed, @refusals(Cutoff.at(:exempt)))
}

// Whether a move refuses enough of the arrivals, and no shorter move does.
internal spec fn Histogram.is_nearest_to_shed(self, needed: Int, from: Cutoff, to: Cutoff) -> Bool {
  goal = @refusal_goal(needed, from)
  to.position >= from.position and @refusals(to) >= goal and every nearer: Cutoff {
    if from.position <= nearer.position < to.position { @refusals(nearer) < goal }
  }
}

// Raises a cutoff until it refuses `needed` more of the arrivals, or all that aren't exempt.
internal fn Histogram.tighten(self, cutoff: Cutoff, needed: Size) -> Cutoff {
  claim @is_nearest_to_shed(needed, from: cutoff, to: result)

  spec goal = @refusal_goal(needed, cutoff)
  sheddable = @refused_by(Cutoff.at(:exempt)) - @refused_by(cutoff)
  var position = cutoff.position, left: Int = min(needed, sheddable)
  while left > 0 {
    invariant left == goal - @refusals(Cutoff { position })

    left -= @counts[position]
    position += 1
  }

  Cutoff { position }
}

// Lowers a cutoff by at least one group and at most `stride`. Past the first group, it stops before
// it would let in more than `room` of the arrivals.
//
// The counts alone can't be trusted here. Once callers refuse work early, the groups below the
// cutoff look empty, and letting them all in would flood the service. Importances that have never
// arrived don't use up the stride, so gaps in the caller's numbering don't slow the recovery.
internal fn Histogram.loosen(self, cutoff: Cutoff, room: Size, stride: Stride) -> Cutoff {
  claim result.position < cutoff.position or result == Cutoff.open()

  var position = cutoff.position, groups_opened = 0, room_left: Int = room
  while position > 0 {
    next = position - 1
    if @is_in_use[next / group_count] {
      if groups_opened == stride { break }
      arrivals = if next < @counts.size { @counts[next] } else { 0 }
      if groups_opened > 0 and arrivals > room_left { break }
      room_left -= arrivals
      groups_opened += 1
    }

    position = next
  }

  Cutoff { position }
}
