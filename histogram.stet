// Counts an interval's arrivals by rank, and finds where a cutoff has to move to shed or let in a
// given number of them.

import ./cutoff { Cutoff }
import ./rank { Importance, Position, Rank, exempt_position, group_count, importance_count }

// The most groups that one move may let back in.
internal type Stride = Int where 1 <= it <= group_count

internal type Histogram {
  // The ordinary arrivals, by position. It grows to cover the highest importance that has arrived.
  counts: List<Size> = [],

  // This includes the exempt arrivals.
  pub readonly total: Size = 0,

  // Whether each importance has ever arrived, in this interval or an earlier one.
  is_in_use: [Bool; importance_count] = [false; importance_count],
}
  claim @counts.size <= exempt_position and @counts.sum() <= @total
  claim every position, count in @counts { count == 0 or @is_in_use[position / group_count] }

internal fn Histogram.new() -> Histogram {
  claim result.total == 0
  claim every importance: Importance { not result.has_seen(importance) }

  Histogram {}
}

// How many of the arrivals a cutoff refuses.
internal spec fn Histogram.refusals(self, cutoff: Cutoff) -> Int {
  claim 0 <= result <= @total

  @counts[..min(cutoff.position, @counts.size)].sum()
}

internal spec fn Histogram.has_seen(self, importance: Importance) -> Bool { @is_in_use[importance] }

// How many groups a cutoff refuses, among the importances that have ever arrived.
internal spec fn Histogram.groups_refused(self, cutoff: Cutoff) -> Int {
  range_list(0, cutoff.position).count(position => @is_in_use[position / group_count])
}

internal spec fn Histogram.importances_seen(self) -> Int { @is_in_use.count(is_seen => is_seen) }

internal proof fn Histogram.each_importance_has_256_groups(self) {
  claim @groups_refused(Cutoff.at(:exempt)) == 256 * @importances_seen()

  count_groups(@is_in_use, importance_count)
}

proof fn count_groups(is_in_use: [Bool], importances: Int) {
  require 0 <= importances <= is_in_use.size

  claim range_list(0, 256 * importances).count(position => is_in_use[position / group_count])
    == 256 * is_in_use[..importances].count(is_seen => is_seen)

  if importances > 0 {
    count_groups(is_in_use, importances - 1)
    prove range_list(256 * (importances - 1), 256 * importances)
        .count(position => is_in_use[position / group_count])
      == if is_in_use[importances - 1] { 256 } else { 0 }
  }
}

// A new importance adds groups on either side of a cutoff, and takes none away.
internal proof fn Histogram.groups_only_grow(self, earlier: Histogram, cutoff: Cutoff) {
  require every importance: Importance { @has_seen(importance) or not earlier.has_seen(importance) }

  spec top = Cutoff.at(:exempt)

  claim @groups_refused(cutoff) >= earlier.groups_refused(cutoff)
  claim @groups_refused(top) - @groups_refused(cutoff)
    >= earlier.groups_refused(top) - earlier.groups_refused(cutoff)

  prove range_list(cutoff.position, exempt_position)
      .count(position => @is_in_use[position / group_count])
    >= range_list(cutoff.position, exempt_position)
      .count(position => earlier.is_in_use[position / group_count])
}

internal fn Histogram.record(edit self, rank: Rank) {
  claim @total == old @total + 1
  claim every cutoff: Cutoff {
    @refusals(cutoff) == (old self).refusals(cutoff) + Int(not cutoff.admits(rank))
  }

  claim every importance: Importance {
    @has_seen(importance)
      == ((old self).has_seen(importance) or (rank is :ordinary(own, _) and own == importance))
  }

  @total += 1
  :ordinary(importance, _) = rank else return
  @is_in_use[importance] = true
  @counts.grow_to((Int(importance) + 1) * group_count, 0)
  @counts[rank.position()] += 1
}

internal fn Histogram.clear(edit self) {
  claim @total == 0 and @is_in_use == old @is_in_use

  @counts.clear()
  @total = 0
}

internal fn Histogram.refused_by(self, cutoff: Cutoff) -> Size {
  claim result == @refusals(cutoff)

  var refused: Size = 0
  for position in 0..min(cutoff.position, @counts.size) { refused += @counts[position] }

  refused
}

spec fn Histogram.refusal_goal(self, needed: Int, from: Cutoff) -> Int {
  min(@refusals(from) + needed, @refusals(Cutoff.at(:exempt)))
}

// Whether a move refuses enough of the arrivals, and no shorter move does.
internal spec fn Histogram.is_nearest_to_shed(self, needed: Int, from: Cutoff, to: Cutoff) -> Bool {
  goal = @refusal_goal(needed, from)
  to.position >= from.position and @refusals(to) >= goal and every nearer: Cutoff {
    if from.position <= nearer.position < to.position { @refusals(nearer) < goal }
  }
}

// Raises a cutoff until it refuses `needed` more of the arrivals, or all that aren't exempt.
internal fn Histogram.tighten(self, cutoff: Cutoff, needed: Size) -> Cutoff {
  claim @is_nearest_to_shed(needed, from: cutoff, to: result)

  spec goal = @refusal_goal(needed, cutoff)
  sheddable = @refused_by(Cutoff.at(:exempt)) - @refused_by(cutoff)
  var position = cutoff.position, left: Int = min(needed, sheddable)
  while left > 0 {
    invariant left == goal - @refusals(Cutoff { position })

    left -= @counts[position]
    position += 1
  }

  Cutoff { position }
}

// Whether a move lets in at most `stride` groups, and either just one or at most `room` arrivals.
internal spec fn Histogram.is_within_limits(
  self,
  room: Int,
  stride: Int,
  from: Cutoff,
  to: Cutoff,
) -> Bool {
  groups = @groups_refused(from) - @groups_refused(to)
  groups <= stride and (groups <= 1 or @refusals(from) - @refusals(to) <= room)
}

// Whether a move loosens within those limits, and no longer move does.
internal spec fn Histogram.is_furthest_within_limits(
  self,
  room: Int,
  stride: Int,
  from: Cutoff,
  to: Cutoff,
) -> Bool {
  to.position <= from.position
    and @is_within_limits(room, stride, from, to)
    and every further: Cutoff {
      if further.position < to.position { not @is_within_limits(room, stride, from, to: further) }
    }
}

// Whether the `stride` groups below a cutoff hold at most `room` arrivals.
internal spec fn Histogram.has_room_for_stride(self, room: Int, stride: Int, from: Cutoff) -> Bool {
  every to: Cutoff {
    if @groups_refused(from) - @groups_refused(to) <= stride {
      @refusals(from) - @refusals(to) <= room
    }
  }
}

// Lowers a cutoff by at least one group and at most `stride`. Past the first group, it stops before
// it would let in more than `room` of the arrivals.
//
// The counts alone can't be trusted here. Once callers refuse work early, the groups below the
// cutoff look empty, and letting them all in would flood the service. Importances that have never
// arrived don't use up the stride, so gaps in the caller's numbering don't slow the recovery.
internal fn Histogram.loosen(self, cutoff: Cutoff, room: Size, stride: Stride) -> Cutoff {
  claim result.position < cutoff.position or result == Cutoff.open()
  claim @is_furthest_within_limits(room, stride, from: cutoff, to: result)

  // It doesn't stop among the unused importances at the bottom, or short of a stride that fits.
  spec opened = @groups_refused(cutoff) - @groups_refused(result)

  claim result == Cutoff.open() or (@groups_refused(result) > 0 and opened >= 1)
  claim if @has_room_for_stride(room, stride, from: cutoff) {
    result == Cutoff.open() or opened == stride
  }

  var position = cutoff.position, groups_opened = 0, room_left: Int = room
  while position > 0 {
    invariant groups_opened == @groups_refused(cutoff) - @groups_refused(Cutoff { position })
    invariant room - room_left == @refusals(cutoff) - @refusals(Cutoff { position })
    invariant groups_opened <= stride and (groups_opened <= 1 or room_left >= 0)

    next = position - 1
    if @is_in_use[next / group_count] {
      if groups_opened == stride { break }
      arrivals = if next < @counts.size { @counts[next] } else { 0 }
      if groups_opened > 0 and arrivals > room_left { break }
      room_left -= arrivals
      groups_opened += 1
    }

    position = next
  }

  Cutoff { position }
}
