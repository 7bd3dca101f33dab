// Counts an interval's arrivals by rank, and finds where a cutoff has to move to shed or let in a
// given number of them.

import ./cutoff { Cutoff }
import ./rank { Importance, Position, Rank, exempt_position, group_count, importance_count }

// The most groups that one move may let back in.
internal type Stride = Int where 1 <= it <= group_count

internal type Histogram {
  // The ordinary arrivals, by position. It grows to cover the highest importance that has arrived.
  counts: List<Size> = [],

  // This includes the exempt arrivals.
  pub readonly total: Size = 0,

  // Each group's arrivals in the last earlier interval that admitted it, by position.
  last_sizes: List<Size> = [],

  // Whether each importance has ever arrived, in this interval or an earlier one.
  is_in_use: [Bool; importance_count] = [false; importance_count],
}
  claim @counts.size <= exempt_position and @counts.sum() <= @total
  claim every position, count in @counts { count == 0 or @is_in_use[position / group_count] }
  claim @last_sizes.size <= exempt_position
  claim every position, size in @last_sizes { size == 0 or @is_in_use[position / group_count] }

internal fn Histogram.new() -> Histogram {
  claim result.total == 0
  claim every importance: Importance { not result.has_seen(importance) }
  claim every position: Position { result.last_size_at(position) == 0 }

  Histogram {}
}

internal fn Histogram.count_at(self, position: Int) -> Size {
  claim if 0 <= position < exempt_position {
    result == @refusals(Cutoff { position: position + 1 }) - @refusals(Cutoff { position })
  }

  @counts.get(position) else 0
}

internal fn Histogram.last_size_at(self, position: Int) -> Size { @last_sizes.get(position) else 0 }

// How many of the arrivals a cutoff refuses.
internal spec fn Histogram.refusals(self, cutoff: Cutoff) -> Int {
  claim 0 <= result <= @total

  @counts[..min(cutoff.position, @counts.size)].sum()
}

internal spec fn Histogram.has_seen(self, importance: Importance) -> Bool { @is_in_use[importance] }

// How many groups a cutoff refuses, among the importances that have ever arrived.
internal spec fn Histogram.groups_refused(self, cutoff: Cutoff) -> Int {
  range_list(0, cutoff.position).count(position => @is_in_use[position / group_count])
}

internal spec fn Histogram.importances_seen(self) -> Int { @is_in_use.count(is_seen => is_seen) }

internal proof fn Histogram.each_importance_has_256_groups(self) {
  claim @groups_refused(Cutoff.at(:exempt)) == 256 * @importances_seen()

  count_groups(@is_in_use, importance_count)
}

proof fn count_groups(is_in_use: [Bool], importances: Int) {
  require 0 <= importances <= is_in_use.size

  claim range_list(0, 256 * importances).count(position => is_in_use[position / group_count])
    == 256 * is_in_use[..importances].count(is_seen => is_seen)

  if importances > 0 {
    count_groups(is_in_use, importances - 1)
    prove range_list(256 * (importances - 1), 256 * importances)
        .count(position => is_in_use[position / group_count])
      == if is_in_use[importances - 1] { 256 } else { 0 }
  }
}

// A new importance adds groups on either side of a cutoff, and takes none away.
internal proof fn Histogram.groups_only_grow(self, earlier: Histogram, cutoff: Cutoff) {
  require every importance: Importance { @has_seen(importance) or not earlier.has_seen(importance) }

  spec top = Cutoff.at(:exempt)

  claim @groups_refused(cutoff) >= earlier.groups_refused(cutoff)
  claim @groups_refused(top) - @groups_refused(cutoff)
    >= earlier.groups_refused(top) - earlier.groups_refused(cutoff)

  prove range_list(cutoff.position, exempt_position)
      .count(position => @is_in_use[position / group_count])
    >= range_list(cutoff.position, exempt_position)
      .count(position => earlier.is_in_use[position / group_count])
}

internal fn Histogram.record(edit self, rank: Rank) {
  claim @total == old @total + 1
  claim every position: Position { @last_size_at(position) == (old self).last_size_at(position) }
  claim every cutoff: Cutoff {
    @refusals(cutoff) == (old self).refusals(cutoff) + Int(not cutoff.admits(rank))
  }

  claim every importance: Importance {
    @has_seen(importance)
      == ((old self).has_seen(importance) or (rank is :ordinary(own, _) and own == importance))
  }

  @total += 1
  :ordinary(importance, _) = rank else return
  @is_in_use[importance] = true
  @counts.grow_to((Int(importance) + 1) * group_count, 0)
  @counts[rank.position()] += 1
}

// Starts a new interval, after one that ran under `cutoff`.
internal fn Histogram.roll_over(edit self, cutoff: Cutoff) {
  claim @total == 0 and @is_in_use == old @is_in_use
  claim @remembers(old self, cutoff)

  @last_sizes.grow_to(@counts.size, 0)
  for position in cutoff.position..@last_sizes.size { @last_sizes[position] = @count_at(position) }
  @counts.clear()
  @total = 0
}

// Whether it has the size of each group that a cutoff admitted, and keeps those of the others.
internal spec fn Histogram.remembers(self, earlier: Histogram, cutoff: Cutoff) -> Bool {
  every position: Position {
    @last_size_at(position)
      == if position < cutoff.position {
        earlier.last_size_at(position)
      } else {
        earlier.count_at(position)
      }
  }
}

internal fn Histogram.refused_by(self, cutoff: Cutoff) -> Size {
  claim result == @refusals(cutoff)

  var refused: Size = 0
  for position in 0..min(cutoff.position, @counts.size) { refused += @counts[position] }

  refused
}

spec fn Histogram.refusal_goal(self, needed: Int, from: Cutoff) -> Int {
  min(@refusals(from) + needed, @refusals(Cutoff.at(:exempt)))
}

// Whether a move refuses enough of the arrivals, and no shorter move does.
internal spec fn Histogram.is_nearest_to_shed(self, needed: Int, from: Cutoff, to: Cutoff) -> Bool {
  goal = @refusal_goal(needed, from)
  to.position >= from.position and @refusals(to) >= goal and every nearer: Cutoff {
    if from.position <= nearer.position < to.position { @refusals(nearer) < goal }
  }
}

// Raises a cutoff until it refuses `needed` more of the arrivals, or all that aren't exempt.
internal fn Histogram.tighten(self, cutoff: Cutoff, needed: Size) -> Cutoff {
  claim @is_nearest_to_shed(needed, from: cutoff, to: result)

  spec goal = @refusal_goal(needed, cutoff)
  sheddable = @refused_by(Cutoff.at(:exempt)) - @refused_by(cutoff)
  var position = cutoff.position, left: Int = min(needed, sheddable)
  while left > 0 {
    invariant left == goal - @refusals(Cutoff { position })

    left -= @counts[position]
    position += 1
  }

  Cutoff { position }
}

// The arrivals from one position up to another.
fn Histogram.count_between(self, from: Position, to: Position) -> Size {
  claim terminates
  claim never panics
  claim result == max(@refusals(Cutoff { position: to }) - @refusals(Cutoff { position: from }), 0)

  end = min(to, @counts.size)
  var count: Size = 0
  for position in from..end {
    invariant count == @counts[min(from, @counts.size)..min(position, @counts.size)].sum()

    count += @counts[position]
  }

  count
}

// The mean size of the groups that a cutoff has in, of the importance that's next in line, or 0 if
// it has none in yet. It's unknown if that importance is silent, since its callers may still be
// refusing early by an older cutoff.
fn Histogram.mean_admitted_size(self, cutoff: Cutoff) -> Size? {
  groups_out = cutoff.position % group_count
  if groups_out == 0 { return 0 }
  first = cutoff.position - groups_out
  if @count_between(first, first + group_count) == 0 { return none }
  @count_between(cutoff.position, first + group_count) / (group_count - groups_out)
}

// How many requests to expect from a refused group, if it's let in.
//
// Once callers refuse work early, the groups below the cutoff look empty, so each is taken to be at
// least as large as when it was last admitted. That's out of date if the rush is over, so for the
// nearest groups it's cut to the size of those that are in. They're of the importance that's next
// in line, and one more than it already has in, so a wrong guess only about doubles its load.
fn Histogram.expected_at(self, position: Position, cutoff: Cutoff) -> Size {
  claim @count_at(position) <= result <= max(@count_at(position), @last_size_at(position))

  // Early refusal can't hide the size of an importance below the one that's next in line.
  claim if position / group_count < (cutoff.position - 1) / group_count {
    result >= @last_size_at(position)
  }

  // Nor that of one that's partly in, if it's silent or its admitted groups are no smaller.
  spec first = cutoff.position - cutoff.position % group_count
  spec end = first + group_count

  claim if first <= position < cutoff.position {
    spec below_end = @refusals(Cutoff { position: end })
    spec is_silent = below_end == @refusals(Cutoff { position: first })
    spec admitted = below_end - @refusals(cutoff)
    if is_silent or admitted >= (end - cutoff.position) * @last_size_at(position) {
      result >= @last_size_at(position)
    }
  }

  top = cutoff.position.round_up(group_count)
  groups_in = top - cutoff.position
  is_near = position >= top - group_count and cutoff.position - position <= groups_in + 1
  var size = @last_size_at(position)
  if is_near and @mean_admitted_size(cutoff) is some(mean) { size = min(size, mean) }
  max(@count_at(position), size)
}

// How many more requests to expect after a move.
spec fn Histogram.newcomers(self, from: Cutoff, to: Cutoff) -> Int {
  claim result >= 0 and result >= @refusals(from) - @refusals(to)
  decreases from.position - to.position

  if to.position >= from.position { return 0 }
  @expected_at(to.position, from) + @newcomers(from, Cutoff { position: to.position + 1 })
}

proof fn Histogram.longer_moves_let_in_more(self, from: Cutoff, to: Cutoff, further: Cutoff) {
  claim if further.position <= to.position { @newcomers(from, further) >= @newcomers(from, to) }
  decreases to.position - further.position

  if further.position < to.position {
    @longer_moves_let_in_more(from, to, Cutoff { position: further.position + 1 })
  }
}

// Whether a move lets in at most `stride` groups, and either just one or at most `room` requests.
internal spec fn Histogram.is_within_limits(
  self,
  room: Int,
  stride: Int,
  from: Cutoff,
  to: Cutoff,
) -> Bool {
  groups = @groups_refused(from) - @groups_refused(to)
  groups <= stride and (groups <= 1 or @newcomers(from, to) <= room)
}

// Whether a move loosens within those limits and not past `floor`, and no longer move does.
internal spec fn Histogram.is_furthest_within_limits(
  self,
  room: Int,
  stride: Int,
  from: Cutoff,
  to: Cutoff,
  floor: Cutoff,
) -> Bool {
  floor.position <= to.position <= from.position
    and @is_within_limits(room, stride, from, to)
    and every further: Cutoff {
      if floor.position <= further.position < to.position {
        not @is_within_limits(room, stride, from, to: further)
      }
    }
}

// Whether the `stride` groups below a cutoff are expected to send at most `room` requests.
internal spec fn Histogram.has_room_for_stride(self, room: Int, stride: Int, from: Cutoff) -> Bool {
  every to: Cutoff {
    if to.position <= from.position and @groups_refused(from) - @groups_refused(to) <= stride {
      @newcomers(from, to) <= room
    }
  }
}

// Lowers a cutoff by at least one group and at most `stride`. Past the first group, it stops before
// it would expect more than `room` new requests. It never goes past `floor`, even for one group.
//
// The stride limits the harm of expecting too few. Importances that have never arrived don't use it
// up, so gaps in the caller's numbering don't slow the recovery.
internal fn Histogram.loosen(
  self,
  cutoff: Cutoff,
  room: Size,
  stride: Stride,
  floor: Cutoff = Cutoff.open(),
) -> Cutoff {
  require floor.position <= cutoff.position

  claim result.position < cutoff.position or result == floor
  claim @is_furthest_within_limits(room, stride, from: cutoff, to: result, floor: floor)

  // It doesn't stop among the unused importances at the bottom, or short of a stride that fits.
  spec opened = @groups_refused(cutoff) - @groups_refused(result)

  claim result == floor or (@groups_refused(result) > 0 and opened >= 1)
  claim if @has_room_for_stride(room, stride, from: cutoff) { result == floor or opened == stride }

  var position = cutoff.position, groups_opened = 0, room_left: Int = room
  while position > floor.position {
    invariant groups_opened == @groups_refused(cutoff) - @groups_refused(Cutoff { position })
    invariant room - room_left == @newcomers(cutoff, Cutoff { position })
    invariant groups_opened <= stride and (groups_opened <= 1 or room_left >= 0)
    invariant groups_opened > 0 or room_left == room

    next = position - 1
    if @is_in_use[next / group_count] {
      if groups_opened == stride { break }
      expected = @expected_at(next, cutoff)
      if groups_opened > 0 and expected > room_left {
        prove every further: Cutoff {
          if further.position <= next { @newcomers(cutoff, further) > room }
        } by {
          @longer_moves_let_in_more(cutoff, Cutoff { position: next }, further)
        }

        break
      }

      room_left -= expected
      groups_opened += 1
    }

    position = next
  }

  Cutoff { position }
}
