// Counts an interval's arrivals by rank, and remembers each group's size from earlier ones.

part guess, moves

import ./cutoff { Cutoff }
import ./rank { Importance, Position, Rank, exempt_position, group_count, importance_count }

internal type Histogram {
  // The ordinary arrivals, by position. It grows to cover the highest importance that has arrived.
  counts: List<Size> = [],

  // This includes the exempt arrivals.
  pub readonly total: Size = 0,

  // Each group's arrivals in the last earlier interval that admitted it, by position.
  last_sizes: List<Size> = [],

  // Whether each importance has ever arrived, in this interval or an earlier one.
  is_in_use: [Bool; importance_count] = [false; importance_count],
}
  claim @counts.size <= exempt_position and @counts.sum() <= @total
  claim every position, count in @counts { count == 0 or @is_in_use[position / group_count] }
  claim @last_sizes.size <= exempt_position
  claim every position, size in @last_sizes { size == 0 or @is_in_use[position / group_count] }

internal fn Histogram.new() -> Histogram {
  claim result.total == 0
  claim every importance: Importance { not result.has_seen(importance) }
  claim every position: Position { result.last_size_at(position) == 0 }

  Histogram {}
}

internal fn Histogram.count_at(self, position: Int) -> Size {
  claim if 0 <= position < exempt_position {
    result == @refusals(Cutoff { position: position + 1 }) - @refusals(Cutoff { position })
  }

  @counts.get(position) else 0
}

internal fn Histogram.last_size_at(self, position: Int) -> Size { @last_sizes.get(position) else 0 }

// How many of the arrivals a cutoff refuses.
internal spec fn Histogram.refusals(self, cutoff: Cutoff) -> Int {
  claim 0 <= result <= @total

  @counts[..min(cutoff.position, @counts.size)].sum()
}

internal spec fn Histogram.has_seen(self, importance: Importance) -> Bool { @is_in_use[importance] }

// How many groups a cutoff refuses, among the importances that have ever arrived.
internal spec fn Histogram.groups_refused(self, cutoff: Cutoff) -> Int {
  range_list(0, cutoff.position).count(position => @is_in_use[position / group_count])
}

internal spec fn Histogram.importances_seen(self) -> Int { @is_in_use.count(is_seen => is_seen) }

internal proof fn Histogram.each_importance_has_256_groups(self) {
  claim @groups_refused(Cutoff.at(:exempt)) == 256 * @importances_seen()

  count_groups(@is_in_use, importance_count)
}

proof fn count_groups(is_in_use: [Bool], importances: Int) {
  require 0 <= importances <= is_in_use.size

  claim range_list(0, 256 * importances).count(position => is_in_use[position / group_count])
    == 256 * is_in_use[..importances].count(is_seen => is_seen)

  if importances > 0 {
    count_groups(is_in_use, importances - 1)
    prove range_list(256 * (importances - 1), 256 * importances)
        .count(position => is_in_use[position / group_count])
      == if is_in_use[importances - 1] { 256 } else { 0 }
  }
}

// A new importance adds groups on either side of a cutoff, and takes none away.
internal proof fn Histogram.groups_only_grow(self, earlier: Histogram, cutoff: Cutoff) {
  require every importance: Importance { @has_seen(importance) or not earlier.has_seen(importance) }

  spec top = Cutoff.at(:exempt)

  claim @groups_refused(cutoff) >= earlier.groups_refused(cutoff)
  claim @groups_refused(top) - @groups_refused(cutoff)
    >= earlier.groups_refused(top) - earlier.groups_refused(cutoff)

  prove range_list(cutoff.position, exempt_position)
      .count(position => @is_in_use[position / group_count])
    >= range_list(cutoff.position, exempt_position)
      .count(position => earlier.is_in_use[position / group_count])
}

internal fn Histogram.record(edit self, rank: Rank) {
  claim @total == old @total + 1
  claim every position: Position { @last_size_at(position) == (old self).last_size_at(position) }
  claim every cutoff: Cutoff {
    @refusals(cutoff) == (old self).refusals(cutoff) + Int(not cutoff.admits(rank))
  }

  claim every importance: Importance {
    @has_seen(importance)
      == ((old self).has_seen(importance) or (rank is :ordinary(own, _) and own == importance))
  }

  @total += 1
  :ordinary(importance, _) = rank else return
  @is_in_use[importance] = true
  @counts.grow_to((Int(importance) + 1) * group_count, 0)
  @counts[rank.position()] += 1
}

// Starts a new interval, after one that ran under `cutoff`.
internal fn Histogram.roll_over(edit self, cutoff: Cutoff) {
  claim @total == 0 and @is_in_use == old @is_in_use
  claim @remembers(old self, cutoff)

  @last_sizes.grow_to(@counts.size, 0)
  for position in cutoff.position..@last_sizes.size { @last_sizes[position] = @count_at(position) }
  @counts.clear()
  @total = 0
}

// Whether it has the size of each group that a cutoff admitted, and keeps those of the others.
internal spec fn Histogram.remembers(self, earlier: Histogram, cutoff: Cutoff) -> Bool {
  every position: Position {
    @last_size_at(position)
      == if position < cutoff.position {
        earlier.last_size_at(position)
      } else {
        earlier.count_at(position)
      }
  }
}

internal fn Histogram.refused_by(self, cutoff: Cutoff) -> Size {
  claim result == @refusals(cutoff)

  var refused: Size = 0
  for position in 0..min(cutoff.position, @counts.size) { refused += @counts[position] }

  refused
}

// The arrivals from one position up to another.
fn Histogram.count_between(self, from: Position, to: Position) -> Size {
  claim terminates
  claim never panics
  claim result == max(@refusals(Cutoff { position: to }) - @refusals(Cutoff { position: from }), 0)

  end = min(to, @counts.size)
  var count: Size = 0
  for position in from..end {
    invariant count == @counts[min(from, @counts.size)..min(position, @counts.size)].sum()

    count += @counts[position]
  }

  count
}
