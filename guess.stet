// Guesses how many requests the refused groups would send, if they were let back in.

part of histogram

// The mean size of the groups that a cutoff has in, of the importance that's next in line, or 0 if
// it has none in yet. It's unknown if that importance is silent, since its callers may still be
// refusing early by an older cutoff.
fn Histogram.mean_admitted_size(self, cutoff: Cutoff) -> Size? {
  groups_out = cutoff.position % group_count
  if groups_out == 0 { return 0 }
  first = cutoff.position - groups_out
  if @count_between(first, first + group_count) == 0 { return none }
  @count_between(cutoff.position, first + group_count) / (group_count - groups_out)
}

// How many requests to expect from a refused group, if it's let in.
//
// Once callers refuse work early, the groups below the cutoff look empty, so each is taken to be at
// least as large as when it was last admitted. That's out of date if the rush is over, so for the
// nearest groups it's cut to the size of those that are in. They're of the importance that's next
// in line, and one more than it already has in, so a wrong guess only about doubles its load.
fn Histogram.expected_at(self, position: Position, cutoff: Cutoff) -> Size {
  claim @count_at(position) <= result <= max(@count_at(position), @last_size_at(position))

  // Early refusal can't hide the size of an importance below the one that's next in line.
  claim if position / group_count < (cutoff.position - 1) / group_count {
    result >= @last_size_at(position)
  }

  // Nor that of one that's partly in, if it's silent or its admitted groups are no smaller.
  spec first = cutoff.position - cutoff.position % group_count
  spec end = first + group_count

  claim if first <= position < cutoff.position {
    spec below_end = @refusals(Cutoff { position: end })
    spec is_silent = below_end == @refusals(Cutoff { position: first })
    spec admitted = below_end - @refusals(cutoff)
    if is_silent or admitted >= (end - cutoff.position) * @last_size_at(position) {
      result >= @last_size_at(position)
    }
  }

  top = cutoff.position.round_up(group_count)
  groups_in = top - cutoff.position
  is_near = position >= top - group_count and cutoff.position - position <= groups_in + 1
  var size = @last_size_at(position)
  if is_near and @mean_admitted_size(cutoff) is some(mean) { size = min(size, mean) }
  max(@count_at(position), size)
}

// How many more requests to expect after a move.
spec fn Histogram.newcomers(self, from: Cutoff, to: Cutoff) -> Int {
  claim result >= 0 and result >= @refusals(from) - @refusals(to)
  decreases from.position - to.position

  if to.position >= from.position { return 0 }
  @expected_at(to.position, from) + @newcomers(from, Cutoff { position: to.position + 1 })
}

proof fn Histogram.longer_moves_let_in_more(self, from: Cutoff, to: Cutoff, further: Cutoff) {
  claim if further.position <= to.position { @newcomers(from, further) >= @newcomers(from, to) }
  decreases to.position - further.position

  if further.position < to.position {
    @longer_moves_let_in_more(from, to, Cutoff { position: further.position + 1 })
  }
}
