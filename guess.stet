// Guesses how many requests the refused groups would send, if they were let back in.

part of histogram

// What this interval shows of the importance that's next in line, which is that of the highest
// refused group.
type Evidence =
  // None of its groups is in yet.
  | all_refused

  // It's partly in, and sent nothing.
  | silent

  // It's partly in and sending, and this is the mean size of the groups that are in.
  | sending(Size)

// What's needed to guess the sizes of the groups that one cutoff refuses.
type Outlook {
  cutoff: Cutoff,
  evidence: Evidence,

  // The evidence applies to this many groups below the cutoff. They're of that importance, and one
  // more than it already has in, so a wrong guess only about doubles its load.
  near_groups: Size,
}

fn Histogram.outlook(self, cutoff: Cutoff) -> Outlook {
  claim terminates
  claim never panics
  claim result.cutoff == cutoff

  // The open cutoff has nobody in line.
  if cutoff.position == 0 { return Outlook { cutoff, evidence: :silent, near_groups: 0 } }

  first = (cutoff.position - 1) / group_count * group_count
  end = first + group_count
  groups_in = end - cutoff.position
  evidence: Evidence = if groups_in == 0 {
    :all_refused
  } else if @count_between(first, end) == 0 {
    :silent
  } else {
    :sending(@count_between(cutoff.position, end) / groups_in)
  }

  Outlook { cutoff, evidence, near_groups: min(groups_in + 1, cutoff.position - first) }
}

// How many requests to expect from a refused group, if it's let in.
//
// Once callers refuse work early, the groups below the cutoff look empty, so each is taken to be at
// least as large as when it was last admitted. That's out of date if the rush is over, so it may be
// cut for the near groups.
fn Histogram.expected_at(self, position: Position, outlook: Outlook) -> Size {
  proved require outlook == @outlook(outlook.cutoff)

  spec cutoff = outlook.cutoff

  claim @count_at(position) <= result <= max(@count_at(position), @last_size_at(position))

  // Early refusal can't hide the size of an importance below the one that's next in line.
  claim if position / group_count < (cutoff.position - 1) / group_count {
    result >= @last_size_at(position)
  }

  // Nor that of one that's partly in, if it's silent or its admitted groups are no smaller.
  spec first = cutoff.position - cutoff.position % group_count
  spec end = first + group_count

  claim if first <= position < cutoff.position {
    spec below_end = @refusals(Cutoff { position: end })
    spec is_silent = below_end == @refusals(Cutoff { position: first })
    spec admitted = below_end - @refusals(cutoff)
    if is_silent or admitted >= (end - cutoff.position) * @last_size_at(position) {
      result >= @last_size_at(position)
    }
  }

  last_size = @last_size_at(position)
  is_near = outlook.cutoff.position - position <= outlook.near_groups
  size = if is_near { outlook.evidence.revise(last_size) } else { last_size }
  max(@count_at(position), size)
}

// What a near group's last size counts for.
fn Evidence.revise(self, last_size: Size) -> Size {
  match self {
    // Its first group is let in as a trial, however large it was.
    :all_refused => 0

    // Silence doesn't show that it has shrunk. Its callers may be refusing early by an old cutoff.
    :silent => last_size
    :sending(mean_size) => min(last_size, mean_size)
  }
}

// How many more requests to expect after a move.
spec fn Histogram.newcomers(self, from: Cutoff, to: Cutoff) -> Int {
  claim result >= 0 and result >= @refusals(from) - @refusals(to)
  decreases from.position - to.position

  if to.position >= from.position { return 0 }
  @expected_at(to.position, @outlook(from)) + @newcomers(from, Cutoff { position: to.position + 1 })
}

proof fn Histogram.longer_moves_let_in_more(self, from: Cutoff, to: Cutoff, further: Cutoff) {
  claim if further.position <= to.position { @newcomers(from, further) >= @newcomers(from, to) }
  decreases to.position - further.position

  if further.position < to.position {
    @longer_moves_let_in_more(from, to, Cutoff { position: further.position + 1 })
  }
}
