// Finds where a cutoff has to move, to shed or let in a given number of requests.

part of histogram

// The most groups that one move may let back in.
internal type Stride = Int where 1 <= it <= group_count

spec fn Histogram.refusal_goal(self, needed: Int, from: Cutoff) -> Int {
  min(@refusals(from) + needed, @refusals(Cutoff.at(:exempt)))
}

// Whether a move refuses enough of the arrivals, and no shorter move does.
internal spec fn Histogram.is_nearest_to_shed(self, needed: Int, from: Cutoff, to: Cutoff) -> Bool {
  goal = @refusal_goal(needed, from)
  to.position >= from.position and @refusals(to) >= goal and every nearer: Cutoff {
    if from.position <= nearer.position < to.position { @refusals(nearer) < goal }
  }
}

// Raises a cutoff until it refuses `needed` more of the arrivals, or all that aren't exempt.
internal fn Histogram.tighten(self, cutoff: Cutoff, needed: Size) -> Cutoff {
  claim @is_nearest_to_shed(needed, from: cutoff, to: result)

  spec goal = @refusal_goal(needed, cutoff)
  sheddable = @refused_by(Cutoff.at(:exempt)) - @refused_by(cutoff)
  var position = cutoff.position, left: Int = min(needed, sheddable)
  while left > 0 {
    invariant left == goal - @refusals(Cutoff { position })

    left -= @counts[position]
    position += 1
  }

  Cutoff { position }
}

// Whether a move lets in at most `stride` groups, and either just one or at most `room` requests.
internal spec fn Histogram.is_within_limits(
  self,
  room: Int,
  stride: Int,
  from: Cutoff,
  to: Cutoff,
) -> Bool {
  groups = @groups_refused(from) - @groups_refused(to)
  groups <= stride and (groups <= 1 or @newcomers(from, to) <= room)
}

// Whether a move loosens within those limits and not past `floor`, and no longer move does.
internal spec fn Histogram.is_furthest_within_limits(
  self,
  room: Int,
  stride: Int,
  from: Cutoff,
  to: Cutoff,
  floor: Cutoff,
) -> Bool {
  floor.position <= to.position <= from.position
    and @is_within_limits(room, stride, from, to)
    and every further: Cutoff {
      if floor.position <= further.position < to.position {
        not @is_within_limits(room, stride, from, to: further)
      }
    }
}

// Whether the `stride` groups below a cutoff are expected to send at most `room` requests.
internal spec fn Histogram.has_room_for_stride(self, room: Int, stride: Int, from: Cutoff) -> Bool {
  every to: Cutoff {
    if to.position <= from.position and @groups_refused(from) - @groups_refused(to) <= stride {
      @newcomers(from, to) <= room
    }
  }
}

// Lowers a cutoff by at least one group and at most `stride`. Past the first group, it stops before
// it would expect more than `room` new requests. It never goes past `floor`, even for one group.
//
// The stride limits the harm of expecting too few. Importances that have never arrived don't use it
// up, so gaps in the caller's numbering don't slow the recovery.
internal fn Histogram.loosen(
  self,
  cutoff: Cutoff,
  room: Size,
  stride: Stride,
  floor: Cutoff = Cutoff.open(),
) -> Cutoff {
  require floor.position <= cutoff.position

  claim result.position < cutoff.position or result == floor
  claim @is_furthest_within_limits(room, stride, from: cutoff, to: result, floor: floor)

  // It doesn't stop among the unused importances at the bottom, or short of a stride that fits.
  spec opened = @groups_refused(cutoff) - @groups_refused(result)

  claim result == floor or (@groups_refused(result) > 0 and opened >= 1)
  claim if @has_room_for_stride(room, stride, from: cutoff) { result == floor or opened == stride }

  // The outlook takes a pass over an importance, which would be wasted here.
  if cutoff == floor { return cutoff }

  outlook = @outlook(cutoff)
  var position = cutoff.position, groups_opened = 0, room_left: Int = room
  while position > floor.position {
    invariant groups_opened == @groups_refused(cutoff) - @groups_refused(Cutoff { position })
    invariant room - room_left == @newcomers(cutoff, Cutoff { position })
    invariant groups_opened <= stride and (groups_opened <= 1 or room_left >= 0)
    invariant groups_opened > 0 or room_left == room

    next = position - 1
    if @is_in_use[next / group_count] {
      if groups_opened == stride { break }
      expected = @expected_at(next, outlook)
      if groups_opened > 0 and expected > room_left {
        prove every further: Cutoff {
          if further.position <= next { @newcomers(cutoff, further) > room }
        } by {
          @longer_moves_let_in_more(cutoff, Cutoff { position: next }, further)
        }

        break
      }

      room_left -= expected
      groups_opened += 1
    }

    position = next
  }

  Cutoff { position }
}
