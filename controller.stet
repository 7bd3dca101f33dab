// Moves the cutoff after an overloaded interval or a calm one. A stalled one changes nothing here.

part of shedder

// The cutoff, and what earlier intervals have shown about how far to move it.
type Controller {
  cutoff: Cutoff = Cutoff.open(),
  stride: Stride = 1,

  // The most requests that started in an interval of the latest overload. Its last interval alone
  // would be too low, since the queue may have run dry partway through.
  known_capacity: Size = 0,
  holds: Holds = Holds {},

  // recovery.stet uses this to bound the time that it takes for everyone to get back in.
  calm_run: ProofOnly<CalmRun> = proof_only(CalmRun {}),
}
  // A held group is never let in.
  claim if @holds.latest is some(hold) and hold.left > 0 {
    not @cutoff.admits(Rank.at_position(hold.position))
  }

// Sheds after an overloaded interval, which began under `strain`.
fn Controller.after_overload(
  self,
  settings: Settings,
  arrivals: Histogram,
  traffic: Traffic,
  strain: Strain,
) -> Controller {
  claim terminates
  claim never panics

  // It sheds the needed amount, or else all that it can, and no nearer cutoff would have.
  claim arrivals.is_nearest_to_shed(settings.amount_to_shed(traffic), @cutoff, to: result.cutoff)

  // A group that flooded the service may be held.
  claim result.holds == @holds.after_overload(arrivals, traffic.admitted, @cutoff, result.cutoff)

  // A new overload replaces the known capacity, and one that goes on can only raise it.
  claim result.known_capacity == match strain {
    :overloaded => max(@known_capacity, traffic.started)
    :unstrained | :lossy => traffic.started
  }

  // Recovery starts over.
  claim result.stride == 1 and result.calm_run == CalmRun {}

  cutoff = arrivals.tighten(@cutoff, settings.amount_to_shed(traffic))
  capacity_so_far = if strain is :overloaded { @known_capacity } else { 0 }
  Controller {
    cutoff,
    known_capacity: max(capacity_so_far, traffic.started),
    holds: @holds.after_overload(arrivals, traffic.admitted, from: @cutoff, to: cutoff),
  }
}

// Lets groups back in after a calm interval.
fn Controller.after_calm(
  self,
  settings: Settings,
  arrivals: Histogram,
  traffic: Traffic,
) -> Controller {
  spec its_room = settings.room_to_grow(traffic, @known_capacity)
  spec its_floor = @holds.floor(arrivals, its_room)

  claim terminates
  claim never panics

  // It lets in all that the stride, the room and any hold allow, and no more.
  claim result.cutoff.lowest_admitted().is_below(@cutoff.lowest_admitted())
    or result.cutoff == its_floor
  claim arrivals.is_furthest_within_limits(
    its_room,
    @stride,
    from: @cutoff,
    to: result.cutoff,
    floor: its_floor,
  )

  // Whoever it refuses, though it had the stride and the room for them, is at or below a group that
  // was being held.
  claim every rank: Rank {
    if not result.cutoff.admits(rank)
        and arrivals.is_within_limits(its_room, @stride, from: @cutoff, to: Cutoff.at(rank)) {
      @holds.latest is some(hold)
        and hold.left > 0
        and not Rank.at_position(hold.position).is_below(rank)
    }
  }

  // It counts toward any hold and toward recovery, and keeps the known capacity.
  claim result.holds == @holds.after_calm(arrivals, its_room, @cutoff)
  claim result.stride == policy.next_stride(@stride, traffic, @known_capacity)
  claim result.known_capacity == @known_capacity
  claim result.calm_run == @calm_run.extended(
    is_roomy: arrivals.has_room_for_stride(its_room, @stride, from: @cutoff),
    is_held: its_floor != Cutoff.open(),
  )

  // A recovery that was on time still is.
  claim if @is_calm_run_in_step() and @is_recovering_on_time(arrivals) {
    result.is_calm_run_in_step() and result.is_recovering_on_time(arrivals)
  }

  room = settings.room_to_grow(traffic, @known_capacity)
  floor = @holds.floor(arrivals, room)
  Controller {
    cutoff: arrivals.loosen(@cutoff, room, @stride, floor),
    stride: policy.next_stride(@stride, traffic, @known_capacity),
    known_capacity: @known_capacity,
    holds: @holds.after_calm(arrivals, room, @cutoff),
    calm_run: proof_only(
      @calm_run.extended(
        is_roomy: arrivals.has_room_for_stride(room, @stride, from: @cutoff),
        is_held: floor != Cutoff.open(),
      )
    ),
  }
}
