// Keeps waiting requests in order of age and of rank, so that the oldest or the lowest can leave
// quickly. One that leaves is removed from both orders, and leaves nothing behind.

import sorted { SortedMap }
import ./rank { Rank }

// Requests are numbered as they join, since several can join at the same time.
type Ticket = Size

internal data Waiting<Request: Owned> { request: Request, rank: Rank, since: MonotonicTime }

internal type Line<Request: Owned> {
  // The exempt requests are kept apart, so that no search for one to drop has to step over them.
  ordinary: SortedMap<Ticket, Waiting<Request>> = SortedMap.new(),
  exempt: SortedMap<Ticket, Waiting<Request>> = SortedMap.new(),

  // The `drop_key` of each ordinary request.
  drop_order: SortedMap<(Int, Int), ()> = SortedMap.new(),
  next_ticket: Ticket = 0,
}

// These keys sort by rank, and put the newest first among equal ranks.
fn drop_key(rank: Rank, ticket: Ticket) -> (Int, Int) { (rank.position(), -ticket) }

internal fn Line.new() -> Line<Request> { Line {} }

internal fn Line.size(self) -> Size { @ordinary.size + @exempt.size }

internal fn Line.join(edit self, take waiting: Waiting<Request>) {
  ticket = @next_ticket
  @next_ticket += 1
  if waiting.rank is :exempt {
    _ = @exempt.put(ticket, waiting)
  } else {
    _ = @drop_order.put(drop_key(waiting.rank, ticket), ())
    _ = @ordinary.put(ticket, waiting)
  }
}

internal fn Line.pop_oldest(edit self) -> Waiting<Request>? {
  if @ordinary.first() is some(first)
      and not (@exempt.first() is some(exempt) and exempt.key < first.key) {
    return @remove_ordinary(first.key)
  }

  entry = try @exempt.pop_first()
  take entry.value
}

// Removes the oldest request that isn't exempt, if it has waited more than `longest_wait`.
internal fn Line.pop_late(
  edit self,
  longest_wait: Duration,
  now: MonotonicTime,
) -> Waiting<Request>? {
  first = try @ordinary.first()
  if now - first.value.since <= longest_wait { return none }
  @remove_ordinary(first.key)
}

// Removes the newest of the lowest-ranked requests, unless they're all exempt.
internal fn Line.pop_lowest(edit self) -> Waiting<Request>? {
  lowest = try @drop_order.first()
  @remove_ordinary(-lowest.key.1)
}

fn Line.remove_ordinary(edit self, ticket: Ticket) -> Waiting<Request> {
  waiting = @ordinary.remove(ticket) else panic("the ticket is of a request that's waiting")
  _ = @drop_order.remove(drop_key(waiting.rank, ticket))
  waiting
}
