// Keeps waiting requests in order of age and of rank, so that the oldest or the lowest can leave
// quickly. One that leaves is removed from both orders, and leaves nothing behind.

import sorted { SortedMap }
import ./rank { Position, Rank }

// Requests are numbered as they join, since several can join at the same time.
type Ticket = Size

// These keys sort by rank, and put the newest first among equal ranks.
type DropKey = (Position, NegatedTicket)
type NegatedTicket = Int where -(1 << 56) <= it <= 0

fn drop_key(rank: Rank, ticket: Ticket) -> DropKey { (rank.position(), -ticket) }

fn ticket_of(key: DropKey) -> Ticket { -key.1 }

internal data Waiting<Request: Owned> { request: Request, rank: Rank, since: MonotonicTime }

// A request as its service knows it, for claims about what goes in and what comes back.
internal spec data Offer<Request: Owned> { request: Request, rank: Rank }

internal spec fn Waiting.offer(self) -> Offer<Request> { Offer { request: @request, rank: @rank } }

internal type Line<Request: Owned> {
  // The exempt requests are kept apart, so that no search for one to drop has to step over them.
  ordinary: SortedMap<Ticket, Waiting<Request>> = SortedMap.new(),
  exempt: SortedMap<Ticket, Waiting<Request>> = SortedMap.new(),

  // The `drop_key` of each ordinary request.
  drop_order: SortedMap<DropKey, ()> = SortedMap.new(),
  next_ticket: Ticket = 0,
}
  claim @ordinary.is_valid() and @exempt.is_valid() and @drop_order.is_valid()
  claim every entry in @exempt.entries() {
    entry.key < @next_ticket and entry.value.rank is :exempt
  }
  claim every entry in @ordinary.entries() {
    entry.key < @next_ticket and entry.value.rank is not :exempt
  }

  // Tickets follow the time, so if the first request isn't late, none is.
  claim every earlier in @ordinary.entries() {
    every later in @ordinary.entries() {
      if earlier.key < later.key { earlier.value.since <= later.value.since }
    }
  }

  // The drop order has a key for each ordinary request that's waiting, and no others.
  claim @drop_order.size == @ordinary.size
  claim every entry in @ordinary.entries() {
    @drop_order.has(drop_key(entry.value.rank, entry.key))
  }
  claim every entry in @drop_order.entries() {
    ticket_of(entry.key) < @next_ticket
      and @ordinary.get(ticket_of(entry.key)) is some(waiting)
      and waiting.rank.position() == entry.key.0
  }

// How many of those who are waiting are just like this one. A service may queue equal values.
internal spec fn Line.count_of(self, waiting: Waiting<Request>) -> Int {
  @ordinary.entries().count(entry => identical(entry.value, waiting))
    + @exempt.entries().count(entry => identical(entry.value, waiting))
}

internal spec fn Line.has(self, waiting: Waiting<Request>) -> Bool { @count_of(waiting) > 0 }

internal spec fn Line.is_part_of(self, whole: Line<Request>) -> Bool {
  every waiting: Waiting<Request> { @count_of(waiting) <= whole.count_of(waiting) }
}

internal spec fn Line.is_all_exempt(self) -> Bool {
  claim if result {
    every waiting: Waiting<Request> {
      if @has(waiting) { waiting.rank is :exempt }
    }
  }

  @ordinary.size == 0
}

// How many are waiting with this value and rank, whenever they joined.
internal spec fn Line.count_offers(self, offer: Offer<Request>) -> Int {
  @ordinary.entries().count(entry => identical(entry.value.offer(), offer))
    + @exempt.entries().count(entry => identical(entry.value.offer(), offer))
}

// Whether this is what's left of `before` once `gone` has left it.
internal spec fn Line.is_rest_of(self, before: Line<Request>, gone: Waiting<Request>?) -> Bool {
  @size() == before.size() - Int(gone is not none)
    and (every waiting: Waiting<Request> {
      @count_of(waiting) == before.count_of(waiting) - Int(identical(gone, some(waiting)))
    })
    and (every offer: Offer<Request> {
      @count_offers(offer)
        == before.count_offers(offer) - Int(identical(gone?.offer(), some(offer)))
    })
}

// Whether a rank isn't exempt, and nobody who's waiting ranks below it.
internal spec fn Line.may_drop(self, rank: Rank) -> Bool {
  rank is not :exempt and every kept: Waiting<Request> {
    if @has(kept) { not kept.rank.is_below(rank) }
  }
}

internal spec fn Line.has_none_late(self, longest_wait: Duration, now: MonotonicTime) -> Bool {
  every waiting: Waiting<Request> {
    if @has(waiting) {
      waiting.rank is :exempt or now - waiting.since <= longest_wait
    }
  }
}

internal fn Line.new() -> Line<Request> { Line {} }

internal fn Line.size(self) -> Size { @ordinary.size + @exempt.size }

internal fn Line.join(edit self, take waiting: Waiting<Request>) {
  proved require every other: Waiting<Request> {
    if @has(other) { other.since <= waiting.since }
  }

  claim every other: Waiting<Request> {
    @count_of(other) == (old self).count_of(other) + Int(identical(other, old waiting))
  }

  claim every offer: Offer<Request> {
    @count_offers(offer)
      == (old self).count_offers(offer) + Int(identical(offer, (old waiting).offer()))
  }

  claim @size() == (old self).size() + 1

  ticket = @next_ticket
  @next_ticket += 1
  if waiting.rank is :exempt {
    _ = @exempt.put(ticket, waiting)
  } else {
    _ = @drop_order.put(drop_key(waiting.rank, ticket), ())
    _ = @ordinary.put(ticket, waiting)
  }
}

internal fn Line.pop_oldest(edit self) -> Waiting<Request>? {
  claim @is_rest_of(old self, gone: result)
  claim (result is none) == ((old self).size() == 0)

  if @ordinary.first() is some(first)
      and not (@exempt.first() is some(exempt) and exempt.key < first.key) {
    return @remove_ordinary(first.key)
  }

  entry = try @exempt.pop_first()
  take entry.value
}

// Removes the oldest request that isn't exempt, if it has waited more than `longest_wait`.
internal fn Line.pop_late(
  edit self,
  longest_wait: Duration,
  now: MonotonicTime,
) -> Waiting<Request>? {
  claim @is_rest_of(old self, gone: result)
  claim if result is some(late) { late.rank is not :exempt and now - late.since > longest_wait }
  claim if result is none { @has_none_late(longest_wait, now) }

  first = try @ordinary.first()
  if now - first.value.since <= longest_wait { return none }
  @remove_ordinary(first.key)
}

// Who goes when the line is too long: the newest of the lowest-ranked requests, unless they're all
// exempt.
fn Line.next_to_drop(self) -> Ticket? {
  claim if result is some(ticket) {
    @ordinary.get(ticket) is some(next) and @may_drop(next.rank)
  } else {
    @is_all_exempt()
  }

  lowest = try @drop_order.first()
  ticket_of(lowest.key)
}

// Removes the request that's next to drop.
internal fn Line.pop_lowest(edit self) -> Waiting<Request>? {
  claim @is_rest_of(old self, gone: result)
  claim if result is some(gone) { @may_drop(gone.rank) } else { @is_all_exempt() }

  @remove_ordinary(try @next_to_drop())
}

// Removes the request that's next to drop, until no more than `limit` are left or they're all
// exempt. Returns them newest first.
internal fn Line.pop_excess(edit self, limit: Int) -> List<Waiting<Request>> {
  claim terminates
  claim @is_part_of(old self) and @size() + result.size == (old self).size()
  claim every offer: Offer<Request> {
    @count_offers(offer) + result.count(gone => identical(gone.offer(), offer))
      == (old self).count_offers(offer)
  }

  claim @size() <= limit or @is_all_exempt()
  claim result.is_empty() or @size() >= limit
  claim every gone in result { @may_drop(gone.rank) }

  var excess = List<(Ticket, Waiting<Request>)>()
  while @size() > limit and @next_to_drop() is some(ticket) {
    invariant @is_part_of(old self) and @size() + excess.size == (old self).size()
    invariant every offer: Offer<Request> {
      @count_offers(offer) + excess.count(gone => identical(gone.1.offer(), offer))
        == (old self).count_offers(offer)
    }

    invariant excess.is_empty() or @size() >= limit
    invariant every gone in excess { @may_drop(gone.1.rank) }
    decreases @size()

    excess.push((ticket, @remove_ordinary(ticket)))
  }

  excess.sort_by_int(((ticket, _)) => -ticket)

  // This moves each request. `map` would copy them, and a request may be large or unique.
  var newest_first = List<Waiting<Request>>()
  spec sorted = excess
  for at, (_, waiting) in take excess {
    invariant identical(newest_first, sorted[..at].map(gone => gone.1))

    newest_first.push(waiting)
  }

  newest_first
}

fn Line.remove_ordinary(edit self, ticket: Ticket) -> Waiting<Request> {
  proved require @ordinary.has(ticket)

  waiting = @ordinary.remove(ticket) else panic("the ticket is of a request that's waiting")
  _ = @drop_order.remove(drop_key(waiting.rank, ticket))
  waiting
}
