# The rules, their limits and some figures

Read [README.md](README.md) first. It defines the basic terms and the settings, and says which of these rules are proved and which are only tested.

## Ranks

- Under one cutoff, a request is never refused while a lower-ranked one is admitted. Importance counts first, and then the group. An exempt request always passes.
- Only `end_interval` changes a shedder's cutoff.
- `Groups.rank` gives the importance that you passed, and the user's group. The group stays the same until the next reshuffle, and there's one at each multiple of the `period` since 1970. That's an hour unless you pass another to `Groups.new`. `next_reshuffle` returns the next one's time, unless that's past the end of `Moment`'s range.
- The same secret, period and user give the same group in every release.

## The queue

Every request that's offered to a `RequestQueue` is either still waiting, or has come back exactly once: taken, refused or dropped.

- A time that's earlier than the latest one passed counts as that latest one.
- Each call that takes a time first drops, as *late*, every request that has waited more than `longest_wait`. Those come first in what it hands back, oldest first.
- `offer` refuses a request exactly when the cutoff doesn't admit it. Any other joins the back. If that puts the queue over its `limit`, it *overflows*, and its lowest-ranked request is dropped as *full*, which may be the newcomer. Among equal ranks, the newest goes.
- `take` gives the oldest request and reports its delay. It gives nothing only if nobody is left waiting.
- `end_interval` moves the cutoff, which removes nobody who's already waiting.
- Exempt requests are never dropped, though they count toward the limit. The queue exceeds its limit only when it holds nothing else.

That has limits:
- **The queue grows for as long as exempt requests alone outrun the service.**
- **One time that's far ahead stops the queue's clock until the real one gets there.** Meanwhile no new request is late, and each one's delay is reported as 0s.

### Changing the limit

Only `set_limit` changes the limit, and the new one applies at once.

- If those that aren't late fit it, none of them is dropped. Otherwise the excess is dropped there and then, as full, and is chosen just as in an overflow.
- The excess is handed back after the late ones, newest first. Those that stay keep their order, and their waits still count from their offers.
- It counts no arrival and ends no interval. The cutoff, the longest wait, the settings and all that the shedder has learned stay as they are.

**Cutting the limit sharply can shed users,** since all that it hands back count as drops when the current interval is [judged](#judging-an-interval).

### Speed and memory

With a limit of 100,000, a million offers of drawn ranks, with a take after every second one, take about a second. Measured by hand, that uses 13 MB, and so do 50 million. With 100,000 waiting, setting the limit a million times and then cutting it to 1 takes about 50ms.

**A call's time grows with the number that it drops, and it holds a shared queue's lock meanwhile.** Measured by hand, cutting a million requests of drawn ranks to 1 took 1.1s, and finding a million late took 0.8s.

## Judging an interval

A shedder's `end_interval` acts on, and returns, exactly the arrivals, the drops and the delays that were reported since the last one. A refusal isn't a drop. The delays' mean is rounded down to a microsecond, and their total stops at about 36,000 years.

There are two signs of overload. One is a mean delay above `target_delay`. The other is drops over `tolerance_percent`, since a short queue keeps the delay low however overloaded the service is.

But the requests of a burst wait for each other, and may overflow the queue, however idle the service is. So the next two rules *excuse* those signs.

### Keeping up

A request starts *promptly* if it waited no longer than `target_delay`. The service *kept up* if some started promptly, and there were more of those than it fell behind by, which is the number admitted less the number started. **If the service kept up, its delay is excused.** This doesn't excuse any drops.

That has limits:
- **A burst that's still waiting when an interval ends can pass for an overload,** unless the last interval left about as much. If such bursts come every few intervals, they can keep users out for good. Spread them out, or set `target_delay` above the mean wait within one. With a capacity of 1,000 requests a second and 500 from users:
  - A batch of 800 every 5s gets 60 to 80% of the users refused.
  - After a slow spell, a plain shedder refuses them all if a batch of 200 comes 100ms before the end of every second interval. The next rule spares a `RequestQueue` from that, so long as it clears what comes in an interval within a third of one.
- **A burst that the service gets through within its interval isn't shed,** however long its requests wait, so long as one starts promptly. If even an idle service takes longer than `target_delay` to pick a request up, raise that setting.
- **An overload that's mild, or that begins late in an interval, can be shed an interval later.**
- **Drops that you don't report look like a growing queue,** so bursts that keep overflowing your own can stop the cutoff from loosening.
- **Requests that skip your own queue start promptly however long it is,** and so hide an overload of up to their own number.

### Time to spare

A `RequestQueue` is *idle* while nobody's waiting, except that after an offer overflows it, it isn't until a take finds it empty or `target_delay` has passed. It's *mostly idle* in an interval if it's idle for over 60% of it, and it had *time to spare* if something also started. **If it had time to spare, both its delay and its drops are excused.**

That has limits:
- **A plain shedder can't use this rule.** Say that 30 requests from one group come every 100ms, to a service that can take 10 every 10ms. With a limit of 25, a `RequestQueue` loses just the sixth that doesn't fit, but a plain shedder refuses 90% or more for good. With a limit of 30, neither loses any.
- **Bursts that overflow a busier queue are still shed,** until it's 60% idle. If those come every 40ms, 30% are refused.
- **However much a mostly idle queue drops, its cutoff doesn't tighten,** so callers don't learn to refuse early. That includes an overload, if the limit is less than the workers take at once.

### The three kinds

An interval is *lossy* if its drops are over the tolerance, and aren't excused. Its queue *grew* if it admitted more than it started and dropped.

An *overloaded* interval sheds, a *calm* one loosens the cutoff, and a *stalled* one leaves it where it is. Each interval is of one of those kinds:
- It's overloaded if its mean delay is above the target, and isn't excused. So is a lossy one in which something started, whatever its delay, if an earlier one was lossy or overloaded, with no calm one since.
- Otherwise it's stalled if it's lossy, if it admitted requests but none started, or if its delay is excused but its queue grew.
- Any other is calm.

So the drops of one short pause shed nobody. An interval is calm, whatever its delay, if it started as many as it admitted, one of them promptly, and dropped none. One with time to spare is calm unless its queue grew. And the cutoff is never loosened by an overloaded or lossy interval, or by one whose delay is above the target while its queue grows.

That has limits:
- **A pause that spans two intervals can shed users,** since both can be lossy, unless one had time to spare.
- **Lossy intervals that alternate with calm ones shed nobody,** unless their delay shows an overload. The queue goes on dropping, and callers never learn to refuse early.
- **A very short queue leaves the service partly idle,** since it drops part of any burst, and that's taken for an overload unless it had time to spare. See [the figures](#short-queues).

## Shedding

An overloaded interval moves the cutoff just far enough to have shed the *needed amount* of its arrivals, or else all that weren't exempt. That amount brings what's admitted down to what started, less a share for the backlog. The share is the delay above the target, even if that was excused, divided by `drain_time`, and is at most half. The amount is limited to `max_shed_percent` of what was admitted, rounded up.

That has limits:
- **Groups are shed whole,** so the last one can overshoot that amount, and `max_shed_percent` too.
- **An overload is shed only once an interval is judged to be overloaded,** so all of the limits on [judging](#judging-an-interval) apply.

## Recovery

The *known capacity* is the most requests that started in one interval of the latest overload. Calm and stalled intervals keep it.

A calm interval lets in as many groups as these two limits allow, and no more, unless it reaches a group that's being [held out](#holds). Only the groups of importances that have ever arrived count.
- Its *stride* limits the groups. That's 1 after an overload. It then grows by 1 with each calm interval, or doubles while over a tenth of the known capacity is unused, up to 256.
- Its *room* limits the requests that it expects from those groups, though one group always gets in unless it's held. It's `growth_percent` of what was admitted, or half of the unused capacity if that's more.

An interval is *roomy* if what it expects from the groups within its stride fits its room. Whatever the traffic, everyone is back after this many calm intervals with no overloaded one among them. If a group is held, add the calm intervals that its hold lasts to either column.

| Importances that have ever arrived | Roomy calm intervals | Or any calm intervals |
|-|-|-|
| 1 | 23 | 256 |
| Up to 8 | 64 | 2,048 |
| n, from 1 to 256 | 128 + n, so at most 384 | 256 × n |

### Last sizes

Groups whose callers refuse early look empty. So the shedder remembers each group's *last size*, which is its arrivals in the last interval that admitted it. From a refused group, a calm interval expects the larger of its arrivals in that interval and its last size.

A last size is out of date if the rush is over, so it may be cut. That's done only in the importance that's just below the cutoff, for the groups nearest the cutoff, and for one more of them than that importance has in.
- If none of its groups is in, the last size is cut to 0.
- If some are in and the importance sent nothing, it isn't cut. Silence doesn't show that it has shrunk, since a caller that sends nothing hasn't heard the new cutoff.
- Otherwise it's cut to the mean arrivals of the groups that are in, if that's less.

So an importance that has shrunk can double the groups that it has in, with each calm interval.

That has limits:
- **An importance that has really gone silent comes back only as fast as its rush would fit,** and holds up those below it. On an idle service, that's 14 intervals if it sent 5 times the capacity, and 129 if it sent 50 times.
- **A small caller that's up to date can hide a large one that isn't,** if they send at the same importance. A shorter [`max_age`](#refusing-early) helps.

## Holds

A *hot* group is one that floods the service as soon as it's let back in. It's *held* out for a while, so that it stops hurting those above it.

- An overloaded interval holds a group if the latest calm interval let it in, this interval's move sheds it, and it sent at least 50 requests and over a quarter of all that were admitted, counting exempt ones. If several qualify, the highest is held. A first burst holds nobody.
- A hold lasts for the next 8 calm intervals. They loosen the cutoff as usual, but never far enough to admit that group. Other intervals don't count toward a hold, and don't end it.
- A hold never keeps out anyone who ranks above that group. They get in as soon as the stride and the room allow.
- Only the group that was held last is remembered, and a new hold replaces the old one. If the same group is held again, its hold is twice as long as its last, up to 128. It's forgotten once a calm interval has run under a cutoff that admitted it.
- A hold ends early in a calm interval in which the group sent at least one request, and no more than that interval's room. That same interval may let it in, but it's still remembered. A group that sent nothing stays held, since its callers may be refusing early.

That has limits:
- **Those at or below a held group can wait up to 128 more calm intervals,** even if the service is idle.
- **The trial after each hold can still hurt those above it,** since it builds a backlog if the group is still hot.
- **A hold can end too soon if only some of the callers refuse early,** since the group then looks smaller than it is.

## Refusing early

A `Downstreams` keeps one *report* for each service, which is a cutoff and the time that was recorded with it.

- A report whose time is earlier than the kept one's is ignored, so you can record responses out of order. Any other replaces it, even with the same time.
- A service's cutoff is that of its kept report, until that's `max_age` old, which is 3s by default. Otherwise it's open, so a service that refused everyone gets tried again.
- `forget_expired` frees all the expired reports, and changes no answer from then on.
- A cutoff from `cutoff_for` or `stricter` refuses a request exactly when one of its services' cutoffs does. One from `looser` refuses it exactly when both do.

That has limits:
- **Keep `max_age` to a dozen of the service's intervals or fewer.** Each calm interval lets in a little more, and a silent caller sends all of that at once when its report expires. With 40 intervals, 800 important requests a second and 5,200 others, a service that can take 1,000 is flooded again and again, and turns away about 9% of the important ones.
- **A report with a time that's far ahead keeps out that service's other reports** until the clock gets there.

## Figures

These are measurements of simulations, and not guarantees. Unless a section says otherwise, the service starts 1,000 requests a second from a queue with no limit. It has one-second intervals and the default settings, and the rate of arrivals is steady.

The figures on settling, hot groups and short queues hold if callers don't refuse early, or if they do and always know the current cutoff.

### Settling

**With the load spread evenly** over 5,000 users and two importances:
- At 1.2, 2, 3 and 5 times its capacity, the first 45 intervals are left to settle. Over the next 30, it averages at least 95% busy. Each interval's mean delay is under 250ms, and so is each request's.
- Before it settles, the longest wait is about 1s at twice its capacity, and 5 to 6s at five times.
- At twice its capacity, after 30 intervals, at least 85% of users get the same answer for a whole minute that has no reshuffle.

**With two to five importances of very different sizes,** drawn so that the total is 2 to 6 times its capacity and all but the lowest fit in 50 to 80% of it, the first 75 intervals are left to settle. Over the next 25, only the lowest is refused, and waits stay under 500ms.

### Hot groups

**With one hot group,** the first 300 intervals are left for its hold to grow to 128, and the figures are for the next 600.
- Say that 700 requests a second are important, 200 aren't, and one group at the lowest rank sends another 1,200. Some important users are refused in about 7% of the intervals, while the backlog of each trial is worked off. The service averages about 88% busy.
- A hot group that ranks high costs far more. At twice the capacity, with one importance and 60% of the requests in group 200, that group gets in for 4 intervals, and those above it for all 600. But the 200 groups below it are shut out with it, so the service averages 18% busy. Waits stay under 500ms, or under 1.1s if callers refuse early.

**With a hot group of any rank,** drawn to send 1.1 to 5 times the capacity while those above it need 30 to 90%, the first 200 intervals are left to settle. At most a fifth of the next 200 refuse anyone above it.

### Short queues

**With a `RequestQueue`,** and the even load at twice the capacity, the first 60 intervals are left to settle, and the figures are for the next 60.
- With a limit of 15, no important request is turned away, and at most 5% of those admitted are dropped.
- The service is 98% busy with a limit of 100, 92% with 15, 86% with 10 and 50% with 5. Its requests arrive in bursts, 10ms apart, and it takes up to 10 after each. So with 5 it has time to spare, and only drops.

### Callers that keep reports

**With two callers that each refuse early by their own `Downstreams`,** a `RequestQueue` has a limit of 1,000, and intervals of 250ms to 1s. One caller sends 500 to 900 important requests a second, and the other 2,000 to 10,000 that aren't. The first minute is left to settle. Over the next, under 1% of the important requests are turned away, and the service is at least 90% busy.

### Unequal costs

Ten workers get 500 important requests a second that take 10ms each, and 15 unimportant ones that take 1s each, from a `RequestQueue` with a limit of 1,000. From a tenth to a third of the important ones are turned away, though they need only half of the workers. With six workers and a queue of their own, under 1% are.

### Getting back in

- A rush that's over costs a service with capacity to spare up to 9 intervals for each importance, unless a group is held or the importance has gone silent. Three that each sent 1.7 times its capacity are back in 13 intervals, or in 23 if each sent 50 times.
- Say that a cutoff refuses all of 700 requests an interval, and they keep arriving. With 1, 16 and 256 importances, they're back in 9, 24 and 264 intervals if the known capacity is 1,000. If that's only 1, it takes 84, 107 and 291.
