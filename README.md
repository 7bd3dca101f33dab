# shedder

A Stet package for priority load shedding. Under overload, it turns away the same few users consistently, and not everyone at random.

Each request has a *rank*: its importance (0 to 255, higher is shed later), and then its user's group (one of 256, reshuffled hourly). Requests below the *cutoff* are refused. After each interval, the cutoff moves according to the queueing delay, the drops and a histogram of the arrivals. The rank `:exempt` always passes.

Add it with `stet add PATH/TO/THIS/FOLDER my/shedder`. It reads no clock and needs no grants. `stet run demo/main.stet` runs a small service, with its workers and timer, through a rush.

## The queue

A `RequestQueue` holds your own values, and has its own shedder. When it's full it drops by rank, and its drops tell that shedder of the overload.

```stet
import my/shedder { Groups }
import my/shedder/request_queue { RequestQueue, TurnedAway }

// Each call hands back the requests that it turned away, and they still need an answer.
fn apologize(turned_away: [TurnedAway<Text>]) {
  for away in turned_away { Console.print("sorry, {away.request}: {away.reason}") }
}

fn main() {
  groups = Groups.new("a secret that all of your machines share")
  var queue = RequestQueue<Text>.new(limit: 2, longest_wait: 1s)
  now = Clock.monotonic()

  // Three requests arrive. The third makes room for itself, which prints "sorry, browse: full".
  for (request, importance) in [("search", 1), ("browse", 0), ("checkout", 2)] {
    rank = groups.rank(u8(importance), user: "ann", now: Clock.now())
    apologize(queue.offer(request, rank, now))
  }

  // A worker takes the oldest, which prints "working on search".
  (taken, late) = queue.take(now + 5ms)
  apologize(late)
  if taken is some(request) { Console.print("working on {request}") }

  // A timer ends the interval. No worker came back in time, so this prints "sorry, checkout: late".
  (traffic, late_by_then) = queue.end_interval(now + 2s)
  apologize(late_by_then)
  Console.print("{traffic.dropped} dropped, {queue.size()} waiting, cutoff {queue.cutoff()}")
}
```

- **One queue's requests should cost about the same. Give far costlier work its own queue and workers.** The package counts requests, and isn't told what they cost. If a few unimportant ones tie up the workers, it sheds as many as if they were all alike, and so reaches the important ones. Say that ten workers get 500 important requests a second that take 10ms each, and 15 unimportant ones that take 1s each. From a tenth to a third of the important ones are turned away, though they need only half of the workers. With six workers of their own, under 1% are.
- **Pass `Clock.monotonic()` with each call.** A time that's earlier than the latest one passed counts as that latest one.
- Each of the three calls first drops, as *late*, every request that has waited more than `longest_wait`. Those come first in what it hands back, oldest first.
- `offer` hands back a request that's below the cutoff as *refused*. Any other joins the back. If that puts the queue over its `limit`, its lowest-ranked request is dropped as *full*, which may be the newcomer. Among equal ranks, the newest goes.
- `take` gives the oldest request and reports its delay, so call it only when a worker is free. It doesn't wait for one to arrive.
- Moving the cutoff removes nobody who's already waiting.
- **Exempt requests are never dropped.** They count toward the limit, but it doesn't stop them, so the queue grows for as long as they alone outrun the service.
- To share a queue among tasks or cores, declare `locked port Requests = RequestQueue<YourRequest>`. The demo does, and shows how to wake the workers.

### Changing the limit

When you add or lose workers, call `set_limit` with the new limit, which is 1 or more, and the time. It works on a shared queue too.

```stet
apologize(queue.set_limit(10, Clock.monotonic()))
```

- It treats the time as the other calls do, and first drops the late requests.
- The new limit applies at once. Read it with `current_limit()`, or as the field `limit` if the queue isn't shared.
- If more are waiting than the new limit, the excess is dropped there and then, as *full*. **They're chosen by rank,** as in any full queue: the lowest go, from the back among equal ranks, and exempt requests stay even if they alone exceed the limit.
- It hands back the late ones, oldest first, and then the excess, newest first. Those that stay keep their order, and their waits still count from their offers.
- It counts no arrival and ends no interval. The cutoff, the longest wait, the settings and all that the shedder has learned stay as they are.
- **Cutting the limit sharply can make an interval lossy,** since all that it hands back count as drops in the current one. Ending that interval [can then shed users](#drops-as-a-sign-of-overload), if an earlier one was lossy or overloaded, with no calm one since.

## Guarding your own queue

```stet
import my/shedder { Groups, Shedder }

fn main() {
  groups = Groups.new("a secret that all of your machines share")
  var gate = Shedder.new()

  // 1,000 requests arrive. Queue each one that's admitted, and refuse the others.
  for n in 0..1000 {
    rank = groups.rank(importance: 0, user: "user {n}", now: Clock.now())
    if not gate.admit(rank) { Console.print("refused user {n}") }
  }

  // The workers get to only 800, and report how long each one waited.
  for _ in 0..800 { gate.report_delay(120ms) }

  // A timer ends the interval, and about a quarter of the groups are now below the cutoff.
  _ = gate.end_interval()
  Console.print("the cutoff is {gate.cutoff()}")
}
```

- **Report every request that starts,** not a sample. The number of reports is taken as the service's capacity.
- **Its requests should cost about the same,** as [a `RequestQueue`'s](#the-queue) should, or costly ones get important ones turned away. Give far costlier work its own queue, shedder and workers.
- **Keep a limit on your queue.** The cutoff moves only between intervals, and stays put while no work starts at all.
- **Call `report_drop` for each admitted request that you drop, and serve the queue in order.** If you report no drops, only the delay shows an overload, so the limit has to be several times `target_delay`'s worth of work. At 1,000 requests a second, a queue of 100 is then enough, but with one of 20 nothing is ever shed.
- **Make the limit hold your largest burst,** on top of what's usually waiting. A plain shedder has no clock, so it can't tell bursts that overflow your queue from an overload, and [can shut out nearly everyone](#bursts). A `RequestQueue` can tell.
- To share a shedder among tasks or cores, declare `locked port Gate = Shedder`.

## With either queue

- **Call `end_interval` on a steady timer.** An interval should hold a few hundred requests, which is often a second. It returns the interval's counts and mean delay, for your metrics.
- **Limit each user's rate first.** A cutoff can't split a group, so one user who sends more than the service can take gets that whole group held out, and everyone below it.

`RequestQueue.new` and `Shedder.new` take optional `Settings`:

| Setting | Default | Meaning |
|-|-|-|
| `target_delay` | 20ms | An interval is overloaded if its mean delay is above this, unless [a burst excuses it](#bursts). |
| `drain_time` | 2s | How soon to work off the excess delay. Keep it to two intervals or more. |
| `max_shed_percent` | 50 | The most of the admitted requests that one interval sets out to shed. |
| `growth_percent` | 5 | How many more a calm interval may try, when the service is near its capacity. |
| `tolerance_percent` | 2 | An interval is *lossy* if its drops are more than this percent of its drops and starts together, unless a burst excuses them. It's from 0 to 100. |

## Drops as a sign of overload

A short queue keeps the delay low however overloaded the service is, so drops count too. A refusal isn't a drop. A lossy interval is overloaded, whatever its delay, if something started in it, and an earlier interval was lossy or overloaded, with no calm one since. Any other lossy interval leaves the cutoff where it is, unless its delay shows an overload. So the drops of one short pause shed nobody.

That has limits:
- **A pause that spans two intervals can shed users,** since both can be lossy, unless one had [time to spare](#bursts).
- **Lossy intervals that alternate with calm ones shed nobody,** unless their delay shows an overload.
- **A very short queue leaves the service partly idle,** since it drops part of any burst, and that's taken for an overload unless it had time to spare. See the figures under [In a simulated queue](#in-a-simulated-queue).

## Bursts

The requests of a burst wait for each other, and may overflow the queue, however idle the service is. So two rules keep a burst from passing for an overload. They *excuse* a long delay or drops, so that the interval can loosen the cutoff like any calm one. But if it had a long delay and its queue grew, the cutoff stays where it is.

**A mean delay above the target is excused if the service kept up.** That means that some requests started *promptly*, which is within `target_delay`, and that there were more of those than it fell behind by, which is the number admitted less the number started. This doesn't excuse any drops.

That has limits:
- **A burst that's still waiting when an interval ends can pass for an overload,** unless the last interval left about as much. If such bursts come every few intervals, they can keep users out for good. Spread them out, or set `target_delay` above the mean wait within one. With room for 1,000 requests a second and 500 from users:
  - A batch of 800 every 5s gets 60 to 80% of the users refused.
  - After a slow spell, a plain shedder refuses them all if a batch of 200 comes 100ms before the end of every second interval. The next rule spares a `RequestQueue` from that, so long as it clears what comes in an interval within a third of one.
- **A burst that the service gets through within its interval isn't shed,** however long its requests wait, so long as one starts promptly. If even an idle service takes longer than `target_delay` to pick a request up, raise that setting.
- **An overload that's mild, or that begins late in an interval, can be shed an interval later.**
- **Drops that you don't report look like a growing queue,** so bursts that keep overflowing your own can stop the cutoff from loosening.
- **Requests that skip your own queue start promptly however long it is,** and so hide an overload of up to their own number.

**A `RequestQueue` also excuses both the delay and the drops of an interval in which it had *time to spare*.** That means that something started, and that the queue was idle for over 60% of the interval. It's idle while nobody's waiting, except that after an offer overflows it, it isn't until a take finds it empty or `target_delay` has passed.

That has limits too:
- **A plain shedder can't use this rule.** Say that 30 requests from one group come every 100ms, to a service that can take 10 every 10ms. With a limit of 25, a `RequestQueue` loses just the sixth that doesn't fit, but a plain shedder refuses 90% or more for good. With a limit of 30, neither loses any.
- **Bursts that overflow a busier queue are still shed,** until it's 60% idle. If those come every 40ms, 30% are refused.
- **However much a mostly idle queue drops, its cutoff doesn't tighten,** so callers don't learn to refuse early. That includes an overload, if the limit is less than the workers take at once. A full queue drops by rank, but a late request goes whatever its rank, so keep the limit to what can start within `longest_wait`.

## Hot groups

A group that floods the service as soon as it's let back in is *held* out for a while, so that it stops hurting those above it. The terms for intervals are defined under [What's proved](#whats-proved).

- An overloaded interval holds a group if the latest calm interval let it in, this interval's move sheds it, and it sent at least 50 requests and over a quarter of all that were admitted, counting exempt ones. If several qualify, the highest is held. A first burst holds nobody.
- A hold lasts for the next 8 calm intervals. They loosen the cutoff as usual, but never far enough to admit that group. Other intervals don't count toward a hold, and don't end it.
- Only the group that was held last is remembered, and a new hold replaces the old one. If the same group is held again, its hold is twice as long as its last, up to 128. It's forgotten once a calm interval has run under a cutoff that admitted it.
- A hold ends early in a calm interval in which the group sent at least one request, and no more than that interval's room. That same interval may let it in, but it's still remembered. A group that sent nothing stays held, since its callers may be refusing early.

That has a price:
- **Those at or below a held group can wait up to 128 more calm intervals,** even if the service is idle.
- **The trial after each hold can still hurt those above it,** since it builds a backlog if the group is still hot.
- **A hold can end too soon if only some of the callers refuse early,** since the group then looks smaller than it is.

## Refusing doomed work early

Ranks and cutoffs print as `3/117` or `exempt`, and `Rank.read` and `Cutoff.read` read them back. Rank a request once, where it enters your system, and send that rank with each call made for it. Never accept a rank from an outside client. Have each service send its cutoff with every response, including refusals.

```stet
import my/shedder { Cutoff }
import my/shedder/downstreams { Downstreams }

fn main() {
  now = Clock.monotonic()
  var heard = Downstreams.new()
  for (service, header) in [("stock", "0/40"), ("payments", "1/7")] {
    if Cutoff.read(header) is some(cutoff) { heard.record(service, cutoff, now) }
  }

  combined = heard.cutoff_for(["stock", "payments"], now)
  if not combined.admits(:ordinary(0, 200)) { Console.print("refused early, below {combined}") }
}
```

Make this check before your own `admit`, so that doomed work isn't counted as your load. A report expires after `max_age` (3s by default), so a service that refused everyone gets tried again. One whose time is earlier than that of the service's kept report is ignored, so you can record responses out of order. To combine cutoffs yourself, use `a.stricter(b)` for work that needs both services, and `a.looser(b)` for work that can use either.

Groups whose callers refuse early look empty, so the service expects each refused group to be as large as when it was last admitted. **That size is taken to be out of date only as far as the admitted groups of its importance have shrunk, and silence doesn't show that they have,** since a caller that sends nothing hasn't heard the new cutoff. [What's only tested](#whats-only-tested) has the exact rule.

That has limits:
- **Keep `max_age` to a dozen of the service's intervals or fewer.** Each calm interval lets in a little more, and a silent caller sends all of that at once when its report expires. With 40 intervals, 800 important requests a second and 5,200 others, a service that can take 1,000 is flooded again and again, and turns away about 9% of the important ones.
- **A small caller that's up to date can hide a large one that isn't,** if they send at the same importance. A shorter `max_age` helps here too.
- **An importance that has really gone silent comes back only as fast as its rush would fit,** and holds up those below it. On an idle service, that's 14 intervals if it sent 5 times the capacity, and 129 if it sent 50 times.

## What's proved

An interval is *lossy* if its drops are over `tolerance_percent` of its drops and starts together, and aren't [excused](#bursts). Each interval is of one of three kinds:
- It's *overloaded* if its mean delay is above the target, and isn't excused. So is a lossy one in which something started, if an earlier one was lossy or overloaded, with no calm one since.
- Otherwise it's *stalled* if it's lossy, if it admitted requests but none started, or if its delay is excused but it admitted more than it started and dropped.
- Any other is *calm*.

The *known capacity* is the most requests that started in one interval of the latest overload.

**Ranks**
- Under one cutoff, a request is never refused while a lower-ranked one is admitted. Only `end_interval` changes a shedder's cutoff.
- An exempt request always passes.
- `rank` gives the importance that you passed, and the user's group. The group stays the same until the next reshuffle, and there's one at each multiple of the period since 1970. `next_reshuffle` returns its time, unless that's past the end of `Moment`'s range.

**The queue**
- Every request that's offered is either still waiting, or has come back exactly once: taken, refused or dropped. An exempt one is never turned away.
- A request is refused exactly when the cutoff doesn't admit it as it's offered.
- No request is dropped to make room while there is room, or while a lower-ranked one is kept. The queue exceeds its limit only when it holds nothing but exempt requests.
- A request is dropped as late only if it has waited more than `longest_wait`.
- A take gives nothing only if nobody is left waiting.
- Those rules hold across `set_limit` too, so it loses no request. It leaves no late request waiting, and if the rest fit the new limit, it drops none of them.
- Only `set_limit` changes the limit, which then reads as you set it. It doesn't move the cutoff, or change the longest wait or the settings.

**Intervals**
- A shedder's `end_interval` acts on, and returns, exactly the arrivals, the drops and the delays that were reported since the last one. The delays' mean is rounded down to a microsecond, and their total stops at about 36,000 years.
- Delays and drops are excused exactly by the rules under [Bursts](#bursts), given whether the queue was mostly idle. Timing that is only tested.
- So an interval is calm, whatever its delay, if it started as many as it admitted, one of them promptly, and dropped none. One with time to spare never tightens the cutoff, and is calm unless its queue grew.
- A stalled interval keeps the cutoff and the known capacity.

**Shedding**
- An overloaded or lossy interval never loosens the cutoff, of a plain shedder or of a queue. Nor does one whose delay is above the target while its queue grows.
- An overloaded interval moves the cutoff just far enough to have shed the needed amount of its arrivals, or else all that weren't exempt. Groups are shed whole, so the last one can overshoot that amount, and `max_shed_percent` too.
- The needed amount brings what's admitted down to what started, less a share for the backlog. That share is the delay above the target divided by `drain_time`, and at most half. The amount is limited to `max_shed_percent` of what was admitted, rounded up.

**Recovery**
- A calm interval lets in as many groups as its two limits and any hold allow, and no more. Only the groups of importances that have ever arrived count.
  - Its *stride* limits the groups. That's 1 after an overload. It then grows by 1 with each calm interval, or doubles while over a tenth of the known capacity is unused, up to 256.
  - Its *room* limits the requests that it expects from those groups, though one group always gets in unless it's held. It's `growth_percent` of what was admitted, or half of the unused capacity if that's more.
  - From each group, it expects the larger of that interval's arrivals and the group's *last size*, which is its arrivals in the last interval that admitted it. In the importance that's just below the cutoff, it may expect less than the last size. Once part of that importance is in, it never does if the importance sent nothing, or if its admitted groups average at least that size.
- Whatever the traffic, everyone is back after this many calm intervals with no overloaded one among them. If a group is held, add the calm intervals that its hold lasts, which are at most 128, to either column. An interval is *roomy* if what it expects from the groups within its stride fits its room.

  | Importances that have ever arrived | Roomy calm intervals | Or any calm intervals |
  |-|-|-|
  | 1 | 23 | 256 |
  | Up to 8 | 64 | 2,048 |
  | n, from 1 to 256 | 128 + n, so at most 384 | 256 × n |

**Holds**
- A held group is never let in until its hold ends.
- A hold never keeps out anyone who ranks above that group. They get in as soon as the stride and the room allow.
- Holds start, lengthen, end and are forgotten exactly by the rules under [Hot groups](#hot-groups).

**Refusing early**
- A cutoff from `cutoff_for` or `stricter` refuses a request exactly when one of its services' cutoffs does. One from `looser` refuses it exactly when both do.
- A service's older report never replaces its newer one. Any other report does, even with the same time.
- A service's cutoff is that of its kept report, until that's `max_age` old. Otherwise it's open. `forget_expired` frees all the expired reports, and changes no answer from then on.

**Panics**
- Apart from the queue, nothing panics on arguments that fit their types, short of 2^56 requests in one interval.
- No index, sum or range in the queue's own code fails, short of 2^56 requests in its life. That doesn't cover the sorted maps that it uses.

**Where the proofs stop**
- They're about one interval's counts. They don't say that the next interval's traffic will be like them, that the delay will fall, or that calm intervals will come.
- **They don't say that a busy importance comes back a part at a time.** They limit each move, but a caller that's still refusing early by an old cutoff can meet several moves at once. [Refusing doomed work early](#refusing-doomed-work-early) says when that floods the service.
- The rules on intervals, shedding, recovery and holds are proved of a `Shedder`. A `RequestQueue` has one inside, but it's only tested that the queue reports each arrival, delay and drop to it, and whether it was mostly idle, and keeps what it has learned.
- They take it on trust that you report every request that starts and every drop, pass the right time and user, and record each cutoff under the right service.
- The queue is proved with whole numbers as its requests, and never looks at a request.

## What's checked at run time

The types' ranges, such as that a delay isn't negative, are checked wherever your code doesn't prove them. A value that's out of range panics.

## What's only tested

- The hash: that groups are even, differ from one period or secret to the next, and are the same in every release.
- The text form. Every rank is read back from its text.
- The queue's orders: that a take gives the oldest, that the newest goes among equal ranks, that calls other than `set_limit` leave no late request, that late ones are handed back first, and that a cut's excess follows them newest first. Those, and what it reports to its shedder, are compared with a plain list over drawn runs of calls, which also set the limit.
- The queue's speed and memory. With a limit of 100,000, a million offers of drawn ranks, with a take after every second one, take about a second. Measured by hand, that uses 13 MB, and so do 50 million. With 100,000 waiting, setting the limit a million times and then cutting it to 1 takes about 50ms. A cut's time grows with the number that it drops.
- Sharing among cores, and the defaults of the settings.
- Which last sizes are cut, and how far. It's those of the groups nearest the cutoff, one more than their importance has in, and they're cut to the mean arrivals of those that are in, or to 0 if none is. So an importance that has shrunk can double the groups that it has in, and a rush that's over costs a service with room to spare up to 9 intervals for each importance, unless a group is held or the importance has gone silent. Three that each sent 1.7 times its capacity are back in 13 intervals, or in 23 if each sent 50 times.
- How long steady traffic takes to get back in, when its refused requests keep arriving. From a cutoff that refuses all of 700 requests an interval, it's 9, 24 and 264 intervals for 1, 16 and 256 importances if the known capacity is 1,000. If that's only 1, it's 84, 107 and 291.
- That a service gets everyone back in, within the limits under [Bursts](#bursts), over drawn bursts, limits and upsets.
- How the cutoff settles, and how well a hold spares those above a hot group, which are described below.

As a check on the claims themselves, a shedder is compared with a plain model over drawn runs of a few hundred intervals, with drawn settings and hot groups.

### In a simulated queue

The service starts 1,000 requests a second from a queue with no limit, unless one is given. It has one-second intervals and the default settings, and the rate of arrivals is steady. These figures hold if its callers don't refuse early, or if they do and always know the current cutoff. They're measurements of this setup, and not guarantees.

**With the load spread evenly** over 5,000 users and two importances:
- At 1.2, 2, 3 and 5 times its capacity, the first 45 intervals are left to settle. Over the next 30, it averages at least 95% busy. Each interval's mean delay is under 250ms, and so is each request's.
- Before it settles, the longest wait is about 1s at twice its capacity, and 5 to 6s at five times.
- At twice its capacity, after 30 intervals, at least 85% of users get the same answer for a whole minute that has no reshuffle.

**With two to five importances of very different sizes,** drawn so that the total is 2 to 6 times its capacity and all but the lowest fit in 50 to 80% of it, the first 75 intervals are left to settle. Over the next 25, only the lowest is refused, and waits stay under 500ms.

**With one hot group,** the first 300 intervals are left for its hold to grow to 128, and the figures are for the next 600.
- Say that 700 requests a second are important, 200 aren't, and one group at the lowest rank sends another 1,200. Some important users are refused in about 7% of the intervals, while the backlog of each trial is worked off. The service averages about 88% busy.
- A hot group that ranks high costs far more. At twice the capacity, with one importance and 60% of the requests in group 200, that group gets in for 4 intervals, and those above it for all 600. But the 200 groups below it are shut out with it, so the service averages 18% busy. Waits stay under 500ms, or under 1.1s if callers refuse early.

**With a hot group of any rank,** drawn to send 1.1 to 5 times the capacity while those above it need 30 to 90%, the first 200 intervals are left to settle. At most a fifth of the next 200 refuse anyone above it.

**With two callers that each refuse early by their own `Downstreams`,** a `RequestQueue` has a limit of 1,000, and intervals of 250ms to 1s. One caller sends 500 to 900 important requests a second, and the other 2,000 to 10,000 that aren't. The first minute is left to settle. Over the next, under 1% of the important requests are turned away, and the service is at least 90% busy.

**With a `RequestQueue`,** and the even load at twice the capacity, the first 60 intervals are left to settle, and the figures are for the next 60.
- With a limit of 15, no important request is turned away, and at most 5% of those admitted are dropped.
- The service is 98% busy with a limit of 100, 92% with 15, 86% with 10 and 50% with 5. Its requests arrive in bursts, 10ms apart, and it takes up to 10 after each. So with 5 it has time to spare, and only drops.
