# shedder

This Stet package decides which requests an overloaded service should turn away. Dropping them at random breaks nearly everyone's multistep task, so it turns away the least important work first, and the same few users consistently.

This page shows how to use it, and says what's proved. [RULES.md](RULES.md) has the exact rules, their limits, and figures from simulations.

## How it works

Each request has a *rank*. That's its *importance*, which you choose from 0 to 255, and then its user's *group*, which is one of 256 and is reshuffled hourly. A request that ranks below the *cutoff* is *refused*, and any other is *admitted* to the queue. The rank `:exempt` is always admitted.

An admitted request either *starts*, when a worker takes it, or is *dropped*, because the queue was full or it waited too long. Its *delay* is how long it waited to start.

Your timer divides time into *intervals*. After each one, a *shedder* reads the arrivals, the delays and the drops. If they show an overload, it *tightens* the cutoff to refuse more, which is called *shedding*. When the overload is over, it *loosens* the cutoff a little at a time.

## Queueing requests

In your project, add the package with `stet add PATH/TO/THIS/FOLDER my/shedder`. To try it in an empty folder, first run `echo 'stet 55' > package.stet`. The package reads no clock and needs no grants.

A `RequestQueue` holds your own values, and has a shedder inside. Save this program as main.stet, and run it with `stet run main.stet`.

```stet
import my/shedder { Groups }
import my/shedder/request_queue { RequestQueue, TurnedAway }

// Each call hands back the requests that it turned away, and they still need an answer.
fn apologize(turned_away: [TurnedAway<Text>]) {
  for away in turned_away { Console.print("sorry, {away.request}: {away.reason}") }
}

fn main() {
  groups = Groups.new("a secret that all of your machines share")
  var queue = RequestQueue<Text>.new(limit: 2, longest_wait: 1s)
  now = Clock.monotonic()

  // Three requests arrive. The third makes room for itself, which prints "sorry, browse: full".
  for (request, importance) in [("search", 1), ("browse", 0), ("checkout", 2)] {
    rank = groups.rank(u8(importance), user: "ann", now: Clock.now())
    apologize(queue.offer(request, rank, now))
  }

  // A worker takes the oldest, which prints "working on search".
  (taken, late) = queue.take(now + 5ms)
  apologize(late)
  if taken is some(request) { Console.print("working on {request}") }

  // A timer ends the interval. No worker came back in time, so this prints "sorry, checkout: late".
  (traffic, late_by_then) = queue.end_interval(now + 2s)
  apologize(late_by_then)
  Console.print("{traffic.dropped} dropped, {queue.size()} waiting, cutoff {queue.cutoff()}")
}
```

It prints:

```text
sorry, browse: full
working on search
sorry, checkout: late
2 dropped, 0 waiting, cutoff 0/0
```

For a whole service, with its workers and timer, run `stet run demo/main.stet` in this folder. It goes through a rush and recovers.

When you set up a queue:
- **One queue's requests should cost about the same. Give far costlier work its own queue and workers.** The package counts requests, and isn't told what they cost. If a few unimportant ones tie up the workers, it sheds as many as if they were all alike, and so [reaches the important ones](RULES.md#unequal-costs).
- **Keep its `limit` to what can start within `longest_wait`.** A full queue drops by rank, but a request that has waited too long goes whatever its rank. Don't make it tiny either, since [a very short queue](RULES.md#short-queues) leaves the service partly idle.
- **Limit each user's rate first.** A cutoff can't split a group, so one user who sends more than the service can take gets that whole group shut out, and everyone below it.

As it runs:
- **Pass `Clock.monotonic()` with each call.**
- **Call `take` only when a worker is free,** since it counts the request as started. It doesn't wait for one to arrive.
- **Call `end_interval` on a steady timer.** An interval should hold a few hundred requests, which is often a second. The call returns the interval's counts and mean delay, for your metrics.
- When you add or lose workers, call `queue.set_limit(10, Clock.monotonic())` with the new limit, and answer the requests that it hands back. **A limit of 0 panics,** so pass at least 1 even when your last worker is gone. Read the limit with `current_limit()`, or as the field `limit` if the queue isn't shared.
- To share a queue among tasks or cores, declare `locked port Requests = RequestQueue<YourRequest>`, which has all of these calls. The demo does, and shows how to wake the workers.

## Guarding your own queue

If you already have a queue, put a plain `Shedder` in front of it. The advice above on the timer and on users' rates applies here too.

```stet
import my/shedder { Groups, Shedder }

fn main() {
  groups = Groups.new("a secret that all of your machines share")
  var gate = Shedder.new()

  // 1,000 requests arrive. Queue each one that's admitted, and refuse the others.
  for n in 0..1000 {
    rank = groups.rank(importance: 0, user: "user {n}", now: Clock.now())
    if not gate.admit(rank) { Console.print("refused user {n}") }
  }

  // The workers get to only 800, and report how long each one waited.
  for _ in 0..800 { gate.report_delay(120ms) }

  // A timer ends the interval, and about a quarter of the groups are now below the cutoff.
  _ = gate.end_interval()
  Console.print("the cutoff is {gate.cutoff()}")
}
```

When you set up your queue:
- **Its requests should cost about the same,** or costly ones get important ones turned away. Give far costlier work its own queue, shedder and workers.
- **Keep a limit on it.** The cutoff moves only between intervals, and stays put while no work starts at all.
- **Make the limit hold your largest burst,** on top of what's usually waiting. A plain shedder has no clock, so it can't tell bursts that overflow your queue from an overload, and [can shut out nearly everyone](RULES.md#time-to-spare).

As it runs:
- **Report every request that starts,** not a sample. The number of reports is taken as the service's capacity.
- **Call `report_drop` for each admitted request that you drop, and serve the queue in order.** If you report no drops, only the delay shows an overload, so the limit has to be several times [`target_delay`](#settings)'s worth of work. At 1,000 requests a second, a queue of 100 is then enough, but with one of 20 nothing is ever shed.
- To share a shedder among tasks or cores, declare `locked port Gate = Shedder`.

## Settings

`RequestQueue.new` and `Shedder.new` take optional `Settings`.

| Setting | Default | Meaning |
|-|-|-|
| `target_delay` | 20ms | A mean delay above this is a sign of overload. |
| `tolerance_percent` | 2 | So are drops that are more than this percent of an interval's drops and starts together. It's from 0 to 100. |
| `drain_time` | 2s | This is how soon to work off the delay that's above the target. Keep it to two intervals or more. |
| `max_shed_percent` | 50 | One interval sets out to shed at most this much of what it admitted. |
| `growth_percent` | 5 | When the service is near its capacity, loosening the cutoff tries this many more requests. |

## Refusing doomed work early

A caller that knows a service's cutoff can *refuse early*, by not starting work that the service would refuse. Rank a request once, where it enters your system, and send that rank with each call made for it. **Never accept a rank from an outside client.** Have each service send its cutoff with every response, including refusals, and record those in a `Downstreams`.

Ranks and cutoffs print as `3/117` or `exempt`, and `Rank.read` and `Cutoff.read` read them back.

```stet
import my/shedder { Cutoff }
import my/shedder/downstreams { Downstreams }

fn main() {
  now = Clock.monotonic()
  var heard = Downstreams.new()
  for (service, header) in [("stock", "0/40"), ("payments", "1/7")] {
    if Cutoff.read(header) is some(cutoff) { heard.record(service, cutoff, now) }
  }

  combined = heard.cutoff_for(["stock", "payments"], now)
  if not combined.admits(:ordinary(0, 200)) { Console.print("refused early, below {combined}") }
}
```

Make this check before your own `offer` or `admit`, so that doomed work isn't counted as your load. To combine cutoffs yourself, use `a.stricter(b)` for work that needs both services, and `a.looser(b)` for work that can use either. A recorded cutoff expires, and [its lifetime should suit the service's intervals](RULES.md#refusing-early).

## What's proved

These hold for every input. Each link leads to the rules themselves.

- **[Ranks](RULES.md#ranks).** Lower ranks are refused first, exempt requests always pass, and a user's group lasts until the reshuffle.
- **[The queue](RULES.md#the-queue).** It loses no request and never turns away an exempt one. It refuses or drops a request only for the reasons given there, and keeps to its limit, even when that's changed. A take gives nothing only if nobody is waiting. Setting the limit leaves no late request, and keeps the cutoff, the longest wait and the settings.
- **[Judging an interval](RULES.md#judging-an-interval).** A shedder counts exactly what it's told, and judges each interval by those rules, given whether the queue was mostly idle.
- **[Shedding](RULES.md#shedding).** An overload never loosens the cutoff, and tightens it just far enough to shed the needed amount.
- **[Recovery](RULES.md#recovery).** Each loosening lets in all that its limits allow and no more, and everyone is back as soon as the table says. Only part of its [guess at each group's size](RULES.md#last-sizes) is proved. The guess is at least the group's arrivals, and at most the larger of those and its remembered size. That size is never cut for a lower importance than the next to get in. Nor is it for one that's partly in, if that sent nothing or its admitted groups average at least that size.
- **[Holds](RULES.md#holds).** A group that floods the service is kept out exactly by those rules, and that never keeps out anyone who ranks above it.
- **[Refusing early](RULES.md#refusing-early).** Cutoffs are kept, expire and combine by those rules, so work is refused early only if a service that it needs said that it would refuse it.
- **Panics.** Apart from the queue, nothing panics on arguments that fit their types, short of 2^56 requests in one interval. No index, sum or range in the queue's own code fails, short of 2^56 requests in its life. That doesn't cover the sorted maps that it uses.

The types' ranges, such as that a delay isn't negative, are checked at run time wherever your code doesn't prove them. A value that's out of range panics.

The proofs stop here:
- They're about one interval's counts. They don't say that the next interval's traffic will be like them, that the delay will fall, or that the overload will end.
- **They don't say that a busy importance comes back a part at a time.** They limit each move, but a caller that's still refusing early by an old cutoff can meet several moves at once.
- The rules on judging, shedding, recovery and holds are proved of a `Shedder`. Of a `RequestQueue`'s cutoff, it's proved only that nothing but `end_interval` moves it, and that an [overloaded or lossy](RULES.md#the-three-kinds) interval never loosens it.
- They take it on trust that you report every request that starts and every drop, pass the right time and user, and record each cutoff under the right service.
- The queue is proved with whole numbers as its requests, and never looks at a request.

## What's only tested

- Groups are even, differ from one period or secret to the next, and are the same in every release.
- Every rank is read back from its text.
- The queue keeps its orders: a take gives the oldest, the newest goes among equal ranks, and requests are handed back in the order given. Calls other than `set_limit` leave no late request.
- The queue times its idleness, reports that and each arrival, delay and drop to its shedder, and keeps what the shedder has learned. These and its orders are compared with a plain list over drawn runs of calls, which also set the limit.
- The queue is [fast, and its memory stays level](RULES.md#speed-and-memory).
- Sharing among cores works, and the settings have the defaults above.
- The right groups have their remembered sizes cut, and by the right amount.
- A service gets everyone back in over drawn bursts, limits and upsets, within the limits that RULES.md gives.
- The cutoff settles, holds spare those above a flooding group, and recovery takes as long as [the figures](RULES.md#figures) say. The limits that RULES.md lists under each rule aren't proved either.

As a check on the claims themselves, a shedder is compared with a plain model over drawn runs of a few hundred intervals, with drawn settings and flooding groups.

## Working on the package

Run `stet prove --thorough`, and then `stet test --thorough --scripts`.

| Where | What's there |
|-|-|
| shedder.stet, request_queue.stet, downstreams.stet | The three modules that users import |
| rank.stet, cutoff.stet, groups.stet | Ranks, cutoffs and users' groups |
| histogram.stet, departures.stet, verdict.stet | Counting an interval, and judging it |
| controller.stet, policy.stet, hold.stet | Deciding how much to shed or let back in |
| moves.stet, guess.stet | Finding the cutoff that does so |
| recovery.stet | The proof that everyone gets back in |
| line.stet, idle_timer.stet | The inside of a `RequestQueue` |
| NAME.tests | The tests of NAME.stet |
| test/intervals/ | Tests that step a shedder through intervals that are written by hand |
| test/models/ | The plain models that the shedder and the queue are compared with |
| test/simulations/ | Simulated services, which give most of the figures |
| test/million_*.stet | Scripts that time the queue |
