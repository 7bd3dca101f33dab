# shedder

A Stet package for priority load shedding. Under overload, it turns away the same few users consistently, and not everyone at random.

Each request has a *rank*: its importance (0 to 255, higher is shed later), and then its user's group (one of 256, reshuffled hourly). Requests below the *cutoff* are refused. After each interval, the cutoff moves according to the queueing delay and a histogram of the arrivals. The rank `:exempt` always passes.

Add it with `stet add PATH/TO/THIS/FOLDER my/shedder`. It reads no clock and needs no grants. `stet run demo/main.stet` runs a small service, with its workers and timer, through a rush.

## Guarding a queue

```stet
import my/shedder { Groups, Shedder }

fn main() {
  groups = Groups.new("a secret that all of your machines share")
  var gate = Shedder.new()

  // 1,000 requests arrive. Queue each one that's admitted, and refuse the others.
  for n in 0..1000 {
    rank = groups.rank(importance: 0, user: "user {n}", now: Clock.now())
    if not gate.admit(rank) { Console.print("refused user {n}") }
  }

  // The workers get to only 800, and report how long each one waited.
  for _ in 0..800 { gate.report_delay(120ms) }

  // A timer ends the interval, and about a quarter of the groups are now below the cutoff.
  _ = gate.end_interval()
  Console.print("the cutoff is {gate.cutoff()}")
}
```

- **Report every request that starts,** not a sample. The number of reports is taken as the service's capacity.
- **Call `end_interval` on a steady timer.** An interval should hold a few hundred requests, which is often a second. It returns the interval's counts and mean delay, for your metrics.
- **Keep a limit on your queue.** The cutoff moves only between intervals, and stays put while no work starts at all.
- To share a shedder among tasks or cores, declare `locked port Gate = Shedder`, as the demo does.

`Shedder.new` takes optional `Settings`:

| Setting | Default | Meaning |
|-|-|-|
| `target_delay` | 20ms | An interval is overloaded if its mean delay is above this. |
| `drain_time` | 2s | How soon to work off the excess delay. Keep it to two intervals or more. |
| `max_shed_percent` | 50 | The most of the admitted requests that one interval sets out to shed. |
| `growth_percent` | 5 | How many more a calm interval may try, when the service is near its capacity. |

## Refusing doomed work early

Ranks and cutoffs print as `3/117` or `exempt`, and `Rank.read` and `Cutoff.read` read them back. Rank a request once, where it enters your system, and send that rank with each call made for it. Never accept a rank from an outside client. Have each service send its cutoff with every response, including refusals.

```stet
import my/shedder { Cutoff }
import my/shedder/downstreams { Downstreams }

fn main() {
  now = Clock.monotonic()
  var heard = Downstreams.new()
  for (service, header) in [("stock", "0/40"), ("payments", "1/7")] {
    if Cutoff.read(header) is some(cutoff) { heard.record(service, cutoff, now) }
  }

  combined = heard.cutoff_for(["stock", "payments"], now)
  if not combined.admits(:ordinary(0, 200)) { Console.print("refused early, below {combined}") }
}
```

Make this check before your own `admit`, so that doomed work isn't counted as your load. A report expires after `max_age` (3s by default), so a service that refused everyone gets tried again. To combine cutoffs yourself, use `a.stricter(b)` for work that needs both services, and `a.looser(b)` for work that can use either.

## What's proved

- Under one cutoff, a request is never refused while a lower-ranked one is admitted. Only `end_interval` changes a shedder's cutoff.
- An exempt request always passes.
- A user's group stays the same until `next_reshuffle`.
- An overloaded interval never loosens the cutoff.
- It moves the cutoff to the nearest one that would have shed the needed amount of that interval's arrivals, or else all that weren't exempt. That amount covers what was admitted beyond what started, up to `max_shed_percent`, and never aims below half of what started. Groups are shed whole, so the last one can overshoot it.
- A calm interval always loosens a cutoff that isn't fully open.
- A combined cutoff refuses a request exactly when one of its services' cutoffs does, and a recorded cutoff stops counting at `max_age`.
- Nothing panics on arguments that fit their types, short of 2^56 requests in one interval. The types' ranges, such as that a delay isn't negative, are checked at run time where your code doesn't prove them.

## What's only tested

Adding up the reported delays, the exact share that's shed for the backlog, how far a calm interval loosens, the reshuffle's timetable, the evenness of the groups, the text form, `forget_expired`, and sharing among cores.

In a simulated queue at 1.2 to 5 times its capacity, the service settles at over 95% busy with delays under 250ms, whether or not its callers refuse early. At twice its capacity, over 85% of users get the same answer for a whole minute.
