# Reviews

Each review describes the package at the commit that it names. Both bugs below have since been mended, and README.md gives today's rules and their limits.

## 2027-01-06, at cb50b02

### What was tried
All of it was through callers in another project, which added this package with `stet add`.
- README.md's three programs, and the demo. They print what it says.
- The queue against a new plain list and a plain shedder, over 6 million drawn calls. Those had up to 3,200 waiting, many ties, exempt requests, times out of order, and limits set to just around the size. Every answer, order, count and cutoff agreed.
- The queue's speed and memory, with a limit that swings, a few requests that outstay all the rest, requests of 1 MB, and a million exempt ones over the limit. Nothing grew or slowed.
- Odd text for ranks, periods from 1µs to 27,000 years, and times before 1970.
- A simulated service whose callers refuse early by a real `Downstreams`. The project's own simulations hand callers the cutoff at once. This found the one bug.

### Bug: callers that refuse early by `Downstreams` can flood the service over and over
**Input.** A `RequestQueue` has a limit of 1,000, a longest wait of 1s and the default settings. Every 10ms, the requests arrive and then up to 10 are taken, so it can start 1,000 a second. An interval ends every 250ms, as in the demo. There are two callers, each steady, and spread evenly over the groups:
- One sends 800 requests a second at importance 1.
- The other sends 5,200 a second at importance 0.

Each has its own `Downstreams.new()`, and checks `cutoff_for` before it sends. It records the queue's cutoff whenever one of its own requests is taken or turned away, as README.md says to. Run it for 600s, and look at the last 300.

**Right answer.** The cutoff settles inside importance 0, and no important request is turned away, since they fit. NOTES.md's rule 8 says that an importance that was too busy to fit "is let back in a part at a time, even if its callers refuse early". README.md said that "early refusal can't hide how busy that importance was". The one flood that NOTES.md accepts is from an importance that grew, and this one never grows.

**What it did.** It never settles. About every 8s, all of importance 0 gets back in at once:

| Intervals | Cutoff | Importance 0's requests that were admitted |
|-|-|-|
| 5 | 0/248, 0/231, 0/199, 0/136, 0/10 | none, since that caller last heard 1/52 |
| 5 | 0/0 | none |
| 2 | 0/0 | 103 and then 1,297, where 250 can start |
| 2 | 0/150, 0/226 | 500 and 145 |
| 17 | from 1/1 up to 1/93, and back to 1/30 | none, and the mean delay reaches 955ms |

With each of three seeds, **15% of the important requests are turned away,** over half of the intervals refuse some, and the service is 82% busy. None is turned away, and it's 99% busy, if nobody refuses early, if the callers know the cutoff at once, or if they share one `Downstreams`.

With 900 and 5,000 a second and no limit to speak of, it's 23 to 26%, and the mean delay passes 2s. With one-second intervals, 900 and 10,000 a second and the limit of 1,000, three seeds gave 23%, 7% and none. It wasn't seen with a limit of 100.

### For the owner to decide
Each of these follows the written rules, and could still hurt a user.
1. **Bursts a little larger than the queue shut out nearly everyone, for good.** The same service, with one-second intervals, gets a burst of 30 from one drawn group every 100ms, which is 30% of its capacity. With a limit of 25, it settles at refusing 93% of the requests, and is under 2% busy. Without shedding it would lose a sixth, and with a limit of 30 it loses none. README.md says only that a very short queue leaves the service "partly idle".
2. **An overload in every second interval never moves the cutoff.** With a limit of 15, and seconds of 2,000 and 500 requests in turn, 40% are dropped and none is refused. So callers never learn to refuse early.
3. **A pause of 300ms across two intervals sheds users** of a service that's 70% busy. With a limit of 15, it dropped 202 requests, and then refused 481 more.
4. **A hold outlasts its cause.** After seven floods from 5/200, an idle service refused 5/199 for 129 intervals.
5. **A large cut holds a shared queue's lock.** Cutting a million requests of drawn ranks to 1 took 1.1s, and finding a million late took 0.8s. Rule 12 says that calls stay fast however long the queue is.
6. **One time that's far ahead blinds a queue until the clock gets there.** After a call with a time an hour ahead, a request that waited 10 minutes wasn't late, and its delay was reported as 0s.
7. **A limit of 0 panics.** That's as README.md says, but a service that passes `10 * workers` to `set_limit` meets it just as it loses its last worker.

## 2027-01-06, second review, at 087cab5

### What was tried
All of it was through callers in another project, and it went where the first review hadn't. That review's bug is still open.
- A service that's slow or rushed for a few seconds, and then gets just the traffic that it had before, with some of that in batches. This found the one bug.
- Ten workers, with arrivals at random times, and with random or very unequal times for each request.
- Two services whose timers are out of step, combined as `stricter` and as `looser` do, at 2 to 50 times their capacity, by callers who always know the cutoffs. They all settled, and turned away at most 0.2% of the important requests.
- Groups against SipHash-1-3 written anew in Python, for 20,000 names of up to 300 bytes, before and after 1970. All agreed.
- Requests that aren't whole numbers (an optional that's none, a NaN and a `unique type`), every setting at its least and its most, and all 65,536 ordinary ranks at once. Nothing was wrong. With importance 255 in use, an interval ends in under 0.1ms.

### Bug: after a short overload, a nearly idle service can refuse all of its users for good
**Input.** A `RequestQueue` has a limit of 1,000, a longest wait of 1s and the default settings. Each millisecond, the requests arrive and then one is taken, so it can start 1,000 a second. An interval ends every second. Nobody refuses early, and the traffic never changes:
- Users send one request every 2ms, at importance 0 and a drawn group.
- A job sends 60 exempt requests together, 100ms into each second.

From 60s until 64s the service is slow, and takes a request only every 10ms. Then it's as fast as before. Run it for an hour.

**Right answer.** Everyone gets back in. NOTES.md's rule 7 says "Once the overload is over, everyone gets back in", and it's over at 64s: the traffic is 56% of the capacity. Without the slow spell, the same hour has no refusal at all.

**What it did.** The cutoff went to 1/0, and was still there at the end of the hour:

| Each interval | Cutoff | Users' requests refused | Started | Dropped | Mean delay |
|-|-|-|-|-|-|
| Before the slow spell | 0/0 | 0 of 500 | 560 | 0 | 6.4ms |
| Once its backlog is gone | 1/0 | **500 of 500** | 60 | 0 | 29.5ms |

So **a service that's 6% busy refuses every user,** with an empty queue at the end of each interval. Three seeds gave the same, and so did callers who refuse early. With a slow spell of 10s, it also happens:
- with a limit of 100, with a plain `Shedder`, and with batches of 50 or 100
- if the job is at importance 2 and not exempt, and then some of its own requests are refused for good too
- if the service is never slow, but gets a rush of 2,000 a second at importance 1 for those 10s
- with ten workers, random arrivals and random times for each request, averaging 10ms, if the batch is 80

With no batch, or one of 40, everyone gets back in. No claim is false here, since these intervals count as overloaded, and README.md says that the proofs don't promise calm ones. But no owner would want four slow seconds to become an outage with no end. It isn't the first review's point about bursts either: the batch fits the queue many times over, and nothing is dropped once the backlog is gone.

### For the owner to decide
Both follow the written rules, and could still hurt a user.
1. **If the unimportant requests are the costly ones, the cutoff never settles, and important users pay.** Ten workers, behind the same queue, get 500 important requests a second that take 10ms each, which is half of their time. They also get 15 a second at importance 0 that take 1s each, such as reports. About every 15s, the cutoff comes down into importance 0, and then jumps as high as 1/199. Over the last 600s of 1,200, with three seeds, **22 to 26% of the important requests were turned away,** while the workers were half idle. It's 7 to 10% with a limit of 100, and 1 to 2% if importance 0 sends 150 that take 100ms. If it sends the same work as 1,500 that take 10ms, it's under 1%, and they're 96% busy. Neither README.md nor NOTES.md says that requests have to cost about the same.
2. **An older report replaces a newer one in `Downstreams`.** Recording 1/2 for a service, and then the open cutoff with a time 2s earlier, leaves it open. So a caller that records responses out of order sends doomed work until the next one. The queue allows for times that are out of order, and this doesn't.
