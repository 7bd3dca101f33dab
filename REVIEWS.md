# Reviews

## 2027-01-06, at cb50b02

### What was tried
All of it was through callers in another project, which added this package with `stet add`.
- README.md's three programs, and the demo. They print what it says.
- The queue against a new plain list and a plain shedder, over 6 million drawn calls. Those had up to 3,200 waiting, many ties, exempt requests, times out of order, and limits set to just around the size. Every answer, order, count and cutoff agreed.
- The queue's speed and memory, with a limit that swings, a few requests that outstay all the rest, requests of 1 MB, and a million exempt ones over the limit. Nothing grew or slowed.
- Odd text for ranks, periods from 1µs to 27,000 years, and times before 1970.
- A simulated service whose callers refuse early by a real `Downstreams`. The project's own simulations hand callers the cutoff at once. This found the one bug.

### Bug: callers that refuse early by `Downstreams` can flood the service over and over
**Input.** A `RequestQueue` has a limit of 1,000, a longest wait of 1s and the default settings. Every 10ms, the requests arrive and then up to 10 are taken, so it can start 1,000 a second. An interval ends every 250ms, as in the demo. There are two callers, each steady, and spread evenly over the groups:
- One sends 800 requests a second at importance 1.
- The other sends 5,200 a second at importance 0.

Each has its own `Downstreams.new()`, and checks `cutoff_for` before it sends. It records the queue's cutoff whenever one of its own requests is taken or turned away, as README.md says to. Run it for 600s, and look at the last 300.

**Right answer.** The cutoff settles inside importance 0, and no important request is turned away, since they fit. NOTES.md's rule 8 says that an importance that was too busy to fit "is let back in a part at a time, even if its callers refuse early". README.md said that "early refusal can't hide how busy that importance was". The one flood that NOTES.md accepts is from an importance that grew, and this one never grows.

**What it did.** It never settles. About every 8s, all of importance 0 gets back in at once:

| Intervals | Cutoff | Importance 0's requests that were admitted |
|-|-|-|
| 5 | 0/248, 0/231, 0/199, 0/136, 0/10 | none, since that caller last heard 1/52 |
| 5 | 0/0 | none |
| 2 | 0/0 | 103 and then 1,297, where 250 can start |
| 2 | 0/150, 0/226 | 500 and 145 |
| 17 | from 1/1 up to 1/93, and back to 1/30 | none, and the mean delay reaches 955ms |

With each of three seeds, **15% of the important requests are turned away,** over half of the intervals refuse some, and the service is 82% busy. None is turned away, and it's 99% busy, if nobody refuses early, if the callers know the cutoff at once, or if they share one `Downstreams`.

With 900 and 5,000 a second and no limit to speak of, it's 23 to 26%, and the mean delay passes 2s. With one-second intervals, 900 and 10,000 a second and the limit of 1,000, three seeds gave 23%, 7% and none. It wasn't seen with a limit of 100.

### For the owner to decide
Each of these follows the written rules, and could still hurt a user.
1. **Bursts a little larger than the queue shut out nearly everyone, for good.** The same service, with one-second intervals, gets a burst of 30 from one drawn group every 100ms, which is 30% of its capacity. With a limit of 25, it settles at refusing 93% of the requests, and is under 2% busy. Without shedding it would lose a sixth, and with a limit of 30 it loses none. README.md says only that a very short queue leaves the service "partly idle".
2. **An overload in every second interval never moves the cutoff.** With a limit of 15, and seconds of 2,000 and 500 requests in turn, 40% are dropped and none is refused. So callers never learn to refuse early.
3. **A pause of 300ms across two intervals sheds users** of a service that's 70% busy. With a limit of 15, it dropped 202 requests, and then refused 481 more.
4. **A hold outlasts its cause.** After seven floods from 5/200, an idle service refused 5/199 for 129 intervals.
5. **A large cut holds a shared queue's lock.** Cutting a million requests of drawn ranks to 1 took 1.1s, and finding a million late took 0.8s. Rule 12 says that calls stay fast however long the queue is.
6. **One time that's far ahead blinds a queue until the clock gets there.** After a call with a time an hour ahead, a request that waited 10 minutes wasn't late, and its delay was reported as 0s.
7. **A limit of 0 panics.** That's as README.md says, but a service that passes `10 * workers` to `set_limit` meets it just as it loses its last worker.
