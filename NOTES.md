# Notes

## Rules that must always hold
1. Under one cutoff, my request is never refused while a lower-ranked one is admitted.
2. My group stays the same until the scheduled reshuffle.
3. A real overload is shed, within the limits on shedding that README.md and [RULES.md](RULES.md#shedding) give. The cutoff moves far enough to shed the needed amount, and no further.
4. An overloaded or lossy interval never loosens the cutoff.
5. An exempt request always passes, and the queue never turns one away.
6. Work is refused early only if a service that it needs said that it would refuse it.
7. Once the overload is over, everyone gets back in: as soon as RULES.md's table says if no group is held, and otherwise at most 128 calm intervals later. So a service that keeps clearing its queue, with time to spare, doesn't refuse my requests for good, within the limits on bursts that RULES.md gives.
8. An importance that was too busy to fit is let back in a part at a time, even if its callers refuse early, within the limits that RULES.md gives.
9. A held group is never let in until its hold ends, and a hold never keeps out anyone who ranks above that group.
10. Every request that I offer to the queue is either still waiting, or has come back exactly once: taken, refused or dropped. That holds however its limit is changed.
11. The queue never drops my request to make room if all those that aren't late fit, or while it keeps a lower-ranked one. That holds whether it's full from an offer or from a cut in its limit.
12. The queue's calls stay fast however long it is, apart from the time that it takes to hand back each request that a call drops. Its memory doesn't grow with the number that have left it.
13. A service's older report never replaces its newer one.

## Other rules
- Everyone is reshuffled at once, at each multiple of the period since 1970. A task that spans a reshuffle keeps its place only if it keeps its rank.
- Users are compared byte for byte, and the empty name is one user. Give anonymous requests a session or an address.
- A hold is on a rank and not on a user, so it lasts across a reshuffle.
- Exempt requests count as load, so enough of them push out everything else.
- The interval in which the last of a backlog is worked off is usually calm, since its delay is excused.
- A queue's first interval is timed from the first call that passes it a time.
- An overload lasts until the next calm interval, and a stall neither starts nor ends one. So an overload that follows a calm interval and then a stall has its own known capacity, and the few that started in a lossy stall aren't taken as that.
- A drop counts in the interval in which it's found, whenever its request arrived. Those that ending an interval finds late count in the one that's ending.
- Reading the queue's cutoff, its limit or its size drops nobody, so the size includes late requests that no call has found yet.
- A refused group's last size is kept however long it's refused, and across a reshuffle. An importance that grew while its callers refused it early can flood the service once, before its new size is known.
- An importance that has arrived once counts toward the recovery for the shedder's whole life. Those that never have don't slow it, so their numbering may have gaps.
