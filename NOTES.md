# Notes

## Open questions
- SPEC.md doesn't say what "the needed amount" is. Here it's what was admitted beyond what the service got through, plus a share to work off the backlog.
- SPEC.md doesn't say how many importances or groups there are. Here each is a byte, and that isn't a setting, since services can only exchange cutoffs if they agree on it.
- SPEC.md doesn't say what to do when one group alone is more than the service can take. Here it's let in and shed by turns, which breaks the promise of consistency, and not only for that group: each turn builds a backlog, and more important users are refused to work it off (README.md has the figures). Should it be kept out while it doesn't fit? That would protect those above it, but shut out every group below it, and rule 7 would then depend on a known capacity that may be out of date. The other cure is to let the cutoff rise in the middle of an interval.
- SPEC.md only gives the delay as a sign of overload. So nothing is shed while no work starts at all, or while the queue is too short for a wait to pass the target, and the caller's queue then drops requests whatever their rank. Should admitting far more than starts count as overload too? One paused interval would then shed users as well.

## Rules that must always hold
1. Under one cutoff, my request is never refused while a lower-ranked one is admitted.
2. My group stays the same until the scheduled reshuffle.
3. An overloaded interval never loosens the cutoff.
4. An exempt request always passes.
5. Overload moves the cutoff far enough to shed the needed amount, and no further.
6. Work is refused early only if a service that it needs said that it would refuse it.
7. Once the overload is over, everyone gets back in.
8. An importance that was too busy to fit is let back in a part at a time, even if its callers refuse early.

## Other rules
- Everyone is reshuffled at once, at each multiple of the period since 1970. A task that spans a reshuffle keeps its place only if it keeps its rank.
- Users are compared byte for byte, and the empty name is one user. Give anonymous requests a session or an address.
- The same secret, period and user give the same group in every release.
- Exempt requests count as load, so enough of them push out everything else.
- An overload lasts until the next calm interval, and a stall neither starts nor ends one. So an overload that follows a calm interval and then a stall has its own known capacity.
- A refused group's last size is kept however long it's refused, and across a reshuffle. An importance that grew while its callers refused it early can flood the service once, before its new size is known.
- An importance that has arrived once counts toward the recovery for the shedder's whole life. Those that never have don't slow it, so their numbering may have gaps.
