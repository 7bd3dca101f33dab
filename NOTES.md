# Notes

## Open questions
- SPEC.md doesn't say what "the needed amount" is. Here it's what was admitted beyond what the service got through, plus a share to work off the backlog.
- SPEC.md doesn't say how many importances or groups there are. Here each is a byte, and that isn't a setting, since services can only exchange cutoffs if they agree on it.

## Rules that must always hold
1. Under one cutoff, my request is never refused while a lower-ranked one is admitted.
2. My group stays the same until the scheduled reshuffle.
3. An overloaded interval never loosens the cutoff.
4. An exempt request always passes.
5. Overload moves the cutoff far enough to shed the needed amount, and no further.
6. Work is refused early only if a service that it needs said that it would refuse it.
7. Once the overload is over, everyone gets back in.

## Other rules
- Everyone is reshuffled at once, at each multiple of the period since 1970. A task that spans a reshuffle keeps its place only if it keeps its rank.
- Users are compared byte for byte, and the empty name is one user. Give anonymous requests a session or an address.
- The same secret, period and user give the same group in every release.
- Exempt requests count as load, so enough of them push out everything else.
- An interval with no reported delay is calm if it admitted nothing. Otherwise it's stalled, and the cutoff stays.
- The known capacity is the most requests that started in one interval of the latest overload. An overload lasts until the next calm interval, and a stall neither starts nor ends one.
- The first calm interval after an overload lets one group back in. Each later one may let in one more than the last was allowed, or twice as many while over a tenth of the known capacity is unused, up to 256.
- Past its first group, a calm interval lets in no more arrivals than the larger of `growth_percent` of those admitted and half of the unused capacity.
- Importances that have never arrived don't slow the recovery, so their numbering may have gaps.
