# Notes

## Open questions
- SPEC.md doesn't say what "the needed amount" is. Here it's what was admitted beyond what the service got through, plus a share to work off the backlog.
- SPEC.md doesn't say how many importances or groups there are. Here each is a byte, and that isn't a setting, since services can only exchange cutoffs if they agree on it.

## Rules that must always hold
1. Under one cutoff, my request is never refused while a lower-ranked one is admitted.
2. My group stays the same until the scheduled reshuffle.
3. An overloaded interval never loosens the cutoff.
4. An exempt request always passes.
5. Overload moves the cutoff far enough to shed the needed amount, and no further.
6. Work is refused early only if a service that it needs said that it would refuse it.
7. Once the overload is over, everyone gets back in.
