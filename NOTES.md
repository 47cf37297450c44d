# Notes

## Open questions about the spec
- **Does service go on after a limit breaks?** The spec only says that nobody waits forever. Here it goes on. The dispatcher gives up one maximum, reports it, and widens the windows that it had closed.
- **May a cook finish early?** Here a step that's ready too soon is held, within its duration range, so only lateness can break a limit.
- **Is a plan "possible" if some durations in its ranges would break it?** Here it is, as long as one timing keeps every limit. A rehearsal shows what the slower ones do.

## Rules that always hold
1. No step starts before its prerequisites, however late the kitchen runs.
2. No step starts or ends outside its current window.
3. A plan is refused only if it's impossible, and I'm shown a circle of my own limits that can't all hold.
4. If my plan is accepted and nobody is late, service keeps every limit.
5. Every limit that breaks is reported with the delay that broke it, and none is given up while the plan can still be saved.
6. No cook is left waiting forever: every step is done, once, and every cook goes home.
7. The same rehearsal gives the same timeline, however the threads take turns.
