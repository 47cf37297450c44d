# Notes

## Open questions about the spec
None.

## Rules that always hold
1. No step starts before its prerequisites, however late the kitchen runs.
2. No step starts or ends outside its current window.
3. A plan is refused only if it's impossible, and I'm shown a circle of my own limits that can't all hold.
4. If my plan is accepted and nobody is late, service keeps every limit.
5. Every limit that breaks is reported with the delay that broke it, and none is given up while the plan can still be saved without breaking rule 9.
6. No cook is left waiting forever: every step is done, once, and every cook goes home.
7. The same rehearsal gives the same timeline, however the threads take turns.
8. A step that overruns its own longest time is named for that, unless a minimum would have held it as long anyway. No earlier delay shares that blame.
9. Food that's ready is never held past its longest time, unless a minimum makes it wait.
10. `check` accepts every plan that `plan` prints, which has every ordered step once, and every limit of its dishes and tables.
11. A later table never puts back the time when an earlier one can land.
12. A table is refused only if no sequence could serve it, even in an empty kitchen.
13. `plan` never settles for a later landing. It keeps searching for the soonest, however long that takes.
14. The promise never changes a cook's sequence, or the time when a table can land.

## Other rules

### Plans and timetables
- A name can't contain a space, `#`, `.`, `=` or a control character, and no step may be named `service`.
- A delay or a promise, like a time in a plan, is at most 1,000,000,000 s, so that sums can't overflow.
- A range that's written backward is an impossible plan, with a circle, and not a mistake in the text.
- A mistake on a line is reported before a lack of steps. A cook with no steps is fine beside one who has some.
- The timetable aims each maximum at the bottom of its range. Where some can't all be there, they share the shortfall in proportion to their room, one circle at a time, so a few may give up more than they had to. Service may be planned to take longer than it strictly has to, right up to a deadline but never past it.
- For a `together` of more than 50 plates, the timetable and a refusal's circle use only the pairs from each cook's first plate to each cook's last, which imply the rest.

### Rehearsals
- With `--seed`, a step with no longest time takes its shortest. Two delays for one step add up.
- No event is brought forward, and the dispatcher never uses a part of a window that can no longer be made.
- A completion lists only the neighbors whose windows it changed, and that aren't due in the same second.
- Up to 255 cooks get a thread each. Any more, or any that the system refuses one, run as tasks on the dispatcher's thread.
- **Which limit is given up.** Of the limits that close a late step's window, it's the gap or `together` nearest the past. A duration goes only if there's no such limit, since food should wait rather than overcook. In any one second, durations go first, and no limit goes that the others would have spared. A limit that's given up stays so, and counts for exit code 1, even if it holds after all.
- **Overcooked steps.** A step whose duration was given up ends once it's ready and has had its longest time, even under `together 0s`. Its duration is reported once, and its row's window is what the remaining limits allow.
  - Only a minimum that leads to its end holds it longer, until that's met, and only for cooks who are still working. So if it waits for a sauce, that sauce isn't held for a late steak. What follows it isn't held back for the wait that it was spared.
  - A late step that it would have waited for may run out of time, and then is named and loses limits like any other. That can come before the overcooked step is ready, if a minimum settles its end, since waiting to find out could leave the food in its pan. If it turns out later still, the limit may hold after all.
- **Which delays are named.** Every step that isn't ready as its window closes is named, even if a limit that's given up for another step in that second makes room for it.
  - Its earlier delays are those that had put it back, except one that put back the other end of its window just as far. The first breach also gets any further delay that it takes to break a limit.
  - A step that gives up its own duration has no earlier delays. But if a late sauce costs a steak its duration, the paragraph still lists the delays that had put the sauce back, and the steak's own overrun is on the last line.
  - Its later delays are those that put the limit's late end further back after it was given up, except one that the paragraph has named already or that a longer one hid. Each is given in full, even if it began before the limit was given up, or only had food held for a few seconds. It may be one that the earlier delays only count, in "and 2 more".
  - If a limit holds after all, another delay gets the credit if a different step, still cooking at the time, put back the event that the limit counts from. Otherwise the credit goes to giving up another limit.

### Orders
- Only an earlier table's landing is protected. A later table may use up its slack, or move its plates up to that landing.
- A table's steps may go anywhere in their cooks' lists. Steps already placed keep their sequence, as do a cook's steps within a dish. If sequences tie, the table's steps are taken as written, dish by dish along its line, and each goes as late as still allows the landing, among those already placed, including its own table's.
- The printed plan keeps times as they were written. It lists the cooks by their first mention, even if that's in a dish that nobody orders, or where the cook has no steps.
- A table's line needs its `together` time even if it has one dish.
- A refusal is for the first of these: a promise that can't be read, a mistake in the first dish or table that has any, a lack of tables, the first impossible dish, ordered or not, and the first table that no sequence can serve. A dish with no `plate` is a mistake on its `dish` line.
- A cook, a dish or a table may be named `service`, and a dish and a table may share a name.
- Each untied cook of an ordered dish gets one warning, with that cook's first step, so a cook with no steps gets none. One cook's steps in a dish are tied to each other, a `gap` ties its steps whatever its range, and sharing a cook with another dish ties nothing. These warnings go by line, before the tables', and only with a plan.
- **A promise's deadlines.** All of a table's plates get the same deadline, even one that could be ready sooner, and its comment has both its landing and its due time. Rule 10 comes before the promise, so a table gets none if no plan could state it. Its warning then gives the two times if it can't land by the time that it's due, and otherwise says that it's due too late to state.
