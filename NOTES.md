# Notes

## Open questions about the spec
None.

## Rules that always hold
1. No step starts before its prerequisites, however late the kitchen runs.
2. No step starts or ends outside its current window.
3. A plan is refused only if it's impossible, and I'm shown a circle of my own limits that can't all hold.
4. If my plan is accepted and nobody is late, service keeps every limit.
5. Every limit that breaks is reported with the delay that broke it, and none is given up while the plan can still be saved without breaking rule 9.
6. No cook is left waiting forever: every step is done, once, and every cook goes home.
7. The same rehearsal gives the same timeline, however the threads take turns.
8. A step that overruns its own longest time is named for that, unless a minimum would have held it as long anyway. No earlier delay shares that blame.
9. Food that's ready is never held past its longest time, unless a minimum makes it wait.
10. `check` accepts every plan that `plan` prints, which has every ordered step once, and every limit of its dishes and tables.
11. A later table never puts back the time when an earlier one can land.
12. A table is refused only if no sequence could serve it, even in an empty kitchen.
13. `plan` never settles for a later landing. It keeps searching for the soonest, however long that takes.
14. The promise never changes a cook's sequence, or the time when a table can land.

## Other rules
- A plan is possible if one timing keeps every limit, even if other durations in its ranges would break it.
- A step that's ready early is held, within its range, so only lateness can break a limit.
- Service goes on after a limit breaks. The dispatcher gives up the maximums that closed the late step's window, reports them, and widens the windows that they had closed.
- A step whose duration was given up is overcooked. It ends once it's ready and has had its longest time, even under `together 0s`. Only a minimum that leads to its end holds it longer, and only until that's met. Its duration is reported once, and its row's window is what the remaining limits allow.
- An overcooked step waits only for cooks who are still working. So if it waits for a sauce, that sauce isn't held for a late steak. What follows it isn't held back for the wait that it was spared.
- A step that an overcooked one would have waited for may run out of time. It's named and loses limits like any other, in the second that they have to go.
- A limit may be given up for an overcooked step that isn't ready yet, if a minimum settles that step's end and leaves a late step no time. It goes in that second, since no delay can be seen coming, and waiting to find out could leave the food in its pan. If the overcooked step turns out later still, the limit may hold after all.
- A later delay is given in full, even if it began before the limit was given up, or only had food held for a few seconds. One that's only counted among a paragraph's earlier delays, in "and 2 more", may be named as a later one.
- If a late sauce costs a steak its duration, the paragraph still lists the delays that had put the sauce back. The steak's own overrun is on the last line.
- A window follows from the limits and the events so far, and not from the clock. So a sole that needs 5m, and hasn't been started, may be shown as free to end now. The dispatcher never uses such a time.
- A step's delay is all the time that its cook needed beyond its shortest, even within its range.
- The timetable aims each maximum at the bottom of its range. Where some can't all be there, they share the shortfall in proportion to their room, one circle at a time, so a few may give up more than they had to. Service may be planned to take longer than it strictly has to, right up to a deadline but never past it.
- For a `together` of more than 50 plates, the timetable and a refusal's circle use only the pairs from each cook's first plate to each cook's last, which imply the rest. A rehearsal still keeps, or reports, every pair.
- No event is brought forward. After a limit is given up, windows may close later, but none opens earlier.
- Of the limits that close a late step's window, the one given up is the gap or `together` nearest the past. A duration goes only if there's no such limit, since food should wait rather than overcook. In any one second, durations go first, and no limit goes that the others would have spared.
- A limit that's given up stays so, and counts for exit code 1, even if it holds after all. The report credits another delay if a different step, still cooking at the time, put back the event that the limit counts from. Otherwise it credits giving up another limit.
- A `together` is given up, and reported, one pair of plates at a time.
- Every step that isn't ready as its window closes is named, even if a limit that's given up for another step in that second makes room for it.
- A breach names the step whose window closed, and the five longest of the earlier delays that had put it back. A delay is left out if it put back the other end of that window just as far. For the first breach, any further delay is added that it takes to break a limit. But a paragraph in which a late step gives up its own duration names no earlier delays.
- A completion lists only the neighbors whose windows it changed, and that aren't due in the same second.
- A range that's written backward is an impossible plan, with a circle, and not a mistake in the text.
- A plan with no steps is refused, but a mistake on a line is reported first. A cook with no steps is fine beside one who has some.
- With `--seed`, a step with no longest time takes its shortest. Two delays for one step add up.
- A time in a plan or a delay is at most 1,000,000,000 s, so that sums can't overflow.
- A name can't contain a space, `#`, `.`, `=` or a control character, and no step may be named `service`.
- Up to 255 cooks get a thread each. Any more, or any that the system refuses one, run as tasks on the dispatcher's thread, with the same timeline.

## Other rules for orders
- Only an earlier table's landing is protected. A later table may use up its slack, move its plates up to that landing, or put off a step that follows its plate.
- A landing is the soonest that the limits allow. `check` may plan the table later, since its timetable leaves room for delays.
- In a tie, "those already placed" include the table's own steps that are written before this one.
- A cook's first mention counts even in a dish that nobody orders, or where that cook has no steps.
- A table's line needs its `together` time even if it has one dish.
- Of several mistakes, the one reported is in the first dish or table that has any. A dish with no `plate` is a mistake on its `dish` line.
- A dish can't mention `service` as a step or in a gap, but a cook, a dish or a table may have that name. A dish and a table may share a name.
- A cook with no steps in a dish gets no warning for it. A `gap` ties its steps whichever way it points, and whatever its range. Sharing a cook with another dish ties nothing.
- With `--promise`, a table is due at its `at` time plus the promise. Its comment says when, and each of its plates gets a deadline then, or when the table can land if that's later. That goes even for a plate that could be ready sooner.
- Rule 10 comes before the promise. A table gets no deadlines if they'd be after 1,000,000,000 s, which no plan can state. Its warning gives the two times if it can't land by the time that it's due, and otherwise says that it's due too late to state.
- A promise that can't be read is refused before the orders are read.
