# Plates Ready Together

`plates` rehearses a kitchen's service. You list each cook's steps, how long they take and the gaps allowed between them. It releases the steps to cook threads on a simulated clock, tightens the remaining windows as each step finishes, and prints the timeline. It names any delay that made the plan impossible. It can also write the night's plan for you, from your dishes and tables.

Build it with `stet build -o tmp/plates`, and then:

    tmp/plates check examples/table4.plan
    tmp/plates run examples/table4.plan
    tmp/plates run examples/table4.plan --delay sear=30s --delay plate-steak=55s
    tmp/plates run examples/table4.plan --seed 7
    tmp/plates plan examples/bistro.orders | tmp/plates run -
    tmp/plates plan examples/bistro.orders --promise 20m

`check` prints each step's planned time and windows. In `run`, a step takes its shortest time, or with `--seed` a random time in its range, and `--delay` adds to that. Give `-` to read the plan or the orders from standard input. The third command prints, in part:

     time  cook    what                  window        notes
     4:30  grill   ends sear             4:00..6:00    delayed 30s; carve.start now 9:30..12:30
    11:15  fish    ends plate-sole       10:45..11:15  held 30s

    At 11:35, a delay of 55s in plate-steak made the plan impossible.
      Gave up line 22: plate-steak.end is at most 20s after plate-sole.end. It came to 25s.

A paragraph goes on to list any earlier delays that had used up the room. If its limit ended up broken, even a step's own duration, a last line names the delays that put the limit's late end further back after it was given up:

      Later delays made it worse: 1h in steak.

That line leaves out a delay that the paragraph has named already, or that a longer one hid. Each list has the five longest, and counts the rest. **A later delay can be missed,** since they're only traced back from the late end. Of two that put it back equally, just one is named. And now and then a delay is left out that only changed how long other food was held. The timeline's rows show every delay.

`check` and `run` refuse an impossible plan, and print a circle of its limits that can't all hold.

| Exit code | Meaning |
|-|-|
| 0 | The plan is possible, and a rehearsal kept every limit |
| 1 | A delay broke a limit |
| 2 | The command line, the plan or the orders can't be read, or there are no steps or no tables |
| 3 | The plan or a dish is impossible, or no sequence of steps can serve a table |
| 4 | The output couldn't be written (141 for a closed pipe) |

## Writing a plan

    cook grill
      step sear  4m..6m              # a cook does these in order
      step carve 45s..1m15s
    cook sauces
      step bearnaise 2m..3m

    gap sear -> carve 5m..8m         # from sear's end to carve's start
    gap sear.start -> bearnaise      # with no range, it's just a prerequisite
    gap service -> carve.end ..15m   # a deadline, counted from the start of service
    together 20s carve bearnaise     # these end within 20s of each other

A time is written as `45s`, `4m`, `1h2m3s` or `0`. A range is `4m..6m`, `4m..`, `..6m` or exactly `4m`, and includes both ends. Every step has a name of its own, and takes at least a second.

## Writing the orders

`plates plan ORDERS` prints an ordinary plan, to edit or to pipe into `check` or `run`. You write each dish once, and each table on one line:

    dish steak
      cook grill
        step sear 4m..6m
        step plate 30s..1m
      gap sear -> plate 5m..8m
    table t4 at 12m together 20s steak

A dish runs to the next `dish` or `table` line. It's written like a plan, with its own step names. It must have a step named `plate`, and can't mention `service`. Dishes that name the same cook share that cook.

A table has one or more dishes, defined anywhere in the file, and one that it names twice counts once. None of its steps starts before its `at` time, and its plates end within its `together` time of each other. No name can contain `/`, and no two dishes, or two tables, share one.

A table *can land* at the soonest time that the plan's limits let all its plates end. Tables are fitted one at a time, by `at` and then by line:
- A table's steps may go anywhere in their cooks' lists. Steps already placed keep their sequence, as do a cook's steps within a dish.
- Of the sequences that let every earlier table land as soon as before, it gets the one in which it can land soonest.
- On a tie, its steps are taken as written, dish by dish along its line, and each goes as late among those already placed as still allows that landing.

The printed plan names steps `TABLE/DISH/STEP`, keeps your times as you wrote them, and says when each table can land. A refusal goes to standard error, and nothing is printed. It's for a mistake or a lack of tables, or else for the first dish whose limits can't all hold, ordered or not, or else for the first table that no sequence can serve.

A dish's `plate` waits for another cook only if a limit says so. Within a dish, one cook's steps are *tied* to each other, a `gap` or `together` ties the steps that it names, and ties chain. For each cook in an ordered dish who isn't tied to its plate, `plan` warns once, with that cook's first step:

    plates: tonight: line 3: nothing ties sear to the plate of steak

These go to standard error by line, before the tables' warnings, and only when a plan is printed. They don't change the plan or the exit code. A tie can run either way, so having no warning doesn't show that the plate comes last.

### Promising a time

With `--promise TIME`, before or after ORDERS, each table is *due* at its `at` time plus TIME. Its comment says when, and its lines end with a deadline for each of its plates. With `--promise 20m`, the steak above gets:

    # t4 can land at 21:30, and is due at 32:00
    gap service -> t4/steak/sear 12m..
    gap t4/steak/sear -> t4/steak/plate 5m..8m
    gap service -> t4/steak/plate.end ..32m

These are ordinary limits, so `run` names a delay that breaks one. The promise never changes a cook's sequence, or when a table can land. A TIME that can't be read is refused before the orders are read.

**A table that can't land by the time that it's due gets its deadlines at the time when it can land,** since `check` and `run` would refuse the whole plan for earlier ones. So a rehearsal names only the delays that make such a table later still, and otherwise says that it kept every limit. Its comment has both times. `plan` exits with 0, and names each such table on standard error. With `--promise 9m`:

    plates: tonight: line 6: t4 will be late: it's due at 21:00, but can't land until 21:30

If a table's deadlines would be after 1,000,000,000 s, the largest time that a plan can state, it gets none, and the warning says "gets no deadline".

### What makes it slow

The soonest landing is found exactly, by a search (src/fitter.stet and src/roster.stet) whose time can grow exponentially with **the number of steps that one table gives one cook.** It's worst when those steps come from several dishes, and loose gaps or a long `together` let them mix in many ways that nearly tie.
- 40 tables of up to four dishes usually take a few hundredths of a second. Of 4,000 random nights like that, with three to six cooks, all but three took under a second.
- In those three, a table gave one cook 15 steps or more under `together 1h`. One took 7 s, and two were stopped at 10 s. With 20 or more for one cook, it's no longer rare for a night to take that long.
- Many plates for one cook, under a `together` that's just too short, are slow to refuse. Ten take under a second, and twelve about 40 s.
- A backlog costs time too, since each table may try every lull back to its `at`. 1,000 tables take from 0.2 to 3 s if they come every 15 minutes, and from 5 to 35 s if they all come at once.
- Deadlines make a timetable slower to find. With 40 tables you won't notice, but with 1,000 a promise can add 45 s to each of `plan`, `check` and `run`, most of all if the tables will be late.

The search has no time limit, and never settles for a later landing. To speed it up, merge steps that a cook always does in a row, or give the gaps maximums.

## How it works

The plan becomes a simple temporal network (src/network.stet). The solver finds a timetable that leaves room for delays, so a sauce is started just in time, and not as early as it could be. During service, each event tightens its neighbors' windows, then theirs, until nothing changes (src/windows.stet).

When a step runs late, the steps tied to it slide too, and one that's ready is held, as far as their windows allow. If the late step's own window closes, the dispatcher reports it, gives up the maximums that closed it, and carries on (src/dispatcher.stet). It never gives up a minimum, and it can't see a delay coming.

A step whose duration was given up is overcooked. It ends as soon as it's ready and has had its longest time, unless a minimum that leads to its end makes it wait. A late step that it would have waited for then runs out of time, and is named.

A service of 280 steps takes about 10 ms. A delay touches everything that it puts back, so 10,000 steps that are nearly all late take about 7 s, up to twice that if a limit breaks, and up to four times if thousands are overcooked.

A `together` line makes a limit for each pair of its plates.
- From a few cooks, 600 plates take under a second to check or to run, and 1,000 take up to 3 s. 2,000 take about 10 s to check.
- **Many cooks who each have several of its plates are slow.** With two each, 50 cooks take under a second, 100 take about 8 s, and 150 nearly a minute.
- A rehearsal gives up its pairs one at a time. With `together 0s`, one long delay breaks nearly every pair, which takes 1 s for 100 plates and 15 s for 200. So do plates that are overcooked and come off one by one. At a banquet of 600, a long delay can take 20 s, and `--seed`, which makes nearly every step late, can take a minute.

## What's proved, checked and tested

A step is *late* here if its cook needs more than its shortest time, even within its range. So a plan that's possible can still break a limit with `--seed` alone.

**Proved,** for every plan and every delay:
- The limits that the program works with are just those of the plan that was read, each with its right line. None is dropped, changed or made up. src/meaning.stet says what a plan asks.
- Each window has just the times that the remaining limits allow, given the events so far, except that giving up a limit opens no window earlier. Windows don't count the time that has passed, so a sole that hasn't been started may be shown as free to end now.
- Every start and end is inside its current window. If a step is too late for that, limits are given up first, which widens the window.
- No step ends before its cook has reported it ready, and a jump of the clock skips no event.
- Every minimum is kept, so no step starts before its prerequisites. Every maximum is kept, or is among those given up.
- A limit is given up only when the step that's blamed has run out of time. Ending it any later would break a remaining limit, or keep another step, already overcooked, from ending when it should. That the right limit is given up, and when an overcooked step should end, are only tested.
- The dispatcher leaves no cook waiting forever. However long the steps take, service comes to an end with every step done. On the way, only a time too large for 64 bits could make it panic.
- The simulated clock only moves forward, and never passes the time when a cook or the dispatcher asked to be woken. It always moves if one of them has asked.

The proofs stop at the threads. That service ends is proved of the real dispatcher driven by a plain loop, in src/service.stet. They also don't say that the solver always finds an answer, or how long anything takes.

**Checked on every run,** where a failure would stop the program. The checks are proved to mean what's said here, of the plan that was read. That they never fail is only tested.
- A plan is refused only if it's impossible, with a circle of its own limits that no timing can satisfy.
- An accepted plan has a timetable that keeps every limit.
- The threads report only steps that were being worked on, and the dispatcher is woken no later than it asked.
- A finished rehearsal is audited (src/audit.stet). It keeps the plan, but for the maximums that it reports. It lists every start and end once, and gave each cook all the time they needed. Each step that's said to have made the plan impossible was late and still cooking. So if every step takes its shortest time, no limit breaks.
- The audit also finds that food that's ready was never held past its longest time, unless it ended in the very second that a minimum was met.
- A plan that `plan` prints is read back first (src/proofread.stet). It's possible, with any deadlines that it has. Its limits still let every table land by the time that was found for it, whatever later tables and the promise added. That this time was the soonest is only tested. It isn't when a rehearsal serves the table, which can be much later even if nobody is late.

**Only tested,** on random plans and delays, against a slow model where one applies. The plans have up to 6 cooks, 12 gaps and 4 `together` lines, which may share steps.
- On threads, every cook goes home, and the timeline is the plain loop's in any order. This is tried in simulation and on real threads.
- Reading a plan, and printing its windows, its circle or its timeline.
- Which neighbors a completion lists.
- A limit is given up in the very second that the plan becomes impossible, and it's one of those that closed the late step's window. It couldn't have been kept by giving up only the others of that second.
- A minimum that holds an overcooked step leads back to a cook who was still working, and not just to other food that was being held.
- Every step that runs out of time is named, even if several do in one second.
- A step that overruns its own longest time is named for that, unless a minimum would have held it as long anyway, and no earlier delay shares that blame.
- Which earlier delays any other breach names, and why a limit held after all. Those behind the first breach are enough to break a limit, which `run` makes sure of by rehearsing again with only them. For a later breach they're only traced back, which can miss one.
- Which later delays made a limit worse. They're compared with a slow model on plans whose only maximums are deadlines. On others, it's only tested that each was still going on after the limit was given up.

These are tested only on examples:
- That `--delay` and `--seed` give each step the right time, and that the exit code is right.
- Which limit is given up, if several closed the window.
- How much room the timetable leaves for delays. Before a deadline, it may leave none.
- What follows an overcooked step isn't held back.

**For `plan`, all the rest is only tested.** A slow model tries every sequence, on random orders of up to five tables, with up to six steps each for three cooks. A script also tries nights of 40 tables, though not for the best sequence.
- Each table lands as soon as it could, and ties go by the rule.
- A table is refused only if no sequence could serve it.
- The printed plan has every ordered step once, every limit of its dishes and tables, and the right time in each comment.
- A promise adds the right due times, and the right deadline for each plate. It changes no cook's sequence, and no time when a table can land. A rehearsal reports each plate that ends after its table was due and could have landed.
- Just the cooks who aren't tied to an ordered dish's plate get warnings, in dishes of up to six cooks.
- Reading the orders and the promise, which refusal comes first, and the warnings for a table that's late or has no deadlines, are tested only on examples.
