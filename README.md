# Plates Ready Together

`plates` lets a sous chef rehearse a night's service before it begins. Meat must rest, sauce can't wait, and a table's plates should land together. You write down your dishes and tables, and it plans which steps each cook does, and in what order. It then plays that plan on a simulated clock, with any delays that you choose, and tells you which limits broke and which delays broke them.

## A first rehearsal

**1. Write the orders.** In examples/first.orders, one table orders a steak and a salad as service begins, and their plates have to be finished within 20 seconds of each other.

    dish steak
      cook grill
        step sear 4m..6m
        step plate 30s..1m
      gap sear -> plate 5m..8m  # The meat has to rest.
    dish salad
      cook garnish
        step plate 1m..2m
    table t1 at 0 together 20s steak salad

**2. Plan them under a promise.** Build the program, and promise every table its food within 11 minutes.

    stet build -o tmp/plates
    tmp/plates plan examples/first.orders --promise 11m > tmp/first.plan

That writes this plan to tmp/first.plan. It lists each cook's steps, and then the limits on them. The last two lines are the promise.

    cook grill
      step t1/steak/sear 4m..6m
      step t1/steak/plate 30s..1m
    cook garnish
      step t1/salad/plate 1m..2m

    # t1 can land at 9:30, and is due at 11:00
    gap service -> t1/steak/sear 0..
    gap t1/steak/sear -> t1/steak/plate 5m..8m
    gap service -> t1/salad/plate 0..
    together 20s t1/steak/plate t1/salad/plate
    gap service -> t1/steak/plate.end ..11m
    gap service -> t1/salad/plate.end ..11m

**3. Rehearse a delay.** Every step takes its shortest time unless you delay it. Here the sear takes 80 seconds more, and plating the steak takes 20 seconds more.

    tmp/plates run tmp/first.plan --delay t1/steak/sear=80s --delay t1/steak/plate=20s

It prints this report, and exits with 1 because a limit broke.

     time  cook     what                     window        notes
     0:00  grill    starts t1/steak/sear     0:00..1:30
     5:20  grill    ends t1/steak/sear       4:00..5:30    delayed 1m20s; t1/steak/plate.start now 10:20..10:30
     9:50  garnish  starts t1/salad/plate    8:30..10:00
    10:20  grill    starts t1/steak/plate    10:20..10:30
    11:00  grill    overruns t1/steak/plate                BREAKS line 12: t1/steak/plate.end is at most 11m after service
    11:00  garnish  ends t1/salad/plate      10:50..11:00  held 10s
    11:10  grill    ends t1/steak/plate      10:50..11:20  delayed 20s

    Service took 11m10s, and gave up 1 limit.

    At 11:00, a delay of 20s in t1/steak/plate made the plan impossible.
      Gave up line 12: t1/steak/plate.end is at most 11m after service. It came to 11m10s.
      Earlier delays had put it back: 1m20s in t1/steak/sear.

**4. Read the report.** Each row is a step's start or end, and its *window* is the range of times that the limits allowed for it. The slow sear broke nothing, but it left only ten seconds in which to start plating. The salad was started later to match, and was held once it was ready. At 11:00 the steak's window closed while the grill was still working, so the program gave up the promise on line 12 of the plan, and carried on. The last paragraph names the delay that broke that limit, and the earlier one that had used up the room.

examples/bistro.orders is a larger night to try, and examples/table4.plan is a plan that was written by hand.

## Commands

| Command | What it does |
|-|-|
| `plates plan ORDERS` | It writes the night's plan. With `--promise TIME`, it gives each table a deadline. |
| `plates check PLAN` | It prints each step's planned time and windows. |
| `plates run PLAN` | It rehearses the plan. `--delay STEP=TIME` makes a step take longer, and `--seed N` draws each step's time from its range. |

Give `-` in place of a file to read standard input. `check` and `run` refuse an impossible plan, and print a circle of its limits that can't all hold.

| Exit code | Meaning |
|-|-|
| 0 | The plan is possible, and a rehearsal kept every limit. |
| 1 | A delay broke a limit. |
| 2 | The command line, the plan or the orders can't be read, or there are no steps or no tables. |
| 3 | The plan or a dish is impossible, or no sequence of steps can serve a table. |
| 4 | The output couldn't be written. A closed pipe gives 141. |

## Formats

NOTES.md has the finer rules, such as how ties are settled.

### A plan

    cook grill
      step sear  4m..6m              # A cook does these in order.
      step carve 45s..1m15s
    cook sauces
      step bearnaise 2m..3m

    gap sear -> carve 5m..8m         # This counts from sear's end to carve's start.
    gap sear.start -> bearnaise      # With no range, it's just a prerequisite.
    gap service -> carve.end ..15m   # A deadline counts from the start of service.
    together 20s carve bearnaise     # These end within 20s of each other.

A time is written as `45s`, `4m`, `1h2m3s` or `0`. A range is `4m..6m`, `4m..`, `..6m` or exactly `4m`, and includes both ends. Every step has a name of its own, and takes at least a second.

### The orders

A dish runs to the next `dish` or `table` line. It's written like a plan, with its own step names. It must have a step named `plate`, and can't mention `service`. Dishes that name the same cook share that cook.

A table has one or more dishes, defined anywhere in the file, and one that it names twice counts once. None of its steps starts before its `at` time, and its plates end within its `together` time of each other. No name can contain `/`, and no two dishes, or two tables, share one.

A table *can land* at the soonest time that the plan's limits let all its plates end. Tables are fitted one at a time, by `at` and then by line, and each gets the sequence in which it can land soonest without putting back an earlier one. If the orders are refused, the reason goes to standard error and no plan is printed.

A dish's `plate` waits for another cook only if a limit says so. If no chain of `gap` or `together` lines ties a cook to the plate, `plan` warns that "nothing ties sear to the plate of steak". A tie can run either way, so having no warning doesn't show that the plate comes last.

With `--promise TIME`, each table is *due* at its `at` time plus TIME, and each of its plates gets a deadline then. **A table that can't land by then gets its deadlines at the time when it can land,** and `plan` warns that it "will be late". A rehearsal names only the delays that make such a table later still, and otherwise says that it kept every limit. Warnings go to standard error, and don't change the exit code.

### The report

A step is *late* if its cook needs more than its shortest time, even within its range, and that extra time is its *delay*. The steps that are tied to a late one slide too, and one that's ready is *held*, as far as their windows allow. If the late step's own window closes, the program gives up the maximums that closed it, which widens the windows, and carries on. It never gives up a minimum. A step that loses its own longest time is *overcooked*, and ends as soon as it can.

Each limit that's given up gets a paragraph, which lists any earlier delays that had used up the room. If the limit ended up broken, a last line such as "Later delays made it worse: 1h in steak" names those that broke it further. Each list has the five longest delays, and counts the rest.

## Limits and timings

### What a plan or a report may not tell you
- **A possible plan can still break.** It's possible if one timing keeps every limit, so `--seed` alone can break one. The program can't see a delay coming.
- **The timetable can use up all of a promise's slack, so that one second breaks it.** A cook may be kept idle so that one table's plates land at once, and then serve the next table in the very second that it's due. Even with nobody late, a table can be served long after it "can land".
- **`plan` can choose a sequence with no room for any delay.** If a burger exactly fills a steak's longest rest, it may go there, and then one second more breaks that rest.
- **A step that follows its plate can be put off all night, unless a gap has a maximum.** If 20 tables order a duck whose last step is to wipe the grill, all 20 wipes may come at the end. A line such as `gap plate -> wipe ..5m` prevents that.
- **A delay can be missed.** Of two later delays that put a limit's late end back equally, just one is named. Now and then a later delay is left out that only changed how long other food was held. After the first breach, an earlier delay can be missed too. The rows show every delay.
- **Windows don't count the time that has passed.** A sole that hasn't been started may be shown as free to end now.
- **A plan can't state a time above 1,000,000,000 s.** A table whose deadlines would be later gets none, and its warning says "gets no deadline".

### How long planning takes
`plan` finds the soonest landing exactly, and its search has no time limit. Its time can grow exponentially with **the number of steps that one table gives one cook.** It's worst when those steps come from several dishes, and loose gaps or a long `together` let them mix in many ways that nearly tie. To speed it up, merge steps that a cook always does in a row, or give the gaps maximums.
- 40 tables of up to four dishes usually take a few hundredths of a second. Of 4,000 random nights like that, with three to six cooks, all but three took under a second.
- In those three, a table gave one cook 15 steps or more under `together 1h`. One took 7 s, and two were stopped at 10 s. With 20 or more for one cook, it's no longer rare for a night to take that long.
- Many plates for one cook, under a `together` that's just too short, are slow to refuse. Ten take under a second, and twelve take about 40 s.
- A backlog costs time too. 1,000 tables take from 0.2 to 3 s if they come every 15 minutes, and from 5 to 35 s if they all come at once.
- With 40 tables you won't notice the cost of a promise. With 1,000 it can add 45 s to each of `plan`, `check` and `run`, most of all if the tables will be late.

### How long checking and rehearsing take
- A service of 280 steps takes about 10 ms. 10,000 steps that are nearly all late take about 7 s, up to twice that if a limit breaks, and up to four times that if thousands are overcooked.
- A `together` line makes a limit for each pair of its plates. From a few cooks, 600 plates take under a second to check or to run, and 1,000 take up to 3 s. 2,000 take about 10 s to check.
- Many cooks who each have several of those plates are slow. With two each, 50 cooks take under a second, 100 take about 8 s, and 150 take nearly a minute.
- A rehearsal gives up those pairs one at a time. With `together 0s`, one long delay breaks nearly every pair, which takes 1 s for 100 plates and 15 s for 200. So do plates that are overcooked and come off one by one. At a banquet of 600, a long delay can take 20 s, and `--seed` can take a minute.

## What's proved, checked and tested

**These are proved,** for every plan and every delay:
- The program works with just the limits of the plan that was read, each with its right line.
- Each window has just the times that the remaining limits allow, given the events so far, except that giving up a limit opens no window earlier. Every start and end is inside its window.
- Every minimum is kept, so no step starts before its prerequisites. Every maximum is kept, or is among those given up.
- A limit is given up only when the step that's blamed has run out of time. Ending it any later would break a remaining limit, or keep an overcooked step from ending when it should. Which limit goes, and when an overcooked step should end, are only tested.
- No step ends before its cook reports it ready. The clock only moves forward, and skips no event and nobody who asked to be woken.
- No cook is left waiting forever. Service ends with every step done, unless a time is too large for 64 bits. This is proved for a plain loop, and the cooks' threads are only tested against that loop.

**These are checked on every run,** and a failure would stop the program. The checks are proved to mean what's said here, but that they never fail is only tested.
- A refused plan is impossible, and its circle shows that. An accepted plan has a timetable that keeps every limit.
- A rehearsal keeps the plan, but for the maximums that it reports. It lists every start and end once, and gives each cook all the time they need.
- Each step that's said to have made the plan impossible was late and still cooking. So if nobody is late, no limit breaks.
- Food that's ready is never held past its longest time, unless it ends in the very second that a minimum is met.
- A plan that `plan` prints is possible, and its limits let every table land by the time that was found for it.

**The rest is only tested,** including all of the reading and printing.
- Random plans of up to six cooks test that a limit goes in the very second that the plan becomes impossible, that none goes needlessly, and that the right delays are named. Later delays are compared with a slow model only on plans whose maximums are all deadlines.
- Random orders of up to five tables are compared with a model that tries every sequence. That tests that each table lands as soon as it could, that it's refused only if nothing could serve it, and that the plan has the right steps, limits and deadlines. Random menus test the warnings about untied cooks.
- Only examples test the options, the exit codes, mistakes in the orders, a table's warnings, the choice among several limits that could be given up, and how much room the timetable leaves.
