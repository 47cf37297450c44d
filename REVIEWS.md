# Reviews

## 2027-01-09, at 0f7d6a3

**No bug found.**

### What was tried
All of it ran through the built program, and the models shared no code with it.
- 85,000 random plans with delays, of up to 10 cooks. I checked refusals, that each row is in its window, that every broken limit is reported, that none goes while the plan can be saved (until a step is overcooked), that ready food isn't held too long, and that the delays which are named break a limit by themselves. One run failed that last check, and it's gap 5 below.
- 340,000 more, dense or with times up to 1,000,000,000 s, for a panic, a failed audit or a hang. 15,000 of them were run twice, and gave the same timeline.
- 15,000 small nights with `--promise`, against a search of every sequence: landings, ties, deadlines, warnings and refusals.
- For speed, 2,500 nights of 10 to 150 tables (each command under 0.4 s), six of 300 or 1,000 tables (under 8 s), and a plan with 3,000 cooks.
- Bad and extreme promises, CRLF, names in other scripts or like keywords, a folder or an empty file as input, a full or closed output, and `plan` piped into itself.

### Known gaps, for the owner to decide
README.md or NOTES.md allows each of these, but they could hurt a user. The worst is first.

1. **The tables that are sure to be late are the ones that a rehearsal never calls late.** Plan the README's steak, with `step sear 4m..`, under `--promise 9m`, and run it with `--delay t4/steak/sear=1h`. The table is served an hour after it's due, and `run` says "kept every limit" and exits with 0. That's the complaint that the ticket began with. `plan` does warn, but on standard error and with exit code 0, so a saved plan has only the two times in its comment. This is the open question in NOTES.md.

2. **A rehearsal can use up all of a promise's slack, and then blame a cook for one second.**

       dish roast
         cook oven
           step plate 10m
       dish salad
         cook garnish
           step plate 1m..2m
       table t1 at 0 together 10m roast salad
       table t2 at 1m together 0 salad

   With `--promise 10m`, the plan says "t2 can land at 2:00, and is due at 11:00". But `run` keeps the garnish cook idle until 9:00, so that t1's plates land at once, and serves t2 at 11:00. With `--delay t2/salad/plate=1s` it says that this second "made the plan impossible". On the bistro's menu too, a delay of 5 s broke a promise that had six minutes to spare. Should a deadline be left some room before a `together` is?

3. **A long delay goes unblamed if a short one got there first.** Give one cook `step x 1m..` and `step y 1m..`, add `gap service -> y.end ..150s`, and run with `-d x=31s -d y=1h`. The report blames only the 31 s in x, and says "It came to 1h2m31s". The hour shows only in its row of the timeline. Any promise can be reported in this way.

4. **A plan that's "possible" can break limits with every step inside its range.** `plan examples/bistro.orders`, run with each `--seed` from 1 to 8 and no `--delay`, gives up two to four limits every time. Neither `plan` nor `check` warns of it.

5. **After the first breach, the delays that are named may not explain it.**

       cook c0
         step a0 1s..4s
         step a1 1s..
         step a2 1s..
       cook c1
         step b0 1s..7s
         step b1 1s..5s
       cook c2
         step c0 1s..4s
         step c1 2s..7s
       gap a0 -> c1.end ..10s
       gap b0.start -> a2 3s
       gap a1 -> a2.end ..7s
       gap a1 -> c1.end ..7s
       together 9s b0 a2 c1
       together 0s c0 b1

   With `-d a0=3s -d a1=2s -d a2=5s -d b0=10s -d b1=2s`, the breach at 0:20 names just a2 and b1. With only those two delays, no limit breaks. It's rare: once in 85,000 plans.

6. **A window can open at a time that can't be made.** Give one cook `step steak 10m..11m` and `step plate 10m`, and another `step sole 5m`, with `gap steak -> sole.end ..20m` and `gap sole -> plate.end ..20m`. At 10:00 the timeline says "sole.end now 10:00..30:00", though the sole hasn't been started and can't end before 15:00.
