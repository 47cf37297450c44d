# Reviews

## 2027-01-09, at 0f7d6a3

**No bug found.**

### What was tried
All of it ran through the built program, and the models shared no code with it.
- 85,000 random plans with delays, of up to 10 cooks. I checked refusals, that each row is in its window, that every broken limit is reported, that none goes while the plan can be saved (until a step is overcooked), that ready food isn't held too long, and that the delays which are named break a limit by themselves. One run failed that last check, and it's gap 5 below.
- 340,000 more, dense or with times up to 1,000,000,000 s, for a panic, a failed audit or a hang. 15,000 of them were run twice, and gave the same timeline.
- 15,000 small nights with `--promise`, against a search of every sequence: landings, ties, deadlines, warnings and refusals.
- For speed, 2,500 nights of 10 to 150 tables (each command under 0.4 s), six of 300 or 1,000 tables (under 8 s), and a plan with 3,000 cooks.
- Bad and extreme promises, CRLF, names in other scripts or like keywords, a folder or an empty file as input, a full or closed output, and `plan` piped into itself.

### Known gaps, for the owner to decide
README.md or NOTES.md allows each of these, but they could hurt a user. The worst is first.

1. **The tables that are sure to be late are the ones that a rehearsal never calls late.** Plan the README's steak, with `step sear 4m..`, under `--promise 9m`, and run it with `--delay t4/steak/sear=1h`. The table is served an hour after it's due, and `run` says "kept every limit" and exits with 0. That's the complaint that the ticket began with. `plan` does warn, but on standard error and with exit code 0, so a saved plan has only the two times in its comment. This is the open question in NOTES.md.

2. **A rehearsal can use up all of a promise's slack, and then blame a cook for one second.**

       dish roast
         cook oven
           step plate 10m
       dish salad
         cook garnish
           step plate 1m..2m
       table t1 at 0 together 10m roast salad
       table t2 at 1m together 0 salad

   With `--promise 10m`, the plan says "t2 can land at 2:00, and is due at 11:00". But `run` keeps the garnish cook idle until 9:00, so that t1's plates land at once, and serves t2 at 11:00. With `--delay t2/salad/plate=1s` it says that this second "made the plan impossible". On the bistro's menu too, a delay of 5 s broke a promise that had six minutes to spare. Should a deadline be left some room before a `together` is?

3. **A long delay goes unblamed if a short one got there first.** Give one cook `step x 1m..` and `step y 1m..`, add `gap service -> y.end ..150s`, and run with `-d x=31s -d y=1h`. The report blames only the 31 s in x, and says "It came to 1h2m31s". The hour shows only in its row of the timeline. Any promise can be reported in this way.

4. **A plan that's "possible" can break limits with every step inside its range.** `plan examples/bistro.orders`, run with each `--seed` from 1 to 8 and no `--delay`, gives up two to four limits every time. Neither `plan` nor `check` warns of it.

5. **After the first breach, the delays that are named may not explain it.**

       cook c0
         step a0 1s..4s
         step a1 1s..
         step a2 1s..
       cook c1
         step b0 1s..7s
         step b1 1s..5s
       cook c2
         step c0 1s..4s
         step c1 2s..7s
       gap a0 -> c1.end ..10s
       gap b0.start -> a2 3s
       gap a1 -> a2.end ..7s
       gap a1 -> c1.end ..7s
       together 9s b0 a2 c1
       together 0s c0 b1

   With `-d a0=3s -d a1=2s -d a2=5s -d b0=10s -d b1=2s`, the breach at 0:20 names just a2 and b1. With only those two delays, no limit breaks. It's rare: once in 85,000 plans.

6. **A window can open at a time that can't be made.** Give one cook `step steak 10m..11m` and `step plate 10m`, and another `step sole 5m`, with `gap steak -> sole.end ..20m` and `gap sole -> plate.end ..20m`. At 10:00 the timeline says "sole.end now 10:00..30:00", though the sole hasn't been started and can't end before 15:00.

## 2027-01-09, a second review, at 677df03

**One bug found, in speed.** I found no wrong answer.

### What was tried
All of it ran through the built program, and I looked where the first review hadn't.
- Plans with a regular shape and up to 2,000 steps, for speed: banquets, production lines, relays, courses, and one stock that everything waits for. The banquets found the bug.
- 23,000 random nights with up to 12 cooks and 8 dishes to a table, but at most 8 of a table's steps for one cook. `plan` took under 0.5 s for each.
- 40,000 random plans, against a model of my own that carries on after a step is overcooked. I checked when each window closes, the delays, holds and totals in the report, and that no limit goes unforced. No delay changed anything before it could be seen, or anything in an unrelated kitchen in the same file.
- 4,000 nights from the bistro's menu, with no delay, or one of 1 s or 10m.
- A writer or a reader that stalls for five minutes, non-blocking pipes, a FIFO, links, and a run that's suspended or killed. Also repeated and misspelled options, UTF-16, no-break spaces, bare CRs, and gaps from an event to itself or to `service`.

### Bug: a banquet takes minutes to check, if its food has a longest wait
This prints a plan in which four grills and four cooks at the pass serve 600 plates within 20 minutes:

    n = 600
    for c in range(4):
        print(f"cook grill{c}")
        for i in range(c, n, 4): print(f"step sear{i} 30s..1m")
        print(f"cook pass{c}")
        for i in range(c, n, 4): print(f"step plate{i} 5s..20s")
    for i in range(n): print(f"gap sear{i} -> plate{i} ..2h")
    print("together 20m", *(f"plate{i}" for i in range(n)))

**The right answer** is a timetable within seconds. README.md says of a `together` line that 200 plates "take a fraction of a second, and 1,000 can take a minute". Without the `..2h`, this plan takes 0.5 s. If the `together` is written as 16 lines, one for each cook's first plate with each cook's last, it allows just the same timings, and `check` prints the same windows in 0.2 s. This isn't the search in `plan`, whose slowness the owner has accepted.

**What it did:** `check` and `run` each printed nothing for about two and a half minutes, and then found the plan possible. With `together 12m`, which is impossible, `check` took over two minutes to refuse it.

| Plates | `check` took |
|-|-|
| 200 | 0.3 s |
| 400 | 23 s |
| 500 | 58 s |
| 600 | 138 s, and 157 s on another try |
| 1,000, with five grills and five at the pass | stopped after 15 minutes, with no answer |

Many cooks make it slow too, even with no gaps. Give each of 100 cooks, numbered c from 0, two steps of `10 + c % 7` and `10 + c % 5` seconds at the shortest and 40 s at the longest, and put all 200 under `together 5m`. `check` takes 16 s.

### More known gaps, for the owner to decide
README.md or NOTES.md allows each of these, but they could hurt a user. The worst is first.

7. **A dish's `plate` doesn't wait for its other cooks unless a gap says so, and nothing warns of it.** Give a steak `step sear 4m..6m` at the grill and `step plate 30s..1m` at the pass, and forget the gap. For a table at 0, `plan --promise 2m` says that it "can land at 0:30". `run` plates the steak while it's still being seared, and says "kept every limit".

8. **`plan` can choose a sequence with no room for one second's delay.**

       dish steak
         cook grill
           step sear 4m..6m
           step plate 30s..1m
         gap sear -> plate 5m..8m
       dish burger
         cook grill
           step plate 8m..9m
       dish roast
         cook oven
           step plate 20m..25m
       table t1 at 0 together 1m steak roast
       table t2 at 11m together 0 burger

   The burger goes inside the steak's rest, which it fills exactly. So `--delay t2/burger/plate=1s` breaks t1's rest, and with no promise involved. On the bistro's menu, 13 of 414 nights of two or three tables had a step that broke a limit when it was 1 s late, though within its range. This is one cause of gap 4.

9. **With nobody late, a table can be served long after it "can land".** Replace the tables in examples/bistro.orders with `table t0 at 0 together 10m salad steak duck mussels` and `table t1 at 3m together 10m tart sole salad`. The plan says that t1 can land at 16:20, and `run` serves it at 24:12. On nights of 40 tables, the difference reached 35 minutes.

10. **A step that follows its plate can be put off until the end of the night.** Give a duck `step plate 5m..6m` and `step wipe 20s..1m` at the grill, and have 20 tables order it, five minutes apart from 0. The grill is first wiped at 1:40:00, and then 20 times in a row. A gap with a maximum prevents it.

11. **A step can overrun its own longest time by an hour, and another cook gets all the blame.** Give one cook `step sauce 3m..14m` and another `step steak 12m..14m`, add `gap sauce.end -> steak.end 9m..`, and run with `-d sauce=3m -d steak=1h`. The report blames only the sauce for the steak's duration, and says "It came to 1h12m". It's gap 3 again, but here it's at odds with rule 8, which NOTES.md gives with no exception.
