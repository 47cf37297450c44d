// Tests of which delays `plates run` names.
import server/scenarios
import ./run { expect_broken }

test "a limit that holds after all is still reported" with scenarios {
  plan = """
    cook grill
      step steak 6m..
      step garnish 30s
    cook sauces
      step sauce 6m30s
    together 0s garnish sauce
    """
  expected = """
    time  cook    what            window      notes
    0:00  grill   starts steak    0:00..
    0:00  sauces  starts sauce    0:00..
    6:00  grill   overruns steak              BREAKS line 6: garnish.end is at most 0s after sauce.end
    6:10  grill   ends steak      6:00..      delayed 10s
    6:10  grill   starts garnish  6:10..
    6:30  sauces  overruns sauce              BREAKS line 5: sauce.end is at most 6m30s after sauce.start
    6:40  sauces  overruns sauce              BREAKS line 6: sauce.end is at most 0s after garnish.end
    6:40  grill   ends garnish    6:40..6:40
    8:30  sauces  ends sauce      6:30..      delayed 2m

    Service took 8m30s, and gave up 3 limits.

    At 6:00, a delay of 10s in steak made the plan impossible.
      Gave up line 6: garnish.end is at most 0s after sauce.end. Another delay made it hold after all.

    At 6:30, a delay of 2m in sauce made the plan impossible.
      Gave up line 5: sauce.end is at most 6m30s after sauce.start. It came to 8m30s.

    At 6:40, a delay of 2m in sauce made the plan impossible.
      Gave up line 6: sauce.end is at most 0s after garnish.end. It came to 1m50s.

    """
  expect_broken(plan, "-d steak=10s -d sauce=2m", expected)
}

test "a step that runs out of time is named, though it costs no further limit" with scenarios {
  plan = """
    cook grill
      step sear 4m..
      step plate 30s..
    cook sauces
      step jus 4m..
    gap jus -> plate
    gap service -> plate.end ..330s
    """
  expected = """
    time  cook    what           window      notes
    0:00  grill   starts sear    0:00..1:00
    0:00  sauces  starts jus     0:00..1:00
    5:00  grill   overruns sear              BREAKS line 7: plate.end is at most 5m30s after service
    5:00  sauces  overruns jus
    5:30  sauces  ends jus       4:00..      delayed 1m30s
    6:00  grill   ends sear      4:00..      delayed 2m
    6:00  grill   starts plate   6:00..
    6:30  grill   ends plate     6:30..

    Service took 6m30s, and gave up 1 limit.

    At 5:00, a delay of 2m in sear made the plan impossible.
      Gave up line 7: plate.end is at most 5m30s after service. It came to 6m30s.

    At 5:00, a delay of 1m30s in jus made the plan impossible.
      No further limit had to be given up.

    """
  expect_broken(plan, "-d sear=2m -d jus=90s", expected)
}

// Tracing back from the wipe finds only the steak. It takes a second rehearsal to find the fillet.
test "run names every delay that it took to break the first limit" with scenarios {
  plan = """
    cook grill
      step steak 10s..
    cook fish
      step fillet 5s..
      step sole 5s..10s
      step wipe 5s..
    together 1m steak sole
    gap service -> wipe.end ..24s
    """
  expected = """
    time  cook   what           window      notes
    0:00  grill  starts steak   0:00..1:09
    0:00  fish   starts fillet  0:00..0:09
    0:09  fish   ends fillet    0:05..0:14  delayed 4s
    0:09  fish   starts sole    0:09..0:14
    0:19  fish   ends sole      0:14..0:19  held 5s
    0:19  fish   starts wipe    0:19..0:19
    0:20  grill  ends steak     0:10..1:19  delayed 10s
    0:24  fish   overruns wipe              BREAKS line 8: wipe.end is at most 24s after service
    0:25  fish   ends wipe      0:24..      delayed 1s

    Service took 25s, and gave up 1 limit.

    At 0:24, a delay of 1s in wipe made the plan impossible.
      Gave up line 8: wipe.end is at most 24s after service. It came to 25s.
      Earlier delays had put it back: 10s in steak, 4s in fillet.

    """
  expect_broken(plan, "-d steak=10s -d fillet=4s -d wipe=1s", expected)
}

test "a step that breaks its own longest time is blamed alone" with scenarios {
  plan = """
    cook grill
      step sear 4m..6m
      step carve 45s..
    cook sauces
      step bearnaise 2m
      step nap 15s..40s
    gap bearnaise -> nap ..45s
    gap carve -> nap
    """
  expected = """
    time  cook    what              window      notes
    0:00  grill   starts sear       0:00..
    2:45  sauces  starts bearnaise  2:00..
    4:00  grill   ends sear         4:00..4:45
    4:00  grill   starts carve      4:00..4:45
    4:45  sauces  ends bearnaise    4:45..4:45
    5:30  grill   ends carve        4:45..5:30  delayed 45s
    5:30  sauces  starts nap        5:30..5:30
    6:10  sauces  overruns nap                  BREAKS line 6: nap.end is at most 40s after nap.start
    6:45  sauces  ends nap          5:45..      delayed 1m

    Service took 6m45s, and gave up 1 limit.

    At 6:10, a delay of 1m in nap made the plan impossible.
      Gave up line 6: nap.end is at most 40s after nap.start. It came to 1m15s.

    """
  expect_broken(plan, "-d carve=45s -d nap=1m", expected)
}

const steak_after_sauce = """
  cook sauces
    step sauce 3m..14m
  cook grill
    step steak 12m..14m
  gap sauce.end -> steak.end 9m..
  """

test "a steak is named for its own hour, though a sauce had already cost it its duration"
    with scenarios {
  expected = """
       time  cook    what            window       notes
       0:00  sauces  starts sauce    0:00..
       0:00  grill   starts steak    0:00..
       5:00  sauces  overruns sauce               BREAKS line 4: steak.end is at most 14m after steak.start
       6:00  sauces  ends sauce      3:00..14:00  delayed 3m; steak.end now 15:00..
    1:12:00  grill   ends steak      15:00..      delayed 1h

    Service took 1h12m, and gave up 1 limit.

    At 5:00, a delay of 3m in sauce made the plan impossible.
      Gave up line 4: steak.end is at most 14m after steak.start. It came to 1h12m.
      Later delays made it worse: 1h in steak.

    """
  expect_broken(steak_after_sauce, "-d sauce=3m -d steak=1h", expected)
}

test "a sauce that costs a steak its duration has its own earlier delays listed" with scenarios {
  plan = """
    cook sauces
      step chop 1m..
      step sauce 2m..14m
    cook grill
      step steak 12m..14m
    gap sauce.end -> steak.end 9m..
    """
  expected = """
       time  cook    what            window       notes
       0:00  sauces  starts chop     0:00..
       0:00  grill   starts steak    0:00..
       2:00  sauces  ends chop       1:00..3:00   delayed 1m
       2:00  sauces  starts sauce    2:00..3:00
       5:00  sauces  overruns sauce               BREAKS line 5: steak.end is at most 14m after steak.start
       6:00  sauces  ends sauce      4:00..16:00  delayed 2m; steak.end now 15:00..
    1:12:00  grill   ends steak      15:00..      delayed 1h

    Service took 1h12m, and gave up 1 limit.

    At 5:00, a delay of 2m in sauce made the plan impossible.
      Gave up line 5: steak.end is at most 14m after steak.start. It came to 1h12m.
      Earlier delays had put it back: 1m in chop.
      Later delays made it worse: 1h in steak.

    """
  expect_broken(plan, "-d chop=1m -d sauce=2m -d steak=1h", expected)
}

test "a steak that overruns isn't named if a minimum held it longer anyway" with scenarios {
  expected = """
     time  cook    what            window       notes
     0:00  sauces  starts sauce    0:00..
     0:00  grill   starts steak    0:00..
     5:00  sauces  overruns sauce               BREAKS line 4: steak.end is at most 14m after steak.start
     6:00  sauces  ends sauce      3:00..14:00  delayed 3m; steak.end now 15:00..
    15:00  grill   ends steak      15:00..      delayed 2m30s; held 30s

    Service took 15m, and gave up 1 limit.

    At 5:00, a delay of 3m in sauce made the plan impossible.
      Gave up line 4: steak.end is at most 14m after steak.start. It came to 15m.

    """
  expect_broken(steak_after_sauce, "-d sauce=3m -d steak=150s", expected)
}

test "the delays that made a broken deadline worse are named after the earlier ones"
    with scenarios {
  plan = """
    cook garnish
      step wash 1m..
      step chop 1m..
      step toss 1m..
      step plate 1m..
      step wipe 1m..
    gap service -> plate.end ..270s
    """
  expected = """
       time  cook     what           window      notes
       0:00  garnish  starts wash    0:00..0:30
       1:10  garnish  ends wash      1:00..1:30  delayed 10s
       1:10  garnish  starts chop    1:10..1:30
       2:30  garnish  overruns chop              BREAKS line 7: plate.end is at most 4m30s after service
       2:31  garnish  ends chop      2:10..      delayed 21s
       2:31  garnish  starts toss    2:31..
       3:51  garnish  ends toss      3:31..      delayed 20s
       3:51  garnish  starts plate   3:51..
    1:04:51  garnish  ends plate     4:51..      delayed 1h
    1:04:51  garnish  starts wipe    1:04:51..
    3:05:51  garnish  ends wipe      1:05:51..   delayed 2h

    Service took 3h5m51s, and gave up 1 limit.

    At 2:30, a delay of 21s in chop made the plan impossible.
      Gave up line 7: plate.end is at most 4m30s after service. It came to 1h4m51s.
      Earlier delays had put it back: 10s in wash.
      Later delays made it worse: 1h in plate, 20s in toss.

    """
  expect_broken(plan, "-d wash=10s -d chop=21s -d toss=20s -d plate=1h -d wipe=2h", expected)
}

test "a later delay that a longer one hid isn't named" with scenarios {
  plan = """
    cook grill
      step sear 4m..
      step carve 1m..
    cook sauces
      step sauce 1m..
    cook pass
      step plate 30s..
    gap carve -> plate
    gap sauce -> plate
    gap sear -> sauce
    gap service -> plate.end ..6m
    """
  expected = """
     time  cook    what           window      notes
     0:00  grill   starts sear    0:00..0:30
     4:30  grill   overruns sear              BREAKS line 11: plate.end is at most 6m after service
     5:00  grill   ends sear      4:00..      delayed 1m
     5:00  grill   starts carve   5:00..
     5:00  sauces  starts sauce   5:00..
    11:00  sauces  ends sauce     6:00..      delayed 5m
    16:00  grill   ends carve     6:00..      delayed 10m
    16:00  pass    starts plate   16:00..
    16:30  pass    ends plate     16:30..

    Service took 16m30s, and gave up 1 limit.

    At 4:30, a delay of 1m in sear made the plan impossible.
      Gave up line 11: plate.end is at most 6m after service. It came to 16m30s.
      Later delays made it worse: 10m in carve.

    """
  expect_broken(plan, "-d sear=1m -d carve=10m -d sauce=5m", expected)
}

test "of many later delays, only the longest are named" with scenarios {
  plan = """
    cook prep
      step a 1m..
      step b 1m..
      step c 1m..
      step d 1m..
      step e 1m..
      step f 1m..
      step g 1m..
      step h 1m..
    gap service -> h.end ..8m
    """
  expected = """
     time  cook  what        window      notes
     0:00  prep  starts a    0:00..0:00
     1:00  prep  overruns a              BREAKS line 10: h.end is at most 8m after service
     1:01  prep  ends a      1:00..      delayed 1s
     1:01  prep  starts b    1:01..
     2:21  prep  ends b      2:01..      delayed 20s
     2:21  prep  starts c    2:21..
     4:31  prep  ends c      3:21..      delayed 1m10s
     4:31  prep  starts d    4:31..
     5:41  prep  ends d      5:31..      delayed 10s
     5:41  prep  starts e    5:41..
     7:21  prep  ends e      6:41..      delayed 40s
     7:21  prep  starts f    7:21..
     9:21  prep  ends f      8:21..      delayed 1m
     9:21  prep  starts g    9:21..
    10:51  prep  ends g      10:21..     delayed 30s
    10:51  prep  starts h    10:51..
    12:41  prep  ends h      11:51..     delayed 50s

    Service took 12m41s, and gave up 1 limit.

    At 1:00, a delay of 1s in a made the plan impossible.
      Gave up line 10: h.end is at most 8m after service. It came to 12m41s.
      Later delays made it worse: 1m10s in c, 1m in f, 50s in h, 40s in e, 30s in g, and 2 more.

    """
  expect_broken(
    plan,
    "-d a=1s -d b=20s -d c=70s -d d=10s -d e=40s -d f=60s -d g=30s -d h=50s",
    expected,
  )
}
