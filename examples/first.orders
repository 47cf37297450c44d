dish steak
  cook grill
    step sear 4m..6m
    step plate 30s..1m
  gap sear -> plate 5m..8m  # The meat has to rest.
dish salad
  cook garnish
    step plate 1m..2m
table t1 at 0 together 20s steak salad
