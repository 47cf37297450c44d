# A bistro's menu, and the first tables of the night.

dish steak
  cook grill
    step sear      4m..6m
    step carve     45s..1m15s
  cook sauces
    step reduce    1m..2m
    step bearnaise 2m..3m
  cook pass
    step plate     20s..40s
  gap sear -> carve      5m..8m  # meat must rest
  gap carve -> plate     ..1m
  gap bearnaise -> plate ..2m    # sauce can't wait

dish duck
  cook grill
    step render 3m..4m
    step slice  30s..1m
    step wipe   20s
  cook sauces
    step jus    1m..2m
  cook pass
    step plate  20s..40s
  gap render -> slice 6m..10m
  gap slice -> plate  ..1m
  gap jus -> plate    ..5m

dish sole
  cook fish
    step flour 30s..1m
    step fry   3m..4m
  cook pass
    step plate 15s..30s
  gap flour -> fry ..2m
  gap fry -> plate ..1m

dish mussels
  cook fish
    step sweat 1m..2m
    step open  20s..40s
  cook pass
    step plate 15s..30s
  gap sweat -> open 4m..6m
  gap open -> plate ..1m

dish salad
  cook garnish
    step chop  2m..3m
    step toss  30s..1m
    step plate 15s..30s
  gap toss -> plate ..1m  # it wilts

dish tart
  cook garnish
    step fill  1m..2m
    step plate 20s..40s
  gap fill -> plate 12m..20m  # in the oven

table window at 0  together 1m  steak sole
table bar    at 2m together 30s salad salad
table door   at 5m together 90s duck mussels steak tart
