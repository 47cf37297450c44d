# Table 4: a steak with béarnaise, and a sole.

cook grill
  step sear        4m..6m
  step carve       45s..1m15s
  step plate-steak 30s..1m

cook sauces
  step reduce      3m..4m
  step bearnaise   2m..3m

cook fish
  step fry-sole    3m..4m
  step plate-sole  30s..1m

gap sear -> carve             5m..8m  # meat must rest
gap carve -> plate-steak      ..30s
gap bearnaise -> plate-steak  ..45s   # sauce can't wait
gap fry-sole -> plate-sole    ..30s
gap service -> plate-steak.end ..15m

together 20s plate-steak plate-sole
