#!/bin/sh
# Tunes the example plate with the built program, and checks the map against the toy simulator.
set -eu

# The search's path depends on when each kill lands. It usually takes about 50 trials, and is given
# enough for the unluckiest.
"$PROGRAM" example | sed '
  s/"toy"\]/"toy", "--step-time", "2ms"]/
  s/"max_trials": 200/"max_trials": 2000/' > plan.json
"$PROGRAM" tune plan.json search > map
grep -q 'Every tone is within' map
cmp map search/map.txt
"$PROGRAM" show plan.json search | cmp - map

# The plate on the map really does ring within 3 cents of 100, 170 and 380 Hz.
"$PROGRAM" toy --step-time 0s --flakiness 0 $(awk '$3 == "mm" { print $1 "=" $2 }' map) | awk -F '[ =]' '
  function is_near(hz, target) { return (1200 * log(hz / target) / log(2)) ^ 2 <= 3.01 ^ 2 }
  $1 == "final" { is_good = is_near($3, 100) && is_near($5, 170) && is_near($7, 380) }
  END { exit !is_good }'
