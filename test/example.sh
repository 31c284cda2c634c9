#!/bin/sh
# Runs the example plan's simulator, as the built program.
set -eu

"$PROGRAM" example > plan.json
grep -q '"toy"' plan.json
"$PROGRAM" toy --flakiness 0 --step-time 1ms upper=3 center=3 lower=3 flanks=3 edge=3 > out
grep -q '^final mode1=90.00 ' out
