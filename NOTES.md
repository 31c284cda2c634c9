# Notes

## Open questions
- **What does her simulator look like?** SPEC.md gives it no interface, so the tuner defines one:
  thicknesses go in as `ZONE=MM` arguments, and tones come out on `estimate` and `final` lines. A
  real simulator will probably need a short wrapper script.
- **Which plate is the best?** SPEC.md doesn't say. Here it's the one whose worst tone is nearest to
  its target, in cents, so no tone is given up to improve the others.

## Rules that must always hold
1. The plate I'm told to carve was simulated to the end, is within my thicknesses, and is the best
   such plate so far.
2. Thicknesses are forbidden only near a crash that repeated. A trial that the tuner killed, or one
   that succeeded on retry, is never a crash.
3. The simulator is never started on a plate that's forbidden or outside my thicknesses.
4. A trial isn't cut short if it could still become the best by wandering as far as finished trials
   did.
5. Nothing that a trial started is left running once the trial, or the tuner, has ended.
6. However the tuner is stopped, the results that it reported are still there, and the search goes
   on from them.
