# Notes

## Rules that must always hold
1. The plate I'm told to carve, on the screen or in map.txt, was simulated to the end, is within my
   thicknesses and on my steps, and is the best such plate so far. The best is the one whose worst
   tone is nearest to its target, in cents.
2. Thicknesses are forbidden only near a crash that repeated. A trial that the tuner killed, or one
   that succeeded on retry, is never a crash.
3. Even for a check, the simulator is never started on a plate that's forbidden or outside my
   thicknesses, or on one that's between my steps.
4. A trial isn't cut short if it could still become the best by wandering as far as finished trials
   did. A hold never gets one cut short that ended during it, or on an estimate that was replaced
   during it.
5. Nothing that a trial started is left running, or paused, once the trial or the tuner has ended.
6. However the tuner is stopped, the results that it reported are still there, and the search goes
   on from them.
7. A pause never makes a trial fail or break its time limit.
8. A trial that's set aside never forbids a plate or uses up a trial, however the tuner is stopped.
   Only a trial in doubt is ever set aside.
9. A check never changes the plate I'm told to carve, and never makes a crash.
10. A listed plate is never cut short, even if it has lost its place. Once it has finished, it's
    never run as a trial again, however often I stop and resume.
11. A tuner never changes a search's folder other than the one that it began with.

## Other rules that a user would notice
### The plan
- Thicknesses are from 0.01 to 1,000 mm, with at most two decimals. Any other is a mistake in the
  plan, even in `first_plates`. An entry there names all of the zones, in any order, and no others.
- Once the plan has changed, a plate that was killed may be tried again if its reason no longer
  holds, as when a limit is raised or a target is moved. The search then stops keeping away from it.
- Trials that are off today's steps, or outside today's thicknesses, stay saved and counted, and
  their crashes and their wander still apply. They can be the best again once the plan includes
  them.

### The simulator's output
- Of several `final` lines, the last good one wins. But one that has `NAME=` for every tone, and
  lacks a positive, finite frequency for any of them, as in `final tap=nan`, withdraws the earlier
  ones.
- Any other line that lacks such a frequency for one of the tones is ignored, and so is a line of
  over 1 MiB. If a line names a tone twice, the first counts.
- Colors, titles, other control codes and whatever is backed over with a backspace are left out of a
  line. A carriage return or a move to the first column begins a new one. No other move is followed.
- Standard error is read only to explain a failure, and what's written to /dev/tty isn't read at
  all.

### Processes
- A simulator that exits with 0 leaves its helpers a second, in which what they print still counts,
  as with bash's `exec > >(tee log)`. They're then killed, which doesn't spoil the trial. In that
  second it can't be cut short or break its time limit, but its memory limit holds. The second
  begins when the exit is noticed, which can take 0.1 s, or else once the tuner has caught up with
  the output or read 1 MiB. There's no such wait if nothing is left running, after any other exit,
  or for a trial that the tuner kills.
- A trial that's killed gets SIGKILL, with no warning, and simulators write no core dumps.
- Memory is resident memory, with shared pages counted once. A trial is killed for it only if a
  second reading agrees. Children that still run in their parent's memory are told by their page
  faults and sizes.
- A simulator that can't be started at all ends the search with an error, even in a check, and
  counts against no plate.

### Crashes and early stopping
- A crash is any two failures of one plate that aren't set aside, even if they differ.
- A failed plate isn't retried if another crash has forbidden it meanwhile, or if the plan's ranges
  or steps no longer include it. A finished plate can be recommended even if a crash has since
  forbidden its surroundings.
- The search keeps away from plates that crashed or broke a limit. One choice in ten avoids only the
  forbidden plates, so that it gets past them.
- A trial isn't cut short if five times its own recent movement could make it the best, or while a
  `final` line of its stands. There's no setting to turn early stopping off.
- If a hopeless trial has filled its terminal, the tuner reads on until it has been silent for
  0.2 s. If it never is, it's cut after 1 MiB more, or a second if the tuner is keeping up. A hold
  begins those again.

### Stopping, pausing and holds
- Trials and checks that aren't yet saved when the tuner is stopped, or when the targets are met,
  are killed and forgotten. They don't count toward `max_trials`, and their plates may run again. A
  failure is held for 50 ms before it counts, so a shutdown that reaches the simulators up to that
  much sooner blames no plate.
- Ctrl-Z pauses every process of every trial, and the helpers' second, but not the wait for a
  recheck. It takes effect once a save or an unread report is out of the way. Resuming wakes even a
  process that had stopped itself. Wherever Ctrl-Z wouldn't stop an ordinary command it pauses
  nothing, and Ctrl-C still ends the search. That's so in a terminal that has no shell, once the
  shell has exited, as process 1, and with SIGTSTP ignored, as in a shell's `$(…)`.
- During a hold, a trial that prints a lot has to wait. Afterward each is judged on all that it
  printed, and one that has ended isn't killed at its time limit.

### Listed plates
- They come after retries and checks. Each run is an ordinary trial, which the search learns from,
  so meeting the targets or using up `max_trials` ends the search even if some are left.
- An entry is passed over if its plate is running, or has a trial that isn't set aside, so a plate
  that's listed twice runs once. `tune` names those that are outside the thicknesses or between the
  steps as it starts, and the forbidden ones as it prints the map.
- A plate with two or more trials set aside loses its place, even in the middle of a run, until a
  trial numbered above all of those has finished. A check that passes doesn't give it back.
  Meanwhile the other entries go ahead, and then the search's own choices, which may include it.
  It's then retried as usual.

### Checks and outages
- A trial's doubt is cleared when a trial or a check finishes that started after it was recorded.
  Until then it counts as usual, and the doubt lasts between runs. One that's cut short is never in
  doubt, and clears none.
- Once a check is due, no trial starts until it has been made, even if a running trial clears some
  of the doubt meanwhile. If any trials are in doubt, there's also a check before the search ends
  for lack of trials or plates. A check reruns the best finished plate that may still be simulated.
  It takes one of `jobs` and has a trial's limits, and its tones aren't used.
- Only a check that passes ends an outage, and not a trial that finishes. Until then, each trial
  that fails or breaks a limit is set aside at once. It has its usual line, and then
  `outage: 1 trial set aside`.
- Trials that are set aside keep their numbers, and the map's last line counts them. Once no listed
  plate is waiting, the search then draws new random plates, or a few real crashes at the start
  would stop every run.
- A check is reported only once what follows from it is saved and in map.txt.
- To give up, the tuner lets the running trials end and sets aside any doubts, but doesn't wait
  `recheck_seconds`. The failure that it names is that of the trial or check that ended last, and
  may be a broken limit.
- If `tune` starts with `check_after` or more trials in doubt, it first sets them aside and says so.
  In a folder from before doubt was recorded, those in doubt are the ones after the last finished
  trial.
- With `check_after` at 0, doubt is still recorded, and is acted on if that's raised later. Trials
  that were set aside stay so.

### The folder
- A damaged trials.json is refused and left alone. Only one tuner can use a folder at a time.
- map.txt is always a whole map, as `show` prints it. A refused plan or folder leaves it alone. So
  does a write that fails, as on a full disk, and the search then ends with an error.
- If the folder is moved or deleted, the tuner stops by its next save, with
  `the folder was moved or deleted`. It forgets the trial that it was about to save, and doesn't
  recreate the folder. It exits with 2 even if it's interrupted before that save. If the name leads
  to the folder again by then, it goes on.
- trials.json or map.txt may be a link, if it never leaves the folder. One to a file that isn't
  there yet has to be relative, with no `.` or `..`.
