# Notes

## Open questions
None.

## Rules that must always hold
1. The plate I'm told to carve, on the screen or in map.txt, was simulated to the end, is within my
   thicknesses and on my steps, and is the best such plate so far. The best is the one whose worst
   tone is nearest to its target, in cents.
2. Thicknesses are forbidden only near a crash that repeated. A trial that the tuner killed, or one
   that succeeded on retry, is never a crash.
3. Even for a check, the simulator is never started on a plate that's forbidden or outside my
   thicknesses, or on one that's between my steps.
4. A trial isn't cut short if it could still become the best by wandering as far as finished trials
   did.
5. Nothing that a trial started is left running, or paused, once the trial or the tuner has ended.
6. However the tuner is stopped, the results that it reported are still there, and the search goes
   on from them.
7. A pause never makes a trial fail or break its time limit.
8. A trial that's set aside never forbids a plate or uses up a trial, however the tuner is stopped.
   Only a trial in doubt is ever set aside.
9. A check never changes the plate I'm told to carve, and never makes a crash.
10. A listed plate is never cut short, even if it has lost its place.
11. However often I stop and resume, a listed plate that has finished is never run as a trial again.
12. With no list, or an empty one, the search is just as it was before there were lists.
13. A tuner never changes a search's folder other than the one that it began with.
14. A hold never gets a trial cut short that ended during it, or on an estimate that was replaced
    during it.

## Other rules that a user would notice
- A crash is any two failures of one plate that aren't set aside, even if they differ. A kill from
  outside is a failure too, as by the kernel when memory runs out, or by a shutdown that reaches a
  simulator over 50 ms before the tuner.
- The simulator's interface is the one in README.md: `ZONE=MM` arguments in, and `estimate` and `final`
  lines out.
- There's no setting to turn early stopping off.
- Exiting with 0 without a `final` line is a failure. A simulator that can't be started at all ends
  the search with an error, even in a check, and counts against no plate.
- A simulator's helpers get a second after it exits with 0, and no trial waits for it unless something
  is still running. Any other exit is a failure, whatever they print, and a trial that the tuner kills
  gets no such second. An exit that leaves helpers running can take 0.1 s to be noticed. If the
  tuner is behind with the trial's output, the second begins once it has caught up, or read 1 MiB.
- A trial that has ended by the time that a hold is over isn't killed at its time limit either.
- In that second a trial can't be cut short or break its time limit, but its memory limit still holds.
- A simulator's /dev/tty is the tuner's, as if she had run it in the background. What it writes there
  isn't its output, and if it stops to read there, the search ends with an error.
- An `estimate` line that lacks a positive, finite frequency for any one of the plan's tones is ignored,
  and so is any line of over 1 MiB. Standard error is read only to explain a failure.
- If a line names a tone twice, the first counts. A trial can't be cut short while a `final` line of its
  stands, but can once that's withdrawn.
- Colors, titles, other control codes and whatever is backed over with a backspace are left out of a
  line. A carriage return or a move to the first column begins a new one. No other move is followed.
- A trial that's killed gets SIGKILL, with no warning, and simulators write no core dumps.
- Each trial has a watcher process, named stet-exec, which does the cleaning up. If that gets SIGKILL,
  as from `kill -9 $(pidof platetune)`, the simulator dies but what it started may run on.
- Memory is resident memory, with shared pages counted once. It's measured ten times a second, so a
  trial can overshoot its limit between two measurements. It's killed only if a second reading
  agrees. Linux doesn't say which children still run in their parent's memory, as while a helper is
  being started. They're told by their page faults and sizes, so an idle fork may go uncounted.
- Trials that are running when the tuner is stopped, or when the targets are met, are killed and
  forgotten. They don't count toward `max_trials`.
- Ctrl-Z also pauses the helpers' second. It can't pause another user's process, as under sudo, or a
  timer that the simulator keeps for itself. Resuming wakes even a process that had stopped itself.
- Ctrl-Z takes effect only once a save or an unread report is out of the way. It does nothing if the
  tuner was started with SIGTSTP ignored, as in a shell's `$(…)`, or as process 1, or once its shell has
  exited. But a job that was started with SIGTSTP blocked is paused, since the tuner can't see that.
- A failure is held for 50 ms before it counts. If the tuner is stopped in that time, as at a shutdown
  that reaches the simulators first, that trial or check is forgotten too.
- A failed plate isn't retried if another crash has forbidden it meanwhile, or if the plan's ranges or
  steps no longer include it. A finished plate can be recommended even if a crash has since forbidden
  its surroundings.
- Between runs, anything in the plan may change except the simulator's command and the names and
  order of the zones and tones. A plate that was killed may be tried again once its reason no longer
  holds, as when a limit is raised or a target is moved. The search then stops keeping away from it.
- Trials that are off today's steps, or outside today's thicknesses, stay saved and counted, and their
  crashes and their wander still apply. They can be the best again once the plan includes them.
- Checks only tell that the simulator runs. If it has been changed, or a crash of its own has been
  mended, use a new folder.
- For doubt, a trial has ended once it's recorded. One that's cut short is never in doubt, and clears
  no doubt.
- With `check_after` at 0, doubt is still recorded, and is acted on if she raises it later. Trials that
  were set aside stay so.
- Once a check is due it's made, even if a running trial clears some of the doubt meanwhile. Only a
  check that passes ends an outage, and not a trial that finishes.
- A check is reported only once what follows from it is saved and in map.txt. A trial that fails during
  an outage has its usual line, and then `outage: 1 trial set aside`. Resuming reports in that way too.
- The wait for a recheck goes on during Ctrl-Z. With no rechecks left, the tuner doesn't wait to stop.
- The last failure, in `the simulator seems to be down`, is that of a trial or a check, whichever
  ended last. It may be a broken limit.
- After trials are set aside, the search draws new random plates, once no listed plate is waiting.
  Otherwise a few real crashes at the very start would stop every run in the same way.
- A listed plate can lose its place in the middle of a run too. A check that passes doesn't give it back,
  since a check isn't a trial. If the search chooses the plate and it fails, it's retried as usual.
- A plate that was cut short or broke a limit has a trial, so listing it doesn't run it again, even
  once the limit is raised. The search may still come back to it by itself, and then runs it in full.
- An earlier version of the tuner can't read a folder that this one has saved trials in.
- A damaged trials.json is refused and left alone. Only one tuner can use a folder at a time.
- A tuner whose folder has lost its name forgets the trial that it was about to save. It exits with 2
  even if it's interrupted before that save. If the name leads to the folder again by then, it goes on.
- trials.json or map.txt may be a link, if it never leaves the folder. One to a file that isn't there yet
  has to be relative, with no `.` or `..`.
- `tune` writes map.txt for today's plan before it starts any simulator, and again before it reports
  each trial. It's always a whole map, as `show` prints it. A refused plan or folder leaves it alone.
  So does a write that fails, as on a full disk, and the search then ends with an error.
- Thicknesses are from 0.01 to 1,000 mm, with at most two decimals. Any other is a mistake in the plan,
  even in `first_plates`.
