# Reviews

## 2027-01-06, at 1f0f883
Tried on the built program: the example; odd plans, lists and paths; simulators that hang, flood, detach,
stop themselves or kill their own group; 30 stops by five signals, with pauses and a changing list; a cut
trials.json; linked, nested, shared and replaced folders; 200 zones, 2,000 trials, and plans with nearly
every plate forbidden. Not tried: folders from earlier versions, /dev/tty, and other users' processes.

Each case below has this plan, with the fields that it names, and runs `platetune tune plan.json out`:

    {"simulator": ["bash", "sim.sh"], "tones": [{"name": "tap", "hz": 100}],
     "zones": [{"name": "top", "min_mm": 2, "max_mm": 4}], "jobs": 1}

### Bugs
1. **A tuner whose folder is replaced wipes out the new search's results, without a word.** sim.sh is

       [ $1 = top=2.00 ] && echo final tap=100 || { sleep 3; echo final tap=120; }

   Start `tune` in the background with `"max_trials": 1`. A second later, start afresh: `mv out old`, add
   `"first_plates": [{"top": 2}]`, and run `tune` again. It reports `trial 1  top=2.00  0.0 cents off`,
   and exits with 0. Wait for the first tuner, and run `show`.

   Right: out still recommends 2.00. NOTES.md says that reported results stay (rule 6), and that only one
   tuner can use a folder at a time. The first tuner should keep to its own folder, or stop with an error.

   Seen: the first tuner overwrites the new out/trials.json, and `show` gives its trial of 3.40, which is
   315.6 cents off. The trial that met the targets is in neither folder. Deleting out in place of moving
   it did the same: five reported trials were lost, and a listed plate that had finished ran again (rule 11).
2. **A list that begins with a working plate can still stop every run as an outage.** sim.sh is

       case $1 in top=2.*) exit 3;; esac; echo final tap=120

   and `first_plates` has `top` at 3, 2.9, 2, 2.2, 2.4, 2.6 and 3.5, in that order.

   Right: the search gets past the five crashes and runs 3.5. README.md and NOTES.md warn of this only
   "before any plate has finished", and NOTES.md says "Putting a plate that works first cures that."

   Seen: 3.00 finishes, and the next five crash, the first of them within `crash_radius_mm` of 3.00. Then
   come `outage: 10 trials set aside`, `the simulator seems to be down` and exit code 2. Each further run
   repeats those ten failures, and 3.5 never runs. Each step follows the tickets, but the promised cure
   fails. With `"jobs": 2` this list got through.

### For the owner to decide
I saw each of these. They follow the tickets, README.md or NOTES.md, but could hurt.
- **A list that begins with five real crashes stops every run,** as in NOTES.md's second open question.
- **A short outage can ruin a narrow search for good.** With `top` from 2.6 to 3.2 and a script that exits
  with 127, eight failures forbid every plate, and the run ends with exit code 1 and no word of an outage.
  Once the script is mended, `tune` runs nothing. Likewise, two failures in an outage that ends before a
  check, or just before a stop, forbid a trusted plate and its listed neighbors for good.
- **Listing a plate doesn't get its tones if it was cut short or killed before, and nothing says so.** A
  plate that estimated 150 Hz four times, and would have settled on 100, was cut once five steady trials had
  finished. Listing it then ran nothing. Nor did raising the time limit rerun two listed plates that broke it.
- **A listed plate between the steps isn't run,** as in the first open question. `tune` does say so.
- **The last line that looks like a `final` line wins.** `final tap=140` and then `final target tap=100`
  give "Every tone is within the tolerance". So do `final tap=100` and then `final tap=nan`.
- **An edited simulator goes unnoticed.** After sim.sh was changed to give 150 Hz, `tune` still said that
  the targets were met. Only NOTES.md says to use a new folder.
- **Some failures that aren't the plate's count against it:** a SIGKILL from outside, a helper that prints
  the tones 1.5 s after the exit, and a script's own `timeout` running out during Ctrl-Z.
- **The limits can be passed.** Under a limit of 100M, a trial finished with 300 MB in an unmapped memfd.
  Another broke both limits and finished while the tuner was held by SIGSTOP. A helper outlived its trial
  when the watcher got SIGKILL.

## 2027-01-06, a second review, at 58e3763
Tried on the built program: folders and locks of three earlier builds; /dev/tty; Ctrl-S and SIGSTOP while
trials end; Ctrl-Z in a pipeline and with no shell; nohup, setsid and an ignored SIGCHLD; what a simulator
inherits; deleting the running program; odd numbers and bytes in the output; 3,000,000 estimates; lowered
limits; and 48 searches built from known answers, with 1 to 40 zones, which all met their targets.
Not tried: other users' processes.

The cases have the same plan and command as in the review above.

### Bugs
1. **After the tuner is held up, it cuts a winning trial on an old estimate, even one that has ended.** The
   plan has `"jobs": 2`, `"max_trials": 7`, and `first_plates` with `top` at 2, 2.1, 2.2, 2.3, 2.4 and 2.5.
   sim.sh is

       e() { for hz; do echo estimate tap=$hz; done; }
       case $1 in
         top=2.[0-4]0) e 160; echo final tap=160;;
         top=2.50) sleep 2; echo final tap=120;;
         *) e 150 150 150; sleep 3; e 100; echo final tap=100; touch ended;;
       esac

   Run `tune` in a terminal. Press Ctrl-S after one second, and Ctrl-Q four seconds later. By then the
   file `ended` is there.

   Right: carve 2.35, with exit code 0. Its simulator ran to the end, unkilled, and gave the target tone, so
   it's the best plate so far (rule 1). README.md says that an unread report "holds up only the tuner", and
   that a trial is cut only on "its latest estimate".

   Seen, three times in three: `trial 7  top=2.35  cut short, heading for 702.0 cents off`, a map of 2.50
   that's 315.6 cents off, and exit code 1. Resuming with more trials and 2.35 listed didn't run it again.

   A hold can also cause a cut that wouldn't have been made. Change the last case to

       *) e 150 150 150; sleep 1.5; seq 1000; e 100; sleep 4; echo final tap=100;;

   Left alone, 2.35 meets the targets. If the tuner gets SIGSTOP at one second and SIGCONT at three, it's cut
   with the same line, three times in three, though its latest estimate has been 100 Hz for over a second.
2. **Ctrl-Z freezes the search in a terminal that has no shell, and no key ends it.** sim.sh is
   `sleep 2; echo final tap=100`. Make the tuner the terminal's own command, as a launcher would:

       python3 -c 'import pty, sys; pty.spawn(sys.argv[1:])' platetune tune plan.json out

   Press Ctrl-Z, and then Ctrl-C.

   Right: Ctrl-Z does nothing, since there's no `fg` to undo it, and Ctrl-C ends the search. That's how `sleep`
   behaves as a terminal's own command. README.md says "Stop it whenever you like".

   Seen: the tuner stays stopped, and Ctrl-C and Ctrl-\ do nothing. A SIGCONT from elsewhere woke it.

### For the owner to decide
I saw each of these. They follow the tickets or NOTES.md, but could hurt.
- **Lowering the time limit below what the best plate takes makes a working simulator seem down.** With
  the best plate taking 0.6 s, I resumed with a limit of 0.3. Other trials finished, but each check broke
  the limit, and four runs in a row ended with `the simulator seems to be down` and no map on the screen.
  I allowed one recheck. The defaults would wait an hour first.
- **One plate that prompts on /dev/tty blocks the search.** With `[ $1 = top=2.55 ] && read x </dev/tty`,
  each resume drew that plate again and ended with `it stopped to ask for input`, which names no plate. Before
  that comes a line of advice for a programmer, `use group: :inherit`. A wrapper with `bash -ic true`
  gets the same error, though it asks nothing. Under `timeout`, a prompt is `killed at the time limit` instead.
