#!/usr/bin/env python3
"""Holds the tuner up while its trials go on, with real processes and a real terminal."""
import os
import signal
import time
from pathlib import Path

from harness import Terminal, expect_end, in_bash, pids, prepare, start_cases, state_of, survivors, wait_for

# Five steady trials finish. The sixth, once the file `held` is there, sets a mark that makes 150 Hz
# hopeless. The seventh has estimated 150 Hz by then, and does the rest during the hold.
SIMULATOR = """
e() { for hz; do echo estimate tap=$hz; done; }
await() { until [ -e $1 ]; do sleep 0.02; done; }
case $plate in
  top=2.[0-4]0) e 160; echo final tap=160;;
  top=2.50) await held; echo final tap=120;;
  *) e 150 150 150; touch ready; await go; %s;;
esac
"""


def run_held(name, hold, rest):
    "`rest` makes the file `done` when the hold may end."
    listed = [{"top": top / 10} for top in range(20, 26)]
    simulator = "os.environ['plate'] = sys.argv[1]; " + in_bash(SIMULATOR % rest)
    terminal = Terminal(prepare(name, simulator, jobs=2, max_trials=7, first_plates=listed))
    wait_for(lambda: Path("ready").exists() and "trial 5 " in terminal.screen())
    if hold == "ctrl_s":
        terminal.type("\x13")
        time.sleep(0.1)
        Path("held").touch()
        wait_for(lambda: "from trial 6" in Path("out/map.txt").read_text())
    else:
        os.kill(terminal.pid, signal.SIGSTOP)
        wait_for(lambda: state_of(terminal.pid) == "T")
        Path("held").touch()

    Path("go").touch()
    wait_for(Path("done").exists)
    time.sleep(0.4)
    assert "trial 6 " not in terminal.screen()
    terminal.type("\x11") if hold == "ctrl_s" else os.kill(terminal.pid, signal.SIGCONT)
    wait_for(lambda: "trial 6 " in terminal.screen())
    Path("released").touch()
    return terminal


WINNER = 0, "trial 7  top=2.35  0.0 cents off"
CUT = 1, "trial 7  top=2.35  cut short, heading for 702.0 cents off"
SETTLE = "touch done; await released; sleep 0.5; echo final tap=100"
CASES = [
    ("e 100; echo final tap=100; touch done", WINNER),
    (f"seq 1000; e 100; {SETTLE}", WINNER),
    # These end with no new line to judge them by.
    ("printf 'final tap=100'; touch done", WINNER),
    ("touch done; exit 3", (1, "trial 7  top=2.35  failed (exit code 3)")),
    # The new estimate is stuck in a pipe behind the full terminal, and is passed on quickly or slowly.
    (f"exec > >(cat); seq 10000; e 100; {SETTLE}", WINNER),
    (f"exec > >(while read l; do echo $l; done); seq -f %50g 1000; e 100; {SETTLE}", WINNER),
    # Or it's stuck behind errors that nobody is reading.
    (f"touch done; seq 100000 >&2; e 100; {SETTLE}", WINNER),
    # These never stop printing.
    ("touch done; yes meshing", CUT),
    ("touch done; yes estimate tap=150", CUT),
    ("touch done; while seq 1000; do sleep 0.05; done", CUT),
]
for hold in "ctrl_s", "sigstop":
    for index, (rest, ending) in enumerate(CASES):
        run_held(f"{hold}{index}", hold, rest).expect_end(*ending)

# SIGSTOP holds up only the tuner. A trial that ends meanwhile is kept, and another's time runs on.
tuner = start_cases("stopped", [0.5, 100], """
time.sleep(case)
print("final tap=102")
""", time_limit_seconds=2)
wait_for(lambda: len(pids()) == 2)
tuner.send_signal(signal.SIGSTOP)
wait_for(lambda: len(survivors()) == 1)
time.sleep(2)
began = time.monotonic()
tuner.send_signal(signal.SIGCONT)
expect_end(tuner, 1, "1 finished, 0 cut short, 1 killed at a limit, 0 failed")
assert time.monotonic() - began < 1.5
