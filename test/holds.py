#!/usr/bin/env python3
"""Holds the tuner up while its trials go on, with real processes and a real terminal."""
import os
import signal
import time
from pathlib import Path

from harness import Terminal, in_bash, prepare, state_of, wait_for

# Five steady trials finish. The sixth, once the file `held` is there, sets a mark that makes 150 Hz
# hopeless. The seventh has estimated 150 Hz by then, and does the rest during the hold.
SIMULATOR = """
e() { for hz; do echo estimate tap=$hz; done; }
await() { until [ -e $1 ]; do sleep 0.02; done; }
case $plate in
  top=2.[0-4]0) e 160; echo final tap=160;;
  top=2.50) await held; echo final tap=120;;
  *) e 150 150 150; touch ready; await go; %s;;
esac
"""


def run_held(name, hold, rest):
    "`rest` makes the file `done` when the hold may end."
    listed = [{"top": top / 10} for top in range(20, 26)]
    simulator = "os.environ['plate'] = sys.argv[1]; " + in_bash(SIMULATOR % rest)
    terminal = Terminal(prepare(name, simulator, jobs=2, max_trials=7, first_plates=listed))
    wait_for(lambda: Path("ready").exists() and "trial 5 " in terminal.screen())
    if hold == "ctrl_s":
        terminal.type("\x13")
        time.sleep(0.1)
        Path("held").touch()
        wait_for(lambda: "from trial 6" in Path("out/map.txt").read_text())
    else:
        os.kill(terminal.pid, signal.SIGSTOP)
        wait_for(lambda: state_of(terminal.pid) == "T")
        Path("held").touch()

    Path("go").touch()
    wait_for(Path("done").exists)
    time.sleep(0.4)
    assert "trial 6 " not in terminal.screen()
    terminal.type("\x11") if hold == "ctrl_s" else os.kill(terminal.pid, signal.SIGCONT)
    wait_for(lambda: "trial 6 " in terminal.screen())
    Path("released").touch()
    return terminal


WINNER = "trial 7  top=2.35  0.0 cents off"
run_held("ended", "ctrl_s", "e 100; echo final tap=100; touch done").expect_end(0, WINNER)
run_held("running", "sigstop",
         "seq 1000; e 100; touch done; await released; sleep 0.5; echo final tap=100").expect_end(0, WINNER)
