#!/usr/bin/env python3
"""Tries Ctrl-Z, with real processes."""
import signal
import time

from harness import expect_end, pids, start, state_of, wait_for


def pause(tuner):
    tuner.send_signal(signal.SIGTSTP)
    wait_for(lambda: state_of(tuner.pid) == "T")


# It prints more than a terminal holds, so it can't end while the tuner is away.
tuner = start("talkative", """
time.sleep(1)
print("meshing\\n" * 100_000)
print("final tap=100")
""", time_limit_seconds=3)
wait_for(pids)
pause(tuner)
time.sleep(4)
tuner.send_signal(signal.SIGCONT)
expect_end(tuner, 0, "1 finished, 0 cut short, 0 killed at a limit, 0 failed")
