#!/usr/bin/env python3
"""Tries checks and outages, with real processes."""
import os
import signal
import time
from pathlib import Path

from harness import expect_end, pause, pids, start, stat_fields, state_of, wait_for

SETTINGS = {"max_trials": 3, "check_after": 1, "recheck_seconds": 0.2, "crash_radius_mm": 0}

# The second trial fails. Each check leaves a daemon, and only the last keeps to a trial's limits.
expect_end(start("limits", """
if run == 1:
    sys.exit("no license")
if run in (2, 3, 4):
    daemon(200 if run == 3 else 0)
if run in (2, 3):
    time.sleep(100)
print("final tap=102")
""", time_limit_seconds=4, memory_limit="100M", **SETTINGS), 1,
    "killed at the time limit\noutage: 1 trial set aside\n", "killed at the memory limit\n", "passed\n",
    "3 finished, 0 cut short, 0 killed at a limit, 0 failed", "Set aside in outages: 1.")

# A check is paused for longer than its time limit.
tuner = start("paused", """
if run == 1:
    sys.exit("no license")
if run == 2:
    wait_for_go()
print("final tap=102")
""", time_limit_seconds=3, **SETTINGS)
wait_for(lambda: len(pids()) == 3)
pause(tuner)
wait_for(lambda: state_of(pids()[2]) == "T")
time.sleep(3.5)
Path("go").touch()
tuner.send_signal(signal.SIGCONT)
assert "outage" not in expect_end(tuner, 1, "passed\n", "2 finished, 0 cut short, 0 killed at a limit, 1 failed")

LICENSED = """
if run > 0 and not os.path.exists("licensed"):
    sys.exit("no license")
print("final tap=102")
"""


def cpu_seconds(pid):
    fields = stat_fields(pid)
    return (int(fields[11]) + int(fields[12])) / os.sysconf("SC_CLK_TCK")


# Waiting for a recheck doesn't spin, and heeds Ctrl-Z. What was set aside survives SIGKILL.
tuner = start("waiting", LICENSED, **SETTINGS | {"recheck_seconds": 3600})
wait_for(lambda: Path("out/map.txt").exists() and "Set aside" in Path("out/map.txt").read_text())
before = cpu_seconds(tuner.pid)
time.sleep(2)
assert cpu_seconds(tuner.pid) - before < 0.5
pause(tuner)
tuner.send_signal(signal.SIGKILL)
expect_end(tuner, -signal.SIGKILL)
Path("licensed").touch()
expect_end(start("waiting", LICENSED, **SETTINGS), 1, "3 finished, 0 cut short, 0 killed at a limit, 0 failed")

# The server goes down at trial 20 of a search with four jobs, and comes back after a few checks.
expect_end(start("midway", """
if 20 <= run < 36:
    sys.exit("no license")
print("final tap=102")
""", jobs=4, max_trials=40, step_mm=0.01, crash_radius_mm=0, recheck_seconds=0.1), 1,
    "trials set aside", "passed\n", "40 finished, 0 cut short, 0 killed at a limit, 0 failed")

# The script's name has a typo.
output = expect_end(start("typo", "", simulator=["sh", "nosuch.sh"], max_trials=200, crash_radius_mm=0), 2,
                    "outage: 10 trials set aside\nplatetune: the simulator seems to be down: failed (exit code")
assert "No plate" not in output
