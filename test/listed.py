#!/usr/bin/env python3
"""Tries a long list of first plates, with real processes."""
import json
import signal
from pathlib import Path

from harness import expect_end, pids, start, wait_for

# It has 300 plates, thickest first, each of them 100 times.
TOPS = list(range(400, 100, -1))
SETTINGS = {
    "simulator": ["sh", "-c", "echo $$ >> pids; echo final tap=102", "sim"],
    "zones": [{"name": "top", "min_mm": 1, "max_mm": 9}],
    "step_mm": 0.01,
    "jobs": 4,
    "max_trials": len(TOPS),
    "first_plates": [{"top": top / 100} for top in TOPS] * 100,
}

for stop in signal.SIGKILL, signal.SIGINT, signal.SIGKILL:
    tuner = start("long", "", **SETTINGS)
    before = len(pids())
    wait_for(lambda: len(pids()) >= before + 20 or tuner.poll() is not None)
    tuner.send_signal(stop)
    tuner.communicate(timeout=50)

expect_end(start("long", "", **SETTINGS), 1, "300 finished, 0 cut short, 0 killed at a limit, 0 failed")
saved = json.loads(Path("out/trials.json").read_text())
assert sorted(trial["plate"][0] for trial in saved["trials"]) == sorted(TOPS)
