#!/usr/bin/env python3
"""Ends 500 talkative trials at once. It takes every core, which would upset the scripts in test/.

Run it in an empty folder, with the built program's path in PROGRAM.
"""
import sys
from pathlib import Path

sys.path.append(str(Path(__file__).resolve().parent.parent / "test"))
from harness import expect_end, start_cases

# Each tee is left with a full pipe, and the tuner needs some seconds to read them all.
WRAPPER = "exec > >(tee /dev/null); seq -f 'estimate tap=%g' 10000; echo final tap=102"
tuner = start_cases("crowd", range(500), "", simulator=["bash", "-c", WRAPPER])
expect_end(tuner, 1, "500 finished, 0 cut short, 0 killed at a limit, 0 failed")
