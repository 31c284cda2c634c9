#!/usr/bin/env python3
"""Tries simulators that leave helpers running when they exit, with real processes."""
import itertools
import time
from pathlib import Path

from harness import expect_end, first_report, in_bash, start, start_cases

# Bash doesn't wait for tee, which may still have a lot to pass on.
for lines in 0, 100_000:
    wrapper = in_bash(f"exec > >(tee -a log); seq {lines}; echo final tap=150")
    expect_end(start(f"logger{lines}", wrapper, jobs=2, max_trials=10), 1,
               "10 finished, 0 cut short, 0 killed at a limit, 0 failed")

expect_end(start("late", in_bash("""
sleep 60 & echo $! >> pids
(sleep 0.3; echo final tap=100) &
exit 0
""")), 0, "1 finished")

# A helper prints the final line some time after the simulator has ended, and then stays.
PLACES = "pass", "os.setpgid(0, 0)", "os.setsid()"
ENDINGS = {
    "sys.exit(0)": None,
    "sys.exit(3)": "failed (exit code 3)",
    "os.kill(os.getpid(), signal.SIGHUP)": "failed (SIGHUP)",
    "time.sleep(100)": "killed at the time limit",
}
cases = list(itertools.product(PLACES, ENDINGS, [0, 0.3, 2.5]))
output = expect_end(start_cases("helpers", cases, """
place, ending, delay = case
ended, alive = os.pipe()
if os.fork() == 0:
    note_pid()
    exec(place)
    os.close(alive)
    os.read(ended, 1)
    time.sleep(delay)
    if delay and ending == "time.sleep(100)":
        open("spared", "w").close()
    print("final tap=102")
    time.sleep(100)
exec(ending)
""", time_limit_seconds=5), 1)
for index, (place, ending, delay) in enumerate(cases):
    expected = ENDINGS[ending] or ("34.3 cents off" if delay < 1 else "failed (no final tones)")
    assert first_report(output, index).startswith(expected), (place, ending, delay, output)
assert not Path("spared").exists()

# The helpers' second isn't the simulator's time, and its last estimates are no longer judged.
expect_end(start("just_in_time", """
time.sleep(2.1)
daemon()
print("final tap=100")
""", time_limit_seconds=3), 0, "1 finished")

expect_end(start("late_estimates", """
if run >= 5 and os.fork():
    sys.exit(0)
time.sleep(0.3 if run >= 5 else 0)
for _ in range(3):
    print("estimate tap=" + ("102" if run < 5 else "150"))
time.sleep(0.1 if run >= 5 else 0)
print("final tap=102")
""", max_trials=6), 1, "6 finished, 0 cut short")

expect_end(start("late_hoarder", """
daemon(200)
print("final tap=100")
""", memory_limit="50M"), 1, "killed at the memory limit")

# A helper gets no more time by printing, whether without a break or in bursts.
for index, helper in enumerate(["yes", "while true; do seq 5000; sleep 0.05; done"]):
    wrapper = in_bash(f"echo final tap=100; {helper} & (sleep 2.5; touch spared) &")
    expect_end(start(f"chatty{index}", wrapper), 0, "1 finished")
    assert not Path("spared").exists()

# There's no second for a trial that leaves nothing running, or that has failed.
for name, simulator in ("prompt", "print('final tap=102')"), ("prompt_failure", "daemon(); sys.exit(3)"):
    began = time.monotonic()
    expect_end(start(name, simulator, max_trials=10, crash_radius_mm=0, check_after=0), 1, "trial 10 ")
    assert time.monotonic() - began < 9
