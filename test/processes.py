#!/usr/bin/env python3
"""Runs the built program, $PROGRAM, against misbehaving simulators, with real processes."""
import os
import signal
import time
from pathlib import Path

from harness import expect_end, pids, start, state_of, survivors, wait_for

# Through a pipe, these estimates would sit in Python's buffer until the time limit.
expect_end(start("hopeless", """
if run >= 5:
    daemon()
for _ in range(3):
    print("estimate tap=" + ("102" if run < 5 else "150"))
if run >= 5:
    time.sleep(100)
print("final tap=102")
""", max_trials=7), 1, "5 finished, 2 cut short, 0 killed at a limit, 0 failed")

expect_end(start("terminal", """
assert os.get_terminal_size() == (4096, 24) and os.get_blocking(1) and sys.stdin.read() == ""
print("final tap=100", end="")
"""), 0, "1 finished")

expect_end(start("leftovers", """
daemon()
print("final tap=100")
"""), 0, "1 finished")

expect_end(start("stuck", """
daemon()
os.kill(os.getpid(), signal.SIGSTOP)
""", time_limit_seconds=1, jobs=3, max_trials=3), 1, "3 killed at a limit, 0 failed")

# No process is over the limit by itself.
expect_end(start("hoarder", """
for _ in range(3):
    daemon(60)
time.sleep(100)
""", memory_limit="150M"), 1, "killed at the memory limit", "0 failed")

# The memory is a pipeline's, and the kill forbids nothing nearby.
expect_end(start("pipeline", "", simulator=["sh", "-c", """
if [ "$1" = top=3.00 ]; then (head -c 100000000 /dev/zero; sleep 8) | tail > /dev/null; fi
echo final tap=100
""", "sim"], max_trials=200, memory_limit="30M", first_plates=[{"top": 3}, {"top": 3.05}]), 0,
    "trial 1  top=3.00  killed at the memory limit\n", "from trial 2. Every", "top    3.05 mm  2.00 to 4.00",
    "1 finished, 0 cut short, 1 killed at a limit, 0 failed.\nRepeatable crashes: 0.\n")

# A program that isn't there counts against no plate.
output = expect_end(start("missing", "", simulator=["./no-such-simulator"]), 2)
assert output == "platetune: can't run the simulator: no such file or folder\n", output

# Its main thread leaves the work to another, so the process looks like a zombie.
expect_end(start("threaded", """
import ctypes, threading
def work():
    time.sleep(0.2)
    hoard = b"x" * (200 << 20)
    time.sleep(100)
threading.Thread(target=work).start()
ctypes.CDLL(None).pthread_exit(None)
""", memory_limit="150M", time_limit_seconds=20), 1, "killed at the memory limit")

# Five processes hold the same 80 MB.
expect_end(start("sharer", """
mesh = b"x" * (80 << 20)
for _ in range(4):
    daemon()
time.sleep(1)
print("final tap=100")
""", memory_limit="150M"), 0, "1 finished")

# Workers that share those 80 MB keep ending, even as they're being measured.
expect_end(start("churner", """
mesh = b"x" * (80 << 20)
end = time.monotonic() + 1.5
while time.monotonic() < end:
    for _ in range(4):
        if os.fork() == 0:
            time.sleep(0.01)
            os._exit(0)
    for _ in range(4):
        os.wait()
print("final tap=100")
""", memory_limit="150M"), 0, "1 finished")

# Until it execs, a helper that's started by vfork runs in the simulator's own 80 MB. The named pipe
# holds it at that point, as a busy machine or a slow disk can.
expect_end(start("spawner", """
os.mkfifo("gate")
if os.fork() == 0:
    time.sleep(1.5)
    open("gate", "w").close()
    os._exit(0)
mesh = b"x" * (80 << 20)
os.posix_spawnp("true", ["true"], {}, file_actions=[(os.POSIX_SPAWN_OPEN, 0, "gate", os.O_RDONLY, 0)])
print("final tap=100")
""", memory_limit="150M"), 0, "1 finished")

expect_end(start("crasher", """
print("final tap=100")
os.kill(os.getpid(), signal.SIGSEGV)
""", max_trials=9, crash_radius_mm=2), 1, "failed (SIGSEGV)", "2 failed", "No plate to recommend")

FLOOD = """
daemon()
os.execvp("yes", ["yes", "estimate tap=150"])
"""
expect_end(start("flood", FLOOD, time_limit_seconds=1), 1, "killed at the time limit")

for kind in signal.SIGINT, signal.SIGTERM, signal.SIGHUP, signal.SIGKILL:
    simulator = f"if run == 1: exec({FLOOD!r})\nprint('final tap=102')"
    tuner = start(kind.name, simulator, max_trials=2)
    wait_for(lambda: len(pids()) == 3)
    time.sleep(0.2)
    tuner.send_signal(kind)
    if kind == signal.SIGKILL:
        wait_for(lambda: not survivors())
        expect_end(tuner, -kind)
    else:
        expect_end(tuner, -kind, "interrupted", "Thickness map, from trial 1")

    resumed = start(kind.name, simulator, max_trials=2)
    expect_end(resumed, 1, "resuming after 1 trial", "2 finished, 0 cut short, 0 killed at a limit, 0 failed")

# A signal reaches the tuner and its simulators while the tuner is held up, as on a busy machine. It
# then wakes to both at once, and either may be seen first.
for attempt in range(5):
    tuner = start(f"shutdown{attempt}", "time.sleep(100)", jobs=3, max_trials=3)
    wait_for(lambda: len(pids()) == 3)
    tuner.send_signal(signal.SIGSTOP)
    wait_for(lambda: state_of(tuner.pid) == "T")
    for pid in [tuner.pid, *pids()]:
        os.kill(int(pid), signal.SIGTERM)
    wait_for(lambda: not survivors())
    tuner.send_signal(signal.SIGCONT)
    expect_end(tuner, -signal.SIGTERM, "interrupted", "0 killed at a limit, 0 failed")

# One trial stays running, with a daemon, while the other ends once the file `go` is there.
PAIR = """
if sys.argv[1] == "top=2.00":
    daemon()
    time.sleep(100)
wait_for_go()
print(f"final tap={open('tone').read()}")
"""


def start_pair(name, tone):
    tuner = start(name, PAIR, jobs=2, max_trials=2, step_mm=2)
    Path("tone").write_text(tone)
    wait_for(lambda: len(pids()) == 3)
    return tuner


# Nothing is left when the targets are met, or when an error ends the search.
tuner = start_pair("met", "100")
Path("go").touch()
expect_end(tuner, 0, "1 finished, 0 cut short, 0 killed at a limit, 0 failed")

tuner = start_pair("unsavable", "102")
os.mkdir("out/trials.json")
Path("go").touch()
expect_end(tuner, 2, "out/trials.json")

# A trial's daemon is gone by the time that the next trial starts, whichever way the first ended.
expect_end(start("one_after_another", """
earlier = open("pids").read().split()[:-1]
if any(os.path.exists(f"/proc/{pid}") for pid in earlier):
    open("overlapped", "w").close()
daemon()
if run == 0:
    sys.exit(3)
if run == 2:
    hoard = b"x" * (200 << 20)
    time.sleep(100)
print("final tap=102")
""", max_trials=4, memory_limit="150M"), 1, "2 finished, 0 cut short, 1 killed at a limit, 1 failed")
assert not Path("overlapped").exists()
