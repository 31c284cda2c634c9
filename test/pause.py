#!/usr/bin/env python3
"""Tries Ctrl-Z, with real processes."""
import signal
import time
from pathlib import Path

from harness import expect_end, in_bash, pause, pids, start, start_cases, state_of, survivors, thread_states, wait_for

# It prints more than a terminal holds, so it can't end while the tuner is away.
tuner = start("talkative", """
time.sleep(1)
print("meshing\\n" * 100_000)
print("final tap=100")
""", time_limit_seconds=3)
wait_for(pids)
pause(tuner)
time.sleep(4)
tuner.send_signal(signal.SIGCONT)
expect_end(tuner, 0, "1 finished, 0 cut short, 0 killed at a limit, 0 failed")

# Each of these goes on until the file `go` is there, and needs all of its processes to finish.
SHAPES = [
    "work()",
    "in_child(work)",
    "in_child(lambda: (os.setpgid(0, 0), work()))",
    "in_child(lambda: (os.setsid(), in_child(work)))",
    "in_orphan(work)",
    "in_orphan(lambda: (os.setsid(), work()))",
    "threading.Thread(target=lambda: (work(), os._exit(0))).start(); ctypes.CDLL(None).pthread_exit(None)",
    # These start new processes all the time.
    "work(lambda: in_child(os.setsid))",
    "work(lambda: in_orphan(lambda: (os.setsid(), time.sleep(0.005))))",
    "work(lambda: os.system('true'))",
    # With job control, bash takes a child that has stopped for one that has failed.
    in_bash("set -em; echo >> ready; sh -c 'until [ -e go ]; do sleep 0.02; done'; echo final tap=102"),
]
tuner = start_cases("shapes", SHAPES, """
import ctypes, threading
def work(step=lambda: None):
    with open("ready", "a") as file: file.write("\\n")
    wait_for_go(step)
    print("final tap=102")

def in_child(job):
    if os.fork() == 0:
        job()
        os._exit(0)
    assert os.wait()[1] == 0

def in_orphan(job):
    ended, alive = os.pipe()
    in_child(lambda: os.fork() or job())
    os.close(alive)
    os.read(ended, 1)
    os.close(ended)

exec(case)
""")
wait_for(lambda: Path("ready").exists() and len(Path("ready").read_text()) == len(SHAPES))
for _ in range(20):
    pause(tuner)

    # A process that has ended waits for its parent, and one in vfork waits for its child.
    wait_for(lambda: thread_states() <= {"T", "Z", "D"})
    tuner.send_signal(signal.SIGCONT)
    wait_for(lambda: "T" not in thread_states())
Path("go").touch()
expect_end(tuner, 1, f"{len(SHAPES)} finished, 0 cut short, 0 killed at a limit, 0 failed")

# The helpers' second is paused too.
tuner = start("helper", """
if os.fork() == 0:
    note_pid()
    wait_for_go()
    print("final tap=100")
""")
wait_for(lambda: len(pids()) == 2 and state_of(pids()[0]) == "Z")
time.sleep(0.15)
pause(tuner)
time.sleep(1.5)
tuner.send_signal(signal.SIGCONT)
time.sleep(0.1)
Path("go").touch()
expect_end(tuner, 0, "1 finished")

# Nothing is left paused, even if the simulator has exited. A shell's `kill` also sends SIGCONT.
for kind in signal.SIGKILL, signal.SIGTERM, signal.SIGHUP:
    for index, ending in enumerate(["time.sleep(100)", "sys.exit(0)"]):
        tuner = start(f"{kind.name}{index}", f"daemon(); {ending}")
        wait_for(lambda: len(pids()) == 2)
        pause(tuner)
        tuner.send_signal(kind)
        tuner.send_signal(signal.SIGCONT)
        wait_for(lambda: not survivors())
        expect_end(tuner, -kind)

# However soon she changes her mind, it goes on.
tuner = start("hasty", """
wait_for_go()
print("final tap=100")
""")
wait_for(pids)
tuner.send_signal(signal.SIGTSTP)
tuner.send_signal(signal.SIGCONT)
Path("go").touch()
expect_end(tuner, 0, "1 finished")
