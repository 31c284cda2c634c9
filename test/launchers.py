#!/usr/bin/env python3
"""Starts the tuner in a terminal in many ways. Ctrl-Z has to pause it just where it stops `sleep`."""
import itertools
import os
import signal
import sys
import time
from pathlib import Path

from harness import Terminal, expect_end, pids, prepare, start, state_of, survivors, thread_states, wait_for

# Each step starts the next process: a `child` in the same group, a `job` in a foreground group of its
# own, or an `orphan`, which is a job whose parent exits once the file `leave` is there.
LAUNCHER = """
import os, signal, sys, time
signal.signal(signal.SIGTTOU, signal.SIG_IGN)
for step in sys.argv[1].split():
    if os.fork():
        signal.signal(signal.SIGINT, signal.SIG_IGN)
        for _ in range(3000):
            if os.path.exists("leave" if step == "orphan" else "over"):
                break
            time.sleep(0.02)
        with open("left", "a") as file: file.write("x")
        os._exit(0)
    if step != "child":
        os.setpgid(0, 0)
        os.tcsetpgrp(0, os.getpid())
with open("command", "w") as file: file.write(str(os.getpid()))
os.execvp(sys.argv[2], sys.argv[2:])
"""


def is_paused(steps, is_tuner, expected=False):
    tune = prepare(f"{'_'.join(steps)}_{is_tuner}", """
signal.signal(signal.SIGCONT, lambda *_: open("woken", "w").close())
open("ready", "w").close()
time.sleep(60)
""")
    Path("left").touch()
    command = tune if is_tuner else ["sh", "-c", ": > ready; exec sleep 60"]
    terminal = Terminal([sys.executable, "-c", LAUNCHER, " ".join(steps), *command])
    wait_for(Path("ready").exists)
    pid = int(Path("command").read_text())
    Path("leave").touch()
    wait_for(lambda: len(Path("left").read_text()) == steps.count("orphan"))
    time.sleep(0.1)

    terminal.type("\x1a")
    time.sleep(0.3)
    if expected:
        wait_for(lambda: state_of(pid) == "T")
    paused = state_of(pid) == "T"
    assert all((state_of(each) == "T") == paused for each in pids()) and not Path("woken").exists(), steps
    if paused:
        os.killpg(os.getpgid(pid), signal.SIGCONT)

    terminal.type("\x03")
    wait_for(lambda: not is_tuner or "No plate to recommend" in terminal.screen())
    assert not survivors(), steps
    Path("over").touch()
    os.waitpid(terminal.pid, 0)
    return paused


seen = set()
for length in range(3):
    for steps in itertools.product(["child", "job", "orphan"], repeat=length):
        # The terminal would hang up if its own command left.
        if steps[:1] != ("orphan",):
            expected = is_paused(steps, is_tuner=False)
            assert is_paused(steps, is_tuner=True, expected=expected) == expected, steps
            seen.add(expected)
assert seen == {True, False}

# As a terminal's own command it has no shell to resume it, so Ctrl-Z does nothing.
terminal = Terminal(prepare("launched", "time.sleep(100)"))
wait_for(pids)
terminal.type("\x1a")
time.sleep(0.5)
assert "T" not in thread_states()
terminal.type("\x03")
terminal.expect_end(-signal.SIGINT, "interrupted")

# A shell that couldn't resume the tuner, as in $(...), starts it with SIGTSTP ignored.
signal.signal(signal.SIGTSTP, signal.SIG_IGN)
tuner = start("ignored", "time.sleep(0.5); print('final tap=100')")
wait_for(pids)
tuner.send_signal(signal.SIGTSTP)
expect_end(tuner, 0, "1 finished")
