"""Runs the built program, $PROGRAM, on simulators that the other scripts write."""
import json
import os
import pty
import signal
import subprocess
import sys
import time
from contextlib import suppress
from pathlib import Path

PROGRAM = os.environ["PROGRAM"]
TOP = Path.cwd()

# The tuner leaves a signal ignored if it's started that way, as under nohup or in the background.
for kind in signal.SIGINT, signal.SIGHUP, signal.SIGTSTP:
    signal.signal(kind, signal.SIG_DFL)

# Each simulator begins with this. None of them flushes its output.
PRELUDE = """
import os, signal, sys, time
run = len(open("runs").read())
with open("runs", "a") as file: file.write("x")

def note_pid():
    with open("pids", "a") as file: file.write(f"{os.getpid()}\\n")

def wait_for_go(step=lambda: None):
    "Returns once the script has made the file `go`, and takes the step over and over until then."
    while not os.path.exists("go"):
        step()
        time.sleep(0.002)

def daemon(megabytes=0):
    "Leaves an orphan in a session of its own, which ignores SIGTERM."
    if os.fork() == 0:
        os.setsid()
        if os.fork() == 0:
            signal.signal(signal.SIGTERM, signal.SIG_IGN)
            note_pid()
            hoard = b"x" * (megabytes << 20)
            time.sleep(100)
        os._exit(0)
    os.wait()

note_pid()
"""


def prepare(name, simulator, /, **settings):
    "Enters a folder with this simulator and a plan, and returns the command that tunes it."
    os.makedirs(TOP / name, exist_ok=True)
    os.chdir(TOP / name)
    Path("runs").touch()
    Path("pids").touch()
    Path("sim.py").write_text(PRELUDE + simulator)
    plan = {
        "simulator": [sys.executable, "-E", "sim.py"],
        "tones": [{"name": "tap", "hz": 100}],
        "zones": [{"name": "top", "min_mm": 2, "max_mm": 4}],
        "jobs": 1,
        "max_trials": 1,
        "time_limit_seconds": 40,
    }
    Path("plan.json").write_text(json.dumps(plan | settings))
    return [PROGRAM, "tune", "plan.json", "out"]


def start(name, simulator, /, **settings):
    command = prepare(name, simulator, **settings)

    # As in a shell, it's a job with a group of its own.
    return subprocess.Popen(
        command, stdout=subprocess.PIPE, stderr=subprocess.STDOUT, text=True, preexec_fn=os.setpgrp)


def pids():
    return Path("pids").read_text().split()


def survivors():
    return [pid for pid in pids() if Path("/proc", pid).exists()]


def stat_fields(pid):
    "Those after the process's name, which may hold spaces and parentheses."
    return Path(f"/proc/{pid}/stat").read_text().rpartition(")")[2].split()


def state_of(pid):
    return stat_fields(pid)[0]


def thread_states():
    "Of all the processes in the current trials' folder, apart from this script and the watchers."
    states = set()
    for pid in filter(str.isdigit, os.listdir("/proc")):
        with suppress(OSError):
            if int(pid) == os.getpid() or b"stet-exec" in Path(f"/proc/{pid}/cmdline").read_bytes():
                continue
            for thread in os.listdir(f"/proc/{pid}/task"):
                with suppress(OSError):
                    if os.path.samefile(f"/proc/{thread}/cwd", "."):
                        states.add(state_of(thread))
    return states


def wait_for(condition):
    deadline = time.monotonic() + 30
    while not condition():
        assert time.monotonic() < deadline, "it never happened"
        time.sleep(0.02)


def pause(tuner):
    tuner.send_signal(signal.SIGTSTP)
    wait_for(lambda: state_of(tuner.pid) == "T")


def expect_end(tuner, exit_code, *texts):
    output, _ = tuner.communicate(timeout=50)
    assert tuner.returncode == exit_code and all(text in output for text in texts), output
    assert not survivors(), survivors()
    return output


def start_cases(name, cases, simulator, /, **settings):
    "Runs all the cases at once, each as a plate of its own. The simulator finds its own in `case`."
    zones = [{"name": "top", "min_mm": 1, "max_mm": len(cases)}]
    choice = f"case = {cases!r}[int(float(sys.argv[1][4:])) - 1]\n"
    settings |= {"zones": zones, "step_mm": 1, "jobs": len(cases), "max_trials": 2 * len(cases)}
    return start(name, choice + simulator, **settings)


def first_report(output, index):
    "What was said of that case's first trial."
    return output.partition(f"  top={index + 1}.00  ")[2].partition("\n")[0]


def in_bash(script):
    return f"os.execvp('bash', ['bash', '-c', {script!r}])"


class Terminal:
    "Runs a command as a new terminal's own, as a launcher does."

    def __init__(self, command):
        self.pid, self.fd = pty.fork()
        if self.pid == 0:
            os.execvp(command[0], command)
        os.set_blocking(self.fd, False)
        self.shown = b""

    def type(self, keys):
        os.write(self.fd, keys.encode())

    def screen(self):
        with suppress(OSError):
            while more := os.read(self.fd, 4096):
                self.shown += more
        return self.shown.decode()

    def expect_end(self, exit_code, *texts):
        wait_for(lambda: state_of(self.pid) == "Z")
        status = os.waitstatus_to_exitcode(os.waitpid(self.pid, 0)[1])
        output = self.screen()
        os.close(self.fd)
        assert status == exit_code and all(text in output for text in texts), (os.getcwd(), status, output)
        assert not survivors(), survivors()
