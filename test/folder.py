#!/usr/bin/env python3
"""Takes a running search's folder away, on a real disk."""
import os
from pathlib import Path

from harness import TOP, expect_end, in_bash, start

LOST = "platetune: the folder was moved or deleted\n"


def start_with(name, change, is_linked=False):
    "Its one trial makes the change, and finishes. There's another search in `fresh`."
    os.makedirs(TOP / name / "fresh")
    (TOP / name / "fresh/trials.json").write_text("hers")
    if is_linked:
        os.mkdir(TOP / name / "first")
        os.symlink("first", TOP / name / "out")
    return start(name, "daemon(); " + in_bash(f"{change}; echo final tap=100"))


def files_in(folder):
    return {file.name: file.read_text() for file in Path(folder).iterdir()} if os.path.isdir(folder) else None


HERS = {"trials.json": "hers"}
for index, (change, is_linked, left) in enumerate([
    ("mv out old; mv fresh out", False, HERS),
    ("mv out old; ln -s fresh out", False, HERS),
    ("mv out old; ln -s out out", False, None),
    ("mv out old; touch out", False, None),
    ("mv out old", False, None),
    ("rm -r out; mkdir out", False, {}),
    ("rm -r out", False, None),
    ("ln -sfn fresh out", True, HERS),
    ("mv first old; mv fresh first", True, HERS),
    ("rm out", True, None),
]):
    output = expect_end(start_with(f"lost{index}", change, is_linked), 2)
    assert output == LOST and files_in("out") == left, (change, output)

# The name leads to the same folder again by the next save.
for index, change in enumerate(["mv out old; mv old out", "mv out old; ln -s old out", "mv $PWD $PWD.moved"]):
    expect_end(start_with(f"kept{index}", change), 0, "1 finished")
    assert "from trial 1" in files_in("out")["map.txt"]
