#!/usr/bin/env python3
"""Builds a copy of the program whose old controller dies, and runs a shift that hands over.

The run has to fail and leave its handover as it was, or else do just what a healthy run does.
"""
import os
import shutil
import subprocess
from pathlib import Path

PROJECT = Path(__file__).resolve().parent.parent
SHIFT = "lanes 2\ncall\n"
BEFORE = "calls 0\nbody A in 1 due 1\nbody B in 1 due 2\nend\n"


def patch(name, old, new):
    text = Path(name).read_text()
    assert text.count(old) == 1, f"{name} has changed"
    Path(name).write_text(text.replace(old, new))


def build_dying_copy():
    shutil.copy(PROJECT / "package.stet", ".")
    for folder in "src", "legacy":
        shutil.copytree(PROJECT / folder, folder)
    patch("legacy/lanectl.c", "free(lc);", "abort();")
    subprocess.run(["stet", "build", "-o", "tmp/dying"], check=True)
    return "tmp/dying"


def run(program):
    """Returns the exit code, the report and the handover."""
    Path("h").write_text(BEFORE)
    done = subprocess.run(
        [program, "--from", "h", "--handover", "h", "-"],
        input=SHIFT, capture_output=True, text=True,
    )
    return done.returncode, done.stdout, Path("h").read_text()


healthy, failed = run(os.environ["PROGRAM"]), (101, "", BEFORE)
assert healthy[0] == 0 and healthy[2] != BEFORE

result = run(build_dying_copy())
assert result in (failed, healthy), result
