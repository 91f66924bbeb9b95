#!/usr/bin/env python3
"""Builds a copy of the program whose old controller dies, at each step of its life in turn.

Each run has to fail and leave its handover as it was, or else do just what a healthy run does.
"""
import itertools
import os
import shutil
import subprocess
from pathlib import Path

PROJECT = Path(__file__).resolve().parent.parent

# These use every operation of the controller.
SHIFT = "lanes 2 1\npaint C due 0\nhold B seats\ncall\ncall\n"
BEFORE = "calls 1\nleft P\nbody A in 1 due 1\nbody B in 1 due 2\nend\n"

# A step is the start or the end of any C function, or the end of the process.
DYING = r"""
#include <stdio.h>
#include <unistd.h>
#define HOOK __attribute__((no_instrument_function, visibility("hidden")))

HOOK __attribute__((destructor)) void step(void) {
  static long steps;
  if (++steps != atol(getenv("LAST_STEP"))) return;
  fputs("dying now\n", stderr);
  if (strcmp(getenv("DEATH"), "abort") == 0) abort();
  _exit(0);
}

HOOK void __cyg_profile_func_enter(void *function, void *caller) { step(); }
HOOK void __cyg_profile_func_exit(void *function, void *caller) { step(); }
"""


def patch(name, old, new):
    text = Path(name).read_text()
    assert text.count(old) == 1, f"{name} has changed"
    Path(name).write_text(text.replace(old, new))


def build_dying_copy():
    shutil.copy(PROJECT / "package.stet", ".")
    for folder in "src", "legacy":
        shutil.copytree(PROJECT / folder, folder)
    patch("package.stet", "sandboxed", "sandboxed with LAST_STEP, DEATH")
    patch("src/controller.c", "// cc:", "// cc: -finstrument-functions")
    patch("legacy/lanectl.c", "#include <string.h>", "#include <string.h>" + DYING)
    subprocess.run(["stet", "build", "-o", "tmp/dying"], check=True)
    return "tmp/dying"


def run(program, **settings):
    """Returns whether the controller died, and the exit code, the report and the handover."""
    Path("h").write_text(BEFORE)
    done = subprocess.run(
        [program, "--from", "h", "--handover", "h", "-"],
        input=SHIFT, capture_output=True, text=True, env=os.environ | settings,
    )
    return "dying now" in done.stderr, (done.returncode, done.stdout, Path("h").read_text())


def results_by_step(program, death):
    for step in itertools.count(1):
        has_died, result = run(program, LAST_STEP=str(step), DEATH=death)
        if not has_died:
            return
        yield result


_, healthy = run(os.environ["PROGRAM"])
assert healthy[0] == 0 and healthy[2] != BEFORE
not_started, crashed = (2, "", BEFORE), (101, "", BEFORE)

# It dies as it's loaded, then as it's used, and last when the run has no more need of it.
dying = build_dying_copy()
for death in "abort", "exit":
    stages = [result for result, _ in itertools.groupby(results_by_step(dying, death))]
    assert stages == [not_started, crashed, healthy], (death, stages)
