#!/usr/bin/env python3
"""Runs 20,000 bodies, some weeks of a plant's work, through the built program under each lead.

It checks the printed sequence against the shift, that the new choice is worth having, and that
cutting the work into twenty shifts with handovers changes only the totals.
"""
import os
import random
import re
import subprocess

BODIES = 20_000
HEAD_START = 45  # Bodies that are painted before assembly first calls.
# Each option's limit, window and share of the bodies.
RULES = {"sunroof": (1, 3, 0.25), "towbar": (1, 5, 0.12), "hybrid": (1, 2, 0.35)}

rng = random.Random(1)
lines = ["lanes" + " 8" * 8]
lines += [f"space {option} {limit} in {window}" for option, (limit, window, _) in RULES.items()]
options, due, supplies = {}, {}, {}
for number in range(BODIES):
    name = f"B{number}"
    options[name] = [option for option, (_, _, share) in RULES.items() if rng.random() < share]
    due[name] = max(1, number + rng.randint(-13, 37))
    lines.append(f"paint {name} due {due[name]} {' '.join(options[name])}")
    if rng.random() < 0.03:
        lines.append(f"hold {name} seats")
        arrival = min(number + rng.randint(20, 80), BODIES - 1)
        supplies.setdefault(arrival, []).append(f"supply {name} seats")
    lines += supplies.pop(number, [])
    if number >= HEAD_START:
        lines.append("call")


def report_before_totals(shift, *flags):
    report = subprocess.run(
        [os.environ["PROGRAM"], *flags, "-"],
        input="\n".join(shift), stdout=subprocess.PIPE, text=True, check=True,
    ).stdout
    return report[: report.index("\nreleased: ")]


def chained_reports(lead):
    header, events = lines[: 1 + len(RULES)], lines[1 + len(RULES) :]
    size = len(events) // 20 + 1
    for at in range(0, len(events), size):
        flags = ["--lead", lead]
        if at > 0:
            flags += ["--from", "buffer.hand"]
        if at + size < len(events):
            flags += ["--handover", "buffer.hand"]
        yield report_before_totals(header + events[at : at + size], *flags)


def breaches_and_lateness(lead):
    report = report_before_totals(lines, "--lead", lead)
    assert "".join(chained_reports(lead)) == report, "handovers change nothing"

    releases = re.findall(r"^call (\d+): (\S+) from lane", report, re.M)
    sequence = [name for _, name in releases]
    assert sorted(sequence) == sorted(options), "each body leaves exactly once"

    breaches = []
    for at, name in enumerate(sequence):
        for option in options[name]:
            limit, window, _ = RULES[option]
            in_window = sequence[max(at + 1 - window, 0) : at + 1]
            if sum(option in options[other] for other in in_window) > limit:
                breaches.append((name, option))
    assert re.findall(r"^  breach: (\S+) breaks (\S+)", report, re.M) == breaches

    return len(breaches), sum(max(int(call) - due[name], 0) for call, name in releases)


new, old = breaches_and_lateness("new"), breaches_and_lateness("old")
print(f"breaches and calls late: new {new}, old {old}")
assert new[0] < old[0] and new[1] < old[1]
