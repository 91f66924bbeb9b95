#!/usr/bin/env python3
"""Runs 20,000 bodies, some weeks of a plant's work, through the built program under each lead.

It checks the printed sequence against the shift, that the new choice is worth having, and that
cutting the work into twenty shifts with handovers changes only the totals. Then it checks
the same work with rushes, whose bodies have to be marked and to leave sooner.
"""
import os
import random
import re
import subprocess

BODIES = 20_000
HEAD_START = 45  # Bodies that are painted before assembly first calls.
# Each option's limit, window and share of the bodies.
RULES = {"sunroof": (1, 3, 0.25), "towbar": (1, 5, 0.12), "hybrid": (1, 2, 0.35)}

rng = random.Random(1)
lines = ["lanes" + " 8" * 8]
lines += [f"space {option} {limit} in {window}" for option, (limit, window, _) in RULES.items()]
options, due, supplies = {}, {}, {}
for number in range(BODIES):
    name = f"B{number}"
    options[name] = [option for option, (_, _, share) in RULES.items() if rng.random() < share]
    due[name] = max(1, number + rng.randint(-13, 37))
    lines.append(f"paint {name} due {due[name]} {' '.join(options[name])}")
    if rng.random() < 0.03:
        lines.append(f"hold {name} seats")
        arrival = min(number + rng.randint(20, 80), BODIES - 1)
        supplies.setdefault(arrival, []).append(f"supply {name} seats")
    lines += supplies.pop(number, [])
    if number >= HEAD_START:
        lines.append("call")


def report_before_totals(shift, *flags):
    report = subprocess.run(
        [os.environ["PROGRAM"], *flags, "-"],
        input="\n".join(shift), stdout=subprocess.PIPE, text=True, check=True,
    ).stdout
    return report[: report.index("\nreleased: ")]


def chained_reports(lines, lead):
    header, events = lines[: 1 + len(RULES)], lines[1 + len(RULES) :]
    size = len(events) // 20 + 1
    for at in range(0, len(events), size):
        flags = ["--lead", lead]
        if at > 0:
            flags += ["--from", "buffer.hand"]
        if at + size < len(events):
            flags += ["--handover", "buffer.hand"]
        yield report_before_totals(header + events[at : at + size], *flags)
    os.remove("buffer.hand")


def checked_run(lines, lead):
    """Returns the report, each body's call and the breaches."""
    report = report_before_totals(lines, "--lead", lead)
    assert "".join(chained_reports(lines, lead)) == report, "handovers change nothing"

    releases = re.findall(r"^call (\d+): (\S+) from lane", report, re.M)
    sequence = [name for _, name in releases]
    assert sorted(sequence) == sorted(options), "each body leaves exactly once"

    breaches = []
    for at, name in enumerate(sequence):
        for option in options[name]:
            limit, window, _ = RULES[option]
            in_window = sequence[max(at + 1 - window, 0) : at + 1]
            if sum(option in options[other] for other in in_window) > limit:
                breaches.append((name, option))
    assert re.findall(r"^  breach: (\S+) breaks (\S+)", report, re.M) == breaches

    return report, {name: int(call) for call, name in releases}, breaches


def breaches_and_lateness(lead):
    _, calls, breaches = checked_run(lines, lead)
    return len(breaches), sum(max(call - due[name], 0) for name, call in calls.items())


new, old = breaches_and_lateness("new"), breaches_and_lateness("old")
print(f"breaches and calls late: new {new}, old {old}")
assert new[0] < old[0] and new[1] < old[1]

# Now and then a planner rushes one of the latest bodies, which may have left already.
with_rushes, rushes, calls_so_far = [], [], 0
for line in lines:
    with_rushes.append(line)
    if line == "call":
        calls_so_far += 1
        if rng.random() < 0.05:
            name = f"B{calls_so_far + rng.randrange(HEAD_START)}"
            with_rushes.append(f"rush {name}")
            rushes.append((name, calls_so_far))


def waits_after_rushes(lead):
    report, calls, _ = checked_run(with_rushes, lead)
    in_time = {name for name, after in rushes if calls[name] > after}
    too_late = [name for name, after in rushes if calls[name] <= after]
    assert set(re.findall(r"^call \d+: (\S+) .*, rushed$", report, re.M)) == in_time
    assert re.findall(r"^too late: (\S+) left before its rush$", report, re.M) == too_late
    return sum(max(calls[name] - after, 0) for name, after in rushes)


new, old = waits_after_rushes("new"), waits_after_rushes("old")
print(f"calls waited after {len(rushes)} rushes: new {new}, old {old}")
assert 2 * new < old
