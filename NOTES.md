# Notes

## Open questions
- **Whose choice stands when the two differ?** The spec says both "shadows" and "replacing". The new choice is released, and the old controller is realigned to it. `--lead old` does the reverse.
- **Does an empty call count as spacing?** It doesn't here. A rule counts released bodies, so a gap on the line never excuses two sunroofs in a row.
- **What if a hold is never cleared?** "A held body never leaves" wins over "each body is released". That body and those behind it stay, and are reported.
- **How much does each concern weigh?** The spec gives no weights. Those in README.md were only tried on made-up shifts, and need a plant's real ones. On shifts with about as many options as the rules allow, the new choice had fewer breaches than the old, but usually more lateness.
- **Should lane entry avoid a hold?** The spec keeps the old entry, which doesn't. A body can be put behind a held one while another lane is empty, and assembly then goes without.
- **Should the report flag an old choice that's a needless breach?** When the new controller leads, it's only scored, and the score can favor it. With `--lead old` it stops the run. The C module in legacy/ hasn't been seen to make one.
- **Should a crash or a hang of the old controller count as its fault, with exit code 3?** A crash exits with 101, like a bug of the command's own, and a hang has no time limit.
- **Should a shift mark its end?** It doesn't, so a file that's cut short may be run as a shorter shift, with no warning.

## Rules that must always hold
1. Only the front body of a lane leaves.
2. A body that is missing a part never leaves.
3. Each body is released exactly once: none is lost, none goes twice, and only a hold can keep one past the end of the shift.
4. A spacing rule is broken only when every available front body would break one.
5. Every breach is recorded, and nothing else is recorded as one.
6. Assembly never goes without a body while one could leave.
7. Both controllers make each choice from the same state, and every choice that differs is scored.
8. No lane holds more bodies than the capacity that the shift gave it.

## Other rules
- Time is counted in calls, from 1, and an empty call counts. Lateness totals cover only released bodies.
- A breach belongs to the body with the option that overfills a window. A body that breaks two rules makes two breaches.
- A body that's missing several parts is held until the last one comes. It may be held while it waits for a lane, and still enters one.
- Waiting bodies enter in the order of painting, as soon as there's room.
- A hold on a body that has already left is reported as too late. It isn't an error, since a recorded shift had another order of release.
- A shift is refused, at its first bad line and with no report, for an option that no rule names, a repeated body, rule or hold, a hold on an unpainted body, a supply with no hold, or a control character in a word.
- A line ends with LF or CR LF. Any other line break inside one, such as a bare CR, is refused, even in a comment.
- A shift's numbers go up to 4294967295. A capacity is at least 1, and a rule's limit is at least 1 and less than its window.
- A fault of the old controller stops the run, with no report.
