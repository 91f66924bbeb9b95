# Notes

## Open questions
None.

## Rules that must always hold
These hold across handovers too, and neither a rush nor making way for one overrides them.

1. Only the front body of a lane leaves.
2. A body that is missing a part never leaves.
3. Each body is released exactly once: none is lost, none goes twice, and only a hold or a handover can keep one past the end of the shift.
4. A spacing rule is broken only when every available front body would break one.
5. Every breach is recorded, and nothing else is recorded as one.
6. Assembly never goes without a body while one could leave.
7. Both controllers make each choice from the same lanes, holds and recent releases, and every choice that differs is scored.
8. No lane holds more bodies than the capacity that the shift gave it.
9. A release is marked as rushed exactly when its body was rushed before it left.
10. Each of a run's bodies that missed its due call counts once, as late or overdue.
11. Cutting a shift between any two events, and handing over with the same lanes, rules and lead, changes no release, empty call, breach, difference or score.
12. A handover that's cut short before its `end` is never accepted.
13. A run that fails leaves the `--handover` file as it was, whenever the old controller dies.
14. Without `--from`, `--handover` never replaces an ordinary file that has a line whose first word is `body`, even if it isn't a sound handover.

## Other rules
### In the lanes
- Waiting bodies enter in the order of painting, as soon as there's room. Entry ignores holds, so a held body still enters, and a body can be put behind a held one while another lane is empty.
- A body that's missing several parts is held until the last one comes.
- An empty call counts toward lateness. A spacing rule counts only released bodies, so an empty call never excuses two sunroofs in a row.
- A breach belongs to the body with the option that overfills a window. A body that breaks two rules makes two breaches.
- A rush on a body that has left is reported as too late even if that body was rushed before.

### Reading a shift and a handover
- A shift is refused, at its first bad line and with no report, for an option that no rule names, a repeated body, rule or hold, a hold or a rush on an unpainted body, a supply with no hold, or a control character in a word. A hold that was handed over counts as given, so it can't be repeated either.
- A line ends with LF or CR LF. Any other line break inside one, such as a bare CR, is refused, even in a comment.
- A shift's numbers go up to 4294967295. A capacity is at least 1, and a rule's limit is at least 1 and less than its window.
- A handover's holds may be in any order, and its `calls` needn't match its `left` lines. A hold or a rush on a body that it doesn't list is refused. A repeated rush, or one on a `left` body, changes nothing.
- An option that's repeated on one `left` line is warned of once. Nothing is warned of if the shift or its handover is bad.

### Faults
- Only the first fault is named, in this order: a shift or a `--from` file that can't be read, the shift's lanes and rules, the handover, the shift's events, the old controller, and rule 14's refusal. A missing `end` is blamed on the line where the file ends.
- A fault or a crash of the old controller stops the run with no report, even as it's shut down. After that, the death of its process doesn't fail the run.

### Saving a handover
- But for rule 14, `--handover` replaces its file whatever that held, even if it's the shift's own file.
- The file is replaced only after the report has been written. One that can't be opened gives no report, but a disk that fails later gives exit code 2 after the report.
- If the disk fails after the file has been replaced, the old one is put back, so it has to be readable too. If that fails as well, the command says so.
- Runs that share a handover file don't take turns. Two at once can start from the same handover, and the last to finish replaces the other's.
