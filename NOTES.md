# Notes

## Open questions
None.

## Rules that must always hold
1. Only the front body of a lane leaves.
2. A body that is missing a part never leaves.
3. Each body is released exactly once: none is lost, none goes twice, and only a hold or a handover can keep one past the end of the shift.
4. A spacing rule is broken only when every available front body would break one.
5. Every breach is recorded, and nothing else is recorded as one.
6. Assembly never goes without a body while one could leave.
7. Both controllers make each choice from the same lanes, holds and recent releases, and every choice that differs is scored.
8. No lane holds more bodies than the capacity that the shift gave it.
9. Cutting a shift between any two events, and handing over with the same lanes, rules and lead, changes no release, empty call, breach, difference or score.
10. Across handovers, no body is lost, released twice, or released while it lacks a part.
11. A handover that's cut short before its `end` is never accepted.
12. A run that fails leaves the `--handover` file as it was, whenever the old controller dies.
13. A release is marked as rushed exactly when its body was rushed before it left.
14. Rushes change nothing in a run that has none, of its own or handed over.
15. Without `--from`, `--handover` never replaces an ordinary file that has a line whose first word is `body`, even if it isn't a sound handover.
16. Making way for a rush never releases a held body or makes a needless breach.
17. Each of a run's bodies that missed its due call counts once, as late or overdue.

## Other rules
- When the two choices differ, the new one is released and the old controller is realigned to it. `--lead old` does the reverse.
- The weights are those in README.md, even where they accept more lateness for fewer breaches.
- Holds and spacing outrank a rush. Of the lanes that rules 2 and 4 allow, the new controller chooses the one with the body that was rushed first, whatever the points. A waiting body's rush counts once it's in a lane, but ranks from its first `rush` line.
- If none of those lanes has a rush, it makes way for the earliest rush in a lane whose front isn't held, as README.md says. Every shared option counts, even one whose rule isn't what keeps that front back. No way is made for a waiting body.
- A rush counts while its body is held, so the free bodies ahead of it go first, even if the part never comes.
- A rush earns no points, and changes neither lane entry nor the old controller's choice.
- Each rush on a body that has already left is reported as too late, even if it was rushed before. It isn't an error.
- A spacing rule counts released bodies, so an empty call never excuses two sunroofs in a row.
- A hold that's never cleared keeps its body, and those behind it. They're reported as stranded, or handed over.
- Lane entry ignores holds. A body can be put behind a held one while another lane is empty.
- An old choice that's a needless breach is only scored when the new controller leads. With `--lead old` it stops the run.
- A crash of the old controller exits with 101 and no report, even as it's shut down, and a hang has no time limit. Once it has been shut down, the death of its process doesn't fail the run.
- A shift has no end mark, so one that's cut short may be run as a shorter shift.
- Time is counted in calls, from 1 or on from a handover's `calls`, and an empty call counts.
- A body that's handed over overdue counts again in the next run's totals, from its due call.
- A breach belongs to the body with the option that overfills a window. A body that breaks two rules makes two breaches.
- A body that's missing several parts is held until the last one comes. It may be held while it waits for a lane, and still enters one.
- Waiting bodies enter in the order of painting, as soon as there's room.
- A hold on a body that has already left is reported as too late. It isn't an error, since a recorded shift had another order of release.
- A shift is refused, at its first bad line and with no report, for an option that no rule names, a repeated body, rule or hold, a hold or a rush on an unpainted body, a supply with no hold, or a control character in a word.
- A line ends with LF or CR LF. Any other line break inside one, such as a bare CR, is refused, even in a comment.
- A shift's numbers go up to 4294967295. A capacity is at least 1, and a rule's limit is at least 1 and less than its window.
- A fault of the old controller stops the run, with no report.
- A handover's holds may be read in any order, and its `calls` needn't match its `left` lines. Whoever deletes a `left` line has to delete that body's other lines too.
- An option that's repeated on one `left` line is warned of once. Nothing is warned of if the shift or its handover is bad.
- A handed-over hold counts as given, so a shift that repeats it is refused.
- A handover has a `rush BODY` line for each unreleased body that was rushed, after the holds and in the order of rushing. They rank before the next shift's. In a handover, a repeated rush or one on a `left` body changes nothing, and one on an unlisted body is refused.
- But for rule 15, `--handover` replaces its file whatever that held, even if it's the shift's own file, or has bodies and `--from` names another. A bad shift or a fault of the old controller is named before rule 15's refusal.
- Runs that share a handover file don't take turns. Two at once can start from the same handover, and the last to finish replaces the other's.
- If both files are bad, the first fault is named in this order: the shift's lanes and rules, the handover, the shift's events. A missing `end` is blamed on the line where the file ends.
- The `--handover` file is replaced only after the report has been written. One that can't be opened gives no report, but a disk that fails later gives exit code 2 after the report.
- If the disk fails after that file has been replaced, the old one is put back, so it has to be readable too. If that fails as well, the command says so.
