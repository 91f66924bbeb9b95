# Notes

## Open questions
- **Whose choice stands when the two differ?** The spec says both "shadows" and "replacing". The new choice is released, and the old controller is realigned to it.
- **Does an empty call count as spacing?** It doesn't here. A rule counts released bodies, so a gap on the line never excuses two sunroofs in a row.
- **What if a hold is never cleared?** "A held body never leaves" wins over "each body is released". That body and those behind it stay, and are reported.

## Rules that must always hold
1. Only the front body of a lane leaves.
2. A body that is missing a part never leaves.
3. Each body is released exactly once: none is lost, none goes twice, and only a hold can keep one past the end of the shift.
4. A spacing rule is broken only when every available front body would break one.
5. Every breach is recorded, and nothing else is recorded as one.
6. Assembly never goes without a body while one could leave.
7. Both controllers make each choice from the same state, and every choice that differs is scored.
