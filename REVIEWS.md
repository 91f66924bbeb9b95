# Reviews

## 2027-01-08, at fded736: no bug found
Tried, on the built program:
- The 16 given cases, and 4,000 random shifts against a new model written from README.md and NOTES.md. They had rushes, holds, ties, the largest numbers, names like `end` and `rush`, both leads, and chains of handovers whose lanes, rules and lead change. Every report and exit code matched.
- Odd text: CR LF, tabs, no-break spaces, `#` in and before a name, a file given twice over, and a report piped in as a shift.
- A handover cut at every byte, reached through a link, read from a pipe, or written to a pipe, a device or a folder. A full or closed output, a signal during the report and a killed C process each left the file as it was.
- Size: a million bodies with a rush each (11 s, 1.3 GB), 200,000 waiting (2 s), 20,000 in two lanes (5 s), 1,000 lanes (2 s), windows as long as 20,000 bodies (14 s), and a handover of five million `left` lines (6 s, 2.9 GB).

### For the owner to decide
None of these breaks SPEC.md, README.md or NOTES.md, but each was seen, and could hurt a user with no warning. The worst is first.

1. **A rushed body can wait all shift, where the old controller releases it at once.** This is the first open question in NOTES.md. Begin a shift as below. Then add 1,000 bodies `paint Bi due i+2`, from B0, with `towbar` and `sunroof` by turns, and a `call` after each.

       lanes 1 1 1
       space sunroof 1 in 2
       space towbar 1 in 2
       paint A due 1 sunroof
       call
       paint X due 2 sunroof towbar
       rush X
       paint P due 1000

   X leaves at call 1003, 1001 calls late, just as it does with no rush. The points keep choosing a body that makes X a breach at the next call. With `--lead old`, P goes at call 2 and X at call 3, with no breach. Should the new controller clear the way for a rush?
2. **A misspelled option on a `left` line is accepted, and hides a breach.** Take `lanes 1 1` and `space sunroof 1 in 2`, with a handover of `calls 1`, `left P sunrof`, `body A in 1 due 2 sunroof`, `body B in 2 due 3` and `end`. A follows P's sunroof, and the report says `breaches: 0`. Spelled right, B goes first. The same slip on a `body` line is refused. A given case needs a `left` option that no rule names to be accepted, but it could be warned of.
3. **A shift that's cut short runs as if it were whole.** Cut `lanes 1 1`, `paint A due 1`, `paint B due 2`, `hold B seats` before its last line, and B leaves without its seats, with exit code 0. A cut inside `paint B due 12 sunroof` can change the due call and drop the option. Should a shift have an end mark?
4. **A shift that paints nothing can be applied twice.** With A and B handed over, run `lanes 2`, `call` twice with `--from h --handover h`. The second run releases B at a call that never happened, and `h` then lists B as gone.
5. **A rush can be spent on a body that can't leave.** In `lanes 2 2` with A to D due 1, 2, 9 and 9, `hold D seats` and `rush D`, C goes first, A and B are each a call late, and D is stranded anyway. This is the third open question. A rushed body can also be stuck behind a hold while another lane is empty, since lane entry ignores holds.

Also seen, but settled by the owner in the ticket on rushes: `--handover` replaces the shift's own file if it's given that name, and of two runs that share a handover, the slower one drops a body that the faster one painted. Both exit with 0.
