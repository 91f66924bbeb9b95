# Reviews

## 2027-01-08, at fded736: no bug found
Tried, on the built program:
- The 16 given cases, and 4,000 random shifts against a new model written from README.md and NOTES.md. They had rushes, holds, ties, the largest numbers, names like `end` and `rush`, both leads, and chains of handovers whose lanes, rules and lead change. Every report and exit code matched.
- Odd text: CR LF, tabs, no-break spaces, `#` in and before a name, a file given twice over, and a report piped in as a shift.
- A handover cut at every byte, reached through a link, read from a pipe, or written to a pipe, a device or a folder. A full or closed output, a signal during the report and a killed C process each left the file as it was.
- Size: a million bodies with a rush each (11 s, 1.3 GB), 200,000 waiting (2 s), 20,000 in two lanes (5 s), 1,000 lanes (2 s), windows as long as 20,000 bodies (14 s), and a handover of five million `left` lines (6 s, 2.9 GB).

### For the owner to decide
None of these breaks SPEC.md, README.md or NOTES.md, but each was seen, and could hurt a user with no warning. The worst is first.

1. **A rushed body can wait all shift, where the old controller releases it at once.** This is the first open question in NOTES.md. Begin a shift as below. Then add 1,000 bodies `paint Bi due i+2`, from B0, with `towbar` and `sunroof` by turns, and a `call` after each.

       lanes 1 1 1
       space sunroof 1 in 2
       space towbar 1 in 2
       paint A due 1 sunroof
       call
       paint X due 2 sunroof towbar
       rush X
       paint P due 1000

   X leaves at call 1003, 1001 calls late, just as it does with no rush. The points keep choosing a body that makes X a breach at the next call. With `--lead old`, P goes at call 2 and X at call 3, with no breach. Should the new controller clear the way for a rush?
2. **A misspelled option on a `left` line is accepted, and hides a breach.** Take `lanes 1 1` and `space sunroof 1 in 2`, with a handover of `calls 1`, `left P sunrof`, `body A in 1 due 2 sunroof`, `body B in 2 due 3` and `end`. A follows P's sunroof, and the report says `breaches: 0`. Spelled right, B goes first. The same slip on a `body` line is refused. A given case needs a `left` option that no rule names to be accepted, but it could be warned of.
3. **A shift that's cut short runs as if it were whole.** Cut `lanes 1 1`, `paint A due 1`, `paint B due 2`, `hold B seats` before its last line, and B leaves without its seats, with exit code 0. A cut inside `paint B due 12 sunroof` can change the due call and drop the option. Should a shift have an end mark?
4. **A shift that paints nothing can be applied twice.** With A and B handed over, run `lanes 2`, `call` twice with `--from h --handover h`. The second run releases B at a call that never happened, and `h` then lists B as gone.
5. **A rush can be spent on a body that can't leave.** In `lanes 2 2` with A to D due 1, 2, 9 and 9, `hold D seats` and `rush D`, C goes first, A and B are each a call late, and D is stranded anyway. This is the third open question. A rushed body can also be stuck behind a hold while another lane is empty, since lane entry ignores holds.

Also seen, but settled by the owner in the ticket on rushes: `--handover` replaces the shift's own file if it's given that name, and of two runs that share a handover, the slower one drops a body that the faster one painted. Both exit with 0.

## 2027-01-08, at e1648d2: one bug found
Tried, where the last review didn't look:
- 20,000 shifts and handovers with lines or words dropped, repeated, moved or changed, against a new checker. The 15,542 bad ones were each refused at the right file and line, with no report and no file changed. The others lost no body or hold, released no held body, and reported just their breaches.
- The 9,851 of those with no rush, on the program from before rushes. Every report, handover and exit code was the same.
- Command lines: each order and spelling of the flags, file names that look like flags, aren't UTF-8 or have 255 bytes, dangling and hard links, and a handover's mode and owner.
- Its surroundings: one core, a busy machine, 16 runs at once, no environment, few file descriptors, closed and non-blocking streams, a 35 s pause, signals while it reads, and a folder moved during a save.
- Nine faults put into a scratch copy of the C code, and the real C process killed at random moments.
- Size: 100,000 parts for one body (1 s), 300 rules (8 s), a million empty calls (4 s), and 500 bodies whose window covers 250,000 `left` lines (10 s). With 50,000 bodies in the lanes at once it takes 84 s, but no plant has such lanes.

### Bug
**If the C process dies just after the last call, the run exits with 101 but replaces the handover.** It's rare, since the process has to die at about the time that the controller is closed.

Input: run `tmp/main --from h --handover h shift` on these files.

    # shift                   # h
    lanes 2                   calls 2
    space s 1 in 3            left L0
    call                      left L1
                              body A in 1 due 1
                              body B in 1 due 2
                              end

At a random moment in the last 70% of the run, send SIGKILL to the C process, which is the command's grandchild. That showed the bug in 2 of 1,500 runs. With 200,000 `left` lines, and `calls` and the window to match, it did in 5 of 250. To see it on every run, use a scratch copy with `abort()` at the top of `lc_close`.

Right answer: a run that exits with 101 leaves `h` as it was. NOTES.md's rule 12 and README.md both say that a run that fails leaves the file as it was, so whoever sees a failure will run the shift again. Exiting with 0 and the new handover would be safe too, and that's what happens if the process is killed a little later.

What it did: it printed the whole report, with `call 3: A`, and replaced `h`, which then had `calls 3` and `left A`. It exited with 101, saying `stopped: main returned, but some of its foreign handles weren't closed`. Running the shift again gave `call 4: B` and recorded B as gone, though assembly had called only once.

### For the owner to decide
Each was seen, and could hurt a user with no warning. The worst is first.

1. **Leaving out one flag loses bodies, or brings them back.** Let `h` hand over B. A shift that's run with `--handover h` and no `--from` exits with 0, and B is in no file any more. That follows from the settled rule that `--handover` replaces anything. With `--from h` and no `--handover`, B is released but `h` still lists it, so the next shift starts with B in its lane again.
2. **The totals can show no lateness while a body is far overdue,** since they cover only released bodies. Take the shift in the last review's first item, with 900 bodies and no rush. With `--handover`, it says `late bodies: 0`, and hands over X 899 calls overdue. Without, it says `late bodies: 1, by 901 calls`. README.md tells users to judge the two leads by these totals. Should they count overdue bodies that are handed over or stranded?
3. **One hold can stop assembly while a lane stands empty,** since lane entry ignores holds. With `lanes 3 3`, `paint A due 1`, `hold A seats`, `paint B due 2` and `paint C due 3`, all three go into lane 1, and every call goes empty until the seats come.
4. **A run that's killed as it ends may have replaced its handover.** SIGTERM just after the save ended it with the new file in place. That moment lasts 3 ms with 2,000 bodies, and 0.15 s with 200,000. No program can rule this out, but README.md could say to check the file's `calls` before running a killed shift again.
5. **`--handover out shift > out` loses the report,** and exits with 0.
6. **Names that look the same can be two bodies.** `A` and `A` with a zero-width space after it are both accepted, as are the two Unicode spellings of `Zoé`. So a pasted repeat can escape the check for a repeated body.

Also seen: if main.foreign is missing or the C process can't start, the exit code is 2, which README.md keeps for bad input and files.
