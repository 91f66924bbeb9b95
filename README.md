# Lanes after the paint shop

In a car plant, painted bodies wait in a buffer of parallel lanes until assembly calls for one. Only the front body of a lane can leave, and a body that lacks a part is held. Assembly wants each body on time, and wants labor-heavy options such as sunroofs spaced apart.

An older controller, the C module in legacy/, assigns the lanes and chooses which body goes next. This command lets you try a new way of choosing against it. It runs a recorded shift through both controllers, and scores each choice that differs. It then realigns them, so that one disagreement doesn't hide the next.

## Running a shift
Here is examples/short.shift. It has three lanes with two places each, and allows one sunroof in any three bodies.

    lanes 2 2 2
    space sunroof 1 in 3

    paint A due 4
    paint B due 6 sunroof
    paint C due 5
    paint D due 2 sunroof
    paint E due 1
    hold C seats
    call
    call
    paint F due 7 sunroof
    call
    call
    supply C seats

Build the program, which needs a C compiler, and run the shift. If you move the program, keep the folder main.foreign beside it.

    stet build
    tmp/main examples/short.shift

It prints this report:

    call 1: B from lane 2
      differs: new B, old A, score +18 (spacing +10, lateness +3, holds +5)
    call 2: E from lane 3, 1 call late
      differs: new E, old A, score +8 (spacing 0, lateness +3, holds +5)
    call 3: A from lane 1
    call 4: D from lane 2, 2 calls late
    call 5: C from lane 1
    call 6: F from lane 2
      breach: F breaks sunroof 1 in 3

    released: 6 of 6
    empty calls: 0
    breaches: 1
    late bodies: 2, by 3 calls in all
    differing choices: 2, scoring +26 in all

At the first call, the new controller released B, where the old one chose A. The shift has only four calls, but after its last line, assembly goes on calling until no body can leave. F's sunroof came too soon after D's, and no other body was left, so that's recorded as a breach.

The new controller led that run, which means that its choices were released. To judge the two, let the old one lead, and compare the breaches and the late bodies, along with any overdue ones:

    tmp/main --lead old examples/short.shift

## Writing a shift
A shift is a file, or `-` for standard input. The lanes come first, then the rules, and then the events in order. A word that starts with `#` begins a comment.

| Line | Meaning |
|-|-|
| `lanes 4 4 6` | There are three lanes, with these capacities. |
| `space sunroof 1 in 3` | At most 1 of any 3 bodies in a row may have a sunroof. |
| `paint A due 7 sunroof` | Body A is painted, with these options, and should leave by the 7th call. It waits if all lanes are full. |
| `hold A seats` | A is missing a part. |
| `supply A seats` | That part has come. |
| `rush A` | A is wanted first. |
| `call` | Assembly takes a body. |

## Reading the report
A call is *empty* if no body can leave. If a part never comes, its body and those behind it can't leave, and the report lists them as *stranded*, unless they're handed over to the next shift. A hold or a rush on a body that has already left is reported as `too late`. That isn't an error, since the recorded shift may have had another order of release.

`late bodies` counts only those that were released. A body that's stranded or handed over is *overdue* if it would be late at the next call, and by that much. If there are any, the totals have a line such as `overdue bodies: 1, by at least 900 calls in all`.

A score is the new choice's points less the old one's. The points are the new controller's own, so a score says why the two differ, and not which is better. It's negative only if a rush, or making way for one, decided the new choice, or if the old choice is a breach that could have been avoided.

| Exit code | Meaning |
|-|-|
| 0 | Every body was released or handed over. |
| 1 | Holds stranded some bodies. |
| 2 | The command line, the shift or the handover is bad, a handover can't be written, or the C code can't start. |
| 3 | An answer of the old controller's was refused. |
| 101 | The report can't be written, or the C code crashed or returned a number that can't be a lane or a body, such as -2. |

## How the controllers choose
**The old one** assigns the lanes, whichever leads. It puts a body in the first lane with room that ends in the same options, or else in the shortest lane with room. Of the front bodies that aren't held, it releases the oldest that keeps every rule, or else the oldest.

**The new one** may choose a lane whose front body isn't held and keeps every rule. If there's none, it may choose any lane whose front isn't held. It decides among these allowed lanes in three steps.

1. **A rush.** If any of them has a rushed body, it takes the lane whose body was rushed first.
2. **Making way.** Otherwise, a spacing rule may be keeping back a lane that has a rush, and whose front isn't held. It makes way for the earliest such rush, by considering only the lanes whose fronts share the fewest different options with that lane's front.
3. **Points.** Of the lanes that are left, it takes the one with the most points, or in a tie, the one with the oldest front.

A lane's points have three parts, and a rush earns none.
- **Spacing.** It gets +10 for each rule on the front body's options that it keeps, so that options don't pile up, and -30 for each that it breaks.
- **Lateness.** It gets a point for each call by which its most pressing body would be late if this lane had every call. That's negative if there's time to spare. Bodies at or behind a hold don't count.
- **Holds.** It gets -5 if it has a held body, since the room that's made would trap a new body behind it.

## Rushing a body
After `rush D`, the new controller chooses D's lane whatever the points. So the bodies ahead of D go, and then it does.

    printf 'lanes 2 2\npaint A due 1\npaint B due 2\npaint C due 3\npaint D due 4\nrush D\n' | tmp/main -

The report begins like this:

    call 1: C from lane 2
      differs: new C, old A, score -2 (spacing 0, lateness -2, holds 0)
    call 2: D from lane 2, rushed

- **A rush never overrides a hold or a spacing rule.** Making way for one can cost lateness and later breaches.
- Rushing a body again changes nothing.
- A rush counts while its body is held, so the free bodies ahead of it go first, even if the part never comes.
- A body that's waiting for a lane keeps its turn. Its rush counts once it's in a lane, and ranks from when it was first rushed.
- The old controller knows nothing of rushes. Under `--lead old` they move nothing, but their bodies' releases are still marked.

## Handing over to the next shift
With `--handover FILE`, assembly stops at the shift's last line, and FILE gets the buffer as it stands. With `--from FILE`, a shift starts from there. Neither takes `-`. This starts a chain with empty lanes, so it first removes any handover that an earlier try left:

    rm -f buffer.hand
    tmp/main --handover buffer.hand examples/early.shift

That shift releases A, ends its totals with `handed over: 4`, and writes this:

    calls 1
    left A sunroof
    body B in 2 due 4
    body C in 1 due 2 sunroof
    body D in 1 due 3
    body E waiting due 5
    hold A trim
    hold B seats
    hold E glass
    end

The next shift starts from that file, and brings it up to date:

    tmp/main --from buffer.hand --handover buffer.hand examples/late.shift

It goes on from call 2, and remembers A's sunroof, so its report begins like this:

    call 2: C from lane 1
      breach: C breaks sunroof 1 in 3
    too late: A left before its hold for mirror
    call 3: B from lane 2

Each shift gives its own lanes and rules. They may differ from the last shift's, so long as the unreleased bodies fit their lanes and a rule names each of their options. Every body in the handover counts as painted, and the totals cover one run alone.

A run that fails leaves FILE as it was. Without `--from`, a FILE that has a line whose first word is `body` isn't replaced, since its bodies would be lost. The run exits with 2 and prints no report. Give `--from`, or remove the file to start with empty lanes.

### Writing a handover by hand
Someone who has walked the lanes can write a handover too, with comments as in a shift. Its lines come in this order, and only the first and the last are required.

| Line | Meaning |
|-|-|
| `calls 1` | This counts the calls so far, with the empty ones, up to 4294967295. Due calls use the same count. |
| `left A sunroof` | Each body that was ever released is listed with its options, in order of release. |
| `body B in 2 due 4` | Each unreleased body is listed with its lane or `waiting` and its options, in order of painting. Waiting ones come last. |
| `hold B seats` | Each part that hasn't come is listed. |
| `rush D` | Each unreleased body that was rushed is listed, in order of rushing. These rank before the shift's own rushes. |
| `end` | Without this line, the file is taken to be cut short, and is refused. |

A `left` line may have an option that no rule names, but a misspelled one could hide a breach. So if it's on one of the last W − 1 `left` lines, where W is the shift's longest window, standard error gets a line such as `lanes: buffer.hand: line 2: warning: no rule names the option sunrof`. The report and the exit code stay the same, and a shift with no rules gets no warning.

## Limits
- Nothing limits how long a body waits in the lanes, even a rushed one.
- `--from a --handover b` replaces b even if it lists bodies, so naming the wrong file can lose them.
- Without `--handover`, the `--from` file isn't brought up to date.
- An overdue body that's handed over counts again in the next run, from its due call. So don't add up those totals across shifts.
- A shift has no end mark, so one that's cut short may be run as a shorter shift. One that paints nothing can be run twice without being noticed.
- A run that's killed may already have replaced its handover, so check the file's `calls` before running it again.
- The report and the handover need different files.
- Names that only look alike are different bodies.
- If the C code hangs, so does the command.

Each call goes through every body in the lanes, and through the rules' windows for each lane. With 8 lanes of 8 and short windows, a million bodies take 10 to 20 seconds and 1.2 GB, or up to 1.6 GB with a rush for each. With windows as long as the shift, 20,000 bodies take 30 seconds. A handover grows by a line for each release. With a million, it has 18 MB, and takes about a second to read and write.

## What's proved, checked and tested
`stet prove --thorough` proves the claims, and `stet test --thorough --scripts` runs the tests.

### Proved
These hold for the shift and its handover as they were read, whatever the C code answers. Where they say that a report or a handover has a line, that line's wording is only tested.

**Bodies leave only as they should.**
- Only the front body of a lane leaves, and never while the handover or the shift says that it lacks a part.
- No body is lost, altered or released twice, and one that left in an earlier shift isn't released again. No lane holds more than its capacity.
- A spacing rule is broken only when every available front body would break one.
- Each call is answered once and in order, from what the handover and the shift have said by then. It goes empty only when no body can leave, and no empty call is added to the shift's own.
- A run that finishes without handing over has gone on until no body can leave or enter. If every missing part has come, each body has then been released exactly once.

**The new controller follows its three steps.** It takes the allowed lane with the earliest rush. Failing that, it makes way for the earliest rush that spacing keeps back, and takes a lane with the most points among those that are left. Counting the points and the shared options, and breaking a tie, are only tested.

**The report hides no release, breach or difference.**
- Every release is recorded with exactly the rules that it broke. Its line ends with `, rushed` exactly when its body was rushed before that call.
- A difference is recorded exactly when the controllers choose different lanes. It has both bodies, and the new choice's points less the old one's, as they stood before the release.
- The report has a line for each release, breach and difference, and adds no breach or difference.
- The search for overdue bodies after a given call finds just the unreleased ones that were due by then, each once.
- A run that finishes without handing over prints that report. It exits with 0 if every body was released, and with 1 if not.

**A handover leaves out no body.**
- It has the run's calls, and a line for each body that left, in order. It also has lines for each other body, its missing parts and its rush. Only its last line begins with `end`.
- It's accepted only if it has an `end` line. The shift then starts with every body, hold and rush that it lists, and each body is there once, released or not as the handover says.
- A run that hands over answers only the shift's own calls, and exits with 0 only if saving the file succeeded. The old controller is shut down for good before that file is changed.

### Checked as it runs
Nothing is proved about the C code, so its answers are checked on every call.
- Its lanes, holds and recent releases have to match the command's just before each choice. It's proved that this check is never skipped, and that it compares all three.
- It has to put each body in a lane with room, and choose a front body that isn't held. When it leads, its choice mustn't be a breach that could have been avoided.

### Only tested
- **Reading.** Tests cover reading the command line, the files and the shift, and splitting text into lines and words. They also cover the warnings, and refusing a handover for any fault but a missing `end`.
- **Choosing.** Tests cover how points and shared options are counted, and how ties are broken. They check the old controller's entries and choices, that it's given the right rules and options, and that realigning it works. Only tests show that a run finishes, since the C code could crash, hang or be refused.
- **The report.** Tests cover the order of its lines and what each says, such as a name, a lane or a score. They cover the lines for empty calls, late holds, late rushes and stranded bodies, and all the totals, including that overdue bodies are counted at the run's last call. They also show that a run that hands over prints its report.
- **Handovers.** Tests show that a handover keeps each body's lane, place, due call and options, the count of calls and the order of releases and rushes, and that it adds no body, hold or rush. So spacing and the ranking of rushes across shifts rest on tests, as does the rule that cutting a shift in two changes only the totals.
- **Saving.** Tests show that the handover's text reaches its file, that a file's bodies aren't replaced without `--from`, and that a file is replaced whole or not at all. They try kills, power cuts, a failing disk and a lost report. test/crash.py has the old controller die at each step of a shift, and the run has to leave the file as it was or succeed in full.
- **The C code's memory.** test/memory.sh makes random calls of the module and its glue under the address, leak and undefined-behavior sanitizers. It's skipped if the C compiler doesn't have them.

Whole reports and handovers are compared with those of a plain model, in src/model.tests. That's done on random shifts with up to 40 lanes and 12 rules, and on chains whose lanes, rules and lead change. test/long_shift.py runs a made-up shift of 20,000 bodies, both whole and cut into twenty. There the new controller has to have fewer breaches and less lateness than the old one, and has to halve the wait of rushed bodies.
