# Lanes after the paint shop

Painted car bodies wait in parallel lanes until assembly calls for one. An older controller, the C module in legacy/, assigns the lanes and has its own idea of which body goes next. This command keeps its lane entry and replaces its release. It runs a shift through both, scores each choice that differs, and realigns the old controller so that the next choice starts from the same state.

## Running it
Building needs a C compiler. Keep the folder main.foreign beside the program.

    stet build
    tmp/main examples/short.shift

The report begins like this, and ends with totals:

    call 1: B from lane 2
      differs: new B, old A, score +18 (spacing +10, lateness +3, holds +5)
    call 2: E from lane 3, 1 call late

A score uses the new policy's own weights, so it says why the two differ, and not which is better. It's negative only if a rush, or making way for one, decided the new choice, since a rush earns no points, or if the old choice is a breach that could have been avoided. To judge them, run the shift again with the old choice released, and compare the breaches and the late and overdue bodies:

    tmp/main --lead old examples/short.shift

`late bodies` counts those that were released. One that's stranded or handed over is overdue if it would be late at the next call, and by that much. If there are any, this line follows:

    overdue bodies: 1, by at least 900 calls in all

It exits with 0 if every body was released or handed over, 1 if holds stranded some, 2 for a bad command line, shift or handover, a handover that can't be written or C code that can't start, and 3 if the old controller's answer was refused. It exits with 101 if the C code crashes or returns a number that can't be a lane or a body, such as -2, or if the report can't be written. If the C code hangs, so does the command.

## A shift
A shift is a file, or `-` for standard input. The lanes come first, then the rules, and then the events in order. A word that starts with `#` begins a comment.

| Line | Meaning |
|-|-|
| `lanes 4 4 6` | Three lanes, with their capacities |
| `space sunroof 1 in 3` | At most 1 of any 3 bodies in a row may have a sunroof |
| `paint A due 7 sunroof` | Body A is painted, with these options, and should leave by the 7th call. It waits if all lanes are full |
| `hold A seats` | A is missing a part |
| `supply A seats` | That part has come |
| `rush A` | A is wanted first |
| `call` | Assembly takes a body |

After the last line, assembly goes on calling until no body can leave, unless the shift is handed over.

## Rushing a body
From `rush D` until D has left, the new controller chooses D's lane, whatever the points. So the bodies ahead of it go, and then it does. Its release is marked under either lead, and the score of a differing choice may be negative:

    call 1: C from lane 2
      differs: new C, old A, score -2 (spacing 0, lateness -2, holds 0)
    call 2: D from lane 2, rushed

- Of several rushed bodies in lanes, the one that was rushed first decides. Rushing a body again changes nothing.
- **A rush never overrides a hold or a spacing rule.** Its lane is passed over while the front body is held, or would break a rule when another available front wouldn't. The next rush then decides.
- If no allowed lane has a rush, the new controller makes way for the earliest rush in a lane whose front isn't held. It chooses the allowed lane whose front shares the fewest different options with that lane's front. This can cost lateness and later breaches, and **it still sets no limit on a wait.**
- A rush counts while its body is held, so the free bodies ahead of it still go first.
- A waiting body keeps its turn, and its rush counts once it's in a lane.
- A rush on a body that has left is reported, as `too late: D left before its rush`, and isn't an error.
- The old controller knows nothing of rushes, so they move nothing under `--lead old`.

## Handing over
With `--handover FILE`, assembly stops at the shift's last line, and FILE gets the buffer as it stands. With `--from FILE`, a shift starts from there. Neither takes `-`. Here are two shifts in a chain:

    tmp/main --handover buffer.hand examples/early.shift
    tmp/main --from buffer.hand --handover buffer.hand examples/late.shift

The first releases A, ends its totals with `handed over: 4`, and writes this:

    calls 1
    left A sunroof
    body B in 2 due 4
    body C in 1 due 2 sunroof
    body D in 1 due 3
    body E waiting due 5
    hold A trim
    hold B seats
    hold E glass
    end

The second goes on from call 2, and remembers A's sunroof:

    call 2: C from lane 1
      breach: C breaks sunroof 1 in 3
    too late: A left before its hold for mirror
    call 3: B from lane 2

Someone who has walked the lanes can write a handover too, with comments as in a shift. Its lines come in this order, and only the first and the last are required.

| Line | Meaning |
|-|-|
| `calls 1` | The calls so far, with the empty ones, up to 4294967295. Due calls use the same count |
| `left A sunroof` | Each body ever released, with its options, in order of release |
| `body B in 2 due 4` | Each unreleased body, with its lane or `waiting` and its options, in order of painting. Waiting ones come last |
| `hold B seats` | Each part that hasn't come |
| `rush D` | Each unreleased body that was rushed, in order of rushing |
| `end` | Without this, the file is taken to be cut short, and is refused |

A shift still gives its own lanes and rules. They may differ from the last shift's, so long as the unreleased bodies fit their lanes and a rule names each of their options. Every body in the handover counts as painted, and totals cover one run alone. A run that fails leaves FILE as it was.

Without `--from`, a FILE that has a line whose first word is `body` isn't replaced, since its bodies would be lost. The run exits with 2 and no report. Give `--from`, or remove the file to start with empty lanes.

A `left` line may have an option that no rule names, but a misspelled one could hide a breach. So each is warned of on standard error, if it's on one of the last W − 1 `left` lines, where W is the shift's longest window. The report and exit code stay the same, and a shift with no rules gets no warning.

    lanes: buffer.hand: line 2: warning: no rule names the option sunrof

## Limits
- A shift that's cut short, or one that paints nothing and is run twice, may go unnoticed.
- Without `--handover`, the `--from` file isn't brought up to date.
- After killing a run, check the handover's `calls` before running it again.
- The report and the handover need different files.
- Names that only look alike are different bodies.

## The two controllers
**The old one** puts a body in the first lane with room that ends in the same options, or else in the shortest lane with room. Of the front bodies that aren't held, it releases the oldest that keeps every rule, or else the oldest.

**The new one** also takes a body that keeps every rule if there is one. Among those that it may take, the one whose lane has the earliest rush goes. If none has a rush, it makes way for one that a spacing rule keeps back. After that the most points win, and the oldest in a tie.
- **Spacing:** +10 for each rule on the body's options that it keeps, so that options don't pile up, and -30 for each that it breaks.
- **Lateness:** how many calls late the lane's most pressing body would be if this lane had every call. It's negative if there's time to spare. Bodies at or behind a hold don't count.
- **Holds:** -5 if the lane has a held body, since the room that's made would trap a new body behind it.

## What's proved, checked and tested
**Proved,** of the shift and its handover as they were read, and whatever the C code answers.

Of the releases:
- Each call is answered once and in order, from the lanes, rules, bodies, holds and rushes that the handover and the shift have given by then.
- Only the front body of a lane leaves, and never while the handover or the shift says that it lacks a part.
- No body is lost, altered or released twice, and no lane holds more than the shift's capacity for it. A body that left in an earlier shift isn't released again.
- A run that finishes without handing over has gone on until no body can leave or enter. If every missing part has come, each of the shift's bodies has then been released exactly once.
- A call goes empty only when no body can leave, and no empty call is added to the shift's own.
- A spacing rule is broken only when every available front body would break one. Every release is recorded, with exactly the rules that it broke.
- Of the lanes that the holds and spacing rules allow, the new controller chooses the one with the earliest rush. If none has a rush but another lane with a free front does, it chooses one whose front shares the fewest options with the front of the earliest such lane, and of those one with the most points. Otherwise it chooses one with the most points. Nothing limits how long a body waits, even a rushed one.
- A release is marked as rushed, and its line ends with `, rushed`, exactly when the handover or the shift rushed its body before that call.
- A difference is recorded exactly when the two controllers choose different lanes. It has both bodies, and the new choice's points less the old one's, in the state before the release.

Of the report:
- It has a line for each release, breach and differing choice, and no extra breach or difference.
- The bodies that it finds overdue after a call are just the unreleased ones that were due by then, each once. That it asks about the run's last call, and adds up the late and overdue totals, is only tested.
- A run that finishes without handing over prints that report. It exits with 0 if every body was released, and with 1 if not.

Of a handover:
- A run that hands over answers only the shift's own calls, and exits with 0 only if saving the file succeeded.
- The old controller has been shut down before that file is changed, and isn't opened again.
- Its handover has the run's calls, and a line for each body that left, in order. It has a line for each other body too, and for that body's missing parts and its rush. Only its last line begins with `end`.
- A handover is accepted only if it has an `end` line. The shift then starts with every body, hold and rush that it lists. Each body is there once, released or not as the handover says.

The proofs stop at the shift's parser, at splitting a file into lines and words, at the C code, at how points and shared options are counted, and at what each line says, such as the name, lane or score in it. They don't show that a run finishes, since the C code may crash, hang or be refused for a fault.

**Checked on every call,** since nothing is proved about the C code:
- The old controller's lanes, holds and recent releases match the command's just before each choice. It's proved that this check is never skipped, and that it compares all three.
- Its entries go to a lane with room, and its choice is an available front body. When it leads, its choice is also checked for a needless breach.

**Only tested:**
- Reading the shift and `--lead`, the points and their ties, counting shared options, that a run finishes, and the report's wording, order, totals, empty calls, late holds, late rushes and stranded bodies.
- That cutting a shift and handing over changes only the totals. Random shifts are cut at some or all of their events, and one of 20,000 bodies is cut into twenty.
- That a handover keeps each body's lane, place in that lane, due call and options, the count of calls, and the order of releases and of rushes. So spacing and the ranking of rushes across a handover rest on tests. Random chains of shifts, whose lanes, rules and lead change, are compared with a plain model.
- That writing or reading a handover adds no body, hold or rush, and that a bad handover is refused for faults other than a missing `end`.
- The warnings of options that no rule names.
- Reading the two flags, refusing to replace a file's bodies without `--from`, getting the handover's text to and from their files, and printing the report of a run that hands over.
- That the file is replaced whole or not at all, through kills, power cuts, a failing disk and a lost report.
- That whenever the old controller dies, the run either fails and leaves that file as it was, or succeeds in full. test/crash.py has it die at each step of one shift.
- The old controller's entries and choices, that it's given the right rules and options, and that realigning it works.
- Whole reports are compared with the model's on random shifts, with up to 40 lanes and 12 rules, with rushes and without. On one made-up shift of 20,000 bodies, the new choice has to have fewer breaches and less lateness than the old. With rushes added, it has to halve their bodies' wait.
- The C code's handling of memory. test/memory.sh makes random calls of the module and its glue under the address, leak and undefined-behavior sanitizers. It's skipped if the C compiler doesn't have them.

Each call goes through every body in the lanes, and through the rules' windows for each lane. With 8 lanes of 8 and short windows, a million bodies take 10 to 20 seconds and 1.2 GB, or up to 1.6 GB with a rush for each. With windows as long as the shift, 20,000 bodies take 30 seconds. A handover grows by a line for each release. With a million, it has 18 MB, and takes about a second to read and write.
