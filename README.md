# Lanes after the paint shop

Painted car bodies wait in parallel lanes until assembly calls for one. An older controller, the C module in legacy/, assigns the lanes and has its own idea of which body goes next. This command keeps its lane entry and replaces its release. It runs a shift through both, scores each choice that differs, and realigns the old controller so that the next choice starts from the same state.

## Running it
Building needs a C compiler. Keep the folder main.foreign beside the program.

    stet build
    tmp/main examples/short.shift

The report begins like this, and ends with totals:

    call 1: B from lane 2
      differs: new B, old A, score +18 (spacing +10, lateness +3, holds +5)
    call 2: E from lane 3, 1 call late

A score uses the new policy's own weights, so it says why the two differ and can't favor the old choice. To judge which is better, run the shift again with the old choice released, and compare the breaches and lateness:

    tmp/main --lead old examples/short.shift

It exits with 0 if every body was released, 1 if holds stranded some, 2 for a bad command line or shift, and 3 if the old controller misbehaved.

## A shift
A shift is a file, or `-` for standard input. The lanes come first, then the rules, and then the events in order. A word that starts with `#` begins a comment.

| Line | Meaning |
|-|-|
| `lanes 4 4 6` | Three lanes, with their capacities |
| `space sunroof 1 in 3` | At most 1 of any 3 bodies in a row may have a sunroof |
| `paint A due 7 sunroof` | Body A is painted, with these options, and should leave by the 7th call. It waits if all lanes are full |
| `hold A seats` | A is missing a part |
| `supply A seats` | That part has come |
| `call` | Assembly takes a body |

After the last line, assembly goes on calling until no body can leave.

## The two controllers
**The old one** puts a body in the first lane with room that ends in the same options, or else in the shortest lane with room. Of the front bodies that aren't held, it releases the oldest that keeps every rule, or else the oldest.

**The new one** also takes a body that keeps every rule if there is one. Among those that it may take, the most points win, and the oldest in a tie.
- **Spacing:** +10 for each rule on the body's options that it keeps, so that options don't pile up, and -30 for each that it breaks.
- **Lateness:** how many calls late the lane's most pressing body would be if this lane had every call. It's negative if there's time to spare. Bodies at or behind a hold don't count.
- **Holds:** -5 if the lane has a held body, since the room that's made would trap a new body behind it.

## What's proved, checked and tested
**Proved,** whatever the C code answers:
- Only the front body of a lane leaves, and never while it lacks a part.
- No body that enters a lane is lost or released twice, and no lane is overfilled.
- A run that finishes has gone on until no body can leave or enter. If the buffer has a lane, and no body in its lanes is held, every body that it was given has then been released exactly once.
- A spacing rule is broken only when every available front body would break one, and each release names exactly the rules that it broke.
- A call goes empty only when no body can leave.

**Checked on every call:** the old controller's lanes, holds and recent releases match the command's before each choice, its entries go to a lane with room, and its choice is an available front body. When it leads, its choice is also checked for a needless breach.

**Only tested:** the C code, reading the shift and passing its events to the buffer, the scores, that a run finishes, and the report, including that it prints every breach and every differing choice. Whole reports are compared with a plain model's on random shifts. On one made-up shift of 20,000 bodies, the new choice has to have fewer breaches and less lateness than the old.

Each call takes time in proportion to the bodies in the lanes and the length of the rules' windows. With 8 lanes of 8, a million bodies take about 20 seconds and 1.2 GB.
