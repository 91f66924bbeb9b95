// Runs the command on handovers whose `left` lines have options that no rule names.
import server/scenarios { CommandResult }
import ./main { run_from, with_tool }

test "a misspelled option on a body that has just left is warned of" with scenarios {
  before = "calls 1\nleft P sunrof\nbody A in 1 due 2 sunroof\nbody B in 2 due 3\nend\n"
  input = "lanes 1 1\nspace sunroof 1 in 2\n"
  with_tool(() => {
    expect run_from(before, input) == CommandResult {
      stdout: """
        call 2: A from lane 1
        call 3: B from lane 2

        released: 2 of 2
        empty calls: 0
        breaches: 0
        late bodies: 0, by 0 calls in all
        differing choices: 0, scoring 0 in all

        """,
      stderr: "lanes: buffer.hand: line 2: warning: no rule names the option sunrof\n",
    }
  })
}

type Fitting = sunroof | towbar | sunrof
type Window = Int where 2 <= it <= 6
type Fittings = List<Fitting> where it.size <= 4
data Left { fittings: Fittings, follows_comment: Bool }
type Lefts = List<Left> where it.size <= 8

test "just the unnamed options that share a window with the next release are warned of, once a line" (
  lefts: Lefts,
  sunroofs: Window?,
  towbars: Window?,
  hands_over: Bool,
) with scenarios {
  var rules = List<(Fitting, Window)>()
  if sunroofs is some(window) { rules.push((:sunroof, window)) }
  if towbars is some(window) { rules.push((:towbar, window)) }
  input = "lanes 1\n" + rules.map(rule => "space {rule.0.name} 1 in {rule.1}\n").join("")

  var lines: List<Text> = ["calls 9"], warnings = List<Text>()
  for at, left in lefts {
    if left.follows_comment { lines.append(["", "# left X hybrid"]) }
    lines.push("left B{at} {left.fittings.map(fitting => fitting.name).join(" ")} # seen")

    is_in_window = rules.any(rule => at + rule.1 > lefts.size)
    for fitting in left.fittings {
      if is_in_window and rules.all(rule => rule.0 != fitting) {
        place = "buffer.hand: line {lines.size}"
        warnings.push_unique("lanes: {place}: warning: no rule names the option {fitting.name}\n")
      }
    }
  }

  handed_over = lines.join("\n") + "\nbody A in 1 due 10\nend\n"
  flags = if hands_over { "--handover next.hand" } else { "" }
  with_tool(() => {
    result = run_from(handed_over, input, flags)
    expect result.exit_code == 0 and result.stderr == warnings.join("")
  })
}
