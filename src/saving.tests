// Runs the command to see when the --handover file is replaced, and when it's left as it was.
import server/scenarios { CommandResult, run_command }
import ./chains { after_early_shift }
import ./controller { Controllers }
import ./main { early_shift, late_shift, on_one_file, run_on_one_file, with_tool }

const refused_without_from = CommandResult {
  exit_code: 2,
  stderr: "lanes: buffer.hand: its bodies would be lost, so give --from or remove the file\n",
}

test "a shift that forgets --from is refused, and can then be run with it" with scenarios {
  before = "calls 1\nleft A\nbody B in 1 due 2\nend\n"
  input = "lanes 2\npaint C due 3\ncall\n"
  with_tool(() => {
    scenarios.write_file("buffer.hand", before)
    expect run_command("--handover buffer.hand -", input: input) == refused_without_from
    expect scenarios.read_file("buffer.hand") == before
    expect run_command(on_one_file, input: input) == CommandResult {
      stdout: """
        call 2: B from lane 1

        released: 1 of 2
        empty calls: 0
        breaches: 0
        late bodies: 0, by 0 calls in all
        differing choices: 0, scoring 0 in all
        handed over: 1

        """,
    }
  })
}

test "a file with no `body` line is replaced without --from" with scenarios {
  with_tool(() => {
    scenarios.write_file("buffer.hand", "calls 1\nleft body\n# body B in 1 due 2\nend\n")
    result = run_command("--handover buffer.hand -", input: early_shift)
    expect result.exit_code == 0 and scenarios.read_file("buffer.hand") == after_early_shift

    // Nothing that the file held shows in the report.
    expect result == run_command("--handover new.hand -", input: early_shift)
  })
}

// The parts of a line in a file that may be a handover, a damaged one or something else.
table Indent | text: Str {
  flush      | ""
  blanks     | " \t"
  comment    | "# "
  other_word | "left "
}

table FirstWord | text: Str {
  body          | "body"
  longer        | "body#1"
  capital       | "Body"
  end           | "end"
}

table Rest | bytes: List<u8> {
  nothing  | []
  cr       | ['\r']
  sound    | concat([" B in 1 due 2"])
  bare_cr  | concat(["\tB waiting due 2 # seen\rend"])
  not_text | [' ', 0xff, 0x1b, 0]
}

type Lines = List<(Indent, FirstWord, Rest)> where it.size <= 5

test "whatever a file holds, it's kept just if it has a body line and there's no --from" (
  lines: Lines,
  has_byte_order_mark: Bool,
) with scenarios {
  var before = concat([if has_byte_order_mark { "\u{feff}" } else { "" }])
  for at, (indent, word, rest) in lines {
    if at > 0 { before.push('\n') }
    before.append(concat([indent.text, word.text, rest.bytes]))
  }

  has_body = lines.any(line => line is (:flush | :blanks, :body, _))
  with_tool(() => {
    scenarios.write_file("other.hand", "calls 0\nend\n")
    for from in ["", "--from other.hand "] {
      scenarios.write_file("buffer.hand", before)
      result = run_command("{from}--handover buffer.hand -", input: "lanes 1\ncall\n")
      if has_body and from == "" {
        expect result == refused_without_from and scenarios.read_file_bytes("buffer.hand") == before
      } else {
        expect result.exit_code == 0 and scenarios.read_file("buffer.hand") == "calls 1\nend\n"
      }
    }
  })
}

test "a fault of the old controller leaves the handover as it was" with scenarios {
  Controllers.release.answer_next(some(7))
  with_tool(() => {
    expect run_on_one_file(after_early_shift, late_shift).exit_code == 3
    expect scenarios.read_file("buffer.hand") == after_early_shift
  })
}

test "a kill, a power cut or a failing disk leaves the old handover or the new" with scenarios {
  with_tool(() => {
    scenarios.write_file("buffer.hand", after_early_shift)
    scenarios.check_all_or_nothing(on_one_file, input: late_shift)
  })
}

test "wherever the disk fails, the handover changes just if the run succeeds" with scenarios {
  change = each(0..10)
  name = each("buffer.hand", "next.hand")
  with_tool(() => {
    scenarios.write_file("buffer.hand", after_early_shift)
    before = scenarios.read_file(name)
    scenarios.main_host().edit_disk(disk => { disk.failing_changes = [change] })
    result = run_command("--from buffer.hand --handover {name} -", input: late_shift)
    expect result.exit_code == if scenarios.read_file(name) == before { 2 } else { 0 }
  })
}
