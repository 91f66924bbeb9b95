// Runs the command to see the totals at the end of its report.
import server/scenarios { CommandResult, run_command }
import ./main { with_tool }

test "a shift with no bodies has only totals" with scenarios {
  with_tool(() => {
    result = run_command("-", input: "lanes 1")
    expect result.exit_code == 0 and result.stdout.starts_with("released: 0 of 0\n")
  })
}

test "a stranded body is overdue only if it would be late at the next call" with scenarios {
  input = "lanes 2\npaint A due 1\npaint B due 2\nhold A seats\ncall\n"
  with_tool(() => {
    expect run_command("-", input: input) == CommandResult {
      exit_code: 1,
      stdout: """
        call 1: no body can leave
        stranded: A in lane 1, held for seats
        stranded: B in lane 1, behind a hold

        released: 0 of 2
        empty calls: 1
        breaches: 0
        late bodies: 0, by 0 calls in all
        overdue bodies: 1, by at least 1 call in all
        differing choices: 0, scoring 0 in all

        """,
    }
  })
}

test "overdue bodies that are handed over are counted, in a lane or waiting" with scenarios {
  input = """
    lanes 2
    paint A due 0
    paint B due 1
    paint C due 3
    paint D due 2
    hold B seats
    call
    call
    """
  with_tool(() => {
    expect run_command("--handover buffer.hand -", input: input) == CommandResult {
      stdout: """
        call 1: A from lane 1, 1 call late
        call 2: no body can leave

        released: 1 of 4
        empty calls: 1
        breaches: 0
        late bodies: 1, by 1 call in all
        overdue bodies: 2, by at least 3 calls in all
        differing choices: 0, scoring 0 in all
        handed over: 3

        """,
    }
  })
}
