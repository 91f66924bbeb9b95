const sample = """
  # Monday, early
  lanes 2 3
  space sunroof 1 in 3

  paint A#1 due 4 sunroof  # a rush order
  paint B due 0
  hold B seats
  call
  supply B seats
  rush B
  """

test "every kind of line is read, however the file's lines end" {
  shift = parse(each(sample, "\u{feff}" + sample.replace("\n", "\r\n") + "\r\n")).shift
  seats = Hold { body: 1, part: "seats" }

  expect shift.capacities == [2, 3]
  expect shift.rules == [Rule { option: "sunroof", limit: 1, window: 3 }]
  expect shift.events == [
    :paint(Body { number: 0, name: "A#1", due: 4, options: ["sunroof"] }),
    :paint(Body { number: 1, name: "B", due: 0, options: [] }),
    :hold(seats),
    :call,
    :supply(seats),
    :rush(1),
  ]
}

// Each way that an editor may show the end of a line: Unicode's line breaks, and the mixtures that
// converting a file can leave.
table Ending   | bytes: Str {
  lf           | "\n"
  cr_lf        | "\r\n"
  cr_cr_lf     | "\r\r\n"
  lf_cr        | "\n\r"
  new_page     | "\n\x0c"
  cr           | "\r"
  vertical_tab | "\x0b"
  form_feed    | "\x0c"
  next_line    | "\u{85}"
  line         | "\u{2028}"
  paragraph    | "\u{2029}"
}

test "no line is lost: a shift is read whole, or refused where lines run together" {
  lines = ["lanes 2", "space roof 1 in 2", "paint A due 1 roof", "# short", "hold A seats", "call"]
  cut = each(1..lines.size)
  ending = each(Ending.all).bytes
  text = lines[..cut].join("\n") + each("", " ", "  # a note") + ending + lines[cut..].join("\n")

  if ending.has('\n') {
    expect parse(text) == parse(lines.join("\n"))
  } else {
    expect parse(text) fails InvalidShift { line_number, .. } and line_number == cut
  }
}

// The line that's refused, and why. A semicolon stands for a line's end.
fn refusal(text: Str) -> Text {
  _ = parse(text.replace(";", "\n")) catch InvalidShift(e) {
    return "{e.line_number} {e.problem.name}"
  }

  "accepted"
}

test refusal {
  ""                                         => "1 no_lanes"
  "call;lanes 1"                             => "1 no_lanes"
  "lanes"                                    => "1 bad_lanes"
  "lanes 2 0"                                => "1 bad_lanes"
  "lanes 4294967296"                         => "1 bad_lanes"
  "lanes 4294967295"                         => "accepted"
  "lanes 1;lanes 1"                          => "2 repeated_lanes"
  "lanes 1;;release"                         => "3 unknown_line"
  "lanes 1;call 2"                           => "2 bad_call"
  "lanes 1;space s 1 of 2"                   => "2 bad_space"
  "lanes 1;space s x in 2"                   => "2 bad_space"
  "lanes 1;space s 0 in 2"                   => "2 bad_space"
  "lanes 1;space s 2 in 2"                   => "2 bad_space"
  "lanes 1;space s 1 in 2;space s 1 in 2"    => "3 repeated_rule"
  "lanes 1;space s 1 in 2;space s 2 in 5"    => "accepted"
  "lanes 1;call;space s 1 in 2"              => "3 late_rule"
  "lanes 1;paint A"                          => "2 bad_paint"
  "lanes 1;paint A due -1"                   => "2 bad_paint"
  "lanes 1;paint A\x1b due 1"                => "2 not_text"
  "lanes 1;paint A due 1 sunrof"             => "2 unknown_option"
  "lanes 1;paint A due 1;call;paint A due 2" => "4 repeated_body"
  "lanes 1;hold A seats;paint A due 1"       => "2 unknown_body"
  "lanes 1;paint A due 1;hold A"             => "3 bad_hold"
  "lanes 1;paint A due 1;hold A x;hold A x"  => "4 repeated_hold"
  "lanes 1;paint A due 1;hold A x;supply A y" => "4 unknown_hold"
  "lanes 1;paint A due 1;hold A x;supply A x;hold A x" => "accepted"
  "rush A;lanes 1"                           => "1 no_lanes"
  "lanes 1;rush A;paint A due 1"             => "2 unknown_body"
  "lanes 1;paint A due 1;rush"               => "3 bad_rush"
  "lanes 1;paint A due 1;rush A A"           => "3 bad_rush"
  "lanes 1;paint A due 1;rush A;rush A"      => "accepted"
}

test "damaged input is read or refused, and never panics" (position: u16, new_byte: u8?) {
  var input = copy sample.bytes
  index = Int(position) % input.size
  if new_byte is some(byte) { input[index] = byte } else { input.truncate(index) }
  _ = parse(input) catch InvalidShift(e) { expect 1 <= e.line_number <= 11 }
}

// The same, for a shift that follows this handover.
fn refusal_after_handover(text: Str) -> Text {
  handed_over = "calls 1\nleft A\nbody B in 2 due 1 s\nhold A x\nend"
  _ = parse(text.replace(";", "\n"), handed_over.bytes) catch e {
    return match e {
      InvalidShift(bad) => "{bad.line_number} {bad.problem.name}"
      handover.InvalidHandover(bad) => "handover {bad.line_number} {bad.problem.name}"
    }
  }

  "accepted"
}

test refusal_after_handover {
  "lanes 1 1;space s 1 in 2;supply A x;hold B x"   => "accepted"
  "lanes 1 1;space s 1 in 2;paint A due 1"         => "3 repeated_body"
  "lanes 1 1;space s 1 in 2; \tpaint B due 1"      => "3 repeated_body"
  "lanes 1 1;space s 1 in 2;hold A x"              => "3 repeated_hold"
  "lanes 1 1;space s 1 in 2;supply B x"            => "3 unknown_hold"
  "lanes 1 1;space s 1 in 2;rush B;rush A"         => "accepted"
  "lanes 1 1;space s 1 in 2;rush B;space t 1 in 2" => "4 late_rule"
  "lanes 1 1;spcae s 1 in 2"                       => "2 unknown_line"
  "lanes 1 1;call 2"                               => "handover 3 unknown_option"
  "lanes 1;space s 1 in 2"                         => "handover 3 unknown_lane"
}
