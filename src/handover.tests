import ./helpers { buffer_of, sunroofs }

const sample = """
  calls 2
  left B sunroof towbar
  left E
  body A in 2 due 4
  body end in 1 due 0 sunroof sunroof
  body C#1 in 2 due 4294967295
  body F waiting due 7 sunroof
  hold E trim
  hold A glass
  hold A seats
  hold F end
  rush F
  rush end
  rush A
  end

  """

fn read(input: [u8]) -> Handover { parse(input, [1, 2], [sunroofs]).handover }

fn names(bodies: [Body]) -> Text { bodies.map(body => body.name).join(" ") }

test "every kind of line is read, with comments and however the file's lines end" {
  handover = read(each(sample, "\u{feff}" + sample.replace("\n", " # seen\r\n\r\n") + "# by Jo"))
  buffer = handover.buffer

  expect handover.calls == 2
  expect names(buffer.released) == "B E" and buffer.released[0].options == ["sunroof", "towbar"]
  expect buffer.lanes.map(lane => names(lane.bodies)) == ["end", "A C#1"]
  expect buffer.waiting() == [Body { number: 5, name: "F", due: 7, options: ["sunroof"] }]
  expect buffer.painted.map(body => buffer.missing_parts(body.number).join(" "))
    == ["", "trim", "glass seats", "", "", "end"]
  expect buffer.rushes == [5, 3, 2]
}

// The line that's refused, and why. A semicolon stands for a line's end.
fn refusal(text: Str) -> Text {
  _ = read(text.replace(";", "\n")) catch e { return "{e.line_number} {e.problem.name}" }
  "accepted"
}

test refusal {
  ""                                        => "1 no_end"
  "calls 0;left A;# end"                    => "3 no_end"
  "calls 4294967295;end"                    => "accepted"
  "calls 4294967296;end"                    => "1 bad_calls"
  "calls -1;end"                            => "1 bad_calls"
  "calls 1 2;end"                           => "1 bad_calls"
  "calls 0;lanes 1;end"                     => "2 unknown_entry"
  "calls 0;end now"                         => "2 bad_end"
  "calls 0;left;end"                        => "2 bad_left"
  "calls 0;left A\x1b;end"                  => "2 not_text"
  "calls 0;left A # gone\rhold A x;end"     => "2 stray_break"
  "calls 0;body A due 1;end"                => "2 bad_body"
  "calls 0;body A in x due 1;end"           => "2 bad_body"
  "calls 0;body A in waiting due 1;end"     => "2 bad_body"
  "calls 0;body A waiting due 4294967296;end" => "2 bad_body"
  "calls 0;left A;hold A x y;end"           => "3 bad_listed_hold"
  "calls 0;body A in 1 due 1;rush;end"      => "3 bad_rush"
  "calls 0;body A in 1 due 1;rush A A;end"  => "3 bad_rush"
  "calls 0;body A in 1 due 1;rush B;end"    => "3 unlisted_body"
  "calls 0;body A in 1 due 1;rush A;hold A x;end" => "4 misplaced_line"
  "calls 0;body A in 1 due 1;end;rush A"    => "4 misplaced_line"
  "end"                                     => "1 misplaced_line"
  "left A;calls 1;end"                      => "1 misplaced_line"
  "calls 0;calls 0;end"                     => "2 misplaced_line"
  "calls 0;body A in 1 due 1;left B;end"    => "3 misplaced_line"
  "calls 0;left A;hold A x;body B in 1 due 1;end" => "4 misplaced_line"
  "calls 0;left A;end;hold A x"             => "4 misplaced_line"
  "calls 0;end;end"                         => "3 misplaced_line"
  "calls 0;left A;left A;end"               => "3 listed_twice"
  "calls 0;left A;body A waiting due 1;end" => "3 listed_twice"
  "calls 0;left A;hold A x;hold A x;end"    => "4 repeated_hold"
  "calls 0;left A;hold B x;end"             => "3 unlisted_body"
  "calls 0;left A;left B;hold B y;hold A y;hold B x;end" => "accepted"
  "calls 0;body A in 0 due 1;end"           => "2 unknown_lane"
  "calls 0;body A in 3 due 1;nonsense"      => "2 unknown_lane"
  "calls 0;body A in 1 due 1;body B in 1 due 1;end" => "3 full_lane"
  "calls 0;body A waiting due 1;body B in 1 due 1;end" => "3 passes_waiting"
  "calls 0;body A in 1 due 1 towbar;end"    => "2 unknown_option"
  "calls 0;body A waiting due 1 towbar;end" => "2 unknown_option"
}

test "a handover that's cut at any byte before the last of its `end` is refused" {
  expect read(sample.bytes[..each(0..sample.size - 1)]) fails InvalidHandover { .. }
}

test "a damaged handover is read or refused, and never panics" (position: u16, byte: u8) {
  var input = copy sample.bytes
  input[Int(position) % sample.size] = byte
  _ = read(input) catch e { expect 1 <= e.line_number <= 17 }
}

test "a handover is written as it was read" {
  text = each(sample, "calls 0\nend\n")
  handover = read(text)
  expect render(handover) == text
}

test "bodies are written in order of release, then of painting, and their holds likewise" {
  var buffer = buffer_of(["a dH", "bST", "c"])
  buffer.paint(Body { number: 4, name: "e", due: 3, options: ["towbar", "sunroof"] })
  buffer.enter(0)
  for lane in [1, 0] { _ = buffer.release(lane) }
  for number in [4, 1, 0, 2] { buffer.hold(number, "glass") }

  expect render(Handover { calls: 5, buffer }) == """
    calls 5
    left bST sunroof towbar
    left a
    body dH in 1 due 50
    body c in 3 due 50
    body e in 1 due 3 towbar sunroof
    hold bST glass
    hold a glass
    hold dH glass
    hold dH seats
    hold e glass
    end

    """
}

test "a rush is handed on once, in its first place, and only until its body has left" {
  bodies = "calls 1\nleft A\nbody B in 1 due 1\nbody C waiting due 1\n"
  handover = read(bodies + "rush C\nrush A\nrush B\nrush C\nend\n")
  expect render(handover) == bodies + "rush C\nrush B\nend\n"
}
