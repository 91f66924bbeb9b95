// The buffer as one shift leaves it for the next, and the file that carries it.
import ./buffer { Buffer, Capacity, Standing }
import ./spacing { Body, Rule, longest_window, names_option }
import ./syntax { Problem, lines_of, parse_number, parse_options, words_of }

pub data Handover { calls: u32, buffer: Buffer }

// What a shift starts from if nothing is handed over.
pub fn Handover.empty(capacities: [Capacity], rules: [Rule]) -> Handover {
  Handover { calls: 0, buffer: Buffer.new(capacities, rules) }
}

pub fn render(handover: Handover) -> Text {
  handover_lines(handover.calls, handover.buffer).join("\n") + "\n"
}

spec fn shows_holds(lines: [Text], buffer: Buffer, body: Body) -> Bool {
  every part: Text {
    if buffer.lacks(body.number, part) { lines.has(hold_line(body, part)) }
  }
}

spec fn shows_rush(lines: [Text], buffer: Buffer, body: Body) -> Bool {
  if buffer.rushes.has(body.number) { lines.has(rush_line(body)) }
}

pub fn handover_lines(calls: u32, buffer: Buffer) -> List<Text> {
  // Every body is listed where it is, and those that left are in order.
  claim result.size >= buffer.painted.size + 2 and result[0] == "calls {calls}"
  claim every at, body in buffer.released { result[1 + at] == left_line(body) }
  claim every at, lane in buffer.lanes {
    every body in lane.bodies { result.has(body_line(Standing { body, lane: at })) }
  }

  claim every body in buffer.painted[buffer.entered..] {
    result.has(body_line(Standing { body, lane: none }))
  }

  // The next shift is told of every part that's missing from a body that it could release.
  claim every lane in buffer.lanes {
    every body in lane.bodies { shows_holds(result, buffer, body) }
  }

  claim every body in buffer.painted[buffer.entered..] { shows_holds(result, buffer, body) }

  // And of every rush on such a body.
  claim every lane in buffer.lanes {
    every body in lane.bodies { shows_rush(result, buffer, body) }
  }

  claim every body in buffer.painted[buffer.entered..] { shows_rush(result, buffer, body) }

  // No earlier line could be cut down to look like the last.
  claim result[result.size - 1] == "end"
  claim every line in result[..result.size - 1] { not line.starts_with("end") }

  // A report lists stranded bodies by lane, but a handover lists them by age, since both
  // controllers need to know which is the oldest.
  var by_age = buffer.unreleased()
  by_age.sort_by_int(standing => standing.body.number)
  unreleased = by_age.map(standing => copy standing.body)

  var lines: List<Text> = ["calls {calls}"]
  lines.append(buffer.released.map(body => left_line(body)))
  lines.append(by_age.map(standing => body_line(standing)))
  lines.append(hold_lines(buffer, buffer.released))
  lines.append(hold_lines(buffer, unreleased))
  lines.append(rush_lines(buffer, unreleased))
  lines.push("end")
  lines
}

fn options_of(body: Body) -> Text { body.options.map(option => " {option}").join("") }

fn left_line(body: Body) -> Text { "left {body.name}{options_of(body)}" }

fn body_line(standing: Standing) -> Text {
  body = standing.body
  place = if standing.lane is some(lane) { "in {lane + 1}" } else { "waiting" }
  "body {body.name} {place} due {body.due}{options_of(body)}"
}

fn hold_line(body: Body, part: Str) -> Text { "hold {body.name} {part}" }

fn hold_lines(buffer: Buffer, bodies: [Body]) -> List<Text> {
  claim every body in bodies { shows_holds(result, buffer, body) }
  claim every line in result { not line.starts_with("end") }

  bodies.flat_map(body => buffer.missing_parts(body.number).map(part => hold_line(body, part)))
}

fn rush_line(body: Body) -> Text { "rush {body.name}" }

// The order of these lines tells the next shift which body was rushed first.
fn rush_lines(buffer: Buffer, bodies: [Body]) -> List<Text> {
  claim every body in bodies { shows_rush(result, buffer, body) }
  claim every line in result { not line.starts_with("end") }

  var rushed = bodies.filter(body => buffer.rush_rank(body.number) is not none)
  rushed.sort_by_int(body => buffer.rush_rank(body.number) else panic("it was rushed"))
  rushed.map(body => rush_line(body))
}

// This doesn't parse the file, since a damaged handover may still be the only record of a body.
pub fn has_body_line(input: [u8]) -> Bool {
  lines_of(input).any(line => line.words().first() == "body".bytes)
}

// An option that no rule names, on a body that left lately enough to count in a window. It may be
// misspelled, or its rule may have been dropped.
pub data UnnamedOption { line_number: Size, option: Text }

// What was read from a file, and what to warn of in it.
pub data Parsed { handover: Handover, unnamed_options: List<UnnamedOption> }

pub data InvalidHandover { line_number: Size, problem: Problem }

// The kinds of line, in the order that they have to come.
type Keyword = calls | left | body | hold | rush | end

type Parser {
  handover: Handover,
  numbers: Map<Text, Size> = Map(),
  left_line_numbers: List<Size> = [],  // These are by body number, as `left` bodies come first.
  latest: Keyword? = none,
}
  claim every name, number in @numbers {
    number < @handover.buffer.painted.size and @handover.buffer.painted[number].name == name
  }
  claim every body in @handover.buffer.painted { @numbers.get(body.name) == body.number }

spec fn has_left_body(buffer: Buffer, name: Str) -> Bool {
  any body in buffer.released { body.name == name }
}

spec fn has_body(buffer: Buffer, name: Str) -> Bool {
  any body in buffer.painted { body.name == name }
}

spec fn has_hold(buffer: Buffer, name: Str, part: Str) -> Bool {
  any body in buffer.painted { body.name == name and buffer.lacks(body.number, part) }
}

spec fn has_rush(buffer: Buffer, name: Str) -> Bool {
  any body in buffer.painted { body.name == name and buffer.rushes.has(body.number) }
}

// Whether the buffer has the body, the hold or the rush that a line with these words tells of.
spec fn is_taken_in(buffer: Buffer, words: [Str]) -> Bool {
  match words {
    ["left", name, ..] => has_left_body(buffer, name)
    ["body", name, ..] => has_body(buffer, name) and not has_left_body(buffer, name)
    ["hold", name, part] => has_hold(buffer, name, part)
    ["rush", name] => has_rush(buffer, name)
    else => true
  }
}

// Bodies, holds and rushes may have been added, but none has gone, and no body has left or come
// back.
spec fn keeps_all(before: Buffer, after: Buffer) -> Bool {
  every name: Text {
    (if has_body(before, name) {
      has_body(after, name) and has_left_body(after, name) == has_left_body(before, name)
    })
      and (if has_rush(before, name) { has_rush(after, name) })
      and every part: Text {
        if has_hold(before, name, part) { has_hold(after, name, part) }
      }
  }
}

// Reads a handover into the lanes and rules of the shift that takes it over. Bodies are numbered as
// they're listed, which keeps the order of age among those that have yet to leave.
pub fn parse(input: [u8], capacities: [Capacity], rules: [Rule]) -> Parsed {
  claim if succeeds {
    result.handover.buffer.capacities() == capacities and result.handover.buffer.rules == rules
  }

  // A file that was cut short before its `end` is refused.
  claim if succeeds {
    any line in lines_of(input) { words_of(line) returns words and words is ["end"] }
  }

  // No body, hold or rush is dropped, and no body is there twice.
  claim if succeeds {
    every line in lines_of(input) {
      words_of(line) returns words and is_taken_in(result.handover.buffer, words)
    }
  }

  claim if succeeds {
    every body in result.handover.buffer.painted {
      every other in result.handover.buffer.painted { body.name != other.name or body == other }
    }
  }

  var parser = Parser { handover: Handover.empty(capacities, rules) }
  lines = lines_of(input)
  for at, line in lines {
    invariant every done in lines[..at] {
      words_of(done) returns words and is_taken_in(parser.handover.buffer, words)
    }

    parser.add(words_of(line), line_number: at + 1) catch problem {
      fail InvalidHandover { line_number: at + 1, problem }
    }
  }

  if parser.latest != :end {
    fail InvalidHandover { line_number: lines.size, problem: :no_end }
  }

  unnamed_options = parser.unnamed_options()
  Parsed { handover: parser.handover, unnamed_options }
}

fn Parser.unnamed_options(self) -> List<UnnamedOption> {
  buffer = @handover.buffer
  buffer.released.last_items(longest_window(buffer.rules) - 1).flat_map(body => {
    unnamed = Set.of(body.options.filter(option => not names_option(buffer.rules, option)))
    unnamed.map(option => UnnamedOption { line_number: @left_line_numbers[body.number], option })
  })
}

fn Keyword.may_follow(self, previous: Keyword?) -> Bool {
  earlier = previous else return self == :calls
  self != :calls and earlier != :end and Int(earlier) <= Int(self)
}

fn Parser.add(edit self, words: [Str], line_number: Size) {
  claim if succeeds and @latest == :end { old @latest == :end or words is ["end"] }
  claim if succeeds { is_taken_in(@handover.buffer, words) }
  claim if succeeds { keeps_all(old @handover.buffer, @handover.buffer) }

  first = words.first() else return
  keyword = Keyword.from_name(first) else fail Problem.unknown_entry
  if not keyword.may_follow(@latest) { fail Problem.misplaced_line }
  @latest = keyword

  rest = words[1..]
  match keyword {
    :calls => @add_calls(rest)
    :left => @add_left(rest, line_number)
    :body => @add_body(rest)
    :hold => @add_hold(rest)
    :rush => @add_rush(rest)
    :end => if not rest.is_empty() { fail Problem.bad_end }
  }
}

fn Parser.add_calls(edit self, words: [Str]) {
  [count] = words else fail Problem.bad_calls
  @handover.calls = parse_number(count) else fail Problem.bad_calls
}

fn Parser.new_number(self, name: Str) -> Size {
  if @numbers.has(name) { fail Problem.listed_twice }
  @handover.buffer.painted.size
}

fn Parser.add_left(edit self, words: [Str], line_number: Size) {
  name = words.first() else fail Problem.bad_left
  number = @new_number(name)

  // The line gives no due call, and nothing asks for one once a body has left.
  options = words[1..].map(word => Text(word))
  @handover.buffer.remember(Body { number, name, due: 0, options })
  @numbers[name] = number
  @left_line_numbers.push(line_number)
}

fn Parser.add_body(edit self, words: [Str]) {
  match words {
    [name, "waiting", "due", due, ..] => @paint(name, due, words[4..])
    [name, "in", lane, "due", due, ..] => {
      @paint(name, due, words[5..])
      @place(lane)
    }
    else => fail Problem.bad_body
  }
}

fn Parser.paint(edit self, name: Str, due_word: Str, option_words: [Str]) {
  due = parse_number(due_word) else fail Problem.bad_body
  number = @new_number(name)
  options = parse_options(option_words, @handover.buffer.rules)
  @handover.buffer.paint(Body { number, name, due, options })
  @numbers[name] = number
}

// Moves the body that was just painted into this lane.
fn Parser.place(edit self, lane_word: Str) {
  from_one = parse_number(lane_word) else fail Problem.bad_body
  edit buffer = @handover.buffer
  if not 1 <= from_one <= buffer.lanes.size { fail Problem.unknown_lane }

  lane = Int(from_one) - 1
  if buffer.waiting().size != 1 { fail Problem.passes_waiting }
  if not buffer.has_room(lane) { fail Problem.full_lane }
  buffer.enter(lane)
}

fn Parser.add_hold(edit self, words: [Str]) {
  [name, part] = words else fail Problem.bad_listed_hold
  number = @numbers.get(name) else fail Problem.unlisted_body
  if @handover.buffer.is_held_for(number, part) { fail Problem.repeated_hold }
  @handover.buffer.hold(number, part)
}

fn Parser.add_rush(edit self, words: [Str]) {
  [name] = words else fail Problem.bad_rush
  number = @numbers.get(name) else fail Problem.unlisted_body
  @handover.buffer.rush(number)
}
