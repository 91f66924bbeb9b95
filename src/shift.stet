// Reads a shift: the plant's lanes and rules, and then what happened, in order.
import ./buffer { Capacity }
import ./spacing { Body, Rule }

// A part that's missing from the body with this number.
pub data Hold { body: Size, part: Text }

pub type Event = paint(Body) | hold(Hold) | supply(Hold) | call

// Only `parse` makes one, so its bodies are numbered in order and its holds name painted bodies.
pub type Shift {
  pub readonly capacities: List<Capacity> = [],
  pub readonly rules: List<Rule> = [],
  pub readonly events: List<Event> = [],
}

pub spec fn bodies_in(events: [Event]) -> [Body] {
  events.filter_map(event => if event is :paint(body) { some(body) } else { none })
}

pub spec fn calls_in(events: [Event]) -> Int { events.count(event => event is :call) }

// Whether these events leave the body without the part: the last word on it was a hold.
pub spec fn is_missing(events: [Event], number: Size, part: Str) -> Bool {
  last = events.last() else return false
  if last is :hold(hold) and hold.body == number and hold.part == part { return true }
  if last is :supply(hold) and hold.body == number and hold.part == part { return false }
  is_missing(events[..events.size - 1], number, part)
}

// What has happened by the time of this call. For a call past the shift's end, that's everything.
pub spec fn before_call(events: [Event], call: Int) -> [Event] {
  if events.is_empty() or calls_in(events) < call { return events }
  before_call(events[..events.size - 1], call)
}

pub proof fn call_follows_its_past(events: [Event], at: Int) {
  require 0 <= at < events.size and events[at] is :call
  claim before_call(events, calls_in(events[..at]) + 1) == events[..at]
}

pub table Problem | message: LogLine {
  not_text        | "the line isn't printable UTF-8"
  stray_break     | "this line has a line break that isn't LF or CR LF"
  unknown_line    | "expected lanes, space, paint, hold, supply or call"
  bad_lanes       | "expected `lanes CAPACITY...`, each from 1 to 4294967295"
  bad_space       | "expected `space OPTION LIMIT in WINDOW`, with 1 <= LIMIT < WINDOW <= 4294967295"
  bad_paint       | "expected `paint BODY due CALL OPTION...`, with CALL from 0 to 4294967295"
  bad_hold        | "expected `hold BODY PART` or `supply BODY PART`"
  bad_call        | "expected nothing after `call`"
  no_lanes        | "the shift has to begin with its lanes"
  repeated_lanes  | "the lanes were already given"
  repeated_rule   | "this rule was already given"
  late_rule       | "rules have to come before the first event"
  repeated_body   | "this body was already painted"
  unknown_option  | "this body has an option that no rule names"
  unknown_body    | "this body hasn't been painted"
  repeated_hold   | "this body is already held for this part"
  unknown_hold    | "this body isn't held for this part"
}

pub data InvalidShift { line_number: Size, problem: Problem }

type Parser { shift: Shift = Shift {}, numbers: Map<Text, Size> = Map(), holds: Set<Hold> = Set() }

pub fn parse(input: [u8]) -> Shift {
  claim if succeeds { result.capacities.size > 0 }

  var parser = Parser {}, line_number: Size = 0
  text = input.strip_prefix("\u{feff}") else input
  for line in text.split('\n') {
    line_number += 1
    parser.add(words_of(line)) catch problem { fail InvalidShift { line_number, problem } }
  }

  if parser.shift.capacities.is_empty() { fail InvalidShift { line_number, problem: :no_lanes } }
  parser.shift
}

// An editor may start a new line at any of these, so a comment mustn't be allowed to run past one.
const other_line_breaks: List<Text> = ["\r", "\x0b", "\x0c", "\u{85}", "\u{2028}", "\u{2029}"]

// The words before any comment. They're printed in the report, so none may control a terminal.
fn words_of(line: [u8]) -> List<Str> {
  content = line.trim()
  if other_line_breaks.any(mark => content.contains(mark)) { fail Problem.stray_break }

  var words = List<Str>()
  for bytes in content.words() {
    if bytes.starts_with("#") { break }
    word = bytes.utf8() else fail Problem.not_text
    if word.char_list().any(char => char.is_unsafe_to_print()) { fail Problem.not_text }
    words.push(word)
  }

  words
}

fn parse_number(word: Str) -> u32? { u32.of(try word.to_u64()) }

fn Parser.add(edit self, words: [Str]) {
  keyword = words.first() else return
  if keyword != "lanes" and @shift.capacities.is_empty() { fail Problem.no_lanes }

  rest = words[1..]
  match keyword {
    "lanes" => @add_lanes(rest)
    "space" => @add_rule(rest)
    "paint" => @add_paint(rest)
    "hold" => @add_hold(rest)
    "supply" => @add_supply(rest)
    "call" => if rest.is_empty() { @shift.events.push(:call) } else { fail Problem.bad_call }
    else => fail Problem.unknown_line
  }
}

fn Parser.add_lanes(edit self, words: [Str]) {
  if not @shift.capacities.is_empty() { fail Problem.repeated_lanes }
  if words.is_empty() { fail Problem.bad_lanes }

  for word in words {
    number = parse_number(word) else fail Problem.bad_lanes
    @shift.capacities.push(Capacity.of(number) else fail Problem.bad_lanes)
  }
}

fn Parser.add_rule(edit self, words: [Str]) {
  [option, limit_word, "in", window_word] = words else fail Problem.bad_space
  limit = parse_number(limit_word) else fail Problem.bad_space
  window = parse_number(window_word) else fail Problem.bad_space
  if not 1 <= limit < window { fail Problem.bad_space }

  rule = Rule { option, limit, window }
  if not @shift.events.is_empty() { fail Problem.late_rule }
  if @shift.rules.has(rule) { fail Problem.repeated_rule }
  @shift.rules.push(rule)
}

fn Parser.add_paint(edit self, words: [Str]) {
  [name, "due", due_word, ..] = words else fail Problem.bad_paint
  due = parse_number(due_word) else fail Problem.bad_paint
  if @numbers.has(name) { fail Problem.repeated_body }

  // A misspelled option would otherwise slip past its rule.
  options = words[3..].map(word => Text(word))
  if not options.all(option => @shift.rules.any(rule => rule.option == option)) {
    fail Problem.unknown_option
  }

  number = @numbers.size
  @numbers[name] = number
  @shift.events.push(:paint(Body { number, name, due, options }))
}

fn Parser.read_hold(self, words: [Str]) -> Hold {
  [name, part] = words else fail Problem.bad_hold
  Hold { body: @numbers.get(name) else fail Problem.unknown_body, part }
}

fn Parser.add_hold(edit self, words: [Str]) {
  hold = @read_hold(words)
  if @holds.has(hold) { fail Problem.repeated_hold }
  @holds.add(hold)
  @shift.events.push(:hold(hold))
}

fn Parser.add_supply(edit self, words: [Str]) {
  hold = @read_hold(words)
  if not @holds.has(hold) { fail Problem.unknown_hold }
  @holds.swap_remove(hold)
  @shift.events.push(:supply(hold))
}
