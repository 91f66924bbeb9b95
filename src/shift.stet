// Reads a shift: the plant's lanes and rules, and then what happened, in order.
import ./buffer { Buffer, Capacity }
import ./handover { Handover, UnnamedOption }
import ./spacing { Body, Rule }
import ./syntax { Problem, lines_of, parse_number, parse_options, words_of }

// A part that's missing from the body with this number.
pub data Hold { body: Size, part: Text }

pub type Event = paint(Body) | hold(Hold) | supply(Hold) | rush(Size) | call

// Only `parse` makes one, so its bodies are numbered in order, and its holds and rushes name
// painted bodies.
pub type Shift {
  pub readonly capacities: List<Capacity>,
  pub readonly rules: List<Rule>,
  pub readonly start: Handover,
  pub readonly events: List<Event>,
}
  claim @start.buffer.capacities() == @capacities and @start.buffer.rules == @rules

pub spec fn bodies_in(events: [Event]) -> [Body] {
  events.filter_map(event => if event is :paint(body) { some(body) } else { none })
}

pub spec fn rushes_in(events: [Event]) -> [Size] {
  events.filter_map(event => if event is :rush(number) { some(number) } else { none })
}

pub spec fn calls_in(events: [Event]) -> Int { events.count(event => event is :call) }

// Whether these events leave the body without the part: the last word on it was a hold, or it was
// missing at the start and there's been no word since.
pub spec fn is_missing(start: Buffer, events: [Event], number: Size, part: Str) -> Bool {
  last = events.last() else return start.lacks(number, part)
  if last is :hold(hold) and hold.body == number and hold.part == part { return true }
  if last is :supply(hold) and hold.body == number and hold.part == part { return false }
  is_missing(start, events[..events.size - 1], number, part)
}

// What has happened by the time of this call. For a call past the shift's end, that's everything.
pub spec fn before_call(events: [Event], call: Int) -> [Event] {
  if events.is_empty() or calls_in(events) < call { return events }
  before_call(events[..events.size - 1], call)
}

pub proof fn call_follows_its_past(events: [Event], at: Int) {
  require 0 <= at < events.size and events[at] is :call
  claim before_call(events, calls_in(events[..at]) + 1) == events[..at]
}

// A shift as it was read, and what to warn of in its handover's file.
pub data Parsed { shift: Shift, unnamed_options: List<UnnamedOption> }

pub data InvalidShift { line_number: Size, problem: Problem }

type Parser {
  capacities: List<Capacity> = [],
  rules: List<Rule> = [],
  events: List<Event> = [],
  numbers: Map<Text, Size> = Map(),
  holds: Set<Hold> = Set(),
  line_number: Size = 0,
}

// A handover is read between the rules and the events, since it has to fit the shift's lanes and
// rules, and the events may name its bodies.
pub fn parse(input: [u8], handed_over: [u8]? = none) -> Parsed {
  claim if succeeds { result.shift.capacities.size > 0 }

  // The shift starts from just what was handed over, or else from nothing.
  claim if succeeds and handed_over is some(given) {
    last handover.parse(text, _, _) returned read
      and text == given
      and identical(result.shift.start, read.handover)
  }

  claim if succeeds and handed_over is none {
    result.shift.start.calls == 0
      and result.shift.start.buffer.painted.is_empty()
      and result.shift.start.buffer.rushes.is_empty()
      and every number: Size { result.shift.start.buffer.has_all_parts(number) }
  }

  lines = lines_of(input)
  first_event = lines.find_where(line => is_event(line)) else lines.size
  var parser = Parser {}
  parser.add_lines(lines[..first_event])
  if parser.capacities.is_empty() {
    fail InvalidShift { line_number: min(first_event + 1, lines.size), problem: :no_lanes }
  }

  capacities = copy parser.capacities
  rules = copy parser.rules
  handover.Parsed { handover: start, unnamed_options } = if handed_over is some(text) {
    handover.parse(text, capacities, rules)
  } else {
    handover.Parsed { handover: Handover.empty(capacities, rules), unnamed_options: [] }
  }

  parser.take_over(start.buffer)
  parser.add_lines(lines[first_event..])
  Parsed { shift: Shift { capacities, rules, start, events: take parser.events }, unnamed_options }
}

fn is_event(line: [u8]) -> Bool {
  words = words_of(line) catch _ { return false }  // It's refused when its turn comes.
  words is ["paint" | "hold" | "supply" | "rush" | "call", ..]
}

fn Parser.take_over(edit self, buffer: Buffer) {
  for body in buffer.painted {
    @numbers[body.name] = body.number
    for part in buffer.missing_parts(body.number) { @holds.add(Hold { body: body.number, part }) }
  }
}

fn Parser.add_lines(edit self, lines: [[u8]]) {
  for line in lines {
    @line_number += 1
    @add(words_of(line)) catch problem { fail InvalidShift { line_number: @line_number, problem } }
  }
}

fn Parser.add(edit self, words: [Str]) {
  keyword = words.first() else return
  if keyword != "lanes" and @capacities.is_empty() { fail Problem.no_lanes }

  rest = words[1..]
  match keyword {
    "lanes" => @add_lanes(rest)
    "space" => @add_rule(rest)
    "paint" => @add_paint(rest)
    "hold" => @add_hold(rest)
    "supply" => @add_supply(rest)
    "rush" => @add_rush(rest)
    "call" => if rest.is_empty() { @events.push(:call) } else { fail Problem.bad_call }
    else => fail Problem.unknown_line
  }
}

fn Parser.add_lanes(edit self, words: [Str]) {
  if not @capacities.is_empty() { fail Problem.repeated_lanes }
  if words.is_empty() { fail Problem.bad_lanes }

  for word in words {
    number = parse_number(word) else fail Problem.bad_lanes
    @capacities.push(Capacity.of(number) else fail Problem.bad_lanes)
  }
}

fn Parser.add_rule(edit self, words: [Str]) {
  [option, limit_word, "in", window_word] = words else fail Problem.bad_space
  limit = parse_number(limit_word) else fail Problem.bad_space
  window = parse_number(window_word) else fail Problem.bad_space
  if not 1 <= limit < window { fail Problem.bad_space }

  rule = Rule { option, limit, window }
  if not @events.is_empty() { fail Problem.late_rule }
  if @rules.has(rule) { fail Problem.repeated_rule }
  @rules.push(rule)
}

fn Parser.add_paint(edit self, words: [Str]) {
  [name, "due", due_word, ..] = words else fail Problem.bad_paint
  due = parse_number(due_word) else fail Problem.bad_paint
  if @numbers.has(name) { fail Problem.repeated_body }

  options = parse_options(words[3..], @rules)
  number = @numbers.size
  @numbers[name] = number
  @events.push(:paint(Body { number, name, due, options }))
}

fn Parser.read_hold(self, words: [Str]) -> Hold {
  [name, part] = words else fail Problem.bad_hold
  Hold { body: @numbers.get(name) else fail Problem.unknown_body, part }
}

fn Parser.add_hold(edit self, words: [Str]) {
  hold = @read_hold(words)
  if @holds.has(hold) { fail Problem.repeated_hold }
  @holds.add(hold)
  @events.push(:hold(hold))
}

fn Parser.add_supply(edit self, words: [Str]) {
  hold = @read_hold(words)
  if not @holds.has(hold) { fail Problem.unknown_hold }
  @holds.swap_remove(hold)
  @events.push(:supply(hold))
}

fn Parser.add_rush(edit self, words: [Str]) {
  [name] = words else fail Problem.bad_rush
  number = @numbers.get(name) else fail Problem.unknown_body
  @events.push(:rush(number))
}
