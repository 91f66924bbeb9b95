// How the command's files are split into lines, words and numbers, and why a line may be refused.
import ./spacing { Rule, names_option }

pub table Problem | message: LogLine {
  not_text        | "the line isn't printable UTF-8"
  stray_break     | "this line has a line break that isn't LF or CR LF"
  unknown_line    | "expected lanes, space, paint, hold, supply, rush or call"
  bad_lanes       | "expected `lanes CAPACITY...`, each from 1 to 4294967295"
  bad_space       | "expected `space OPTION LIMIT in WINDOW`, with 1 <= LIMIT < WINDOW <= 4294967295"
  bad_paint       | "expected `paint BODY due CALL OPTION...`, with CALL from 0 to 4294967295"
  bad_hold        | "expected `hold BODY PART` or `supply BODY PART`"
  bad_rush        | "expected `rush BODY`"
  bad_call        | "expected nothing after `call`"
  no_lanes        | "the shift has to begin with its lanes"
  repeated_lanes  | "the lanes were already given"
  repeated_rule   | "this rule was already given"
  late_rule       | "rules have to come before the first event"
  repeated_body   | "this body was already painted"
  unknown_option  | "this body has an option that no rule names"
  unknown_body    | "this body hasn't been painted"
  repeated_hold   | "this body is already held for this part"
  unknown_hold    | "this body isn't held for this part"

  // Only a handover can have the rest.
  unknown_entry   | "expected calls, left, body, hold, rush or end"
  misplaced_line  | "expected one `calls` line, any `left`, `body`, `hold` and `rush`, then one `end`"
  no_end          | "the handover has no `end`, so it may have been cut short"
  bad_calls       | "expected `calls COUNT`, with COUNT from 0 to 4294967295"
  bad_left        | "expected `left BODY OPTION...`"
  bad_body        | "expected `body BODY in LANE due CALL OPTION...`, or `waiting` for `in LANE`"
  bad_listed_hold | "expected `hold BODY PART`"
  bad_end         | "expected nothing after `end`"
  listed_twice    | "this body was already listed"
  unlisted_body   | "the handover doesn't list this body"
  unknown_lane    | "the shift has no such lane"
  full_lane       | "this lane is already filled to its capacity"
  passes_waiting  | "a body in a lane can't be listed after a waiting one"
}

pub fn lines_of(input: [u8]) -> List<[u8]> {
  text = input.strip_prefix("\u{feff}") else input
  text.split('\n').list()
}

// An editor may start a new line at any of these, so a comment mustn't be allowed to run past one.
const other_line_breaks: List<Text> = ["\r", "\x0b", "\x0c", "\u{85}", "\u{2028}", "\u{2029}"]

// The words before any comment. They're printed in the report, so none may control a terminal.
pub fn words_of(line: [u8]) -> List<Str> {
  content = line.trim()
  if other_line_breaks.any(mark => content.contains(mark)) { fail Problem.stray_break }

  var words = List<Str>()
  for bytes in content.words() {
    if bytes.starts_with("#") { break }
    word = bytes.utf8() else fail Problem.not_text
    if word.char_list().any(char => char.is_unsafe_to_print()) { fail Problem.not_text }
    words.push(word)
  }

  words
}

pub fn parse_number(word: Str) -> u32? { u32.of(try word.to_u64()) }

// The options of a body that has yet to leave. A misspelled one would slip past its rule.
pub fn parse_options(words: [Str], rules: [Rule]) -> List<Text> {
  if not words.all(word => names_option(rules, word)) { fail Problem.unknown_option }
  words.map(word => Text(word))
}
