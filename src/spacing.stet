// Car bodies, and the rules that keep their labor-heavy options apart on the assembly line.

pub data Body {
  number: Size,  // Its place in the order of painting, from 0. Both controllers know it by this.
  name: Text,
  due: u32,  // The last call from assembly at which it's on time. Calls count from 1.
  options: List<Text>,
}

// At most `limit` of any `window` bodies in a row may have the option.
pub data Rule { option: Text, limit: u32, window: u32 } where 1 <= limit < window

// With no rules, a body shares a window with no other.
pub fn longest_window(rules: [Rule]) -> u32 { rules.map(rule => rule.window).max() else 1 }

pub fn names_option(rules: [Rule], option: Str) -> Bool { rules.any(rule => rule.option == option) }

// Whether the last body of `sequence` breaks the rule: it has the option, and the window that ends
// with it holds too many that do. A body without the option is never to blame for a full window.
pub spec fn ends_in_breach(sequence: [Body], rule: Rule) -> Bool {
  last = sequence.last() else return false
  window = sequence[max(sequence.size - rule.window, 0)..]
  last.options.has(rule.option) and window.count(body => body.options.has(rule.option)) > rule.limit
}

// Whether `next` would break this rule if it followed the bodies in `released`.
pub fn Rule.is_broken_by(self, next: Body, released: [Body]) -> Bool {
  claim result == ends_in_breach(released + [next], self)

  next.options.has(@option)
    and released.last_items(@window - 1).count(body => body.options.has(@option)) >= @limit
}

// The rules that `next` would break if it followed the bodies in `released`.
pub fn broken_rules(rules: [Rule], next: Body, released: [Body]) -> List<Rule> {
  claim result == rules.filter(rule => ends_in_breach(released + [next], rule))

  rules.filter(rule => rule.is_broken_by(next, released))
}
