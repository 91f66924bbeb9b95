// Whether the last body of a pattern such as "S..S" breaks a rule. Each S has a sunroof.
fn last_breaks(pattern: Str, limit: u32, window: u32) -> Bool {
  var bodies = pattern.char_list().map(mark => {
    Body { number: 0, name: "B", due: 1, options: if mark == 'S' { ["sunroof"] } else { [] } }
  })

  next = bodies.pop() else panic("a pattern has a body")
  Rule { option: "sunroof", limit, window }.is_broken_by(next, bodies)
}

test last_breaks {
  "S", 1, 3               => false
  "SS", 1, 3              => true
  "S.S", 1, 3             => true
  "S..S", 1, 3            => false
  "SS.", 1, 3             => false
  "SS", 2, 4              => false
  "S.SS", 2, 4            => true
  "S..SS", 2, 4           => false
  "S....S", 1, 4294967295 => true
}

test "each rule is judged by itself, even two for one option" {
  pairs = Rule { option: "sunroof", limit: 1, window: 2 }
  fives = Rule { option: "sunroof", limit: 2, window: 5 }
  towbars = Rule { option: "towbar", limit: 1, window: 2 }
  sunroof = Body { number: 0, name: "A", due: 1, options: ["sunroof"] }
  towbar = Body { number: 1, name: "B", due: 1, options: ["towbar"] }

  rules = [pairs, fives, towbars]
  expect broken_rules(rules, sunroof, [towbar]).is_empty()
  expect broken_rules(rules, sunroof, [sunroof, towbar, sunroof, towbar]) == [fives]
  expect broken_rules(rules, sunroof, [sunroof, towbar, sunroof]) == [pairs, fives]
}
