// These tests call the real C code.

const one_in_three = Ratio { limit: 1, window: 3 }

fn bodies_in(controller: Controller) -> List<List<Size>> {
  controller.state().lanes.map(lane => lane.map(slot => slot.body))
}

// Lane 0 holds bodies 0 and 1, which have the option, and lane 1 holds 2, which doesn't.
fn two_lanes() -> Controller {
  var controller = Controller.open([2, 2], [one_in_three])
  _ = controller.enter(0, [0])
  _ = controller.enter(1, [0])
  _ = controller.enter(2, [])
  controller
}

test "a body goes behind its like, or else to the shortest lane, until all are full" {
  var controller = Controller.open([2, 3, 1], [one_in_three])
  for body, has_option in [true, false, true, true, false, true] {
    rules: List<Size> = if has_option { [0] } else { [] }
    expect controller.enter(body, rules) is not none
  }

  expect controller.enter(6, []) is none
  expect bodies_in(controller) == [[0, 2], [1, 4, 5], [3]]
}

test "the oldest front that keeps the rules leaves, or else the oldest" {
  var controller = two_lanes()
  expect [0, 1, 2, 3].map(_ => controller.release()) == [some(0), some(1), some(0), none]
}

test "a held front is skipped until it's cleared" {
  var controller = two_lanes()
  expect controller.set_held(0, true) and not controller.set_held(9, true)
  expect controller.state().lanes[0][0] == Slot { body: 0, is_held: true }
  expect controller.release() == 1 and controller.release() is none
  expect controller.set_held(0, false) and controller.release() == 0
}

test "it remembers as many releases as the longest window" {
  var controller = Controller.open([9], [Ratio { limit: 1, window: 2 }, one_in_three])
  for body in 0..5 {
    expect controller.enter(body, []) == 0 and controller.release() == 0
  }

  expect controller.state().recent == [2, 3, 4]
}

test "it works with no rules, and with the largest numbers" {
  largest = u32.max_value()
  rules: List<Ratio> = each([], [Ratio { limit: largest - 1, window: largest }])
  var controller = Controller.open([largest], rules)
  expect controller.enter(1 << 40, []) == 0 and controller.release() == 0
  expect controller.state() == State { lanes: [[]], recent: [1 << 40] }
}

test "an overruled body returns to its front, and is forgotten as a release" {
  var controller = two_lanes()
  expect controller.release() == 0 and controller.overrule(1)
  expect bodies_in(controller) == [[0, 1], []] and controller.state().recent == [2]
}

test "an overrule that makes no sense changes nothing" {
  var controller = two_lanes()
  expect not controller.overrule(1)  // Nothing has been released.
  expect controller.release() == 0

  lane: Size = match each("same", "absent", "held", "entered") {
    "same" => 0
    "absent" => 2
    "held" => {
      expect controller.set_held(2, true)
      1
    }
    else => {
      expect controller.enter(3, [0]) == 0
      1
    }
  }

  before = controller.state()
  expect not controller.overrule(lane) and controller.state() == before
}

test "a placed body stands where it's put, with its hold and its options" {
  var controller = Controller.open([2, 2], [one_in_three])
  held = Slot { body: 0, is_held: true }
  expect controller.place(1, held, [0]) and controller.state().lanes == [[], [held]]
  expect controller.enter(1, [0]) == 1 and controller.release() is none
}

test "a body can't be placed in a lane that's full or absent" {
  var controller = two_lanes()
  before = controller.state()
  expect not controller.place(each(0, 2), Slot { body: 3, is_held: false }, [])
  expect controller.state() == before
}

test "a remembered body counts in a window, until later ones push it out" {
  (later, lane) = each((1, 1), (2, 0), (5, 0))
  var controller = two_lanes()
  controller.remember(10, [0])
  for body in 0..later { controller.remember(11 + body, []) }
  expect controller.state().recent.size == min(1 + later, 3) and controller.release() == lane
}

test "a remembered body can't be put back by an overrule" {
  var controller = two_lanes()
  expect controller.release() == 0
  controller.remember(9, [])
  expect not controller.overrule(1)
}
