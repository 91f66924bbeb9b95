// These tests run the real C code, apart from the answers that they replace.
import ./controller { Controllers, Slot, State }
import ./policy { Score }
import ./shift as shifts

// A semicolon stands for a line's end.
fn play(text: Str, lead: Lead = :new, from: Str = "calls 0;end") -> Outcome {
  handed_over = from.replace(";", "\n")
  run(shifts.parse(text.replace(";", "\n"), handed_over.bytes).shift, lead)
}

// A word for each step. "B/A" is a release of B where the old controller chose A.
fn story(text: Str, from: Str = "calls 0;end") -> Text {
  words = play(text, from: from).steps.map(step => match step {
    :delivery(delivery) => if delivery.difference is some(difference) {
      "{delivery.release.body.name}/{difference.old_choice.body.name}"
    } else {
      delivery.release.body.name
    }
    :empty_call(_) => "empty"
    :late_hold(_) | :late_rush(_) => "late"
  })

  words.join(" ")
}

const disagreement = "lanes 1 1;paint A due 9;paint B due 1"

test "a differing choice is scored, and the body that was passed over still leaves" {
  expect story(disagreement) == "B/A A"
  expect play(disagreement).steps[0] is :delivery(delivery)
    and delivery.difference?.gain == Score { spacing: 0, lateness: 8, holds: 0 }
}

test "a differing choice is scored in the last of many lanes" {
  lanes = each(9, 65, 260)
  var text = "lanes" + " 1".repeat(lanes)
  for number in 1..lanes { text.add(";paint B{number} due 9") }
  expect play(text + ";paint Z due 1").steps[0] is :delivery(delivery)
    and delivery.release.lane == lanes - 1
    and delivery.difference?.gain == Score { spacing: 0, lateness: 8, holds: 0 }
}

test "the old controller keeps the last of many rules" {
  var text = "lanes 2 1"
  for number in 1..=70 { text.add(";space option{number} 1 in 2") }
  outcome = play(text + ";paint A due 9 option70;paint B due 9 option70;paint C due 9", :old)
  expect outcome.buffer.released.map(body => body.name) == ["A", "C", "B"]
}

test "one disagreement doesn't hide the next" {
  expect story("lanes 1 1 1;paint A due 9;paint B due 2;paint C due 1") == "C/A B/A A"
}

test "the old controller spaces its next choice from what really left" {
  // Had it remembered A in place of B, it would take C, which is older than D, at the second call.
  shift = "lanes 1 1 1;space roof 1 in 2;paint A due 9;paint B due 1 roof;paint C due 9 roof;"
  expect story(shift + "call;hold A seats;paint D due 9;call") == "B/A D C"
}

test "a body waits for room, and keeps its hold as it enters" {
  shift = "lanes 1;paint A due 1;paint B due 2;hold B seats;call;call;supply B seats"
  expect story(shift) == "A empty B"
}

test "a hold on a body that has left is noted, and changes nothing" {
  expect story("lanes 2;paint A due 1;paint B due 2;call;hold A seats;supply A seats") == "A late B"
}

test "a hold that's never cleared keeps its body, and those behind it" {
  outcome = play("lanes 2;paint A due 1;paint B due 2;paint C due 3;hold A seats")
  expect outcome.steps.is_empty() and outcome.buffer.waiting().size == 1
}

test "a lane that's full, absent or withheld is refused" {
  Controllers.enter.answer_next(some(0))
  Controllers.enter.answer_next(each(some(0), some(2), none))
  expect play(disagreement) fails ControllerFault { calls: 0, fault: :bad_entry }
}

test "a release from a lane that's held, empty or absent is refused, and so is none" {
  Controllers.release.answer_next(each(some(0), some(2), some(3), none))
  expect play("lanes 1 1 1;paint A due 1;paint B due 1;hold A seats") fails ControllerFault {
    calls: 1,
    fault: :bad_release,
  }
}

test "a release from an empty buffer is refused" {
  Controllers.release.answer_next(some(0))
  expect play("lanes 1;call") fails ControllerFault { calls: 1, fault: :bad_release }
}

test "a realignment that's refused, or only said to be done, stops the run" {
  (answer, fault) = each((false, Fault.not_realigned), (true, Fault.out_of_step))
  Controllers.overrule.answer_next(answer)
  expect play(disagreement) fails ControllerFault { calls: 1, fault: found } and found == fault
}

test "a hold that's refused, or only said to be set, stops the run" {
  (answer, fault) = each((false, Fault.lost_body), (true, Fault.out_of_step))
  Controllers.set_held.answer_next(answer)
  expect play(disagreement + ";hold A seats") fails ControllerFault { calls: 0, fault: found }
    and found == fault
}

test "when the old controller leads, its choice is released and the new one is still scored" {
  outcome = play("lanes 1 1 1;paint A due 9;paint B due 2;paint C due 1", :old)
  expect outcome.buffer.released.map(body => body.name) == ["A", "B", "C"]

  differences =
    outcome.steps.filter_map(step => if step is :delivery(d) { d.difference } else { none })
  expect differences.map(found => found.new_choice.body.name) == ["C", "C"]
  expect differences.map(found => found.gain.total()) == [8, 1]
}

test "even when it leads, the old controller can't break a rule needlessly" {
  Controllers.release.answer_next(some(0))
  Controllers.release.answer_next(some(0))
  Controllers.state.answer_next(State { lanes: [slots([0, 1]), slots([2])], recent: [] })
  Controllers.state.answer_next(State { lanes: [slots([1]), slots([2])], recent: [0] })

  shift = "lanes 2 1;space roof 1 in 2;paint A due 1 roof;paint B due 2 roof;paint C due 3"
  expect play(shift, :old) fails ControllerFault { calls: 2, fault: :needless_breach }
}

fn slots(bodies: [Size]) -> List<Slot> { bodies.map(body => Slot { body, is_held: false }) }

test "both controllers space their first choice from the bodies that left before" {
  from = "calls 2;left P roof;left Q;body A in 1 due 1 roof;body B in 2 due 9;end"
  expect story("lanes 1 1;space roof 1 in 3", from) == "B A"
  expect story("lanes 1 1;space roof 1 in 2", from) == "A B"
}

test "a handed-over hold lasts until its part comes, in a lane or waiting for one" {
  from = "calls 0;body A {each("in 2", "waiting")} due 1;hold A seats;end"
  expect story("lanes 1 1;call;supply A seats", from) == "empty A"
}

test "only a new hold on a body that left before is too late" {
  from = "calls 1;left A;hold A seats;end"
  expect story("lanes 1", from) == "" and story("lanes 1;hold A trim", from) == "late"
}

test "a handed-over body that's refused, or only said to be placed, stops the run" {
  (answer, fault) = each((false, Fault.not_realigned), (true, Fault.out_of_step))
  Controllers.place.answer_next(answer)
  from = "calls 7;body A in 1 due 1;end"
  expect play("lanes 1", from: from) fails ControllerFault { calls: 7, fault: found }
    and found == fault
}
