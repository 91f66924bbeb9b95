// Words a shift's outcome: a line for each thing that happened, and then the totals. People count
// lanes from 1.
import ./buffer { Buffer }
import ./shadow { Delivery, Difference, Outcome }
import ./spacing { Body }

pub fn render(outcome: Outcome) -> Text {
  var lines = List<Text>(), deliveries = List<Delivery>()
  for step in outcome.steps {
    match step {
      :delivery(delivery) => {
        lines.append(delivery_lines(delivery))
        deliveries.push(delivery)
      }
      :empty_call(call) => lines.push("call {call}: no body can leave")
      :late_hold(hold) => {
        name = outcome.buffer.painted[hold.body].name
        lines.push("too late: {name} left before its hold for {hold.part}")
      }
    }
  }

  lines.append(stranded_lines(outcome.buffer))
  if not lines.is_empty() { lines.push("") }
  lines.append(total_lines(outcome, deliveries))
  lines.join("\n")
}

fn calls_late(delivery: Delivery) -> Int { max(delivery.call - Int(delivery.release.body.due), 0) }

// `with_noun` would put commas in a large number, which a script that reads the report could
// misread.
fn count_of_calls(count: Int) -> Text {
  if count == 1 { "1 call" } else { "{count} calls" }
}

fn signed(points: Int) -> Text {
  if points > 0 { "+{points}" } else { "{points}" }
}

fn delivery_lines(delivery: Delivery) -> List<Text> {
  release = delivery.release
  late = calls_late(delivery)
  remark = if late > 0 { ", {count_of_calls(late)} late" } else { "" }
  var lines: List<Text> = [
    "call {delivery.call}: {release.body.name} from lane {release.lane + 1}{remark}",
  ]

  if delivery.difference is some(difference) { lines.push(difference_line(difference)) }
  for rule in release.breaches {
    lines.push("  breach: {release.body.name} breaks {rule.option} {rule.limit} in {rule.window}")
  }

  lines
}

fn difference_line(difference: Difference) -> Text {
  gain = difference.gain
  old_choice = difference.old_choice
  "  differs: new {difference.new_choice.body.name}, old {old_choice.body.name}, "
    + "score {signed(gain.total())} (spacing {signed(gain.spacing)}, "
    + "lateness {signed(gain.lateness)}, holds {signed(gain.holds)})"
}

fn stranded_lines(buffer: Buffer) -> List<Text> {
  var lines = List<Text>()
  for at, lane in buffer.lanes {
    for body in lane.bodies { lines.push(stranded_line(buffer, body, "in lane {at + 1}")) }
  }

  for body in buffer.waiting() {
    lines.push(stranded_line(buffer, body, "waiting for a lane"))
  }

  lines
}

fn stranded_line(buffer: Buffer, body: Body, place: Str) -> Text {
  parts = buffer.missing_parts(body.number)
  reason = if parts.is_empty() { "behind a hold" } else { "held for {parts.join(" and ")}" }
  "stranded: {body.name} {place}, {reason}"
}

fn total_lines(outcome: Outcome, deliveries: [Delivery]) -> List<Text> {
  gains = deliveries.filter_map(delivery => delivery.difference?.gain)
  late_bodies = deliveries.count(delivery => calls_late(delivery) > 0)
  late_calls = deliveries.sum(delivery => calls_late(delivery))
  [
    "released: {deliveries.size} of {outcome.buffer.painted.size}",
    "empty calls: {outcome.steps.count(step => step is :empty_call(_))}",
    "breaches: {deliveries.sum(delivery => delivery.release.breaches.size)}",
    "late bodies: {late_bodies}, by {count_of_calls(late_calls)} in all",
    "differing choices: {gains.size}, scoring {signed(gains.sum(gain => gain.total()))} in all",
  ]
}
