// Words a shift's outcome: a line for each thing that happened, and then the totals. People count
// lanes from 1.
import ./buffer { Buffer, Standing, copies, is_one_of, times_listed }
import ./difference { Difference }
import ./shadow { Delivery, Outcome, deliveries_in }
import ./spacing { Body, Rule }

pub fn render(outcome: Outcome) -> Text { report_lines(outcome).join("\n") }

spec fn is_breach_line(line: Str) -> Bool { line.starts_with("  breach: ") }
spec fn is_difference_line(line: Str) -> Bool { line.starts_with("  differs: ") }

spec fn is_plain_line(line: Str) -> Bool {
  not is_breach_line(line) and not is_difference_line(line)
}

// Whether just as many lines tell of a breach or a differing choice as these deliveries have.
spec fn adds_nothing(lines: [Text], deliveries: [Delivery]) -> Bool {
  lines.count(line => is_breach_line(line))
      == deliveries.sum(delivery => delivery.release.breaches.size)
    and lines.count(line => is_difference_line(line))
      == deliveries.count(delivery => delivery.difference is not none)
}

// Whether the report has a line for this release, for its differing choice and for each breach.
spec fn shows(lines: [Text], delivery: Delivery) -> Bool {
  lines.has(release_line(delivery))
    and (if delivery.difference is some(difference) { lines.has(difference_line(difference)) })
    and every rule in delivery.release.breaches {
      lines.has(breach_line(delivery.release.body, rule))
    }
}

pub fn report_lines(outcome: Outcome) -> List<Text> {
  claim adds_nothing(result, deliveries_in(outcome.steps))
  claim every step in outcome.steps {
    if step is :delivery(delivery) { shows(result, delivery) }
  }

  var lines = List<Text>(), deliveries = List<Delivery>()
  for at, step in outcome.steps {
    invariant every done in outcome.steps[..at] {
      if done is :delivery(delivery) { shows(lines, delivery) }
    }

    invariant deliveries == deliveries_in(outcome.steps[..at]) and adds_nothing(lines, deliveries)

    match step {
      :delivery(delivery) => {
        lines.append(delivery_lines(delivery))
        deliveries.push(delivery)
      }
      :empty_call(call) => lines.push("call {call}: no body can leave")
      :late_hold(hold) => {
        name = outcome.buffer.painted[hold.body].name
        lines.push("too late: {name} left before its hold for {hold.part}")
      }
      :late_rush(number) => {
        name = outcome.buffer.painted[number].name
        lines.push("too late: {name} left before its rush")
      }
    }
  }

  if outcome.ending == :drain { lines.append(stranded_lines(outcome.buffer)) }
  prove adds_nothing(lines, deliveries)

  if not lines.is_empty() { lines.push("") }
  lines.append(total_lines(outcome, deliveries))
  lines
}

fn calls_late(delivery: Delivery) -> Int { max(delivery.call - Int(delivery.release.body.due), 0) }

// The unreleased bodies that would be late at the next call.
fn overdue_bodies(buffer: Buffer, calls: Size) -> List<Standing> {
  // A body whose due call has passed has either left or is here once, and no other is here.
  claim every standing in result { is_one_of(buffer.painted, standing.body) }
  claim every body in buffer.painted {
    times_listed(result, body.number)
      == if body.due <= calls { 1 - copies(buffer.released, body.number) } else { 0 }
  }

  var overdue = buffer.unreleased()
  overdue.retain(standing => standing.body.due <= calls)
  overdue
}

// `with_noun` would put commas in a large number, which a script that reads the report could
// misread.
fn count_of_calls(count: Int) -> Text {
  if count == 1 { "1 call" } else { "{count} calls" }
}

fn signed(points: Int) -> Text {
  if points > 0 { "+{points}" } else { "{points}" }
}

fn delivery_lines(delivery: Delivery) -> List<Text> {
  claim shows(result, delivery) and adds_nothing(result, [delivery])

  release = delivery.release
  var lines: List<Text> = [release_line(delivery)]
  if delivery.difference is some(difference) { lines.push(difference_line(difference)) }
  for at, rule in release.breaches {
    invariant lines.count(line => is_breach_line(line)) == at
    invariant lines.count(line => is_difference_line(line)) == Int(delivery.difference is not none)

    lines.push(breach_line(release.body, rule))
  }

  lines
}

fn release_line(delivery: Delivery) -> Text {
  claim is_plain_line(result)
  claim result.ends_with(", rushed") == delivery.release.is_rushed

  release = delivery.release
  late = calls_late(delivery)
  remark = if late > 0 { ", {count_of_calls(late)} late" } else { "" }
  mark = if release.is_rushed { ", rushed" } else { "" }
  "call {delivery.call}: {release.body.name} from lane {release.lane + 1}{remark}{mark}"
}

fn breach_line(body: Body, rule: Rule) -> Text {
  claim is_breach_line(result) and not is_difference_line(result)

  "  breach: {body.name} breaks {rule.option} {rule.limit} in {rule.window}"
}

fn difference_line(difference: Difference) -> Text {
  claim is_difference_line(result) and not is_breach_line(result)

  gain = difference.gain
  old_choice = difference.old_choice
  "  differs: new {difference.new_choice.body.name}, old {old_choice.body.name}, "
    + "score {signed(gain.total())} (spacing {signed(gain.spacing)}, "
    + "lateness {signed(gain.lateness)}, holds {signed(gain.holds)})"
}

// These go by lane, so that each body follows the hold that it's behind. A handover goes by age.
fn stranded_lines(buffer: Buffer) -> List<Text> {
  claim every line in result { is_plain_line(line) }

  buffer.unreleased().map(standing => stranded_line(buffer, standing))
}

fn stranded_line(buffer: Buffer, standing: Standing) -> Text {
  claim is_plain_line(result)

  body = standing.body
  place = if standing.lane is some(lane) { "in lane {lane + 1}" } else { "waiting for a lane" }
  parts = buffer.missing_parts(body.number)
  reason = if parts.is_empty() { "behind a hold" } else { "held for {parts.join(" and ")}" }
  "stranded: {body.name} {place}, {reason}"
}

fn total_lines(outcome: Outcome, deliveries: [Delivery]) -> List<Text> {
  claim every line in result { is_plain_line(line) }

  unreleased = outcome.buffer.unreleased().size
  gains = deliveries.filter_map(delivery => delivery.difference?.gain)
  late_bodies = deliveries.count(delivery => calls_late(delivery) > 0)
  late_calls = deliveries.sum(delivery => calls_late(delivery))
  var lines: List<Text> = [
    "released: {deliveries.size} of {deliveries.size + unreleased}",
    "empty calls: {outcome.steps.count(step => step is :empty_call(_))}",
    "breaches: {deliveries.sum(delivery => delivery.release.breaches.size)}",
    "late bodies: {late_bodies}, by {count_of_calls(late_calls)} in all",
  ]

  overdue = overdue_bodies(outcome.buffer, outcome.calls)
  if not overdue.is_empty() {
    missed = overdue.sum(standing => outcome.calls + 1 - Int(standing.body.due))
    lines.push("overdue bodies: {overdue.size}, by at least {count_of_calls(missed)} in all")
  }

  score = gains.sum(gain => gain.total())
  lines.push("differing choices: {gains.size}, scoring {signed(score)} in all")

  if outcome.ending == :hand_over { lines.push("handed over: {unreleased}") }

  lines
}
