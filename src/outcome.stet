// The record of a run, and the terms in which the run's claims describe it. It's a part of shadow,
// and not a module, so that the run can write the record and nothing else can.
part of shadow

// After the last event, assembly either goes on calling for as long as a body can leave, or stops.
pub type Ending = drain | hand_over

pub data Delivery { call: Size, release: Release, difference: Difference? }

pub type Step =
  | delivery(Delivery)
  | empty_call(Size)
  | late_hold(Hold)  // The body had already left.
  | late_rush(Size)  // So had the body with this number.

// The report is printed from the steps, so they have to tell what the buffer did.
pub type Outcome {
  pub readonly buffer: Buffer,
  pub readonly steps: List<Step> = [],
  pub readonly calls: Size,        // This includes the calls of earlier shifts.
  pub readonly left_before: Size,  // This many of the released bodies left in earlier shifts.
  pub readonly ending: Ending,
}
  // There's one delivery for each body that left in this shift, in order.
  claim @left_before <= @buffer.released.size
    and deliveries_in(@steps).map(delivery => delivery.release.body)
      == @buffer.released[@left_before..]

  // Each names exactly the rules that its body broke, given those that left before it.
  claim every at, delivery in deliveries_in(@steps) {
    @left_before + at < @buffer.released.size
      and delivery.release.breaches == @buffer.rules.filter(
        rule => ends_in_breach(@buffer.released[..@left_before + at + 1], rule)
      )
  }

  // What has been recorded is never changed.
  claim every method { (old @steps).is_prefix_of(@steps) }
  claim every method { @left_before == old @left_before and @ending == old @ending }

pub spec fn deliveries_in(steps: [Step]) -> [Delivery] {
  steps.filter_map(step => if step is :delivery(delivery) { some(delivery) } else { none })
}

// Whether the buffer has the shift's lanes and rules, and the bodies, holds and rushes of its start
// and of these events.
pub spec fn follows(buffer: Buffer, shift: Shift, events: [Event]) -> Bool {
  buffer.capacities() == shift.capacities
    and buffer.rules == shift.rules
    and buffer.painted == shift.start.buffer.painted + bodies_in(events)
    and buffer.rushes == shift.start.buffer.rushes + rushes_in(events)
    and shift.start.buffer.released.is_prefix_of(buffer.released)
    and every number: Size, part: Text {
      buffer.lacks(number, part) == is_missing(shift.start.buffer, events, number, part)
    }
}

// One step answers each call that follows the handed-over ones, in order.
pub spec fn answers_each_call(steps: [Step], handed_over: Int, calls: Int) -> Bool {
  last = steps.last() else return calls == handed_over
  earlier = steps[..steps.size - 1]
  match last {
    :delivery(delivery) =>
      delivery.call == calls and answers_each_call(earlier, handed_over, calls - 1)
    :empty_call(call) => call == calls and answers_each_call(earlier, handed_over, calls - 1)
    :late_hold(_) | :late_rush(_) => answers_each_call(earlier, handed_over, calls)
  }
}

// Assembly never gets a body that the shift says is missing a part at that call.
pub spec fn delivers_only_whole_bodies(steps: [Step], shift: Shift) -> Bool {
  every step in steps {
    if step is :delivery(delivery) { is_whole(delivery, shift) }
  }
}

pub spec fn is_whole(delivery: Delivery, shift: Shift) -> Bool {
  past = before_call(shift.events, delivery.call - shift.start.calls)
  every part: Text {
    not is_missing(shift.start.buffer, past, delivery.release.body.number, part)
  }
}

// A release is marked exactly when the handover or the shift rushed its body before that call.
pub spec fn marks_just_rushed_bodies(steps: [Step], shift: Shift) -> Bool {
  every step in steps {
    if step is :delivery(delivery) { delivery.release.is_rushed == was_rushed(delivery, shift) }
  }
}

pub spec fn was_rushed(delivery: Delivery, shift: Shift) -> Bool {
  past = before_call(shift.events, delivery.call - shift.start.calls)
  (shift.start.buffer.rushes + rushes_in(past)).has(delivery.release.body.number)
}

pub spec fn leaves_no_hold(shift: Shift) -> Bool {
  every number: Size, part: Text {
    not is_missing(shift.start.buffer, shift.events, number, part)
  }
}

pub spec fn has_ended(outcome: Outcome, shift: Shift) -> Bool {
  match outcome.ending {
    :drain => outcome.buffer.is_at_rest()
    :hand_over =>
      outcome.buffer.is_filled() and outcome.calls == shift.start.calls + calls_in(shift.events)
  }
}
