// Runs a shift through both controllers. Nothing is proved about the old one, so each of its
// answers is checked before the buffer acts on it.
part outcome

import ./alignment {
  Fault, check_aligned, fill_lanes, is_same_state, open_controller, share_hold, share_start,
}
import ./buffer { Buffer, Release, all_leave_unless_held, copies, none_leaves_twice }
import ./controller { Controller, Controllers }
import ./difference { Difference, compare, is_scored }
import ./policy
import ./shift {
  Event, Hold, Shift, before_call, bodies_in, call_follows_its_past, calls_in, is_missing,
  rushes_in,
}
import ./spacing { ends_in_breach }

// Whose choice is released. The other controller is realigned to it.
pub type Lead = new | old

pub data ControllerFault { calls: Size, fault: Fault }

pub fn run(shift: Shift, lead: Lead, ending: Ending = :drain) -> Outcome {
  claim if succeeds { result.ending == ending and has_ended(result, shift) }
  claim if succeeds { follows(result.buffer, shift, shift.events) }

  claim if succeeds { result.calls >= shift.start.calls + calls_in(shift.events) }
  claim if succeeds {
    answers_each_call(result.steps, shift.start.calls, result.calls)
  }

  claim if succeeds { delivers_only_whole_bodies(result.steps, shift) }
  claim if succeeds { marks_just_rushed_bodies(result.steps, shift) }

  // What left in earlier shifts stays gone, and assembly never gets it again.
  claim if succeeds { result.left_before == shift.start.buffer.released.size }
  claim if succeeds {
    every body in shift.start.buffer.released {
      copies(result.buffer.released[result.left_before..], body.number) == 0
    }
  }

  // If every missing part has come by the end, assembly has had each of the shift's bodies once.
  claim if succeeds and ending == :drain and shift.capacities.size > 0 and leaves_no_hold(shift) {
    every body in shift.start.buffer.painted + bodies_in(shift.events) {
      result.buffer.released.count_of(body) == 1
    }
  }

  // No call is answered, not even as empty, without asking the controllers.
  claim if succeeds {
    Outcome.answer_call.calls.size == result.calls - shift.start.calls
  }

  // No choice is made, and no body leaves, but where it's compared and recorded.
  claim never uses Controllers.release except [Outcome.answer_call]
  claim never uses Buffer.release except [Outcome.answer_call]

  start = shift.start
  var controller = open_controller(start.buffer)
  var outcome = Outcome {
    buffer: start.buffer,
    calls: start.calls,
    left_before: start.buffer.released.size,
    ending,
  }

  outcome.play(edit controller, shift, lead) catch fault {
    fail ControllerFault { calls: outcome.calls, fault }
  }

  controller.close()

  prove if ending == :drain and shift.capacities.size > 0 and leaves_no_hold(shift) {
    outcome.buffer.has_released_all()
  } by {
    all_leave_unless_held(outcome.buffer)
  }

  proof none_leaves_twice(outcome.buffer, outcome.left_before)
  outcome
}

fn Outcome.play(edit self, edit controller: Controller, shift: Shift, lead: Lead) {
  proved require follows(@buffer, shift, []) and @steps.is_empty() and @calls == shift.start.calls
  claim if succeeds {
    has_ended(self, shift) and follows(@buffer, shift, shift.events)
  }

  claim if succeeds {
    @calls >= shift.start.calls + calls_in(shift.events)
      and answers_each_call(@steps, shift.start.calls, @calls)
  }

  claim if succeeds { delivers_only_whole_bodies(@steps, shift) }
  claim if succeeds { marks_just_rushed_bodies(@steps, shift) }
  claim if succeeds { Outcome.answer_call.calls.size == @calls - shift.start.calls }

  // Each call is answered from just what the shift has said by then.
  claim before Outcome.answer_call(now, _, leader) {
    follows(now.buffer, shift, before_call(shift.events, now.calls - shift.start.calls + 1))
      and leader == lead
  }

  // No empty call is made up after the shift's own.
  claim before Outcome.answer_call(now, _, _) {
    now.calls < shift.start.calls + calls_in(shift.events) or not now.buffer.none_can_leave()
  }

  share_start(@buffer, edit controller)
  fill_lanes(edit @buffer, edit controller)

  for at, event in shift.events {
    invariant follows(@buffer, shift, shift.events[..at]) and @buffer.is_filled()
    invariant @calls == shift.start.calls + calls_in(shift.events[..at])
    invariant answers_each_call(@steps, shift.start.calls, @calls)

    match event {
      :paint(body) => {
        @buffer.paint(body)
        fill_lanes(edit @buffer, edit controller)
      }
      :hold(hold) => {
        if @buffer.has_left(hold.body) { @steps.push(:late_hold(hold)) }
        @buffer.hold(hold.body, hold.part)
        share_hold(@buffer, edit controller, hold.body)
      }
      :supply(hold) => {
        @buffer.supply(hold.body, hold.part)
        share_hold(@buffer, edit controller, hold.body)
      }
      :rush(number) => {
        if @buffer.has_left(number) { @steps.push(:late_rush(number)) }
        @buffer.rush(number)
      }
      :call => {
        proof call_follows_its_past(shift.events, at)
        @answer_call(edit controller, lead)
      }
    }
  }

  if @ending == :drain {
    while not @buffer.candidates().is_empty() { @answer_call(edit controller, lead) }
  }

  check_aligned(@buffer, controller)
}

fn Outcome.answer_call(edit self, edit controller: Controller, lead: Lead) {
  proved require @buffer.is_filled()
  claim if succeeds { @buffer.is_filled() }
  claim @buffer.only_moved_from(old @buffer)

  // A call goes empty only if no body can leave, and otherwise it releases just one.
  claim if succeeds {
    @buffer.released.size == old @buffer.released.size + Int(not old @buffer.none_can_leave())
  }

  // The old controller chooses once, just after it has shown the same state as the buffer's.
  claim before Controllers.release(_) {
    Controllers.release never called
      and Controllers.enter never called
      and Controllers.set_held never called
      and Controllers.overrule never called
      and last Controllers.state(_) returned state
      and is_same_state(state, old @buffer)
  }

  // The call adds one step, which is true to what both controllers chose from that state.
  claim if succeeds {
    @calls == old @calls + 1 and @steps.size == old @steps.size + 1
  }

  claim every handed_over: Int {
    if succeeds and answers_each_call(old @steps, handed_over, old @calls) {
      answers_each_call(@steps, handed_over, @calls)
    }
  }

  claim if succeeds { @steps == old @steps + [@steps[@steps.size - 1]] }
  claim if succeeds and @steps[@steps.size - 1] is :delivery(delivery) {
    delivery.call == @calls and (old @buffer).has_all_parts(delivery.release.body.number)
  }

  claim if succeeds and @steps[@steps.size - 1] is :delivery(delivery) {
    delivery.release.is_rushed == (old @buffer.rushes).has(delivery.release.body.number)
  }

  claim if succeeds {
    if policy.choose(old @buffer, @calls) returns new_answer {
      last Controllers.release(_) returned old_answer
        and records_call(@steps[@steps.size - 1], old @buffer, @calls, lead, new_answer, old_answer)
    }
  }

  check_aligned(@buffer, controller)
  @calls += 1

  old_answer = controller.release()
  new_lane = policy.choose(@buffer, @calls) else {
    if old_answer is not none { fail Fault.bad_release }
    return @steps.push(:empty_call(@calls))
  }

  old_lane = old_answer else fail Fault.bad_release
  if not @buffer.is_available(old_lane) { fail Fault.bad_release }

  difference = compare(@buffer, @calls, new_lane, old_lane)

  // The new policy keeps no state but the buffer, so releasing there realigns it.
  lane = match lead {
    :new => new_lane
    :old => if @buffer.candidates().has(old_lane) { old_lane } else { fail Fault.needless_breach }
  }

  if lane != old_lane and not controller.overrule(lane) { fail Fault.not_realigned }
  release = @buffer.release(lane)
  @steps.push(:delivery(Delivery { call: @calls, release, difference }))
  fill_lanes(edit @buffer, edit controller)
}

// Whether `step` is the right record of a call at which the two controllers gave these answers.
spec fn records_call(
  step: Step,
  buffer: Buffer,
  call: Size,
  lead: Lead,
  new_answer: Size?,
  old_answer: Size?,
) -> Bool {
  match step {
    :delivery(delivery) => new_answer is some(new_lane)
      and old_answer is some(old_lane)
      and delivery.call == call
      and delivery.release.lane == (if lead == :new { new_lane } else { old_lane })
      and buffer.may_release(delivery.release.lane)
      and delivery.release.body == buffer.lanes[delivery.release.lane].bodies[0]
      and is_scored(delivery.difference, buffer, call, new_lane, old_lane)
    :empty_call(number) => number == call and new_answer is none and old_answer is none
    :late_hold(_) | :late_rush(_) => false
  }
}
