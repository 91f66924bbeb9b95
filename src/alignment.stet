// Keeps the old controller in step with the buffer, and checks that it is.
import ./buffer { Buffer }
import ./controller { Controller, Controllers, Ratio, Slot, State }
import ./spacing { Body, longest_window }

// Why an answer of the old controller's is refused.
pub table Fault   | message: LogLine {
  bad_entry       | "didn't assign a lane that has room"
  lost_body       | "doesn't know a body that's in its lanes"
  bad_release     | "didn't choose an available front body"
  needless_breach | "would break a spacing rule that another front body keeps"
  not_realigned   | "refused to be realigned"
  out_of_step     | "has different lanes, holds or recent releases"
}

// Opens a controller that has the buffer's lanes and rules, but none of its bodies yet.
pub fn open_controller(buffer: Buffer) -> Controller {
  ratios = buffer.rules.map(rule => Ratio { limit: rule.limit, window: rule.window })
  Controller.open(buffer.lanes.map(lane => u32(lane.capacity)), ratios)
}

// The old controller knows a body's options by the positions of the rules that name them.
fn rules_on(buffer: Buffer, body: Body) -> List<Size> {
  var rules = List<Size>()
  for at, rule in buffer.rules {
    if body.options.has(rule.option) { rules.push(at) }
  }

  rules
}

// The releases that the old controller should remember.
fn recent_releases(buffer: Buffer) -> [Body] {
  buffer.released.last_items(longest_window(buffer.rules))
}

fn slot_of(buffer: Buffer, body: Body) -> Slot {
  Slot { body: body.number, is_held: buffer.is_held(body.number) }
}

// Tells a newly opened controller what was handed over.
pub fn share_start(buffer: Buffer, edit controller: Controller) {
  for body in recent_releases(buffer) { controller.remember(body.number, rules_on(buffer, body)) }

  for at, lane in buffer.lanes {
    for body in lane.bodies {
      is_placed = controller.place(at, slot_of(buffer, body), rules_on(buffer, body))
      if not is_placed { fail Fault.not_realigned }
    }
  }
}

// Has the old controller assign lanes to the waiting bodies, while there's room.
pub fn fill_lanes(edit buffer: Buffer, edit controller: Controller) {
  claim if succeeds { buffer.is_filled() }
  claim buffer.released == old buffer.released and buffer.only_moved_from(old buffer)

  while buffer.entered < buffer.painted.size and not buffer.is_full() {
    body = buffer.painted[buffer.entered]
    lane = controller.enter(body.number, rules_on(buffer, body)) else fail Fault.bad_entry
    if not buffer.has_room(lane) { fail Fault.bad_entry }
    buffer.enter(lane)
    if buffer.is_held(body.number) { share_hold(buffer, edit controller, body.number) }
  }
}

// The old controller has one flag for all of a body's missing parts, and only while it's in a lane.
pub fn share_hold(buffer: Buffer, edit controller: Controller, number: Size) {
  if buffer.is_in_lane(number) and not controller.set_held(number, buffer.is_held(number)) {
    fail Fault.lost_body
  }
}

// The same bodies in the same places with the same holds, and the same latest releases, as far back
// as any rule looks.
pub spec fn is_same_state(state: State, buffer: Buffer) -> Bool {
  forgotten = buffer.released.size - state.recent.size
  state.lanes.size == buffer.lanes.size
    and (every at, slots in state.lanes { is_same_lane(slots, buffer.lanes[at].bodies, buffer) })
    and forgotten >= 0
    and (every at, number in state.recent { number == buffer.released[forgotten + at].number })
    and (forgotten == 0 or every rule in buffer.rules { rule.window <= state.recent.size })
}

spec fn is_same_lane(slots: [Slot], bodies: [Body], buffer: Buffer) -> Bool {
  slots.size == bodies.size and every depth, slot in slots {
    slot.body == bodies[depth].number and slot.is_held == not buffer.has_all_parts(slot.body)
  }
}

// A comparison only means something if both controllers start from the same state.
pub fn check_aligned(buffer: Buffer, controller: Controller) {
  claim if succeeds {
    last Controllers.state(_) returned state and is_same_state(state, buffer)
  }

  expected = State {
    lanes: buffer.lanes.map(lane => lane.bodies.map(body => slot_of(buffer, body))),
    recent: recent_releases(buffer).map(body => body.number),
  }

  if controller.state() != expected { fail Fault.out_of_step }
}
