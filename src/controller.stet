// The older controller, which is the C module in legacy/. controller.c answers this port with it.
// Lanes and rules are known by their positions, from 0, and bodies by their numbers.

pub foreign type Controller

pub data Ratio { limit: u32, window: u32 }
pub data Slot { body: Size, is_held: Bool }

// What the controller believes. Each lane is listed from its front, and the recent releases from
// the oldest. It remembers as many of those as the longest window holds, and at least one.
pub data State { lanes: List<List<Slot>>, recent: List<Size> }

pub port Controllers {
  Controller.open(capacities: [u32], rules: [Ratio]) -> Controller

  // Assigns a lane to a body that these rules apply to. It's none if every lane is full.
  Controller.enter(edit self, body: Size, rules: [Size]) -> Size?

  // Puts a body at the back of this lane. Returns false, and changes nothing, if it has no room.
  Controller.place(edit self, lane: Size, slot: Slot, rules: [Size]) -> Bool

  // Counts a body that left in an earlier shift as the latest release.
  Controller.remember(edit self, body: Size, rules: [Size])

  // Returns false if the body isn't in a lane.
  Controller.set_held(edit self, body: Size, is_held: Bool) -> Bool

  // Releases a body, and returns its lane. It's none if no body can leave.
  Controller.release(edit self) -> Size?

  // Takes back the release that was just made, and releases from this lane in its place. Returns
  // false, and changes nothing, if it can't.
  Controller.overrule(edit self, lane: Size) -> Bool

  Controller.state(self) -> State

  // Shuts the controller down, and returns once it has. Dropping it would do that too, but a crash
  // would then fail the run only after main had returned.
  Controller.close(take self)
}
