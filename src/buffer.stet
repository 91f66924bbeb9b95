// The lanes between the paint shop and assembly. Only this module can move a body, so the rules of
// release hold whichever controller proposes the move.
//
// The claims are worded in spec functions that call none of the code, so that a slip in the code
// can't change what it's judged by.
import ./spacing { Body, Rule, broken_rules, ends_in_breach }

pub type Capacity = u32 where it >= 1

// The front body is the first.
pub data Lane { capacity: Capacity, bodies: List<Body> }

pub data Release { lane: Size, body: Body, breaches: List<Rule>, is_rushed: Bool }

// A body that has yet to leave. It has no lane while it waits for one.
pub data Standing { body: read Body, lane: Size? }

pub type Buffer {
  pub readonly rules: List<Rule>,
  pub readonly lanes: List<Lane>,
  pub readonly painted: List<Body> = [],
  pub readonly entered: Size = 0,  // The painted bodies after this many still wait for a lane.
  pub readonly released: List<Body> = [],
  missing: Map<Size, Set<Text>> = Map(),  // The parts that each body lacks, by its number.
  pub readonly rushes: List<Size> = [],   // The body that each rush named, in order.
  rush_ranks: Map<Size, Size> = Map(),    // Where each of those bodies first comes in `rushes`.
}
  claim @entered <= @painted.size
  claim every number, body in @painted { body.number == number }
  claim every lane in @lanes { lane.bodies.size <= lane.capacity }

  claim @lanes.sum(lane => lane.bodies.size) + @released.size == @entered

  claim every number: Size { @rush_ranks.get(number) == @rushes.find(number) }

  // The plant stays as it was given.
  claim every method {
    @capacities() == (old self).capacities() and @rules == old @rules
  }

  // A body keeps the name, due call and options that it was painted with.
  claim every lane in @lanes {
    every body in lane.bodies { is_one_of(@painted, body) }
  }
  claim every body in @released { is_one_of(@painted, body) }

  // A body that has entered is in exactly one place: in one lane, or released once.
  claim every number: Int {
    @lanes.sum(lane => copies(lane.bodies, number)) + copies(@released, number)
      == Int(0 <= number < @entered)
  }

pub spec fn copies(bodies: [Body], number: Int) -> Int {
  bodies.count(body => body.number == number)
}

pub spec fn is_one_of(painted: [Body], body: Body) -> Bool {
  body.number < painted.size and painted[body.number] == body
}

pub spec fn Buffer.capacities(self) -> [Capacity] { @lanes.map(lane => lane.capacity) }

// Bodies may have moved, but nothing else has changed.
pub spec fn Buffer.only_moved_from(self, before: Buffer) -> Bool {
  @capacities() == before.capacities()
    and @rules == before.rules
    and @painted == before.painted
    and identical(@missing, before.missing)
    and @rushes == before.rushes
}

pub fn Buffer.new(capacities: [Capacity], rules: [Rule]) -> Buffer {
  claim result.rules == rules and result.capacities() == capacities
  claim result.painted.is_empty() and result.released.is_empty() and result.rushes.is_empty()
  claim every number: Size { result.has_all_parts(number) }

  Buffer { rules: copy rules, lanes: capacities.map(capacity => Lane { capacity, bodies: [] }) }
}

pub fn Buffer.paint(edit self, take body: Body) {
  require body.number == @painted.size
  claim identical(self, Buffer { ..old self, painted: old @painted + [old body] })

  @painted.push(body)
}

// Adds a body that left in an earlier shift. Those come before all the others.
pub fn Buffer.remember(edit self, body: Body) {
  require body.number == @painted.size and @released.size == @painted.size
  claim @painted == old @painted + [body] and @released == old @released + [body]
  claim @lanes == old @lanes and identical(@missing, old @missing) and @rushes == old @rushes

  @painted.push(body)
  @released.push(body)
  @entered += 1
}

// The bodies that are painted but have no lane yet, with the next to enter first.
pub fn Buffer.waiting(self) -> [Body] { @painted[@entered..] }

// The bodies that have yet to leave, by lane and from its front, and then those that wait.
pub fn Buffer.unreleased(self) -> List<Standing> {
  claim result.size == @painted.size - @released.size
  claim result.is_empty() == @has_released_all()
  claim every body in @painted[@entered..] { result.has(Standing { body, lane: none }) }
  claim every at, lane in @lanes {
    every body in lane.bodies { result.has(Standing { body, lane: at }) }
  }

  // Each painted body has either left or is here once, and no other is here.
  claim every standing in result { is_one_of(@painted, standing.body) }
  claim every body in @painted {
    times_listed(result, body.number) == 1 - copies(@released, body.number)
  }

  proof sizes_tell_if_all_left(self)

  var found = List<Standing>()
  for at, lane in @lanes {
    invariant found.size == @lanes[..at].sum(done => done.bodies.size)
    invariant every number: Int {
      times_listed(found, number) == @lanes[..at].sum(done => copies(done.bodies, number))
    }

    found.append(lane.bodies.map(body => Standing { body, lane: at }))
  }

  found.append(@waiting().map(body => Standing { body, lane: none }))
  found
}

pub spec fn times_listed(standings: [Standing], number: Int) -> Int {
  standings.count(standing => standing.body.number == number)
}

pub spec fn Buffer.free_places(self, lane: Int) -> Int {
  if 0 <= lane < @lanes.size { @lanes[lane].capacity - @lanes[lane].bodies.size } else { 0 }
}

// No body waits while a lane has a place for it.
pub spec fn Buffer.is_filled(self) -> Bool {
  @entered == @painted.size or every lane in 0..@lanes.size { @free_places(lane) == 0 }
}

pub fn Buffer.has_room(self, lane: Size) -> Bool {
  claim result == (@free_places(lane) > 0)

  lane < @lanes.size and @lanes[lane].bodies.size < @lanes[lane].capacity
}

pub fn Buffer.is_full(self) -> Bool {
  claim result == every lane in 0..@lanes.size { @free_places(lane) == 0 }

  @lanes.all(lane => lane.bodies.size == lane.capacity)
}

pub fn Buffer.is_in_lane(self, number: Size) -> Bool {
  @lanes.any(lane => lane.bodies.any(body => body.number == number))
}

pub fn Buffer.has_left(self, number: Size) -> Bool { number < @entered and not @is_in_lane(number) }

// Moves the next waiting body to the back of a lane.
pub fn Buffer.enter(edit self, lane: Size) {
  proved require @entered < @painted.size and @free_places(lane) > 0
  claim @lanes[lane].bodies == old (@lanes[lane].bodies + [@painted[@entered]])
  claim @only_lane_changed(old self, lane)
  claim identical(self, Buffer { ..old self, lanes: @lanes, entered: old @entered + 1 })

  @lanes[lane].bodies.push(@painted[@entered])
  @entered += 1
}

spec fn Buffer.only_lane_changed(self, before: Buffer, changed: Size) -> Bool {
  @lanes.size == before.lanes.size
    and every at, lane in @lanes { at == changed or lane == before.lanes[at] }
}

pub spec fn Buffer.lacks(self, number: Size, part: Str) -> Bool {
  @missing.get(number) is some(parts) and parts.has(part)
}

pub spec fn Buffer.has_all_parts(self, number: Size) -> Bool {
  every part: Text { not @lacks(number, part) }
}

pub fn Buffer.hold(edit self, number: Size, part: Str) {
  claim every body: Size, other: Text {
    @lacks(body, other) == ((old self).lacks(body, other) or (body == number and other == part))
  }

  claim identical(self, Buffer { ..old self, missing: @missing })

  @missing.get_or_insert(number, Set()).add(part)
}

pub fn Buffer.supply(edit self, number: Size, part: Str) {
  claim every body: Size, other: Text {
    @lacks(body, other)
      == ((old self).lacks(body, other) and not (body == number and other == part))
  }

  claim identical(self, Buffer { ..old self, missing: @missing })

  edit parts = @missing.get(number) else return
  parts.swap_remove(part)
}

pub fn Buffer.is_held(self, number: Size) -> Bool {
  claim result == any part: Text { @lacks(number, part) }

  @missing.get(number) is some(parts) and not parts.is_empty()
}

pub fn Buffer.is_held_for(self, number: Size, part: Str) -> Bool {
  claim result == @lacks(number, part)

  @missing.get(number) is some(parts) and parts.has(part)
}

pub fn Buffer.missing_parts(self, number: Size) -> List<Text> {
  claim every part: Text { result.has(part) == @lacks(number, part) }

  if @missing.get(number) is some(parts) { parts.keys().sorted() } else { [] }
}

pub fn Buffer.rush(edit self, number: Size) {
  claim @rushes == old @rushes + [number]
  claim identical(self, Buffer { ..old self, rushes: @rushes, rush_ranks: @rush_ranks })

  if not @rush_ranks.has(number) { @rush_ranks[number] = @rushes.size }
  @rushes.push(number)
}

// A body that was rushed earlier has a lower rank. It's none if the body was never rushed.
pub fn Buffer.rush_rank(self, number: Size) -> Size? {
  claim result == @rushes.find(number)

  @rush_ranks.get(number)
}

// Whether this lane has a front body, and that body lacks no part.
pub spec fn Buffer.can_leave(self, lane: Int) -> Bool {
  0 <= lane < @lanes.size
    and @lanes[lane].bodies.size > 0
    and @has_all_parts(@lanes[lane].bodies[0].number)
}

pub spec fn Buffer.none_can_leave(self) -> Bool {
  every lane in 0..@lanes.size { not @can_leave(lane) }
}

pub fn Buffer.is_available(self, lane: Size) -> Bool {
  claim result == @can_leave(lane)

  lane < @lanes.size and @lanes[lane].bodies.first() is some(front) and not @is_held(front.number)
}

pub fn Buffer.available_lanes(self) -> List<Size> {
  claim every lane: Size { result.has(lane) == @can_leave(lane) }

  List.filled_by(@lanes.size, lane => Size(lane)).filter(lane => @is_available(lane))
}

// The rules that this lane's front body would break if it left now.
pub fn Buffer.breaches(self, lane: Size) -> List<Rule> {
  claim result.is_empty() == not @would_break(lane)

  broken_rules(@rules, @lanes[lane].bodies[0], @released)
}

pub spec fn Buffer.would_break(self, lane: Size) -> Bool {
  any rule in @rules { ends_in_breach(@released + [@lanes[lane].bodies[0]], rule) }
}

// The spec's conditions on a release.
pub spec fn Buffer.may_release(self, lane: Size) -> Bool {
  @can_leave(lane)
    and (not @would_break(lane) or every other in 0..@lanes.size {
      if @can_leave(other) { @would_break(other) }
    })
}

// The lanes that a release may come from: the available ones that keep every spacing rule, or all
// the available ones if none does.
pub fn Buffer.candidates(self) -> List<Size> {
  claim every lane: Size { result.has(lane) == @may_release(lane) }
  claim result.is_empty() == @none_can_leave()

  available = @available_lanes()
  clean = available.filter(lane => @breaches(lane).is_empty())
  if clean.is_empty() { available } else { clean }
}

// No body can leave and none can enter.
pub spec fn Buffer.is_at_rest(self) -> Bool { @is_filled() and @none_can_leave() }

pub spec fn Buffer.has_released_all(self) -> Bool {
  every body in @painted { @released.count_of(body) == 1 }
}

proof fn sizes_tell_if_all_left(buffer: Buffer) {
  claim buffer.has_released_all() == (buffer.released.size == buffer.painted.size)

  if buffer.has_released_all() {
    prove every body in buffer.painted { copies(buffer.released, body.number) >= 1 }

    prove every lane in buffer.lanes { lane.bodies.size == 0 } by {
      if lane.bodies.first() is some(front) {
        prove buffer.lanes.sum(other => copies(other.bodies, front.number)) >= 1
      }
    }
  }
}

pub proof fn none_leaves_twice(buffer: Buffer, count: Size) {
  require count <= buffer.released.size
  claim every body in buffer.released[..count] {
    copies(buffer.released[count..], body.number) == 0
  }
}

// Only a hold can keep a body in a buffer that has come to rest.
pub proof fn all_leave_unless_held(buffer: Buffer) {
  require buffer.lanes.size > 0 and buffer.is_at_rest()
  require every lane in buffer.lanes {
    every body in lane.bodies { buffer.has_all_parts(body.number) }
  }

  claim every body in buffer.painted { copies(buffer.released, body.number) == 1 }
  claim buffer.has_released_all()
}

pub fn Buffer.release(edit self, lane: Size) -> Release {
  proved require @may_release(lane)

  // The front body leaves, and nothing else moves.
  claim result.lane == lane and old @lanes[lane].bodies == [result.body] + @lanes[lane].bodies
  claim @released == old @released + [result.body]
  claim @only_lane_changed(old self, lane)
  claim identical(self, Buffer { ..old self, lanes: @lanes, released: @released })

  // Assembly never gets a body that lacks a part, nor one that it has had before.
  claim every part: Text { not @lacks(result.body.number, part) }
  claim every earlier in old @released { earlier.number != result.body.number }

  // The record names exactly the rules that the sequence now breaks.
  claim result.breaches == @rules.filter(rule => ends_in_breach(@released, rule))
  claim result.is_rushed == @rushes.has(result.body.number)

  // The front body is counted in its lane, so it can't be among those released as well.
  spec number = @lanes[lane].bodies[0].number
  prove copies(@released, number) == 0

  breaches = @breaches(lane)
  body = @lanes[lane].bodies.remove(0)
  @released.push(body)
  is_rushed = @rush_ranks.has(body.number)
  Release { lane, body, breaches, is_rushed }
}
