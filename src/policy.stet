// The new choice of which body goes to assembly. The buffer says which lanes are allowed, and this
// module weighs them.
import ./buffer { Buffer }

// A point is worth one call of lateness.
const points_per_kept_rule = 10
const points_per_breach = 30
const points_per_blocked_lane = 5

// What a release is worth, in points. More is better.
pub data Score { spacing: Int, lateness: Int, holds: Int }

pub fn Score.total(self) -> Int { @spacing + @lateness + @holds }

pub fn Score.minus(self, other: Score) -> Score {
  Score {
    spacing: @spacing - other.spacing,
    lateness: @lateness - other.lateness,
    holds: @holds - other.holds,
  }
}

// Bodies with options should leave whenever there's room for them. Otherwise they collect at the
// fronts of the lanes, until nothing else is left and a breach is forced.
fn spacing_points(buffer: Buffer, lane: Size) -> Int {
  front = buffer.lanes[lane].bodies[0]
  applying = buffer.rules.count(rule => front.options.has(rule.option))
  broken = buffer.breaches(lane).size
  (applying - broken) * points_per_kept_rule - broken * points_per_breach
}

// How late the lane's most pressing body would be if the lane had every call from now on. It's
// negative if they all have time to spare. No release helps a body at or behind a hold.
fn lateness_points(buffer: Buffer, lane: Size, call: Size) -> Int {
  bodies = buffer.lanes[lane].bodies
  var worst = call - Int(bodies[0].due)
  for depth, body in bodies {
    if buffer.is_held(body.number) { break }
    worst = max(worst, call + depth - Int(body.due))
  }

  worst
}

// Lane entry doesn't look at holds, so room that's made in a lane with a held body would trap a new
// body behind it.
fn hold_points(buffer: Buffer, lane: Size) -> Int {
  is_blocked = buffer.lanes[lane].bodies.any(body => buffer.is_held(body.number))
  if is_blocked { -points_per_blocked_lane } else { 0 }
}

// Scores the release of this lane's front body at this call.
pub fn score(buffer: Buffer, lane: Size, call: Size) -> Score {
  require buffer.is_available(lane)

  Score {
    spacing: spacing_points(buffer, lane),
    lateness: lateness_points(buffer, lane, call),
    holds: hold_points(buffer, lane),
  }
}

// Whether one of these bodies is in the lane.
spec fn has_any(buffer: Buffer, lane: Size, numbers: [Size]) -> Bool {
  any body in buffer.lanes[lane].bodies { numbers.has(body.number) }
}

// A rush is free if its lane's front isn't held, even though the rushed body itself may be.
spec fn has_free_rush(buffer: Buffer, lane: Size) -> Bool {
  buffer.can_leave(lane) and has_any(buffer, lane, buffer.rushes)
}

// Whether this lane has a free rush, and no other has an earlier one.
spec fn has_first_free_rush(buffer: Buffer, first: Size) -> Bool {
  has_free_rush(buffer, first) and every count in 0..=buffer.rushes.size {
    every lane in 0..buffer.lanes.size {
      if buffer.can_leave(lane) and has_any(buffer, lane, buffer.rushes[..count]) {
        has_any(buffer, first, buffer.rushes[..count])
      }
    }
  }
}

// The lowest rush rank of the lane's bodies, if any was rushed.
fn earliest_rush_in(buffer: Buffer, lane: Size) -> Size? {
  claim (result is not none) == has_any(buffer, lane, buffer.rushes)
  claim if result is some(rank) { rank < buffer.rushes.size }
  claim every count in 0..=buffer.rushes.size {
    (result is some(rank) and rank < count) == has_any(buffer, lane, buffer.rushes[..count])
  }

  var earliest: Size? = none
  for body in buffer.lanes[lane].bodies {
    if buffer.rush_rank(body.number) is some(rank) { earliest = min(earliest else rank, rank) }
  }

  earliest
}

// A lane with a free rush, and the rank of its earliest one.
data FreeRush { lane: Size, rank: Size }

// The lanes that have a free rush, from the one with the earliest.
fn lanes_by_free_rush(buffer: Buffer) -> List<Size> {
  claim every lane: Size { result.has(lane) == has_free_rush(buffer, lane) }
  claim every count in 0..=buffer.rushes.size {
    every at, lane in result {
      if has_any(buffer, lane, buffer.rushes[..count]) {
        every earlier in result[..at] { has_any(buffer, earlier, buffer.rushes[..count]) }
      }
    }
  }

  var rushes = buffer.available_lanes().filter_map(lane => {
    earliest_rush_in(buffer, lane).map(rank => FreeRush { lane, rank })
  })

  rushes.sort_by_int(rush => rush.rank)
  rushes.map(rush => rush.lane)
}

// The first of these lanes that's allowed. It uses a Set, since a plant may have many lanes.
fn first_allowed(lanes: [Size], allowed: [Size]) -> Size? {
  if lanes.is_empty() { return none }
  lookup = Set.of(allowed)
  lanes.first_where(lane => lookup.has(lane))
}

// How many different options the fronts of these lanes have in common.
fn shared_options(buffer: Buffer, lane: Size, other: Size) -> Size {
  others = buffer.lanes[other].bodies[0].options
  Set.of(buffer.lanes[lane].bodies[0].options).count(option => others.has(option))
}

// Those of these lanes whose fronts share the fewest options with the front that's kept back.
fn least_in_the_way(buffer: Buffer, lanes: [Size], kept_back: Size) -> List<Size> {
  claim result.is_empty() == lanes.is_empty()
  claim every least in result {
    lanes.has(least) and every lane in lanes {
      more = shared_options(buffer, lane, kept_back) - shared_options(buffer, least, kept_back)
      if result.has(lane) { more == 0 } else { more > 0 }
    }
  }

  counted = lanes.map(lane => (shared_options(buffer, lane, kept_back), lane))
  (fewest, _) = counted.min() else return []
  counted.filter_map(((count, lane)) => if count == fewest { some(lane) } else { none })
}

// The one of these lanes with the most points, or in a tie, the one whose front was painted first.
fn most_points(buffer: Buffer, lanes: [Size], call: Size) -> Size? {
  claim (result is none) == lanes.is_empty()
  claim if result is some(best) {
    lanes.has(best) and every lane in lanes {
      score(buffer, lane, call).total() <= score(buffer, best, call).total()
    }
  }

  lanes.min_by(lane => (-score(buffer, lane, call).total(), buffer.lanes[lane].bodies[0].number))
}

// Chooses one of the lanes that the holds and the spacing rules allow, in the three steps that
// README.md gives: a rush, making way, and points.
pub fn choose(buffer: Buffer, call: Size) -> Size? {
  claim if result is some(lane) { buffer.may_release(lane) }
  claim (result is none) == buffer.none_can_leave()

  // However few of the earliest rushes are counted, no allowed lane that has one is passed over for
  // a lane that has none.
  claim if result is some(chosen) {
    every count in 0..=buffer.rushes.size {
      every lane in 0..buffer.lanes.size {
        if buffer.may_release(lane) and has_any(buffer, lane, buffer.rushes[..count]) {
          has_any(buffer, chosen, buffer.rushes[..count])
        }
      }
    }
  }

  // While spacing keeps every rush back, the choice is as little in the first one's way as it can
  // be, and points only break a tie.
  spec is_any_rush_free = any lane in 0..buffer.lanes.size { has_free_rush(buffer, lane) }
  claim if result is some(chosen) and is_any_rush_free and not has_free_rush(buffer, chosen) {
    any rushed in 0..buffer.lanes.size {
      has_first_free_rush(buffer, rushed) and every lane in 0..buffer.lanes.size {
        if buffer.may_release(lane) {
          (shared_options(buffer, chosen, rushed), -score(buffer, chosen, call).total())
            <= (shared_options(buffer, lane, rushed), -score(buffer, lane, call).total())
        }
      }
    }
  }

  // Only a rush can outweigh the points.
  claim if result is some(chosen) and not is_any_rush_free {
    every lane in 0..buffer.lanes.size {
      if buffer.may_release(lane) {
        score(buffer, lane, call).total() <= score(buffer, chosen, call).total()
      }
    }
  }

  var allowed = buffer.candidates()
  rushed_lanes = lanes_by_free_rush(buffer)

  // 1. The earliest rush in an allowed lane decides.
  if first_allowed(rushed_lanes, allowed) is some(lane) { return lane }

  // 2. Spacing rules are keeping back any free rushes, so way is made for the earliest.
  if rushed_lanes.first() is some(kept_back) {
    prove has_first_free_rush(buffer, kept_back)
    allowed = least_in_the_way(buffer, allowed, kept_back)
  }

  // 3. The points decide among the lanes that are left.
  most_points(buffer, allowed, call)
}
