// The new choice of which body goes to assembly. The buffer says which lanes are allowed, and this
// module weighs them.
import ./buffer { Buffer }

// A point is worth one call of lateness.
const points_per_kept_rule = 10
const points_per_breach = 30
const points_per_blocked_lane = 5

// What a release is worth, in points. More is better.
pub data Score { spacing: Int, lateness: Int, holds: Int }

pub fn Score.total(self) -> Int { @spacing + @lateness + @holds }

pub fn Score.minus(self, other: Score) -> Score {
  Score {
    spacing: @spacing - other.spacing,
    lateness: @lateness - other.lateness,
    holds: @holds - other.holds,
  }
}

// Bodies with options should leave whenever there's room for them. Otherwise they collect at the
// fronts of the lanes, until nothing else is left and a breach is forced.
fn spacing_points(buffer: Buffer, lane: Size) -> Int {
  front = buffer.lanes[lane].bodies[0]
  applying = buffer.rules.count(rule => front.options.has(rule.option))
  broken = buffer.breaches(lane).size
  (applying - broken) * points_per_kept_rule - broken * points_per_breach
}

// How late the lane's most pressing body would be if the lane had every call from now on. It's
// negative if they all have time to spare. No release helps a body at or behind a hold.
fn lateness_points(buffer: Buffer, lane: Size, call: Size) -> Int {
  bodies = buffer.lanes[lane].bodies
  var worst = call - Int(bodies[0].due)
  for depth, body in bodies {
    if buffer.is_held(body.number) { break }
    worst = max(worst, call + depth - Int(body.due))
  }

  worst
}

// Lane entry doesn't look at holds, so room that's made in a lane with a held body would trap a new
// body behind it.
fn hold_points(buffer: Buffer, lane: Size) -> Int {
  is_blocked = buffer.lanes[lane].bodies.any(body => buffer.is_held(body.number))
  if is_blocked { -points_per_blocked_lane } else { 0 }
}

// Scores the release of this lane's front body at this call.
pub fn score(buffer: Buffer, lane: Size, call: Size) -> Score {
  require buffer.is_available(lane)

  Score {
    spacing: spacing_points(buffer, lane),
    lateness: lateness_points(buffer, lane, call),
    holds: hold_points(buffer, lane),
  }
}

// Whether one of these bodies is in the lane.
spec fn has_any(buffer: Buffer, lane: Size, numbers: [Size]) -> Bool {
  any body in buffer.lanes[lane].bodies { numbers.has(body.number) }
}

// The rank of the lane's earliest rush. A lane that has none comes after all those that do.
fn rush_rank(buffer: Buffer, lane: Size) -> Size {
  claim result <= buffer.rushes.size
  claim (result < buffer.rushes.size) == has_any(buffer, lane, buffer.rushes)
  claim every count in 0..=buffer.rushes.size {
    (result < count) == has_any(buffer, lane, buffer.rushes[..count])
  }

  var earliest = buffer.rushes.size
  for body in buffer.lanes[lane].bodies {
    if buffer.rush_rank(body.number) is some(rank) { earliest = min(earliest, rank) }
  }

  earliest
}

// The one of these lanes that has the earliest rush, if any has a rush.
fn first_rushed(buffer: Buffer, lanes: [Size]) -> Size? {
  first = try lanes.min_by(lane => rush_rank(buffer, lane))
  if rush_rank(buffer, first) < buffer.rushes.size { first } else { none }
}

// Whether this lane has a rush and its front isn't held.
spec fn is_wanted(buffer: Buffer, lane: Size) -> Bool {
  buffer.can_leave(lane) and has_any(buffer, lane, buffer.rushes)
}

spec fn is_wanted_first(buffer: Buffer, first: Size) -> Bool {
  is_wanted(buffer, first) and every count in 0..=buffer.rushes.size {
    every lane in 0..buffer.lanes.size {
      if buffer.can_leave(lane) and has_any(buffer, lane, buffer.rushes[..count]) {
        has_any(buffer, first, buffer.rushes[..count])
      }
    }
  }
}

// How many different options the fronts of these lanes have in common.
fn shared_options(buffer: Buffer, lane: Size, other: Size) -> Size {
  others = buffer.lanes[other].bodies[0].options
  Set.of(buffer.lanes[lane].bodies[0].options).count(option => others.has(option))
}

// The allowed lane with the earliest rush, or else the one that's least in the way of a rush that
// spacing keeps back. After that the best score goes, and then the body that was painted first.
pub fn choose(buffer: Buffer, call: Size) -> Size? {
  claim if result is some(lane) { buffer.may_release(lane) }
  claim (result is none) == buffer.none_can_leave()

  // However few of the earliest rushes are counted, no allowed lane that has one is passed over for
  // a lane that has none.
  claim if result is some(chosen) {
    every count in 0..=buffer.rushes.size {
      every lane in 0..buffer.lanes.size {
        if buffer.may_release(lane) and has_any(buffer, lane, buffer.rushes[..count]) {
          has_any(buffer, chosen, buffer.rushes[..count])
        }
      }
    }
  }

  // While spacing keeps every rush back, the choice is as little in the first one's way as it can
  // be, and points only break a tie.
  spec has_rush = any lane in 0..buffer.lanes.size { is_wanted(buffer, lane) }
  claim if result is some(chosen) and has_rush and not is_wanted(buffer, chosen) {
    any wanted in 0..buffer.lanes.size {
      is_wanted_first(buffer, wanted) and every lane in 0..buffer.lanes.size {
        if buffer.may_release(lane) {
          (shared_options(buffer, chosen, wanted), -score(buffer, chosen, call).total())
            <= (shared_options(buffer, lane, wanted), -score(buffer, lane, call).total())
        }
      }
    }
  }

  // Only a rush can outweigh the points.
  claim if result is some(chosen) and not has_rush {
    every lane in 0..buffer.lanes.size {
      if buffer.may_release(lane) {
        score(buffer, lane, call).total() <= score(buffer, chosen, call).total()
      }
    }
  }

  allowed = buffer.candidates()
  wanted = first_rushed(buffer, buffer.available_lanes())
  prove if wanted is some(lane) { is_wanted_first(buffer, lane) } else { not has_rush }
  if wanted is not none and first_rushed(buffer, allowed) is some(lane) { return lane }

  allowed.min_by(lane => {
    in_the_way = if wanted is some(other) { shared_options(buffer, lane, other) } else { 0 }
    points = score(buffer, lane, call).total()
    (in_the_way, -points, buffer.lanes[lane].bodies[0].number)
  })
}
