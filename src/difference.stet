// Scores a call at which the two controllers chose different lanes.
import ./buffer { Buffer }
import ./policy { Score }
import ./spacing { Body }

pub data Choice { lane: Size, body: Body }

// `gain` is the new choice's score less the old one's, in the state that both chose from.
pub data Difference { new_choice: Choice, old_choice: Choice, gain: Score }

// A difference is recorded just when the lanes differ. It has both choices, and each part of the
// new one's score less the old one's.
pub spec fn is_scored(
  difference: Difference?,
  buffer: Buffer,
  call: Size,
  new_lane: Size,
  old_lane: Size,
) -> Bool {
  found = difference else return new_lane == old_lane
  new_lane != old_lane
    and is_front(found.new_choice, buffer, new_lane)
    and is_front(found.old_choice, buffer, old_lane)
    and is_gain(
      found.gain,
      policy.score(buffer, new_lane, call),
      policy.score(buffer, old_lane, call),
    )
}

spec fn is_gain(gain: Score, new_score: Score, old_score: Score) -> Bool {
  gain.spacing == new_score.spacing - old_score.spacing
    and gain.lateness == new_score.lateness - old_score.lateness
    and gain.holds == new_score.holds - old_score.holds
}

spec fn is_front(choice: Choice, buffer: Buffer, lane: Size) -> Bool {
  choice.lane == lane and buffer.can_leave(lane) and choice.body == buffer.lanes[lane].bodies[0]
}

pub fn compare(buffer: Buffer, call: Size, new_lane: Size, old_lane: Size) -> Difference? {
  claim is_scored(result, buffer, call, new_lane, old_lane)

  if new_lane == old_lane { return none }

  Difference {
    new_choice: Choice { lane: new_lane, body: buffer.lanes[new_lane].bodies[0] },
    old_choice: Choice { lane: old_lane, body: buffer.lanes[old_lane].bodies[0] },
    gain: policy.score(buffer, new_lane, call).minus(policy.score(buffer, old_lane, call)),
  }
}
