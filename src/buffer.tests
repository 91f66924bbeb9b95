import ./helpers { buffer_of, sunroofs, towbars }

test "bodies leave a lane in the order that they entered" {
  var buffer = buffer_of(["a b", "c"])
  expect [0, 1, 0].map(lane => buffer.release(lane).body.name) == ["a", "c", "b"]
  expect buffer.candidates().is_empty()
}

test "a full lane has no room, and nor has one that doesn't exist" {
  buffer = buffer_of(["a b c d", "e f g"])
  expect [0, 1, 2].map(lane => buffer.has_room(lane)) == [false, true, false]
}

test "a held body blocks its lane until its last part comes" {
  var buffer = buffer_of(["aH b", "c"])
  buffer.hold(0, "harness")
  expect buffer.candidates() == [1] and buffer.missing_parts(0) == ["harness", "seats"]

  buffer.supply(0, "seats")
  expect buffer.candidates() == [1]

  buffer.supply(0, "harness")
  expect buffer.candidates() == [0, 1] and buffer.missing_parts(0).is_empty()
}

test "a front that would break a rule waits while another wouldn't" {
  var buffer = buffer_of(["aS bS", "c", "dS"])
  expect buffer.release(0).breaches.is_empty()
  expect buffer.candidates() == [1]
}

test "rules are broken when the only clean bodies are held or not at a front" {
  var buffer = buffer_of(["aST bST c", "dH", "eT"])
  _ = buffer.release(0)
  expect buffer.candidates() == [0, 2]
  expect buffer.release(0).breaches == [sunroofs, towbars]
}

test "only the rushed body's own release is marked" {
  var buffer = buffer_of(["a b c"])
  buffer.rush(1)
  expect [0, 0, 0].map(lane => buffer.release(lane).is_rushed) == [false, true, false]
}
