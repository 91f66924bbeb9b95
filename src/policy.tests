import ./helpers { buffer_of }
import ./spacing { Body }

// The order in which the policy empties these lanes, as far as it can, after the bodies that are
// named in `rushed` have been rushed in turn.
fn order(lanes: [Str], rushed: Str = "") -> Text {
  var buffer = buffer_of(lanes)
  for name in rushed.words() {
    buffer.rush(buffer.painted.find_where(body => body.name == name) else panic("no such body"))
  }

  while choose(buffer, buffer.released.size + 1) is some(lane) { _ = buffer.release(lane) }
  buffer.released.map(body => body.name).join(" ")
}

test "a tie goes to the body that was painted first" { expect order(["a b", "c"]) == "a b c" }

test "the body that's due soonest goes first" {
  expect order(["a:9", "b:4294967295", "c:2", "d:0"]) == "d c a b"
}

test "a late body pulls the ones ahead of it along" {
  expect order(["a:5", "b:40 c:40 d:3"]) == "b c d a"
}

test "a late body at or behind a hold pulls nothing along" {
  expect order(["a:5", "b:9 cH:1 d:1"]) == "a b"
}

test "a lane with a held body waits, unless its front is much more pressing" {
  expect order(["a:9 bH", "c:12"]) == "c a"
  expect order(["a:9 bH", "c:15"]) == "a c"
}

test "options leave early, so that plain bodies are left to go between them" {
  expect order(["a b", "cS", "dS"]) == "cS a b dS"
}

test "no lateness is worth a breach that could be avoided" {
  expect order(["aS:0 bS:0", "c:4294967295 d:4294967295"]) == "aS c d bS"
}

test "a forced breach breaks as few rules as lateness allows" {
  expect order(["aST:1 bST:40", "cS:45"]) == "aST cS bST"
  expect order(["aST:1 bST:2", "cS:45"]) == "aST bST cS"
}

test "nothing is chosen from lanes that are empty or held" { expect order(["", "aH b"]) == "" }

test "a score has a part for each concern" {
  var buffer = buffer_of(["aS", "bST:7 c:5 dH:1"])
  _ = buffer.release(0)
  expect score(buffer, 1, 6) == Score { spacing: 10 - 30, lateness: 2, holds: -5 }
}

test "a rushed body's lane goes until it has left, whatever the points" {
  expect order(["a:0", "b:4294967295 c:4294967295 d"], "c") == "b c a d"
}

test "the body that was rushed first decides, and a second rush changes nothing" {
  expect order(["a:1", "b:2", "c d e"], each("e b a", "e b a b e", "d e b a")) == "c d e b a"
  expect order(["a:1", "b:2", "c d e"], "d b e") == "c d b e a"
}

test "a rush doesn't move a held body, and the next rush or the points then decide" {
  expect order(["a:1", "b", "cH d"], "{each("cH", "d")} b") == "b a"
  expect order(["a", "b:1", "cH d"], each("cH", "d")) == "b a"
}

test "the free bodies ahead of a held and rushed one still go first" {
  expect order(["a:1", "b cH"], "cH") == "b a"
}

test "a rush waits for a spacing rule, unless every front would break one" {
  expect order(["aS bS c", "d:1 e:1 f:1", "g"], "c g") == "aS g d bS c e f"
  expect order(["aS bS", "cS:1"], "bS") == "aS bS cS"
}

test "way is made for the front of a rushed lane, whatever the points" {
  expect order(["aS bST", "cT:0", "d:4294967295 e:4294967295"], "bST") == "aS d e bST cT"
  expect order(["aS bST x", "cT:0", "d:4294967295 e"], "x") == "aS d e bST x cT"
}

test "of the bodies that make way alike, the most points go, and then the oldest" {
  expect order(["aS bST", "cT:0", "d", "e", "f:9"], "bST") == "aS f d bST e cT"
}

test "making way releases no held body, and makes no needless breach" {
  expect order(["aS bST", "cH", "dS:0", "eT"], "bST") == "aS eT bST dS"
}

test "no way is made for a rush in a lane whose front is held" {
  expect order(["aHT", "bT", "c"], "aHT") == "bT c"
}

test "an option that's written twice is shared once" {
  var buffer = buffer_of(["", ""])
  for number in 0..2 {
    buffer.paint(Body { number, name: "{number}", due: 1, options: ["towbar", "towbar"] })
    buffer.enter(number)
  }

  expect shared_options(buffer, 0, 1) == 1
}

test "a rush earns no points" {
  var buffer = buffer_of(["a:3 b:9"])
  before = score(buffer, 0, 1)
  buffer.rush(each(0, 1))
  expect score(buffer, 0, 1) == before
}
