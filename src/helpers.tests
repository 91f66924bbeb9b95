import ./buffer { Buffer }
import ./spacing { Body, Rule }

pub const sunroofs = Rule { option: "sunroof", limit: 1, window: 3 }
pub const towbars = Rule { option: "towbar", limit: 1, window: 2 }

// A buffer under both rules, with a lane of four places for each text. A text lists bodies from the
// front, as in "a:3 bS:9 cH". A name's S is a sunroof, its T a towbar and its H a hold, and the
// number is its due call, which is otherwise 50.
pub fn buffer_of(lanes: [Str]) -> Buffer {
  var buffer = Buffer.new(lanes.map(_ => 4), [sunroofs, towbars])
  for lane, text in lanes {
    for word in text.words() {
      (name, due) = word.cut(':')
      var options = List<Text>()
      if name.has('S') { options.push("sunroof") }
      if name.has('T') { options.push("towbar") }

      number = buffer.painted.size
      due_call = (due else "50").to_int() else panic("a due call is a number")
      buffer.paint(Body { number, name, due: u32(due_call), options })
      buffer.enter(lane)
      if name.has('H') { buffer.hold(number, "seats") }
    }
  }

  buffer
}
