// A slow, plain model of the plant and of both controllers, for report.tests. It follows SPEC.md
// and README.md, and calls nothing of the program's, so that one slip can't change both.
import ./shadow { Ending }

pub const options: List<Text> = ["sunroof", "towbar", "hybrid"]

pub data Car { serial: Int, due: Int, options: List<Text> }
pub data Spacing { option: Text, limit: Int, window: Int }

// What the report of this shift has to say so far.
pub data Story {
  lines: List<Text> = [],
  breaches: Int = 0,
  lateness: List<Int> = [],
  gains: List<Int> = [],
}

pub data Plant {
  old_leads: Bool,
  capacities: List<Int>,
  rules: List<Spacing>,
  lanes: List<List<Car>>,
  queue: List<Car> = [],
  gone: List<Car> = [],
  holds: List<(Int, Text)> = [],
  rushed: List<Int> = [],  // The cars that were rushed and are still here, from the first.
  painted: Int = 0,
  call: Int = 0,
  gone_before: Int = 0,
  calls_before: Int = 0,
  story: Story = Story {},
}

fn Plant.is_held(self, car: Car) -> Bool { @holds.any(hold => hold.0 == car.serial) }

fn Plant.has_gone(self, serial: Int) -> Bool { @gone.any(car => car.serial == serial) }

pub fn Plant.unreleased(self) -> List<Car> {
  (@lanes.flat_map(lane => copy lane) + @queue).sorted_by(car => car.serial)
}

pub fn Plant.lanes_where(self, test: fn(Int) -> Bool) -> List<Int> {
  List.filled_by(@lanes.size, lane => Int(lane)).filter(test)
}

fn Plant.available(self) -> List<Int> {
  @lanes_where(lane => @lanes[lane].size > 0 and not @is_held(@lanes[lane][0]))
}

fn Plant.broken(self, car: Car) -> List<Spacing> {
  sequence = @gone + [car]
  @rules.filter(rule => {
    count = sequence.last_items(rule.window).count(other => other.options.has(rule.option))
    car.options.has(rule.option) and count > rule.limit
  })
}

pub fn Plant.fill(edit self) {
  while not @queue.is_empty() {
    open = @lanes_where(lane => @lanes[lane].size < @capacities[lane])
    alike =
      open.filter(lane => @lanes[lane].last() is some(car) and car.options == @queue[0].options)
    lane = alike.first() else (open.min_by(each_lane => @lanes[each_lane].size) else return)
    @lanes[lane].push(@queue.remove(0))
  }
}

// The points for spacing, lateness and holds.
fn Plant.points(self, lane: Int) -> List<Int> {
  cars = @lanes[lane]
  broken = @broken(cars[0])
  spacing = @rules
    .filter(rule => cars[0].options.has(rule.option))
    .sum(rule => if broken.has(rule) { -30 } else { 10 })

  free = cars.find_where(car => @is_held(car)) else cars.size
  lateness = List.filled_by(free, depth => @call + depth - cars[depth].due).max()
  [spacing, lateness else panic("the front is free"), if free < cars.size { -5 } else { 0 }]
}

// The lanes that either controller may choose, from the one with the oldest front.
fn Plant.allowed(self) -> List<Int> {
  available = @available()
  clean = available.filter(lane => @broken(@lanes[lane][0]).is_empty())
  (if clean.is_empty() { available } else { clean }).sorted_by(lane => @lanes[lane][0].serial)
}

fn Plant.with_earliest_rush(self, lanes: [Int]) -> Int? {
  @rushed
    .flat_map(serial => lanes.filter(lane => @lanes[lane].any(car => car.serial == serial)))
    .first()
}

fn Plant.old_choice(self) -> Int { @allowed()[0] }

fn Plant.new_choice(self) -> Int {
  allowed = @allowed()
  if @with_earliest_rush(allowed) is some(rushed) { return rushed }

  var ranked = allowed.sorted_by(lane => -@points(lane).sum())
  if @with_earliest_rush(@available()) is some(kept_back) {
    needed = options.filter(option => @lanes[kept_back][0].options.has(option))
    ranked.sort_by(lane => needed.count(option => @lanes[lane][0].options.has(option)))
  }

  ranked[0]
}

pub fn Plant.answer(edit self) {
  @call += 1
  if @available().is_empty() { return @story.tell_empty_call(@call) }

  (new_lane, old_lane) = (@new_choice(), @old_choice())
  chosen = if @old_leads { old_lane } else { new_lane }
  car = copy @lanes[chosen][0]

  @story.tell_release(@call, car, chosen, is_rushed: @rushed.has(car.serial))
  if new_lane != old_lane {
    gain = [0, 1, 2].map(part => @points(new_lane)[part] - @points(old_lane)[part])
    @story.tell_difference(@lanes[new_lane][0], @lanes[old_lane][0], gain)
  }

  for rule in @broken(car) { @story.tell_breach(car, rule) }

  @rushed.retain(serial => serial != car.serial)
  @gone.push(@lanes[chosen].remove(0))
  @fill()
}

pub fn Plant.paint(edit self, due: Int, fitted: List<Text>) {
  @queue.push(Car { serial: @painted, due, options: fitted })
  @painted += 1
  @fill()
}

pub fn Plant.hold(edit self, serial: Int, part: Text) {
  @holds.push((serial, part))
  if @has_gone(serial) { @story.tell_too_late(serial, "hold for {part}") }
}

pub fn Plant.rush(edit self, serial: Int) {
  if @has_gone(serial) { @story.tell_too_late(serial, "rush") } else { @rushed.push_unique(serial) }
}

fn with_sign(n: Int) -> Text { "{if n > 0 { "+" } else { "" }}{n}" }

fn calls(n: Int) -> Text {
  if n == 1 { "1 call" } else { "{n} calls" }
}

fn Story.tell_empty_call(edit self, call: Int) { @lines.push("call {call}: no body can leave") }

fn Story.tell_release(edit self, call: Int, car: Car, lane: Int, is_rushed: Bool) {
  late = call - car.due
  if late > 0 { @lateness.push(late) }
  remark = if late > 0 { ", {calls(late)} late" } else { "" }
  mark = if is_rushed { ", rushed" } else { "" }
  @lines.push("call {call}: B{car.serial} from lane {lane + 1}{remark}{mark}")
}

fn Story.tell_difference(edit self, new_car: Car, old_car: Car, gain: [Int]) {
  @gains.push(gain.sum())
  @lines.push(
    "  differs: new B{new_car.serial}, old B{old_car.serial}, "
      + "score {with_sign(gain.sum())} (spacing {with_sign(gain[0])}, "
      + "lateness {with_sign(gain[1])}, holds {with_sign(gain[2])})"
  )
}

fn Story.tell_breach(edit self, car: Car, rule: Spacing) {
  @breaches += 1
  @lines.push("  breach: B{car.serial} breaks {rule.option} {rule.limit} in {rule.window}")
}

fn Story.tell_too_late(edit self, serial: Int, event: Str) {
  @lines.push("too late: B{serial} left before its {event}")
}

fn Plant.stranded(self, car: Car, place: Str) -> Text {
  parts = @holds.filter(hold => hold.0 == car.serial).map(hold => hold.1).sorted().join(" and ")
  "stranded: B{car.serial} {place}, {if parts == "" { "behind a hold" } else { "held for {parts}" }}"
}

fn Plant.stranded_lines(self) -> List<Text> {
  var lines = List<Text>()
  for at, lane in @lanes {
    lines.append(lane.map(car => @stranded(car, "in lane {at + 1}")))
  }

  lines + @queue.map(car => @stranded(car, "waiting for a lane"))
}

fn Plant.totals(self, ending: Ending) -> List<Text> {
  released = @gone.size - @gone_before
  var lines: List<Text> = [
    "released: {released} of {@painted - @gone_before}",
    "empty calls: {@call - @calls_before - released}",
    "breaches: {@story.breaches}",
    "late bodies: {@story.lateness.size}, by {calls(@story.lateness.sum())} in all",
  ]

  overdue = @unreleased().map(car => @call + 1 - car.due).filter(late => late > 0)
  if overdue.size > 0 {
    lines.push("overdue bodies: {overdue.size}, by at least {calls(overdue.sum())} in all")
  }

  gains = @story.gains
  lines.push("differing choices: {gains.size}, scoring {with_sign(gains.sum())} in all")
  if ending == :hand_over { lines.push("handed over: {@unreleased().size}") }
  lines
}

// Ends the shift, and returns its report.
pub fn Plant.finish(edit self, ending: Ending) -> Text {
  if ending == :drain {
    while not @available().is_empty() { @answer() }
    @story.lines.append(@stranded_lines())
  }

  var lines = copy @story.lines
  if not lines.is_empty() { lines.push("") }
  (lines + @totals(ending)).join("\n")
}

pub fn Plant.handover_text(self) -> Text {
  var lines: List<List<Text>> = [["calls {@call}"]]
  for car in @gone { lines.push(["left B{car.serial}"] + car.options) }
  for car in @unreleased() {
    place = @lanes.find_where(lane => lane.has(car)).map(at => "in {at + 1}") else "waiting"
    lines.push(["body B{car.serial} {place} due {car.due}"] + car.options)
  }

  for car in @gone + @unreleased() {
    for (serial, part) in @holds.sorted() {
      if serial == car.serial { lines.push(["hold B{serial} {part}"]) }
    }
  }

  for serial in @rushed { lines.push(["rush B{serial}"]) }

  lines.map(words => words.join(" ") + "\n").join("") + "end\n"
}
