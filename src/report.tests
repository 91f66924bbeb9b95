// Compares whole reports with those of a plain model of the plant and of both controllers. The
// model follows SPEC.md and README.md, and calls nothing of the program's.
import random
import ./handover
import ./shadow { Ending, Lead }
import ./shift

data Car { serial: Int, due: Int, options: List<Text> }
data Spacing { option: Text, limit: Int, window: Int }

type Plant {
  old_leads: Bool,
  capacities: List<Int>,
  rules: List<Spacing>,
  lanes: List<List<Car>>,
  queue: List<Car> = [],
  gone: List<Car> = [],
  holds: List<(Int, Text)> = [],
  rushed: List<Int> = [],  // The cars that were rushed and are still here, from the first.
  painted: Int = 0,
  call: Int = 0,
  gone_before: Int = 0,
  calls_before: Int = 0,
  lines: List<Text> = [],
  breaches: Int = 0,
  lateness: List<Int> = [],
  gains: List<Int> = [],
}

fn Plant.is_held(self, car: Car) -> Bool { @holds.any(hold => hold.0 == car.serial) }

fn Plant.lanes_where(self, test: fn(Int) -> Bool) -> List<Int> {
  List.filled_by(@lanes.size, lane => Int(lane)).filter(test)
}

fn Plant.available(self) -> List<Int> {
  @lanes_where(lane => @lanes[lane].size > 0 and not @is_held(@lanes[lane][0]))
}

fn Plant.broken(self, car: Car) -> List<Spacing> {
  sequence = @gone + [car]
  @rules.filter(rule => {
    count = sequence.last_items(rule.window).count(other => other.options.has(rule.option))
    car.options.has(rule.option) and count > rule.limit
  })
}

fn Plant.fill(edit self) {
  while not @queue.is_empty() {
    open = @lanes_where(lane => @lanes[lane].size < @capacities[lane])
    alike =
      open.filter(lane => @lanes[lane].last() is some(car) and car.options == @queue[0].options)
    lane = alike.first() else (open.min_by(each_lane => @lanes[each_lane].size) else return)
    @lanes[lane].push(@queue.remove(0))
  }
}

// The points for spacing, lateness and holds.
fn Plant.points(self, lane: Int) -> List<Int> {
  cars = @lanes[lane]
  broken = @broken(cars[0])
  spacing = @rules
    .filter(rule => cars[0].options.has(rule.option))
    .sum(rule => if broken.has(rule) { -30 } else { 10 })

  free = cars.find_where(car => @is_held(car)) else cars.size
  lateness = List.filled_by(free, depth => @call + depth - cars[depth].due).max()
  [spacing, lateness else panic("the front is free"), if free < cars.size { -5 } else { 0 }]
}

fn with_sign(n: Int) -> Text { "{if n > 0 { "+" } else { "" }}{n}" }

fn calls(n: Int) -> Text {
  if n == 1 { "1 call" } else { "{n} calls" }
}

fn Plant.answer(edit self) {
  @call += 1
  available = @available()
  if available.is_empty() { return @lines.push("call {@call}: no body can leave") }

  clean = available.filter(lane => @broken(@lanes[lane][0]).is_empty())
  by_age =
    (if clean.is_empty() { available } else { clean }).sorted_by(lane => @lanes[lane][0].serial)
  old_lane = by_age[0]
  wanted = @rushed.flat_map(serial => {
    by_age.filter(lane => @lanes[lane].any(car => car.serial == serial))
  })

  kept_back = @rushed.flat_map(serial => {
    available.filter(lane => @lanes[lane].any(car => car.serial == serial))
  })

  var ranked = by_age.sorted_by(lane => -@points(lane).sum())
  if kept_back.first() is some(first) {
    needed = options.filter(option => @lanes[first][0].options.has(option))
    ranked.sort_by(lane => needed.count(option => @lanes[lane][0].options.has(option)))
  }

  new_lane = wanted.first() else ranked[0]
  chosen = if @old_leads { old_lane } else { new_lane }

  car = copy @lanes[chosen][0]
  late = @call - car.due
  if late > 0 { @lateness.push(late) }
  remark = if late > 0 { ", {calls(late)} late" } else { "" }
  mark = if @rushed.has(car.serial) { ", rushed" } else { "" }
  @lines.push("call {@call}: B{car.serial} from lane {chosen + 1}{remark}{mark}")
  @rushed.retain(serial => serial != car.serial)

  if new_lane != old_lane {
    gain = [0, 1, 2].map(part => @points(new_lane)[part] - @points(old_lane)[part])
    @gains.push(gain.sum())
    @lines.push(
      "  differs: new B{@lanes[new_lane][0].serial}, old B{@lanes[old_lane][0].serial}, "
        + "score {with_sign(gain.sum())} (spacing {with_sign(gain[0])}, "
        + "lateness {with_sign(gain[1])}, holds {with_sign(gain[2])})"
    )
  }

  for rule in @broken(car) {
    @lines.push("  breach: B{car.serial} breaks {rule.option} {rule.limit} in {rule.window}")
    @breaches += 1
  }

  @gone.push(@lanes[chosen].remove(0))
  @fill()
}

fn Plant.rush(edit self, serial: Int) {
  if @gone.any(car => car.serial == serial) {
    @lines.push("too late: B{serial} left before its rush")
  } else {
    @rushed.push_unique(serial)
  }
}

fn Plant.stranded(self, car: Car, place: Str) -> Text {
  parts = @holds.filter(hold => hold.0 == car.serial).map(hold => hold.1).sorted().join(" and ")
  "stranded: B{car.serial} {place}, {if parts == "" { "behind a hold" } else { "held for {parts}" }}"
}

fn Plant.finish(edit self, ending: Ending) -> Text {
  if ending == :drain {
    while not @available().is_empty() { @answer() }

    for at, lane in @lanes {
      @lines.append(lane.map(car => @stranded(car, "in lane {at + 1}")))
    }

    @lines.append(@queue.map(car => @stranded(car, "waiting for a lane")))
  }

  var lines = copy @lines
  if not lines.is_empty() { lines.push("") }

  released = @gone.size - @gone_before
  lines.push("released: {released} of {@painted - @gone_before}")
  lines.push("empty calls: {@call - @calls_before - released}")
  lines.push("breaches: {@breaches}")
  lines.push("late bodies: {@lateness.size}, by {calls(@lateness.sum())} in all")

  overdue = @unreleased().map(car => @call + 1 - car.due).filter(late => late > 0)
  if overdue.size > 0 {
    lines.push("overdue bodies: {overdue.size}, by at least {calls(overdue.sum())} in all")
  }

  lines.push("differing choices: {@gains.size}, scoring {with_sign(@gains.sum())} in all")
  if ending == :hand_over { lines.push("handed over: {@unreleased().size}") }
  lines.join("\n")
}

fn Plant.unreleased(self) -> List<Car> {
  (@lanes.flat_map(lane => copy lane) + @queue).sorted_by(car => car.serial)
}

fn Plant.handover_text(self) -> Text {
  var lines: List<List<Text>> = [["calls {@call}"]]
  for car in @gone { lines.push(["left B{car.serial}"] + car.options) }
  for car in @unreleased() {
    place = @lanes.find_where(lane => lane.has(car)).map(at => "in {at + 1}") else "waiting"
    lines.push(["body B{car.serial} {place} due {car.due}"] + car.options)
  }

  for car in @gone + @unreleased() {
    for (serial, part) in @holds.sorted() {
      if serial == car.serial { lines.push(["hold B{serial} {part}"]) }
    }
  }

  for serial in @rushed { lines.push(["rush B{serial}"]) }

  lines.map(words => words.join(" ") + "\n").join("") + "end\n"
}

const options: List<Text> = ["sunroof", "towbar", "hybrid"]

// The most lanes and rules that a plant may have, and the longest gap that a rule may ask for.
// `head_start` bodies are painted before anything else happens, so that the later lanes are used.
data Scale { lanes: Int, rules: Int, gap: Int, head_start: Int }

const small = Scale { lanes: 5, rules: 4, gap: 4, head_start: 0 }
const large = Scale { lanes: 40, rules: 12, gap: 30, head_start: 90 }

fn random_plant(edit rng: random.Rng, old_leads: Bool, scale: Scale) -> Plant {
  var rules = List<Spacing>()
  capacities = List.filled_by(1 + rng.below(scale.lanes), _ => Int(1 + rng.below(4)))
  for _ in 0..rng.below(scale.rules + 1) {
    limit = 1 + rng.below(2)
    rules.push_unique(Spacing {
      option: options[rng.below(3)],
      limit,
      window: limit + 1 + rng.below(scale.gap),
    })
  }

  Plant { old_leads, capacities, rules, lanes: capacities.map(_ => List<Car>()) }
}

// Goes through made-up events, and returns the shift that tells of them.
fn random_events(edit plant: Plant, edit rng: random.Rng, scale: Scale) -> Text {
  rules = copy plant.rules
  var text = "lanes {plant.capacities.map(capacity => "{capacity}").join(" ")}\n"
  for rule in rules {
    text.add("space {rule.option} {rule.limit} in {rule.window}\n")
  }

  rush_percent = [0, 5, 30][rng.below(3)]
  for event in 0..scale.head_start + rng.below(150) {
    painted = plant.painted
    while painted > 0 and rng.below(100) < rush_percent {
      serial = painted - 1 - rng.below(min(painted, plant.unreleased().size + 3))
      text.add("rush B{serial}\n")
      plant.rush(serial)
    }

    kind = if event < scale.head_start { 0 } else { rng.below(10) }
    if kind < 4 {
      due = if rng.below(20) == 0 { 4294967295 } else { plant.call + rng.below(15) }
      fitted =
        options.filter(option => rules.any(rule => rule.option == option) and rng.below(3) == 0)
      text.add("paint B{painted} due {due} {fitted.join(" ")}\n")
      plant.queue.push(Car { serial: painted, due, options: fitted })
      plant.fill()
      plant.painted += 1
    } else if kind < 7 {
      text.add("call\n")
      plant.answer()
    } else if kind < 8 and painted > 0 {
      serial = painted - 1 - rng.below(min(painted, 8))
      part = if rng.below(2) == 0 { "seats" } else { "harness" }
      if plant.holds.has((serial, part)) { continue }
      text.add("hold B{serial} {part}\n")
      plant.holds.push((serial, part))
      if plant.gone.any(car => car.serial == serial) {
        plant.lines.push("too late: B{serial} left before its hold for {part}")
      }
    } else if not plant.holds.is_empty() {
      (serial, part) = plant.holds.remove(rng.below(plant.holds.size))
      text.add("supply B{serial} {part}\n")
    }
  }

  text
}

// Makes up a shift, and returns its text and the model's report of it.
fn random_shift(seed: u64, old_leads: Bool, scale: Scale) -> (Text, Text) {
  var rng = random.new(seed)
  var plant = random_plant(edit rng, old_leads, scale)
  text = random_events(edit plant, edit rng, scale)
  (text, plant.finish(:drain))
}

test "a random shift's report is the model's" (seed: u64, lead: Lead) {
  (text, expected) = random_shift(seed, lead == :old, small)
  expect render(shadow.run(shift.parse(text), lead)) == expected
}

test "a large plant's report is the model's" {
  lead = each(Lead.all)
  (text, expected) = random_shift(u64(each(0..8)), lead == :old, large)
  expect render(shadow.run(shift.parse(text), lead)) == expected
}

test "a body that breaks three rules has a line for each" {
  rules = "space roof 1 in 2\nspace tow 1 in 2\nspace roof 1 in 3\n"
  text = "lanes 2\n" + rules + "paint A due 9 roof tow\npaint B due 9 tow roof"
  lines = report_lines(shadow.run(shift.parse(text), each(Lead.all)))
  expect lines[..6] == [
    "call 1: A from lane 1",
    "call 2: B from lane 1",
    "  breach: B breaks roof 1 in 2",
    "  breach: B breaks tow 1 in 2",
    "  breach: B breaks roof 1 in 3",
    "",
  ]

  expect lines.has("released: 2 of 2") and lines.has("breaches: 3")
}

test "a large number is printed as plain digits" {
  text = "lanes 1\n" + "call\n".repeat(1233) + "paint A due 0"
  lines = render(shadow.run(shift.parse(text), :new))
  expect lines.contains("A from lane 1, 1234 calls late") and lines.contains("by 1234 calls in all")
}

// The program's report and handover.
fn run_from(from: Str, text: Str, lead: Lead, ending: Ending) -> (Text, Text) {
  outcome = shadow.run(shift.parse(text, from.bytes), lead, ending)
  (render(outcome), handover.render(u32(outcome.calls), outcome.buffer))
}

// The bodies and the calls in a line of the totals, which are 0 if it's left out.
fn total_of(report: Str, label: Str) -> List<Int> {
  line = report.split('\n').first_where(found => found.starts_with(label)) else return [0, 0]
  line.words().filter_map(word => word.trim_suffix(",").to_int())
}

test "each body that missed its due call counts once, as late or overdue" (
  seed: u64,
  lead: Lead,
  ending: Ending,
) {
  (text, _) = random_shift(seed, lead == :old, small)
  outcome = shadow.run(shift.parse(text), lead, ending)
  report = render(outcome)

  // For each body, the calls from its due one on that ended with assembly still waiting for it.
  answers = ["call 0"] + report.lines().filter(line => line.starts_with("call "))
  missed = outcome.buffer.painted.map(body => {
    arrival = answers.find_where(line => line.contains(": {body.name} from")) else answers.size
    max(arrival - Int(body.due), 0)
  })

  (late, overdue) = (total_of(report, "late bodies:"), total_of(report, "overdue bodies:"))
  expect late[0] + overdue[0] == missed.count(count => count > 0)
  expect late[1] + overdue[1] == missed.sum()
}

fn before_totals(report: Str) -> Text {
  (story, totals) = report.cut_text("\n\nreleased: ")
  if totals is none { "" } else { story + "\n" }
}

test "cutting a shift between events changes only the totals" (seed: u64, lead: Lead) {
  (text, expected) = random_shift(seed, lead == :old, small)
  lines = text.lines()
  first_event = 1 + lines.count(line => line.starts_with("space "))
  header = lines[..first_event].join("\n")

  // Some shifts are cut before every event, and others only now and then.
  var rng = random.new(~seed)
  odds = [1, 5, 50][rng.below(3)]
  var from = "calls 0\nend", piece = copy header, story = ""
  for event in lines[first_event..] + [""] {
    if rng.below(odds) == 0 {
      (report, next) = run_from(from, piece, lead, :hand_over)
      story.add(before_totals(report))
      from = next
      piece = copy header
    }

    piece.add("\n{event}")
  }

  expect story + before_totals(run_from(from, piece, lead, :drain).0) == before_totals(expected)
}

// Takes over another plant's cars, in any lanes that have room, and may leave some waiting. Those
// that are still here lose the options that no rule names now.
fn Plant.take_over(edit self, earlier: Plant, edit rng: random.Rng) {
  @painted = earlier.painted
  @holds = earlier.holds
  @rushed = earlier.rushed
  (@gone, @gone_before) = (earlier.gone, earlier.gone.size)
  (@call, @calls_before) = (earlier.call, earlier.call)
  for found in earlier.unreleased() {
    named = found.options.filter(option => @rules.any(rule => rule.option == option))
    car = Car { ..found, options: named }
    open = @lanes_where(lane => @lanes[lane].size < @capacities[lane])
    if @queue.is_empty() and not open.is_empty() and rng.below(10) > 0 {
      @lanes[open[rng.below(open.size)]].push(car)
    } else {
      @queue.push(car)
    }
  }
}

test "as lanes, rules and lead change, each report and handover is the model's" (seed: u64) {
  var rng = random.new(seed)
  var earlier = random_plant(edit rng, false, small)
  for ending in [Ending.hand_over, :hand_over, :drain] {
    lead = Lead.all[rng.below(2)]
    var plant = random_plant(edit rng, lead == :old, small)
    plant.take_over(earlier, edit rng)
    from = plant.handover_text()
    plant.fill()
    text = random_events(edit plant, edit rng, small)
    expected = plant.finish(ending)

    expect run_from(from, text, lead, ending) == (expected, plant.handover_text())
    earlier = plant
  }
}
