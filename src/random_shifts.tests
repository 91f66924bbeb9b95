// Makes up plants and shifts, and takes the model through each event as it's drawn.
import random
import ./model { Car, Plant, Spacing, options }

// The most lanes and rules that a plant may have, and the longest gap that a rule may ask for.
// `head_start` bodies are painted before anything else happens, so that the later lanes are used.
pub data Scale { lanes: Int, rules: Int, gap: Int, head_start: Int }

pub const small = Scale { lanes: 5, rules: 4, gap: 4, head_start: 0 }
pub const large = Scale { lanes: 40, rules: 12, gap: 30, head_start: 90 }

pub fn random_plant(edit rng: random.Rng, old_leads: Bool, scale: Scale) -> Plant {
  var rules = List<Spacing>()
  capacities = List.filled_by(1 + rng.below(scale.lanes), _ => Int(1 + rng.below(4)))
  for _ in 0..rng.below(scale.rules + 1) {
    limit = 1 + rng.below(2)
    rules.push_unique(Spacing {
      option: options[rng.below(3)],
      limit,
      window: limit + 1 + rng.below(scale.gap),
    })
  }

  Plant { old_leads, capacities, rules, lanes: capacities.map(_ => List<Car>()) }
}

// Goes through made-up events, and returns the shift that tells of them.
pub fn random_events(edit plant: Plant, edit rng: random.Rng, scale: Scale) -> Text {
  rules = copy plant.rules
  var text = "lanes {plant.capacities.map(capacity => "{capacity}").join(" ")}\n"
  for rule in rules {
    text.add("space {rule.option} {rule.limit} in {rule.window}\n")
  }

  rush_percent = [0, 5, 30][rng.below(3)]
  for event in 0..scale.head_start + rng.below(150) {
    painted = plant.painted
    while painted > 0 and rng.below(100) < rush_percent {
      serial = painted - 1 - rng.below(min(painted, plant.unreleased().size + 3))
      text.add("rush B{serial}\n")
      plant.rush(serial)
    }

    kind = if event < scale.head_start { 0 } else { rng.below(10) }
    if kind < 4 {
      due = if rng.below(20) == 0 { 4294967295 } else { plant.call + rng.below(15) }
      fitted =
        options.filter(option => rules.any(rule => rule.option == option) and rng.below(3) == 0)
      text.add("paint B{painted} due {due} {fitted.join(" ")}\n")
      plant.paint(due, fitted)
    } else if kind < 7 {
      text.add("call\n")
      plant.answer()
    } else if kind < 8 and painted > 0 {
      serial = painted - 1 - rng.below(min(painted, 8))
      part = if rng.below(2) == 0 { "seats" } else { "harness" }
      if plant.holds.has((serial, part)) { continue }
      text.add("hold B{serial} {part}\n")
      plant.hold(serial, part)
    } else if not plant.holds.is_empty() {
      (serial, part) = plant.holds.remove(rng.below(plant.holds.size))
      text.add("supply B{serial} {part}\n")
    }
  }

  text
}

// Makes up a shift, and returns its text and the model's report of it.
pub fn random_shift(seed: u64, old_leads: Bool, scale: Scale) -> (Text, Text) {
  var rng = random.new(seed)
  var plant = random_plant(edit rng, old_leads, scale)
  text = random_events(edit plant, edit rng, scale)
  (text, plant.finish(:drain))
}

// Takes over another plant's cars, in any lanes that have room, and may leave some waiting. Those
// that are still here lose the options that no rule names now.
pub fn take_over(edit plant: Plant, earlier: Plant, edit rng: random.Rng) {
  plant.painted = earlier.painted
  plant.holds = earlier.holds
  plant.rushed = earlier.rushed
  (plant.gone, plant.gone_before) = (earlier.gone, earlier.gone.size)
  (plant.call, plant.calls_before) = (earlier.call, earlier.call)
  for found in earlier.unreleased() {
    named = found.options.filter(option => plant.rules.any(rule => rule.option == option))
    car = Car { ..found, options: named }
    open = plant.lanes_where(lane => plant.lanes[lane].size < plant.capacities[lane])
    if plant.queue.is_empty() and not open.is_empty() and rng.below(10) > 0 {
      plant.lanes[open[rng.below(open.size)]].push(car)
    } else {
      plant.queue.push(car)
    }
  }
}
