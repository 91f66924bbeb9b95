// Checks whole reports, mostly by comparing them with the model's on random shifts.
import random
import ./handover { Handover }
import ./random_shifts { large, random_events, random_plant, random_shift, small, take_over }
import ./shadow { Ending, Lead }
import ./shift

// The program's report and handover.
fn run_shift(from: Str, text: Str, lead: Lead, ending: Ending) -> (Text, Text) {
  outcome = shadow.run(shift.parse(text, from.bytes).shift, lead, ending)
  (render(outcome), handover.render(Handover { calls: u32(outcome.calls), buffer: outcome.buffer }))
}

// The bodies and the calls in a line of the totals, which are 0 if it's left out.
fn total_of(report: Str, label: Str) -> List<Int> {
  line = report.split('\n').first_where(found => found.starts_with(label)) else return [0, 0]
  line.words().filter_map(word => word.trim_suffix(",").to_int())
}

fn before_totals(report: Str) -> Text {
  (story, totals) = report.cut_text("\n\nreleased: ")
  if totals is none { "" } else { story + "\n" }
}

test "a body that breaks three rules has a line for each" {
  rules = "space roof 1 in 2\nspace tow 1 in 2\nspace roof 1 in 3\n"
  text = "lanes 2\n" + rules + "paint A due 9 roof tow\npaint B due 9 tow roof"
  lines = report_lines(shadow.run(shift.parse(text).shift, each(Lead.all)))
  expect lines[..6] == [
    "call 1: A from lane 1",
    "call 2: B from lane 1",
    "  breach: B breaks roof 1 in 2",
    "  breach: B breaks tow 1 in 2",
    "  breach: B breaks roof 1 in 3",
    "",
  ]

  expect lines.has("released: 2 of 2") and lines.has("breaches: 3")
}

test "a large number is printed as plain digits" {
  text = "lanes 1\n" + "call\n".repeat(1233) + "paint A due 0"
  lines = render(shadow.run(shift.parse(text).shift, :new))
  expect lines.contains("A from lane 1, 1234 calls late") and lines.contains("by 1234 calls in all")
}

test "a random shift's report is the model's" (seed: u64, lead: Lead) {
  (text, expected) = random_shift(seed, lead == :old, small)
  expect render(shadow.run(shift.parse(text).shift, lead)) == expected
}

test "a large plant's report is the model's" {
  lead = each(Lead.all)
  (text, expected) = random_shift(u64(each(0..8)), lead == :old, large)
  expect render(shadow.run(shift.parse(text).shift, lead)) == expected
}

test "as lanes, rules and lead change, each report and handover is the model's" (seed: u64) {
  var rng = random.new(seed)
  var earlier = random_plant(edit rng, false, small)
  for ending in [Ending.hand_over, :hand_over, :drain] {
    lead = Lead.all[rng.below(2)]
    var plant = random_plant(edit rng, lead == :old, small)
    take_over(edit plant, earlier, edit rng)
    from = plant.handover_text()
    plant.fill()
    text = random_events(edit plant, edit rng, small)
    expected = plant.finish(ending)

    expect run_shift(from, text, lead, ending) == (expected, plant.handover_text())
    earlier = plant
  }
}

test "each body that missed its due call counts once, as late or overdue" (
  seed: u64,
  lead: Lead,
  ending: Ending,
) {
  (text, _) = random_shift(seed, lead == :old, small)
  outcome = shadow.run(shift.parse(text).shift, lead, ending)
  report = render(outcome)

  // For each body, the calls from its due one on that ended with assembly still waiting for it.
  answers = ["call 0"] + report.lines().filter(line => line.starts_with("call "))
  missed = outcome.buffer.painted.map(body => {
    arrival = answers.find_where(line => line.contains(": {body.name} from")) else answers.size
    max(arrival - Int(body.due), 0)
  })

  (late, overdue) = (total_of(report, "late bodies:"), total_of(report, "overdue bodies:"))
  expect late[0] + overdue[0] == missed.count(count => count > 0)
  expect late[1] + overdue[1] == missed.sum()
}

test "cutting a shift between events changes only the totals" (seed: u64, lead: Lead) {
  (text, expected) = random_shift(seed, lead == :old, small)
  lines = text.lines()
  first_event = 1 + lines.count(line => line.starts_with("space "))
  header = lines[..first_event].join("\n")

  // Some shifts are cut before every event, and others only now and then.
  var rng = random.new(~seed)
  odds = [1, 5, 50][rng.below(3)]
  var from = "calls 0\nend", piece = copy header, story = ""
  for event in lines[first_event..] + [""] {
    if rng.below(odds) == 0 {
      (report, next) = run_shift(from, piece, lead, :hand_over)
      story.add(before_totals(report))
      from = next
      piece = copy header
    }

    piece.add("\n{event}")
  }

  expect story + before_totals(run_shift(from, piece, lead, :drain).0) == before_totals(expected)
}
