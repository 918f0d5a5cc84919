// Random reports, most of which can't be true, against a plain count of what goes in and comes out.
import lineage { Event, History, ReportError }
import random

// An event, with the parts that go into it and come out of it.
data Drawn { event: Event, inputs: List<Int>, outputs: List<Int> }

fn random_part(edit rng: random.Rng) -> Int {
  parts = [0, 1, 2, -1, Int.min_value(), Int.max_value()]
  parts[rng.below(parts.size)]
}

fn random_event(edit rng: random.Rng) -> Drawn {
  (a, b) = (random_part(edit rng), random_part(edit rng))
  several = List.filled_by(rng.below(4), _ => random_part(edit rng))
  role: Text = if rng.below(2) == 0 { "" } else { "side" }
  match rng.below(8) {
    0 | 1 => Drawn { event: :created(a, role), inputs: [], outputs: [a] }
    2 => Drawn { event: :changed(a, b), inputs: [a], outputs: [b] }
    3 => Drawn {
      event: :split(a, several.map(part => (part, role))),
      inputs: [a],
      outputs: several,
    }
    4 => Drawn { event: :merged(several, a), inputs: several, outputs: [a] }
    5 => Drawn { event: :removed(a), inputs: [a], outputs: [] }
    6 => Drawn { event: :generated(several, a, role), inputs: [], outputs: [a] }
    else => Drawn { event: :renumbered(a, b), inputs: [a], outputs: [b] }
  }
}

fn parts_after(parts: [Int], report: [Drawn]) -> List<Int> {
  idle = parts.filter(part => not report.any(drawn => drawn.inputs.has(part)))
  (idle + report.flat_map(drawn => drawn.outputs)).sorted()
}

// Every complaint that would be true of the report.
fn faults(parts: [Int], report: [Drawn]) -> List<ReportError> {
  (inputs, after) = (report.flat_map(drawn => drawn.inputs), parts_after(parts, report))
  var found = List<ReportError>()
  for part in inputs {
    if not parts.has(part) { found.push(:unknown_part(part)) }
    if inputs.count(other => other == part) > 1 { found.push(:used_twice(part)) }
  }

  for part in after {
    if after.count(other => other == part) > 1 { found.push(:number_in_use(part)) }
  }

  for drawn in report {
    if drawn.event is :split(whole, []) { found.push(:split_into_nothing(whole)) }
    if drawn.event is :merged([], whole) { found.push(:merged_from_nothing(whole)) }
    if drawn.event is :generated(sources, part, _) {
      if sources.is_empty() { found.push(:generated_from_nothing(part)) }
      for source in sources {
        if not parts.has(source) { found.push(:unknown_part(source)) }
        if sources.count(other => other == source) > 1 { found.push(:used_twice(source)) }
      }
    }
  }

  found
}

test "a report is refused exactly when it can't be true, and for a true reason" (seed: u64) {
  var rng = random.new(seed), history = History.new(), steps = Set<Text>()
  for _ in 0..200 {
    step = "step {rng.below(200)}"
    report = List.filled_by(rng.below(4), _ => random_event(edit rng))
    parts = history.parts()
    var expected = faults(parts, report)
    if steps.has(step) { expected.push(:repeated_step(step)) }
    history.record(step, report.map(drawn => drawn.event)) catch e {
      expect expected.has(e)
      expect history.parts() == parts
      continue
    }

    expect expected == []
    expect history.parts() == parts_after(parts, report)
    steps.add(step)
    for part in history.parts() {
      reference = history.refer(part) catch :look_alikes(_) { continue }
      expect history.resolve(reference) == :one(part)
    }
  }
}
