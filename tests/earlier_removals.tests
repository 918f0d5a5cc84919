// Which step a loss names, and look-alikes that were removed before the selection.
import lineage { History }
import random
import ./shapes { Form, drill, drilled, followed_by, hinted, plugged }

// Walls 10 and 11 are "M6", and the first is plugged.
fn one_plugged(is_threaded: Bool) -> History {
  plugged(drilled([if is_threaded { ["M6", "threaded"] } else { ["M6"] }, ["M6"]]), [10])
}

fn blended(history: History) -> History {
  hinted(followed_by(history, "blend", [:merged([1, 11], 30)]), [(30, "flat")])
}

fn filled(history: History, parts: [Int]) -> History {
  followed_by(history, "fill", parts.map(part => :removed(part)))
}

fn chamfered(history: History, parts: [Int]) -> History {
  followed_by(history, "chamfer", parts.map(part => :generated([part], 40 + part, "cone")))
}

test "a hole that was plugged before the selection doesn't make it lost" {
  before = one_plugged(each(false, true))
  reference = before.refer(11)
  expect before.resolve(reference) == :one(11)
  expect blended(before).resolve(reference) == :ambiguous([30])
  expect filled(blended(before), [30]).resolve(reference) == :lost(:removed_by("fill"))
  expect hinted(before, [(11, "M8")]).resolve(reference) == :ambiguous([11])
}

test "nor does it make a chamfer lost" {
  before = one_plugged(each(false, true))
  reference = chamfered(before, [11]).refer(51)
  expect chamfered(blended(before), [30]).resolve(reference) == :ambiguous([70])
}

fn both_removed(first: Text, second: Text) -> History {
  filled(plugged(drilled([[first], [second]]), [10]), [11])
}

test "once every look-alike is removed, a loss names the step that removed the one that fits" {
  rows = drilled([["row 1"], ["row 2"]])
  expect both_removed("row 1", "row 2").resolve(rows.refer(10)) == :lost(:removed_by("plug"))
  expect both_removed("row 1", "row 2").resolve(rows.refer(11)) == :lost(:removed_by("fill"))
  expect both_removed("row 3", "row 4").resolve(rows.refer(10)) == :lost(:removed_by("fill"))
}

test "a tie is still lost with all that fit, if they were all there at the selection" {
  before = drilled([["M6"], ["M6", "threaded"], ["M8"]])
  edited = plugged(before, [10, 11])
  expect edited.resolve(before.refer(10)) == :lost(:removed_by("plug"))
  expect filled(edited, [12]).resolve(before.refer(10)) == :lost(:removed_by("fill"))

  twins = drilled([["M6"], ["M6"], ["M8"]])
  reference = hinted(chamfered(twins, [10, 12]), [(50, "near")]).refer(50)
  expect chamfered(plugged(twins, [10, 11]), [12]).resolve(reference) == :lost(:not_created)
}

fn random_hints(edit rng: random.Rng) -> List<Text> {
  choices: List<List<Text>> = [["M6"], ["M6"], ["M6", "threaded"], ["M8"]]
  choices[rng.below(choices.size)]
}

// Holes 0, 1 and so on, which are described, and of which some are plugged. It's never hole 0.
fn random_row(edit rng: random.Rng) -> (History, List<List<Text>>) {
  hints = List.filled_by(2 + rng.below(3), _ => random_hints(edit rng))
  numbers = List<Int>.filled_by(hints.size, at => at)
  var history = drill(Form.all[rng.below(Form.all.size)], numbers)
  for at, each in hints { history.describe(at, each) }
  (plugged(history, numbers[1..].filter(_ => rng.below(2) == 0)), hints)
}

fn holes_in(history: History) -> List<Int> { history.parts().filter(part => 0 <= part < 10) }

// Each hole keeps its number, but may lose its hints or get others.
fn reworked(take history: History, edit rng: random.Rng) -> History {
  for hole in holes_in(history) {
    match rng.below(4) {
      0 => continue
      1 => history.record("ream {hole}", [:changed(hole, hole)])
      2 => history.record("graze {hole}", [:split(hole, [(hole, "rest")])])
      else => {
        history.record("rim {hole}", [:created(20, "rim")])
        history.record("blend {hole}", [:merged([hole, 20], hole)])
      }
    }

    if rng.below(4) > 0 { history.describe(hole, [["flat", "M8"][rng.below(2)]]) }
  }

  history
}

fn with_cones(history: History) -> History {
  holes = holes_in(history)
  hinted(chamfered(history, holes), holes.map(hole => (40 + hole, "cone {hole}")))
}

test "nothing is lost while no more holes are removed than at the selection" (seed: u64) {
  var rng = random.new(seed)
  for _ in 0..20 {
    (before, _) = random_row(edit rng)
    edited = reworked(before, edit rng)
    on_cone = with_cones(before).refer(40)
    expect with_cones(before).resolve(on_cone) == :one(40)
    expect with_cones(edited).resolve(on_cone) is not :lost(_)

    on_hole = before.refer(0) catch :look_alikes(_) { continue }
    expect before.resolve(on_hole) == :one(0)
    expect edited.resolve(on_hole) is not :lost(_)
  }
}

test "a loss names a hole's own step if hints singled it out, and otherwise the last" (seed: u64) {
  var rng = random.new(seed)
  for _ in 0..20 {
    (before, hints) = random_row(edit rng)
    reference = before.refer(0) catch :look_alikes(_) { continue }
    var edited = copy before, holes = holes_in(before)
    rng.shuffle(edit holes)
    for hole in holes { edited.record("fill {hole}", [:removed(hole)]) }

    is_singled_out = hints.count(each => hints[0].all(hint => each.has(hint))) == 1
    blamed = if is_singled_out { 0 } else { holes[holes.size - 1] }
    expect edited.resolve(reference) == :lost(:removed_by("fill {blamed}"))
  }
}
