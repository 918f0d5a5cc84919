// Which step a loss names, and look-alikes that were removed before the selection.
import lineage { History }
import random
import ../helpers/shapes {
  Form, blended, chamfered, drilled, followed_by, hinted, holes_in, plugged, rows,
}

// Walls 1 and 2 are "M6", and the first is plugged.
fn one_plugged(is_threaded: Bool) -> History {
  plugged(drilled([if is_threaded { ["M6", "threaded"] } else { ["M6"] }, ["M6"]]), [1])
}

fn filled(history: History, parts: [Int]) -> History {
  followed_by(history, "fill", parts.map(part => :removed(part)))
}

test "a hole that was plugged before the selection doesn't make it lost" {
  before = one_plugged(each(false, true))
  reference = before.refer(2)
  expect before.resolve(reference) == :one(2)
  expect blended(before, 2, ["flat"]).resolve(reference) == :ambiguous([30])
  expect filled(blended(before, 2, ["flat"]), [30]).resolve(reference) == :lost(:removed_by("fill"))
  expect hinted(before, [(2, "M8")]).resolve(reference) == :ambiguous([2])
}

test "nor does it make a chamfer lost" {
  before = one_plugged(each(false, true))
  reference = chamfered(before, [2]).refer(12)
  expect chamfered(blended(before, 2, ["flat"]), [30]).resolve(reference) == :ambiguous([40])
}

fn both_removed(first: Text, second: Text) -> History {
  filled(plugged(drilled([[first], [second]]), [1]), [2])
}

test "once every look-alike is removed, a loss names the step that removed the one that fits" {
  before = rows([1, 2])
  expect both_removed("row 1", "row 2").resolve(before.refer(1)) == :lost(:removed_by("plug"))
  expect both_removed("row 1", "row 2").resolve(before.refer(2)) == :lost(:removed_by("fill"))
  expect both_removed("row 3", "row 4").resolve(before.refer(1)) == :lost(:removed_by("fill"))
}

test "a tie is still lost with all that fit, if they were all there at the selection" {
  before = drilled([["M6"], ["M6", "threaded"], ["M8"]])
  edited = plugged(before, [1, 2])
  expect edited.resolve(before.refer(1)) == :lost(:removed_by("plug"))
  expect filled(edited, [3]).resolve(before.refer(1)) == :lost(:removed_by("fill"))

  twins = drilled([["M6"], ["M6"], ["M8"]])
  reference = hinted(chamfered(twins, [1, 3]), [(11, "near")]).refer(11)
  expect chamfered(plugged(twins, [1, 2]), [3]).resolve(reference) == :lost(:not_created)
}

fn random_hints(edit rng: random.Rng) -> List<Text> {
  choices: List<List<Text>> = [["M6"], ["M6"], ["M6", "threaded"], ["M8"]]
  choices[rng.below(choices.size)]
}

// Described holes, of which some are plugged. It's never hole 1.
fn random_row(edit rng: random.Rng) -> (History, List<List<Text>>) {
  hints = List.filled_by(2 + rng.below(3), _ => random_hints(edit rng))
  history = drilled(hints, Form.all[rng.below(Form.all.size)])
  (plugged(history, holes_in(history)[1..].filter(_ => rng.below(2) == 0)), hints)
}

// Each hole keeps its number, but may lose its hints or get others.
fn reworked(take history: History, edit rng: random.Rng) -> History {
  for hole in holes_in(history) {
    match rng.below(4) {
      0 => continue
      1 => history.record("ream {hole}", [:changed(hole, hole)])
      2 => history.record("graze {hole}", [:split(hole, [(hole, "rest")])])
      else => {
        history.record("rim {hole}", [:created(20, "rim")])
        history.record("blend {hole}", [:merged([hole, 20], hole)])
      }
    }

    if rng.below(4) > 0 { history.describe(hole, [["flat", "M8"][rng.below(2)]]) }
  }

  history
}

fn with_cones(history: History) -> History {
  holes = holes_in(history)
  hinted(chamfered(history, holes), holes.map(hole => (10 + hole, "cone {hole}")))
}

test "nothing is lost while no more holes are removed than at the selection" (seed: u64) {
  var rng = random.new(seed)
  for _ in 0..20 {
    (before, _) = random_row(edit rng)
    edited = reworked(before, edit rng)
    on_cone = with_cones(before).refer(11)
    expect with_cones(before).resolve(on_cone) == :one(11)
    expect with_cones(edited).resolve(on_cone) is not :lost(_)

    on_hole = before.refer(1) catch :look_alikes(_) { continue }
    expect before.resolve(on_hole) == :one(1)
    expect edited.resolve(on_hole) is not :lost(_)
  }
}

test "a loss names a hole's own step if hints singled it out, and otherwise the last" (seed: u64) {
  var rng = random.new(seed)
  for _ in 0..20 {
    (before, hints) = random_row(edit rng)
    reference = before.refer(1) catch :look_alikes(_) { continue }
    var edited = copy before, holes = holes_in(before)
    rng.shuffle(edit holes)
    for hole in holes { edited.record("fill {hole}", [:removed(hole)]) }

    is_singled_out = hints.count(each => hints[0].all(hint => each.has(hint))) == 1
    blamed = if is_singled_out { 1 } else { holes[holes.size - 1] }
    expect edited.resolve(reference) == :lost(:removed_by("fill {blamed}"))
  }
}

test "a plugged hole that takes the selected one's hints looks like a moved plug" {
  reference = plugged(drilled([["M6"], ["M8"]]), [1]).refer(2)
  expect plugged(drilled([["M8"], ["M6"]]), [1]).resolve(reference) == :lost(:removed_by("plug"))
  expect plugged(drilled([["M8"], ["M8"]]), [1]).resolve(reference) == :ambiguous([2])
}
