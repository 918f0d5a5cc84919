// Holes that fitted the hints, and were merged or split before they were removed.
import json
import lineage { Event, History, Reference }
import random
import ../helpers/shapes { buried, drilled, slotted }

fn upper_piece() -> Reference {
  var history = slotted(drilled([["M6"], ["M8"]]), [1, 2], 20)
  history.describe(20, ["M6"])
  history.describe(22, ["M8"])
  history.refer(20)
}

test "a note doesn't move off a hole that's blended and then plugged" {
  before = drilled([["M6"], ["M8"]])
  hints = each(List<Text>(), ["flat"])
  expect buried(drilled([["M6"], ["M6"]]), 1, hints).resolve(before.refer(1)) == :ambiguous([2])
  expect buried(before, 1, hints).resolve(before.refer(1)) == :ambiguous([2])
}

test "a hole with other hints can be blended and plugged without disturbing a note" {
  before = drilled([["M6"], ["M8"]])
  expect buried(before, 2).resolve(before.refer(1)) == :one(1)
}

test "a note doesn't move off a piece that's plugged before it has its hints" {
  var edited = slotted(drilled([["M6"], ["M6"]]), [1, 2], 20)
  edited.describe(20, each(List<Text>(), ["flat"]))
  edited.record("plug", [:removed(20)])
  edited.describe(22, ["M6"])
  expect edited.resolve(upper_piece()) == :ambiguous([22])
}

test "a note isn't lost while a piece remains of a hole that once fitted" {
  var edited = drilled([["M6"], ["M6"]])
  edited.record("slot", [:split(1, [(21, "lower")]), :split(2, [(22, "upper"), (23, "lower")])])
  edited.describe(21, ["flat"])
  edited.describe(22, ["M6"])

  // Nothing has been removed yet. README.md gives this limit, as hints that change hands.
  expect edited.resolve(upper_piece()) == :one(22)
  edited.record("plug", [:removed(22)])
  expect edited.resolve(upper_piece()) == :ambiguous([21])
}

test "cutting pieces that the hints rule out doesn't disturb a note, though their holes fitted" {
  var history = drilled([["M6"], ["M6"]])
  history.record("slot", [
    :split(1, [(20, "side"), (21, "side")]),
    :split(2, [(22, "side"), (23, "side")]),
  ])
  history.describe(20, ["M6"])
  for part in 21..=23 { history.describe(part, ["flat"]) }
  reference = history.refer(20)
  history.record("groove", [
    :split(21, [(40, "near"), (41, "far")]),
    :split(22, [(42, "near"), (43, "far")]),
  ])
  expect history.resolve(reference) == :one(20)
}

test "a hole that takes the place of a blended and plugged one doesn't win its tie" {
  reference = drilled([["M6"], ["M6", "threaded"]]).refer(1)
  edited = buried(drilled([["M6"], ["M6", "threaded"], ["M6"]]), 1, ["flat"])
  expect edited.resolve(reference) == :ambiguous([2, 3])
}

test "a hole that's selected beside a blended and plugged one comes back under the same steps" {
  alike = drilled([["M6"], ["M6"]])
  expect buried(alike, 2).resolve(buried(alike, 1).refer(2)) == :one(1)
}

const saved_beside_blend: Str = embed "../references/beside_blend.json"

test "the fourth release's reference to that hole can't tell those steps from an edit" {
  reference = json.decode<Reference>(saved_beside_blend)
  expect reference == drilled([["M6"], ["M8"]]).refer(1)
  expect buried(drilled([["M6"], ["M6"]]), 1).resolve(reference) == :ambiguous([2])
}

test "a hole isn't its own rival when one of its pieces is removed" {
  before = drilled([["M6"], ["M8"]])
  var halved = copy before
  halved.record("slot", [:split(1, [(20, "side"), (21, "side")])])
  halved.describe(20, ["M6"])
  halved.describe(21, ["offcut"])
  expect buried(halved, 20).resolve(before.refer(1)) == :one(21)
  expect buried(halved, 21).resolve(halved.refer(20)) == :one(20)
}

// README.md gives this limit.
test "a hole that's given other hints before it's plugged no longer fits" {
  var edited = drilled([["M6"], ["M6"]])
  edited.record("ream", [:changed(1, 1)])
  edited.describe(1, ["M8"])
  expect buried(edited, 1).resolve(drilled([["M6"], ["M8"]]).refer(1)) == :one(2)
}

// Each of these steps may work on a hole, which is described again afterward.
type Work = drill | round | halve | chamfer | blend | groove

// The hints that the hole has after each step that works on it, and the step that removes it.
data Hole { hints: Map<Work, List<Text>>, removed_by: Text? }

fn random_hole(edit rng: random.Rng) -> Hole {
  choices: List<List<Text>> = [[], ["M6"], ["M6"], ["M6", "threaded"], ["flat"]]
  var hints = Map<Work, List<Text>>()
  for work in Work.all {
    if work == :drill or rng.below(3) == 0 { hints[work] = choices[rng.below(choices.size)] }
  }

  Hole { hints, removed_by: if rng.below(4) == 0 { "plug" } else { none } }
}

// A hole's parts all end in the digit that's its number.
fn Work.event(self, hole: Int) -> Event {
  match self {
    :drill => :created(hole, "wall")
    :round => :merged([hole, 40 + hole], hole)
    :halve => :split(hole, [(hole, "upper"), (10 + hole, "lower")])
    :chamfer => :changed(hole, hole)
    :blend => :merged([hole, 50 + hole], hole)
    :groove => :split(hole, [(hole, "near"), (30 + hole, "far")])
  }
}

fn regenerate(holes: [Hole]) -> History {
  var history = History.new()
  numbers = List<Int>.filled_by(holes.size, at => at)
  history.record("floors", numbers.map(at => Event.created(40 + at, "floor")))
  history.record("rims", numbers.map(at => Event.created(50 + at, "rim")))
  for work in Work.all {
    touched = numbers.filter(at => holes[at].hints.has(work))
    history.record(work.name, touched.map(at => work.event(at)))
    for at in touched { history.describe(at, holes[at].hints[work]) }
  }

  for step in ["plug", "fill"] {
    gone = numbers.filter(at => holes[at].removed_by == step)
    parts = history.parts().filter(part => gone.has(part % 10))
    history.record(step, parts.map(part => Event.removed(part)))
  }

  history
}

test "a removed hole that fitted the hints never gives its note to another" (seed: u64) {
  var rng = random.new(seed)
  for _ in 0..60 {
    // The first hole is selected. An edit may add a copy of it, and rework any of them.
    holes = List.filled_by(1 + rng.below(3), _ => random_hole(edit rng))
    if holes[0].removed_by is not none { continue }
    reference = regenerate(holes).refer(0) catch :look_alikes(_) { continue }
    expect regenerate(holes.reversed()).resolve(reference) == :one(holes.size - 1)

    var edited = holes + List.filled(rng.below(2), holes[0])
    for edit hole in edited {
      if rng.below(2) == 0 { hole = random_hole(edit rng) }
    }

    // At some point it's merged, split or removed while it has the selected part's hints. A chamfer
    // is none of those, so hints that are given after one just replace the earlier ones.
    wanted = holes[0].hints.value_at(holes[0].hints.size - 1)
    works = edited[0].hints.keys()
    when = rng.below(works.size)
    edited[0].hints[if works.get(when + 1) is some(:chamfer) { :chamfer } else { works[when] }] =
      wanted
    edited[0].removed_by = "fill"
    expect regenerate(edited).resolve(reference) is :ambiguous(_) | :lost(_)
  }
}
