// An update learns a part's sources, and what else selecting it again would.
import json
import lineage { Event, History, Reference }
import ../helpers/shapes {
  block, chamfered, drilled, extruded, followed_by, hinted, joined, lettered, painted, rows, sketch,
  slotted, with_created_sides,
}

const saved_side: Str = embed "../references/created_side.json"

test "a reference to a created face learns its source" {
  original = each(lettered(with_created_sides()).refer(11), json.decode<Reference>(saved_side))
  updated = lettered(extruded(sketch())).update(original)
  expect extruded(sketch()).resolve(updated) == :one(11)
  expect extruded(sketch()).resolve(json.decode<Reference>(json.encode(updated))) == :one(11)
  expect extruded(sketch()).resolve(original) == :ambiguous([11, 12, 13])
}

test "so does a piece of that face, and a part that's generated from it" {
  (created, generated) = (lettered(with_created_sides()), lettered(extruded(sketch())))
  coat = painted(generated, [11, 12]).update(painted(created, [11, 12]).refer(40))
  expect painted(extruded(sketch()), [12, 11]).resolve(coat) == :one(41)
  piece = slotted(generated, [11], 30).update(slotted(created, [11], 30).refer(30))
  expect piece == slotted(generated, [11], 30).refer(30)
}

test "a merged face learns the source of each face that went into it" {
  original = joined(with_created_sides(), [11, 12], 20, ["wide"]).refer(20)
  updated = joined(extruded(sketch()), [11, 12], 20, ["wide"]).update(original)
  expect extruded(sketch()).resolve(updated) == :pieces([11, 12])
  expect extruded(sketch()).resolve(original) == :ambiguous([11, 12, 13])
}

test "a reference learns the hints that its source has now" {
  original = chamfered(drilled([each(List<Text>(), ["M6"])])).refer(11)
  updated = chamfered(drilled([["M8"]])).update(original)
  expect chamfered(drilled([["M6"], ["M8"]])).resolve(updated) == :one(12)
}

test "a part that was merged from the chamfers of twins learns which holes those are" {
  original = joined(lettered(chamfered(drilled([[], [], []]))), [11, 12], 20, ["wide"]).refer(20)
  cones = lettered(chamfered(rows([1, 2, 3])))
  expect cones.resolve(joined(cones, [11, 12], 20, ["wide"]).update(original)) == :pieces([11, 12])
}

test "a reference learns that its part has look-alikes" {
  updated = rows([1, 2]).update(rows([1]).refer(1))
  expect rows([2]).resolve(updated) == :ambiguous([1])
}

test "it remembers those that are gone, until it has others" {
  original = rows([1, 2, 3]).refer(1)
  expect rows([1]).update(original) == original
  expect rows([1, 2]).update(original) == rows([1, 2]).refer(1)
}

test "it remembers them when its lone hole is generated" {
  lone = hinted(followed_by(sketch(), "drill", [:generated([1], 10, "wall")]), [(10, "row 1")])
  updated = lone.update(rows([1, 2]).refer(1))
  expect json.encode(updated).contains("sketch") and lone.resolve(updated) == :one(10)
  expect hinted(lone, [(10, "row 2")]).resolve(updated) == :ambiguous([10])
}

test "a wall that's merged with its floor, in a row of holes, learns its hints" {
  original = drilled([["M6"], ["M8"]], :cup).refer(1)
  edited = drilled([["M8"], ["M6", "deep"], ["M10"]], :cup)
  expect edited.update(original) == edited.refer(2)
}

test "a note doesn't pass to a merge of more look-alikes, or fewer" {
  holes = drilled(List.filled(5, ["M6"]))
  original = joined(holes, [1, 2, 3], 20, ["wide"]).refer(20)
  edited = joined(holes, each([1, 2][..], [1, 2, 3, 4][..]), 20, ["wide"])
  expect edited.resolve(original) == :one(20)
  expect edited.update(original) == original
}

test "a note doesn't pass to a merge of as many parts, from other sources" {
  cones = chamfered(rows([1, 2, 3]))
  original = joined(cones, [11, 12], 20, ["wide"]).refer(20)
  edited = followed_by(joined(cones, [11, 13], 20, ["wide"]), "plug", [:removed(12)])
  expect edited.resolve(original) == :one(20)
  expect edited.update(original) == original
}

// Part 1 is what each of the splits leaves.
fn shaved(steps: [Text]) -> History {
  var history = block()
  for at, step in steps {
    history.record(step, [:split(1, [(1, "rest"), (3 + at, "shaving")])])
  }

  history
}

test "a piece whose splits swap places is selected anew" {
  swapped = hinted(shaved(["side", "end"]), [(1, "near")])
  expect swapped.update(shaved(["end", "side"]).refer(1)) == swapped.refer(1)
}

test "a merged part stays on its pieces while one of their splits has just one" {
  upper: List<Event> = [:split(1, [(1, "upper"), (3, "lower")])]
  before = followed_by(block(), "slot", upper + [:split(2, [(2, "upper"), (4, "lower")])])
  missed = followed_by(block(), "slot", upper + [:split(2, [(2, "upper")])])
  updated =
    joined(missed, [1, 2], 20, ["wide"]).update(joined(before, [1, 2], 20, ["wide"]).refer(20))
  expect joined(before, [1, 2], 20, ["wide"]).resolve(updated) == :one(20)
}

// Each hole n is generated from circle 6 + n, and has the hint that's given.
fn drilled_on_circles(holes: [(Int, Text)]) -> History {
  var history = followed_by(History.new(), "block", [:created(9, "top")])
  history.record("sketch", [:created(7, "a"), :created(8, "b")])
  history.record("drill", holes.map(((hole, _)) => :generated([6 + hole], hole, "wall")))
  hinted(history, holes)
}

test "look-alikes stop counting once their sources tell them apart" {
  original = rows([1, 2]).refer(1)
  updated = drilled_on_circles([(1, "row 1"), (2, "row 2")]).update(original)
  expect drilled_on_circles([(1, "row 2")]).resolve(updated) == :one(1)
  expect drilled_on_circles([(1, "row 2")]).resolve(original) == :ambiguous([1])
  expect drilled_on_circles([(2, "row 1")]).resolve(updated) == :lost(:not_created)

  // README.md gives this limit.
  expect rows([1, 2]).resolve(updated) == :lost(:not_created)
}
