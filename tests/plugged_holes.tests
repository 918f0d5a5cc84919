// Holes that fitted the hints, and were merged or split before they were removed.
import json
import lineage { History, Reference }
import ./shapes { drilled }

// The wall is blended into the top, and that's described and then plugged.
fn buried(take history: History, wall: Int, hints: [Text] = []) -> History {
  history.record("blend", [:merged([1, wall], 30)])
  history.describe(30, hints)
  history.record("plug", [:removed(30)])
  history
}

fn both_slotted(take history: History) -> History {
  history.record("slot", [
    :split(10, [(20, "upper"), (21, "lower")]),
    :split(11, [(22, "upper"), (23, "lower")]),
  ])
  history
}

fn upper_piece() -> Reference {
  var history = both_slotted(drilled([["M6"], ["M8"]]))
  history.describe(20, ["M6"])
  history.describe(22, ["M8"])
  history.refer(20)
}

test "a note doesn't move off a hole that's blended and then plugged" {
  before = drilled([["M6"], ["M8"]])
  hints = each(List<Text>(), ["flat"])
  expect buried(drilled([["M6"], ["M6"]]), 10, hints).resolve(before.refer(10)) == :ambiguous([11])
  expect buried(before, 10, hints).resolve(before.refer(10)) == :ambiguous([11])
}

test "a hole with other hints can be blended and plugged without disturbing a note" {
  before = drilled([["M6"], ["M8"]])
  expect buried(before, 11).resolve(before.refer(10)) == :one(10)
}

test "a note doesn't move off a piece that's plugged before it has its hints" {
  var edited = both_slotted(drilled([["M6"], ["M6"]]))
  edited.describe(20, each(List<Text>(), ["flat"]))
  edited.record("plug", [:removed(20)])
  edited.describe(22, ["M6"])
  expect edited.resolve(upper_piece()) == :ambiguous([22])
}

test "a note doesn't move off a piece that its own split cuts away" {
  var edited = drilled([["M6"], ["M6"]])
  edited.record("slot", [:split(10, [(21, "lower")]), :split(11, [(22, "upper"), (23, "lower")])])
  edited.describe(21, ["flat"])
  edited.describe(22, ["M6"])
  expect edited.resolve(upper_piece()) == :ambiguous([21, 22])
  edited.record("plug", [:removed(22)])
  expect edited.resolve(upper_piece()) == :ambiguous([21])
}

test "a hole that takes the place of a blended and plugged one doesn't win its tie" {
  reference = drilled([["M6"], ["M6", "threaded"]]).refer(10)
  edited = buried(drilled([["M6"], ["M6", "threaded"], ["M6"]]), 10, ["flat"])
  expect edited.resolve(reference) == :ambiguous([11, 12])
}

test "a hole that's selected beside a blended and plugged one comes back under the same steps" {
  alike = drilled([["M6"], ["M6"]])
  expect buried(alike, 11).resolve(buried(alike, 10).refer(11)) == :one(10)
}

const saved_beside_blend: Str = embed "saved_beside_blend.json"

test "the fourth release's reference to that hole can't tell those steps from an edit" {
  reference = json.decode<Reference>(saved_beside_blend)
  expect reference == drilled([["M6"], ["M8"]]).refer(10)
  expect buried(drilled([["M6"], ["M6"]]), 10).resolve(reference) == :ambiguous([11])
}

test "a hole isn't its own rival when one of its pieces is removed" {
  before = drilled([["M6"], ["M8"]])
  var slotted = copy before
  slotted.record("slot", [:split(10, [(20, "side"), (21, "side")])])
  slotted.describe(20, ["M6"])
  slotted.describe(21, ["offcut"])
  expect buried(slotted, 20).resolve(before.refer(10)) == :one(21)
  expect buried(slotted, 21).resolve(slotted.refer(20)) == :one(20)
}
