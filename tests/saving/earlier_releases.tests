// References that earlier releases saved. core/old_ties.stet says which release is which.
import json
import lineage { History, Reference }
import ../helpers/shapes { buried, drilled, plugged }

// Parts 5 and 4 differ only in that 5 was chamfered, so a reference to 5 uses all of the format.
fn chamfered_twin() -> History {
  var history = History.new()
  history.record("block", [:created(1, "top")])
  history.record("slot", [:split(1, [(3, "side"), (4, "side")])])
  history.record("chamfer", [:changed(3, 5)])
  for part in [4, 5] { history.describe(part, ["flat"]) }
  history
}

const saved_twin: Str = embed "../references/twin.json"

test "a reference that the first release saved still resolves" {
  expect chamfered_twin().resolve(json.decode<Reference>(saved_twin)) == :one(5)
}

test "an update saves it as this release would" {
  expect chamfered_twin().update(json.decode<Reference>(saved_twin)) == chamfered_twin().refer(5)
}

const saved_survivor: Str = embed "../references/survivor.json"

test "a reference that the first release saved after a look-alike was removed still resolves" {
  var history = drilled([["M6"], ["M6"], ["M6"]])
  history.record("chamfer", [:changed(1, 1)])
  history.record("plug", [:removed(3)])
  expect history.resolve(json.decode<Reference>(saved_survivor)) == :one(1)
}

const saved_beside_pieces: Str = embed "../references/beside_pieces.json"
const saved_with_uncut: Str = embed "../references/with_uncut.json"

test "a reference that the second or third release saved beside a cut look-alike still resolves" {
  var history = drilled([["M6"], ["M6"], ["M6"]])
  history.record("slot", [:split(2, [(20, "upper"), (21, "lower")]), :removed(3)])
  expect history.resolve(json.decode<Reference>(saved_beside_pieces)) == :one(1)
  expect history.resolve(json.decode<Reference>(saved_with_uncut)) == :one(1)
}

const saved_beside_cut_blend: Str = embed "../references/beside_cut_blend.json"

test "a reference that the third release saved beside a blended and cut hole still resolves" {
  var history = drilled([["M6"], ["M6"], ["M6"]])
  history.record("blend", [:merged([9, 3], 30)])
  history.record("slot", [
    :split(2, [(20, "upper"), (21, "lower")]),
    :split(30, [(22, "upper"), (23, "lower")]),
  ])
  expect history.resolve(json.decode<Reference>(saved_beside_cut_blend)) == :one(1)
}

test "an older release's tie doesn't move off a hole that's blended and then plugged" {
  var chamfered = drilled([["M6"], ["M6"], ["M6"]]), slotted = drilled(List.filled(4, ["M6"]))
  chamfered.record("chamfer", [:changed(3, 3)])
  slotted.record("slot", [:split(2, [(20, "upper"), (21, "lower")]), :removed(3)])
  expect buried(chamfered, 1).resolve(json.decode<Reference>(saved_survivor)) == :ambiguous([2, 3])
  reference = json.decode<Reference>(each(saved_beside_pieces, saved_with_uncut))
  expect buried(slotted, 1).resolve(reference) == :ambiguous([4, 20, 21])
}

const saved_without_hints: Str = embed "../references/without_hints.json"

test "an older reference with no hints doesn't move to a hole that takes the place of its own" {
  reference = json.decode<Reference>(saved_without_hints)
  var edited = drilled([[], ["M8"], []])
  edited.record("plug", [:removed(1)])
  expect drilled([[], ["M8"]]).resolve(reference) == :one(1)
  expect edited.resolve(reference) == :ambiguous([2, 3])
}

const saved_with_pasts: Str = embed "../references/with_pasts.json"

test "a reference is saved as the fourth release saved it" {
  var history = chamfered_twin()
  history.record("groove", [:split(4, [(6, "near"), (7, "far")])])
  history.record("plug", [:removed(7)])
  expect json.encode(history.refer(5)) == saved_with_pasts.trim()
  expect history.resolve(json.decode<Reference>(saved_with_pasts)) == :one(5)
}

const saved_tie: Str = embed "../references/tie.json"

// README.md gives this limit.
test "an older tie doesn't say that its rivals were still there, until it's updated" {
  reference = json.decode<Reference>(saved_tie)
  before = drilled([["M6"], ["M6", "threaded"], ["M8"]])
  expect before.resolve(reference) == :one(1)
  expect plugged(before, [1, 2]).resolve(reference) == :ambiguous([3])
  expect plugged(before, [1, 2]).resolve(before.update(reference)) == :lost(:removed_by("plug"))
}

// README.md gives this limit.
test "a first-release reference that doesn't record a removed look-alike asks the user" {
  (start, _) = saved_survivor.cut_text(`,"lineup"`)
  var history = drilled([["M6"], ["M6"], ["M6"]])
  history.record("plug", [:removed(2), :removed(3)])
  expect history.resolve(json.decode<Reference>(start + "}}")) == :ambiguous([1])
  expect history.resolve(history.refer(1)) == :one(1)
}
