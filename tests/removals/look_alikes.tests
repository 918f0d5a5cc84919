// A look-alike is removed, and the note stays off the others.
import ../helpers/shapes { block, drilled, rows, slotted_block }

test "a look-alike is lost when the one with its hints is removed" {
  var history = rows([1, 2]), unsure = drilled([[], ["row 2"]])
  (first, second) = (history.refer(1), history.refer(2))
  history.record("plug", [:removed(2)])
  unsure.record("plug", [:removed(2)])
  expect history.resolve(first) == :one(1)
  expect history.resolve(second) == :lost(:removed_by("plug"))
  expect unsure.resolve(second) == :ambiguous([1])
}

test "a note doesn't move to a hole whose hints include its own" {
  var history = drilled([["M6"], ["M6", "threaded"]])
  plain = history.refer(1)
  expect history.resolve(plain) == :one(1)
  expect drilled([["M6", "threaded"]]).resolve(plain) == :ambiguous([1])
  history.record("plug", [:removed(1)])
  expect history.resolve(plain) == :ambiguous([2])
}

test "a note doesn't move to a hole that only a later step set apart" {
  var history = drilled([["M6"], ["M6"]])
  history.record("chamfer", [:changed(1, 1)])
  chamfered = history.refer(1)
  history.record("plug", [:removed(1)])
  expect history.resolve(chamfered) == :ambiguous([2])
}

test "a survivor isn't chosen by hints that a removed look-alike fits too" {
  second = rows([1, 2]).refer(2)
  var edited = rows([2, 2, 3])
  edited.record("plug", [:removed(2)])
  expect edited.resolve(second) == :ambiguous([1])
}

test "a part that's selected after its look-alike was removed comes back until they're edited" {
  var first = drilled([["M6"], ["M6"]]), swapped = copy first, refilled = copy first
  first.record("plug", [:removed(2)])
  swapped.record("plug", [:removed(1)])
  refilled.record("fill", [:removed(1)])
  survivor = first.refer(1)
  expect swapped.resolve(survivor) == :one(2)
  expect refilled.resolve(survivor) == :ambiguous([2])
  expect drilled([["M6"]]).resolve(survivor) == :ambiguous([1])
}

test "a hole that takes the place of a removed one doesn't take its note" {
  var spare = drilled([["M6"], ["M6", "threaded"], ["M8"]])
  spare.record("plug", [:removed(3)])
  plain = each(drilled([["M6"], ["M6", "threaded"]]), spare).refer(1)
  var edited = drilled([["M6"], ["M6", "threaded"], ["M6"]])
  edited.record("plug", [:removed(1)])
  expect edited.resolve(plain) == :ambiguous([2, 3])
}

// README.md gives this limit.
test "hints that once set a hole apart follow another, if it's removed before it's described" {
  var edited = drilled([[], []])
  edited.record("plug", [:removed(1)])
  edited.describe(2, ["M6"])
  expect edited.resolve(drilled([["M6"], ["M8"]]).refer(1)) == :one(2)
}

test "hints that never set a hole apart don't move its note to a copy when it's plugged" {
  var edited = drilled([[], []])
  edited.record("plug", [:removed(1)])
  edited.describe(2, ["M6"])
  expect edited.resolve(drilled([["M6"]]).refer(1)) == :ambiguous([2])
}

test "hints that every piece has don't move a note to the neighbor of a removed one" {
  var before = slotted_block(), edited = block()
  edited.record("groove", [:split(1, [(3, "near"), (4, "far")])])
  edited.record("slot", [:split(3, [(5, "left"), (6, "right")])])
  edited.record("trim", [:removed(5)])
  for part in [3, 4] { before.describe(part, ["flat"]) }
  for part in [4, 6] { edited.describe(part, ["flat"]) }
  expect edited.resolve(before.refer(3)) == :ambiguous([4])
}
