// Cuts that didn't make the selected part, through something that holds more than it.
import lineage { History }
import ../helpers/shapes { blended, block, hinted, plugged, rows, slotted }

// Wall 2 is blended into the top, and that's cut into 20 and 21.
fn blended_and_slotted() -> History {
  hinted(slotted(blended(rows([1, 2]), 2), [30], 20), [(20, "row 2"), (21, "flat")])
}

test "hints don't choose among the pieces of a hole that an edit blends and then cuts" {
  (edited, reference) = (blended_and_slotted(), rows([1, 2]).refer(2))
  expect edited.resolve(reference) == :ambiguous([20, 21])
  expect plugged(edited, [20]).resolve(reference) == :ambiguous([21])
  expect plugged(edited, [21]).resolve(reference) == :ambiguous([20])
}

test "a hole that's blended and cut is lost with its last piece" {
  var edited = plugged(blended_and_slotted(), [20])
  edited.record("fill", [:removed(21)])
  expect edited.resolve(rows([1, 2]).refer(2)) == :lost(:removed_by("fill"))
}

test "a hole that's blended and cut is found again when the cut is healed" {
  var edited = blended_and_slotted()
  edited.record("heal", [:merged([20, 21], 31)])
  edited.describe(31, ["row 2"])
  expect edited.resolve(rows([1, 2]).refer(2)) == :one(31)
}

test "hints rule out all the pieces of another hole that's blended and cut, or none" {
  var edited = blended_and_slotted()
  expect edited.resolve(rows([1, 2]).refer(1)) == :one(1)
  expect plugged(edited, [20]).resolve(rows([1, 2]).refer(1)) == :one(1)
  edited.describe(20, [])
  expect edited.resolve(rows([1, 2]).refer(1)) == :ambiguous([1, 20, 21])
}

test "hints don't choose among the pieces of a split that replaces the selected piece's" {
  var before = block(), edited = block()
  before.record("slot", [:split(1, [(20, "upper"), (21, "lower")])])
  before.describe(20, ["west"])
  before.describe(21, ["east"])
  edited.record("groove", [:split(1, [(40, "near"), (41, "far")])])
  edited.describe(40, ["west"])
  edited.describe(41, ["east"])
  expect edited.resolve(before.refer(20)) == :ambiguous([40, 41])
  expect plugged(edited, [40]).resolve(before.refer(20)) == :ambiguous([41])
  expect plugged(edited, [41]).resolve(before.refer(20)) == :ambiguous([40])
}

test "hints don't choose among the pieces of a split that a blend is moved before" {
  var before = rows([1, 2])
  before.record("slot", [:split(2, [(20, "upper"), (21, "lower")])])
  before.record("blend", [:merged([9, 20], 30)])
  before.describe(30, ["row 2"])
  expect blended_and_slotted().resolve(before.refer(30)) == :ambiguous([20, 21])
}

test "hints don't drop the stand-ins for a role when one of them is merged with another hole" {
  var before = rows([1, 2]), edited = rows([1, 2])
  before.record("slot", [:split(2, [(20, "upper"), (21, "lower")])])
  before.describe(20, ["row 2"])
  edited.record("slot", [:split(2, [(20, "near"), (21, "far")])])
  edited.record("join", [:merged([1, 20], 30)])
  edited.describe(30, ["row 2"])
  edited.describe(21, ["flat"])
  expect edited.resolve(before.refer(20)) == :ambiguous([21, 30])
}

// Wall 1 is notched, and the slot misses both halves. They're healed, and that's grooved.
fn healed_and_grooved(take history: History) -> History {
  history.record("notch", [:split(1, [(5, "left"), (6, "right")])])
  history.record("slot", [:split(5, [(20, "upper")]), :split(6, [(21, "lower")])])
  history.record("heal", [:merged([20, 21], 30)])
  history.record("groove", [:split(30, [(3, "in"), (4, "out")])])
  history.describe(3, ["near"])
  history.describe(4, ["far"])
  history
}

test "a piece that's merged with the rest of its hole and cut is ambiguous, beside another or not" {
  holes = each(rows([1, 2]), rows([1]))
  var before = copy holes, edited = healed_and_grooved(holes)
  before.record("slot", [:split(1, [(20, "upper"), (21, "lower")])])
  before.describe(20, ["near"])
  expect edited.resolve(before.refer(20)) == :ambiguous([3, 4])

  before.record("chamfer", [:generated([20], 60, "cone")])
  edited.record("chamfer", [:generated([4], 44, "cone")])
  expect edited.resolve(before.refer(60)) == :ambiguous([44])
}

test "so is one that's merged with a new look-alike from its own split" {
  var before = each(rows([1, 2]), rows([1])), edited = copy before
  before.record("slot", [:split(1, [(20, "upper"), (21, "lower")])])
  before.describe(20, ["near"])
  edited.record("notch", [:split(1, [(5, "left"), (6, "right")])])
  edited.record("slot", [
    :split(5, [(20, "upper"), (21, "lower")]),
    :split(6, [(22, "upper"), (23, "upper")]),
  ])
  edited.record("heal", [:merged([20, 22], 30)])
  edited.record("groove", [:split(30, [(3, "in"), (4, "out")])])
  for part in [3, 4, 23] {
    edited.describe(part, [if part == 3 { "near" } else { "far" }])
  }

  expect edited.resolve(before.refer(20)) is :ambiguous([3, 4, ..])
}
