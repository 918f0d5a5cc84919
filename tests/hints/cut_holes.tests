// The pieces of a cut look-alike stand or fall together.
import lineage { History }
import ../helpers/shapes { block, drilled, joined, rows, slotted }

test "a cut hole gives all its pieces, however they're described" {
  before = drilled([["row 1", "opens on top"], ["row 2", "opens on top"]])
  var edited = slotted(before, [2], 20)
  expect edited.resolve(before.refer(2)) == :pieces([20, 21])
  edited.describe(20, ["row 2", "opens on top"])
  edited.describe(21, ["row 2"])
  expect edited.resolve(before.refer(2)) == :pieces([20, 21])
}

test "another hole's pieces go by the hints that it had" {
  expect slotted(rows([1, 2]), [2], 20).resolve(rows([1, 2]).refer(1)) == :one(1)
}

test "a cut hole is what remains of it, and is lost with its last piece" {
  var trimmed = slotted(rows([1, 2]), [2], 20), plugged = slotted(rows([1, 2]), [2], 20)
  trimmed.record("plug", [:removed(20)])
  plugged.record("plug", [:removed(20), :removed(21)])
  expect trimmed.resolve(rows([1, 2]).refer(2)) == :one(21)
  expect plugged.resolve(rows([1, 2]).refer(2)) == :lost(:removed_by("plug"))
  plugged.record("fill", [:removed(1)])
  expect plugged.resolve(rows([1, 2]).refer(2)) == :lost(:removed_by("plug"))
}

test "an ambiguity lists the pieces of each hole that fits" {
  var edited = slotted(rows([2, 2]), [2], 20)
  expect edited.resolve(rows([1, 2]).refer(2)) == :ambiguous([1, 20, 21])
  edited.describe(21, ["lower"])
  expect edited.resolve(rows([1, 2]).refer(2)) == :ambiguous([1, 20, 21])
}

test "holes that are described and cut alike keep all their pieces" {
  var edited = drilled(List.filled(2, each(List<Text>(), ["row 1"], ["row 2"])))
  edited.record("slot", [
    :split(1, [(20, "upper"), (21, "lower")]),
    :split(2, [(22, "upper"), (23, "lower")]),
  ])
  for part in [20, 22] { edited.describe(part, ["row 2"]) }
  for part in [21, 23] { edited.describe(part, ["lower"]) }
  expect edited.resolve(rows([1, 2]).refer(2)) == :ambiguous([20, 21, 22, 23])
}

test "a note on a piece isn't disturbed by a cut to another hole" {
  var before = slotted(rows([1, 2]), [2], 20)
  before.describe(20, ["row 2"])
  var edited = copy before
  edited.record("groove", [:split(1, [(30, "near"), (31, "far")])])
  expect edited.resolve(before.refer(20)) == :one(20)
}

test "a hole that's cut before the selected piece is made gives that piece of each half" {
  var before = slotted(rows([1, 2]), [2], 20), edited = rows([1, 2])
  before.describe(20, ["row 2"])
  edited.record("groove", [:split(2, [(30, "near"), (31, "far")])])
  edited.record("slot", [
    :split(30, [(20, "upper"), (21, "lower")]),
    :split(31, [(22, "upper"), (23, "lower")]),
  ])
  edited.describe(20, ["row 2"])
  edited.describe(22, ["far"])
  expect edited.resolve(before.refer(20)) == :pieces([20, 22])
}

test "pieces that may hold none of the selection aren't a sure answer" {
  var before = slotted(rows([1, 2]), [2], 20), edited = rows([1, 2])
  before.describe(20, ["row 2"])
  edited.record("groove", [:split(2, [(30, "near"), (31, "far")])])
  expect edited.resolve(before.refer(20)) == :ambiguous([30, 31])
}

test "the pieces of a hole that an edit merged stay together" {
  var edited = rows([1, 2])
  edited.record("join", [:merged([each(9, 1), 2], 2)])
  edited.describe(2, ["row 2"])
  edited = slotted(edited, [2], 20)
  edited.describe(20, ["row 2"])
  expect edited.resolve(rows([1, 2]).refer(2)) == :ambiguous([20, 21])
  edited.describe(21, ["row 1"])
  expect edited.resolve(rows([1, 2]).refer(2)) == :ambiguous([20, 21])
}

test "hints don't drop a piece that was merged with something else" {
  var edited = slotted(rows([1, 2]), [2], 20)
  edited.record("blend", [:merged([9, 21], 30)])
  edited.describe(30, ["flat"])
  expect edited.resolve(rows([1, 2]).refer(2)) == :ambiguous([20, 30])
  edited.record("plug", [:removed(20)])
  expect edited.resolve(rows([1, 2]).refer(2)) == :ambiguous([30])
}

test "hints don't drop a piece of a hole that was merged before it was selected" {
  var before = drilled([[], [], []])
  before.record("join", [:merged([2, 3], 2)])
  before.describe(1, ["row 1"])
  before.describe(2, ["row 2"])
  var edited = slotted(before, [2], 20)
  edited.describe(20, ["row 2"])
  edited.describe(21, ["lower"])
  expect edited.resolve(before.refer(2)) == :ambiguous([20, 21])
}

test "hints don't drop the other half of a face that's cut before its look-alikes are made" {
  var before = block(), edited = block()
  before.record("slot", [:split(1, [(20, "side"), (21, "side")])])
  edited.record("groove", [:split(1, [(30, "near"), (31, "far")])])
  edited.record("slot", [
    :split(30, [(20, "side"), (21, "side")]),
    :split(31, [(22, "side"), (23, "side")]),
  ])
  for part in 20..=21 { before.describe(part, ["side {part}"]) }
  for part in 20..=23 { edited.describe(part, ["side {part}"]) }
  expect edited.resolve(before.refer(20)) == :ambiguous([20, 22, 23])

  // Nothing in the far half fits, so a piece that nobody described mustn't stand for all of it.
  edited.describe(22, [])
  expect edited.resolve(before.refer(20)) == :ambiguous([20, 22, 23])
  edited.describe(22, ["side 20"])
  expect edited.resolve(before.refer(20)) == :ambiguous([20, 22])
}

test "hints don't drop a piece of a hole that was merged from unequal shares of look-alikes" {
  var before = slotted(drilled([[], []]), [2], 20)
  before.record("join", [:merged([1, 20], 1)])
  before.describe(1, ["row 2"])
  before.describe(21, ["offcut"])
  var edited = copy before
  edited.record("groove", [:split(1, [(30, "near"), (31, "far")])])
  edited.describe(30, ["row 2"])
  edited.describe(31, ["far"])
  expect edited.resolve(before.refer(1)) == :ambiguous([30, 31])
}

test "the pieces of another hole don't stand in for those that a tie was broken by" {
  before = slotted(drilled([["M8"], ["M8", "deep"]]), [2], 20)
  expect before.resolve(before.refer(1)) == :one(1)
  expect slotted(drilled([["M8"], ["M6"]]), [2], 20).resolve(before.refer(1)) == :ambiguous([1])
}

test "a tie isn't broken once a hole with other hints is the one that's cut" {
  var before = slotted(drilled([["M6"], [], ["M6"]]), [2], 20)
  var edited = slotted(drilled([[], ["M6"], ["M6"]]), [2], 20)
  before.record("chamfer", [:changed(1, 1)])
  edited.record("chamfer", [:changed(3, 3)])
  expect edited.resolve(before.refer(1)) == :ambiguous([1, 3, 20, 21])
}

test "hints don't drop a merged piece whose sibling is still part of the selected hole" {
  var before = rows([1, 2]), edited = rows([1, 2])
  before.record("slot", [:split(2, [(20, "upper"), (21, "middle"), (22, "lower")])])
  before.record("join", [:merged([20, 21], 20)])
  before.describe(20, ["row 2"])
  edited.record("groove", [:split(2, [(30, "near"), (31, "far")])])
  edited.record("slot", [
    :split(30, [(20, "upper"), (21, "middle"), (22, "lower")]),
    :split(31, [(23, "upper"), (24, "middle"), (25, "lower")]),
  ])
  edited.record("blend", [:merged([9, 21], 40)])
  edited.describe(40, ["flat"])
  expect edited.resolve(before.refer(20)) == :ambiguous([20, 23, 24, 40])
}

test "of two merged twins, only the one with a piece of the selected hole is kept" {
  var edited = rows([1, 2, 3])
  edited.record("slot", [
    :split(1, [(20, "upper"), (21, "lower")]),
    :split(2, [(22, "upper"), (23, "lower")]),
    :split(3, [(24, "upper"), (25, "lower")]),
  ])
  edited.record("blend", [:merged([20, 23], 30), :merged([24, 25], 31)])
  for part in [30, 31] { edited.describe(part, ["flat"]) }
  expect edited.resolve(rows([1, 2]).refer(2)) == :ambiguous([22, 30])
}

test "a healed hole may hold more than a selection that took other pieces of two holes" {
  var before = rows([1, 2])
  before.record("slot", [
    :split(1, [(20, "upper"), (21, "lower")]),
    :split(2, [(22, "upper"), (23, "lower")]),
  ])
  for part in 20..=23 { before.describe(part, ["piece {part}"]) }
  var edited = copy before
  before.record("join", [:merged([20, 23], 30)])
  edited.record("join", [:merged([20, 21], 30)])
  before.describe(30, ["piece 20"])
  edited.describe(30, ["piece 20"])
  edited.record("groove", [:split(30, [(40, "near"), (41, "far")])])
  expect edited.resolve(before.refer(30)) == :ambiguous([40, 41])
}

// Cuts wall 2 into three, and describes only the first piece as the hole was described.
fn sliced(last_role: Text) -> History {
  var history = rows([1, 2])
  history.record("slot", [:split(2, [(20, "upper"), (21, "middle"), (22, last_role)])])
  history.describe(20, ["row 2"])
  for part in [21, 22] { history.describe(part, ["flat"]) }
  history
}

test "hints don't choose among the pieces that the selected part is no longer merged from" {
  var edited = sliced("lower")
  reference = joined(edited, [20, 21], 30, ["row 2"]).refer(30)
  expect edited.resolve(reference) == :ambiguous([20, 21])
  edited.record("plug", [:removed(20)])
  expect edited.resolve(reference) == :ambiguous([21])
}

test "hints find a part that's still merged from its pieces, beside a look-alike of one" {
  before = joined(sliced("middle"), [20, 21], 30, ["row 2"])
  var edited = copy before
  edited.record("chamfer", [:changed(22, 22)])
  expect edited.resolve(before.refer(30)) == :one(30)
}

test "hints don't drop half of the selected piece because its offcut joins the other half" {
  var before = slotted(drilled([[], []]), [2], 20), edited = drilled([[], []])
  before.describe(1, ["row 1"])
  before.describe(20, ["row 2"])
  edited.record("groove", [:split(2, [(30, "near"), (31, "far")])])
  edited.record("slot", [
    :split(30, [(20, "upper"), (24, "lower")]),
    :split(31, [(22, "upper"), (21, "lower")]),
  ])
  edited.describe(1, ["row 1"])
  edited.describe(22, ["flat"])
  expect joined(edited, [20, 21], 30, ["row 2"]).resolve(before.refer(20)) == :ambiguous([22, 30])
}

test "hints don't choose among the pieces that the selected part took from each half of a face" {
  var before = block(), edited = block()
  before.record("groove", [:split(1, [(30, "near"), (31, "far")])])
  before.record("slot", [
    :split(30, [(20, "upper"), (24, "lower")]),
    :split(31, [(22, "upper"), (21, "lower")]),
  ])
  edited.record("slot", [:split(1, [(20, "upper"), (21, "lower")])])
  edited.describe(20, ["row 2"])
  edited.describe(21, ["flat"])
  expect edited.resolve(joined(before, [20, 21], 30, ["row 2"]).refer(30)) == :ambiguous([20, 21])
}
