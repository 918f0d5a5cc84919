// Edits after which ancestry leaves several candidates.
import lineage { History }
import ../helpers/shapes { block, drilled, slotted_block }

test "a role that two pieces now share gives both" {
  var edited = block()
  edited.record("slot", [:split(1, [(3, "left"), (4, "right"), (5, "left")])])
  edited.record("draft", [:changed(3, 6)])
  expect edited.resolve(slotted_block().refer(3)) == :ambiguous([5, 6])

  // The one that's removed may have been the selected one.
  edited.record("trim", [:removed(6)])
  expect edited.resolve(slotted_block().refer(3)) == :ambiguous([5])
}

test "a split that no longer has the role gives all its pieces" {
  var turned = block(), moved = block()
  turned.record("slot", [:split(1, [(3, "near"), (4, "far")])])
  moved.record("slot", [:split(1, [(4, "right")])])
  expect turned.resolve(slotted_block().refer(3)) == :ambiguous([3, 4])
  expect moved.resolve(slotted_block().refer(3)) == :ambiguous([4])
}

test "hints don't move a note to the neighbor of a piece that's been cut away" {
  var before = slotted_block(), moved = block()
  for part in [3, 4] { before.describe(part, ["flat"]) }
  moved.record("slot", [:split(1, [(4, "right")])])
  moved.describe(4, ["flat"])
  expect moved.resolve(before.refer(3)) == :ambiguous([4])
}

test "hints don't choose among the pieces of a hole's split that no longer has the role" {
  var before = drilled([["M6"], ["M8"]]), turned = copy before
  before.record("slot", [:split(1, [(20, "upper"), (21, "lower")])])
  before.describe(20, ["M6", "opens on top"])
  turned.record("slot", [:split(1, [(20, "near"), (21, "far")])])
  turned.describe(20, ["M6", "opens on top"])
  turned.describe(21, ["M6"])
  expect turned.resolve(before.refer(20)) == :ambiguous([2, 20, 21])
  turned.record("plug", [:removed(20)])
  expect turned.resolve(before.refer(20)) == :ambiguous([2, 21])
}

test "a piece stands in for a missing role only in its own split" {
  var history = drilled([[], []])
  history.record("slot", [
    :split(1, [(20, "upper"), (21, "middle")]),
    :split(2, [(22, "middle"), (23, "lower")]),
  ])
  upper = history.refer(20)
  history.record("draft", [:changed(20, 20)])
  expect history.resolve(upper) == :ambiguous([20, 22, 23])
}

test "a split that's replaced by another step's gives all the new pieces" {
  var edited = block()
  edited.record("groove", [:split(1, [(3, "left"), (4, "right")])])
  expect edited.resolve(slotted_block().refer(3)) == :ambiguous([3, 4])
}

test "after a merge with a stranger, a split is ambiguous until it's healed" {
  top = block().refer(1)
  var edited = block()
  edited.record("join", [:merged([1, 2], 3)])
  edited.record("cut", [:split(3, [(4, "a"), (5, "b")])])
  expect edited.resolve(top) == :ambiguous([4, 5])
  edited.record("heal", [:merged([4, 5], 6)])
  expect edited.resolve(top) == :one(6)
}

test "a new earlier split gives pieces only if the old split says which side each is on" {
  var crossing = block()
  crossing.record("groove", [:split(1, [(3, "near"), (4, "far")])])
  var parallel = copy crossing
  crossing.record("slot", [
    :split(3, [(5, "left"), (6, "right")]),
    :split(4, [(7, "left"), (8, "right")]),
  ])
  parallel.record("slot", [:split(3, [(5, "left"), (6, "right")])])
  expect crossing.resolve(slotted_block().refer(3)) == :pieces([5, 7])
  expect parallel.resolve(slotted_block().refer(3)) == :ambiguous([4, 5])
}

test "a part that can't be told from another can't be selected" {
  var history = History.new()
  history.record("drill", [:created(1, "wall"), :created(2, "wall"), :created(3, "floor")])
  expect history.refer(2) fails :look_alikes([1, 2])
}

test "a piece of a merged part may owe nothing to one of the parts that were merged" {
  var joined = block()
  joined.record("join", [:merged([1, 2], 1)])
  joined.record("slot", [:split(1, [(3, "left"), (4, "right")])])
  expect slotted_block().resolve(joined.refer(3)) == :ambiguous([2, 3])

  var bottom_only = History.new()
  bottom_only.record("block", [:created(2, "bottom")])
  expect bottom_only.resolve(joined.refer(3)) == :ambiguous([2])
}

test "removing the likely candidate doesn't promote the doubtful one" {
  var edited = block()
  edited.record("groove", [:split(1, [(3, "near"), (4, "far")])])
  edited.record("slot", [:split(3, [(5, "left"), (6, "right")])])
  edited.record("trim", [:removed(5)])
  expect edited.resolve(slotted_block().refer(3)) == :ambiguous([4])
}

test "when a merge is moved before a split, nothing says which pieces the unsplit part went into" {
  var joined = slotted_block(), edited = block()
  joined.record("join", [:merged([2, 3], 5)])
  edited.record("join", [:merged([1, 2], 5)])
  edited.record("slot", [:split(5, [(3, "left"), (4, "right")])])
  expect edited.resolve(joined.refer(5)) == :ambiguous([3, 4])
}

fn complaint(part: Int) -> Text {
  _ = drilled([[], []]).refer(part) catch e { return "{e}" }
  panic("the selection wasn't refused")
}

test "a refused selection says what's wrong with it" {
  expect complaint(7) == "there is no part 7"
  expect complaint(1) == "parts [1, 2] need different roles or hints to be told apart"
}
