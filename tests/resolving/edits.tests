// A reference follows its part through edits, by ancestry alone.
import lineage { History }
import ../helpers/shapes { block, slotted_block }

test "the same steps give the same part under other numbers" {
  var again = History.new()
  again.record("block", [:created(3, "bottom"), :created(4, "top")])
  again.record("slot", [:split(4, [(3, "right"), (1, "left")]), :renumbered(3, 4)])
  expect again.resolve(slotted_block().refer(3)) == :one(1)
  expect again.resolve(slotted_block().refer(4)) == :one(3)
  expect again.resolve(slotted_block().refer(2)) == :one(4)
}

test "only a part that exists can be selected" {
  expect slotted_block().refer(1) fails :unknown_part(1)
}

test "a reference follows new changes, splits and merges" {
  top = block().refer(1)
  var edited = block()
  edited.record("draft", [:changed(1, 5)])
  expect edited.resolve(top) == :one(5)
  edited.record("slot", [:split(5, [(7, ""), (6, "")]), :created(8, "floor")])
  expect edited.resolve(top) == :pieces([6, 7])
  edited.record("fill", [:merged([6, 7, 8], 9)])
  expect edited.resolve(top) == :one(9)
}

test "a piece becomes the whole when its split is deleted" {
  expect block().resolve(slotted_block().refer(3)) == :one(1)
}

test "a merged part becomes its pieces when the merge is deleted" {
  var apart = block()
  apart.record("slot", [
    :split(1, [(3, "left"), (4, "right")]),
    :split(2, [(5, "left"), (6, "right")]),
  ])
  var joined = copy apart
  joined.record("join", [:merged([3, 6], 7)])
  expect apart.resolve(joined.refer(7)) == :pieces([3, 6])
}

test "three quarters of a face don't draw in the fourth" {
  var history = slotted_block()
  history.record("groove", [
    :split(3, [(5, "near"), (6, "far")]),
    :split(4, [(7, "near"), (8, "far")]),
  ])
  history.record("join", [:merged([5, 6, 7], 9)])
  corner = history.refer(9)
  history.record("draft", [:changed(9, 10)])
  expect history.resolve(corner) == :one(10)
}

test "a removed piece is lost, and isn't replaced by its neighbor or by its number's next owner" {
  var edited = slotted_block()
  edited.record("trim", [:removed(3), :created(3, "left")])
  expect edited.resolve(slotted_block().refer(3)) == :lost(:removed_by("trim"))
  expect edited.resolve(block().refer(1)) == :one(4)
}

test "a loss names the step that removed the last piece" {
  var edited = slotted_block()
  edited.record("trim", [:removed(4)])
  edited.record("shave", [:removed(3)])
  expect edited.resolve(block().refer(1)) == :lost(:removed_by("shave"))
}

test "a part that's no longer created is lost, whatever else has its step or its role" {
  var edited = History.new()
  expect edited.resolve(block().refer(1)) == :lost(:not_created)
  edited.record("block", [:created(2, "bottom")])
  edited.record("cylinder", [:created(1, "top")])
  expect edited.resolve(block().refer(1)) == :lost(:not_created)
}

test "two splits may change places" {
  var first = slotted_block(), swapped = block()
  first.record("groove", [
    :split(3, [(5, "near"), (6, "far")]),
    :split(4, [(7, "near"), (8, "far")]),
  ])
  swapped.record("groove", [:split(1, [(3, "near"), (4, "far")])])
  swapped.record("slot", [
    :split(3, [(15, "left"), (17, "right")]),
    :split(4, [(16, "left"), (18, "right")]),
  ])
  for quarter in 5..=8 {
    expect swapped.resolve(first.refer(quarter)) == :one(quarter + 10)
  }
}
