// Parts that were merged from look-alikes, after an edit to that merge.
import lineage { History }
import ./shapes { drilled }

fn rows(count: Size = 3) -> History { drilled(List.filled_by(count, at => ["row {at + 1}"])) }

fn joined(take history: History, parts: List<Int> = [10, 11]) -> History {
  history.record("join", [:merged(parts, 30)])
  history.describe(30, ["row 1"])
  history
}

test "when a merge of look-alikes is deleted, hints that fit one of them are ignored" {
  reference = joined(rows()).refer(30)
  var edited = rows()
  expect edited.resolve(reference) == :ambiguous([10, 11, 12])
  edited.record("plug", [:removed(10)])
  expect edited.resolve(reference) == :ambiguous([11, 12])
  edited.record("fill", [:removed(11), :removed(12)])
  expect edited.resolve(reference) == :lost(:removed_by("fill"))
}

test "when a merge of look-alikes is deleted, hints that fit none of them are ignored" {
  var before = joined(rows())
  before.describe(30, ["row 1", "row 2"])
  expect rows().resolve(before.refer(30)) == :ambiguous([10, 11, 12])
}

test "hints find a merge of look-alikes that's still made" {
  reference = joined(rows(each(2, 3))).refer(30)
  var edited = joined(rows(4))
  expect edited.resolve(reference) == :one(30)
  edited.record("plug", [:removed(30)])
  expect edited.resolve(reference) == :lost(:removed_by("plug"))
}

test "ancestry settles a deleted merge of all the look-alikes" {
  expect rows(2).resolve(joined(rows(2)).refer(30)) == :pieces([10, 11])
}

test "a hole that's blended or healed doesn't pass for a merge of two" {
  reference = joined(rows()).refer(30)
  expect joined(rows(), [1, 10]).resolve(reference) == :ambiguous([11, 12, 30])
  var slotted = rows()
  slotted.record("slot", [:split(10, [(20, "side"), (21, "side")])])
  expect joined(slotted, [20, 21]).resolve(reference) == :ambiguous([11, 12, 30])
}

test "when the merge of a hole's wall and floor is deleted, hints don't choose the wall" {
  var apart = rows(2)
  apart.record("floors", [:created(20, "floor"), :created(21, "floor")])
  for part in [20, 21] { apart.describe(part, ["flat"]) }
  expect apart.resolve(joined(apart, [10, 20]).refer(30)) == :ambiguous([10, 11, 20, 21])
}

test "hints still count if the deleted merge had just one look-alike in it" {
  var slotted = rows(), edited = rows()
  slotted.record("slot", [:split(10, [(10, "side"), (21, "side")])])
  slotted.describe(21, ["flat"])
  edited.record("face off", [:removed(1)])
  expect edited.resolve(joined(each(rows(), slotted), [1, 10]).refer(30)) == :one(10)
}

// README.md gives this limit.
test "a merge that now takes other look-alikes goes by its hints" {
  reference = joined(rows(4), [10, 11, 12]).refer(30)
  expect joined(rows(4), [10, 13]).resolve(reference) == :one(30)
}
