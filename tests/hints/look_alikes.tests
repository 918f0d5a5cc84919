// Hints tell apart look-alikes that ancestry can't.
import lineage { History }
import ../helpers/shapes { blended, block, drilled, rows }

test "hints tell apart parts with the same ancestry" {
  second = rows([1, 2]).refer(2)
  expect drilled([["deep", "row 2"], ["row 3"], ["row 1"]]).resolve(second) == :one(1)
}

test "hints that fit several candidates give just those" {
  second = rows([1, 2]).refer(2)
  expect rows([2, 1, 2]).resolve(second) == :ambiguous([1, 3])
}

test "a partial match isn't chosen" {
  first = drilled([["round", "x=1"], ["round", "x=5"]]).refer(1)
  expect drilled([["square", "x=2"], ["round", "x=6"]]).resolve(first) == :ambiguous([1, 2])
}

test "the last hole of a pattern doesn't get the others' notes" {
  before = rows([1, 2])
  expect rows([1]).resolve(before.refer(1)) == :one(1)
  expect rows([1]).resolve(before.refer(2)) == :ambiguous([1])
}

test "hints never reach a stranger, or overrule a clear ancestry" {
  wall = drilled([["round"]]).refer(1)
  var edited = drilled([["square"]])
  edited.describe(9, ["round"])
  expect edited.resolve(wall) == :one(1)
  edited.record("plug", [:removed(1)])
  expect edited.resolve(wall) == :lost(:removed_by("plug"))
}

test "hints last through a change and a renumbering" {
  var history = rows([1, 2])
  second = history.refer(2)
  history.record("ream", [:changed(2, 1), :renumbered(1, 2)])
  expect history.resolve(second) == :one(1)
}

test "pieces that haven't been described aren't ruled out" {
  first = rows([1]).refer(1)
  var edited = rows([1, 1, 2])
  edited.record("slot", [:split(1, [(20, "upper"), (21, "lower")])])
  expect edited.resolve(first) == :ambiguous([2, 20, 21])
}

test "the order of hints and their repeats make no difference" {
  expect drilled([["a", "b"], ["b", "a", "b"], ["c"]]).refer(1) fails :look_alikes([1, 2])
}

test "only a part that exists can be described" {
  var history = block()
  expect history.describe(3, ["flat"]) fails :unknown_part(3)
}

test "a part can be selected when its hints are only some of another's" {
  history = drilled([[], ["round"], ["round", "deep"]])
  reversed = drilled([["round", "deep"], ["round"], []])
  for at in 0..3 {
    expect reversed.resolve(history.refer(1 + at)) == :one(3 - at)
  }
}

test "without hints, later steps tell look-alikes apart until one of them is edited" {
  var first = drilled([[], []]), again = drilled([[], []]), edited = drilled([[], []])
  first.record("chamfer", [:changed(1, 1)])
  again.record("chamfer", [:changed(2, 2)])
  expect again.resolve(first.refer(1)) == :one(2)
  expect again.resolve(first.refer(2)) == :one(1)

  // Now it's the other hole that no step has touched.
  edited.record("thread", [:changed(2, 2)])
  expect edited.resolve(first.refer(2)) == :ambiguous([1, 2])
}

test "hints don't drop a part that's known to be a piece" {
  var joined = drilled([[]]), edited = drilled([["smooth"], ["rough"]])
  joined.record("blend", [:merged([9, 1], 9)])
  joined.describe(9, ["smooth"])
  edited.describe(9, ["flat"])
  expect edited.resolve(joined.refer(9)) == :ambiguous([1, 2, 9])
}

test "hints that every face has don't move a note off a face that's no longer made" {
  var joined = block(), bottom_only = History.new()
  joined.record("join", [:merged([1, 2], 1)])
  joined.record("slot", [:split(1, [(3, "left"), (4, "right")])])
  for part in [3, 4] { joined.describe(part, ["flat"]) }
  bottom_only.record("block", [:created(2, "bottom")])
  bottom_only.describe(2, ["flat"])
  expect bottom_only.resolve(joined.refer(3)) == :ambiguous([2])
}

test "hints find a hole that had no look-alike, if they rule out each new one" {
  var edited = drilled([["M6"], ["M8"], ["M8"]])
  edited.record("slot", [
    :split(1, [(20, "upper"), (21, "lower")]),
    :split(2, [(22, "upper"), (23, "lower")]),
  ])
  edited.record("plug", [:removed(3), :removed(20), :removed(22)])
  expect edited.resolve(drilled([["M6"]]).refer(1)) == :one(21)
}

test "hints are compared as exact text" {
  reference = drilled([["M6"], ["m6"], ["M6 "]]).refer(1)
  expect drilled([["m6"], ["M6 "], ["M6"]]).resolve(reference) == :one(3)
  expect drilled([["m6"], ["M6 "]]).resolve(reference) == :ambiguous([1, 2])
}

// README.md gives this limit.
test "an ambiguity lists only another hole, if the selected one is merged and described otherwise" {
  before = drilled([["M6"], ["M6", "threaded"]])
  expect blended(before, 1).resolve(before.refer(1)) == :ambiguous([2, 30])
  expect blended(before, 1, ["top"]).resolve(before.refer(1)) == :ambiguous([2])
}
