import lineage { History }
import ./shapes { block, drilled, slotted_block }

test "hints tell apart parts with the same ancestry" {
  second = drilled([["row 1"], ["row 2"]]).refer(11)
  expect drilled([["deep", "row 2"], ["row 3"], ["row 1"]]).resolve(second) == :one(10)
}

test "hints that fit several candidates give just those" {
  second = drilled([["row 1"], ["row 2"]]).refer(11)
  expect drilled([["row 2"], ["row 1"], ["row 2"]]).resolve(second) == :ambiguous([10, 12])
}

test "a partial match isn't chosen" {
  first = drilled([["round", "x=1"], ["round", "x=5"]]).refer(10)
  expect drilled([["square", "x=2"], ["round", "x=6"]]).resolve(first) == :ambiguous([10, 11])
}

test "the last hole of a pattern doesn't get the others' notes" {
  before = drilled([["row 1"], ["row 2"]])
  expect drilled([["row 1"]]).resolve(before.refer(10)) == :one(10)
  expect drilled([["row 1"]]).resolve(before.refer(11)) == :ambiguous([10])
}

test "hints never reach a stranger, or overrule a clear ancestry" {
  wall = drilled([["round"]]).refer(10)
  var edited = drilled([["square"]])
  edited.describe(1, ["round"])
  expect edited.resolve(wall) == :one(10)
  edited.record("plug", [:removed(10)])
  expect edited.resolve(wall) == :lost(:removed_by("plug"))
}

test "hints last through a change and a renumbering" {
  var history = drilled([["row 1"], ["row 2"]])
  second = history.refer(11)
  history.record("ream", [:changed(11, 10), :renumbered(10, 11)])
  expect history.resolve(second) == :one(10)
}

test "pieces that haven't been described aren't ruled out" {
  first = drilled([["row 1"]]).refer(10)
  var edited = drilled([["row 1"], ["row 1"], ["row 2"]])
  edited.record("slot", [:split(10, [(20, "upper"), (21, "lower")])])
  expect edited.resolve(first) == :ambiguous([11, 20, 21])
}

test "the order of hints and their repeats make no difference" {
  expect drilled([["a", "b"], ["b", "a", "b"], ["c"]]).refer(10) fails :look_alikes([10, 11])
}

test "only a part that exists can be described" {
  var history = block()
  expect history.describe(3, ["flat"]) fails :unknown_part(3)
}

test "a part can be selected when its hints are only some of another's" {
  history = drilled([[], ["round"], ["round", "deep"]])
  reversed = drilled([["round", "deep"], ["round"], []])
  for at in 0..3 {
    expect reversed.resolve(history.refer(10 + at)) == :one(12 - at)
  }
}

test "without hints, later steps tell look-alikes apart until one of them is edited" {
  var first = drilled([[], []]), again = drilled([[], []]), edited = drilled([[], []])
  first.record("chamfer", [:changed(10, 10)])
  again.record("chamfer", [:changed(11, 11)])
  expect again.resolve(first.refer(10)) == :one(11)
  expect again.resolve(first.refer(11)) == :one(10)

  // Now it's the other hole that no step has touched.
  edited.record("thread", [:changed(11, 11)])
  expect edited.resolve(first.refer(11)) == :ambiguous([10, 11])
}

test "hints don't drop a part that's known to be a piece" {
  var joined = drilled([[]]), edited = drilled([["smooth"], ["rough"]])
  joined.record("blend", [:merged([1, 10], 1)])
  joined.describe(1, ["smooth"])
  edited.describe(1, ["flat"])
  expect edited.resolve(joined.refer(1)) == :ambiguous([1, 10, 11])
}

// README.md gives this limit.
test "hints that once set a hole apart follow another, if it's removed before it's described" {
  var edited = drilled([[], []])
  edited.record("plug", [:removed(10)])
  edited.describe(11, ["M6"])
  expect edited.resolve(drilled([["M6"], ["M8"]]).refer(10)) == :one(11)
}

test "a look-alike is lost when the one with its hints is removed" {
  var history = drilled([["row 1"], ["row 2"]]), unsure = drilled([[], ["row 2"]])
  (first, second) = (history.refer(10), history.refer(11))
  history.record("plug", [:removed(11)])
  unsure.record("plug", [:removed(11)])
  expect history.resolve(first) == :one(10)
  expect history.resolve(second) == :lost(:removed_by("plug"))
  expect unsure.resolve(second) == :ambiguous([10])
}

test "a note doesn't move to a hole whose hints include its own" {
  var history = drilled([["M6"], ["M6", "threaded"]])
  plain = history.refer(10)
  expect history.resolve(plain) == :one(10)
  expect drilled([["M6", "threaded"]]).resolve(plain) == :ambiguous([10])
  history.record("plug", [:removed(10)])
  expect history.resolve(plain) == :ambiguous([11])
}

test "a note doesn't move to a hole that only a later step set apart" {
  var history = drilled([["M6"], ["M6"]])
  history.record("chamfer", [:changed(10, 10)])
  chamfered = history.refer(10)
  history.record("plug", [:removed(10)])
  expect history.resolve(chamfered) == :ambiguous([11])
}

test "a survivor isn't chosen by hints that a removed look-alike fits too" {
  second = drilled([["row 1"], ["row 2"]]).refer(11)
  var edited = drilled([["row 2"], ["row 2"], ["row 3"]])
  edited.record("plug", [:removed(11)])
  expect edited.resolve(second) == :ambiguous([10])
}

test "a part that's selected after its look-alike was removed comes back until they're edited" {
  var first = drilled([["M6"], ["M6"]]), swapped = copy first, refilled = copy first
  first.record("plug", [:removed(11)])
  swapped.record("plug", [:removed(10)])
  refilled.record("fill", [:removed(10)])
  survivor = first.refer(10)
  expect swapped.resolve(survivor) == :one(11)
  expect refilled.resolve(survivor) == :ambiguous([11])
  expect drilled([["M6"]]).resolve(survivor) == :ambiguous([10])
}

test "a hole that takes the place of a removed one doesn't take its note" {
  var spare = drilled([["M6"], ["M6", "threaded"], ["M8"]])
  spare.record("plug", [:removed(12)])
  plain = each(drilled([["M6"], ["M6", "threaded"]]), spare).refer(10)
  var edited = drilled([["M6"], ["M6", "threaded"], ["M6"]])
  edited.record("plug", [:removed(10)])
  expect edited.resolve(plain) == :ambiguous([11, 12])
}

test "hints that never set a hole apart don't move its note to a copy when it's plugged" {
  var edited = drilled([[], []])
  edited.record("plug", [:removed(10)])
  edited.describe(11, ["M6"])
  expect edited.resolve(drilled([["M6"]]).refer(10)) == :ambiguous([11])
}

test "hints that every piece has don't move a note to the neighbor of a removed one" {
  var before = slotted_block(), edited = block()
  edited.record("groove", [:split(1, [(3, "near"), (4, "far")])])
  edited.record("slot", [:split(3, [(5, "left"), (6, "right")])])
  edited.record("trim", [:removed(5)])
  for part in [3, 4] { before.describe(part, ["flat"]) }
  for part in [4, 6] { edited.describe(part, ["flat"]) }
  expect edited.resolve(before.refer(3)) == :ambiguous([4])
}

test "hints that every face has don't move a note off a face that's no longer made" {
  var joined = block(), bottom_only = History.new()
  joined.record("join", [:merged([1, 2], 1)])
  joined.record("slot", [:split(1, [(3, "left"), (4, "right")])])
  for part in [3, 4] { joined.describe(part, ["flat"]) }
  bottom_only.record("block", [:created(2, "bottom")])
  bottom_only.describe(2, ["flat"])
  expect bottom_only.resolve(joined.refer(3)) == :ambiguous([2])
}

test "hints find a hole that had no look-alike, if they rule out each new one" {
  var edited = drilled([["M6"], ["M8"], ["M8"]])
  edited.record("slot", [
    :split(10, [(20, "upper"), (21, "lower")]),
    :split(11, [(22, "upper"), (23, "lower")]),
  ])
  edited.record("plug", [:removed(12), :removed(20), :removed(22)])
  expect edited.resolve(drilled([["M6"]]).refer(10)) == :one(21)
}
