// Look-alikes that hints don't tell apart, but that past steps do.
import ../helpers/shapes { drilled }

test "a note with no hints doesn't move to a hole that takes the place of its own" {
  before = drilled([[], ["M8"]])
  var edited = drilled([[], ["M8"], []])
  edited.record("plug", [:removed(1)])
  expect edited.resolve(before.refer(1)) == :ambiguous([2, 3])
}

test "a note with no hints doesn't move to a hole that's no longer plugged" {
  var before = drilled([[], []]), edited = copy before
  before.record("plug", [:removed(2)])
  edited.record("fill", [:removed(1)])
  expect edited.resolve(before.refer(1)) == :ambiguous([2])
}

test "a note on a piece doesn't move to the same piece of a hole with other hints" {
  var before = drilled([["M6"], ["M8"]]), edited = copy before
  before.record("slot", [:split(1, [(20, "upper"), (21, "lower")]), :removed(2)])
  edited.record("slot", [:split(2, [(22, "upper"), (23, "lower")]), :removed(1)])
  expect edited.resolve(before.refer(20)) == :ambiguous([22])
}

test "a note on a merged part doesn't follow a chamfer to a hole with other hints" {
  var before = drilled([["M6"], ["M8"]])
  before.record("floors", [:created(20, "floor"), :created(21, "floor")])
  before.record("round", [:merged([1, 20], 1), :merged([2, 21], 2)])
  var edited = copy before
  before.record("chamfer", [:changed(1, 1)])
  edited.record("chamfer", [:changed(2, 2)])
  expect edited.resolve(before.refer(1)) == :ambiguous([1, 2])
}

test "a tie outlasts the removal of a hole that the hints rule out" {
  before = drilled([["M6"], ["M6", "threaded"]])
  var edited = drilled([["M6"], ["M6", "threaded"], ["M8"]])
  edited.record("plug", [:removed(3)])
  expect edited.resolve(before.refer(1)) == :one(1)
}
