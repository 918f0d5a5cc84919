// Look-alikes that hints don't tell apart, but that past steps do.
import ./shapes { drilled }

test "a note with no hints doesn't move to a hole that takes the place of its own" {
  before = drilled([[], ["M8"]])
  var edited = drilled([[], ["M8"], []])
  edited.record("plug", [:removed(10)])
  expect edited.resolve(before.refer(10)) == :ambiguous([11, 12])
}

test "a note with no hints doesn't move to a hole that's no longer plugged" {
  var before = drilled([[], []]), edited = copy before
  before.record("plug", [:removed(11)])
  edited.record("fill", [:removed(10)])
  expect edited.resolve(before.refer(10)) == :ambiguous([11])
}

test "a note on a piece doesn't move to the same piece of a hole with other hints" {
  var before = drilled([["M6"], ["M8"]]), edited = copy before
  before.record("slot", [:split(10, [(20, "upper"), (21, "lower")]), :removed(11)])
  edited.record("slot", [:split(11, [(22, "upper"), (23, "lower")]), :removed(10)])
  expect edited.resolve(before.refer(20)) == :ambiguous([22])
}

test "a note on a merged part doesn't follow a chamfer to a hole with other hints" {
  var before = drilled([["M6"], ["M8"]])
  before.record("floors", [:created(20, "floor"), :created(21, "floor")])
  before.record("round", [:merged([10, 20], 10), :merged([11, 21], 11)])
  var edited = copy before
  before.record("chamfer", [:changed(10, 10)])
  edited.record("chamfer", [:changed(11, 11)])
  expect edited.resolve(before.refer(10)) == :ambiguous([10, 11])
}

test "a tie outlasts the removal of a hole that the hints rule out" {
  before = drilled([["M6"], ["M6", "threaded"]])
  var edited = drilled([["M6"], ["M6", "threaded"], ["M8"]])
  edited.record("plug", [:removed(12)])
  expect edited.resolve(before.refer(10)) == :one(10)
}
