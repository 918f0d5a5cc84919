// Which step a loss names, and look-alikes that were removed before the selection.
import lineage { History }
import ./shapes { drilled, followed_by, hinted, plugged }

// Walls 10 and 11 are "M6", and the first is plugged.
fn one_plugged(is_threaded: Bool) -> History {
  plugged(drilled([if is_threaded { ["M6", "threaded"] } else { ["M6"] }, ["M6"]]), [10])
}

fn blended(history: History) -> History {
  hinted(followed_by(history, "blend", [:merged([1, 11], 30)]), [(30, "flat")])
}

fn filled(history: History, parts: [Int]) -> History {
  followed_by(history, "fill", parts.map(part => :removed(part)))
}

fn chamfered(history: History, parts: [Int]) -> History {
  followed_by(history, "chamfer", parts.map(part => :generated([part], 40 + part, "cone")))
}

test "a hole that was plugged before the selection doesn't make it lost" {
  before = one_plugged(each(false, true))
  reference = before.refer(11)
  expect before.resolve(reference) == :one(11)
  expect blended(before).resolve(reference) == :ambiguous([30])
  expect filled(blended(before), [30]).resolve(reference) == :lost(:removed_by("fill"))
  expect hinted(before, [(11, "M8")]).resolve(reference) == :ambiguous([11])
}

test "nor does it make a chamfer lost" {
  before = one_plugged(each(false, true))
  reference = chamfered(before, [11]).refer(51)
  expect chamfered(blended(before), [30]).resolve(reference) == :ambiguous([70])
}

fn both_removed(first: Text, second: Text) -> History {
  filled(plugged(drilled([[first], [second]]), [10]), [11])
}

test "once every look-alike is removed, a loss names the step that removed the one that fits" {
  rows = drilled([["row 1"], ["row 2"]])
  expect both_removed("row 1", "row 2").resolve(rows.refer(10)) == :lost(:removed_by("plug"))
  expect both_removed("row 1", "row 2").resolve(rows.refer(11)) == :lost(:removed_by("fill"))
  expect both_removed("row 3", "row 4").resolve(rows.refer(10)) == :lost(:removed_by("fill"))
}
