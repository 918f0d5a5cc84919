// Brings saved references up to date.
import bytes
import json
import lineage { History, Reference }
import ../helpers/shapes { chamfered, drilled, followed_by, hinted, plugged, rows, slotted }

test "a reference learns the hints that its hole was given later" {
  original = drilled([[]]).refer(1)
  updated = rows([1]).update(original)
  expect rows([2, 1]).resolve(updated) == :one(2)
  expect rows([2, 1]).resolve(original) == :ambiguous([1, 2])
}

test "the new hints replace the old ones, and are saved" {
  updated = drilled([["M8"]]).update(drilled([["M6"]]).refer(1))
  expect drilled([["M6"], ["M8"]]).resolve(updated) == :one(2)
  expect drilled([["M6"], ["M8"]]).resolve(json.decode<Reference>(json.encode(updated))) == :one(2)
  expect bytes.try_decode<Reference>(bytes.encode(updated)) == updated
}

test "a reference forgets hints that its part no longer has" {
  updated = drilled([[]]).update(drilled([["M6"]]).refer(1))
  expect drilled([["M6"], ["M8"]]).resolve(updated) == :ambiguous([1, 2])
}

test "a reference to a piece learns the hints that it has after a change" {
  original = slotted(drilled([[]]), [1], 20).refer(20)
  polished = followed_by(slotted(drilled([[]]), [1], 20), "polish", [:changed(20, 25)])
  updated = hinted(polished, [(25, "row 1")]).update(original)
  var edited = drilled([[], []])
  edited.record("slot", [
    :split(1, [(30, "upper"), (32, "lower")]),
    :split(2, [(31, "upper"), (33, "lower")]),
  ])
  edited = hinted(edited, [(30, "row 2"), (31, "row 1")])
  expect edited.resolve(updated) == :one(31)
  expect edited.resolve(original) == :ambiguous([30, 31])
}

test "a reference whose answer is pieces comes back as it was" {
  original = drilled([[]]).refer(1)
  edited = hinted(slotted(drilled([[]]), [1], 20), [(20, "row 1")])
  expect edited.resolve(original) == :pieces([20, 21])
  expect edited.update(original) == original
}

test "so does an ambiguous one, even with one candidate" {
  both = rows([1, 2])
  original = both.refer(1)
  expect rows([2]).resolve(original) == :ambiguous([1])
  updated = rows([2]).update(original)
  expect updated == original
  expect both.resolve(updated) == :one(1)
}

test "so does a lost one" {
  both = rows([1, 2])
  original = both.refer(1)
  updated = each(plugged(both, [1]), History.new()).update(original)
  expect updated == original
  expect both.resolve(updated) == :one(1)
}

test "a thousand updates under other numbers change nothing" {
  first = rows([1]).update(drilled([[]]).refer(1))
  var reference = copy first
  for number in 2..=1_001 {
    renumbered = followed_by(History.new(), "drill", [:created(number, "wall")])
    reference = hinted(renumbered, [(number, "row 1")]).update(reference)
    expect reference == first
  }
}

// Each of these parts is split into one piece, which keeps its number.
fn grazed(history: History, parts: [Int]) -> History {
  followed_by(history, "graze", parts.map(part => :split(part, [(part, "rest")])))
}

test "a reference whose part has an exact look-alike comes back as it was" {
  original = rows([1, 2]).refer(1)
  edited = hinted(grazed(rows([1, 2]), [1, 2]), [(1, "flat"), (2, "flat")])
  expect edited.resolve(original) == :one(1)
  expect edited.refer(1) fails :look_alikes([1, 2])
  expect edited.update(original) == original
}

test "a reference keeps the hints that a split into one piece has dropped" {
  both = rows([1, 2])
  edited = grazed(each(both, rows([1])), [1])
  original = each(both, rows([1])).refer(1)
  expect edited.resolve(original) == :one(1)
  expect edited.update(original) == original
  expect plugged(both, [1]).resolve(edited.update(original)) == :lost(:removed_by("plug"))
}

test "but it learns those that the piece is given" {
  edited = hinted(grazed(rows([1, 2]), [1]), [(1, "deep")])
  expect edited.update(rows([1, 2]).refer(1)) == edited.refer(1)
}

test "a source keeps such hints too, while the part learns its own" {
  holes = rows([1, 2])
  edited = hinted(chamfered(grazed(holes, [1, 2])), [(11, "wide")])
  updated = edited.update(chamfered(holes).refer(11))
  expect updated == hinted(chamfered(holes), [(11, "wide")]).refer(11)
}
