// An answer may be one part that isn't just the selected one. An update mustn't put the note on it,
// which would show once the edit is undone.
import lineage { History }
import ../helpers/shapes {
  block, cut, extruded, followed_by, hinted, joined, plugged, rows, sketch, slotted_block, trimmed,
}

test "a note doesn't pass to a neighbor that its part was merged with" {
  before = each(block(), rows([1, 2]))
  original = before.refer(1)
  edited = hinted(joined(before, [1, 2], 6), [(6, "row 2")])
  expect edited.resolve(original) == :one(6)
  updated = edited.update(original)
  expect updated == original
  expect before.resolve(updated) == :one(1)
  expect plugged(before, [1]).resolve(updated) == :lost(:removed_by("plug"))
}

test "a note on a piece doesn't spread while its split is deleted or healed" {
  original = slotted_block().refer(3)
  healed = followed_by(slotted_block(), "heal", [:merged([3, 4], 1)])
  edited = hinted(each(block(), healed), [(1, "wide")])
  expect edited.resolve(original) == :one(1)
  expect edited.update(original) == original
}

test "a note doesn't shrink to the piece that's left of its part" {
  original = block().refer(1)
  edited = hinted(plugged(slotted_block(), [4]), [(3, "narrow")])
  expect edited.resolve(original) == :one(3)
  updated = edited.update(original)
  expect updated == original
  expect slotted_block().resolve(updated) == :pieces([3, 4])
}

test "a note on a merged part doesn't shrink to one of those that it was merged from" {
  original = joined(block(), [1, 2], 6).refer(6)
  top_alone = followed_by(History.new(), "block", [:created(1, "top")])
  edited = hinted(each(plugged(block(), [2]), top_alone), [(1, "narrow")])
  expect edited.resolve(original) == :one(1)
  expect edited.update(original) == original
}

test "a note doesn't pass to a source that its part was merged with" {
  original = extruded(sketch()).refer(11)
  edited = followed_by(extruded(sketch()), "weld", [:merged([1, 11], 11)])
  expect edited.resolve(original) == :one(11)
  expect extruded(sketch()).resolve(edited.update(original)) == :one(11)
}

test "a note doesn't pass to a match that holds more or less" {
  original = extruded(sketch()).refer(11)
  (lines, face) = each((joined(sketch(), [1, 2], 6), 16), (trimmed(cut(sketch(), 1), 5), 14))
  edited = hinted(extruded(lines), [(face, "other")])
  expect edited.resolve(original) == :one(face)
  expect edited.update(original) == original
}

test "a note on a split's only piece learns its hints, and is still on a piece" {
  missed = followed_by(block(), "slot", [:split(1, [(3, "left")])])
  updated = hinted(missed, [(3, "near")]).update(slotted_block().refer(3))
  expect updated == hinted(slotted_block(), [(3, "near")]).refer(3)
  expect slotted_block().resolve(updated) == :one(3)
}

test "a note on what's generated from all the pieces of a source learns its hints, and no more" {
  capped = followed_by(sketch(), "cap", [:generated([1, 2], 10, "lid")])
  edited = followed_by(cut(sketch(), 1), "cap", [:generated([4, 5, 2], 10, "lid")])
  updated = hinted(edited, [(10, "near")]).update(capped.refer(10))
  expect updated == hinted(capped, [(10, "near")]).refer(10)
}
