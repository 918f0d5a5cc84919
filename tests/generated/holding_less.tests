// A match that came from only some of a source is treated as a piece of the selected part.
import lineage { History, Reference }
import ../helpers/shapes {
  chamfered, cornered, cut, drilled, extruded, followed_by, hinted, joined, offset, painted,
  plugged, rows, sketch, slotted, trimmed,
}

fn upper_piece() -> Reference { slotted(extruded(sketch()), [11], 30).refer(30) }

// Line 1 is cut, and only its half 5 has a face.
fn with_half_a_face() -> History {
  each(
    extruded(trimmed(cut(sketch(), 1), 4)),
    followed_by(cut(sketch(), 1), "extrude", [:generated([5], 15, "side")]),
  )
}

test "a note on a piece of a deleted split doesn't move to what's left of its face" {
  expect extruded(sketch()).resolve(upper_piece()) == :one(11)
  edited = with_half_a_face()
  expect edited.resolve(upper_piece()) == :ambiguous([15])
  expect slotted(edited, [15], 30).resolve(upper_piece()) == :one(30)
}

test "a note on the whole face goes to what's left of it" {
  (face, edited) = (extruded(sketch()).refer(11), with_half_a_face())
  expect edited.resolve(face) == :one(15)
  expect slotted(edited, [15], 30).resolve(face) == :pieces([30, 31])
}

test "a match holds less after a deleted merge" {
  upper = slotted(extruded(joined(sketch(), [1, 2], 6)), [16], 30).refer(30)
  expect extruded(trimmed(sketch(), 2)).resolve(upper) == :ambiguous([11])
  one_line = followed_by(History.new(), "sketch", [:created(1, "a")])
  expect extruded(one_line).resolve(upper) == :ambiguous([11])
}

test "a match that came from all the pieces of its source holds no less" {
  halves = cut(sketch(), 1)
  expect extruded(followed_by(halves, "heal", [:merged([4, 5], 6)])).resolve(upper_piece())
    == :one(16)
  expect followed_by(halves, "extrude", [:generated([4, 5], 16, "side")]).resolve(upper_piece())
    == :one(16)
  missed = followed_by(sketch(), "cut", [:split(1, [(4, "left")])])
  expect extruded(missed).resolve(upper_piece()) == :one(14)
}

test "what's generated from a match that holds less does too" {
  upper = slotted(painted(extruded(sketch()), [11]), [40], 30).refer(30)
  edited = painted(with_half_a_face(), [15])
  expect edited.resolve(upper) == :ambiguous([40])
  expect edited.resolve(painted(slotted(extruded(sketch()), [11], 30), [30]).refer(40))
    == :ambiguous([40])
  expect edited.resolve(painted(extruded(sketch()), [11]).refer(40)) == :one(40)
}

test "a match may hold more by one source and less by another" {
  before = cornered(sketch(), [([11, 13], 40)])
  (edge, upper) = (before.refer(40), slotted(before, [40], 30).refer(30))
  edited = cornered(trimmed(cut(joined(sketch(), [1, 2], 6), 3), 4), [([16, 15], 40)])
  expect edited.resolve(edge) == :one(40)
  expect slotted(edited, [40], 30).resolve(edge) == :ambiguous([30, 31])
  expect edited.resolve(upper) == :ambiguous([40])

  // The selection may have been trimmed away, and this piece may be all from line 2.
  expect slotted(edited, [40], 30).resolve(upper) == :ambiguous([30])
}

test "hints still tell apart the matches that hold less, but don't say where a piece went" {
  before = offset(sketch(), [1])
  upper = hinted(slotted(before, [41], 30), [(30, "near")]).refer(30)
  edited = offset(trimmed(cut(sketch(), 1), 4), [5])
  expect edited.resolve(before.refer(41)) == :one(45)
  expect before.resolve(upper) == :one(41)
  expect edited.resolve(upper) == :ambiguous([45])

  alone = hinted(followed_by(sketch(), "offset", [:generated([1], 41, "copy")]), [(41, "near")])
  expect edited.resolve(alone.refer(41)) == :one(45)
}

test "a chamfer holds less if its own hole was trimmed, and not if another was" {
  holes = each(rows([1, 2]), drilled([[], []]))
  before = slotted(hinted(chamfered(holes), [(12, "far")]), [11], 30)
  upper = hinted(before, [(30, "near")]).refer(30)
  own = hinted(chamfered(trimmed(cut(holes, 1), 4)), [(15, "near"), (12, "far")])
  expect own.resolve(upper) == :ambiguous([15])
  other = hinted(chamfered(trimmed(cut(holes, 2), 4)), [(11, "near"), (15, "far")])
  expect other.resolve(upper) == :one(11)
  expect hinted(chamfered(plugged(holes, [2])), [(11, "near")]).resolve(upper) == :one(11)

  skipping = followed_by(cut(holes, 1), "chamfer", [
    :generated([5], 15, "cone"),
    :generated([2], 12, "cone"),
  ])
  expect hinted(skipping, [(15, "near"), (12, "far")]).resolve(upper) == :ambiguous([15])
}

test "a chamfer holds less if its described hole is no longer merged with the floor" {
  holes = followed_by(rows([1, 2]), "floor", [:created(3, "floor")])
  cup = hinted(followed_by(holes, "round", [:merged([1, 3], 6)]), [(6, "row 1")])
  upper = slotted(chamfered(cup), [16], 30).refer(30)
  expect chamfered(cup).resolve(upper) == :one(16)
  expect chamfered(trimmed(holes, 3)).resolve(upper) == :ambiguous([11])
  expect chamfered(trimmed(holes, 3)).resolve(chamfered(cup).refer(16)) == :one(11)
}
