// A match whose source is now only inside its answer is treated as a part that the selected one was
// merged into.
import lineage { Event, History }
import ../helpers/shapes {
  chamfered, cornered, cut, drilled, extruded, followed_by, hinted, joined, offset, painted,
  plugged, rows, sketch, slotted,
}

test "a note doesn't spread to the pieces of a joined line's face" {
  face = hinted(extruded(sketch()), each([], [(11, "flat")])).refer(11)
  wide = extruded(joined(sketch(), [1, 2], 6))
  expect wide.resolve(face) == :one(16)

  edited = hinted(slotted(wide, [16], 30), each([], [(30, "flat"), (31, "curved")]))
  expect edited.resolve(face) == :ambiguous([30, 31])
  expect plugged(edited, [31]).resolve(face) == :ambiguous([30])
  expect plugged(edited, [30]).resolve(face) == :ambiguous([31])
  expect plugged(edited, [30, 31]).resolve(face) == :lost(:removed_by("plug"))
}

test "a note on half a line's face doesn't spread to the pieces of the whole line's" {
  halved = extruded(cut(sketch(), 1))
  (half, whole) = (halved.refer(14), extruded(sketch()))
  expect whole.resolve(half) == :one(11)
  expect slotted(whole, [11], 30).resolve(half) == :ambiguous([30, 31])
  expect cut(whole, 11).resolve(half) == :ambiguous([4, 5])
  expect slotted(halved, [14], 30).resolve(half) == :pieces([30, 31])
}

test "a match still holds more after the part's own split" {
  upper = slotted(extruded(sketch()), [11], 30).refer(30)
  edited = slotted(extruded(joined(sketch(), [1, 2], 6)), [16], 30)
  expect edited.resolve(upper) == :one(30)
  grooved = followed_by(edited, "groove", [:split(30, [(40, "near"), (41, "far")])])
  expect grooved.resolve(upper) == :ambiguous([40, 41])
}

test "what's generated from a match that holds more does too" {
  coat = painted(extruded(sketch()), [11]).refer(40)
  wide = extruded(joined(sketch(), [1, 2], 6))
  expect painted(wide, [16]).resolve(coat) == :one(40)
  expect slotted(painted(wide, [16]), [40], 30).resolve(coat) == :ambiguous([30, 31])
  expect painted(slotted(wide, [16], 30), [30, 31]).resolve(coat) == :ambiguous([40, 41])
}

test "a match holds more if any of its sources does" {
  before = cornered(sketch(), [([11, 13], 40)])
  edge = before.refer(40)
  expect slotted(before, [40], 30).resolve(edge) == :pieces([30, 31])
  edited = cornered(joined(sketch(), [1, 2], 6), [([16, 13], 40)])
  expect edited.resolve(edge) == :one(40)
  expect slotted(edited, [40], 30).resolve(edge) == :ambiguous([30, 31])
}

test "a merge that made the source, or that healed it, adds nothing" {
  wide = extruded(joined(sketch(), [1, 2], 6))
  expect slotted(wide, [16], 30).resolve(wide.refer(16)) == :pieces([30, 31])
  healed = extruded(followed_by(cut(sketch(), 1), "heal", [:merged([4, 5], 6)]))
  expect slotted(healed, [16], 30).resolve(extruded(sketch()).refer(11)) == :pieces([30, 31])
}

test "only the match for the piece that was merged holds more" {
  face = extruded(sketch()).refer(11)
  edited = extruded(followed_by(cut(sketch(), 1), "join", [:merged([5, 2], 6)]))
  expect slotted(edited, [14], 30).resolve(face) == :pieces([16, 30, 31])
  expect slotted(edited, [16], 30).resolve(face) == :ambiguous([14, 30, 31])
}

test "a match holds more if its source was merged with a look-alike, even an exact one" {
  holes = each(rows([1, 2]), drilled([[], []]))
  near = hinted(chamfered(holes), [(11, "near"), (12, "far")]).refer(11)
  edited = chamfered(joined(holes, [1, 2], 6))
  expect edited.resolve(near) == :one(16)
  expect slotted(edited, [16], 30).resolve(near) == :ambiguous([30, 31])
}

test "hints still tell apart the matches that hold more" {
  near = offset(sketch(), [1]).refer(41)
  edited = offset(joined(sketch(), [1, 2], 6), [6])
  expect slotted(edited, [46], 30).resolve(near) == :ambiguous([30, 31])
  expect slotted(edited, [56], 30).resolve(near) == :one(46)
}

test "each source counts as something else to the others" {
  edge = cornered(sketch(), [([11, 12], 40)]).refer(40)
  edited = cornered(joined(sketch(), [1, 2], 6), [([16], 40)])
  expect edited.resolve(edge) == :one(40)
  expect slotted(edited, [40], 30).resolve(edge) == :ambiguous([30, 31])
}

test "a split that leaves one piece, or is healed, hasn't cut a match that holds more" {
  (face, wide) = (extruded(sketch()).refer(11), extruded(joined(sketch(), [1, 2], 6)))
  expect followed_by(wide, "slot", [:split(16, [(30, "upper")])]).resolve(face) == :one(30)
  expect followed_by(slotted(wide, [16], 30), "heal", [:merged([30, 31], 7)]).resolve(face)
    == :one(7)
}

test "a source holds no more if the splits that made it only swap places" {
  quarter = extruded(slotted(cut(sketch(), 1), [4], 30)).refer(40)
  groove: List<Event> = [:split(14, [(50, "near"), (51, "far")])]
  swapped = extruded(cut(slotted(sketch(), [1], 30), 30))
  expect followed_by(swapped, "groove", groove).resolve(quarter) == :pieces([50, 51])

  // The slot comes first here too, but it cuts another line.
  missed = extruded(cut(slotted(sketch(), [2], 30), 1))
  expect followed_by(missed, "groove", groove).resolve(quarter) == :ambiguous([50, 51])
}

test "a source holds more if it was merged with a piece that stands in for it" {
  holes = rows([1, 2])
  upper = chamfered(hinted(slotted(holes, [1], 30), [(30, "high")])).refer(40)
  recut = followed_by(cut(holes, 1), "slot", [
    :split(4, [(30, "upper"), (31, "lower")]),
    :split(5, [(32, "lower")]),
  ])
  edited = chamfered(hinted(followed_by(recut, "weld", [:merged([30, 32], 6)]), [(6, "high")]))
  expect edited.resolve(upper) == :one(16)
  expect followed_by(edited, "groove", [:split(16, [(50, "near"), (51, "far")])]).resolve(upper)
    == :ambiguous([50, 51])
}
