// What a generated part's own hints may settle.
import lineage { Event }
import ../helpers/shapes {
  chamfered, cut, extruded, followed_by, hinted, joined, offset, rows, sketch, slotted,
}

test "hints tell apart what was generated from the same sources" {
  before = offset(sketch(), [1, 2])
  near = before.refer(41)
  expect hinted(before, [(41, "far"), (51, "near")]).resolve(near) == :one(51)
  expect hinted(before, [(41, "middle")]).resolve(near) == :ambiguous([41, 51])
  expect slotted(before, [41], 30).resolve(near) == :pieces([30, 31])
  expect followed_by(before, "plug", [:removed(41)]).resolve(near) == :lost(:removed_by("plug"))
}

test "hints choose within each new piece of a source, and never between them" {
  near = offset(sketch(), [1]).refer(41)
  edited = offset(cut(sketch(), 1), [4, 5])
  expect edited.resolve(near) == :pieces([44, 45])
  expect followed_by(edited, "plug", [:removed(44)]).resolve(near) == :one(45)

  unclear = hinted(edited, [(45, "middle")])
  expect unclear.resolve(near) == :ambiguous([44, 45, 55])
  expect followed_by(unclear, "plug", [:removed(44)]).resolve(near) == :ambiguous([45, 55])
}

test "a piece's only match needs no hints, beside a piece whose matches do" {
  near =
    hinted(followed_by(sketch(), "offset", [:generated([1], 41, "copy")]), [(41, "near")]).refer(41)
  edited = followed_by(cut(sketch(), 1), "offset", [
    :generated([4], 44, "copy"),
    :generated([5], 45, "copy"),
    :generated([5], 55, "copy"),
  ])
  expect hinted(edited, [(44, "middle"), (45, "near"), (55, "far")]).resolve(near)
    == :pieces([44, 45])
}

test "hints find a merged part that has a match from each piece" {
  before = followed_by(offset(sketch(), [1]), "weld", [:merged([41, 3], 20)])
  near = hinted(before, [(20, "near")]).refer(20)
  edited = offset(cut(sketch(), 1), [4, 5])
  whole = followed_by(edited, "weld", [:merged([44, 45, 3], 20)])
  half = followed_by(hinted(edited, [(45, "middle")]), "weld", [:merged([44, 3], 20)])
  expect hinted(whole, [(20, "near")]).resolve(near) == :one(20)
  expect hinted(half, [(20, "near")]).resolve(near) == :ambiguous([20, 45, 55])
}

test "hints don't settle which source is the right one" {
  flat = hinted(extruded(sketch()), [(11, "flat")]).refer(11)
  edited = hinted(extruded(cut(joined(sketch(), [1, 2], 6), 6)), [(14, "flat"), (15, "curved")])
  expect edited.resolve(flat) == :ambiguous([14, 15])
  expect followed_by(edited, "plug", [:removed(14)]).resolve(flat) == :ambiguous([15])

  near = offset(rows([1, 2]), [2]).refer(42)
  expect offset(rows([2, 2]), [1, 2]).resolve(near) == :ambiguous([41, 42])
  expect offset(rows([2, 2]), [2]).resolve(near) == :ambiguous([42])
}

test "nor does a tie that past steps broke" {
  tied = hinted(offset(rows([1, 2]), [2]), [(52, "near")])
  edited = hinted(offset(rows([2, 2]), [2]), [(52, "near")])
  reference = followed_by(tied, "draft", [:changed(42, 42)]).refer(42)
  expect followed_by(edited, "draft", [:changed(42, 42)]).resolve(reference) == :ambiguous([42, 52])
}

test "hints don't say which piece of a source has the piece of a deleted split" {
  upper = hinted(slotted(extruded(sketch()), [11], 30), [(30, "flat")]).refer(30)
  edited = hinted(extruded(cut(sketch(), 1)), [(14, "flat"), (15, each("flat", "curved"))])
  expect edited.resolve(upper) == :ambiguous([14, 15])
}

test "hints don't narrow down parts that only share a source" {
  cone = hinted(chamfered(rows([1, 2])), [(11, "near")]).refer(11)
  events: List<Event> = [:generated([1, 2], 11, "cone"), :generated([1, 2], 12, "cone")]
  edited = followed_by(rows([1, 2]), "chamfer", events)
  expect hinted(edited, [(11, "near"), (12, "far")]).resolve(cone) == :ambiguous([11, 12])
}
