// Generated parts follow their sources.
import json
import lineage { Event, History, Reference }
import ../helpers/shapes {
  chamfered, cornered, cut, extruded, followed_by, hinted, joined, rows, sketch, slotted,
}

test "a face follows the pieces of its line, and a note on the line stays on those" {
  edited = extruded(cut(sketch(), 1))
  expect edited.resolve(extruded(sketch()).refer(11)) == :pieces([14, 15])
  expect edited.resolve(extruded(sketch()).refer(1)) == :pieces([4, 5])
}

test "a face follows its line into a merge, or out of a deleted cut" {
  expect extruded(joined(sketch(), [1, 2], 6)).resolve(extruded(sketch()).refer(11)) == :one(16)
  expect extruded(sketch()).resolve(extruded(cut(sketch(), 1)).refer(14)) == :one(11)
}

test "a face is ambiguous if its line is" {
  edited = extruded(cut(joined(sketch(), [1, 2], 6), 6))
  expect edited.resolve(extruded(sketch()).refer(11)) == :ambiguous([14, 15])
}

fn filleted(lines: [Int]) -> History {
  rounds = lines.map(line => Event.generated([line], 20 + line, "round"))
  followed_by(extruded(sketch()), "fillet", lines.map(line => Event.removed(line)) + rounds)
}

test "a note doesn't go with a fillet to another line" {
  round = filleted([1]).refer(21)
  expect filleted([2]).resolve(round) == :lost(:not_created)
  expect filleted([1, 2]).resolve(round) == :one(21)
  expect extruded(sketch()).resolve(round) == :lost(:not_created)
}

test "a generated part is split and removed as a created one is" {
  round = filleted([1]).refer(21)
  var edited = slotted(filleted([1, 2]), [21], 30)
  expect edited.resolve(round) == :pieces([30, 31])
  expect filleted([2, 1]).resolve(edited.refer(30)) == :one(21)
  edited.record("plug", [:removed(30), :removed(31)])
  expect edited.resolve(round) == :lost(:removed_by("plug"))
  expect edited.resolve(extruded(sketch()).refer(1)) == :lost(:removed_by("fillet"))
}

test "a piece of a face is in doubt if its split misses a piece of the line" {
  upper = slotted(extruded(sketch()), [11], 30).refer(30)
  expect slotted(extruded(cut(sketch(), 1)), [14], 30).resolve(upper) == :ambiguous([15, 30])
}

test "the only match for a cut source is in doubt if it's merged before its split" {
  // Only one piece of the line is left, and its face is blended before the slot.
  upper = hinted(slotted(extruded(sketch()), [11], 30), [(30, "flat")]).refer(30)
  var edited = extruded(followed_by(cut(sketch(), 1), "trim", [:removed(5)]))
  edited.record("blend", [:merged([14, 12], 20)])
  edited.record("slot", [:split(20, [(30, "upper"), (31, "upper")])])
  edited = followed_by(hinted(edited, [(30, "flat"), (31, "curved")]), "plug", [:removed(31)])
  expect edited.resolve(upper) == :ambiguous([30])
}

test "a merge of generated parts follows the sources of each" {
  welded = followed_by(extruded(sketch()), "weld", [:merged([11, 12, 3], 20)]).refer(20)
  expect extruded(cut(sketch(), 1)).resolve(welded) == :pieces([3, 12, 14, 15])
}

test "a chamfer goes by the hints that its hole had just before it" {
  cone = chamfered(rows([1, 2])).refer(12)
  edited = chamfered(rows([2, 3, 1]))
  expect edited.resolve(cone) == :one(11)
  expect hinted(edited, [(1, "row 9"), (2, "row 2")]).resolve(cone) == :one(11)
  expect followed_by(edited, "plug", [each(:removed(1), :changed(1, 1))]).resolve(cone) == :one(11)
  expect chamfered(rows([2, 2, 1])).resolve(cone) == :ambiguous([11, 12])
  expect chamfered(rows([1])).resolve(cone) == :ambiguous([11])
}

test "a hole's hints count even if the chamfer's own step changes it first" {
  events: List<Event> = [
    :changed(1, 1),
    :changed(2, 2),
    :generated([1], 11, "cone"),
    :generated([2], 12, "cone"),
  ]
  cone = followed_by(rows([1, 2]), "chamfer", events).refer(12)
  expect followed_by(rows([2, 1]), "chamfer", events.reversed()).resolve(cone) == :one(11)
}

test "an edge matches by both of its faces" {
  before = cornered(sketch(), [([11, 12], 20), ([12, 13], 21), ([13, 11], 22)])
  edge = before.refer(20)
  expect cornered(sketch(), [([12, 11], 20), ([12, 13], 21), ([13, 11], 22)]).resolve(edge)
    == :one(20)
  expect followed_by(before, "plug", [:removed(20)]).resolve(edge) == :lost(:removed_by("plug"))
  expect cornered(sketch(), [([12, 13], 21), ([13, 11], 22)]).resolve(edge) == :ambiguous([21, 22])
  near_miss = cornered(sketch(), [([11, 12, 13], 21)])
  expect near_miss.resolve(edge) == :ambiguous([21])
  expect followed_by(near_miss, "plug", [:removed(21)]).resolve(edge) == :lost(:removed_by("plug"))
  edited =
    cornered(cut(sketch(), 1), [([12, 13], 21), ([14, 12], 23), ([15, 12], 24), ([14, 15], 25)])
  expect edited.resolve(edge) == :pieces([23, 24])
}

// The copies of face 11 are 41, 42 and so on, and those of 12 start at 51.
fn patterned(lines: History, faces: [Int], count: Size) -> History {
  followed_by(extruded(lines), "pattern", faces.flat_map(face => {
    List.filled_by(count, at => Event.generated([face], face * 10 - 69 + at, "copy {at + 1}"))
  }))
}

test "a copy goes by its face and its role" {
  second = patterned(sketch(), [11, 12], 2).refer(42)
  expect patterned(sketch(), [11, 12], 3).resolve(second) == :one(42)
  expect patterned(sketch(), [11, 12], 1).resolve(second) == :lost(:not_created)
  trimmed = followed_by(sketch(), "trim", [:removed(1)])
  expect patterned(trimmed, [12], 2).resolve(second) == :lost(:not_created)
}

test "a reference with a source that's missing or needs itself is refused when it's read" {
  saved = json.encode(patterned(sketch(), [11], 1).refer(41))
  expect patterned(sketch(), [12, 11], 2).resolve(json.decode<Reference>(saved)) == :one(41)
  (sound, damaged) = each((`"sources":[0]`, `"sources":[1]`), (`"sources":[1]`, `"sources":[2]`))
  expect json.try_decode<Reference>(saved.replace(sound, damaged)) is none
}

// README.md gives this limit.
test "if holes are cut before they're chamfered, it's the pieces that have to be described" {
  pieces = slotted(rows([1, 2]), [1, 2], 20)
  expect chamfered(pieces, [22]).resolve(chamfered(pieces, [20]).refer(30)) == :one(32)
  described = hinted(pieces, [(20, "row 1"), (22, "row 2")])
  expect chamfered(described, [22]).resolve(chamfered(described, [20]).refer(30))
    == :lost(:not_created)
}
