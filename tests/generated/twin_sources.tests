// Parts that are generated from sources that had exact look-alikes.
import json
import lineage { History, Reference }
import ../helpers/shapes {
  chamfered, cut, drilled, followed_by, hinted, holes_in, joined, offset, rows, sketch, slotted,
  trimmed,
}

// The near one of two cones, on walls that nothing tells apart.
fn near_cone() -> Reference {
  hinted(chamfered(drilled([[], []])), [(11, "near"), (12, "far")]).refer(11)
}

// Generates a part 100 + n from each of these parts n.
fn edged(history: History, parts: [Int]) -> History {
  followed_by(history, "edges", parts.map(part => :generated([part], 100 + part, "edge")))
}

test "chamfers on undescribed holes go by their own hints" {
  expect chamfered(drilled([[], []])).refer(11) fails :look_alikes([11, 12])
  edited = hinted(chamfered(drilled([[], [], []])), [(11, "far"), (12, "middle"), (13, "near")])
  expect edited.resolve(near_cone()) == :one(13)
}

test "a note doesn't move to the chamfer of a twin that remains" {
  plugged = followed_by(drilled([[], []]), "plug", [:removed(1)])
  expect hinted(chamfered(plugged), [(12, "far")]).resolve(near_cone()) == :ambiguous([12])
  expect chamfered(plugged).resolve(near_cone()) == :ambiguous([12])
}

test "twins that are merged into one leave no doubt" {
  expect chamfered(joined(drilled([[], []]), [1, 2], 6)).resolve(near_cone()) == :one(16)
}

test "twins' own hints still rule out other holes" {
  near = hinted(chamfered(drilled([["M6"], ["M6"], ["M8"]])), [(11, "near"), (12, "far")]).refer(11)
  edited =
    hinted(chamfered(drilled([["M8"], ["M6"], ["M6"]])), [(11, "near"), (12, "far"), (13, "near")])
  expect edited.resolve(near) == :one(13)
  last_twin = hinted(chamfered(drilled([["M8"], ["M6"]])), [(11, "near"), (12, "far")])
  expect last_twin.resolve(near) == :ambiguous([12])
}

test "a lone part on a twin comes back, but doesn't move to a look-alike that differs" {
  holes = drilled([[], [], ["M8"]])
  edge = edged(holes, [1]).refer(101)
  expect edged(holes, [1]).resolve(edge) == :one(101)
  expect edged(holes, [3]).resolve(edge) == :ambiguous([103])
  expect edged(holes, [1, 2]).resolve(edge) == :ambiguous([101, 102])

  sharp = hinted(edged(holes, [1]), [(101, "sharp")])
  both = hinted(edged(holes, [1, 2]), [(101, "blunt"), (102, "sharp")])
  expect both.resolve(sharp.refer(101)) == :one(102)
  expect slotted(sharp, [101], 30).resolve(sharp.refer(101)) == :pieces([30, 31])
}

test "the chamfers on the pieces of one twin stand or fall together" {
  edited = hinted(chamfered(cut(drilled([[], []]), 1)), [
    (14, "near"),
    (15, each("near", "low")),
    (12, "far"),
  ])
  expect edited.resolve(near_cone()) == :pieces([14, 15])
  expect followed_by(edited, "plug", [:removed(14)]).resolve(near_cone()) == :one(15)
  expect hinted(edited, [(12, "near")]).resolve(near_cone()) == :ambiguous([12, 14, 15])
  expect hinted(edited, [(12, "near"), (14, "far"), (15, "far")]).resolve(near_cone()) == :one(12)
}

test "they're ambiguous if a piece may hold none of the twin" {
  edited = chamfered(cut(joined(drilled([[], [], []]), [1, 2], 6), 6))
  expect hinted(edited, [(14, "near"), (15, "low"), (13, "far")]).resolve(near_cone())
    == :ambiguous([14, 15])

  welded =
    followed_by(slotted(cut(drilled([[], [], []]), 1), [2], 30), "weld", [:merged([5, 30], 6)])
  cones = hinted(chamfered(welded), [(14, "low"), (16, "near"), (41, "low"), (13, "far")])
  expect cones.resolve(near_cone()) == :ambiguous([14, 16, 41])
}

test "a cut that was healed before the twins were made doesn't tie them together" {
  healed = followed_by(cut(sketch(), 1), "heal", [:merged([4, 5], 1)])
  histories = [sketch(), healed].map(lines => {
    diced = followed_by(lines, "dice", [:split(1, [(7, "tile"), (8, "tile")])])
    hinted(edged(diced, [7, 8]), [(107, "near"), (108, "far")])
  })

  expect histories[1].resolve(histories[0].refer(107)) == :one(107)
}

test "a twin's pieces stay together through parts that are twins in turn" {
  before = hinted(edged(chamfered(drilled([[], []])), [11, 12]), [(111, "near"), (112, "far")])
  edited = edged(chamfered(cut(drilled([[], []]), 1)), [12, 14, 15])
  expect hinted(edited, [(114, "near"), (115, "low"), (112, "far")]).resolve(before.refer(111))
    == :pieces([114, 115])
}

// Has twins 40 + n and 50 + n on each of these parts n, with a near and a far edge on those.
fn with_edged_twins(history: History, parts: [Int]) -> History {
  copies = parts.flat_map(n => [40 + n, 50 + n])
  twins = hinted(offset(history, parts), copies.map(part => (part, "flat")))
  hinted(edged(twins, copies), parts.flat_map(n => [(140 + n, "near"), (150 + n, "far")]))
}

test "hints choose among twins, and settle nothing about what those were generated from" {
  holes = rows([1, 2])
  near = with_edged_twins(holes, [1]).refer(141)
  halved = with_edged_twins(cut(holes, 1), [4, 5])
  expect halved.resolve(near) == :pieces([144, 145])
  expect hinted(halved, [(145, "low")]).resolve(near) == :ambiguous([144, 145, 155])
  expect with_edged_twins(rows([1, 1]), [1, 2]).resolve(near) == :ambiguous([141, 142])
}

test "a part comes back even if its source's twins were merged from the same cut" {
  var history = drilled([[]])
  history.record("slot", [:split(1, [(11, "top"), (12, "top"), (21, "foot"), (22, "foot")])])
  history.record("weld", [:merged([11, 21], 1), :merged([12, 22], 2)])
  history = hinted(edged(history, [1, 2]), [(101, "near"), (102, "far")])
  expect history.resolve(history.refer(101)) == :one(101)
}

test "what's generated from a twin's cut chamfer is ambiguous if that twin holds more" {
  holes = followed_by(drilled([[], []]), "floor", [:created(3, "floor")])
  before = hinted(edged(chamfered(holes), [11, 12]), [(111, "near"), (112, "far")])
  blended = chamfered(followed_by(holes, "blend", [:merged([1, 3], 6)]))
  edited = hinted(edged(slotted(blended, [16], 30), [30, 31, 12]), [
    (130, "near"),
    (131, "low"),
    (112, "far"),
  ])
  expect edited.resolve(before.refer(111)) == :ambiguous([130, 131])
  expect edited.resolve(before.refer(112)) == :one(112)
}

test "a note doesn't move to what's left of a part that was merged and then cut into twins" {
  diced = followed_by(joined(sketch(), [1, 2], 6), "dice", [:split(6, [(7, "tile"), (8, "tile")])])
  near = hinted(edged(diced, [7, 8]), [(107, "near"), (108, "far")]).refer(107)
  expect hinted(edged(trimmed(sketch(), 2), [1]), [(101, "near")]).resolve(near)
    == :ambiguous([101])
}

test "another source isn't taken for a twin that now holds more" {
  holes = followed_by(drilled([[], [], []]), "floor", [:created(4, "floor")])
  blended = followed_by(holes, "blend", [:merged([3, 4], 6)])
  bridged = followed_by(blended, "bridge", [:generated([1, 2, 6], 40, "span")])
  span = hinted(bridged, [(40, "flat")])
  expect slotted(span, [40], 30).resolve(span.refer(40)) == :pieces([30, 31])
}

// The last release that took every sure match for the whole part saved this.
const saved_among_twins: Str = embed "../references/among_twins.json"

test "a saved reference comes back even if a whole wall looks like its twins, uncut" {
  halved = followed_by(drilled([[], []]), "halve", [:split(1, [(3, "half"), (4, "half")])])
  diced = followed_by(chamfered(halved), "dice", [:split(12, [(7, "tile"), (8, "tile")])])
  welded = followed_by(edged(diced, [7, 8, 13, 14]), "weld", [:merged([107, 108, 113, 114], 20)])
  expect welded.resolve(json.decode<Reference>(saved_among_twins)) == :one(20)
}

test "the pieces of one twin don't stand in for another that was removed" {
  halved = chamfered(cut(trimmed(drilled([[], []]), 1), 2))
  edited = hinted(followed_by(halved, "heal", [:merged([14, 15], 20)]), [(20, "far")])
  expect edited.resolve(near_cone()) == :ambiguous([20])
}

type Change = kept | removed | halved

test "whichever twins are cut or removed, a note only settles on a weld that holds it" {
  var holes = drilled([[], [], []])
  near = hinted(chamfered(holes), [(11, "near"), (12, "middle"), (13, "far")]).refer(11)
  upper =
    slotted(followed_by(chamfered(holes), "weld", [:merged([11, 12, 13], 20)]), [20], 30).refer(30)
  changes = [each(Change.all), each(Change.all), each(Change.all)]
  for at, change in changes {
    match change {
      :kept => {}
      :removed => holes.record("plug {at}", [:removed(1 + at)])
      :halved => holes.record("cut {at}", [:split(1 + at, [(1 + at, "left"), (4 + at, "right")])])
    }
  }

  cones = holes_in(holes).map(wall => 10 + wall)
  if cones.is_empty() { return }
  welded = followed_by(chamfered(holes), "weld", [:merged(cones, 20)])
  expect welded.resolve(each(near, upper))
    == if changes.has(:removed) { :ambiguous([20]) } else { :one(20) }
}
