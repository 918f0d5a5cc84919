// Parts that were merged from look-alikes, and pieces of merged parts, after an edit to that merge.
import lineage { Event, History, Reference }
import random
import ../helpers/shapes {
  Form, blended, drilled, followed_by, hinted, holes_in, joined, plugged, rows, slotted,
  undescribed,
}

test "when a merge of look-alikes is deleted, hints that fit one of them are ignored" {
  reference = joined(rows([1, 2, 3]), [1, 2], 30, ["row 1"]).refer(30)
  var edited = rows([1, 2, 3])
  expect edited.resolve(reference) == :ambiguous([1, 2, 3])
  edited.record("plug", [:removed(1)])
  expect edited.resolve(reference) == :ambiguous([2, 3])
  edited.record("fill", [:removed(2), :removed(3)])
  expect edited.resolve(reference) == :lost(:removed_by("fill"))
}

test "when a merge of look-alikes is deleted, hints that fit none of them are ignored" {
  var before = joined(rows([1, 2, 3]), [1, 2], 30, ["row 1"])
  before.describe(30, ["row 1", "row 2"])
  expect rows([1, 2, 3]).resolve(before.refer(30)) == :ambiguous([1, 2, 3])
}

test "hints find a merge of look-alikes that's still made" {
  reference = joined(rows(each([1, 2][..], [1, 2, 3][..])), [1, 2], 30, ["row 1"]).refer(30)
  var edited = joined(rows([1, 2, 3, 4]), [1, 2], 30, ["row 1"])
  expect edited.resolve(reference) == :one(30)
  edited.record("plug", [:removed(30)])
  expect edited.resolve(reference) == :lost(:removed_by("plug"))
}

test "ancestry settles a deleted merge of all the look-alikes" {
  expect rows([1, 2]).resolve(joined(rows([1, 2]), [1, 2], 30, ["row 1"]).refer(30))
    == :pieces([1, 2])
}

test "a hole that's blended or healed doesn't pass for a merge of two" {
  reference = joined(rows([1, 2, 3]), [1, 2], 30, ["row 1"]).refer(30)
  expect joined(rows([1, 2, 3]), [9, 1], 30, ["row 1"]).resolve(reference) == :ambiguous([2, 3, 30])
  var halved = rows([1, 2, 3])
  halved.record("slot", [:split(1, [(20, "side"), (21, "side")])])
  expect joined(halved, [20, 21], 30, ["row 1"]).resolve(reference) == :ambiguous([2, 3, 30])
}

test "when the merge of a hole's wall and floor is deleted, hints don't choose the wall" {
  var apart = rows([1, 2])
  apart.record("floors", [:created(20, "floor"), :created(21, "floor")])
  for part in [20, 21] { apart.describe(part, ["flat"]) }
  expect apart.resolve(joined(apart, [1, 20], 30, ["row 1"]).refer(30))
    == :ambiguous([1, 2, 20, 21])
}

test "hints still count if the deleted merge had just one look-alike in it" {
  var halved = rows([1, 2, 3]), edited = rows([1, 2, 3])
  halved.record("slot", [:split(1, [(1, "side"), (21, "side")])])
  halved.describe(21, ["flat"])
  edited.record("face off", [:removed(9)])
  expect edited.resolve(joined(each(rows([1, 2, 3]), halved), [9, 1], 30, ["row 1"]).refer(30))
    == :one(1)
}

// README.md gives this limit.
test "a merge that now takes other look-alikes goes by its hints" {
  reference = joined(rows([1, 2, 3, 4]), [1, 2, 3], 30, ["row 1"]).refer(30)
  expect joined(rows([1, 2, 3, 4]), [1, 4], 30, ["row 1"]).resolve(reference) == :one(30)
}

// Does something at random to each hole, but never merges two. Each keeps its number while it
// lasts.
fn rework(edit history: History, edit rng: random.Rng, step: Str) {
  holes = holes_in(history)
  history.record("{step} rims", holes.map(hole => Event.created(20 + hole, "rim")))
  for hole in holes {
    (name, rim, half) = ("{step} {hole}", 20 + hole, 30 + hole)
    match rng.below(6) {
      0 => history.record(name, [:merged([hole, rim], hole)])
      1 => history.record(name, [:removed(hole), :removed(rim)])
      2 | 3 => {
        history.record(name, [:split(hole, [(hole, "half"), (half, "half")]), :removed(rim)])
        is_healed = rng.below(2) == 0
        history.record("after {name}", [
          if is_healed { :merged([hole, half], hole) } else { :removed(half) },
        ])
      }
      else => history.record(name, [:changed(hole, hole), :removed(rim)])
    }
  }
}

test "once its merge of look-alikes is gone, a part gets what it would with no hints" (seed: u64) {
  var rng = random.new(seed)
  for _ in 0..20 {
    holes = List<Int>.filled_by(2 + rng.below(4), at => 1 + at)
    form = Form.all[rng.below(Form.all.size)]
    before = drilled(holes.map(hole => ["row {hole - rng.below(2)}"]), form)
    reference = joined(before, copy holes[..2 + rng.below(holes.size - 1)], 30, ["row 1"]).refer(30)

    // The same edit is made twice, and only one of them is described.
    var bare = drilled(undescribed(1 + rng.below(5)), form), edited = copy bare
    for round in 0..3 {
      for part in edited.parts() { edited.describe(part, ["row {rng.below(3)}"]) }
      expect edited.resolve(reference) == bare.resolve(reference)
      var same = copy rng
      rework(edit bare, edit same, "round {round}")
      rework(edit edited, edit rng, "round {round}")
    }
  }
}

fn near_piece() -> Reference {
  hinted(slotted(blended(rows([1, 2]), 2), [30], 20), [(21, "near")]).refer(21)
}

test "hints don't choose among the parts that a piece of a deleted merge may be in" {
  edited = hinted(slotted(rows([1, 2]), [2], 20), [(9, "flat"), (21, "near")])
  expect edited.resolve(near_piece()) == :ambiguous([1, 9, 21])
}

test "nor do they report it as lost while one of those remains" {
  edited = hinted(slotted(rows([1, 2]), [2, 9], 20), [(21, "far"), (23, "near")])
  expect plugged(edited, [23]).resolve(near_piece()) == :ambiguous([1, 21])
}

test "they're ignored even if nothing in that merge had look-alikes" {
  reference = hinted(slotted(blended(drilled([[]]), 1), [30], 20), [(20, "west")]).refer(20)
  edited = hinted(drilled([["west"]]), [(9, "east")])
  expect edited.resolve(reference) == :ambiguous([1, 9])
  expect plugged(edited, [1]).resolve(reference) == :ambiguous([9])
}

test "hints still find the piece while its merge is made" {
  edited = hinted(slotted(blended(rows([1, 2, 3]), 2), [30], 20), [(21, "near")])
  expect edited.resolve(near_piece()) == :one(21)
  expect plugged(edited, [21]).resolve(near_piece()) == :lost(:removed_by("plug"))
}

// What a hole is merged with: the top, another hole, a generated face or its own other half.
type Partner = top | hole | pad | half

// Holes 0, 2 and so on, with the top (9) and a pad (7).
fn with_partners(form: Form, count: Size) -> History {
  var history = drilled(undescribed(count), form, [0, 2, 4])
  history.record("base", [:created(8, "bottom")])
  history.record("pad", [:generated([8], 7, "face")])
  history
}

// Merges hole 0 with each partner that's kept, in a step of its own.
fn merge_partners(edit history: History, partners: [Partner], deleted: Partner?) {
  for partner in partners {
    if partner == :half {
      history.record("notch", [:split(0, [(0, "left"), (6, "right")])])
    }

    other = match partner {
      :top => 9
      :hole => 2
      :pad => 7
      :half => 6
    }

    if partner != deleted { history.record("with {partner}", [:merged([0, other], 0)]) }
  }
}

test "once a merge is deleted, a piece of it gets what it would with no hints" (seed: u64) {
  var rng = random.new(seed)
  for _ in 0..20 {
    var partners: List<Partner> = copy Partner.all
    rng.shuffle(edit partners)
    partners.truncate(1 + rng.below(2))
    (form, count) = (Form.all[rng.below(Form.all.size)], 1 + rng.below(3))
    if count == 1 and partners.has(:hole) { continue }

    // If another merge remains, a deleted heal is just like a new cut. README.md says so.
    deleted = partners[rng.below(partners.size)]
    if deleted == :half and (partners.size > 1 or form == :cup) { continue }

    var before = with_partners(form, count), bare = copy before
    merge_partners(edit before, partners, none)
    reference = hinted(slotted(before, [0], 40), [(40, "near")]).refer(40)

    // The slot may now cut any of the parts, and any of them may be removed.
    merge_partners(edit bare, partners, deleted)
    cut = bare.parts().filter(part => 0 <= part < 10 and rng.below(2) == 0)
    bare = slotted(bare, cut, 40)
    var edited = copy bare
    for part in edited.parts() { edited.describe(part, [["near", "far"][rng.below(2)]]) }
    for round in 0..3 {
      expect edited.resolve(reference) == bare.resolve(reference)
      removals = bare.parts().filter(_ => rng.below(2) == 0).map(part => Event.removed(part))
      bare.record("plug {round}", removals)
      edited.record("plug {round}", removals)
    }
  }
}

test "a healed cut counts as a merge" {
  notched = followed_by(rows([1, 2]), "notch", [:split(1, [(5, "left"), (6, "right")])])
  healed = followed_by(notched, "heal", [:merged([5, 6], 1)])
  before = hinted(slotted(healed, [1], 20), [(20, "near")])
  unnotched = hinted(slotted(rows([1, 2]), [1], 20), [(20, "near")])
  expect before.resolve(before.refer(20)) == :one(20)
  expect unnotched.resolve(before.refer(20)) == :ambiguous([2, 20])
  expect each(unnotched, before).resolve(unnotched.refer(20)) == :one(20)
}

// README.md gives this limit.
test "a weld of all the holes takes the note of one that's gone, and a lone hole a weld's" {
  second = rows([1, 2]).refer(2)
  expect rows([1, 3]).resolve(second) == :ambiguous([1, 2])
  expect joined(rows([1, 3]), [1, 2], 30).resolve(second) == :one(30)
  expect rows([3]).resolve(joined(rows([1, 2]), [1, 2], 30).refer(30)) == :one(1)
}
