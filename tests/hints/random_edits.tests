// The rules for hints, tried on random designs and random edits of them.
import lineage { Resolution }
import random
import ../helpers/designs {
  described, random_cuts, random_design, random_edit, random_step, sometimes_surveyed,
}
import ../helpers/modeler {
  Axis, Blade, Cell, Face, Shape, Step, Word, parts_of, regenerate, separates_twins,
}

const designs_per_seed = 20

test "after new cuts, a sure answer has all of the selection or none of it" (seed: u64) {
  var rng = random.new(seed)
  for _ in 0..designs_per_seed {
    design = described(edit rng, random_design(edit rng, has_roles: false))
    revision = design + described(edit rng, random_cuts(edit rng))
    (first, edited) = (regenerate(design, seed), regenerate(revision, ~seed))
    for selected in first.faces {
      reference = first.history.refer(selected.number) catch :look_alikes(_) { continue }
      answer = edited.history.resolve(reference)
      expect not separates_twins(answer, edited, selected)
      if answer is :ambiguous(_) { continue }

      // It may have none, since the edit may have given the selected part's hints to another.
      holders = edited.holders(selected)
      if holders.any(part => parts_of(answer).has(part)) { expect parts_of(answer) == holders }
    }
  }
}

// Whether the answer is the selected face's twin, after an edit that at most had its look-alikes
// trade places. That looks just like a renumbering.
fn is_traded(answer: Resolution, first: Shape, edited: Shape, selected: Face) -> Bool {
  edited.faces.any(face => answer == :one(face.number) and face.is_twin_of(selected))
    and look_alikes(first, selected) == look_alikes(edited, selected)
}

// Each one that was made, with the step that removed it, if any did.
fn look_alikes(shape: Shape, selected: Face) -> List<(Text, List<Text>, Text)> {
  standing: List<(Face, Text)> = shape.faces.map(face => (face, ""))
  (standing + shape.removals.map(removal => (removal.face, removal.step)))
    .filter(((face, _)) => face.path == selected.path)
    .map(((face, step)) => (face.pedigree, face.hints, step))
    .sorted()
}

test "with shared roles and hints that name every cell, answers are whole and right" (seed: u64) {
  var rng = random.new(seed)
  for _ in 0..designs_per_seed {
    design = random_design(edit rng, has_roles: false)
    revision = random_edit(edit rng, design, has_roles: false)
    first = regenerate(sometimes_surveyed(edit rng, design, u32.max_value()), seed)
    edited = regenerate(sometimes_surveyed(edit rng, revision, u32.max_value()), ~seed)
    for selected in first.faces {
      reference = first.history.refer(selected.number) catch :look_alikes(_) { continue }
      (answer, holders) = (edited.history.resolve(reference), edited.holders(selected))
      if selected.hints.is_empty() and is_traded(answer, first, edited, selected) { continue }
      expect holders.all(part => parts_of(answer).has(part))
      expect answer is :ambiguous(_) or parts_of(answer) == holders
    }
  }
}

// Whether neither face was ever merged, and this one came through each cut that the selected did.
fn is_plain_piece(face: Face, selected: Face) -> Bool {
  selected.origins.size == 1
    and face.origins.size == 1
    and selected.cuts.all(own => face.cuts.any(cut => cut.step == own.step))
}

test "with hints that name a few cells, a sure answer holds some of the selection" (seed: u64) {
  var rng = random.new(seed)
  for _ in 0..designs_per_seed {
    design = random_design(edit rng, has_roles: false)
    revision = random_edit(edit rng, design, has_roles: false)
    marks = (u32(1) << rng.below(27)) | (u32(1) << rng.below(27)) | (u32(1) << rng.below(27))
    first = regenerate(sometimes_surveyed(edit rng, design, marks), seed)
    edited = regenerate(sometimes_surveyed(edit rng, revision, marks), ~seed)
    for selected in first.faces.filter(face => not face.hints.is_empty()) {
      answer = edited.history.resolve(first.history.refer(selected.number))
      holders = edited.faces.filter(face => face.overlaps(selected))
      expect answer is :ambiguous(_)
        or parts_of(answer).all(part => holders.any(face => face.number == part))

      // README.md says when hints may leave out a part that holds some of the selection.
      missed = holders.filter(face => not parts_of(answer).has(face.number))
      expect not missed.any(face => selected.hints.all(hint => face.hints.has(hint)))
      expect missed.is_empty() or not holders.all(face => is_plain_piece(face, selected))
    }
  }
}

// A step that cuts the faces that are picked, and gives all their pieces one role.
fn slot(picks: u8, axis: Axis, role: Word) -> Step {
  Step { name: "slot", actions: [:cut(picks)], blade: Blade { axis, roles: List.filled(3, role) } }
}

test "hints never choose among the pieces of a split that no longer has the role" (seed: u64) {
  var rng = random.new(seed)
  for _ in 0..designs_per_seed {
    design = random_design(edit rng, has_roles: false)
    picks = u8(rng.below(256))
    first = regenerate(described(edit rng, design + [slot(picks, rng.below(3), :red)]), seed)
    edited = regenerate(described(edit rng, design + [slot(picks, rng.below(3), :blue)]), ~seed)
    for selected in first.faces.filter(face => slotted_whole(face) is not none) {
      reference = first.history.refer(selected.number) catch :look_alikes(_) { continue }
      answer = edited.history.resolve(reference)
      found = edited.faces.filter(face => parts_of(answer).has(face.number))
      pieces = found.filter(face => slotted_whole(face) is not none)
      expect pieces.is_empty() or answer is :ambiguous(_)

      // A piece that nobody described can't be ruled out, but needn't bring in its siblings.
      for piece in pieces.filter(face => not face.hints.is_empty()) {
        siblings = edited.faces.filter(face => slotted_whole(face) == slotted_whole(piece))
        expect siblings.all(face => parts_of(answer).has(face.number))
      }
    }
  }
}

// The cells of the face that the slot cut this one from.
fn slotted_whole(face: Face) -> List<Cell>? {
  cut = try face.cuts.last()
  if cut.step == "slot" and not cut.is_miss { cut.cells } else { none }
}

// Whether the face came of a cut through the selected one, at this time or later.
fn is_cut_from(face: Face, selected: Face, time: Size) -> Bool {
  (face.earlier_cuts + face.cuts).any(cut => {
    cut.time >= time and cut.cells.any(cell => selected.cells.has(cell))
  })
}

test "whatever the hints, the pieces of a new cut stand or fall together" (seed: u64) {
  var rng = random.new(seed)
  for _ in 0..designs_per_seed {
    // Any steps may be added at the end, and they may take the place of a last split.
    start = described(edit rng, random_design(edit rng, has_roles: false))
    last = List.filled(rng.below(2), slot(u8(rng.below(256)), rng.below(3), :red))
    added = List.filled_by(1 + rng.below(4), at => random_step(edit rng, "new {at}", false))
    first = regenerate(start + described(edit rng, last), seed)
    edited = regenerate(start + described(edit rng, added), ~seed)
    for selected in first.faces.filter(face => not face.hints.is_empty()) {
      reference = first.history.refer(selected.number) catch :look_alikes(_) { continue }
      answer = edited.history.resolve(reference)
      if answer is :ambiguous(_) { continue }
      chosen = if answer is :lost(_) {
        edited.removals
          .map(removal => removal.face)
          .filter(face => selected.hints.all(hint => face.hints.has(hint)))
      } else {
        edited.faces.filter(face => parts_of(answer).has(face.number))
      }

      if chosen.any(face => is_cut_from(face, selected, start.size)) {
        expect parts_of(answer) == edited.holders(selected)
      }
    }
  }
}

// The design's first step also makes look-alikes of some of its faces.
fn with_look_alikes(edit rng: random.Rng, take design: List<Step>) -> List<Step> {
  :create(roles) = design[0].actions[0] else panic("a design starts by creating faces")
  design[0].actions[0] = :create(roles + roles.first_items(1 + rng.below(2)))
  design
}

fn is_merged_from_look_alikes(face: Face) -> Bool {
  Set.of(face.sources).size > Set.of(face.origins).size
}

test "after any edit, a hint that names one bit of a face drops none that's cut from it" (
  seed: u64,
) {
  var rng = random.new(seed)
  for _ in 0..designs_per_seed {
    design = with_look_alikes(edit rng, random_design(edit rng, has_roles: true))
    var revision = random_edit(edit rng, design, has_roles: true)
    revision[rng.below(revision.size)].actions.retain(action => action is not :merge(_))
    survey = Step { name: "survey", actions: [:survey(255, u32.max_value())] }
    (first, edited) = (regenerate(design + [survey], seed), regenerate(revision + [survey], ~seed))

    // A reference doesn't say which look-alikes its part was merged from.
    for selected in first.faces.filter(face => not is_merged_from_look_alikes(face)) {
      bit = selected.cells[rng.below(selected.cells.size)]
      var history = copy first.history
      history.describe(selected.number, ["{bit.0}.{bit.1}"])
      answer = edited.history.resolve(history.refer(selected.number))
      if answer is :ambiguous(_) { continue }
      for face in edited.faces.filter(face => not parts_of(answer).has(face.number)) {
        missed = face.cells.filter(cell => selected.cells.has(cell))
        expect not (face.earlier_cuts + face.cuts).any(cut => {
          cut.cells.has(bit) and missed.any(cell => cut.cells.has(cell))
        })
      }
    }
  }
}

// Gives every face the same hint, when all the steps have run.
fn all_flat(take shape: Shape) -> Shape {
  for face in shape.faces { shape.history.describe(face.number, ["flat"]) }
  shape
}

test "a hint that every face has changes no answer for a face with no look-alike" (seed: u64) {
  var rng = random.new(seed)
  for _ in 0..designs_per_seed {
    design = random_design(edit rng, has_roles: true)
    var with_copies = copy design
    with_copies[0].actions.push(:create(Word.all.first_items(rng.below(3))))
    revision = random_edit(edit rng, with_copies, has_roles: false)
    (first, edited) = (regenerate(design, seed), regenerate(revision, ~seed))
    (flat_first, flat_edited) = (all_flat(first), all_flat(edited))
    for selected in first.faces {
      expect flat_edited.history.resolve(flat_first.history.refer(selected.number))
        == edited.history.resolve(first.history.refer(selected.number))
    }
  }
}
