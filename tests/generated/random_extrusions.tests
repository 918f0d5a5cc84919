// Random designs whose faces are extruded, so that the modeler knows which bit of a source each bit
// of a generated face came from.
import random
import ../helpers/designs { random_extrusions, surveyed }
import ../helpers/modeler { Face, Shape, Step, parts_of, regenerate, translated }

const designs_per_seed = 5

fn as_changes(take steps: List<Step>) -> List<Step> {
  for edit step in steps {
    if step.actions[0] is :extrude(picks) { step.actions[0] = :change(picks) }
  }

  steps
}

// Each source is judged by itself, as of its step. So a face may be in more doubt than a changed
// one if a source is ambiguous, or if it shares its answer with another. And a merged face holds
// less if one of its sources does, even by a deleted merge, which a changed one only does by a cut.
fn may_ask_more(selected: Face, design: [Step], revision: [Step]) -> Bool {
  design.filter(step => step.actions[0] is :extrude(_)).any(step => {
    (before, between) = (just_before(step.name, design), just_before(step.name, revision))
    sources =
      before.faces.filter(face => selected.pedigree.contains("{step.name}<{face.pedigree} []>"))
    answers = sources.map(source => between.history.resolve(before.history.refer(source.number)))
    parts = answers.flat_map(answer => parts_of(answer))
    is_unmerged = sources.any(source => {
      source.origins.size > 1 and not between.faces.any(face => face.path == source.path)
    })

    answers.any(answer => answer is :ambiguous(_))
      or Set.of(parts).size < parts.size
      or (is_unmerged and sources.all(source => source.origins.size < selected.origins.size))
  })
}

// The steps that split both faces, in the order in which they split the first.
fn shared_splits(face: Face, other: Face) -> List<Text> {
  face.splits.map(split => split.0).filter(step => other.splits.any(split => split.0 == step))
}

fn just_before(name: Str, steps: [Step]) -> Shape {
  end = steps.find_where(step => step.name == name) else panic("there's no such step")
  regenerate(steps[..end], 0)
}

test "an extruded face gets the answer of a changed one, and a sure answer is right" (seed: u64) {
  var rng = random.new(seed)
  for _ in 0..designs_per_seed {
    (design, revision) = random_extrusions(edit rng, has_roles: true)
    (first, edited) = (regenerate(design, seed), regenerate(revision, ~seed))
    changed = regenerate(as_changes(design), seed)
    rechanged = regenerate(as_changes(revision), ~seed)
    for at, selected in first.faces {
      answer = edited.history.resolve(first.history.refer(selected.number))
      holders = edited.holders(selected)
      expect holders.all(part => parts_of(answer).has(part))
      expect answer is :ambiguous(_) or parts_of(answer) == holders

      reference = changed.history.refer(changed.faces[at].number)
      expected = translated(rechanged.history.resolve(reference), rechanged, edited)
      if answer == expected or (answer is :lost(_) and expected is :lost(_)) { continue }
      if expected is :ambiguous(_) {
        // The sources' own answers may show that a cut was healed, what went into a merge, or that
        // splits only swapped places.
        found = edited.faces.filter(face => parts_of(answer).has(face.number))
        is_reordered =
          found.any(face => shared_splits(face, selected) != shared_splits(selected, face))
        expect (found + [selected]).any(face => face.origins.size > 1) or is_reordered
      } else {
        expect answer == :ambiguous(parts_of(expected)) and may_ask_more(selected, design, revision)
      }
    }
  }
}

test "with shared roles and hints that name every cell, a sure answer is right" (seed: u64) {
  var rng = random.new(seed)
  for _ in 0..designs_per_seed {
    (design, revision) = random_extrusions(edit rng, has_roles: false)
    (first, edited) = (regenerate(surveyed(design), seed), regenerate(surveyed(revision), ~seed))
    for selected in first.faces {
      answer = edited.history.resolve(first.history.refer(selected.number))
      expect answer is :ambiguous(_) or parts_of(answer) == edited.holders(selected)
    }
  }
}
