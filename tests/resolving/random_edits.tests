// The main rules for resolving, tried on random designs and random edits of them.
import json
import lineage { Reference }
import random
import ../helpers/designs { described, random_design, random_edit }
import ../helpers/modeler { parts_of, regenerate, separates_twins, translated }

const designs_per_seed = 20

test "the same steps find every part again, and only exact twins are refused" (seed: u64) {
  var rng = random.new(seed)
  for _ in 0..designs_per_seed {
    design = described(edit rng, random_design(edit rng, has_roles: false))
    (first, again) = (regenerate(design, seed), regenerate(design, ~seed))
    for at, face in first.faces {
      twins = first.faces.filter(other => other.is_twin_of(face)).map(twin => twin.number).sorted()
      reference = first.history.refer(face.number) catch e {
        expect twins.size > 1 and e == :look_alikes(twins)
        continue
      }

      expect twins.size == 1
      expect json.decode<Reference>(json.encode(reference)) == reference
      expect again.history.resolve(reference) == :one(again.faces[at].number)
    }
  }
}

test "after an edit, answers are related, treat twins alike and ignore numbering" (seed: u64) {
  var rng = random.new(seed)
  for _ in 0..designs_per_seed {
    design = described(edit rng, random_design(edit rng, has_roles: false))
    revision = described(edit rng, random_edit(edit rng, design, has_roles: false))
    first = regenerate(design, seed)
    (edited, renumbered) = (regenerate(revision, seed), regenerate(revision, ~seed))
    for selected in first.faces {
      reference = first.history.refer(selected.number) catch :look_alikes(_) { continue }
      answer = edited.history.resolve(reference)
      expect renumbered.history.resolve(reference) == translated(answer, edited, renumbered)
      found = edited.faces.filter(face => parts_of(answer).has(face.number))
      expect found.size == parts_of(answer).size
      expect found.all(face => face.origins.any(origin => selected.origins.has(origin)))
      expect not separates_twins(answer, edited, selected)
    }
  }
}

test "after an edit, answers miss none of the selection, and sure ones hold some" (seed: u64) {
  var rng = random.new(seed)
  for _ in 0..designs_per_seed {
    design = random_design(edit rng, has_roles: true)
    revision = random_edit(edit rng, design, has_roles: true)
    (first, edited) = (regenerate(design, seed), regenerate(revision, ~seed))
    for selected in first.faces {
      answer = edited.history.resolve(first.history.refer(selected.number))
      holders = edited.holders(selected)
      expect holders.all(part => parts_of(answer).has(part))
      if answer is not :ambiguous(_) and parts_of(answer) != holders {
        panic("{selected.pedigree} gave {answer} after {design} became {revision}")
      }
    }
  }
}
