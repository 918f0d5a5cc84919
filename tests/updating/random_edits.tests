// Updates the references to random designs, through random edits of them.
import json
import lineage { Reference }
import random
import ../helpers/designs {
  described, generating, random_design, random_edit, random_extrusions, surveyed,
}
import ../helpers/modeler { Face, Shape, Step, parts_of, regenerate }

const designs_per_seed = 3

fn notes_on(shape: Shape) -> List<(Face, Reference)> {
  var notes = List<(Face, Reference)>()
  for face in shape.faces {
    reference = shape.history.refer(face.number) catch :look_alikes(_) { continue }
    notes.push((face, reference))
  }

  notes
}

test "an update keeps its answer, changes nothing the second time, and stays among relatives" (
  seed: u64,
) {
  var rng = random.new(seed)
  for _ in 0..designs_per_seed {
    design = generating(edit rng, random_design(edit rng, has_roles: false))
    edits = List.filled_by(2, _ => random_edit(edit rng, design, has_roles: false))
    shapes = (edits + [design]).map(steps => regenerate(described(edit rng, steps), ~seed))
    for (selected, original) in notes_on(regenerate(described(edit rng, design), seed)) {
      var saved = copy original
      for shape in shapes {
        answer = shape.history.resolve(saved)
        for face in shape.faces.filter(face => parts_of(answer).has(face.number)) {
          expect face.origins.any(origin => selected.origins.has(origin))
          expect face.ancestors.any(ancestor => selected.ancestors.has(ancestor))
        }

        updated = shape.history.update(saved)
        expect answer is :one(_) or updated == saved
        expect shape.history.resolve(updated) == answer
        expect shape.history.update(updated) == updated
        saved = json.decode<Reference>(json.encode(updated))
      }
    }
  }
}

test "an update only takes a face that has just the selected cells" (seed: u64) {
  var rng = random.new(seed)
  for _ in 0..designs_per_seed {
    has_roles = rng.below(2) == 0
    var (design, revision) = random_extrusions(edit rng, has_roles)
    if rng.below(2) == 0 {
      design = random_design(edit rng, has_roles)
      revision = random_edit(edit rng, design, has_roles)
    }

    first = regenerate(if has_roles { design } else { surveyed(design) }, seed)
    edited = regenerate(surveyed(revision), ~seed)
    for (selected, original) in notes_on(first) {
      updated = edited.history.update(original)
      if updated == original { continue }

      // README.md gives the limit for a part that was merged from look-alikes.
      if not has_roles and selected.origins.size > 1 { continue }
      found = parts_of(edited.history.resolve(updated))
      expect edited.faces.filter(face => found.has(face.number)).map(face => face.cells.sorted())
        == [selected.cells.sorted()]

      undone = first.history.resolve(updated)
      expect undone == :one(selected.number)
        or (not has_roles and undone is :ambiguous(parts) and parts.has(selected.number))
    }
  }
}

// No split has just one piece, which would drop hints that an update keeps.
fn without_misses(take steps: List<Step>) -> List<Step> {
  for edit step in steps { step.blade.reports_misses = false }

  steps
}

test "with more hints, or once parts are generated, an update equals a new selection" (seed: u64) {
  var rng = random.new(seed)
  for _ in 0..designs_per_seed {
    (has_roles, is_newly_generated) = (rng.below(3) == 0, rng.below(2) == 0)
    design = described(edit rng, without_misses(random_design(edit rng, has_roles)))
    steps = if is_newly_generated { design } else { generating(edit rng, design) }
    first = regenerate(steps, seed)
    again = regenerate(steps, ~seed, if is_newly_generated { :all_generated } else { :plain })
    for at, selected in first.faces {
      original = first.history.refer(selected.number) catch :look_alikes(_) { continue }
      part = again.faces[at].number
      var history = copy again.history
      if rng.below(2) == 0 { history.describe(part, selected.hints + ["new"]) }
      if history.resolve(original) != :one(part) { continue }

      // README.md gives the limits for twin sources, and for look-alikes that were cut and merged.
      may_be_in_doubt = json.encode(original).contains(`"had_twins":true`)
        or (is_newly_generated and not has_roles and not selected.earlier_cuts.is_empty())
      updated = history.update(original)
      expect updated == history.refer(part) or (may_be_in_doubt and updated == original)
    }
  }
}
