// The rules for generated parts, tried on random designs and random edits of them.
import bytes
import json
import lineage { Reference }
import random
import ../helpers/designs { described, generating, random_design, random_edit }
import ../helpers/modeler { Step, parts_of, regenerate, translated }

const designs_per_seed = 10

fn design_and_revision(edit rng: random.Rng) -> (List<Step>, List<Step>) {
  has_roles = rng.below(3) == 0
  design = generating(edit rng, random_design(edit rng, has_roles))
  revision = generating(edit rng, random_edit(edit rng, design, has_roles), rarity: 10)
  (described(edit rng, design), described(edit rng, revision))
}

test "the same steps find every generated part again, unless it has a twin" (seed: u64) {
  var rng = random.new(seed)
  for _ in 0..designs_per_seed {
    (design, _) = design_and_revision(edit rng)
    (first, again) = (regenerate(design, seed), regenerate(design, ~seed))
    for at, face in first.faces {
      twins = first.faces.filter(other => other.is_twin_of(face)).map(twin => twin.number).sorted()
      reference = first.history.refer(face.number) catch e {
        expect twins.size > 1 and e == :look_alikes(twins)
        continue
      }

      expect twins.size == 1
      expect json.decode<Reference>(json.encode(reference)) == reference
      expect again.history.resolve(reference) == :one(again.faces[at].number)
    }
  }
}

test "after an edit, a note stays off its sources and off what strangers generate" (seed: u64) {
  var rng = random.new(seed)
  for _ in 0..designs_per_seed {
    (design, revision) = design_and_revision(edit rng)
    first = regenerate(design, seed)
    (edited, renumbered) = (regenerate(revision, seed), regenerate(revision, ~seed))
    for selected in first.faces {
      reference = first.history.refer(selected.number) catch :look_alikes(_) { continue }
      answer = edited.history.resolve(reference)
      expect renumbered.history.resolve(reference) == translated(answer, edited, renumbered)
      for face in edited.faces.filter(face => parts_of(answer).has(face.number)) {
        expect face.origins.any(origin => selected.origins.has(origin))
        expect face.ancestors.any(ancestor => selected.ancestors.has(ancestor))
      }
    }
  }
}

test "generating what used to be created changes no answer" (seed: u64) {
  var rng = random.new(seed)
  for _ in 0..designs_per_seed {
    design = described(edit rng, random_design(edit rng, has_roles: false))
    revision = if rng.below(3) == 0 {
      design
    } else {
      random_edit(edit rng, design, has_roles: false)
    }

    first = regenerate(design, seed)
    (plain, generated) = (regenerate(revision, ~seed), regenerate(revision, ~seed, :all_generated))
    for selected in first.faces {
      reference = first.history.refer(selected.number) catch :look_alikes(_) { continue }
      expect generated.history.resolve(reference) == plain.history.resolve(reference)
    }
  }
}

test "a reference with sources and a flipped bit is refused, or gives parts that exist" (
  seed: u64,
) {
  var rng = random.new(seed)
  (design, _) = design_and_revision(edit rng)
  history = regenerate(design, seed).history
  for part in history.parts() {
    sound = bytes.encode(history.refer(part) catch :look_alikes(_) { continue })
    for _ in 0..20 {
      var damaged = copy sound
      damaged[rng.below(sound.size)] ^= u8(1) << rng.below(8)
      loaded = bytes.try_decode<Reference>(damaged) else continue
      found = parts_of(history.resolve(loaded))
      expect found == history.parts().filter(each => found.has(each))
      expect history.resolve(history.update(loaded)) == history.resolve(loaded)
    }
  }
}
