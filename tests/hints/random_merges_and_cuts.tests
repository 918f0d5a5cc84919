// Edits that cut a hole, merge some of the pieces and cut them again. Random edits seldom line all
// of that up, so these designs have nothing else.
import random
import ../helpers/designs { random_blade, surveyed }
import ../helpers/modeler { Step, Word, parts_of, regenerate }

// Picks among the faces that these steps leave of the first hole.
fn random_picks(edit rng: random.Rng, steps: [Step]) -> u8 {
  faces = regenerate(steps, 0).faces
  var picks = if rng.below(2) == 0 { u8(255) } else { u8(rng.below(256)) }
  for at, face in faces {
    if face.sources.has("drill 1") { picks &= ~(u8(1) << (at % 8)) }
  }

  picks
}

// Its blade is often parallel to the others, so that a split has just one piece.
fn with_cut(edit rng: random.Rng, steps: [Step], name: Str) -> List<Step> {
  var blade = random_blade(edit rng, has_roles: false)
  blade.axis = rng.below(4) / 3
  blade.reports_misses = rng.below(2) == 0
  steps + [Step { name, actions: [:cut(random_picks(edit rng, steps))], blade }]
}

test "after a merge and a new cut, each part of a sure answer holds some of the selection" (
  seed: u64,
) {
  var rng = random.new(seed)
  for _ in 0..20 {
    drill = Step { name: "drill", actions: [:create(List.filled(1 + rng.below(2), Word.red))] }
    design = with_cut(edit rng, [drill], "slot")
    var revision = with_cut(edit rng, [drill], "notch")
    revision.push(Step { ..design[1], actions: [:cut(random_picks(edit rng, revision))] })
    revision.push(Step { name: "heal", actions: [:merge(random_picks(edit rng, revision))] })
    revision = with_cut(edit rng, revision, "groove")

    marks = (u32(1) << rng.below(27)) | (u32(1) << rng.below(27))
    first = regenerate(surveyed(design, marks), seed)
    edited = regenerate(surveyed(revision, marks), ~seed)
    for selected in first.faces.filter(face => not face.hints.is_empty()) {
      answer = edited.history.resolve(first.history.refer(selected.number))
      holders = edited.holders(selected)
      expect answer is :ambiguous(_) or parts_of(answer).all(part => holders.has(part))
    }
  }
}
