// The reason for a loss, tried on random designs. The toy modeler knows what each step removed.
import random
import ../helpers/designs { described, random_design, random_edit, random_step }
import ../helpers/modeler { Face, Shape, Step, regenerate }

fn is_related(face: Face, other: Face) -> Bool {
  face.origins.any(origin => other.origins.has(origin))
}

// A few steps that mostly remove faces.
fn demolition(edit rng: random.Rng, has_roles: Bool) -> List<Step> {
  List.filled_by(1 + rng.below(4), at => {
    var step = random_step(edit rng, "last {at}", has_roles)
    step.actions.insert(rng.below(2), :remove(u8(rng.below(256))))
    step
  })
}

fn has_made_relative(shape: Shape, selected: Face) -> Bool {
  (shape.faces + shape.removals.map(removal => removal.face)).any(
    face => is_related(face, selected)
  )
}

test "whatever the hints, a loss names a step that removed a relative, if one was made" (
  seed: u64,
) {
  var rng = random.new(seed)
  for _ in 0..20 {
    design = described(edit rng, random_design(edit rng, has_roles: false))
    revision = random_edit(edit rng, design + demolition(edit rng, false), has_roles: false)
    (first, edited) = (regenerate(design, seed), regenerate(described(edit rng, revision), ~seed))
    for selected in first.faces {
      reference = first.history.refer(selected.number) catch :look_alikes(_) { continue }
      answer = edited.history.resolve(reference)
      expect (answer == :lost(:not_created)) == not has_made_relative(edited, selected)
      if answer is :lost(:removed_by(step)) {
        expect edited.removals.any(
          removal => removal.step == step and is_related(removal.face, selected)
        )
      }
    }
  }
}

test "where siblings have roles, none of the selection outlasts the step that's named" (seed: u64) {
  var rng = random.new(seed)
  for _ in 0..20 {
    design = random_design(edit rng, has_roles: true)
    revision = random_edit(edit rng, design + demolition(edit rng, true), has_roles: true)
    (first, edited) = (regenerate(design, seed), regenerate(revision, ~seed))
    for selected in first.faces {
      answer = edited.history.resolve(first.history.refer(selected.number))
      :lost(:removed_by(name)) = answer else continue
      time = revision.find_where(step => step.name == name) else panic("{name} isn't a step")
      expect edited.holders(selected).is_empty()
      expect not edited.removals.any(
        removal => removal.time > time and removal.face.overlaps(selected)
      )
    }
  }
}

test "a face that's cut and removed bit by bit is lost with its last bit" (
  seed: u64,
  has_roles: Bool,
) {
  var rng = random.new(seed)
  for _ in 0..20 {
    var added = demolition(edit rng, has_roles)
    for edit step in added { step.actions.retain(action => action is not :merge(_)) }
    survey = Step { name: "survey", actions: [:survey(255, u32.max_value())] }
    design = random_design(edit rng, has_roles) + [survey]
    (first, edited) = (regenerate(design, seed), regenerate(design + added, ~seed))
    for selected in first.faces.filter(face => edited.holders(face).is_empty()) {
      last = edited.removals.last_where(removal => removal.face.overlaps(selected))
        else panic("it vanished")
      answer = edited.history.resolve(first.history.refer(selected.number))
      if answer == :lost(:removed_by(last.step)) { continue }

      // A look-alike may be left that hints can't rule out, or may have been removed later.
      expect not has_roles
      expect answer is :ambiguous(_) or edited.removals.any(removal => {
        removal.time > last.time and answer == :lost(:removed_by(removal.step))
      })
    }
  }
}
