// Random designs for the toy modeler, and random edits of them. With `has_roles`, no two siblings
// share a role.
import random
import ./modeler { Action, Blade, Step, Word }

pub fn random_design(edit rng: random.Rng, has_roles: Bool) -> List<Step> {
  base = Action.create(random_roles(edit rng, 2 + rng.below(2), has_roles))
  [Step { name: "base", actions: [base] }]
    + List.filled_by(rng.below(9), at => random_step(edit rng, "step {at}", has_roles))
}

// Inserts, deletes and swaps steps, and has them work on other faces.
pub fn random_edit(edit rng: random.Rng, take steps: List<Step>, has_roles: Bool) -> List<Step> {
  for count in 0..=rng.below(4) {
    (at, other) = (rng.below(steps.size), rng.below(steps.size))
    match rng.below(5) {
      0 => if steps.size > 1 { _ = steps.remove(at) }
      1 => steps.swap(at, other)
      2 => steps[at].actions.insert(0, random_action(edit rng))
      else => steps.insert(at + 1, random_step(edit rng, "new {count}", has_roles))
    }
  }

  steps
}

// Has about one in `rarity` of the steps generate faces too.
pub fn generating(edit rng: random.Rng, take steps: List<Step>, rarity: Size = 3) -> List<Step> {
  for edit step in steps {
    if rng.below(rarity) != 0 { continue }
    shared = if rng.below(3) == 0 { u8(1) << rng.below(3) } else { u8(0) }
    roles = random_roles(edit rng, if rng.below(3) == 0 { 2 } else { 1 }, has_roles: false)
    step.actions.push(:generate(u8(rng.below(256)), shared, roles))
  }

  steps
}

// A design that extrudes once or twice, and a revision that edits the steps around that.
pub fn random_extrusions(edit rng: random.Rng, has_roles: Bool) -> (List<Step>, List<Step>) {
  var design = copy random_design(edit rng, has_roles).first_items(1 + rng.below(4))
  var revision = random_edit(edit rng, design, has_roles)
  for round in 0..=rng.below(2) {
    later = List.filled_by(1 + rng.below(3), at => random_step(edit rng, "{at}", has_roles))
    redone = if rng.below(3) == 0 {
      later.filter(_ => rng.below(2) == 0)
    } else {
      random_edit(edit rng, later, has_roles)
    }

    if rng.below(3) == 0 { revision += renamed("before {round}", random_cuts(edit rng)) }
    design += extrusion(round, 255, later)
    revision += extrusion(round, if rng.below(2) == 0 { u8(rng.below(256)) } else { 255 }, redone)
  }

  (design, revision)
}

// Extrudes the faces that are picked and removes the rest, before the later steps.
fn extrusion(round: Int, picks: u8, later: [Step]) -> List<Step> {
  [Step { name: "extrude {round}", actions: [:extrude(picks), :remove(255)] }]
    + renamed("after {round}", later)
}

fn renamed(prefix: Str, steps: [Step]) -> List<Step> {
  steps.map(step => Step { ..step, name: "{prefix}, {step.name}" })
}

// One or two steps that only cut.
pub fn random_cuts(edit rng: random.Rng) -> List<Step> {
  List.filled_by(1 + rng.below(2), at => Step {
    name: "new {at}",
    actions: [:cut(if rng.below(3) == 0 { 255 } else { u8(rng.below(256)) })],
    blade: random_blade(edit rng, has_roles: false),
  })
}

// Adds a few random descriptions to each step. They needn't be true of anything.
pub fn described(edit rng: random.Rng, take steps: List<Step>) -> List<Step> {
  (most, share_alike) = (rng.below(7), rng.below(4))
  for edit step in steps {
    for _ in 0..rng.below(most + 1) {
      (position, a, b) = (u8(rng.below(256)), random_word(edit rng), random_word(edit rng))
      is_alike = rng.below(3) < share_alike
      step.actions.push(
        if is_alike { :describe_alike(position, a, b) } else { :describe(position, a, b) }
      )
    }
  }

  steps
}

// Has the steps describe the faces that are picked by the marked cells that they hold.
pub fn surveyed(
  take steps: List<Step>,
  marks: u32 = u32.max_value(),
  picks: u8 = 255,
) -> List<Step> {
  for edit step in steps { step.actions.push(:survey(picks, marks)) }

  steps
}

// The same for none of the faces, for all of them, or for some at each step.
pub fn sometimes_surveyed(edit rng: random.Rng, steps: [Step], marks: u32) -> List<Step> {
  match rng.below(4) {
    0 => steps
    1 => steps.flat_map(step => surveyed([step], marks, u8(rng.below(256))))
    else => surveyed(steps, marks)
  }
}

// Half of the steps do several things at once.
pub fn random_step(edit rng: random.Rng, name: Str, has_roles: Bool) -> Step {
  count = if rng.below(2) == 0 { 1 } else { 2 + rng.below(3) }
  var actions = List.filled_by(count, _ => random_action(edit rng))
  if rng.below(8) == 0 {
    actions[0] = :create(random_roles(edit rng, 1 + rng.below(4), has_roles))
  }

  Step { name, actions, blade: random_blade(edit rng, has_roles) }
}

pub fn random_blade(edit rng: random.Rng, has_roles: Bool) -> Blade {
  Blade {
    axis: rng.below(3),
    sides: if rng.below(2) == 0 { [0, 1, 2] } else { [0, rng.below(2), 1] },
    roles: random_roles(edit rng, 3, has_roles or rng.below(3) == 0),
    reports_misses: rng.below(4) == 0,
  }
}

fn random_action(edit rng: random.Rng) -> Action {
  (a, b) = (u8(rng.below(256)), u8(rng.below(256)))
  match rng.below(9) {
    0..=3 => :cut(if rng.below(2) == 0 { a } else { a | b })
    4 => :change(a)
    5..=7 => :merge(a)
    else => :remove(if rng.below(2) == 0 { a } else { a & b })
  }
}

// There are only three different roles to give.
fn random_roles(edit rng: random.Rng, count: Size, has_roles: Bool) -> List<Word> {
  if has_roles { return Word.all.first_items(count) }
  List.filled_by(count, _ => if rng.below(2) == 0 { Word.red } else { random_word(edit rng) })
}

fn random_word(edit rng: random.Rng) -> Word { Word.all[rng.below(3)] }
