// Damages saved references. One that still loads has to be safe to resolve.
import bytes
import json { Json }
import lineage { Reference }
import random
import ../helpers/designs { described, random_design, random_edit }
import ../helpers/modeler { Shape, regenerate }
import ../helpers/shapes { rows }

// The saved format, without its rules.
data Branch { role: Text, offered: Int, taken: Int, next: List<Int?> }
data Fork { step: Text, branches: List<Branch>, follows_merge: Bool }
data Route { origins: List<Fork>, forks: List<Fork> }
data Lineup { everyone: Text, selected: Text }
data Clues { hints: List<Text>, lineup: Lineup? = none }
data Saved is Json { route: Route, clues: Clues }

fn saved(reference: Reference) -> Saved { json.decode<Saved>(json.encode(reference)) }

fn Fork.makes_sense(self, fork_count: Int) -> Bool {
  not @branches.is_empty() and @branches.all(branch => {
    1 <= branch.taken <= branch.offered
      and not branch.next.is_empty()
      and branch.next.all(next => next is none or (next is some(at) and 0 <= at < fork_count))
  })
}

fn Route.makes_sense(self) -> Bool {
  for at, fork in @forks {
    if not fork.makes_sense(at) { return false }
  }

  not @origins.is_empty() and @origins.all(origin => origin.makes_sense(@forks.size))
}

// Drops, repeats or swaps items.
fn jumble<T: Copy + Owned>(edit rng: random.Rng, edit items: List<T>) {
  if items.is_empty() { return }
  (at, other) = (rng.below(items.size), rng.below(items.size))
  match rng.below(3) {
    0 => _ = items.remove(at)
    1 => items.insert(other, items[at])
    else => items.swap(at, other)
  }
}

fn Fork.damage(edit self, edit rng: random.Rng) {
  if @branches.is_empty() { return }
  at = rng.below(@branches.size)
  match rng.below(8) {
    0 => @step = if rng.below(4) == 0 { "base" } else { "step {rng.below(8)}" }
    1 => @follows_merge = not @follows_merge
    2 => jumble(edit rng, edit @branches)
    3 => @branches[at].role = ["", "red", "blue", "green"][rng.below(4)]
    4 => @branches[at].offered = [0, 1, 2, 3, 1 << 50][rng.below(5)]
    5 => @branches[at].taken = rng.below(5) - 1
    6 => jumble(edit rng, edit @branches[at].next)
    else => @branches[at].next.push(if rng.below(3) == 0 { none } else { rng.below(5) - 1 })
  }
}

// The donor is another reference, which lends some of its own pieces.
fn Saved.damage(edit self, edit rng: random.Rng, donor: Saved) {
  match rng.below(12) {
    0 => jumble(edit rng, edit @route.origins)
    1 => jumble(edit rng, edit @route.forks)
    2 => @route.origins.extend(donor.route.origins)
    3 => @route.forks.extend(donor.route.forks)
    4 => @clues.hints = donor.clues.hints
    5 => @clues.lineup = donor.clues.lineup
    6 => jumble(edit rng, edit @clues.hints)
    else => {
      edit forks = if rng.below(2) == 0 { @route.origins } else { @route.forks }
      if not forks.is_empty() { forks[rng.below(forks.size)].damage(edit rng) }
    }
  }
}

// A design and an edit of it, and a reference to each face of the first that can have one.
fn shapes_and_references(edit rng: random.Rng) -> (List<Shape>, List<Reference>) {
  design = described(edit rng, random_design(edit rng, has_roles: false))
  revision = described(edit rng, random_edit(edit rng, design, has_roles: false))
  first = regenerate(design, 1)
  var references = List<Reference>()
  for face in first.faces {
    reference = first.history.refer(face.number) catch :look_alikes(_) { continue }
    references.push(reference)
  }

  ([first, regenerate(revision, 2)], references)
}

// Whether the answer is well formed, and has only faces that came from what the reference names.
// An update has to keep that answer.
fn resolves_safely(shape: Shape, reference: Reference) -> Bool {
  answer = shape.history.resolve(reference)
  if shape.history.resolve(shape.history.update(reference)) != answer { return false }

  named = saved(reference).route.origins
    .flat_map(fork => { fork.branches.map(branch => "{fork.step}:{branch.role}") })

  related = shape.faces
    .filter(face => face.origins.any(origin => named.has(origin)))
    .map(face => face.number)
    .sorted()

  match answer {
    :one(part) => related.has(part)
    :pieces(parts) => parts.size > 1 and parts == related.filter(part => parts.has(part))
    :ambiguous(parts) => parts.size > 0 and parts == related.filter(part => parts.has(part))
    :lost(:removed_by(step)) => shape.removals.any(removal => removal.step == step)
    :lost(:not_created) => related.is_empty()
  }
}

test "a rearranged reference loads exactly if its route makes sense, and resolves safely" (
  seed: u64,
) {
  var rng = random.new(seed)
  for _ in 0..5 {
    (shapes, references) = shapes_and_references(edit rng)
    if references.is_empty() { continue }
    for _ in 0..40 {
      var damaged = saved(references[rng.below(references.size)])
      donor = saved(references[rng.below(references.size)])
      for _ in 0..=rng.below(4) { damaged.damage(edit rng, donor) }
      loaded = json.try_decode<Reference>(json.encode(damaged))
      expect (loaded is not none) == damaged.route.makes_sense()
      if loaded is some(reference) {
        expect shapes.all(shape => resolves_safely(shape, reference))
      }
    }
  }
}

test "a reference with a flipped bit is refused or resolves safely, and one cut short is refused" (
  seed: u64,
) {
  var rng = random.new(seed)
  (shapes, references) = shapes_and_references(edit rng)
  for reference in references {
    sound = bytes.encode(reference)
    for _ in 0..30 {
      var damaged = copy sound
      at = rng.below(sound.size)
      damaged[at] ^= u8(1) << rng.below(8)
      expect bytes.try_decode<Reference>(sound[..at]) is none
      if bytes.try_decode<Reference>(damaged) is some(loaded) {
        expect shapes.all(shape => resolves_safely(shape, loaded))
      }
    }
  }
}

// README.md gives this limit.
test "a damaged reference that still makes sense may name another part" {
  history = rows([1, 3])
  damaged = json.encode(history.refer(1)).replace("row 1", "row 3")
  expect history.resolve(json.decode<Reference>(damaged)) == :one(2)
}

const saved_twin: Str = embed "../references/twin.json"

test "a reference whose route makes no sense is refused when it's read" {
  (sound, damaged) = each(
    (`"next":[null]`, `"next":[0]`),  // A fork that leads to itself.
    (`"next":[0]`, `"next":[1]`),
    (`"next":[0]`, `"next":[-1]`),
    (`"next":[0]`, `"next":[]`),
    (`"offered":2`, `"offered":0`),
  )

  expect json.try_decode<Reference>(saved_twin.replace(sound, damaged)) is none
}
