// Generated parts in random designs, against a plain model that selects and resolves their sources.
import json
import lineage { Reference, Resolution }
import random
import ../helpers/designs {
  described, generating, random_design, random_edit, random_step, sometimes_surveyed,
}
import ../helpers/modeler { Face, Generation, Shape, Step, Word, parts_of, regenerate }

const designs_per_seed = 10

// Generates from all the faces or some, with or without a second source.
fn random_generating_step(edit rng: random.Rng, roles: [Word]) -> Step {
  picks = if rng.below(2) == 0 { u8(255) } else { u8(rng.below(256)) }
  shared = if rng.below(4) == 0 { u8(1) << rng.below(2) } else { u8(0) }
  Step { name: "grow", actions: [:generate(picks, shared, roles), :change(u8(rng.below(256)))] }
}

fn grown(shape: Shape) -> List<Generation> { shape.generations.filter(each => each.step == "grow") }

// What a generated face resolves to straight after its step, if it has no hints.
data Expected { found: List<Generation>, are_matches: Bool, is_sure: Bool }

// The two shapes are as they were before the step. There's no answer if a source has twins.
fn model(own: Generation, before: Shape, edited: Shape, now: [Generation]) -> Expected? {
  var answers = List<Resolution>()
  for source in own.parts {
    reference = before.history.refer(source) catch :look_alikes(_) { return none }
    answers.push(edited.history.resolve(reference))
  }

  named = answers.flat_map(answer => parts_of(answer))
  near = now.filter(each => each.role == own.role and each.parts.any(part => named.has(part)))
  matches = near.filter(each => {
    each.parts.all(part => named.has(part))
      and answers.all(answer => parts_of(answer).any(part => each.parts.has(part)))
  })

  if matches.is_empty() {
    return Expected { found: near, are_matches: false, is_sure: false }
  }

  Expected {
    found: matches,
    are_matches: true,
    is_sure: answers.all(answer => answer is not :ambiguous(_)),
  }
}

fn face_of(shape: Shape, generation: Generation) -> Face {
  shape.faces.first_where(face => face.sources == [generation.id]) else panic("it's gone")
}

fn answer_of(parts: [Int], is_sure: Bool) -> Resolution {
  if parts.is_empty() { return :lost(:not_created) }
  if not is_sure { return :ambiguous(parts.sorted()) }
  if parts is [only] { :one(only) } else { :pieces(parts.sorted()) }
}

// Two lists of steps, of which the second is an edit of the first.
fn start_and_edit(edit rng: random.Rng) -> (List<Step>, List<Step>) {
  has_roles = rng.below(2) == 0
  start = described(edit rng, generating(edit rng, random_design(edit rng, has_roles), rarity: 5))
  (start, random_edit(edit rng, start, has_roles))
}

test "a part follows its sources' answers, and its hints only judge its look-alikes" (seed: u64) {
  var rng = random.new(seed)
  for _ in 0..designs_per_seed {
    (start, revised) = start_and_edit(edit rng)
    steps = described(edit rng, List.filled_by(2, _ => {
      random_generating_step(edit rng, List.filled(1 + rng.below(2), Word.red))
    }))

    (before, first) = (regenerate(start, seed), regenerate(start + [steps[0]], seed))
    (between, edited) =
      (regenerate(revised, ~seed), regenerate(revised + [steps[rng.below(2)]], ~seed))
    for own in grown(first) {
      selected = face_of(first, own)
      expected = model(own, before, between, grown(edited)) else continue
      siblings =
        grown(first).filter(each => each.parts == own.parts).map(each => face_of(first, each))

      // Ties are tested by example.
      if not judged(siblings, selected.hints, siblings.size).1 { continue }
      verdicts = expected.found.group_by(each => each.parts).map((_, alike) => {
        faces = alike.map(each => face_of(edited, each))
        if expected.are_matches {
          judged(faces, selected.hints, siblings.size)
        } else {
          (faces, false)
        }
      })

      parts = verdicts.flat_map(verdict => verdict.0.map(face => face.number))
      expect edited.history.resolve(first.history.refer(selected.number))
        == answer_of(parts, expected.is_sure and verdicts.all(verdict => verdict.1))
    }
  }
}

// With every face described, most sources that have look-alikes are found by an index of hints.
test "a described source gets the answer that a note on it would" (seed: u64) {
  var rng = random.new(seed)
  grow = Step { name: "grow", actions: [:generate(255, 0, [:red])] }
  for _ in 0..designs_per_seed {
    design = random_design(edit rng, has_roles: false)
    marks = if rng.below(2) == 0 { u32.max_value() } else { u32(1) << rng.below(27) }
    start = sometimes_surveyed(edit rng, design, marks)
    revised = sometimes_surveyed(edit rng, random_edit(edit rng, design, has_roles: false), marks)
    (before, first) = (regenerate(start, seed), regenerate(start + [grow], seed))
    (between, edited) = (regenerate(revised, ~seed), regenerate(revised + [grow], ~seed))
    for own in grown(first) {
      expected = model(own, before, between, grown(edited)) else continue
      expect edited.history.resolve(first.history.refer(face_of(first, own).number))
        == answer_of(expected.found.map(each => face_of(edited, each).number), expected.is_sure)
    }
  }
}

// The look-alikes that the hints leave, and whether that's sure. There were `count` at selection.
fn judged(faces: [Face], hints: [Text], count: Size) -> (List<Face>, Bool) {
  if count == 1 and faces.size == 1 { return (faces, true) }
  left = faces.filter(face => face.hints.is_empty() or hints.all(hint => face.hints.has(hint)))
  if hints.is_empty() or left.all(face => face.hints.is_empty()) { return (faces, false) }
  (left, left.size == 1)
}

// The ancestry and hints of a face's sources.
fn pasts(before: Shape, generation: Generation) -> List<(Text, List<Text>)> {
  before.faces
    .filter(face => generation.parts.has(face.number))
    .map(face => (face.pedigree, face.hints))
    .sorted()
}

// Whether the match's sources came through other splits or merges, or may have been merged from
// other look-alikes. random_extrusions.tests checks just when that has to give an ambiguity.
fn may_differ_in_extent(before: Shape, own: Generation, between: Shape, found: Generation) -> Bool {
  was = before.faces.filter(face => own.parts.has(face.number))
  now = between.faces.filter(face => found.parts.has(face.number))
  was.map(face => face.path).sorted() != now.map(face => face.path).sorted()
    or was.any(face => has_merge_and_look_alikes(before, face))
    or now.any(face => has_merge_and_look_alikes(between, face))
}

fn has_merge_and_look_alikes(shape: Shape, face: Face) -> Bool {
  saved = json.encode(shape.history.refer(face.number) catch :look_alikes(_) { return true })
  face.path.contains(",") and saved.count(`"offered":`) > saved.count(`"offered":1,`)
}

// A tie only counts while the ancestry is the same, and a generated part's includes its sources.
fn with_stale_tie(reference: Reference) -> Reference {
  saved = json.encode(reference)
  (start, rest) = saved.cut_text(`"everyone":"`)
  digest = rest else return reference
  json.decode<Reference>(start + `"everyone":"AAAAAAAA` + digest[8..])
}

test "later steps treat a sure match as a created part, unless its extent may differ" (seed: u64) {
  var rng = random.new(seed)
  for _ in 0..designs_per_seed {
    (start, revised) = start_and_edit(edit rng)
    step = described(edit rng, [
      random_generating_step(edit rng, List.filled(1 + rng.below(2), Word.red)),
    ])
    later = described(
      edit rng,
      List.filled_by(1 + rng.below(3), at => random_step(edit rng, "later {at}", false)),
    )
    redone = random_edit(edit rng, later, false)
      .map(each => Step { ..each, name: each.name.replace("new", "added") })
    (design, revision) = (start + step + later, revised + step + redone)
    (before, first) = (regenerate(start, seed), regenerate(design, seed))
    (between, edited) = (regenerate(revised, ~seed), regenerate(revision, ~seed))
    own = rng.choice(grown(first)) else continue
    expected = model(own, before, between, grown(edited)) else continue
    if not expected.is_sure or Set.of(expected.found.map(each => each.parts)).size > 1 { continue }

    ids = grown(first).filter(each => each.parts == own.parts).map(each => each.id)
    created = regenerate(design, seed, :created(ids))
    recreated = regenerate(revision, ~seed, :created(expected.found.map(each => each.id)))
    for face in first.faces.filter(face => face.sources.all(id => ids.has(id))) {
      var reference = created.history.refer(face.number) catch :look_alikes(_) { continue }
      if pasts(before, own) != pasts(between, expected.found[0]) {
        reference = with_stale_tie(reference)
      }

      answer = edited.history.resolve(first.history.refer(face.number))
      as_created = recreated.history.resolve(reference)
      if answer != as_created {
        expect answer == :ambiguous(parts_of(as_created))
        expect may_differ_in_extent(before, own, between, expected.found[0])
      }
    }
  }
}

// Describes each face that the last step generated by all the cells of its source.
fn surveyed_by_source(take shape: Shape, before: Shape) -> Shape {
  for each in grown(shape) {
    cells = before.faces.filter(face => each.parts.has(face.number)).flat_map(face => face.cells)
    shape.history.describe(face_of(shape, each).number, cells.map(cell => "{cell}"))
  }

  shape
}

test "a hint that names one bit of a twin drops nothing generated from the rest" (seed: u64) {
  var rng = random.new(seed)
  for _ in 0..designs_per_seed {
    base = Step { name: "base", actions: [:create([:red, :red, Word.all[rng.below(3)]])] }
    start = [base] + random_design(edit rng, has_roles: true)[1..].first_items(3)
    revised = random_edit(edit rng, start, has_roles: true)
    step = Step { name: "grow", actions: [:generate(255, 0, [:red])] }
    (before, between) = (regenerate(start, seed), regenerate(revised, ~seed))

    // A step can only pick eight faces.
    if between.faces.size > 8 { continue }
    first = surveyed_by_source(regenerate(start + [step], seed), before)
    edited = surveyed_by_source(regenerate(revised + [step], ~seed), between)
    for at, own in grown(first) {
      (source, part) = (before.faces[at], face_of(first, own).number)

      // A source that has no twin gets its own answer, which the first test covers.
      if before.faces.count(face => face.is_twin_of(source)) == 1 { continue }

      // A reference doesn't say which look-alikes its source was merged from.
      if Set.of(source.sources).size > Set.of(source.origins).size { continue }
      bit = source.cells[rng.below(source.cells.size)]
      var history = copy first.history
      history.describe(part, ["{bit}"])
      answer = edited.history.resolve(history.refer(part))
      if answer is :ambiguous(_) { continue }
      for position, each in grown(edited) {
        face = between.faces[position]
        if parts_of(answer).has(face_of(edited, each).number) {
          expect face.overlaps(source)
          continue
        }

        missed = face.cells.filter(cell => source.cells.has(cell))
        expect not (face.earlier_cuts + face.cuts).any(cut => {
          cut.cells.has(bit) and missed.any(cell => cut.cells.has(cell))
        })
      }
    }
  }
}
