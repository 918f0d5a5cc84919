// A toy modeler for generated tests. A face is a set of cells, so the modeler knows where each bit
// of a selection really went, which the package can only infer.
import lineage { Event, History }
import random

pub type Word = blank | red | blue
pub type Axis = Int where 0 <= it < 3

// A u8 picks the faces that a step works on, by a bit for each position.
pub type Action =
  | create(Word, Word?)
  | cut(skipped: u8, axis: Axis, has_roles: Bool)
  | change(skipped: u8)
  | merge(u8, u8)
  | remove(u8)
  | describe(u8, Word, Word)

pub data Step { name: Text, action: Action }

pub data Face {
  number: Int = 0,
  // Each created face has eight cells, whose bits are their coordinates.
  cells: List<(Text, u8)>,
  // The step and role of each created face that this one descends from.
  origins: List<Text>,
  // Everything that happened to it, written out in full.
  pedigree: Text,
  hints: Set<Text> = Set(),
  // Each cut since its last merge, as the step and the cells of the face that it cut.
  cuts: List<(Text, List<(Text, u8)>)> = [],
}

// The faces are in an order that doesn't depend on the seed.
pub data Shape {
  history: History,
  faces: List<Face>,
  rng: random.Rng,
  // The cells of every face that was ever described.
  described: Set<(Text, u8)> = Set(),
}

// The seed decides how the parts are numbered, and the order in which they're reported.
pub fn regenerate(steps: [Step], seed: u64) -> Shape {
  var shape = Shape { history: History.new(), faces: [], rng: random.new(seed) }
  for step in steps { shape.run(step) }
  shape
}

pub fn Face.is_twin_of(self, other: Face) -> Bool {
  @pedigree == other.pedigree and @hints == other.hints
}

pub fn Face.overlaps(self, other: Face) -> Bool { @cells.any(cell => other.cells.has(cell)) }

// Whether the face may go by hints that aren't its own. It does if it's a piece of a cut that's new
// to the selected face, and the uncut face or one of the pieces was described.
pub fn Shape.lends_hints(self, face: Face, selected: Face) -> Bool {
  not selected.hints.is_empty() and face.cuts.any(((step, cells)) => {
    not selected.cuts.any(cut => cut.0 == step) and cells.any(cell => @described.has(cell))
  })
}

fn Word.spelled(self) -> Text {
  if self is :blank { "" } else { @name }
}

fn is_skipped(skipped: u8, at: Size) -> Bool { ((skipped >> (at % 8)) & 1) == 1 }

fn Shape.run(edit self, step: Step) {
  name = step.name
  before = replace(edit @faces, [])
  var events = List<Event>()
  match step.action {
    :create(first, second) => {
      events.push(@create("{name} 1", name, first.spelled()))
      if second is some(role) { events.push(@create("{name} 2", name, role.spelled())) }
    }
    :cut(skipped, axis, has_roles) => for at, face in before {
      if not is_skipped(skipped, at) and @cut(name, face, axis, has_roles) is some(event) {
        events.push(event)
      }
    }
    :change(skipped) => for at, face in before {
      if is_skipped(skipped, at) { continue }
      events.push(:changed(face.number, @add(Face { ..face, pedigree: "{name}({face.pedigree})" })))
    }
    :merge(a, b) => if not before.is_empty() and Int(a) % before.size != Int(b) % before.size {
      events.push(@merge(name, before[Int(a) % before.size], before[Int(b) % before.size]))
    }
    :remove(at) => if not before.is_empty() {
      events.push(:removed(before[Int(at) % before.size].number))
    }
    :describe(_, _, _) => {}
  }

  used = events.flat_map(event => event.inputs())
  for face in before {
    if not used.has(face.number) { events.push(:renumbered(face.number, @add(face))) }
  }

  @rng.shuffle(edit events)
  @history.record(name, events)
  if step.action is :describe(at, a, b) and not @faces.is_empty() {
    edit face = @faces[Int(at) % @faces.size]
    var hints: List<Text> = [a.spelled(), b.spelled()]
    @rng.shuffle(edit hints)
    face.hints = Set.of(hints)
    @history.describe(face.number, hints)
    @described.extend(face.cells)
  }
}

fn Shape.create(edit self, id: Str, step: Str, role: Str) -> Event {
  cells = List.filled_by(8, at => ("{id}", u8(at)))
  :created(@add(Face { cells, origins: ["{step}:{role}"], pedigree: "{step}:{role}" }), role)
}

fn Shape.cut(edit self, step: Str, face: Face, axis: Axis, has_roles: Bool) -> Event? {
  sides = List.filled_by(2, side => face.cells.filter(cell => Int((cell.1 >> axis) & 1) == side))
  if sides.any(cells => cells.is_empty()) { return none }
  var pieces = List<(Int, Text)>()
  for side, cells in sides {
    role: Text = if has_roles { "side {side}" } else { "" }
    piece = Face {
      cells,
      origins: face.origins,
      pedigree: "{step}:{role}({face.pedigree})",
      cuts: face.cuts + [("{step}", face.cells)],
    }

    pieces.push((@add(piece), role))
  }

  @rng.shuffle(edit pieces)
  :split(face.number, pieces)
}

fn Shape.merge(edit self, step: Str, a: Face, b: Face) -> Event {
  var parts: List<Int> = [a.number, b.number]
  @rng.shuffle(edit parts)
  pedigree = "{step}({[a.pedigree, b.pedigree].sorted().join(",")})"
  :merged(parts, @add(Face { cells: a.cells + b.cells, origins: a.origins + b.origins, pedigree }))
}

// Numbers come from a small range, so that they're often reused for other faces.
fn Shape.add(edit self, face: Face) -> Int {
  var number: Int = @rng.below(8)
  while @faces.any(other => other.number == number) { number += 1 }
  @faces.push(Face { ..face, number })
  number
}
