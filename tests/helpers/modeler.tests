// A toy modeler for generated tests. A face is a set of cells, so the modeler knows where each bit
// of a selection really went, which the package can only infer.
import lineage { Event, History, Resolution }
import random

pub type Word = blank | red | blue
pub type Axis = Int where 0 <= it < 3

// A u8 picks the faces that an action works on, by a bit for each position. It's only offered those
// that the step's earlier actions left alone.
pub type Action =
  | create(List<Word>)
  // Generates a face in each role from each face that's picked, together with all the shared ones.
  // These pick among all the faces from before the step.
  | generate(picks: u8, shared: u8, roles: List<Word>)
  // Replaces each face with one that's generated from it, and that has a cell for each of its own.
  | extrude(u8)
  | cut(u8)
  | change(u8)
  | merge(u8)
  | remove(u8)
  | describe(position: u8, Word, Word)
  // Also describes every other face that has the same pedigree.
  | describe_alike(position: u8, Word, Word)
  // Gives faces hints that are true: one for each of their cells whose bit is in the marks.
  | survey(picks: u8, marks: u32)

// A face has up to three layers along the axis. Each goes to a side, and each side has a role.
pub data Blade {
  axis: Axis = 0,
  sides: List<Int> = [0, 1, 2],
  roles: List<Word> = [:blank, :red, :blue],
  // Whether a face that lies all on one side is reported as split into one piece.
  reports_misses: Bool = false,
}

pub data Step { name: Text, actions: List<Action>, blade: Blade = Blade {} }

// Each created face has 27 cells, whose digits in base 3 are their coordinates.
pub type Cell = (Text, Int)

pub data Face {
  number: Int = 0,
  cells: List<Cell>,
  // The step and role of each created or generated face that this one holds some of.
  origins: List<Text>,
  // Which faces those were. Look-alikes differ in this.
  sources: List<Text>,
  // The step and role of each created face that it descends from, even by being generated.
  ancestors: List<Text>,
  // Everything that happened to it, written out in full.
  pedigree: Text,
  // The same without its changes, so that look-alikes share it.
  path: Text,
  hints: List<Text> = [],
  // Each cut since it was last merged with another face, and each before that.
  cuts: List<Cut> = [],
  earlier_cuts: List<Cut> = [],
  // Each split that it came through, as the step, the whole's pedigree and the pieces' roles.
  splits: List<(Text, Text, List<Text>)> = [],
}

// The cells and hints are those of the uncut face. A miss left it in one piece.
pub data Cut { step: Text, time: Size, cells: List<Cell>, hints: List<Text>, is_miss: Bool }

pub data Removal { step: Text, time: Size, face: Face }

// The id is as in a face's `sources`, and the parts have their numbers from before the step.
pub data Generation { id: Text, step: Text, role: Text, parts: List<Int> }

// Other ways to report the same faces.
pub type Reporting =
  | plain
  // Every created face is generated from one part that's outside the shape.
  | all_generated
  // The generated faces with these ids are created, in a role of their own.
  | created(List<Text>)

// The faces are in an order that doesn't depend on the seed.
pub data Shape {
  history: History,
  faces: List<Face>,
  rng: random.Rng,
  // How many steps have run.
  time: Size = 0,
  removals: List<Removal> = [],
  generations: List<Generation> = [],
  reporting: Reporting,
}

// The seed decides how the parts are numbered, and the order in which they're reported.
pub fn regenerate(steps: [Step], seed: u64, reporting: Reporting = :plain) -> Shape {
  var shape = Shape { history: History.new(), faces: [], rng: random.new(seed), reporting }
  if reporting == :all_generated { shape.history.record("datum", [:created(-1, "plane")]) }
  for step in steps { shape.run(step) }
  shape
}

pub fn parts_of(resolution: Resolution) -> List<Int> {
  match resolution {
    :one(part) => [part]
    :pieces(parts) | :ambiguous(parts) => parts
    :lost(_) => []
  }
}

// Puts an answer about one shape in the numbers of another that was built by the same steps.
pub fn translated(resolution: Resolution, from: Shape, to: Shape) -> Resolution {
  var numbers = Map<Int, Int>()
  for at, face in from.faces { numbers[face.number] = to.faces[at].number }
  match resolution {
    :one(part) => :one(numbers[part])
    :pieces(parts) => :pieces(parts.map(part => numbers[part]).sorted())
    :ambiguous(parts) => :ambiguous(parts.map(part => numbers[part]).sorted())
    :lost(loss) => :lost(loss)
  }
}

pub fn Face.is_twin_of(self, other: Face) -> Bool {
  @pedigree == other.pedigree and @hints == other.hints
}

// Whether the answer has a face, and leaves out one that nothing tells from it.
pub fn separates_twins(answer: Resolution, shape: Shape, selected: Face) -> Bool {
  found = shape.faces.filter(face => parts_of(answer).has(face.number))
  left_out = shape.faces.filter(face => not parts_of(answer).has(face.number))
  found.any(face => left_out.any(twin => {
    twin.is_twin_of(face)
      and not face.has_other_siblings(twin, selected)
      and not shape.has_other_kin(face, twin, selected)
  }))
}

// Whether the steps that split the selected face gave these two siblings of different roles. That
// tells them apart: one may lie beside a piece with the selected role, where the other has none.
fn Face.has_other_siblings(self, twin: Face, selected: Face) -> Bool {
  steps = selected.splits.map(split => split.0)
  @splits.filter(split => steps.has(split.0)).sorted()
    != twin.splits.filter(split => steps.has(split.0)).sorted()
}

// The numbers of the faces that hold some of the selected one, in ascending order.
pub fn Shape.holders(self, selected: Face) -> List<Int> {
  @faces.filter(face => face.overlaps(selected)).map(face => face.number).sorted()
}

pub fn Face.overlaps(self, other: Face) -> Bool { @cells.any(cell => other.cells.has(cell)) }

// A face that came of a cut: whether it's still there, its path, and the hints of its uncut faces
// and then its own.
type Kin = (Bool, Text, List<List<Text>>)

// Whether hints that aren't their own can tell two twins apart. That takes a cut that's new to the
// selected face, hints on something in it, and a difference in what came of it.
fn Shape.has_other_kin(self, face: Face, twin: Face, selected: Face) -> Bool {
  if selected.hints.is_empty() { return false }
  (kin, other) = (@kin_since_new_cut(face, selected), @kin_since_new_cut(twin, selected))
  kin != other
    and (kin + other).any(faces => faces.any(each => each.2.any(hints => not hints.is_empty())))
}

fn Shape.kin_since_new_cut(self, face: Face, selected: Face) -> List<List<Kin>> {
  // A cut of a merged face is new to the faces that it was merged from, if it's moved before that.
  own_steps =
    selected.cuts.filter(cut => not cut.is_miss and selected.origins.size == 1).map(cut => cut.step)
  cuts = face.earlier_cuts + face.cuts
  start = cuts.filter(cut => not own_steps.has(cut.step)).map(cut => cut.time).min() else return []
  cuts.filter(cut => cut.time >= start).map(cut => @kin(cut)).sorted()
}

fn Shape.kin(self, cut: Cut) -> List<Kin> {
  removed =
    @removals.filter(removal => removal.time > cut.time).map(removal => (false, removal.face))
  (@faces.map(face => (true, face)) + removed)
    .filter(((_, face)) => face.cells.any(cell => cut.cells.has(cell)))
    .map(
      ((is_there, face)) => (
        is_there,
        face.path,
        face.cuts.map(uncut => uncut.hints) + [face.hints],
      )
    )
    .sorted()
}

fn Word.spelled(self) -> Text {
  if self is :blank { "" } else { @name }
}

fn is_picked(picks: u8, at: Size) -> Bool { ((picks >> (at % 8)) & 1) == 1 }

// Moves the faces that are picked out of the list.
fn pick(edit faces: List<Face>, picks: u8) -> List<Face> {
  var picked = List<Face>()
  for at, face in replace(edit faces, []) {
    if is_picked(picks, at) { picked.push(face) } else { faces.push(face) }
  }

  picked
}

fn Shape.run(edit self, step: Step) {
  name = step.name
  earlier = copy @faces
  var idle = replace(edit @faces, []), events = List<Event>()
  for turn, action in step.actions {
    match action {
      :create(roles) => for at, role in roles {
        events.push(@create("{name} {at}", name, role.spelled()))
      }
      :generate(picks, shared, roles) => for at in 0..earlier.size {
        if not is_picked(picks, at) or at >= 8 { continue }
        var others = copy earlier.first_items(8)
        sources = pick(edit others, shared | (u8(1) << at))
        for count, role in roles {
          events.push(@generate("{name} {turn}.{at}.{count}", name, role.spelled(), sources))
        }
      }
      :extrude(picks) => for face in pick(edit idle, picks) {
        events.extend([@extrude(name, face), :removed(face.number)])
      }
      :cut(picks) => for face in pick(edit idle, picks) {
        if @cut(name, face, step.blade) is some(event) {
          events.push(event)
        } else {
          idle.push(face)
        }
      }
      :change(picks) => for face in pick(edit idle, picks) {
        events.push(:changed(face.number, @add(Face {
          ..face,
          pedigree: "{name}({face.pedigree})",
        })))
      }
      :merge(picks) => {
        faces = pick(edit idle, picks)
        if not faces.is_empty() { events.push(@merge(name, faces)) }
      }
      :remove(picks) => for face in pick(edit idle, picks) {
        events.push(:removed(face.number))
        @removals.push(Removal { step: name, time: @time, face })
      }
      :describe(_, _, _) | :describe_alike(_, _, _) | :survey(_, _) => {}
    }
  }

  for face in idle { events.push(:renumbered(face.number, @add(face))) }

  // A face that keeps its number needn't be mentioned.
  events.retain(event => not (event is :renumbered(before, after) and before == after))
  @rng.shuffle(edit events)
  @history.record(name, events)
  @time += 1
  if @faces.is_empty() { return }
  for action in step.actions {
    match action {
      :describe(position, a, b) =>
        @describe(Int(position) % @faces.size, [a.spelled(), b.spelled()])
      :describe_alike(position, a, b) => for at in 0..@faces.size {
        if @faces[at].pedigree == @faces[Int(position) % @faces.size].pedigree {
          @describe(at, [a.spelled(), b.spelled()])
        }
      }
      :survey(picks, marks) => for at in 0..@faces.size {
        if not is_picked(picks, at) { continue }
        marked = @faces[at].cells.filter(cell => ((marks >> cell.1) & 1) == 1)
        @describe(at, marked.map(((face, cell)) => "{face}.{cell}"))
      }
      else => {}
    }
  }
}

fn Shape.describe(edit self, at: Size, take hints: List<Text>) {
  @faces[at].hints = Set.of(hints).into_list().sorted()
  @rng.shuffle(edit hints)
  @history.describe(@faces[at].number, hints)
}

fn new_face(id: Str, step: Str, role: Str) -> Face {
  cells = List<Cell>.filled_by(27, at => ("{id}", at))
  origin = "{step}:{role}"
  Face {
    cells,
    origins: [origin],
    sources: ["{id}"],
    ancestors: [origin],
    pedigree: origin,
    path: origin,
  }
}

fn ancestors_of(faces: [Face]) -> List<Text> {
  Set.of(faces.flat_map(face => face.ancestors)).into_list()
}

fn Shape.create(edit self, id: Str, step: Str, role: Str) -> Event {
  number = @add(new_face(id, step, role))
  if @reporting == :all_generated { :generated([-1], number, role) } else { :created(number, role) }
}

fn Shape.generate(edit self, id: Text, step: Str, role: Str, sources: [Face]) -> Event {
  pasts = sources.map(face => "{face.pedigree} {face.hints}").sorted()
  number = @add(Face {
    ..new_face(id, step, role),
    ancestors: ancestors_of(sources),
    pedigree: "{step}:{role}<{pasts.join(",")}>",
    path: "{step}:{role}<{sources.map(face => face.path).sorted().join(";")}>",
  })

  var parts = sources.map(face => face.number).sorted()
  @generations.push(Generation { id, step, role, parts })
  @rng.shuffle(edit parts)
  if @reporting is :created(ids) and ids.has(id) { return :created(number, "own") }
  :generated(parts, number, role)
}

fn Shape.extrude(edit self, step: Str, source: Face) -> Event {
  number = @add(Face { ..source, pedigree: "{step}<{source.pedigree} {source.hints}>", hints: [] })
  :generated([source.number], number, "side")
}

fn Shape.cut(edit self, step: Str, face: Face, blade: Blade) -> Event? {
  sides = face.cells.group_by(cell => blade.sides[cell.1 / 3.pow(blade.axis) % 3])
  if sides.size == 1 and not blade.reports_misses { return none }
  roles = Set.of(sides.map((side, _) => blade.roles[side].spelled())).into_list().sorted()
  cut = Cut { step, time: @time, cells: face.cells, hints: face.hints, is_miss: sides.size == 1 }
  var pieces = List<(Int, Text)>()
  for side, cells in sides {
    role = blade.roles[side].spelled()
    piece = Face {
      cells,
      origins: face.origins,
      sources: face.sources,
      ancestors: face.ancestors,
      pedigree: "{step}:{role}({face.pedigree})",
      path: "{step}:{role}({face.path})",
      cuts: face.cuts + [cut],
      earlier_cuts: face.earlier_cuts,
      splits: face.splits + [("{step}", face.pedigree, roles)],
    }

    pieces.push((@add(piece), role))
  }

  @rng.shuffle(edit pieces)
  :split(face.number, pieces)
}

fn Shape.merge(edit self, step: Str, faces: [Face]) -> Event {
  var parts = faces.map(face => face.number)
  @rng.shuffle(edit parts)
  :merged(parts, @add(Face {
    cells: faces.flat_map(face => face.cells),
    cuts: if faces is [only] { only.cuts } else { [] },
    earlier_cuts: if faces is [only] {
      only.earlier_cuts
    } else {
      faces.flat_map(face => face.earlier_cuts + face.cuts)
    },
    splits: faces.flat_map(face => face.splits),
    origins: faces.flat_map(face => face.origins),
    sources: faces.flat_map(face => face.sources),
    ancestors: ancestors_of(faces),
    pedigree: "{step}({faces.map(face => face.pedigree).sorted().join(",")})",
    path: faces.map(face => face.path).sorted().join(","),
  }))
}

// Numbers come from a small range, so that they're often reused for other faces.
fn Shape.add(edit self, face: Face) -> Int {
  var number: Int = @rng.below(8)
  while @faces.any(other => other.number == number) { number += 1 }
  @faces.push(Face { ..face, number })
  number
}
