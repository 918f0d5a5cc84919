// Cuts, describes and plugs random holes, and compares the answers with a plain model of the rules.
import lineage { Event, History, Resolution }
import random
import ../helpers/shapes { drilled }

// A hole's wall, or a piece of it.
data Wall {
  number: Int,
  hints: List<Text>,
  // What it goes by if it has no hints of its own.
  uncut_hints: List<Text> = [],
}

data Hole {
  walls: List<Wall>,
  // The hints that its walls had when they were cut or removed.
  past_hints: List<List<Text>> = [],
  last_removal: Int = -1,
}

const wanted: List<Text> = ["row 2", "top"]

fn random_hints(edit rng: random.Rng) -> List<Text> {
  choices: List<List<Text>> = [[], [], ["row 1", "top"], ["row 2"], ["row 2", "top"]]
  choices[rng.below(choices.size)]
}

fn Wall.goes_by(self) -> List<Text> {
  if @hints.is_empty() { @uncut_hints } else { @hints }
}

fn Hole.fits(self) -> Bool {
  (@past_hints + @walls.map(wall => wall.hints)).any(hints => wanted.all(hint => hints.has(hint)))
}

fn Hole.is_left(self) -> Bool { @fits() or @walls.any(wall => wall.goes_by().is_empty()) }

fn numbers(holes: [Hole]) -> List<Int> {
  holes.flat_map(hole => hole.walls.map(wall => wall.number)).sorted()
}

fn loss(holes: [Hole]) -> Resolution {
  last = holes.map(hole => hole.last_removal).max() else panic("there are no holes")
  :lost(:removed_by("step {last}"))
}

fn expected(holes: [Hole]) -> Resolution {
  left = holes.filter(hole => hole.is_left())
  if numbers(holes).is_empty() and left.is_empty() { return loss(holes) }
  if not left.is_empty() and numbers(left).is_empty() { return loss(left) }
  if not left.any(hole => hole.fits() and not hole.walls.is_empty()) {
    return :ambiguous(numbers(holes))
  }

  if left.size > 1 { return :ambiguous(numbers(left)) }
  if numbers(left) is [only] { :one(only) } else { :pieces(numbers(left)) }
}

// Does something at random to each of the hole's walls, and returns the events.
fn Hole.edit_walls(edit self, edit rng: random.Rng, step: Int) -> List<Event> {
  var events = List<Event>()
  for wall in replace(edit @walls, []) {
    match rng.below(6) {
      0 | 1 => {
        pieces = List.filled_by(2, side => Wall {
          number: wall.number * 10 + side,
          hints: random_hints(edit rng),
          uncut_hints: wall.goes_by(),
        })

        events.push(:split(wall.number, pieces.map(piece => (piece.number, "side"))))
        @walls.append(pieces)
        @past_hints.push(wall.hints)
      }
      2 => {
        events.push(:removed(wall.number))
        @past_hints.push(wall.hints)
        @last_removal = step
      }
      3 => {
        events.push(:changed(wall.number, wall.number))
        @walls.push(wall)
      }
      else => @walls.push(wall)
    }
  }

  events
}

test "cut holes are judged as the model says" (seed: u64) {
  reference = drilled([["row 1", "top"], wanted]).refer(2)
  var rng = random.new(seed)
  for _ in 0..40 {
    hints = List.filled_by(2 + rng.below(2), _ => random_hints(edit rng))
    var history = drilled(hints)
    var holes =
      List.filled_by(hints.size, at => Hole { walls: [Wall { number: 1 + at, hints: hints[at] }] })

    for step in 0..4 {
      var events = List<Event>()
      for edit hole in holes { events.append(hole.edit_walls(edit rng, step)) }
      rng.shuffle(edit events)
      history.record("step {step}", events)
      for wall in holes.flat_map(hole => hole.walls) { history.describe(wall.number, wall.hints) }
      expect history.resolve(reference) == expected(holes)
    }
  }
}
