// Histories that several tests start from.
import lineage { Event, History }

// A block whose top is part 1 and whose bottom is part 2.
pub fn block() -> History {
  var history = History.new()
  history.record("block", [:created(1, "top"), :created(2, "bottom")])
  history
}

// The block, with its top split into a left piece (3) and a right piece (4).
pub fn slotted_block() -> History {
  var history = block()
  history.record("slot", [:split(1, [(3, "left"), (4, "right")])])
  history
}

// What stands for each hole: its wall, a piece of one face, half of its wall, or its wall merged
// with its floor.
pub type Form = wall | tile | upper_half | cup

// A top (9), and a hole for each list of hints. Numbers of your own have to be below 9. A hole's
// floor or lower half is 70 more than its number.
pub fn drilled(
  holes: [List<Text>],
  form: Form = :wall,
  numbers: [Int] = [1, 2, 3, 4, 5, 6, 7, 8],
) -> History {
  walls = numbers[..holes.size]
  var history = followed_by(History.new(), "block", [:created(9, "top")])
  if form == :tile {
    history.record("sheet", [:created(-1, "top")])
    history.record("dice", [:split(-1, [(-1, "border")] + walls.map(wall => (wall, "tile")))])
  } else {
    history.record("drill", walls.map(wall => :created(wall, "wall")))
  }

  if form == :upper_half {
    history.record("halve", walls.map(wall => :split(wall, [
      (wall, "upper"),
      (70 + wall, "lower"),
    ])))
  } else if form == :cup {
    history.record("floors", walls.map(wall => :created(70 + wall, "floor")))
    history.record("round", walls.map(wall => :merged([wall, 70 + wall], wall)))
  }

  for at, hints in holes { history.describe(walls[at], hints) }
  history
}

// The hints for this many holes that nobody has described.
pub fn undescribed(count: Size) -> List<List<Text>> { List.filled(count, []) }

// Holes 1, 2 and so on, described as being in these rows.
pub fn rows(numbers: [Int]) -> History { drilled(numbers.map(number => ["row {number}"])) }

pub fn holes_in(history: History) -> List<Int> { history.parts().filter(part => 0 <= part < 9) }

// Lines 1, 2 and 3.
pub fn sketch() -> History {
  var history = History.new()
  history.record("sketch", [:created(1, "a"), :created(2, "b"), :created(3, "c")])
  history
}

// The history, with one more step.
pub fn followed_by(take history: History, step: Str, events: [Event]) -> History {
  history.record(step, events)
  history
}

// Gives each of these parts one hint.
pub fn hinted(take history: History, hints: [(Int, Text)]) -> History {
  for (part, hint) in hints { history.describe(part, [hint]) }
  history
}

// Generates a face 10 + n from each line n.
pub fn extruded(history: History) -> History {
  followed_by(
    history,
    "extrude",
    history.parts().map(line => :generated([line], 10 + line, "side")),
  )
}

// The extruded sketch, from a modeler that reports its faces as created.
pub fn with_created_sides() -> History {
  followed_by(sketch(), "extrude", [11, 12, 13].map(face => Event.created(face, "side")))
}

pub fn lettered(history: History) -> History { hinted(history, [(11, "a"), (12, "b"), (13, "c")]) }

// Extrudes the lines, and generates each edge from its faces.
pub fn cornered(lines: History, edges: [(List<Int>, Int)]) -> History {
  followed_by(
    extruded(lines),
    "corners",
    edges.map(((faces, edge)) => :generated(faces, edge, "edge")),
  )
}

// Generates coats 40, 41 and so on from these faces.
pub fn painted(history: History, faces: [Int]) -> History {
  coats = List.filled_by(faces.size, at => Event.generated([faces[at]], 40 + at, "coat"))
  followed_by(history, "paint", coats)
}

pub fn plugged(history: History, parts: [Int]) -> History {
  followed_by(history, "plug", parts.map(part => :removed(part)))
}

pub fn trimmed(history: History, line: Int) -> History {
  followed_by(history, "trim", [:removed(line)])
}

// The part is cut into 4 and 5.
pub fn cut(history: History, part: Int) -> History {
  followed_by(history, "cut", [:split(part, [(4, "left"), (5, "right")])])
}

// Cuts each part into an upper and a lower piece, which are numbered in turn from `first`.
pub fn slotted(history: History, parts: [Int], first: Int) -> History {
  followed_by(history, "slot", List.filled_by(parts.size, at => {
    Event.split(parts[at], [(first + 2 * at, "upper"), (first + 2 * at + 1, "lower")])
  }))
}

pub fn joined(take history: History, parts: [Int], whole: Int, hints: [Text] = []) -> History {
  history.record("join", [:merged(parts, whole)])
  history.describe(whole, hints)
  history
}

// Merges the wall and the top into 30.
pub fn blended(take history: History, wall: Int, hints: [Text] = []) -> History {
  history.record("blend", [:merged([9, wall], 30)])
  history.describe(30, hints)
  history
}

// The wall is blended into the top, and that's described and then plugged.
pub fn buried(history: History, wall: Int, hints: [Text] = []) -> History {
  plugged(blended(history, wall, hints), [30])
}

// Generates a cone 10 + n from each of these parts n, or else from every part but the top.
pub fn chamfered(history: History, parts: [Int]? = none) -> History {
  walls = parts else history.parts().filter(part => part != 9)
  followed_by(history, "chamfer", walls.map(wall => :generated([wall], 10 + wall, "cone")))
}

// Generates two look-alikes from each of these parts n: a "near" 40 + n and a "far" 50 + n.
pub fn offset(history: History, parts: [Int]) -> History {
  events = parts.flat_map(n => [
    Event.generated([n], 40 + n, "copy"),
    Event.generated([n], 50 + n, "copy"),
  ])
  var result = followed_by(history, "offset", events)
  for n in parts {
    result.describe(40 + n, ["near"])
    result.describe(50 + n, ["far"])
  }

  result
}
