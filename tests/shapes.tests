// Histories that several tests start from.
import lineage { Event, History }

// A block whose top is part 1 and whose bottom is part 2.
pub fn block() -> History {
  var history = History.new()
  history.record("block", [:created(1, "top"), :created(2, "bottom")])
  history
}

// The block, with its top split into a left piece (3) and a right piece (4).
pub fn slotted_block() -> History {
  var history = block()
  history.record("slot", [:split(1, [(3, "left"), (4, "right")])])
  history
}

// The block, with a hole for each list of hints. Their walls are parts 10, 11 and so on.
pub fn drilled(holes: [List<Text>]) -> History {
  var history = block()
  history.record("drill", List.filled_by(holes.size, at => Event.created(10 + at, "wall")))
  for at, hints in holes { history.describe(10 + at, hints) }
  history
}

// The wall is blended into the top, and that's described and then plugged.
pub fn buried(take history: History, wall: Int, hints: [Text] = []) -> History {
  history.record("blend", [:merged([1, wall], 30)])
  history.describe(30, hints)
  history.record("plug", [:removed(30)])
  history
}

// What stands for each hole: its wall, a piece of one face, half of its wall, or its wall merged
// with its floor.
pub type Form = wall | tile | upper_half | cup

// A hole with each of these numbers, which have to be below 10. None is described.
pub fn drill(form: Form, numbers: [Int]) -> History {
  var history = History.new()
  if form == :tile {
    history.record("sheet", [:created(-1, "top")])
    history.record("dice", [:split(-1, [(-1, "border")] + numbers.map(number => (number, "tile")))])
    return history
  }

  history.record("drill", numbers.map(number => Event.created(number, "wall")))
  if form == :upper_half {
    history.record("halve", numbers.map(number => {
      Event.split(number, [(number, "upper"), (10 + number, "lower")])
    }))
  } else if form == :cup {
    history.record("floors", numbers.map(number => Event.created(10 + number, "floor")))
    history.record("round", numbers.map(number => Event.merged([number, 10 + number], number)))
  }

  history
}

// Lines 1, 2 and 3.
pub fn sketch() -> History {
  var history = History.new()
  history.record("sketch", [:created(1, "a"), :created(2, "b"), :created(3, "c")])
  history
}

// The history, with one more step.
pub fn followed_by(take history: History, step: Str, events: [Event]) -> History {
  history.record(step, events)
  history
}

// Gives each of these parts one hint.
pub fn hinted(take history: History, hints: [(Int, Text)]) -> History {
  for (part, hint) in hints { history.describe(part, [hint]) }
  history
}

// Generates a face 10 + n from each line n.
pub fn extruded(history: History) -> History {
  followed_by(
    history,
    "extrude",
    history.parts().map(line => :generated([line], 10 + line, "side")),
  )
}

// Extrudes the lines, and generates each edge from its faces.
pub fn cornered(lines: History, edges: [(List<Int>, Int)]) -> History {
  followed_by(
    extruded(lines),
    "corners",
    edges.map(((faces, edge)) => :generated(faces, edge, "edge")),
  )
}

// Generates coats 40, 41 and so on from these faces.
pub fn painted(history: History, faces: [Int]) -> History {
  coats = List.filled_by(faces.size, at => Event.generated([faces[at]], 40 + at, "coat"))
  followed_by(history, "paint", coats)
}

pub fn plugged(history: History, parts: [Int]) -> History {
  followed_by(history, "plug", parts.map(part => :removed(part)))
}

pub fn trimmed(history: History, line: Int) -> History {
  followed_by(history, "trim", [:removed(line)])
}

// The part is cut into 4 and 5.
pub fn cut(history: History, part: Int) -> History {
  followed_by(history, "cut", [:split(part, [(4, "left"), (5, "right")])])
}

// The part is cut into 30 and 31.
pub fn slotted(history: History, part: Int) -> History {
  followed_by(history, "slot", [:split(part, [(30, "upper"), (31, "lower")])])
}

// Parts 1 and 2 are merged into 6.
pub fn joined(history: History) -> History { followed_by(history, "join", [:merged([1, 2], 6)]) }

// Walls 1, 2 and so on, with one hint each. An empty one leaves its wall undescribed.
pub fn walls(hints: [Text]) -> History {
  var history = History.new()
  history.record("drill", List.filled_by(hints.size, at => Event.created(1 + at, "wall")))
  for at, hint in hints {
    if not hint.is_empty() { history.describe(1 + at, [hint]) }
  }

  history
}

// Generates a cone 10 + n from each wall n.
pub fn chamfered(history: History) -> History {
  followed_by(
    history,
    "chamfer",
    history.parts().map(wall => :generated([wall], 10 + wall, "cone")),
  )
}

// Generates two look-alikes from each of these parts n: a "near" 40 + n and a "far" 50 + n.
pub fn offset(history: History, parts: [Int]) -> History {
  events = parts.flat_map(n => [
    Event.generated([n], 40 + n, "copy"),
    Event.generated([n], 50 + n, "copy"),
  ])
  var result = followed_by(history, "offset", events)
  for n in parts {
    result.describe(40 + n, ["near"])
    result.describe(50 + n, ["far"])
  }

  result
}
