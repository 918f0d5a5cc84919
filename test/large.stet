// Runs histories that are wide, deep and full of look-alikes, and prints how long each takes.
// Each needs a few seconds at most, and would need minutes if its time grew any faster.
import json
import lineage { Event, History, Part, Reference }
import ./helpers/timing { timed }

fn check_round_trip(history: History, part: Part) {
  reference = json.decode<Reference>(json.encode(history.refer(part)))
  if history.resolve(reference) != :one(part) { panic("part {part} wasn't found again") }
}

fn many_parts(count: Size) {
  var history = History.new()
  history.record("mesh", List.filled_by(count, part => Event.created(part, "face {part}")))
  for round in 0..10 {
    history.record(
      "move {round}",
      List.filled_by(count, part => Event.changed(part, (part + 1) % count)),
    )
  }

  for part in 0..count { check_round_trip(history, part) }
}

fn many_pieces(count: Size) {
  var history = History.new()
  history.record("sheet", [:created(0, "top")])
  top = history.refer(0)
  history.record("dice", [:split(0, List.filled_by(count, part => (Int(part), "tile {part}")))])
  if history.resolve(top) != :pieces(history.parts()) { panic("some pieces are missing") }
  for part in 0..count { check_round_trip(history, part) }
  history.record("weld", [:merged(history.parts()[1..], 1)])
  check_round_trip(history, 1)
}

fn many_steps(rounds: Size) {
  var history = History.new()
  history.record("sheet", [:created(0, "top")])
  uncut = history
  for round in 0..rounds {
    history.record("cut {round}", [:split(0, [(0, "a"), (1, "b"), (2 + round, "offcut")])])
    history.record("join {round}", [:merged([0, 1], 0)])
  }

  check_round_trip(history, 0)
  if uncut.resolve(history.refer(0)) != :one(0) { panic("the uncut sheet wasn't found") }
}

fn many_look_alikes(count: Size) {
  var history = History.new()
  history.record("drill", List.filled_by(count, part => Event.created(part, "wall")))
  for part in 0..count { history.describe(part, ["hole {part}"]) }
  for part in 0..count { check_round_trip(history, part) }
}

// One hole is diced, and the other is shaved again and again. No piece is described.
fn many_cuts(count: Size) {
  var history = History.new()
  history.record("drill", [:created(-1, "wall"), :created(-2, "wall")])
  for part in [-1, -2] { history.describe(part, ["hole {part}"]) }
  (diced, shaved) = (history.refer(-1), history.refer(-2))
  tiles = List<Part>.filled_by(count, at => at)
  history.record("dice", [:split(-1, tiles.map(tile => (tile, "tile")))])
  for round in 0..count {
    history.record("shave {round}", [:split(-2, [(-2, "rest"), (count + round, "shaving")])])
  }

  if history.resolve(diced) != :pieces(tiles) { panic("the diced hole wasn't found") }
  if history.resolve(shaved) != :pieces(history.parts().filter(part => part < 0 or part >= count)) {
    panic("the shaved hole wasn't found")
  }
}

// An edit puts a new cut before each of those that made the selected piece.
fn many_new_cuts(rounds: Size) {
  var history = History.new()
  history.record("sheet", [:created(0, "top")])
  var edited = copy history
  for round in 0..rounds {
    cut: List<Event> = [:split(0, [(0, "rest"), (1 + round, "offcut")])]
    history.record("cut {round}", cut)
    edited.record("nick {round}", [:split(0, [(0, "rest"), (-1 - round, "chip")])])
    edited.record("cut {round}", cut)
  }

  if edited.resolve(history.refer(0)) != :ambiguous(edited.parts().filter(part => part <= 0)) {
    panic("the rest and its chips weren't found")
  }
}

// All the holes but one are welded, and that's diced. Two of the tiles are joined, and then aren't.
fn many_merged(count: Size) {
  var history = History.new()
  parts = List<Part>.filled_by(count, at => at)
  history.record("drill", (parts + [-1]).map(part => Event.created(part, "wall")))
  history.record("weld", [:merged(parts, 0)])
  history.record("dice", [:split(0, parts.map(part => (part, "tile")))])
  for part in parts { history.describe(part, ["flat"]) }
  var joined = copy history
  joined.record("join", [:merged([0, 1], 0)])
  joined.describe(0, ["flat"])
  check_round_trip(joined, 0)
  if history.resolve(joined.refer(0)) != :ambiguous(history.parts()) {
    panic("the hints weren't ignored")
  }
}

// Each face is swept from its own line and one path. The path is then cut in two.
fn many_generated(count: Size) {
  var history = History.new()
  lines = List<Part>.filled_by(count, at => at)
  history.record("sketch", (lines + [-1]).map(line => Event.created(line, "line {line}")))
  var edited = copy history
  faces = lines.map(line => Event.generated([-1, line], count + line, "side"))
  history.record("sweep", faces)
  edited.record("cut", [:split(-1, [(-1, "left"), (-2, "right")])])
  edited.record(
    "sweep",
    faces + lines.map(line => Event.generated([line, -2], 2 * count + line, "side")),
  )
  for face in count..2 * count {
    check_round_trip(history, face)
    if edited.resolve(history.refer(face)) != :pieces([face, count + face]) {
      panic("the pieces of face {face} weren't found")
    }
  }

  history.record("weld", [
    :merged(lines.map(line => count + line), count),
    :generated(lines, -3, "cap"),
  ])
  for part in [Int(count), -3] { check_round_trip(history, part) }
}

// Each step generates two parts from both of the previous two, so the paths double.
fn many_generations(rounds: Size, roles: [Text; 2]) {
  var history = History.new()
  history.record("sketch", [:created(0, roles[0]), :created(1, roles[1])])
  for round in 0..rounds {
    sources: List<Part> = [2 * round, 2 * round + 1]
    history.record(
      "loft {round}",
      [0, 1].map(at => :generated(sources, 2 * round + 2 + at, roles[at])),
    )
  }

  history.describe(2 * rounds, ["last"])
  check_round_trip(history, 2 * rounds)
}

fn many_chamfers(count: Size, are_holes_described: Bool) {
  var history = History.new()
  history.record("drill", List.filled_by(count, part => Event.created(part, "wall")))
  if are_holes_described {
    for part in 0..count { history.describe(part, ["hole {part}"]) }
  }

  history.record(
    "chamfer",
    List.filled_by(count, part => Event.generated([part], count + part, "cone")),
  )
  for part in count..2 * count { history.describe(part, ["cone {part}"]) }
  for part in count..2 * count { check_round_trip(history, part) }
}

// Each line is joined to a spare, or else cut and trimmed. Only the joined ones are still slotted.
fn many_edited_sources(count: Size) {
  var history = History.new()
  lines = List<Part>.filled_by(count, at => at)
  spares = lines.map(line => count + line)
  history.record("sketch", (lines + spares).map(line => Event.created(line, "line {line}")))
  var joined = copy history, trimmed = copy history
  joined.record("join", lines.map(line => :merged([line, count + line], line)))
  trimmed.record("cut", lines.map(line => :split(line, [(line, "left"), (-1 - line, "right")])))
  trimmed.record("trim", lines.map(line => :removed(-1 - line)))

  faces = lines.map(line => 2 * count + line)
  extrude = lines.map(line => Event.generated([line], 2 * count + line, "side"))
  slot = faces.map(face => Event.split(face, [(face, "upper"), (count + face, "lower")]))
  history.record("extrude", extrude)
  trimmed.record("extrude", extrude)
  joined.record("extrude", extrude)
  joined.record("slot", slot)
  var slotted = copy history
  slotted.record("slot", slot)
  for face in faces {
    if joined.resolve(history.refer(face)) != :ambiguous([face, count + face])
        or trimmed.resolve(slotted.refer(face)) != :ambiguous([face]) {
      panic("face {face} isn't ambiguous")
    }
  }
}

// Each part is generated from the last, and an edit joins the first to another.
fn many_wide_generations(rounds: Size) {
  var history = History.new()
  history.record("sketch", [:created(0, "a"), :created(-1, "b")])
  var edited = copy history
  edited.record("join", [:merged([0, -1], 0)])
  for round in 0..rounds {
    offset: List<Event> = [:generated([round], round + 1, "copy")]
    history.record("offset {round}", offset)
    edited.record("offset {round}", offset)
  }

  edited.record("slot", [:split(rounds, [(-2, "upper"), (-1, "lower")])])
  if edited.resolve(history.refer(rounds)) != :ambiguous([-2, -1]) {
    panic("the last part doesn't hold more")
  }
}

// One of two holes is diced, and all of its tiles but one are chamfered.
fn many_pieces_of_a_source(count: Size, are_holes_described: Bool) {
  var history = History.new()
  history.record("drill", [:created(-1, "wall"), :created(-2, "wall")])
  if are_holes_described {
    for part in [-1, -2] { history.describe(part, ["hole {part}"]) }
  }

  var edited = copy history
  history.record("chamfer", [:generated([-1], -3, "cone"), :generated([-2], -4, "cone")])
  history.describe(-3, ["near"])
  history.describe(-4, ["far"])
  tiles = List<Part>.filled_by(count, at => at)
  edited.record("dice", [:split(-1, tiles.map(tile => (tile, "tile")))])
  edited.record("chamfer", tiles[1..].map(tile => :generated([tile], count + tile, "cone")))
  cones = tiles[1..].map(tile => count + tile)
  for cone in cones { edited.describe(cone, ["near"]) }
  if edited.resolve(history.refer(-3)) != :pieces(cones) { panic("the cones weren't found") }
}

// A note on each face learns its hints and its source.
fn many_updates(count: Size) {
  var created = History.new()
  lines = List<Part>.filled_by(count, at => at)
  created.record("sketch", lines.map(line => Event.created(line, "line {line}")))
  var generated = copy created
  created.record("extrude", lines.map(line => :created(count + line, "side {line}")))
  generated.record("extrude", lines.map(line => :generated([line], count + line, "side {line}")))
  for face in count..2 * count { generated.describe(face, ["face {face}"]) }
  for face in count..2 * count {
    if generated.update(created.refer(face)) != generated.refer(face) {
      panic("the note on face {face} wasn't updated")
    }
  }
}

// One part is cut, healed and copied again and again, and then described.
fn one_long_update(rounds: Size) {
  var history = History.new()
  history.record("sheet", [:created(0, "top")])
  for round in 0..rounds {
    history.record("cut {round}", [:split(0, [(0, "a"), (1, "b"), (2 + round, "offcut")])])
    history.record("join {round}", [:merged([0, 1], 0)])
    if round % 2 == 0 {
      history.record("copy {round}", [:removed(0), :generated([0], 0, "copy")])
    }
  }

  original = history.refer(0)
  history.describe(0, ["last"])
  if history.update(original) != history.refer(0) { panic("the note wasn't updated") }
}

fn main() {
  timed("100,000 parts, changed 10 times", () => many_parts(100_000))
  timed("100,000 pieces of one part", () => many_pieces(100_000))
  timed("100,000 steps on one part", () => many_steps(50_000))
  timed("1,000 parts that only hints tell apart", () => many_look_alikes(1_000))
  timed("2 look-alikes, cut into 100,000 pieces each", () => many_cuts(100_000))
  timed("50,000 new cuts among 50,000 old ones", () => many_new_cuts(50_000))
  timed("100,000 look-alikes, welded and diced", () => many_merged(100_000))
  timed("20,000 generated parts that share a source", () => many_generated(20_000))
  timed("20,000 generations of two parts", () => many_generations(20_000, ["a", "b"]))
  timed("20,000 generations of twins", () => many_generations(20_000, ["a", "a"]))
  timed("1,000 chamfers on described holes", () => many_chamfers(1_000, true))
  timed("1,000 chamfers on undescribed holes", () => many_chamfers(1_000, false))
  timed("20,000 faces of joined or trimmed lines", () => many_edited_sources(20_000))
  timed("20,000 generations that hold more", () => many_wide_generations(20_000))
  timed("100,000 pieces of a described source", () => many_pieces_of_a_source(100_000, true))
  timed("100,000 pieces of a twin", () => many_pieces_of_a_source(100_000, false))
  timed("20,000 updates", () => many_updates(20_000))
  timed("an update after 50,000 steps", () => one_long_update(20_000))
}
