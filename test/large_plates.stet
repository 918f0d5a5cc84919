// Times the notes on plates with a thousand holes, whose sources have to share one search.
import lineage { Event, History, Part }
import ./helpers/timing { timed }

fn row_of_holes(count: Size) -> History {
  var history = History.new()
  history.record("drill", List.filled_by(count, at => Event.created(1 + at, "wall")))
  for hole in 1..=count { history.describe(hole, ["row {hole}"]) }
  history
}

// A cap is generated from holes 1 to `count`, and a rim from the cap and each hole.
fn with_rims(take history: History, count: Size, do_rims_share_a_role: Bool) -> History {
  holes = List<Part>.filled_by(count, at => 1 + at)
  history.record("cap", [:generated(holes, 0, "face")])
  history.record("rim", holes.map(hole => {
    :generated([0, hole], -hole, if do_rims_share_a_role { "rim" } else { "rim {hole}" })
  }))

  history
}

fn many_rims(count: Size, do_rims_share_a_role: Bool) {
  history = with_rims(row_of_holes(count), count, do_rims_share_a_role)
  for hole in 1..=count {
    note = history.refer(-hole)
    if history.resolve(note) != :one(-hole) or history.update(note) != note {
      panic("the note on rim {hole} didn't stay as it was")
    }
  }
}

// How the holes of a perforated plate came to be.
type Perforation = reamed | tiled | halved | floored | beside_a_plug

// Holes 1 to `count` are described by their rows and columns, and all share a hint too.
fn perforated(count: Size, perforation: Perforation) -> History {
  holes = List<Part>.filled_by(count, at => 1 + at)
  var history = row_of_holes(if perforation == :beside_a_plug { count + 1 } else { count })
  match perforation {
    :reamed => history.record("ream", holes.map(hole => :changed(hole, hole)))
    :tiled => {
      history = History.new()
      history.record("sheet", [:created(0, "top")])
      history.record("dice", [:split(0, holes.map(hole => (hole, "tile")))])
    }
    :halved => history.record("halve", holes.map(hole => {
      :split(hole, [(hole, "upper"), (count + hole, "lower")])
    }))
    :floored => {
      history.record("floors", holes.map(hole => :created(count + hole, "floor")))
      history.record("round", holes.map(hole => :merged([hole, count + hole], hole)))
    }
    :beside_a_plug => history.record("plug", [:removed(count + 1)])
  }

  for hole in holes {
    history.describe(hole, ["M6", "row {hole / 40}", "column {hole % 40}"])
  }

  history
}

// An edit gives the first hole another hint. A note on every 20th rim learns it.
fn many_perforations(count: Size, perforation: Perforation) {
  var plate = perforated(count, perforation)
  history = with_rims(plate, count, true)
  plate.describe(1, ["M6", "row 0", "column 1", "deep"])
  edited = with_rims(plate, count, true)
  for hole in 1..=count by 20 {
    note = history.refer(-hole)
    if edited.resolve(note) != :one(-hole) or edited.update(note) != edited.refer(-hole) {
      panic("the note on rim {hole} wasn't updated")
    }
  }
}

// An edit cuts one of the holes, and the cap is generated from both its pieces.
fn many_rims_beside_a_cut(count: Size) {
  history = with_rims(row_of_holes(count), count, true)
  var edited = row_of_holes(count)
  edited.record("slot", [:split(count, [(count, "upper"), (count + 1, "lower")])])
  edited = with_rims(edited, count + 1, true)
  for hole in 1..count by 20 {
    note = edited.update(history.refer(-hole))
    if edited.resolve(note) != :one(-hole) { panic("rim {hole} wasn't found") }
  }
}

fn main() {
  timed("1,000 rims on a perforated plate", () => many_rims(1_000, false))
  timed("1,000 rims that share a role", () => many_rims(1_000, true))
  for perforation in Perforation.all {
    timed("50 rims of 1,000 holes, {perforation.name}", () => many_perforations(1_000, perforation))
  }

  timed("50 rims of 1,000 holes, of which one is cut", () => many_rims_beside_a_cut(1_000))
}
