// Notes are attached to the top of a plate and to the paint on it, and then the plate's early steps
// are edited.
import json
import lineage { History, Reference, Resolution }

data Design { has_slot: Bool = false, has_wing: Bool = false, is_hollow: Bool = false }

// Stands in for a modeler, which would report what its geometry kernel did at each step.
fn regenerate(design: Design) -> History {
  var history = History.new(), tops: List<Int> = [1]
  history.record("plate", [:created(1, "top"), :created(2, "bottom")])
  if design.has_wing {
    history.record("wing", [:created(3, "top")])
    history.record("join", [:merged([1, 3], 1)])
  }

  if design.is_hollow {
    history.record("hollow", [:removed(1), :created(1, "inside")])
    tops = []
  } else if design.has_slot {
    history.record("slot", [:split(1, [(4, "left"), (5, "right")]), :created(1, "floor")])
    tops = [4, 5]
  }

  // The coats all have one role, and are told apart by the faces that they're generated from.
  history.record("paint", (tops + [2]).map(face => :generated([face], face + 20, "coat")))
  history.record("round the edges", history.parts().map(face => :changed(face, face + 10)))
  history
}

fn explain(resolution: Resolution) -> Text {
  match resolution {
    :one(face) => "the note is on face {face}"
    :pieces(faces) => "the note is on each of faces {faces}"
    :ambiguous(faces) => "ask which of faces {faces} the note is for"
    :lost(:removed_by(step)) => "the note's face was removed by the step \"{step}\""
    :lost(:not_created) => "the note's face is no longer created"
  }
}

fn main() {
  follow_note("the top", 11)
  follow_note("the top's paint", 31)
}

fn follow_note(place: Str, face: Int) {
  // The user clicks a face. The document keeps the reference, and not that number.
  saved = json.encode(regenerate(Design {}).refer(face))
  Console.print("A note on {place}")

  note = json.decode<Reference>(saved)
  edits = [
    ("Unchanged", Design {}),
    ("With a slot", Design { has_slot: true }),
    ("With a wing", Design { has_wing: true }),
    ("With both", Design { has_wing: true, has_slot: true }),
    ("Hollowed", Design { is_hollow: true }),
  ]

  for (title, design) in edits {
    Console.print("{title}: {explain(regenerate(design).resolve(note))}")
  }
}
