// Drills, chamfers, slots, blends and plugs random rows of holes. A hole is known by its place in
// the row, which the package is never told, so the test can see when a note has moved.
import lineage { Event, History }
import random
import ../helpers/shapes { Form, drilled }

type Fate = not_drilled | plain | chamfered | slotted | blended | plugged | filled

data Hole { hints: List<Text>, fate: Fate }

fn Hole.is_open(self) -> Bool { @fate is :plain | :chamfered | :slotted | :blended }

fn random_fate(edit rng: random.Rng) -> Fate { Fate.all[rng.below(Fate.all.size)] }

fn random_hole(edit rng: random.Rng) -> Hole {
  hints: List<List<Text>> = [[], ["M6"], ["M6"], ["M6", "threaded"], ["M8"]]
  Hole { hints: hints[rng.below(hints.size)], fate: random_fate(edit rng) }
}

fn random_numbers(edit rng: random.Rng, count: Size) -> List<Int> {
  var numbers = List<Int>.filled_by(count, at => at)
  rng.shuffle(edit numbers)
  numbers
}

// A hole's parts all end in the digit that's its number. The numbers also decide the order in which
// the holes are reported.
fn regenerate(form: Form, holes: [Hole], numbers: [Int]) -> History {
  walls = List
    .filled_by(holes.size, at => (numbers[at], holes[at]))
    .filter(((_, hole)) => hole.fate != :not_drilled)
    .sorted_by(((number, _)) => number)

  var history =
    drilled(walls.map(((_, hole)) => hole.hints), form, walls.map(((number, _)) => number))
  history.record("rims", List.filled_by(holes.size, at => Event.created(20 + at, "rim")))
  for fate in Fate.all {
    touched = walls.filter(((_, hole)) => hole.fate == fate)
    history.record(fate.name, touched.filter_map(((number, _)) => fate.event(number)))

    // The pieces of a slotted hole are left to go by the hints that it had.
    if fate == :blended {
      for (number, hole) in touched { history.describe(number, hole.hints) }
    }
  }

  history
}

fn Fate.event(self, number: Int) -> Event? {
  match self {
    :not_drilled | :plain => none
    :chamfered => Event.changed(number, number)
    :slotted => Event.split(number, [(number, "near"), (30 + number, "far")])
    :blended => Event.merged([number, 20 + number], number)
    :plugged | :filled => Event.removed(number)
  }
}

// The selected piece of a slotted hole has no hints, so every hole fits it.
fn Hole.fits(self, selected: Hole) -> Bool {
  @fate != :not_drilled
    and (selected.fate == :slotted or selected.hints.all(hint => @hints.has(hint)))
}

// All that can be seen of the holes that have the selected one's hints.
fn seen(holes: [Hole], selected: Hole) -> List<Text> {
  holes.filter(hole => hole.fits(selected)).map(hole => "{hole}").sorted()
}

test "a note stays on its own hole, or on none" (seed: u64) {
  var rng = random.new(seed)
  for _ in 0..160 {
    form = Form.all[rng.below(Form.all.size)]
    holes = List.filled_by(2 + rng.below(3), _ => random_hole(edit rng))
    edited = holes.map(hole => {
      if rng.below(2) == 0 { hole } else { Hole { ..hole, fate: random_fate(edit rng) } }
    })

    numbers = random_numbers(edit rng, holes.size)
    renumbered = random_numbers(edit rng, holes.size)
    for at, selected in holes {
      if not selected.is_open() { continue }
      reference = regenerate(form, holes, numbers).refer(numbers[at]) catch :look_alikes(_) {
        continue
      }

      expect regenerate(form, holes, renumbered).resolve(reference) == :one(renumbered[at])

      answer = regenerate(form, edited, renumbered).resolve(reference)
      expect not (answer is :lost(_) and edited[at].is_open())
      parts: List<Int> = match answer {
        :one(part) => [part]
        :pieces(pieces) => pieces
        :ambiguous(_) | :lost(_) => []
      }

      for part in parts {
        found = renumbered.find(part % 10) else panic("the answer isn't a hole")

        // Two kinds of edit look just like a renumbering.
        is_traded = edited[found] == selected and seen(edited, selected) == seen(holes, selected)
        is_replaced = edited[at].fate == :not_drilled and holes[found].fate == :not_drilled
        if found != at and not is_traded and not is_replaced {
          panic("{form} {at}'s note moved to {found} when {holes} became {edited}")
        }
      }
    }
  }
}
