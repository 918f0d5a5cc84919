// Drills, chamfers and plugs random rows of holes. A hole is known by its place in the row, which
// the package is never told, so the test can see when a note has moved.
import lineage { Event, History }
import random

type Fate = not_drilled | plain | chamfered | plugged | filled

data Hole { hints: List<Text>, fate: Fate }

fn Hole.is_open(self) -> Bool { @fate is :plain | :chamfered }

fn random_fate(edit rng: random.Rng) -> Fate { Fate.all[rng.below(Fate.all.size)] }

fn random_hole(edit rng: random.Rng) -> Hole {
  hints: List<List<Text>> = [[], ["M6"], ["M6"], ["M6", "threaded"], ["M8"]]
  Hole { hints: hints[rng.below(hints.size)], fate: random_fate(edit rng) }
}

fn random_numbers(edit rng: random.Rng, count: Size) -> List<Int> {
  var numbers = List<Int>.filled_by(count, at => at)
  rng.shuffle(edit numbers)
  numbers
}

// The numbers also decide the order in which the holes are reported.
fn regenerate(holes: [Hole], numbers: [Int]) -> History {
  walls = List
    .filled_by(holes.size, at => (numbers[at], holes[at]))
    .filter(((_, hole)) => hole.fate != :not_drilled)
    .sorted_by(((number, _)) => number)

  var history = History.new()
  history.record("drill", walls.map(((number, _)) => Event.created(number, "wall")))
  for (number, hole) in walls { history.describe(number, hole.hints) }
  for fate in [Fate.chamfered, :plugged, :filled] {
    touched = walls.filter(((_, hole)) => hole.fate == fate)
    history.record(fate.name, touched.map(((number, _)) => {
      if fate == :chamfered { Event.changed(number, number) } else { Event.removed(number) }
    }))
  }

  history
}

fn Hole.fits(self, selected: Hole) -> Bool {
  @fate != :not_drilled and selected.hints.all(hint => @hints.has(hint))
}

// All that can be seen of the holes that have the selected one's hints.
fn seen(holes: [Hole], selected: Hole) -> List<Text> {
  holes.filter(hole => hole.fits(selected)).map(hole => "{hole}").sorted()
}

test "a note stays on its own hole, or on none" (seed: u64) {
  var rng = random.new(seed)
  for _ in 0..40 {
    holes = List.filled_by(2 + rng.below(3), _ => random_hole(edit rng))
    edited = holes.map(hole => {
      if rng.below(2) == 0 { hole } else { Hole { ..hole, fate: random_fate(edit rng) } }
    })

    numbers = random_numbers(edit rng, holes.size)
    renumbered = random_numbers(edit rng, holes.size)
    for at, selected in holes {
      if not selected.is_open() { continue }
      reference = regenerate(holes, numbers).refer(numbers[at]) catch :look_alikes(_) { continue }
      expect regenerate(holes, renumbered).resolve(reference) == :one(renumbered[at])

      if selected.hints.is_empty() { continue }
      :one(number) = regenerate(edited, renumbered).resolve(reference) else continue
      found = renumbered.find(number) else panic("the answer isn't a hole")

      // Two kinds of edit look just like a renumbering.
      is_traded = seen(edited, selected) == seen(holes, selected)
      is_replaced = edited[at].fate == :not_drilled and holes[found].fate == :not_drilled
      if found != at and not is_traded and not is_replaced {
        panic("hole {at}'s note moved to hole {found} when {holes} became {edited}")
      }
    }
  }
}
