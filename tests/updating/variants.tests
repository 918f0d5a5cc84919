// A plate whose variants have different holes, and a note that's updated in each.
import lineage { History }
import random
import ../helpers/shapes { Form, chamfered, drilled, followed_by, hinted, rows, undescribed }

test "updates don't move a note to the hole of another variant" {
  var note = rows([1, 2]).refer(1)
  expect rows([1]).resolve(note) == :one(1)
  note = rows([1]).update(note)
  expect rows([2]).resolve(note) == :ambiguous([1])
  note = rows([2]).update(note)
  expect rows([1, 2]).resolve(note) == :one(1)
}

test "nor do they move it to that hole's chamfer" {
  var note = chamfered(rows([1, 2])).refer(11)
  expect chamfered(rows([1])).resolve(note) == :one(11)
  note = chamfered(rows([1])).update(note)
  expect chamfered(rows([2])).resolve(note) == :ambiguous([11])
  note = chamfered(rows([2])).update(note)
  expect chamfered(rows([1, 2])).resolve(note) == :one(11)
}

test "a look-alike counts even if only an update saw it" {
  original = rows([1]).refer(1)
  expect rows([2]).resolve(rows([1]).update(rows([1, 2]).update(original))) == :ambiguous([1])
  expect rows([2]).resolve(rows([1]).update(original)) == :one(1)
}

// Its holes are "row 1", and the last is "deep" too.
fn with_last_deep(count: Size) -> History {
  var history = rows(List.filled(count, 1))
  history.describe(count, ["row 1", "deep"])
  history
}

test "an update still learns new hints, with the look-alikes or without them" {
  var deep = rows(each([1, 2][..], [1][..]))
  deep.describe(1, ["row 1", "deep"])
  expect with_last_deep(2).resolve(deep.update(rows([1, 2]).refer(1))) == :one(2)

  on_chamfer = chamfered(deep).update(chamfered(rows([1, 2])).refer(11))
  expect chamfered(with_last_deep(2)).resolve(on_chamfer) == :one(12)
}

// Each hole has the same hints, and so its chamfer is "near" or "far".
fn twins(hints: List<Text>, cones: [Text]) -> History {
  labels = List.filled_by(cones.size, at => (11 + at, cones[at]))
  hinted(chamfered(drilled(List.filled(cones.size, hints))), labels)
}

test "a note on the chamfer of a twin doesn't move to that of a lone hole" {
  hints = each(List<Text>(), ["M6"])
  original = twins(hints, ["near", "far"]).refer(11)
  note = twins(hints, ["near"]).update(original)
  expect twins(hints, ["near"]).resolve(note) == :one(11)
  expect twins(hints, ["far"]).resolve(note) == :ambiguous([11])

  // The hole has to fit too, once it has hints.
  described = twins(["M6"], ["near"]).update(note)
  expect twins(["M6"], ["near"]).resolve(described) == :one(11)
  expect twins(["M8"], ["near"]).resolve(described) == :ambiguous([11])
}

test "a source that had twins doesn't settle on a lone hole with other hints" {
  original = twins(["M6"], ["near", "far"]).refer(11)
  expect twins(each(List<Text>(), ["M8"]), ["near"]).resolve(original) == :ambiguous([11])
}

test "a reference with no hints comes back as it was, once its look-alikes are gone" {
  original = followed_by(drilled([[], []]), "chamfer", [:generated([1], 11, "cone")]).refer(11)
  expect chamfered(drilled([[]])).resolve(original) == :one(11)
  expect chamfered(drilled([[]])).update(original) == original
}

test "only the source that had look-alikes has to fit its hints" {
  before = hinted(rows([1, 2]), [(9, "flat")])
  lone = hinted(rows([1]), [(9, "flat")])
  edited = hinted(rows([1]), [(9, "domed")])
  expect rimmed(edited).resolve(rimmed(lone).update(rimmed(before).refer(40))) == :one(40)
}

fn rimmed(history: History) -> History {
  followed_by(history, "rim", [:generated([1, 9], 40, "edge")])
}

// What stands for each hole in a variant. Copies are generated from one part, and a half that's
// missed is the only piece of its split.
type Build = drilled(Form) | copies | missed_half

// Hole n has the hints at n. Each generation makes part 100 + p from each part p of the last.
fn variant(build: Build, holes: [List<Text>], generations: Size) -> History {
  numbers = List<Int>.filled_by(holes.size, at => at)
  var history =
    drilled(undescribed(holes.size), if build is :drilled(form) { form } else { :wall }, numbers)
  if build is :copies {
    history = followed_by(History.new(), "sketch", [:created(-1, "circle")])
    history.record("drill", numbers.map(number => :generated([-1], number, "wall")))
  } else if build is :missed_half {
    history.record("halve", numbers.map(number => :split(number, [(number, "upper")])))
  }

  for at, hints in holes { history.describe(at, hints) }
  for round in 0..generations {
    parts = numbers.map(number => 100 * round + number)
    history.record("coat {round}", parts.map(part => :generated([part], 100 + part, "coat")))
  }

  history
}

// Half of the variants have just one hole.
fn random_holes(edit rng: random.Rng) -> List<List<Text>> {
  var numbers: List<Int> = [1, 2, 3]
  rng.shuffle(edit numbers)
  numbers.first_items(max(1, rng.below(4))).map(number => {
    if rng.below(4) == 0 { ["row {number}", "deep"] } else { ["row {number}"] }
  })
}

test "a note follows a lone hole until it has had look-alikes, and then just its hints" (
  seed: u64,
) {
  var rng = random.new(seed)
  for _ in 0..10 {
    usual: Build = if rng.below(5) == 0 { :copies } else { :drilled(Form.all[rng.below(4)]) }
    generations = rng.below(3)
    first = random_holes(edit rng)
    var note = variant(usual, first, generations).refer(100 * generations)
    var wanted = copy first[0], had_look_alikes = first.size > 1
    for _ in 0..12 {
      holes = random_holes(edit rng)
      is_missed = usual == :drilled(:upper_half) and rng.below(2) == 0
      history = variant(if is_missed { :missed_half } else { usual }, holes, generations)
      is_followed = holes.size == 1 and not had_look_alikes
      found = holes.find_where(hints => is_followed or wanted.all(hint => hints.has(hint)))
      if found is some(at) {
        expect history.resolve(note) == :one(100 * generations + at)
        if holes.size > 1 { had_look_alikes = true }

        // README.md says that a source that's made in another way keeps the hints that it had.
        if generations == 0 or not is_missed { wanted = holes[at] }
      } else {
        expect history.resolve(note) is :ambiguous(_)
      }

      note = history.update(note)
    }
  }
}
