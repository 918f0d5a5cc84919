// A plate whose variants have different holes, and a note that's updated in each.
import lineage { History }
import ./shapes { chamfered, walls }

fn rows(numbers: [Int]) -> History { walls(numbers.map(number => "row {number}")) }

test "updates don't move a note to the hole of another variant" {
  var note = rows([1, 2]).refer(1)
  expect rows([1]).resolve(note) == :one(1)
  note = rows([1]).update(note)
  expect rows([2]).resolve(note) == :ambiguous([1])
  note = rows([2]).update(note)
  expect rows([1, 2]).resolve(note) == :one(1)
}

test "nor do they move it to that hole's chamfer" {
  var note = chamfered(rows([1, 2])).refer(11)
  expect chamfered(rows([1])).resolve(note) == :one(11)
  note = chamfered(rows([1])).update(note)
  expect chamfered(rows([2])).resolve(note) == :ambiguous([11])
  note = chamfered(rows([2])).update(note)
  expect chamfered(rows([1, 2])).resolve(note) == :one(11)
}

test "a look-alike counts even if only an update saw it" {
  original = rows([1]).refer(1)
  expect rows([2]).resolve(rows([1]).update(rows([1, 2]).update(original))) == :ambiguous([1])
  expect rows([2]).resolve(rows([1]).update(original)) == :one(1)
}

// Its holes are "row 1", and the last is "deep" too.
fn with_last_deep(count: Size) -> History {
  var history = rows(List.filled(count, 1))
  history.describe(count, ["row 1", "deep"])
  history
}

test "an update still learns new hints, with the look-alikes or without them" {
  var deep = rows(each([1, 2][..], [1][..]))
  deep.describe(1, ["row 1", "deep"])
  expect with_last_deep(2).resolve(deep.update(rows([1, 2]).refer(1))) == :one(2)

  on_chamfer = chamfered(deep).update(chamfered(rows([1, 2])).refer(11))
  expect chamfered(with_last_deep(2)).resolve(on_chamfer) == :one(12)
}
