// What a step's events do to the parts, and which reports are refused.
import lineage { Event }
import ../helpers/shapes { block, drilled, followed_by, sketch }

test "each kind of event updates the parts" {
  var history = block()
  history.record("slot", [:split(1, [(3, "left"), (4, "right")]), :changed(2, 5)])
  expect history.parts() == [3, 4, 5]
  history.record("fill", [:merged([3, 4], 6), :removed(5), :created(-7, "plug")])
  expect history.parts() == [-7, 6]
}

test "a step may swap numbers, and reuse those that it frees" {
  var history = block()
  history.record("swap", [:renumbered(1, 2), :renumbered(2, 1)])
  history.record("replace", [:created(1, "lid"), :removed(1), :changed(2, 2)])
  expect history.parts() == [1, 2]
}

test "a report that can't be true is refused, and leaves no trace" {
  var history = block()
  expect history.record("block", []) fails :repeated_step("block")
  expect history.record("next", [:removed(1), :removed(9)]) fails :unknown_part(9)
  expect history.record("next", [:created(3, ""), :removed(3)]) fails :unknown_part(3)
  expect history.record("next", [:changed(1, 3), :removed(1)]) fails :used_twice(1)
  expect history.record("next", [:merged([1, 1], 3)]) fails :used_twice(1)
  expect history.record("next", [:changed(1, 2)]) fails :number_in_use(2)
  expect history.record("next", [:split(1, [(3, "a"), (3, "b")])]) fails :number_in_use(3)
  expect history.record("next", [:split(1, [])]) fails :split_into_nothing(1)
  expect history.record("next", [:merged([], 3)]) fails :merged_from_nothing(3)
  expect history.parts() == [1, 2]
  history.record("next", [])
}

test "sources aren't used up, and another event may alter or remove one" {
  history = followed_by(sketch(), "fillet", [
    :removed(1),
    :generated([1], 20, "round"),
    :generated([3, 2, 1], 21, "round"),
    :changed(2, 4),
  ])
  expect history.parts() == [3, 4, 20, 21]
}

test "a generated part with bad sources or a number that's in use is refused" {
  var history = sketch()
  expect history.record("next", [:generated([], 30, "")]) fails :generated_from_nothing(30)
  expect history.record("next", [:generated([9], 30, "")]) fails :unknown_part(9)
  expect history.record("next", [:generated([1, 1], 30, "")]) fails :used_twice(1)
  expect history.record("next", [:generated([1], 2, "")]) fails :number_in_use(2)
  expect history.record("next", [:generated([1], 1, "")]) fails :number_in_use(1)
  expect history.record("next", [:created(30, ""), :generated([30], 31, "")]) fails :unknown_part(
    30
  )
  expect history.parts() == [1, 2, 3]
  history.record("next", [])
}

test "a part may take the number of its removed source, but not its note" {
  swapped = followed_by(sketch(), "swap", [:removed(1), :generated([1], 1, "round")])
  expect swapped.parts() == [1, 2, 3]
  expect swapped.resolve(sketch().refer(1)) == :lost(:removed_by("swap"))
}

fn complaint(step: Str, events: [Event]) -> Text {
  var history = drilled([[], []])
  history.record(step, events) catch e { return "{e}" }
  panic("the report wasn't refused")
}

test "a refused report says what's wrong with it" {
  expect complaint("drill", []) == "there is already a step named drill"
  expect complaint("next", [:removed(7)]) == "there is no part 7"
  expect complaint("next", [:removed(1), :removed(1)]) == "part 1 goes into this step twice"
  expect complaint("next", [:changed(1, 2)]) == "two parts would have the number 2 after this step"
  expect complaint("next", [:split(1, [])]) == "part 1 is split into no pieces"
  expect complaint("next", [:merged([], 3)]) == "part 3 is merged from no parts"
  expect complaint("next", [:generated([], 3, "cone")]) == "part 3 is generated from no sources"
}
