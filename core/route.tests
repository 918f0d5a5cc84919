fn only(step: Str, role: Str, next: Next) -> Fork {
  Fork { step, branches: [Branch { role, offered: 1, taken: 1, next: [next] }] }
}

test "a route keeps the origin and the splits, and leaves out changes" {
  var tree = Ancestry.new()
  top = tree.record("block", [:created("top")])[0][0]
  drafted = tree.record("draft", [:changed(top)])[0][0]
  pieces = tree.record("slot", [:split(drafted, ["left", "right"])])[0]
  expect Route.to(tree, pieces[1])
    == Route { origins: [only("block", "top", 0)], forks: [only("slot", "right", none)] }
}

test "a split that was healed leaves no fork" {
  var tree = Ancestry.new()
  top = tree.record("block", [:created("top")])[0][0]
  pieces = tree.record("slot", [:split(top, ["", "", "middle"])])[0]
  healed = tree.record("fill", [:merged(pieces)])[0][0]
  expect Route.to(tree, healed) == Route { origins: [only("block", "top", none)], forks: [] }
}

test "a hundred rounds of splitting and merging need a hundred forks, for 2^100 paths" {
  var tree = Ancestry.new()
  var node = tree.record("block", [:created("top")])[0][0]
  for round in 0..100 {
    pieces = tree.record("cut {round}", [:split(node, ["a", "b", "offcut"])])[0]
    node = tree.record("join {round}", [:merged(pieces[..2])])[0][0]
  }

  expect Route.to(tree, node).forks.size == 100
}
