fn only(step: Str, role: Str, next: Next) -> Fork {
  Fork { step, branches: [Branch { role, offered: 1, taken: 1, next: [next] }] }
}

test "a route keeps the origin and the splits, and leaves out changes" {
  var tree = Ancestry.new()
  top = tree.create(tree.add_step("block"), "top")
  drafted = tree.derive(tree.add_step("draft"), [top])
  pieces = tree.split(tree.add_step("slot"), drafted, ["left", "right"])
  expect Route.to(tree, pieces[1])
    == Route { origins: [only("block", "top", 0)], forks: [only("slot", "right", none)] }
}

test "a split that was healed leaves no fork" {
  var tree = Ancestry.new()
  top = tree.create(tree.add_step("block"), "top")
  pieces = tree.split(tree.add_step("slot"), top, ["", "", "middle"])
  healed = tree.derive(tree.add_step("fill"), pieces)
  expect Route.to(tree, healed) == Route { origins: [only("block", "top", none)], forks: [] }
}

test "a hundred rounds of splitting and merging need a hundred forks, for 2^100 paths" {
  var tree = Ancestry.new()
  var node = tree.create(tree.add_step("block"), "top")
  for round in 0..100 {
    pieces = tree.split(tree.add_step("cut {round}"), node, ["a", "b", "offcut"])
    node = tree.derive(tree.add_step("join {round}"), pieces[..2])
  }

  expect Route.to(tree, node).forks.size == 100
}
