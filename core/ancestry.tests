test "a node's hints are known as they were just before each step that generated parts" {
  var tree = Ancestry.new()
  wall = tree.record("drill", [:created("wall")])[0][0]
  _ = tree.record("chamfer", [:generated([wall], "cone")])
  tree.describe(wall, ["rough"])
  tree.describe(wall, ["smooth"])
  _ = tree.record("pattern", [:generated([wall], "copy")])
  tapped = tree.record("tap", [:changed(wall), :generated([wall], "thread")])[0][0]
  tree.describe(tapped, ["tapped"])
  expect tree.hints_before(wall, 1) == []
  expect tree.hints_before(wall, each(2, 3)) == ["smooth"]
  expect tree.hints_before(wall, 4) == []
  expect tree.hints_before(tapped, 4) == ["tapped"]
}
