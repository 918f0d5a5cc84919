fn found_at_each_horizon(tree: Ancestry, node: NodeId) -> List<List<NodeId>> {
  route = Route.to(tree, node)
  List.filled_by(
    tree.steps.size + 1,
    horizon => Lookup(tree, horizon, route, []).findings.candidates,
  )
}

test "a search sees nothing that happened from its horizon on" {
  var tree = Ancestry.new()
  top = tree.record("block", [:created("top")])[0][0]
  drafted = tree.record("draft", [:changed(top)])[0][0]
  pieces = tree.record("slot", [:split(drafted, ["left", "right"])])[0]
  _ = tree.record("plug", [:removed(pieces[0])])
  expect found_at_each_horizon(tree, top) == [[], [top], [drafted], pieces, [pieces[1]]]
  expect found_at_each_horizon(tree, pieces[0]) == [[], [top], [drafted], [pieces[0]], []]
}
