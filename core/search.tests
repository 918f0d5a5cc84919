test "a search sees nothing that happened from its horizon on" {
  var tree = Ancestry.new()
  top = tree.record("block", [:created("top")])[0][0]
  drafted = tree.record("draft", [:changed(top)])[0][0]
  pieces = tree.record("slot", [:split(drafted, ["left", "right"])])[0]
  _ = tree.record("plug", [:removed(pieces[0])])
  (whole, left) = (Route.to(tree, top), Route.to(tree, pieces[0]))
  expect List.filled_by(5, horizon => follow(whole, tree, horizon).candidates)
    == [[], [top], [drafted], pieces, [pieces[1]]]
  expect List.filled_by(5, horizon => follow(left, tree, horizon).candidates)
    == [[], [top], [drafted], [pieces[0]], []]
}
