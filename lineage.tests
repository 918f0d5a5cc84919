// A claim whose conditions nothing meets would be proved too, so this shows that these can be met.
test "two real regenerations meet the conditions of the claims about renumbering" {
  var first = History.new(), again = History.new()
  drilled: Renumbering = Map.of_pairs([(1, 2), (2, 1)])
  slotted: Renumbering = Map.of_pairs([(2, 1), (3, 2), (4, 9)])
  drill: List<Event> = [:created(1, "wall"), :created(2, "wall")]
  drill_again: List<Event> = [:created(2, "wall"), :created(1, "wall")]
  claim first.is_same_step(drill, drill_again, Map(), drilled)
  record_in_both(edit first, edit again, "drill", drill, drill_again, Map(), drilled)
  describe_in_both(edit first, edit again, 1, ["M6"], drilled)

  slot: List<Event> = [:split(1, [(3, "upper"), (4, "lower")])]
  slot_again: List<Event> = [:split(2, [(2, "upper"), (9, "lower")])]
  claim first.is_same_step(slot, slot_again, drilled, slotted)
  record_in_both(edit first, edit again, "slot", slot, slot_again, drilled, slotted)
  claim again.is_renumbering_of(first, slotted) and matching.has_no_collisions(first.ancestry)
  expect again.resolve(first.refer(4)) == :one(9)

  edged: Renumbering = Map.of_pairs([(2, 1), (3, 2), (4, 9), (5, 7)])
  edge: List<Event> = [:generated([3, 4], 5, "edge")]
  edge_again: List<Event> = [:generated([2, 9], 7, "edge")]
  claim first.is_same_step(edge, edge_again, slotted, edged)
  record_in_both(edit first, edit again, "edge", edge, edge_again, slotted, edged)
  claim again.is_renumbering_of(first, edged) and matching.has_no_collisions(first.ancestry)
  expect again.resolve(first.refer(5)) == :one(7)
}
