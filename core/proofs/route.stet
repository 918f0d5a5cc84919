// Why the route that's made for a node leads back to that node.

part of route

// What holds of the ancestors that are still to be placed, and of their children that have been.
spec fn is_frontier(ancestry: Ancestry, target: NodeId, pending: Taken, places: Places) -> Bool {
  pending.is_valid() and every id: NodeId {
    if pending.get(id) is some(children) {
      ancestry.holds(target, id)
        and can_be_placed(ancestry, target, id, children, places)
        and every placed, _ in places { id < placed }
    }
  }
}

spec fn can_be_placed(
  ancestry: Ancestry,
  target: NodeId,
  id: NodeId,
  children: [NodeId],
  places: Places,
) -> Bool {
  id <= target
    and (id == target or not children.is_empty())
    and every child in children { places.has(child) and is_child(ancestry.nodes, child, id) }
}

spec fn are_origins(ancestry: Ancestry, origins: Taken, places: Places) -> Bool {
  origins.is_valid() and every step: StepId {
    if origins.get(step) is some(ids) {
      not ids.is_empty() and every id in ids {
        places.has(id)
          and ancestry.nodes.get(id) is some(node)
          and node.step == step
          and node.parents.is_empty()
          and node.sources().is_empty()
      }
    }
  }
}

// Placing a node that's older than the rest, perhaps at a new fork, leaves the rest well placed.
proof fn older_node_changes_nothing(
  ancestry: Ancestry,
  target: NodeId,
  forks: [Fork],
  places: Places,
  more_forks: [Fork],
  more_places: Places,
  id: NodeId,
) {
  require forks.size <= more_forks.size, every at, fork in forks { more_forks[at] == fork }
  require every later: NodeId {
    if later >= id { more_places.get(later) == places.get(later) }
  }

  require is_well_placed(ancestry, target, forks, places, id)
  claim is_well_placed(ancestry, target, more_forks, more_places, id)

  if ancestry.nodes[id].fate is :split(_, pieces) {
    prove every _, ids in pieces {
      every piece in ids { is_among(pieces, piece) and piece > id }
    }
  }
}
