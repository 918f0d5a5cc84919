// Why a part's sources resolve to relatives of the nodes that they were selected as.

part of sources

proof fn older_nodes_are_enough(
  selection: Selection,
  ancestry: Ancestry,
  reached: Set<NodeId>,
  target: NodeId,
) {
  require target < ancestry.nodes.size,
    reached.has(target) or ancestry.nodes[target].provenance is none
  require every id in reached { ancestry.has_inputs_in(id, reached) }
  require every id in reached { id > target or selection.knows(ancestry, id) }
  claim selection.is_ready_for(ancestry, target)

  prove every id: NodeId {
    if ancestry.holds(target, id) { selection.knows(ancestry, id) }
  } by {
    provenance_is_reached(ancestry, reached, target, id)
  }
}

proof fn own_route_names_ancestors(
  selection: Selection,
  route: Route,
  ancestry: Ancestry,
  target: NodeId,
  places: Places,
) {
  require selection.is_sound(ancestry),
    route.is_made_for(ancestry, target, selection.families, places)
  claim route.needs_sources_below(selection.sources.size)
  claim selection.names_ancestors_of(route, ancestry, target)

  prove every origin in route.origins {
    every branch in origin.branches {
      selection.names_ancestor_by(origin, branch, ancestry, target)
    }
  } by {
    own_origin_names_ancestor(selection, origin, branch, ancestry, target, places)
  }
}

proof fn own_origin_names_ancestor(
  selection: Selection,
  origin: Fork,
  branch: Branch,
  ancestry: Ancestry,
  target: NodeId,
  places: Places,
) {
  require selection.is_sound(ancestry), origin.branches.has(branch)
  require every id, _ in places { ancestry.holds(target, id) }
  require origin.is_created_on(ancestry, places)
    or origin.is_generated_on(ancestry, selection.families, places)
  claim selection.names_ancestor_by(origin, branch, ancestry, target)

  if origin.is_created_on(ancestry, places) {
    if ancestry.steps[origin.step][branch.role].first_where(each => places.has(each)) is some(id) {
      origins_are_inherited(ancestry, target, id, origin.step, branch.role, :held)
      origins_are_inherited(ancestry, target, id, origin.step, branch.role, :created)
    }
  } else {
    prove every id, family in selection.families {
      if origin.is_fork_of(ancestry, id, family, places) {
        selection.names_ancestor_by(origin, branch, ancestry, target)
      }
    } by {
      origins_are_inherited(ancestry, target, id, origin.step, branch.role, :held)
    }
  }
}

pub proof fn answers_are_unique(
  ancestry: Ancestry,
  sources: [Source],
  some_answers: [SourceAnswer],
  others: [SourceAnswer],
  count: Size,
) {
  require are_resolved(ancestry, sources, some_answers), are_resolved(ancestry, sources, others)
  require count <= some_answers.size, count <= others.size
  decreases count
  claim identical(some_answers[..count], others[..count])

  if count > 0 {
    last = count - 1
    answers_are_unique(ancestry, sources, some_answers, others, last)
  }
}

// Whether one node descends from a created part, and the other from a part that the same step made
// in the same role.
pub spec fn share_an_ancestor(
  before: Ancestry,
  selected: NodeId,
  after: Ancestry,
  found: NodeId,
) -> Bool {
  any step: Text {
    any role: Text {
      before.descends_from(selected, step, role, :created)
        and after.descends_from(found, step, role, :made)
    }
  }
}

// The route needs only the first `count` sources.
pub proof fn relatives_share_an_ancestor(
  selection: Selection,
  route: Route,
  count: Size,
  before: Ancestry,
  selected: NodeId,
  after: Ancestry,
  answers: [SourceAnswer],
  found: NodeId,
) {
  require selection.is_sound(before), selection.names_ancestors_of(route, before, selected)
  require count <= answers.size, are_related(after, selection.sources, answers)
  require is_related_to(route, after, answers[..count], found)
  decreases count
  claim share_an_ancestor(before, selected, after, found)

  if route.origins.first_where(
    fork => fork.branches.any(each => is_related_by(fork, each, after, answers[..count], found))
  ) is some(origin) and origin.generated is some(generated) {
    prove every at in generated.sources {
      every source: NodeId {
        if at < count and answers[at].nodes.has(source) and after.is_generated_from(found, source) {
          share_an_ancestor(before, selected, after, found)
        }
      }
    } by {
      own = selection.selected.key_at(at).0
      relatives_share_an_ancestor(
        selection,
        selection.sources[at].route,
        at,
        before,
        own,
        after,
        answers,
        source,
      )
      ancestors_are_passed_on(before, selected, own, after, found, source)
    }
  }
}

proof fn ancestors_are_passed_on(
  before: Ancestry,
  selected: NodeId,
  own: NodeId,
  after: Ancestry,
  found: NodeId,
  source: NodeId,
) {
  require before.is_generated_from(selected, own), after.is_generated_from(found, source)
  require share_an_ancestor(before, own, after, source)
  claim share_an_ancestor(before, selected, after, found)

  prove every step: Text {
    every role: Text {
      if before.descends_from(own, step, role, :created)
          and after.descends_from(source, step, role, :made) {
        share_an_ancestor(before, selected, after, found)
      }
    }
  } by {
    sources_are_ancestors(before, selected, own, step, role, :created)
    sources_are_ancestors(after, found, source, step, role, :made)
  }
}
