// Why a lookup finds only relatives, and finds a route's own part in the route's own tree.

part of lookup

proof fn starts_lead_to_relatives(
  route: Route,
  ancestry: Ancestry,
  horizon: StepId,
  answers: [SourceAnswer],
  starts: [Start],
  id: NodeId,
) {
  require are_starts_of(route, ancestry, horizon, answers, starts),
    holds_a_start(ancestry, starts, id)
  claim is_related_to(route, ancestry, answers, id)

  if starts.first_where(each => each.nodes.any(node => ancestry.holds(id, node))) is some(start)
      and start.nodes.first_where(node => ancestry.holds(id, node)) is some(held)
      and route.origins.first_where(
        fork => fork.branches.any(each => start.is_start_of(ancestry, horizon, answers, fork, each))
      ) is some(origin)
      and origin.branches.first_where(
        each => start.is_start_of(ancestry, horizon, answers, origin, each)
      ) is some(branch) {
    origins_are_inherited(ancestry, id, held, origin.step, branch.role, :held)
    origins_are_inherited(ancestry, id, held, origin.step, branch.role, :made)
    prove is_related_by(origin, branch, ancestry, answers, id)
  }
}

proof fn own_start_is_on_way(
  start: Start,
  origin: Fork,
  branch: Branch,
  ancestry: Ancestry,
  horizon: StepId,
  answers: [SourceAnswer],
  families: Families,
  places: Places,
) {
  require origin.branches.has(branch), start.is_start_of(ancestry, horizon, answers, origin, branch)
  require origin.is_created_on(ancestry, places)
    or origin.is_generated_on(ancestry, families, places)
  require every id, _ in places { ancestry.is_made_before(id, horizon) }
  require every id, family in families { is_family_of(ancestry, id, answers, family) }
  require every answer in answers { answer.is_sure }
  claim start.branch.is_choice_among(start.nodes, places) and start.confidence == :sure
}

pub proof fn own_route_finds_its_node(
  lookup: Lookup,
  route: Route,
  ancestry: Ancestry,
  answers: [SourceAnswer],
  families: Families,
  target: NodeId,
  places: Places,
) {
  require route.is_made_for(ancestry, target, families, places),
    lookup.is_lookup_of(ancestry, route, answers)
  require ancestry.exists_before(target, lookup.findings.horizon)
  require every id, family in families { is_family_of(ancestry, id, answers, family) }
  require every answer in answers { answer.is_sure }
  claim lookup.finds(target)

  horizon = lookup.findings.horizon
  prove every start in lookup.starts {
    start.branch.is_choice_among(start.nodes, places) and start.confidence == :sure
  } by {
    if route.origins.first_where(
      fork => fork.branches.any(each => start.is_start_of(ancestry, horizon, answers, fork, each))
    ) is some(origin)
        and origin.branches.first_where(
          each => start.is_start_of(ancestry, horizon, answers, origin, each)
        ) is some(branch) {
      own_start_is_on_way(start, origin, branch, ancestry, horizon, answers, families, places)
    }
  }
}

pub proof fn own_clues_pick_their_node(
  lookup: Lookup,
  route: Route,
  ancestry: Ancestry,
  node: NodeId,
) {
  require lookup.is_sound(ancestry, route), lookup.finds(node), has_no_collisions(ancestry)
  require every other in lookup.findings.candidates {
    other == node or not are_twins(ancestry, lookup.findings.horizon, other, node)
  }

  claim if lookup.clues_to(ancestry, route, node) returns clues
      and lookup.answer(ancestry, route, clues) returns answer {
    answer == :sure([node])
  }

  findings = lookup.findings
  prove lookup.confidence() == :sure
  matching.clues_pick_their_node(ancestry, findings, node)
  if gather(ancestry, findings, ancestry.hints_before(node, findings.horizon)) returns look_alikes {
    matching.lineup_picks_its_node(ancestry, findings, node, look_alikes)
  }
}
