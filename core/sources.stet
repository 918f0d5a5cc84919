// Selects and resolves the sources that a part's ancestors were generated from. Each is listed once
// for each step that used it, however many paths lead to it, and after the sources that it needs.

part proofs/sources

import ./ancestry {
  Ancestry, NodeId, StepId, origins_are_inherited, provenance_is_reached, sources_are_ancestors,
}
import ./clues { Clues }
import ./coverage { extents_among, with_offcuts }
import ./directory { Directories, is_listed_as }
import ./hint_rules { can_blame_a_fit }
import ./look_alikes { need_uncut_hints, own_hints_fit, standing }
import ./lookup {
  Lookup, is_related_by, is_related_to, own_clues_pick_their_node, own_route_finds_its_node,
}
import ./matching { are_twins, has_no_collisions, is_lone_misfit }
import ./origins { SourceAnswer, family_of, is_answered, is_family_of }
import ./route { Branch, Families, Fork, Places, Route }
import ./twins { kin_among }

// A reference to a part as it was just before this step generated something from it. It couldn't
// have been selected if it had twins, so its answer is then all the look-alikes that it may be.
pub data Source { step: Text, route: Route, clues: Clues, had_twins: Bool }

// All that a reference says of how its part came to be.
pub data Pedigree { route: read Route, sources: [Source] }

// A reference may be read from a damaged file. Each source needs only earlier ones.
pub fn are_well_formed(route: Route, sources: [Source]) -> Bool {
  claim result == (are_in_order(sources) and route.needs_sources_below(sources.size))

  for at, source in sources {
    if not source.route.has_sources_below(at) { return false }
  }

  route.has_sources_below(sources.size)
}

pub fn resolve_all(ancestry: Ancestry, sources: [Source]) -> List<SourceAnswer> {
  proved require are_in_order(sources)
  claim are_resolved(ancestry, sources, result) and are_related(ancestry, sources, result)
  claim result.size == sources.size
  claim every at, source in sources { source.had_twins or result[at].twins is none }

  var answers = List<SourceAnswer>(), directories = Directories {}
  for at, source in sources {
    // Each source sees only the answers before it, just as it did when it was selected.
    invariant answers.size == at and are_resolved(ancestry, sources, answers)

    answers.push(source.resolve(ancestry, answers, edit directories))
  }

  answers
}

fn Source.resolve(
  self,
  ancestry: Ancestry,
  earlier: [SourceAnswer],
  edit directories: Directories,
) -> SourceAnswer {
  proved require @route.needs_sources_below(earlier.size) and directories.are_of(ancestry)
  claim @resolves_to(ancestry, earlier, result) and directories.are_of(ancestry)
  claim every id in result.nodes { is_related_to(@route, ancestry, earlier, id) }
  claim @had_twins or result.twins is none

  horizon = ancestry.steps.position(@step) else return SourceAnswer {}
  if @can_use_a_directory()
      and directories.answer(ancestry, horizon, @route, @clues.hints) is some(listed) {
    return listed
  }

  @answer_from(ancestry, Lookup(ancestry, horizon, @route, earlier))
}

fn Source.can_use_a_directory(self) -> Bool { not @had_twins and @clues.lineup is none }

// The lookup has to be that of its route.
fn Source.answer_from(self, ancestry: Ancestry, lookup: Lookup) -> SourceAnswer {
  proved require lookup.is_sound(ancestry, @route)
  claim every id in result.nodes { lookup.findings.candidates.has(id) }
  claim @had_twins or result.twins is none

  // A twin is among the answers for its own hints.
  spec is_open = lookup.confidence() == :sure and not lookup.findings.is_certain()
  claim if @had_twins and @clues.lineup is none and is_open {
    every id in lookup.findings.candidates {
      if @clues.hints == ancestry.hints_before(id, lookup.findings.horizon) {
        result.is_sure and result.nodes.has(id)
      }
    }
  }

  // A candidate fits its own hints, so they never drop it or leave it as a lone misfit.
  prove every id in lookup.findings.candidates {
    if @clues.hints == ancestry.hints_before(id, lookup.findings.horizon) {
      @clues.hints.is_empty() or standing(ancestry, lookup.findings, @clues.hints, id) == :fits
    }
  } by {
    // That's so even if it's a piece, and is judged with the rest of its look-alike.
    own_hints_fit(ancestry, lookup.findings, id, @clues.hints)
  }

  answer = lookup.answer(ancestry, @route, @clues)

  // The lookup doesn't know that it's a twin, whose loss is less certain.
  if @had_twins
      and answer is :lost(_)
      and not can_blame_a_fit(lookup.findings, @clues, had_twins: true) {
    return SourceAnswer { nodes: Set.of(lookup.findings.candidates), is_sure: false }
  }

  nodes = Set.of(answer.nodes())
  extents = extents_among(ancestry, @route, @clues, lookup, answer)
  if not @had_twins or lookup.findings.is_certain() {
    return SourceAnswer { nodes, is_sure: answer is not :ambiguous(_), extents }
  }

  twins = kin_among(ancestry, lookup, answer.nodes())
  SourceAnswer {
    nodes,
    is_sure: lookup.confidence() == :sure
      and not is_lone_misfit(ancestry, lookup.findings, @clues.hints),
    twins,
    extents: with_offcuts(extents, lookup.findings, twins),
  }
}

// Whether selecting the sources again would lose hints that one of them goes by.
pub fn sources_need_uncut_hints(
  ancestry: Ancestry,
  sources: [Source],
  answers: [SourceAnswer],
) -> Bool {
  proved require answers.size == sources.size and are_related(ancestry, sources, answers)

  for at, source in sources {
    horizon = ancestry.steps.position(source.step) else continue
    if need_uncut_hints(ancestry, horizon, source.clues.hints, answers[at].nodes.keys()) {
      return true
    }
  }

  false
}

// All the sources in a node's ancestry, and what they resolve to in its own tree.
pub data Selection {
  sources: List<Source> = [],
  answers: List<SourceAnswer> = [],
  // Which node each of them is, and which step used it.
  selected: Set<(NodeId, StepId)> = Set(),
  families: Families = Map(),
}

pub fn select_all(ancestry: Ancestry, target: NodeId) -> Selection {
  proved require target < ancestry.nodes.size
  claim result.is_sound(ancestry) and result.is_ready_for(ancestry, target)
  claim if has_no_collisions(ancestry) { result.is_exact(ancestry) }

  var selection = Selection {}, directories = Directories {}
  reached = ancestry.with_provenance(target)
  oldest_first = reached.keys().sorted()
  for at, id in oldest_first {
    invariant selection.is_sound(ancestry) and directories.are_of(ancestry)
    invariant if has_no_collisions(ancestry) { selection.is_exact(ancestry) }
    invariant every done in 0..at { selection.knows(ancestry, oldest_first[done]) }

    prove reached.has(id)
    if ancestry.nodes[id].sources().is_empty() { continue }
    prove every older in reached { older >= id or selection.knows(ancestry, older) }
    prove every source in ancestry.nodes[id].sources() {
      selection.is_ready_for(ancestry, source)
    } by {
      older_nodes_are_enough(selection, ancestry, reached, source)
    }

    selection.add_family(ancestry, id, edit directories)
  }

  proof older_nodes_are_enough(selection, ancestry, reached, target)
  selection
}

fn Selection.add_family(edit self, ancestry: Ancestry, id: NodeId, edit directories: Directories) {
  proved require directories.are_of(ancestry)
  proved require @is_sound(ancestry)
    and id < ancestry.nodes.size
    and not ancestry.nodes[id].sources().is_empty()
  proved require every source in ancestry.nodes[id].sources() { @is_ready_for(ancestry, source) }
  claim @is_sound(ancestry) and @stays_exact(old self, ancestry)
  claim directories.are_of(ancestry)
  claim @families.has(id) and every other, _ in old @families { @families.has(other) }

  sources = ancestry.nodes[id].sources()
  var positions = List<Size>()
  for at, source in sources {
    invariant @is_sound(ancestry) and @stays_exact(old self, ancestry)
    invariant directories.are_of(ancestry)
    invariant identical(@families, old @families) and positions.size == at
    invariant every done, position in positions {
      position < @selected.size and @selected.key_at(position).0 == sources[done]
    }

    positions.push(@select(ancestry, source, ancestry.nodes[id].step, edit directories))
  }

  prove if @is_exact(ancestry) {
    every at, source in sources {
      @answers[positions[at]].nodes.has(source) and is_answered(@answers, positions, source)
    }
  }

  @families[id] = family_of(ancestry, id, @answers, positions)
}

// Returns the source's position in the list.
fn Selection.select(
  edit self,
  ancestry: Ancestry,
  id: NodeId,
  step: StepId,
  edit directories: Directories,
) -> Size {
  proved require @is_sound(ancestry)
    and @is_ready_for(ancestry, id)
    and directories.are_of(ancestry)
  proved require step < ancestry.steps.size and ancestry.exists_before(id, step)
  claim @is_sound(ancestry) and @stays_exact(old self, ancestry)
  claim directories.are_of(ancestry)
  claim identical(@families, old @families)
    and (old @selected).keys().is_prefix_of(@selected.keys())
  claim result < @selected.size and @selected.key_at(result).0 == id

  if @selected.position((id, step)) is some(at) { return at }

  (source, answer) = @source_for(ancestry, id, step, edit directories)
  @answers.push(answer)
  @sources.push(source)
  @selected.add((id, step))
  prove every done in 0..@answers.size { identical(@answers[..done], (old @answers)[..done]) }
  @sources.size - 1
}

fn Selection.source_for(
  self,
  ancestry: Ancestry,
  id: NodeId,
  step: StepId,
  edit directories: Directories,
) -> (Source, SourceAnswer) {
  proved require @is_sound(ancestry) and @is_ready_for(ancestry, id)
  proved require step < ancestry.steps.size and ancestry.exists_before(id, step)
  proved require directories.are_of(ancestry)
  claim directories.are_of(ancestry)
  claim result.0.route.needs_sources_below(@sources.size)
    and @names_ancestors_of(result.0.route, ancestry, id)
  claim result.0.resolves_to(ancestry, @answers, result.1)
  claim not result.0.had_twins or has_twin(ancestry, id, step)
  claim if has_no_collisions(ancestry) and @is_exact(ancestry) {
    result.1.is_sure and result.1.nodes.has(id)
  }

  route = @route_to(ancestry, id)
  (name, hints) = (ancestry.steps.key_at(step), ancestry.hints_before(id, step))
  if directories.answer(ancestry, step, route, hints) is some(listed) {
    prove every places: Places {
      if route.is_made_for(ancestry, id, @families, places) {
        route.is_made_for(ancestry, id, Map(), places)
      }
    }

    return (Source { step: name, route, clues: Clues { hints }, had_twins: false }, listed)
  }

  lookup = @follow(ancestry, id, step, route)
  source_in(ancestry, lookup, name, route, id)
}

// Selects a node out of what its own route finds.
fn source_in(
  ancestry: Ancestry,
  lookup: Lookup,
  step: Text,
  take route: Route,
  id: NodeId,
) -> (Source, SourceAnswer) {
  proved require lookup.is_sound(ancestry, route) and id < ancestry.nodes.size
  spec horizon = lookup.findings.horizon
  claim result.0.step == step and identical(result.0.route, old route)
  claim result.0.clues.hints == ancestry.hints_before(id, horizon)
  claim result.0.answer_from(ancestry, lookup) returns _
  claim identical(result.1, result.0.answer_from(ancestry, lookup))
  claim not result.0.had_twins or has_twin(ancestry, id, horizon)
  claim if has_no_collisions(ancestry) and lookup.finds(id) {
    result.1.is_sure and result.1.nodes.has(id)
  }

  twins = matching.twins(ancestry, lookup.findings, id)
  had_twins = twins.size > 1
  prove if had_twins {
    twins.has(twins[0]) and twins.has(twins[1]) and twins[0] != twins[1]
  }

  clues = if had_twins {
    matching.clues_among_twins(ancestry, lookup.findings, id)
  } else {
    lookup.clues_to(ancestry, route, id)
  }

  source = Source { step, route, clues, had_twins }
  answer = source.answer_from(ancestry, lookup)
  prove if has_no_collisions(ancestry) and lookup.finds(id) {
    answer.is_sure and answer.nodes.has(id)
  } by {
    prove twins.has(id) and lookup.confidence() == :sure
    if not had_twins {
      own_clues_pick_their_node(lookup, source.route, ancestry, id)
    }
  }

  (source, answer)
}

// Makes the route to a node, and follows it.
pub fn Selection.look_up(self, ancestry: Ancestry, id: NodeId, horizon: StepId) -> (Route, Lookup) {
  proved require @is_sound(ancestry)
    and @is_ready_for(ancestry, id)
    and ancestry.exists_before(id, horizon)
  claim result.0.needs_sources_below(@sources.size) and @names_ancestors_of(result.0, ancestry, id)
  claim result.1.is_sound(ancestry, result.0) and result.1.findings.horizon == horizon
  claim if @is_exact(ancestry) { result.1.finds(id) }

  route = @route_to(ancestry, id)
  lookup = @follow(ancestry, id, horizon, route)
  (route, lookup)
}

fn Selection.route_to(self, ancestry: Ancestry, id: NodeId) -> Route {
  proved require @is_sound(ancestry) and @is_ready_for(ancestry, id) and id < ancestry.nodes.size
  claim @is_route_to(result, ancestry, id)

  route = Route.to(ancestry, id, @families)
  prove every places: Places {
    if route.is_made_for(ancestry, id, @families, places) {
      route.needs_sources_below(@sources.size) and @names_ancestors_of(route, ancestry, id)
    }
  } by {
    own_route_names_ancestors(self, route, ancestry, id, places)
  }

  route
}

fn Selection.follow(self, ancestry: Ancestry, id: NodeId, horizon: StepId, route: Route) -> Lookup {
  proved require @is_sound(ancestry)
    and @is_route_to(route, ancestry, id)
    and ancestry.exists_before(id, horizon)
  claim result.is_sound(ancestry, route) and result.findings.horizon == horizon
  claim if @is_exact(ancestry) { result.finds(id) }

  lookup = Lookup(ancestry, horizon, route, @answers)
  prove every places: Places {
    if @is_exact(ancestry) and route.is_made_for(ancestry, id, @families, places) {
      lookup.finds(id)
    }
  } by {
    own_route_finds_its_node(lookup, route, ancestry, @answers, @families, id, places)
  }

  lookup
}

// The terms that claims about sources are written in.

pub spec fn are_in_order(sources: [Source]) -> Bool {
  every at, source in sources { source.route.needs_sources_below(at) }
}

pub spec fn Pedigree.is_sound(self) -> Bool {
  are_in_order(@sources) and @route.needs_sources_below(@sources.size)
}

// Whether each answer is what its source resolves to, given those before it.
pub spec fn are_resolved(ancestry: Ancestry, sources: [Source], answers: [SourceAnswer]) -> Bool {
  answers.size <= sources.size
    and every at, answer in answers { sources[at].resolves_to(ancestry, answers[..at], answer) }
}

spec fn Source.resolves_to(
  self,
  ancestry: Ancestry,
  earlier: [SourceAnswer],
  answer: SourceAnswer,
) -> Bool {
  opaque

  if earlier.size > Size.max_items() or not @route.needs_sources_below(earlier.size) {
    return false
  }

  horizon = ancestry.steps.position(@step) else return identical(answer, SourceAnswer {})
  if @can_use_a_directory() and not is_listed_as(ancestry, horizon, @route, @clues.hints, none) {
    return is_listed_as(ancestry, horizon, @route, @clues.hints, answer)
  }

  if Lookup(ancestry, horizon, @route, earlier) returns lookup
      and @answer_from(ancestry, lookup) returns resolved {
    return identical(resolved, answer)
  }

  false
}

pub spec fn are_related(ancestry: Ancestry, sources: [Source], answers: [SourceAnswer]) -> Bool {
  answers.size <= sources.size and every at, answer in answers {
    every id in answer.nodes {
      is_related_to(sources[at].route, ancestry, answers[..at], id)
    }
  }
}

// Whether each source and each family names only what its node really came from.
pub spec fn Selection.is_sound(self, ancestry: Ancestry) -> Bool {
  @answers.size == @sources.size
    and @selected.size == @sources.size
    and are_in_order(@sources)
    and @has_real_twins(ancestry, @sources)
    and (every at, source in @sources {
      @names_ancestors_of(source.route, ancestry, @selected.key_at(at).0)
    })
    and every id, family in @families {
      family.is_around(ancestry, id)
        and not family.generated.sources.is_empty()
        and every at in family.generated.sources {
          at < @selected.size and ancestry.nodes[id].sources().has(@selected.key_at(at).0)
        }
    }
}

spec fn Selection.is_route_to(self, route: Route, ancestry: Ancestry, id: NodeId) -> Bool {
  route.needs_sources_below(@sources.size)
    and @names_ancestors_of(route, ancestry, id)
    and any places: Places { route.is_made_for(ancestry, id, @families, places) }
}

pub spec fn Selection.has_real_twins(self, ancestry: Ancestry, sources: [Source]) -> Bool {
  sources.size <= @selected.size and every at, source in sources {
    not source.had_twins or has_twin(ancestry, @selected.key_at(at).0, @selected.key_at(at).1)
  }
}

spec fn has_twin(ancestry: Ancestry, id: NodeId, horizon: StepId) -> Bool {
  any other: NodeId {
    other != id
      and ancestry.exists_before(other, horizon)
      and are_twins(ancestry, horizon, other, id)
  }
}

// Whether each source resolves to its own node, if perhaps among its look-alikes.
pub spec fn Selection.is_exact(self, ancestry: Ancestry) -> Bool {
  are_resolved(ancestry, @sources, @answers)
    and (every at, answer in @answers {
      answer.is_sure and at < @selected.size and answer.nodes.has(@selected.key_at(at).0)
    })
    and every id, family in @families { is_family_of(ancestry, id, @answers, family) }
}

spec fn Selection.stays_exact(self, before: Selection, ancestry: Ancestry) -> Bool {
  if has_no_collisions(ancestry) and before.is_exact(ancestry) { @is_exact(ancestry) }
}

spec fn Selection.knows(self, ancestry: Ancestry, id: NodeId) -> Bool {
  @families.has(id) or (ancestry.nodes.get(id) is some(node) and node.sources().is_empty())
}

pub spec fn Selection.is_ready_for(self, ancestry: Ancestry, target: NodeId) -> Bool {
  every id: NodeId {
    if ancestry.holds(target, id) { @knows(ancestry, id) }
  }
}

// Whether the node holds each of the route's origins, which was created, or else was generated from
// the nodes that were selected as its sources.
pub spec fn Selection.names_ancestors_of(
  self,
  route: Route,
  ancestry: Ancestry,
  id: NodeId,
) -> Bool {
  every origin in route.origins {
    every branch in origin.branches { @names_ancestor_by(origin, branch, ancestry, id) }
  }
}

spec fn Selection.names_ancestor_by(
  self,
  origin: Fork,
  branch: Branch,
  ancestry: Ancestry,
  id: NodeId,
) -> Bool {
  ancestry.descends_from(id, origin.step, branch.role, :held)
    and if origin.generated is some(generated) {
      every at in generated.sources {
        at < @selected.size and ancestry.is_generated_from(id, @selected.key_at(at).0)
      }
    } else {
      ancestry.descends_from(id, origin.step, branch.role, :created)
    }
}
