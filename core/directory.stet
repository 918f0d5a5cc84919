// Sources that are look-alikes share a route, and differ only in their hints. So the route is
// followed once, and an index of what it finds spares each source a look at all the others.

import ./ancestry { Ancestry, NodeId, StepId }
import ./clues { Clues }
import ./coverage { extents_among }
import ./hint_rules { are_hints_ignored }
import ./look_alikes { LookAlike, gather }
import ./lookup { Lookup, is_related_to, own_route_finds_its_node }
import ./matching { Answer }
import ./origins { SourceAnswer }
import ./route { Places, Route }

// All that a route finds, as of one step.
pub data Directory {
  lookup: Lookup,
  // These are left empty if hints can't rule out all the candidates but one.
  candidates: Set<NodeId> = Set(),
  by_hint: Index = Map(),
}

// The nodes that have each hint, out of the candidates, the removals and their pasts.
type Index = Map<Text, List<NodeId>>

// The directories that were made for the latest step.
pub data Directories { horizon: StepId = 0, by_route: Map<Route, Directory> = Map() }

// Each is as large as a search, so keeping them all could take memory that grows with the square.
const most_directories = 64

// Returns what a source with these hints and no lineup resolves to, if the index settles that.
pub fn Directories.answer(
  edit self,
  ancestry: Ancestry,
  horizon: StepId,
  route: Route,
  hints: [Text],
) -> SourceAnswer? {
  proved require @are_of(ancestry)
  claim @are_of(ancestry) and is_listed_as(ancestry, horizon, route, hints, result)
  claim if result is some(answer) {
    route.needs_sources_below(0)
      and answer.is_sure
      and answer.twins is none
      and every id in answer.nodes { is_related_to(route, ancestry, [], id) }
  }

  // In the tree that a route was made in, its part's hints find no other.
  claim if result is some(answer) {
    every id: NodeId {
      every places: Places {
        if route.is_made_for(ancestry, id, Map(), places)
            and ancestry.exists_before(id, horizon)
            and hints == ancestry.hints_before(id, horizon) {
          answer.nodes.has(id)
        }
      }
    }
  }

  if not has_directory(route, hints) { return none }
  if not (@horizon == horizon and @by_route.has(route)) {
    if @horizon != horizon or @by_route.size >= most_directories { @by_route.clear() }
    @horizon = horizon
    @by_route[route] = Directory(ancestry, horizon, route)
  }

  directory = @by_route[route]
  prove every id: NodeId {
    every places: Places {
      if route.is_made_for(ancestry, id, Map(), places) and ancestry.exists_before(id, horizon) {
        directory.lookup.finds(id)
      }
    }
  } by {
    own_route_finds_its_node(directory.lookup, route, ancestry, [], Map(), id, places)
  }

  directory.answer(ancestry, route, hints)
}

// A generated origin would depend on the answers for its own sources.
fn has_directory(route: Route, hints: [Text]) -> Bool {
  claim if result { route.needs_sources_below(0) }

  not hints.is_empty()
    and route.origins.all(origin => origin.generated is none)
    and route.has_look_alikes()
}

fn Directory.new(ancestry: Ancestry, horizon: StepId, route: Route) -> Directory {
  proved require route.needs_sources_below(0)
  claim result.is_sound(ancestry, route) and result.lookup.findings.horizon == horizon

  lookup = Lookup(ancestry, horizon, route, [])
  findings = lookup.findings
  if findings.is_certain()
      or findings.doubts.count < findings.candidates.size
      or gather(ancestry, findings, []).any(each => each.fit == :unknown) {
    return Directory { lookup }
  }

  candidates = Set.of(findings.candidates)
  others = findings.doubts.nodes + findings.removals.map(((node, _)) => node)
  nodes = findings.candidates + others.filter(node => not candidates.has(node))
  by_hint = index_of(ancestry, horizon, nodes)
  Directory { lookup, candidates, by_hint }
}

fn index_of(ancestry: Ancestry, horizon: StepId, nodes: [NodeId]) -> Index {
  proved require every node in nodes { node < ancestry.nodes.size }
  claim is_in_range(ancestry, result)
  claim every node in nodes { is_indexed(ancestry, horizon, result, node) }

  var index: Index = Map()
  for at, node in nodes {
    invariant is_in_range(ancestry, index)
    invariant every done in 0..at { is_indexed(ancestry, horizon, index, nodes[done]) }

    hints = ancestry.hints_before(node, horizon)
    for count, hint in hints {
      invariant is_in_range(ancestry, index)
      invariant every done in 0..at { is_indexed(ancestry, horizon, index, nodes[done]) }
      invariant every done in 0..count { index.get(hints[done]) is some(ids) and ids.has(node) }

      index.get_or_insert(hint, []).push(node)
    }
  }

  index
}

// Only answers if the hints fit one candidate, which was never cut up, and nothing else but its
// own past. `matching.decide` would choose that one too. There's no need to ask `is_a_fit_enough`,
// since the source has no lineup, it had look-alikes, and nothing that was removed ever fitted.
fn Directory.answer(self, ancestry: Ancestry, route: Route, hints: [Text]) -> SourceAnswer? {
  proved require @is_sound(ancestry, route)
  claim if result is some(answer) {
    answer.is_sure
      and answer.twins is none
      and (every id in answer.nodes { @lookup.findings.candidates.has(id) })
      and every id in @lookup.findings.candidates {
        if hints == ancestry.hints_before(id, @lookup.findings.horizon) { answer.nodes.has(id) }
      }
  }

  findings = @lookup.findings
  rarest = try hints.min_by(hint => @by_hint.get(hint)?.size else 0)
  fitting = (try @by_hint.get(rarest)).filter(node => {
    own = ancestry.hints_before(node, findings.horizon)
    hints.all(hint => own.has(hint))
  })

  prove every id in findings.candidates {
    if not @candidates.is_empty() and hints == ancestry.hints_before(id, findings.horizon) {
      fitting.has(id)
    }
  }

  node = try fitting.max()
  past = ancestry.with_ancestors([node], findings.strangers)
  is_sole_fit = @candidates.has(node)
    and fitting.all(other => past.has(other))
    and not past.has_any(findings.cuts.wholes)
  if not is_sole_fit { return none }
  if are_hints_ignored(ancestry, findings, [LookAlike { root: node, fit: :fits }], :look_alikes) {
    return none
  }

  prove every id in findings.candidates { id == node or not past.has(id) }

  extents = extents_among(ancestry, route, Clues { hints }, @lookup, Answer.sure([node]))
  SourceAnswer { nodes: Set.of([node]), extents }
}

// The terms that claims about directories are written in.

pub spec fn Directories.are_of(self, ancestry: Ancestry) -> Bool {
  every route, directory in @by_route {
    directory.is_sound(ancestry, route)
      and directory.lookup.findings.horizon == @horizon
      and directory.is_of(ancestry, @horizon, route)
  }
}

spec fn Directory.is_of(self, ancestry: Ancestry, horizon: StepId, route: Route) -> Bool {
  if not route.needs_sources_below(0) { return false }
  if Directory(ancestry, horizon, route) returns made { return identical(made, self) }
  false
}

// Whether it's the answer that a new directory would give.
pub spec fn is_listed_as(
  ancestry: Ancestry,
  horizon: StepId,
  route: Route,
  hints: [Text],
  answer: SourceAnswer?,
) -> Bool {
  if hints.size > Size.max_items() { return false }
  if not has_directory(route, hints) { return answer is none }
  if Directory(ancestry, horizon, route) returns directory
      and directory.answer(ancestry, route, hints) returns own {
    return identical(own, answer)
  }

  false
}

spec fn Directory.is_sound(self, ancestry: Ancestry, route: Route) -> Bool {
  findings = @lookup.findings
  @lookup.is_sound(ancestry, route)
    and @lookup.is_lookup_of(ancestry, route, [])
    and (every id in findings.candidates { is_related_to(route, ancestry, [], id) })
    and (every id in @candidates { findings.candidates.has(id) })
    and is_in_range(ancestry, @by_hint)
    and (@candidates.is_empty()
      or every id in findings.candidates { is_indexed(ancestry, findings.horizon, @by_hint, id) })
}

spec fn is_in_range(ancestry: Ancestry, index: Index) -> Bool {
  every _, ids in index {
    every id in ids { id < ancestry.nodes.size }
  }
}

spec fn is_indexed(ancestry: Ancestry, horizon: StepId, index: Index, id: NodeId) -> Bool {
  id < ancestry.nodes.size and every hint in ancestry.hints_before(id, horizon) {
    index.get(hint) is some(ids) and ids.has(id)
  }
}
