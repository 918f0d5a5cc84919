// Finds the nodes that a route's origins now stand for. A created one goes by its step and role,
// and a generated one by its sources too.

import ./ancestry { Ancestry, NodeId, StepId, is_origin }
import ./extent { Extent, Extents, Reading, add_extent, combined }
import ./route { Branch, Family, Fork, Generated, Route }
import ./shares { Kin, Share, shares_of }

// What a source resolves to, just before the step that generated something from it.
pub data SourceAnswer {
  nodes: Set<NodeId> = Set(),
  // This leaves aside which of its twins it was.
  is_sure: Bool = true,
  // If that isn't known, the nodes are its look-alikes, and this says how they're related.
  twins: Map<NodeId, Kin>? = none,
  // How each node compares with the source. A piece only holds less if the rest isn't here too.
  extents: Extents = Map(),
}

// Whether the sources' answers were all sure. Near misses stand in where nothing matches.
pub type Confidence = sure | ambiguous | near_miss

// Where a search starts, for one branch of an origin.
pub data Start {
  branch: Branch,
  nodes: List<NodeId> = [],
  // The same nodes, sorted out. It's empty if they're just look-alikes, as created ones are.
  shares: List<Share> = [],
  // How each node compares with the origin, in the same sense.
  extents: Extents = Map(),
  confidence: Confidence = :sure,
  // Even a lone node may have come from the wrong source.
  is_doubtful: Bool = false,
  // The nodes came of different pieces of a source, so each may have just some of the selection.
  is_divided: Bool = false,
  // It isn't known which of its twins a source was.
  has_twins: Bool = false,
  is_one_per_twin: Bool = false,
}

pub fn Start.of(
  ancestry: Ancestry,
  horizon: StepId,
  answers: [SourceAnswer],
  origin: Fork,
  branch: Branch,
) -> Start {
  proved require origin.needs_sources_below(answers.size)
  claim result.is_start_of(ancestry, horizon, answers, origin, branch)

  step = ancestry.steps.position(origin.step) else return Start { branch }
  if step >= horizon { return Start { branch } }
  generated = origin.generated
    else return Start { branch, nodes: ancestry.created(step, branch.role) }

  nodes = matches(ancestry, step, branch.role, answers, generated.sources)
  if not nodes.is_empty() {
    sources = generated.sources.map(at => answers[at])
    return Start.at_matches(ancestry, branch, generated, sources, nodes)
  }

  misses = generated_from_any(ancestry, step, branch.role, all_nodes(answers, generated.sources))
  if misses.is_empty() { return Start { branch } }
  Start { branch, nodes: misses, confidence: :near_miss, is_doubtful: true }
}

fn Start.at_matches(
  ancestry: Ancestry,
  branch: Branch,
  generated: Generated,
  sources: [SourceAnswer],
  nodes: [NodeId],
) -> Start {
  proved require every id in nodes { id < ancestry.nodes.size }
  claim result.nodes == nodes and every share in result.shares { share.is_within(nodes) }
  claim (result.confidence == :sure) == every source in sources { source.is_sure }
  claim result.shares.is_empty() or any source in sources { not source.is_single() }
  claim result.branch.next == branch.next
  claim result.branch == branch
    or (generated.is_one_per_twin and every source in sources { source.twins is none })

  kin = kin_in(sources)
  var shares: List<Share> = if kin.is_empty() { [] } else { shares_of(ancestry, nodes, kin) }
  alternatives = shares.flat_map(share => share.alternatives)
  has_cut_twin = alternatives.any(alternative => alternative.batches.size > 1)
  has_doubtful_twin = alternatives.any(alternative => alternative.is_doubtful)
  if shares.size == 1 and not has_cut_twin and not has_doubtful_twin { shares.clear() }

  is_sure = sources.all(source => source.is_sure)
  may_be_other_twin =
    have_twins(sources) and (generated.skips_twins or skips_twins(ancestry, sources, nodes))
  is_divided = has_cut_twin or shares.size > 1
  var start = Start {
    branch,
    nodes,
    shares,
    extents: extents_of(ancestry, sources, nodes),
    confidence: if is_sure { :sure } else { :ambiguous },
    is_doubtful: not is_sure or may_be_other_twin or has_doubtful_twin,
    is_divided,
    has_twins: have_twins(sources),
    is_one_per_twin: generated.is_one_per_twin,
  }

  // The twins may have been merged into one.
  if not start.has_twins { start.branch = start.batch_branch() }
  start
}

// A match holds more or less if any of its sources does, and less if a piece of one has no match.
fn extents_of(ancestry: Ancestry, sources: [SourceAnswer], nodes: [NodeId]) -> Extents {
  proved require every id in nodes { id < ancestry.nodes.size }

  if sources.all(source => source.nodes.size == 1 and source.extents.is_empty()) { return Map() }

  used = sources_of(ancestry, nodes)
  inputs = combined(sources.map(source => source.reading(used)))
  var extents: Extents = Map()
  for id in nodes {
    for input in ancestry.nodes[id].sources() {
      if inputs.get(input) is some(extent) { add_extent(edit extents, id, extent) }
    }
  }

  extents
}

// The pieces of the source, or of one of its look-alikes, hold less unless they're all used.
fn SourceAnswer.reading(self, used: Set<NodeId>) -> Reading {
  var extents = copy @extents
  if @twins is some(twins) and twins.all((_, kin) => kin.share is none) {
    // Twins that were merged from the same cut count as its pieces, even with the same steps.
    skipped =
      Set.of(twins.filter_map((id, kin) => if used.has(id) { none } else { kin.look_alike }))
    for id, kin in twins {
      if skipped.has(kin.look_alike) { add_extent(edit extents, id, Extent { less: :maybe }) }
    }
  } else if not used.has_all(@nodes) {
    for id in @nodes { add_extent(edit extents, id, Extent { less: :yes }) }
  }

  Reading { nodes: @nodes.keys(), extents, has_twins: @twins is not none }
}

pub fn extents_in(starts: [Start]) -> Extents {
  if not has_inexact_match(starts) { return Map() }
  combined(starts.map(start => {
    Reading { nodes: start.nodes, extents: start.extents, has_twins: start.has_twins }
  }))
}

pub fn has_inexact_match(starts: [Start]) -> Bool {
  starts.any(start => not start.extents.is_empty())
}

fn have_twins(sources: [SourceAnswer]) -> Bool { sources.any(source => source.twins is not none) }

fn skips_twins(ancestry: Ancestry, sources: [SourceAnswer], nodes: [NodeId]) -> Bool {
  proved require every id in nodes { id < ancestry.nodes.size }

  used = sources_of(ancestry, nodes)
  sources.any(source => source.twins is not none and not used.has_all(source.nodes))
}

fn sources_of(ancestry: Ancestry, nodes: [NodeId]) -> Set<NodeId> {
  proved require every id in nodes { id < ancestry.nodes.size }

  var sources = Set<NodeId>()
  for id in nodes { sources.extend(ancestry.nodes[id].sources()) }

  sources
}

// Each piece or candidate of a source that had no twins is a share of its own.
fn kin_in(sources: [SourceAnswer]) -> Map<NodeId, List<Kin>> {
  claim result.is_empty() or any source in sources { not source.is_single() }

  var kin = Map<NodeId, List<Kin>>()
  for source in sources {
    if source.twins is some(twins) {
      for id, each in twins { kin.get_or_insert(id, []).push(each) }
    } else if source.nodes.size > 1 {
      for id in source.nodes {
        kin.get_or_insert(id, []).push(Kin { share: id, look_alike: id })
      }
    }
  }

  kin
}

// The branch for matches that have exactly the same sources.
pub fn Start.batch_branch(self) -> Branch {
  if @is_one_per_twin { Branch { ..@branch, offered: 1, taken: 1 } } else { @branch }
}

// The branch for all the shares together. Their nodes aren't in doubt just for being more.
pub fn Start.joint_branch(self) -> Branch {
  claim result.next == @branch.next and (result == @branch or @branch.taken == @branch.offered)

  takes_all = @shares.size > 1 and @shares.all(share => @branch.covers(share.nodes().size))
  if not takes_all or @nodes.size <= @branch.offered { return @branch }
  Branch { ..@branch, offered: @nodes.size, taken: @nodes.size }
}

// Whether the selection, or a share of it, may be in none of the nodes.
pub fn Start.has_gap(self) -> Bool {
  if @is_doubtful or @shares.any(share => share.nodes().size < @branch.offered) { return true }

  // Twins that were merged from the same cut count as its pieces, even with the same steps.
  @shares.any(share => share.uncut_size() < @branch.offered)
    and not @extents.any((_, extent) => extent.more == :maybe)
}

// Sums up a generated node whose sources have the answers at these positions.
pub fn family_of(
  ancestry: Ancestry,
  id: NodeId,
  answers: [SourceAnswer],
  positions: [Size],
) -> Family {
  proved require id < ancestry.nodes.size
    and not positions.is_empty()
    and every at in positions { at < answers.size }
  claim result.generated.sources == positions and result.is_around(ancestry, id)
  claim if is_match(
    ancestry,
    ancestry.nodes[id].step,
    ancestry.nodes[id].role,
    answers,
    positions,
    id,
  ) {
    is_family_of(ancestry, id, answers, result)
  }

  node = ancestry.nodes[id]
  sources = positions.map(at => answers[at])
  var found = matches(ancestry, node.step, node.role, answers, positions)
  found.push_unique(id)  // It's already there, unless two digests have collided.
  generated = Generated {
    sources: positions,
    is_one_per_twin: have_twins(sources)
      and found.all(other => other == id or ancestry.nodes[other].sources() != node.sources()),
    skips_twins: skips_twins(ancestry, sources, found),
  }

  Family { generated, matches: found }
}

fn matches(
  ancestry: Ancestry,
  step: StepId,
  role: Text,
  answers: [SourceAnswer],
  positions: [Size],
) -> List<NodeId> {
  proved require not positions.is_empty() and every at in positions { at < answers.size }
  claim every id: NodeId {
    result.has(id) == is_match(ancestry, step, role, answers, positions, id)
  }

  // Thousands of parts may share one source, so this starts from the one that the fewest have.
  rarest = positions.min_by(at => {
    answers[at].nodes.keys().sum(id => i128(ancestry.generated_from(step, role, id).size))
  }) else return []

  allowed = all_nodes(answers, positions)
  near = generated_from_any(ancestry, step, role, answers[rarest].nodes)

  var found = List<NodeId>()
  for at, id in near {
    invariant every other in found { is_match(ancestry, step, role, answers, positions, other) }
    invariant every done in 0..at {
      found.has(near[done]) or not is_match(ancestry, step, role, answers, positions, near[done])
    }

    if are_matching(ancestry.nodes[id].sources(), answers, positions, allowed) { found.push(id) }
  }

  found
}

// All the nodes of the answers are `allowed`.
fn are_matching(
  sources: [NodeId],
  answers: [SourceAnswer],
  positions: [Size],
  allowed: Set<NodeId>,
) -> Bool {
  proved require every at in positions { at < answers.size }
  proved require every id: NodeId { allowed.has(id) == is_answered(answers, positions, id) }
  claim result == match_answers(sources, answers, positions)

  own = Set.of(sources)

  sources.all(source => allowed.has(source)) and positions.all(at => answers[at].nodes.has_any(own))
}

fn generated_from_any(
  ancestry: Ancestry,
  step: StepId,
  role: Text,
  sources: Set<NodeId>,
) -> List<NodeId> {
  claim every id: NodeId {
    result.has(id)
      == (is_origin(ancestry.nodes, id, step, role)
        and any source in ancestry.nodes[id].sources() { sources.has(source) })
  }

  var found = Set<NodeId>()
  for at in 0..sources.size {
    invariant every id: NodeId {
      found.has(id)
        == (is_origin(ancestry.nodes, id, step, role)
          and any done in 0..at { ancestry.nodes[id].sources().has(sources.key_at(done)) })
    }

    found.extend(ancestry.generated_from(step, role, sources.key_at(at)))
  }

  found.into_list()
}

fn all_nodes(answers: [SourceAnswer], positions: [Size]) -> Set<NodeId> {
  proved require every at in positions { at < answers.size }
  claim every id: NodeId { result.has(id) == is_answered(answers, positions, id) }

  var nodes = Set<NodeId>()
  for at in positions { nodes.add_all(answers[at].nodes) }

  nodes
}

// The terms that claims about origins are written in.

// Whether the node is in one of the answers at these positions.
pub spec fn is_answered(answers: [SourceAnswer], positions: [Size], id: NodeId) -> Bool {
  any at in positions { at < answers.size and answers[at].nodes.has(id) }
}

spec fn SourceAnswer.is_single(self) -> Bool { @nodes.size <= 1 and @twins is none }

// Whether each of the origin's sources has at most one part in its answer, and no twins.
pub spec fn are_single(origin: Fork, answers: [SourceAnswer]) -> Bool {
  generated = origin.generated else return true
  every at in generated.sources { at < answers.size and answers[at].is_single() }
}

// A match has only sources that are in the answers, and has one from each.
pub spec fn is_match(
  ancestry: Ancestry,
  step: StepId,
  role: Str,
  answers: [SourceAnswer],
  positions: [Size],
  id: NodeId,
) -> Bool {
  is_origin(ancestry.nodes, id, step, role)
    and match_answers(ancestry.nodes[id].sources(), answers, positions)
}

spec fn match_answers(sources: [NodeId], answers: [SourceAnswer], positions: [Size]) -> Bool {
  (every source in sources { is_answered(answers, positions, source) }) and every at in positions {
    at < answers.size and any source in sources { answers[at].nodes.has(source) }
  }
}

pub spec fn is_family_of(
  ancestry: Ancestry,
  id: NodeId,
  answers: [SourceAnswer],
  family: Family,
) -> Bool {
  node = ancestry.nodes.get(id) else return false
  positions = family.generated.sources
  not positions.is_empty()
    and (every at in positions { at < answers.size })
    and keeps_twins(answers, family.generated)
    and every other: NodeId {
      family.matches.has(other)
        == is_match(ancestry, node.step, node.role, answers, positions, other)
    }
}

pub spec fn keeps_twins(answers: [SourceAnswer], generated: Generated) -> Bool {
  not generated.is_one_per_twin
    or any at in generated.sources { at < answers.size and answers[at].twins is not none }
}

pub spec fn Start.is_in_range(self, route: Route, ancestry: Ancestry, horizon: StepId) -> Bool {
  (every next in @branch.next { route.has_place(next) })
    and (every id in @nodes { ancestry.is_made_before(id, horizon) })
    and every share in @shares { share.is_within(@nodes) }
}

// Whether it has the nodes that this branch of the origin now stands for.
pub spec fn Start.is_start_of(
  self,
  ancestry: Ancestry,
  horizon: StepId,
  answers: [SourceAnswer],
  origin: Fork,
  branch: Branch,
) -> Bool {
  if @branch.next != branch.next or any share in @shares { not share.is_within(@nodes) } {
    return false
  }

  if are_single(origin, answers) and not @shares.is_empty() { return false }
  step = ancestry.steps.position(origin.step) else return @nodes.is_empty()
  if step >= horizon { return @nodes.is_empty() }
  (every id in @nodes { is_origin(ancestry.nodes, id, step, branch.role) })
    and if origin.generated is some(generated) {
      @follows_sources(ancestry, step, answers, generated, branch)
    } else {
      @branch == branch
        and @confidence == :sure
        and if ancestry.steps.value_at(step).get(branch.role) is some(created) { @nodes == created }
    }
}

// Whether each node has a source in the answers, and they're just the matches if there are any.
pub spec fn Start.follows_sources(
  self,
  ancestry: Ancestry,
  step: StepId,
  answers: [SourceAnswer],
  generated: Generated,
  branch: Branch,
) -> Bool {
  positions = generated.sources
  (every id in @nodes {
    id < ancestry.nodes.size
      and any source in ancestry.nodes[id].sources() { is_answered(answers, positions, source) }
  })
    and if any id: NodeId {
      is_match(ancestry, step, branch.role, answers, positions, id)
    } {
      (every id: NodeId {
        @nodes.has(id) == is_match(ancestry, step, branch.role, answers, positions, id)
      })
        and (@branch == branch or not keeps_twins(answers, generated))
        and (@confidence == :sure)
          == every at in positions { at < answers.size and answers[at].is_sure }
    } else {
      @nodes.is_empty() or @confidence == :near_miss
    }
}
