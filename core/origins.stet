// Finds the nodes that a route's origins now stand for. A created one goes by its step and role,
// and a generated one by its sources too.

import ./ancestry { Ancestry, NodeId, StepId }
import ./route { Branch, Family, Fork, Generated }
import ./shares { Kin, Share, shares_of }

// What a source resolves to, just before the step that generated something from it.
pub data SourceAnswer {
  nodes: Set<NodeId> = Set(),
  // This leaves aside which of its twins it was.
  is_sure: Bool = true,
  // If that isn't known, the nodes are its look-alikes, and this says how they're related.
  twins: Map<NodeId, Kin>? = none,
}

// Whether the sources' answers were all sure. Near misses stand in where nothing matches.
pub type Confidence = sure | ambiguous | near_miss

// Where a search starts, for one branch of an origin.
pub data Start {
  branch: Branch,
  nodes: List<NodeId> = [],
  // The same nodes, sorted out. It's empty if they're just look-alikes, as created ones are.
  shares: List<Share> = [],
  confidence: Confidence = :sure,
  // Even a lone node may have come from the wrong source.
  is_doubtful: Bool = false,
  // A source is now in pieces, so each node may have just some of the selection.
  is_divided: Bool = false,
  // It isn't known which of its twins a source was.
  has_twins: Bool = false,
  is_one_per_twin: Bool = false,
}

pub fn Start.of(
  ancestry: Ancestry,
  horizon: StepId,
  answers: [SourceAnswer],
  origin: Fork,
  branch: Branch,
) -> Start {
  step = ancestry.steps.position(origin.step) else return Start { branch }
  if step >= horizon { return Start { branch } }
  generated = origin.generated
    else return Start { branch, nodes: ancestry.created(step, branch.role) }

  sources = generated.sources.map(at => answers[at])
  nodes = matches(ancestry, step, branch.role, sources)
  if not nodes.is_empty() {
    return Start.at_matches(ancestry, branch, generated, sources, nodes)
  }

  misses = generated_from_any(ancestry, step, branch.role, all_nodes(sources))
  if misses.is_empty() { return Start { branch } }
  Start { branch, nodes: misses, confidence: :near_miss, is_doubtful: true }
}

fn Start.at_matches(
  ancestry: Ancestry,
  branch: Branch,
  generated: Generated,
  sources: [SourceAnswer],
  nodes: [NodeId],
) -> Start {
  kin = kin_in(sources)
  var shares: List<Share> = if kin.is_empty() { [] } else { shares_of(ancestry, nodes, kin) }
  rivals = shares.flat_map(share => share.rivals)
  has_cut_twin = rivals.any(rival => rival.batches.size > 1)
  has_doubtful_twin = rivals.any(rival => rival.is_doubtful)
  if shares.size == 1 and not has_cut_twin and not has_doubtful_twin { shares.clear() }

  is_sure = sources.all(source => source.is_sure)
  may_be_other_twin =
    have_twins(sources) and (generated.skips_twins or skips_twins(ancestry, sources, nodes))
  var start = Start {
    branch,
    nodes,
    shares,
    confidence: if is_sure { :sure } else { :ambiguous },
    is_doubtful: not is_sure or may_be_other_twin or has_doubtful_twin,
    is_divided: has_cut_twin or sources.any(source => source.is_in_pieces()),
    has_twins: have_twins(sources),
    is_one_per_twin: generated.is_one_per_twin,
  }

  // The twins may have been merged into one.
  if not start.has_twins { start.branch = start.batch_branch() }
  start
}

fn SourceAnswer.is_in_pieces(self) -> Bool {
  @is_sure
    and if @twins is some(kin) {
      kin.any((_, each) => each.share is not none)
    } else {
      @nodes.size > 1
    }
}

fn have_twins(sources: [SourceAnswer]) -> Bool { sources.any(source => source.twins is not none) }

fn skips_twins(ancestry: Ancestry, sources: [SourceAnswer], nodes: [NodeId]) -> Bool {
  var used = Set<NodeId>()
  for id in nodes { used.extend(ancestry.nodes[id].sources()) }

  sources.any(source => source.twins is not none and not used.has_all(source.nodes))
}

// Each piece or candidate of a source that had no twins is a share of its own.
fn kin_in(sources: [SourceAnswer]) -> Map<NodeId, List<Kin>> {
  var kin = Map<NodeId, List<Kin>>()
  for source in sources {
    if source.twins is some(twins) {
      for id, each in twins { kin.get_or_insert(id, []).push(each) }
    } else if source.nodes.size > 1 {
      for id in source.nodes {
        kin.get_or_insert(id, []).push(Kin { share: id, look_alike: id })
      }
    }
  }

  kin
}

// The branch for matches that have exactly the same sources.
pub fn Start.batch_branch(self) -> Branch {
  if @is_one_per_twin { Branch { ..@branch, offered: 1, taken: 1 } } else { @branch }
}

// The branch for all the shares together. Their nodes aren't in doubt just for being more.
pub fn Start.joint_branch(self) -> Branch {
  takes_all = @shares.size > 1 and @shares.all(share => @branch.covers(share.nodes().size))
  if not takes_all or @nodes.size <= @branch.offered { return @branch }
  Branch { ..@branch, offered: @nodes.size, taken: @nodes.size }
}

// Whether the selection, or a share of it, may be in none of the nodes.
pub fn Start.has_gap(self) -> Bool {
  @is_doubtful or @shares.any(share => share.nodes().size < @branch.offered)
}

// Sums up a generated node whose sources have the answers at these positions.
pub fn family(
  ancestry: Ancestry,
  id: NodeId,
  answers: [SourceAnswer],
  positions: [Size],
) -> Family {
  node = ancestry.nodes[id]
  sources = positions.map(at => answers[at])
  found = matches(ancestry, node.step, node.role, sources)
  generated = Generated {
    sources: positions,
    is_one_per_twin: have_twins(sources)
      and found.all(other => other == id or ancestry.nodes[other].sources() != node.sources()),
    skips_twins: skips_twins(ancestry, sources, found),
  }

  Family { generated, matches: found }
}

// A match has only sources that are in the answers, and has one from each.
fn matches(ancestry: Ancestry, step: StepId, role: Text, sources: [SourceAnswer]) -> List<NodeId> {
  // Thousands of parts may share one source, so this starts from the one that the fewest have.
  rarest = sources.find_min_by(source => {
    source.nodes.keys().sum(id => i128(ancestry.offspring.of(step, role, id).size))
  }) else return []

  allowed = all_nodes(sources)
  generated_from_any(ancestry, step, role, sources[rarest].nodes).filter(id => {
    own = Set.of(ancestry.nodes[id].sources())
    allowed.has_all(own) and sources.all(source => source.nodes.has_any(own))
  })
}

fn generated_from_any(
  ancestry: Ancestry,
  step: StepId,
  role: Text,
  ids: Set<NodeId>,
) -> List<NodeId> {
  var found = Set<NodeId>()
  for id in ids { found.extend(ancestry.offspring.of(step, role, id)) }

  found.into_list()
}

fn all_nodes(sources: [SourceAnswer]) -> Set<NodeId> {
  var nodes = Set<NodeId>()
  for source in sources { nodes.add_all(source.nodes) }

  nodes
}
