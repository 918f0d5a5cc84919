// Finds the nodes that a route's origins now stand for. A created one goes by its step and role,
// and a generated one by its sources too.

import ./ancestry { Ancestry, NodeId, StepId }
import ./route { Branch, Family, Fork, Generated }

// What a source resolves to, just before the step that generated something from it.
pub data SourceAnswer {
  nodes: Set<NodeId> = Set(),
  // If it had twins, this leaves aside which of them it was.
  is_sure: Bool = true,
  had_twins: Bool = false,
}

// Whether the sources' answers were all sure. Near misses stand in where nothing matches.
pub type Confidence = sure | ambiguous | near_miss

// Where a search starts, for one branch of an origin.
pub data Start {
  branch: Branch,
  nodes: List<NodeId> = [],
  // The matches, by which pieces or candidates their sources are. Hints only choose within a share.
  shares: List<List<NodeId>> = [],
  confidence: Confidence = :sure,
  // A source is now in pieces, so each node may have just a share of the selection.
  is_divided: Bool = false,
  // Some piece has fewer matches than the source had.
  has_gap: Bool = false,
}

pub fn Start.of(
  ancestry: Ancestry,
  horizon: StepId,
  answers: [SourceAnswer],
  origin: Fork,
  branch: Branch,
) -> Start {
  step = ancestry.steps.position(origin.step) else return Start { branch }
  if step >= horizon { return Start { branch } }
  generated = origin.generated
    else return Start { branch, nodes: ancestry.created(step, branch.role) }

  sources = generated.sources.map(at => answers[at])
  nodes = matches(ancestry, step, branch.role, sources)
  if not nodes.is_empty() { return Start.at_matches(ancestry, branch, sources, nodes) }

  misses = generated_from_any(ancestry, step, branch.role, all_nodes(sources))
  Start { branch, confidence: if misses.is_empty() { :sure } else { :near_miss }, nodes: misses }
}

fn Start.at_matches(
  ancestry: Ancestry,
  branch: Branch,
  sources: [SourceAnswer],
  nodes: [NodeId],
) -> Start {
  known = all_nodes(sources.filter(source => not source.had_twins))
  shares =
    nodes.group_by(id => ancestry.nodes[id].sources.filter(source => known.has(source))).values()
  has_gap = shares.any(share => share.size < branch.offered)
  Start {
    branch,
    nodes,
    shares,
    confidence: if sources.all(source => source.is_sure) { :sure } else { :ambiguous },
    is_divided: sources.any(
      source => source.is_sure and not source.had_twins and source.nodes.size > 1
    ),
    has_gap,
  }
}

// Whether its nodes are just look-alikes, as created ones are.
pub fn Start.is_plain(self) -> Bool { @shares.size <= 1 }

// The nodes that hints can't rule out, since nothing that came of their share has `fitted`.
pub fn Start.spared(self, fitted: Set<NodeId>) -> List<NodeId> {
  if @is_plain() { return [] }
  @shares.filter(share => not share.any(node => fitted.has(node))).flat_map(share => share)
}

// The branch for all the shares together. Their nodes aren't in doubt just for being more.
pub fn Start.joint_branch(self) -> Branch {
  if @is_plain() or not @shares.all(share => @branch.covers(share.size)) { return @branch }
  Branch { ..@branch, offered: @nodes.size, taken: @nodes.size }
}

// Sums up a generated node whose sources have the answers at these positions.
pub fn family(
  ancestry: Ancestry,
  id: NodeId,
  answers: [SourceAnswer],
  positions: [Size],
) -> Family {
  node = ancestry.nodes[id]
  sources = positions.map(at => answers[at])
  Family {
    generated: Generated { sources: positions },
    matches: matches(ancestry, node.step, node.role, sources),
  }
}

// A match has only sources that are in the answers, and has one from each.
fn matches(ancestry: Ancestry, step: StepId, role: Text, sources: [SourceAnswer]) -> List<NodeId> {
  // Thousands of parts may share one source, so this starts from the one that the fewest have.
  rarest = sources.find_min_by(source => {
    source.nodes.keys().sum(id => i128(ancestry.offspring.of(step, role, id).size))
  }) else return []

  allowed = all_nodes(sources)
  generated_from_any(ancestry, step, role, sources[rarest].nodes).filter(id => {
    own = Set.of(ancestry.nodes[id].sources)
    allowed.has_all(own) and sources.all(source => source.nodes.has_any(own))
  })
}

fn generated_from_any(
  ancestry: Ancestry,
  step: StepId,
  role: Text,
  ids: Set<NodeId>,
) -> List<NodeId> {
  var found = Set<NodeId>()
  for id in ids { found.extend(ancestry.offspring.of(step, role, id)) }

  found.into_list()
}

fn all_nodes(sources: [SourceAnswer]) -> Set<NodeId> {
  var nodes = Set<NodeId>()
  for source in sources { nodes.add_all(source.nodes) }

  nodes
}
