// What a search has found: where a route ends now, and what that leaves in doubt.

import ./ancestry { Ancestry, NodeId, Siblings, StepId }
import ./extent { Extents, add_extent }
import ./old_ties { OldEvidence }
import ./origins { Start }
import ./route { Fork, Makeup, Overview }
import ./trail { Trail }

pub data Findings {
  // All of this is as it was just before this step.
  horizon: StepId,
  starts: ProofOnly<List<Start>>,
  makeup: Makeup,
  candidates: List<NodeId> = [],
  // How the candidates compare with the selection. They only hold less here if their matches did.
  extents: Extents = Map(),
  // The nodes that would have been candidates, and the steps that removed them.
  removals: List<(NodeId, StepId)> = [],
  // Whether one of those didn't come from a look-alike.
  has_other_removal: Bool = false,
  // Whether something on the route is no longer made, so that the selection may be nowhere.
  has_gap: Bool = false,
  // The nodes that are off the route, but were merged with one that's on it.
  strangers: Set<NodeId> = Set(),
  doubts: Doubts = Doubts {},
  cuts: Cuts = Cuts {},
  old_evidence: OldEvidence = OldEvidence {},
}

// What may hold none of the selection. A `Trail` says why.
pub data Doubts {
  // Every such node on the way, oldest first, and those of them that are stand-ins.
  nodes: List<NodeId> = [],
  stand_ins: Set<NodeId> = Set(),
  // How many are candidates, and those candidates that may be offcuts.
  count: Size = 0,
  offcuts: Set<NodeId> = Set(),
  // The candidates that may be offcuts because their matches hold more or less. They needn't be
  // among any of the above.
  offcuts_by_sources: Set<NodeId> = Set(),
}

// The splits at which the route doesn't say which one role to take.
pub data Cuts {
  // The nodes whose splits would have cut up the selection, if it was in them.
  wholes: Set<NodeId> = Set(),
  // Those whose pieces the route's part was merged from, and the pieces with each of its roles.
  seams: Map<NodeId, List<List<NodeId>>> = Map(),
  // The pieces of each look-alike that was cut by a step that didn't cut the selection. They're
  // candidates, removals or nodes that were cut again, and the oldest come first.
  pieces: Map<NodeId, Piece> = Map(),
}

// The whole is the node whose split last made this piece. If that held something else too, the
// piece may hold none of the selection, even if it's the right look-alike.
pub data Piece { whole: NodeId, is_doubtful: Bool }

// Whether every candidate holds some of the selection. A lone candidate does if there's nowhere
// else for the selection to be.
pub fn Findings.is_certain(self) -> Bool {
  @doubts.count == 0 or (@candidates.size == 1 and not @has_gap and @removals.is_empty())
}

// Whether the candidate may hold none of the selection, for reasons that lie in its match's
// sources. It `is_parted` if some of that match went elsewhere.
pub fn Findings.may_have_missed(self, id: NodeId, is_parted: Bool) -> Bool {
  extent = @extents.get(id) else return false
  is_offcut = @doubts.offcuts.has(id) or @doubts.offcuts_by_sources.has(id)
  if extent.may_hold_none or (is_offcut and is_parted) { return true }
  is_offcut and match extent.less {
    :no => false
    // Look-alikes that went different ways make an offcut even with the same steps, but then they
    // leave another candidate or a cut.
    :maybe =>
      extent.more == :yes or (@doubts.offcuts.has(id) and @is_certain() and @cuts.wholes.is_empty())
    :yes => true
  }
}

pub fn Findings.add_candidate(edit self, id: NodeId, trail: Trail, overview: Overview) {
  @candidates.push(id)
  add_extent(edit @extents, id, trail.extent(overview))
  @doubts.add_candidate(id, trail)
  @cuts.add_piece(id, trail, overview)
}

pub fn Findings.add_removal(edit self, id: NodeId, step: StepId, trail: Trail, overview: Overview) {
  @removals.push((id, step))
  if trail.look_alike.sibling is none { @has_other_removal = true }
  @cuts.add_piece(id, trail, overview)
}

pub fn Doubts.add_node(edit self, id: NodeId, trail: Trail) {
  if trail.doubt.is_doubtful { @nodes.push(id) }
  if trail.doubt == :stand_in { @stand_ins.add(id) }
}

fn Doubts.add_candidate(edit self, id: NodeId, trail: Trail) {
  if trail.doubt.is_doubtful { @count += 1 }
  if trail.doubt.may_be_offcut { @offcuts.add(id) }
  if trail.is_offcut_by_sources { @offcuts_by_sources.add(id) }
}

// Does nothing unless the node is a piece of a look-alike.
pub fn Cuts.add_piece(edit self, id: NodeId, trail: Trail, overview: Overview) {
  if trail.look_alike.whole is some(whole) {
    @pieces[id] = Piece { whole, is_doubtful: trail.may_hold_more(overview) }
  }
}

// Does nothing if the route says which one role to take. It can't where a merge or a deleted split
// has brought different paths together.
pub fn Cuts.add_split(
  edit self,
  whole: NodeId,
  pieces: Siblings,
  choices: [Fork?],
  have_paths_met: Bool,
) {
  forks = choices.filter_map(choice => choice).filter(fork => fork.has_every_role_in(pieces))
  if forks.is_empty() or have_paths_met {
    @wholes.add(whole)
  } else if forks is [fork] and fork.branches.size > 1 {
    @wholes.add(whole)
    @seams[whole] = fork.branches.filter_map(branch => pieces.get(branch.role))
  }
}

// The terms that claims about findings are written in.

// Whether the candidates exist and are in order, and the other ids are the tree's own.
pub spec fn Findings.are_sound(self, ancestry: Ancestry) -> Bool {
  @doubts.count <= @candidates.size
    and (every at, id in @candidates {
      ancestry.exists_before(id, @horizon) and every earlier in 0..at { @candidates[earlier] < id }
    })
    and (every removal in @removals {
      ancestry.is_gone_before(removal.0, @horizon) and removal.1 < ancestry.steps.size
    })
    and (every id, piece in @cuts.pieces { piece.whole < id < ancestry.nodes.size })
    and (every at in 0..@cuts.pieces.size {
      every earlier in 0..at { @cuts.pieces.key_at(earlier) < @cuts.pieces.key_at(at) }
    })
    and (every id in @doubts.nodes { id < ancestry.nodes.size })
    and (every id in @old_evidence.new_cuts { id < ancestry.nodes.size })
    and every id in @cuts.wholes { ancestry.is_gone_before(id, @horizon) }
}

// Whether the node is the only candidate, or is among candidates that are all doubtful.
pub spec fn Findings.leave_open(self, id: NodeId) -> Bool {
  @candidates == [id] or (@candidates.has(id) and @doubts.count == @candidates.size)
}

pub spec fn holds_a_start(ancestry: Ancestry, starts: [Start], id: NodeId) -> Bool {
  any start in starts {
    any origin in start.nodes { ancestry.holds(id, origin) }
  }
}

pub spec fn Findings.can_reach(self, ancestry: Ancestry, id: NodeId) -> Bool {
  ancestry.is_made_before(id, @horizon) and holds_a_start(ancestry, @starts, id)
}

pub spec fn Findings.are_older_than(self, limit: Int) -> Bool {
  (every id in @candidates { id < limit }) and every id, _ in @cuts.pieces { id < limit }
}
