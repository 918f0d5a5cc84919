// Puts the pieces of each look-alike back together, so that hints judge it as a whole.

part proofs/look_alikes

import ./ancestry { Ancestry, NodeId, StepId }
import ./findings { Findings }

// How something compares with a reference's hints. It's unknown if nobody described it.
pub type Fit = fits | unknown | ruled_out

// One of the things that the selected part may be. It's a single node unless it has been cut up.
pub data LookAlike {
  // Its node from before any cut.
  root: NodeId,
  parts: List<NodeId> = [],
  removals: List<(NodeId, StepId)> = [],
  fit: Fit = :ruled_out,
  // It holds more than the selection, so a piece of it may hold none.
  has_doubtful_piece: Bool = false,
  // Some of it was removed with no hints to go by.
  has_undescribed_removal: Bool = false,
}

pub fn LookAlike.is_removed(self) -> Bool { @parts.is_empty() }

pub fn LookAlike.nodes(self) -> List<NodeId> {
  claim every node: NodeId { result.has(node) == @has(node) }

  @parts + @removals.map(((node, _)) => node)
}

// The uncut nodes of those that fit the hints.
pub fn fitting_roots(look_alikes: [LookAlike]) -> List<NodeId> {
  look_alikes.filter(each => each.fit == :fits).map(each => each.root)
}

// For each piece, the uncut look-alike, and the fit that the piece goes by.
type Traced = Map<NodeId, (NodeId, Fit)>

// Each candidate and each removal goes into exactly one look-alike.
pub fn gather(ancestry: Ancestry, findings: Findings, wanted: [Text]) -> List<LookAlike> {
  proved require findings.are_sound(ancestry)
  claim are_gathered(ancestry, findings, wanted, result)

  traced = trace_pieces(ancestry, findings, wanted)
  var look_alikes = Map<NodeId, LookAlike>()
  for at, node in findings.candidates {
    invariant every root, group in look_alikes {
      group.is_group_of(ancestry, findings, wanted, root)
    }

    invariant every done in 0..at { lists_part(look_alikes, findings, findings.candidates[done]) }

    (root, fit) = trace_node(ancestry, findings, wanted, traced, node)
    is_doubtful = findings.cuts.pieces.get(node) is some(piece) and piece.is_doubtful
    look_alikes.get_or_insert(root, LookAlike { root }).add_part(node, fit, is_doubtful)
  }

  for at, removal in findings.removals {
    invariant every root, group in look_alikes {
      group.is_group_of(ancestry, findings, wanted, root)
    }

    invariant every node in findings.candidates { lists_part(look_alikes, findings, node) }
    invariant every done in 0..at {
      lists_removal(look_alikes, findings, findings.removals[done])
    }

    (root, fit) = trace_node(ancestry, findings, wanted, traced, removal.0)
    look_alikes.get_or_insert(root, LookAlike { root }).add_removal(removal, fit)
  }

  groups = look_alikes.values()
  proof groups_are_gathered(ancestry, findings, wanted, look_alikes, groups)
  groups
}

fn LookAlike.add_part(edit self, node: NodeId, fit: Fit, is_doubtful: Bool) {
  @parts.push(node)
  if fit == :fits or @fit == :ruled_out { @fit = fit }
  if is_doubtful { @has_doubtful_piece = true }
}

// What was removed undescribed leaves the fit as it is, since callers may only describe at the end.
fn LookAlike.add_removal(edit self, removal: (NodeId, StepId), fit: Fit) {
  @removals.push(removal)
  if fit == :fits { @fit = fit }
  if fit == :unknown { @has_undescribed_removal = true }
}

fn trace_pieces(ancestry: Ancestry, findings: Findings, wanted: [Text]) -> Traced {
  proved require findings.are_sound(ancestry)
  claim every node, _ in findings.cuts.pieces { result.has(node) }
  claim is_traced(ancestry, findings, wanted, result)

  var traced: Traced = Map()
  for at in 0..findings.cuts.pieces.size {
    invariant every done in 0..at { traced.has(findings.cuts.pieces.key_at(done)) }
    invariant is_traced(ancestry, findings, wanted, traced)

    (node, whole) = (findings.cuts.pieces.key_at(at), findings.cuts.pieces.value_at(at).whole)
    (root, inherited) = trace_node(ancestry, findings, wanted, traced, whole)
    traced[node] =
      (root, Fit.of(ancestry.hints_before(node, findings.horizon), wanted).as_piece_of(inherited))
  }

  traced
}

inline fn trace_node(
  ancestry: Ancestry,
  findings: Findings,
  wanted: [Text],
  traced: Traced,
  node: NodeId,
) -> (NodeId, Fit) {
  proved require node < ancestry.nodes.size and is_traced(ancestry, findings, wanted, traced)
  proved require traced.has(node) or not findings.cuts.pieces.has(node)
  claim result.0 == uncut(findings, node) and result.1 == own_fit(ancestry, findings, wanted, node)

  traced.get(node) else (node, Fit.of(ancestry.hints_before(node, findings.horizon), wanted))
}

// All that came of the look-alikes that fitted the hints on the way, whatever merges and splits
// have done to their hints since. It leaves out the past of those that are `fitting` now, which
// their siblings share, and their own pieces.
pub fn once_fitting(
  ancestry: Ancestry,
  findings: Findings,
  wanted: [Text],
  fitting: [NodeId],
) -> Set<NodeId> {
  proved require findings.are_sound(ancestry)
  proved require every node in fitting { node < ancestry.nodes.size }

  past = ancestry.with_ancestors(fitting, findings.strangers)
  var own = Set.of(fitting), found = Set<NodeId>()
  for id in findings.doubts.nodes {
    node = ancestry.nodes[id]
    if node.parents.any(parent => own.has(parent)) { own.add(id) }
    is_rival = Fit.of(ancestry.hints_before(id, findings.horizon), wanted) == :fits
      and not past.has(id)
      and not own.has(id)
    if is_rival or node.parents.any(parent => found.has(parent)) { found.add(id) }
  }

  found
}

// Whether one of the nodes has no hints since a split into one piece dropped them. The `wanted`
// ones can still find it by those of the uncut part, which selecting it again wouldn't record.
pub fn need_uncut_hints(
  ancestry: Ancestry,
  horizon: StepId,
  wanted: [Text],
  nodes: [NodeId],
) -> Bool {
  proved require every id in nodes { id < ancestry.nodes.size }

  if wanted.is_empty() { return false }
  undescribed = nodes.filter(id => ancestry.hints_before(id, horizon).is_empty())
  ancestry.with_ancestors(undescribed).any(id => {
    ancestry.fate_before(id, horizon) is :split(_, pieces)
      and pieces.size == 1
      and pieces.value_at(0).size == 1
      and not ancestry.hints_before(id, horizon).is_empty()
  })
}

// Every hint has to match. If the best partial match won, then a hint that all the candidates used
// to share could decide. A part that nobody described can't be ruled out, since the hints may be
// true of it too.
fn Fit.of(hints: [Text], wanted: [Text]) -> Fit {
  claim result == compared(hints, wanted)

  if hints.is_empty() { return :unknown }
  if not wanted.is_empty() and wanted.all(hint => hints.has(hint)) { :fits } else { :ruled_out }
}

table Fit.as_piece_of(self, whole: Fit) -> Fit {
  _        | :fits => :fits
  :unknown | _     => whole
  _        | _     => self
}

// The terms that claims about look-alikes are written in.

// The look-alike that the node is a piece of, or else the node itself.
pub spec fn uncut(findings: Findings, node: NodeId) -> NodeId {
  decreases node
  claim result <= node

  if findings.cuts.pieces.get(node) is some(piece) and piece.whole < node {
    uncut(findings, piece.whole)
  } else {
    node
  }
}

spec fn compared(hints: [Text], wanted: [Text]) -> Fit {
  if hints.size == 0 { return :unknown }
  if wanted.size == 0 or any hint in wanted { not hints.has(hint) } { :ruled_out } else { :fits }
}

// A piece fits if the uncut part did. Otherwise it goes by its own hints, if it has any.
spec fn own_fit(ancestry: Ancestry, findings: Findings, wanted: [Text], node: NodeId) -> Fit {
  decreases node
  claim result != :fits or not wanted.is_empty()

  own: Fit = if node < ancestry.nodes.size {
    compared(ancestry.hints_before(node, findings.horizon), wanted)
  } else {
    :unknown
  }

  piece = findings.cuts.pieces.get(node) else return own
  if piece.whole >= node { return own }
  inherited = own_fit(ancestry, findings, wanted, piece.whole)
  if inherited == :fits or own == :unknown { inherited } else { own }
}

// How the whole look-alike that a node belongs to compares with the hints.
pub spec fn standing(ancestry: Ancestry, findings: Findings, wanted: [Text], node: NodeId) -> Fit {
  opaque

  root = uncut(findings, node)
  if (any part in findings.candidates {
    uncut(findings, part) == root and own_fit(ancestry, findings, wanted, part) == :fits
  })
      or any removal in findings.removals {
        uncut(findings, removal.0) == root
          and own_fit(ancestry, findings, wanted, removal.0) == :fits
      } {
    return :fits
  }

  is_open = any part in findings.candidates {
    uncut(findings, part) == root and own_fit(ancestry, findings, wanted, part) == :unknown
  }

  if is_open { :unknown } else { :ruled_out }
}

// Whether there are hints, and they fit a candidate or something that was removed.
pub spec fn has_any_fit(ancestry: Ancestry, findings: Findings, wanted: [Text]) -> Bool {
  not wanted.is_empty()
    and ((any node in findings.candidates { own_fit(ancestry, findings, wanted, node) == :fits })
      or any removal in findings.removals {
        own_fit(ancestry, findings, wanted, removal.0) == :fits
      })
}

pub spec fn LookAlike.has(self, node: NodeId) -> Bool {
  @parts.has(node) or any removal in @removals { removal.0 == node }
}

// Whether the findings are grouped by their uncut nodes, and each group has the fit of its nodes.
pub spec fn are_gathered(
  ancestry: Ancestry,
  findings: Findings,
  wanted: [Text],
  groups: [LookAlike],
) -> Bool {
  (every node in findings.candidates {
    any group in groups { group.parts.has(node) }
  })
    and (every removal in findings.removals {
      any group in groups { group.removals.has(removal) }
    })
    and (has_any_fit(ancestry, findings, wanted) or every group in groups { group.fit != :fits })
    and every group in groups {
      group.root < ancestry.nodes.size and group.is_whole(ancestry, findings, wanted)
    }
}

spec fn LookAlike.is_whole(self, ancestry: Ancestry, findings: Findings, wanted: [Text]) -> Bool {
  (every removal in @removals {
    findings.removals.has(removal) and standing(ancestry, findings, wanted, removal.0) == @fit
  })
    and every node in @parts {
      findings.candidates.has(node)
        and standing(ancestry, findings, wanted, node) == @fit
        and (every removal in @removals { uncut(findings, removal.0) == uncut(findings, node) })
        and every other in findings.candidates {
          @parts.has(other) == (uncut(findings, other) == uncut(findings, node))
        }
    }
}

pub proof fn own_hints_fit(ancestry: Ancestry, findings: Findings, node: NodeId, hints: [Text]) {
  require node < ancestry.nodes.size, findings.candidates.has(node)
  require hints == ancestry.hints_before(node, findings.horizon)
  claim hints.is_empty() or standing(ancestry, findings, hints, node) == :fits
}
