// Puts the pieces of each look-alike back together, so that hints judge it as a whole.

import ./ancestry { NodeId, StepId }
import ./search { Findings }

// How something compares with a reference's hints. It's unknown if nobody described it.
pub type Fit = fits | unknown | ruled_out

// One of the things that the selected part may be. It's a single node unless it has been cut up.
pub data LookAlike {
  parts: List<NodeId> = [],
  removals: List<(NodeId, StepId)> = [],
  fit: Fit = :ruled_out,
  // It holds more than the selection, so a piece of it may hold none.
  has_doubtful_piece: Bool = false,
}

pub fn LookAlike.is_removed(self) -> Bool { @parts.is_empty() }

pub fn LookAlike.nodes(self) -> List<NodeId> { @parts + @removals.map(((node, _)) => node) }

// Each candidate and each removal goes into exactly one look-alike.
pub fn gather(findings: Findings, own_fit: fn(NodeId) -> Fit) -> List<LookAlike> {
  // For each piece, the uncut look-alike, and the fit that the piece goes by.
  var traced = Map<NodeId, (NodeId, Fit)>()
  for node, piece in findings.pieces {
    (uncut, inherited) = traced.get(piece.whole) else (piece.whole, own_fit(piece.whole))
    traced[node] = (uncut, own_fit(node).as_piece_of(inherited))
  }

  var look_alikes = Map<NodeId, LookAlike>()
  for node in findings.candidates {
    (uncut, fit) = traced.get(node) else (node, own_fit(node))
    edit look_alike = look_alikes.get_or_insert(uncut, LookAlike {})
    look_alike.parts.push(node)
    if fit == :fits or look_alike.fit == :ruled_out { look_alike.fit = fit }
    if findings.pieces.get(node) is some(piece) and piece.is_widened {
      look_alike.has_doubtful_piece = true
    }
  }

  // What was removed undescribed counts for nothing, since callers may only describe at the end.
  for (node, step) in findings.removals {
    (uncut, fit) = traced.get(node) else (node, own_fit(node))
    edit look_alike = look_alikes.get_or_insert(uncut, LookAlike {})
    look_alike.removals.push((node, step))
    if fit == :fits { look_alike.fit = fit }
  }

  look_alikes.values()
}

table Fit.as_piece_of(self, whole: Fit) -> Fit {
  _        | :fits => :fits
  :unknown | _     => whole
  _        | _     => self
}
