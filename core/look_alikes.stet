// Puts the pieces of each look-alike back together, so that hints judge it as a whole.

import ./ancestry { Ancestry, NodeId, StepId }
import ./search { Findings }

// How something compares with a reference's hints. It's unknown if nobody described it.
pub type Fit = fits | unknown | ruled_out

// One of the things that the selected part may be. It's a single node unless it has been cut up.
pub data LookAlike {
  parts: List<NodeId> = [],
  removals: List<(NodeId, StepId)> = [],
  fit: Fit = :ruled_out,
  // It holds more than the selection, so a piece of it may hold none.
  has_doubtful_piece: Bool = false,
}

pub fn LookAlike.is_removed(self) -> Bool { @parts.is_empty() }

pub fn LookAlike.nodes(self) -> List<NodeId> { @parts + @removals.map(((node, _)) => node) }

// Each candidate and each removal goes into exactly one look-alike.
pub fn gather(ancestry: Ancestry, findings: Findings, wanted: [Text]) -> List<LookAlike> {
  // For each piece, the uncut look-alike, and the fit that the piece goes by.
  var traced = Map<NodeId, (NodeId, Fit)>()
  for node, piece in findings.pieces {
    (uncut, inherited) =
      traced.get(piece.whole) else (piece.whole, Fit.of(ancestry.nodes[piece.whole].hints, wanted))
    traced[node] = (uncut, Fit.of(ancestry.nodes[node].hints, wanted).as_piece_of(inherited))
  }

  var look_alikes = Map<NodeId, LookAlike>()
  for node in findings.candidates {
    (uncut, fit) = traced.get(node) else (node, Fit.of(ancestry.nodes[node].hints, wanted))
    edit look_alike = look_alikes.get_or_insert(uncut, LookAlike {})
    look_alike.parts.push(node)
    if fit == :fits or look_alike.fit == :ruled_out { look_alike.fit = fit }
    if findings.pieces.get(node) is some(piece) and piece.is_widened {
      look_alike.has_doubtful_piece = true
    }
  }

  // What was removed undescribed counts for nothing, since callers may only describe at the end.
  for (node, step) in findings.removals {
    (uncut, fit) = traced.get(node) else (node, Fit.of(ancestry.nodes[node].hints, wanted))
    edit look_alike = look_alikes.get_or_insert(uncut, LookAlike {})
    look_alike.removals.push((node, step))
    if fit == :fits { look_alike.fit = fit }
  }

  look_alikes.values()
}

// Every hint has to match. If the best partial match won, then a hint that all the candidates used
// to share could decide. A part that nobody described can't be ruled out, since the hints may be
// true of it too.
fn Fit.of(hints: [Text], wanted: [Text]) -> Fit {
  if hints.is_empty() { return :unknown }
  if not wanted.is_empty() and wanted.all(hint => hints.has(hint)) { :fits } else { :ruled_out }
}

table Fit.as_piece_of(self, whole: Fit) -> Fit {
  _        | :fits => :fits
  :unknown | _     => whole
  _        | _     => self
}
