// Breaks a tie among look-alikes that hints didn't settle, by what past steps did to each of them.

import ./ancestry { Ancestry, NodeId, StepId }
import ./clues { Lineup, Profile, Roster }
import ./digest { Digest }
import ./findings { Findings }
import ./look_alikes { LookAlike, are_gathered, fitting_roots, once_fitting }
import ./matching { are_twins }
import ./old_ties { is_old_lineup_of }

// A lineup may be from when the parts that are now generated were reported as created.
pub type View = as_reported | as_created

// Returns the selected part's position among the candidates, unless they've been edited.
pub fn break_tie(
  ancestry: Ancestry,
  findings: Findings,
  lineup: Lineup,
  wanted: [Text],
  look_alikes: [LookAlike],
) -> Size? {
  proved require findings.are_sound(ancestry)
    and are_gathered(ancestry, findings, wanted, look_alikes)

  if find_in_view(ancestry, findings, lineup, wanted, look_alikes, :as_reported) is some(at) {
    return at
  }

  if findings.doubts.nodes.all(node => ancestry.nodes[node].provenance is none) { return none }
  find_in_view(ancestry, findings, lineup, wanted, look_alikes, :as_created)
}

fn find_in_view(
  ancestry: Ancestry,
  findings: Findings,
  lineup: Lineup,
  wanted: [Text],
  look_alikes: [LookAlike],
  view: View,
) -> Size? {
  proved require findings.are_sound(ancestry)
    and are_gathered(ancestry, findings, wanted, look_alikes)
  claim if result is some(at) {
    at < findings.candidates.size and every other, node in findings.candidates {
      other == at or not are_twins(ancestry, findings.horizon, findings.candidates[at], node)
    }
  }

  now = roster(ancestry, findings, wanted, look_alikes, view)
  is_unedited = lineup.sums_up(now)
    or is_old_lineup_of(lineup, now, ancestry, findings, wanted, look_alikes, view)
  if is_unedited { lineup.find(now) } else { none }
}

pub fn profile(
  ancestry: Ancestry,
  horizon: StepId,
  node: NodeId,
  view: View = :as_reported,
) -> Profile {
  require node < ancestry.nodes.size

  Profile {
    hints: ancestry.hints_before(node, horizon),
    fingerprint: ancestry.nodes[node].fingerprint,
    provenance: if view == :as_created { none } else { ancestry.nodes[node].provenance?.digest },
  }
}

pub fn roster(
  ancestry: Ancestry,
  findings: Findings,
  wanted: [Text],
  look_alikes: [LookAlike],
  view: View,
) -> Roster {
  proved require findings.are_sound(ancestry)
  proved require every each in look_alikes {
    each.root < ancestry.nodes.size
      and every removal in each.removals { findings.removals.has(removal) }
  }

  claim result.candidates.size == findings.candidates.size
  claim every at, node in findings.candidates {
    result.candidates[at] == profile(ancestry, findings.horizon, node, view)
  }

  fitted = once_fitting(ancestry, findings, wanted, fitting_roots(look_alikes))
  suspects = suspect_removals(ancestry, findings.horizon, wanted, look_alikes, fitted)
  pasts = doubted_pasts(ancestry, findings, view)
  Roster {
    candidates: findings.candidates.map(node => profile(ancestry, findings.horizon, node, view)),
    pasts: findings.candidates.map(node => past(ancestry, findings.horizon, view, pasts, node)),
    removed_pasts: suspects.map(((node, step)) => {
      digest.of(
        [ancestry.steps.key_at(step)],
        [past(ancestry, findings.horizon, view, pasts, node)],
      )
    }),
  }
}

// A removed part may have been the selected one, unless both have hints and it never fitted.
fn suspect_removals(
  ancestry: Ancestry,
  horizon: StepId,
  wanted: [Text],
  look_alikes: [LookAlike],
  fitted: Set<NodeId>,
) -> List<(NodeId, StepId)> {
  proved require every each in look_alikes {
    every removal in each.removals { removal.0 < ancestry.nodes.size }
  }

  claim every removal in result {
    any each in look_alikes { each.removals.has(removal) }
  }

  look_alikes.flat_map(each => each.removals.filter(((node, _)) => {
    each.fit == :fits
      or fitted.has(node)
      or wanted.is_empty()
      or ancestry.hints_before(node, horizon).is_empty()
  }))
}

// The pasts of the look-alikes that were cut, merged or changed.
fn doubted_pasts(ancestry: Ancestry, findings: Findings, view: View) -> Map<NodeId, Digest> {
  proved require findings.are_sound(ancestry)

  var pasts = Map<NodeId, Digest>()
  for node in findings.doubts.nodes {
    if ancestry.fate_before(node, findings.horizon) is :became(_) | :split(_, _) {
      pasts[node] = past(ancestry, findings.horizon, view, pasts, node)
    }
  }

  pasts
}

// Sums up a node's ancestry and hints, and the hints of each look-alike that it came from. A piece
// or a merged part starts with none of its own, so those may be all that sets it apart.
fn past(
  ancestry: Ancestry,
  horizon: StepId,
  view: View,
  earlier: Map<NodeId, Digest>,
  id: NodeId,
) -> Digest {
  proved require id < ancestry.nodes.size

  node = ancestry.nodes[id]
  inherited = node.parents.filter_map(parent => earlier.get(parent))
  own: List<Digest> = if view == :as_created { [node.fingerprint] } else { node.digests() }
  digest.of(ancestry.hints_before(id, horizon), own + inherited)
}
