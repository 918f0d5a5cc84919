// Selects and resolves in terms of the family tree alone, so that no part number can sway either.

part proofs/matching

import ./ancestry { Ancestry, NodeId, StepId }
import ./clues { Clues, Lineup, have_same_summary, lineup_finds_its_part }
import ./findings { Findings }
import ./hint_rules { are_hints_ignored, can_blame_a_fit, is_a_fit_enough }
import ./look_alikes {
  LookAlike, are_gathered, fitting_roots, gather, has_any_fit, once_fitting, standing, uncut,
}
import ./ties { break_tie, profile, roster }

pub type Answer =
  | sure(List<NodeId>)
  | ambiguous(List<NodeId>)
  // These are the removals to blame. There are none if nothing on the route was created.
  | lost(List<(NodeId, StepId)>)

// An ambiguity, or a loss if no part is left.
pub fn Answer.doubting(take parts: List<NodeId>, take removals: List<(NodeId, StepId)>) -> Answer {
  if parts.is_empty() { :lost(removals) } else { :ambiguous(parts) }
}

// What ancestry alone gives, where it leaves doubt.
pub fn Answer.without_hints(findings: Findings) -> Answer {
  Answer.doubting(findings.candidates, findings.removals)
}

pub fn Answer.nodes(self) -> [NodeId] {
  match self {
    :sure(nodes) | :ambiguous(nodes) => nodes
    :lost(_) => []
  }
}

pub fn Answer.doubted(take self) -> Answer {
  if self is :sure(nodes) { :ambiguous(nodes) } else { self }
}

// The candidates that have exactly this node's ancestry and hints, itself included.
pub fn twins(ancestry: Ancestry, findings: Findings, node: NodeId) -> List<NodeId> {
  proved require findings.are_sound(ancestry) and node < ancestry.nodes.size
  claim every other: NodeId {
    result.has(other)
      == (findings.candidates.has(other) and are_twins(ancestry, findings.horizon, other, node))
  }

  claim every at, other in result {
    every earlier in 0..at { result[earlier] != other }
  }

  selected = profile(ancestry, findings.horizon, node)
  findings.candidates.filter(other => {
    // This first test spares most candidates a copy of their hints.
    ancestry.hints_before(other, findings.horizon) == selected.hints
      and profile(ancestry, findings.horizon, other) == selected
  })
}

// What it takes to pick a node out of what its own route finds.
pub fn clues_to(ancestry: Ancestry, findings: Findings, node: NodeId) -> Clues {
  proved require findings.are_sound(ancestry) and node < ancestry.nodes.size
  claim result.hints == ancestry.hints_before(node, findings.horizon)

  clues = Clues { hints: ancestry.hints_before(node, findings.horizon) }
  if findings.is_certain() { return clues }

  // A lineup is slow to check, so it's only kept where the hints aren't enough.
  look_alikes = gather(ancestry, findings, clues.hints)
  if answer_by_hints(ancestry, findings, clues, look_alikes) == :sure([node]) { return clues }
  with_lineup(ancestry, findings, node, look_alikes)
}

// The same for a node that has twins, so that no lineup could pick it out.
pub fn clues_among_twins(ancestry: Ancestry, findings: Findings, node: NodeId) -> Clues {
  proved require findings.are_sound(ancestry) and node < ancestry.nodes.size
  claim result.hints == ancestry.hints_before(node, findings.horizon) and result.lineup is none

  hints = ancestry.hints_before(node, findings.horizon)
  if findings.removals.is_empty() { return Clues.among_rivals(hints, []) }
  Clues.among_rivals(hints, gather(ancestry, findings, hints))
}

// The look-alikes have to be those that the node's own hints gather.
pub fn with_lineup(
  ancestry: Ancestry,
  findings: Findings,
  node: NodeId,
  look_alikes: [LookAlike],
) -> Clues {
  proved require findings.are_sound(ancestry) and node < ancestry.nodes.size
  proved require are_gathered(
    ancestry,
    findings,
    ancestry.hints_before(node, findings.horizon),
    look_alikes,
  )

  selected = profile(ancestry, findings.horizon, node)
  lineup = Lineup(selected, roster(ancestry, findings, selected.hints, look_alikes, :as_reported))
  Clues { ..Clues.among_rivals(selected.hints, look_alikes), lineup }
}

pub fn decide(ancestry: Ancestry, findings: Findings, clues: Clues) -> Answer {
  proved require findings.are_sound(ancestry)
  claim result.is_drawn_from(findings)
  claim result.has_everyone(findings)
    or result.breaks_tie(ancestry, findings, clues)
    or result.follows_hints(ancestry, findings, clues)
  claim result.breaks_tie(ancestry, findings, clues)
    or result.keeps_all_that_may_fit(ancestry, findings, clues.hints)

  candidates = findings.candidates
  if candidates.is_empty() {
    if not can_blame_a_fit(findings, clues) { return :lost(findings.removals) }
  } else if findings.is_certain() {
    return :sure(candidates)
  }

  // Clues could rule out a part that's known to hold some of the selection.
  if findings.doubts.count < candidates.size { return :ambiguous(candidates) }

  look_alikes = gather(ancestry, findings, clues.hints)
  if clues.lineup is some(lineup)
      and break_tie(ancestry, findings, lineup, clues.hints, look_alikes) is some(at) {
    return :sure([candidates[at]])
  }

  answer_by_hints(ancestry, findings, clues, look_alikes)
}

// Whether a lineup shows that the answer has exactly the selected part's ancestry and hints.
pub fn is_unchanged(ancestry: Ancestry, findings: Findings, clues: Clues, answer: Answer) -> Bool {
  proved require findings.are_sound(ancestry) and answer.is_drawn_from(findings)

  clues.lineup is some(lineup)
    and answer is :sure([node])
    and profile(ancestry, findings.horizon, node).summary() == lineup.selected
}

fn answer_by_hints(
  ancestry: Ancestry,
  findings: Findings,
  clues: Clues,
  look_alikes: [LookAlike],
) -> Answer {
  proved require findings.are_sound(ancestry)
    and are_gathered(ancestry, findings, clues.hints, look_alikes)
  claim result.is_drawn_from(findings) and result.follows_hints(ancestry, findings, clues)
  claim result.keeps_cuts_whole(ancestry, findings, clues.hints)

  if are_hints_ignored(ancestry, findings, look_alikes, :look_alikes) {
    return Answer.without_hints(findings)
  }

  fitting = fitting_roots(look_alikes)
  verdict = clues.judge(look_alikes)
  positions = verdict.positions()
  ends = nodes_of(look_alikes, positions)
  proof ends_follow_hints(ancestry, findings, clues.hints, look_alikes, positions, ends)
  fitted = once_fitting(ancestry, findings, clues.hints, fitting)
  kept = in_the_running(ancestry, findings, ends, fitting, fitted)
  parts = findings.candidates.filter(node => kept.has(node))
  prove every node: NodeId {
    parts.has(node) == (findings.candidates.has(node) and kept.has(node))
  }

  prove every node in findings.candidates {
    if is_cut_from_a_fit(ancestry, findings, clues.hints, node) { parts.has(node) }
  }

  removals = findings.removals.filter(((node, _)) => kept.has(node))
  if parts.is_empty() { return :lost(removals) }

  // Even if it's the right look-alike, each part has to hold some of the selection. All of that may
  // have been in what was removed.
  may_be_gone = not removals.is_empty() and parts.any(node => findings.doubts.offcuts.has(node))
  if verdict is :chosen(at)
      and is_a_fit_enough(findings, clues, look_alikes, fitted)
      and look_alikes[at].parts == parts
      and not look_alikes[at].has_doubtful_piece
      and not may_be_gone {
    return :sure(parts)
  }

  :ambiguous(parts)
}

// Widens the `ends` that the hints leave. Only an unmixed look-alike's pieces were judged as one,
// but the hints mustn't keep any piece without the rest of its cut. They only narrow down a piece
// in which something is `fitting`. What once `fitted` stays too, if it was removed.
fn in_the_running(
  ancestry: Ancestry,
  findings: Findings,
  ends: [NodeId],
  fitting: [NodeId],
  fitted: Set<NodeId>,
) -> Set<NodeId> {
  proved require findings.are_sound(ancestry)
  proved require every node in ends { ancestry.is_made_before(node, findings.horizon) }
  proved require every node in fitting { node < ancestry.nodes.size }
  claim every node in ends { result.has(node) }
  claim every node in ends {
    every other: NodeId {
      if are_cut_apart(ancestry, findings, node, other) { result.has(other) }
    }
  }

  claim every node in result {
    ends.has(node)
      or not ancestry.exists_before(node, findings.horizon)
      or ancestry.came_of_any(node, findings.cuts.wholes)
  }

  settled = ancestry.with_ancestors(fitting, findings.strangers)
  var healed = Set<NodeId>()
  for seam, roles in findings.cuts.seams {
    invariant every node in healed { findings.cuts.seams.has(node) }

    if roles.all(pieces => pieces.any(piece => settled.has(piece))) { healed.add(seam) }
  }

  var rivals = findings.removals.map(((node, _)) => node)

  // Nor is the part lost while a piece remains of something that once fitted.
  if ends.all(node => ancestry.fate_before(node, findings.horizon) is :removed(_)) {
    rivals.extend(findings.cuts.wholes.keys())
  }

  rivals.retain(node => fitted.has(node))
  ancestry.with_other_pieces(rivals + ends, settled, findings.cuts.wholes, healed)
}

// The uncut nodes of the look-alikes that fit the hints.
pub fn fitting_now(ancestry: Ancestry, findings: Findings, hints: [Text]) -> List<NodeId> {
  proved require findings.are_sound(ancestry)
  claim every node in result { node < ancestry.nodes.size }

  fitting_roots(gather(ancestry, findings, hints))
}

// Whether there are hints, and just one look-alike remains, which doesn't fit them.
pub fn is_lone_misfit(ancestry: Ancestry, findings: Findings, hints: [Text]) -> Bool {
  proved require findings.are_sound(ancestry)
  claim if result {
    not hints.is_empty()
      and every node in findings.candidates { standing(ancestry, findings, hints, node) != :fits }
  }

  if hints.is_empty() { return false }
  survivors = gather(ancestry, findings, hints).filter(each => not each.is_removed())
  survivors is [only] and only.fit != :fits
}

fn nodes_of(look_alikes: [LookAlike], positions: [Size]) -> List<NodeId> {
  proved require every at in positions { at < look_alikes.size }
  claim every node: NodeId {
    result.has(node) == any at in positions { look_alikes[at].has(node) }
  }

  var nodes = List<NodeId>()
  for at in positions { nodes.append(look_alikes[at].nodes()) }

  nodes
}

// The terms that claims about answers are written in.

pub spec fn Answer.includes(self, node: NodeId) -> Bool {
  match self {
    :sure(nodes) | :ambiguous(nodes) => nodes.has(node)
    :lost(_) => false
  }
}

// Whether two nodes came to be in the same way, and have the same hints.
pub spec fn are_twins(ancestry: Ancestry, horizon: StepId, one: NodeId, other: NodeId) -> Bool {
  ancestry.nodes.get(one) is some(a)
    and ancestry.nodes.get(other) is some(b)
    and a.fingerprint == b.fingerprint
    and a.provenance?.digest == b.provenance?.digest
    and ancestry.hints_before(one, horizon) == ancestry.hints_before(other, horizon)
}

pub spec fn Answer.is_drawn_from(self, findings: Findings) -> Bool {
  match self {
    :sure(nodes) | :ambiguous(nodes) => not nodes.is_empty()
      and every node in nodes { findings.candidates.has(node) }
    :lost(removals) => every removal in removals { findings.removals.has(removal) }
  }
}

// Whether it has every candidate, and is sure of them only if their ancestry is.
pub spec fn Answer.has_everyone(self, findings: Findings) -> Bool {
  (every node in findings.candidates { @includes(node) })
    and (self is not :sure(_) or findings.is_certain())
}

// Whether a lineup has picked one candidate, which has no twin.
pub spec fn Answer.breaks_tie(self, ancestry: Ancestry, findings: Findings, clues: Clues) -> Bool {
  clues.lineup is not none and self is :sure([node]) and every other in findings.candidates {
    other == node or not are_twins(ancestry, findings.horizon, node, other)
  }
}

pub spec fn Answer.follows_hints(
  self,
  ancestry: Ancestry,
  findings: Findings,
  clues: Clues,
) -> Bool {
  (has_any_fit(ancestry, findings, clues.hints) or @has_everyone(findings))
    and every node in findings.candidates {
      fit = standing(ancestry, findings, clues.hints, node)
      if not @includes(node) {
        fit == :ruled_out
      } else if self is :sure(_) {
        clues.lineup is none
          and fit == :fits
          and @is_all_of_sole_fit(ancestry, findings, clues.hints, node)
      } else {
        // One that's ruled out stays only if they all do, or with another piece of its cut.
        fit != :ruled_out
          or @has_everyone(findings)
          or ancestry.came_of_any(node, findings.cuts.wholes)
      }
    }
}

// Whether it has every piece of the node's look-alike, and the hints rule out all the others,
// even those that were removed.
spec fn Answer.is_all_of_sole_fit(
  self,
  ancestry: Ancestry,
  findings: Findings,
  hints: [Text],
  node: NodeId,
) -> Bool {
  (every other in findings.candidates {
    if uncut(findings, other) == uncut(findings, node) {
      @includes(other)
    } else {
      standing(ancestry, findings, hints, other) == :ruled_out
    }
  })
    and every removal in findings.removals {
      uncut(findings, removal.0) == uncut(findings, node)
        or standing(ancestry, findings, hints, removal.0) == :ruled_out
    }
}

// Whether one split made both nodes, and the route had no choice among its pieces.
spec fn are_cut_apart(ancestry: Ancestry, findings: Findings, one: NodeId, other: NodeId) -> Bool {
  ancestry.nodes.get(one) is some(node) and any cut in node.parents {
    findings.cuts.wholes.has(cut)
      and not findings.cuts.seams.has(cut)
      and ancestry.nodes.get(cut) is some(whole)
      and whole.fate.leads_to(other)
  }
}

// Whether such a split parted the node from one that fits the hints, even one that was removed.
pub spec fn is_cut_from_a_fit(
  ancestry: Ancestry,
  findings: Findings,
  hints: [Text],
  node: NodeId,
) -> Bool {
  any other: NodeId {
    (findings.candidates.has(other) or any removal in findings.removals { removal.0 == other })
      and standing(ancestry, findings, hints, other) == :fits
      and are_cut_apart(ancestry, findings, other, node)
  }
}

spec fn Answer.keeps_cuts_whole(
  self,
  ancestry: Ancestry,
  findings: Findings,
  hints: [Text],
) -> Bool {
  every node in findings.candidates {
    if is_cut_from_a_fit(ancestry, findings, hints, node) { @includes(node) }
  }
}

// Whether it only leaves out what the hints rule out, and keeps the pieces of a cut together.
pub spec fn Answer.keeps_all_that_may_fit(
  self,
  ancestry: Ancestry,
  findings: Findings,
  hints: [Text],
) -> Bool {
  @keeps_cuts_whole(ancestry, findings, hints) and every node in findings.candidates {
    @includes(node)
      or (has_any_fit(ancestry, findings, hints)
        and standing(ancestry, findings, hints, node) == :ruled_out)
  }
}

// Whether SHA-256 gives different summaries to any two of the tree's parts that aren't twins.
pub spec fn has_no_collisions(ancestry: Ancestry) -> Bool {
  every horizon: StepId {
    every one in 0..ancestry.nodes.size {
      every other in 0..ancestry.nodes.size {
        if have_same_summary(profile(ancestry, horizon, one), profile(ancestry, horizon, other)) {
          are_twins(ancestry, horizon, one, other)
        }
      }
    }
  }
}

pub proof fn clues_pick_their_node(ancestry: Ancestry, findings: Findings, node: NodeId) {
  require findings.are_sound(ancestry), findings.leave_open(node), has_no_collisions(ancestry)
  require every other in findings.candidates {
    other == node or not are_twins(ancestry, findings.horizon, other, node)
  }

  claim if clues_to(ancestry, findings, node) returns clues
      and decide(ancestry, findings, clues) returns answer {
    answer == :sure([node])
  }

  if gather(ancestry, findings, ancestry.hints_before(node, findings.horizon)) returns look_alikes {
    lineup_picks_its_node(ancestry, findings, node, look_alikes)
  }
}

pub proof fn lineup_picks_its_node(
  ancestry: Ancestry,
  findings: Findings,
  node: NodeId,
  look_alikes: [LookAlike],
) {
  require findings.are_sound(ancestry), findings.leave_open(node), has_no_collisions(ancestry)
  require gather(ancestry, findings, ancestry.hints_before(node, findings.horizon)) == look_alikes
  require every other in findings.candidates {
    other == node or not are_twins(ancestry, findings.horizon, other, node)
  }

  claim if with_lineup(ancestry, findings, node, look_alikes) returns clues
      and decide(ancestry, findings, clues) returns answer {
    answer == :sure([node])
  }

  hints = ancestry.hints_before(node, findings.horizon)
  if roster(ancestry, findings, hints, look_alikes, :as_reported) returns everyone
      and findings.candidates.find(node) is some(at) {
    lineup_finds_its_part(everyone, at)
  }
}
