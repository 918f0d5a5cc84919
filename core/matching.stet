// Selects and resolves in terms of the family tree alone, so that no part number can sway either.

import ./ancestry { Ancestry, NodeId, StepId }
import ./clues { Clues, Lineup, Profile, Roster }
import ./digest
import ./look_alikes { LookAlike, gather }
import ./search { Findings }

pub type Answer =
  | sure(List<NodeId>)
  | ambiguous(List<NodeId>)
  // These are the removals to blame. There are none if nothing on the route was created.
  | lost(List<(NodeId, StepId)>)

// The candidates that have exactly this node's ancestry and hints, itself included.
pub fn twins(ancestry: Ancestry, findings: Findings, node: NodeId) -> List<NodeId> {
  selected = profile(ancestry, node)
  findings.candidates.filter(other => profile(ancestry, other) == selected)
}

// What it takes to pick a node out of what its own route finds.
pub fn clues_to(ancestry: Ancestry, findings: Findings, node: NodeId) -> Clues {
  clues = Clues { hints: ancestry.nodes[node].hints }
  if findings.is_certain() { return clues }

  // A lineup is slow to check, so it's only kept where the hints aren't enough.
  look_alikes = gather(ancestry, findings, clues.hints)
  if go_by_hints(ancestry, findings, clues, look_alikes) == :sure([node]) { return clues }
  lineup = Lineup(profile(ancestry, node), roster(ancestry, findings, look_alikes))
  Clues { ..clues, lineup }
}

pub fn decide(ancestry: Ancestry, findings: Findings, clues: Clues) -> Answer {
  candidates = findings.candidates
  if candidates.is_empty() {
    // If a look-alike was cut up, the hints say whose last piece the loss should name.
    if findings.pieces.is_empty() { return :lost(findings.removals) }
  } else if findings.is_certain() {
    return :sure(candidates)
  }

  // Clues could rule out a part that's known to hold some of the selection.
  if findings.doubtful_count < candidates.size { return :ambiguous(candidates) }

  look_alikes = gather(ancestry, findings, clues.hints)
  if clues.lineup is some(lineup) {
    if lineup.find(roster(ancestry, findings, look_alikes)) is some(at) {
      return :sure([candidates[at]])
    }
  }

  go_by_hints(ancestry, findings, clues, look_alikes)
}

fn go_by_hints(
  ancestry: Ancestry,
  findings: Findings,
  clues: Clues,
  look_alikes: [LookAlike],
) -> Answer {
  verdict = clues.judge(look_alikes)

  // A piece that was merged, or was split into new look-alikes, is judged apart from the other
  // pieces of its cut. The hints mustn't keep it without them, or them without it. They only narrow
  // down a piece in which something fits them.
  ends = verdict.positions().flat_map(at => look_alikes[at].nodes())
  settled = look_alikes.filter(each => each.fit == :fits).flat_map(each => each.nodes())
  kept = ancestry.with_other_pieces(ends, settled, findings.cuts)
  parts = findings.candidates.filter(node => kept.has(node))
  if parts.is_empty() {
    return :lost(findings.removals.filter(((node, _)) => kept.has(node)))
  }

  if verdict is :chosen(at)
      and look_alikes[at].parts == parts
      and not look_alikes[at].has_doubtful_piece {
    return :sure(parts)
  }

  :ambiguous(parts)
}

fn profile(ancestry: Ancestry, node: NodeId) -> Profile {
  Profile { hints: ancestry.nodes[node].hints, fingerprint: ancestry.nodes[node].fingerprint }
}

fn roster(ancestry: Ancestry, findings: Findings, look_alikes: [LookAlike]) -> Roster {
  rivals = look_alikes
    .filter(rival => rival.is_removed() and rival.fit == :fits)
    .flat_map(rival => rival.removals)

  Roster {
    candidates: findings.candidates.map(node => profile(ancestry, node)),
    rivals: rivals.map(((node, step)) => Profile {
      hints: ancestry.nodes[node].hints,
      fingerprint: digest.of([ancestry.steps.key_at(step)], [ancestry.nodes[node].fingerprint]),
    }),
    uncut: findings.cuts.map(node => profile(ancestry, node)),
    has_removals: not findings.removals.is_empty(),
    has_newcomers: findings.has_newcomers,
  }
}
