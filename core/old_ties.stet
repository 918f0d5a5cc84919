// Recognizes the lineups that the first three releases saved. None of today's rules needs anything
// here, and saved references hold these digests, so what goes into them has to stay as it is.
//
// The releases are numbered by what their lineups sum up:
//   1. The candidates.
//   2. Those, and the removed look-alikes that fit the hints.
//   3. All of that, and the look-alikes that a new cut went through.
//   4. The pasts of the candidates and of the removals, as today's do. See ties.stet.

import ./ancestry { Ancestry, NodeId }
import ./clues { Lineup, Profile, Roster }
import ./digest { Digest }
import ./findings { Findings }
import ./look_alikes { LookAlike, fitting_roots, once_fitting }
import ./route { Overview }
import ./ties { View, profile }
import ./trail { Trail }

// What a search notes for the sake of those lineups.
pub data OldEvidence {
  // Whether more siblings have one of the route's roles than did when it was made.
  has_newcomers: Bool = false,
  // The new cuts through what may be just the route's part.
  new_cuts: List<NodeId> = [],
}

pub fn OldEvidence.add_new_cut(edit self, whole: NodeId, trail: Trail, overview: Overview) {
  if may_be_the_part(trail, overview) { @new_cuts.push(whole) }
}

// Whether the node may be just what the route's part was at this point. A look-alike that's mixed
// can only be if the part came of a merge too.
fn may_be_the_part(trail: Trail, overview: Overview) -> Bool {
  if trail.look_alike.sibling is none { return not trail.excess.is_widened }
  not trail.excess.is_mixed or overview.has_merge
}

// Whether one of those releases would have made this lineup of the roster. The look-alikes have to
// be those that the `wanted` hints gather.
pub fn is_old_lineup_of(
  lineup: Lineup,
  roster: Roster,
  ancestry: Ancestry,
  findings: Findings,
  wanted: [Text],
  look_alikes: [LookAlike],
  view: View,
) -> Bool {
  proved require findings.are_sound(ancestry)
  proved require every each in look_alikes {
    each.root < ancestry.nodes.size
      and every removal in each.removals { findings.removals.has(removal) }
  }

  if has_hidden_rival(ancestry, findings, wanted, look_alikes) { return false }

  // A lineup of just the candidates was made before any removal, or else by the first release. So
  // a removed rival only spoils it if a newcomer may be standing in that rival's place.
  may_leave_out_rivals = roster.removed_pasts.is_empty() or not findings.old_evidence.has_newcomers
  if may_leave_out_rivals and lineup.everyone == summarize(roster.candidates) { return true }

  rivals = removed_rivals(ancestry, findings, look_alikes)
  second = digest.of(["with rivals"], [summarize(roster.candidates + rivals)])
  if lineup.everyone == second { return true }

  uncut =
    findings.old_evidence.new_cuts.map(node => profile(ancestry, findings.horizon, node, view))
  lineup.everyone == digest.of(["with uncut"], [second, summarize(uncut)])
}

// Whether a removed rival only fitted before a merge or a split, which none of them noticed.
fn has_hidden_rival(
  ancestry: Ancestry,
  findings: Findings,
  wanted: [Text],
  look_alikes: [LookAlike],
) -> Bool {
  proved require findings.are_sound(ancestry)
  proved require every each in look_alikes { each.root < ancestry.nodes.size }

  if look_alikes.all(each => each.fit == :fits or each.removals.is_empty()) { return false }
  fitted = once_fitting(ancestry, findings, wanted, fitting_roots(look_alikes))
  look_alikes.any(each => each.fit != :fits and each.removals.any(((node, _)) => fitted.has(node)))
}

fn removed_rivals(
  ancestry: Ancestry,
  findings: Findings,
  look_alikes: [LookAlike],
) -> List<Profile> {
  proved require findings.are_sound(ancestry)
  proved require every each in look_alikes {
    every removal in each.removals { findings.removals.has(removal) }
  }

  look_alikes
    .filter(rival => rival.is_removed() and rival.fit == :fits)
    .flat_map(rival => rival.removals)
    .map(((node, step)) => Profile {
      hints: ancestry.hints_before(node, findings.horizon),
      fingerprint: digest.of([ancestry.steps.key_at(step)], [ancestry.nodes[node].fingerprint]),
    })
}

fn summarize(profiles: [Profile]) -> Digest {
  digest.of([], profiles.map(profile => profile.summary()))
}
