// The rules for how far hints can be trusted: whether they count at all, whether what fits them has
// to be the selected part, and whether its removal is a loss. Every way of resolving asks these, so
// a new rule goes here alone.

import ./ancestry { Ancestry, NodeId }
import ./clues { Clues }
import ./findings { Findings }
import ./look_alikes { LookAlike, fitting_roots }

// What the hints are asked to choose among. The matches of twins were generated from sources that
// nothing told apart, and `Lookup` judges them a batch at a time.
pub type Choice = look_alikes | matches_of_twins

// The reasons to ignore the hints, and the choices that each applies to.
table Objection         | among_look_alikes: Bool | among_matches_of_twins: Bool {
  // Twins leave this to each batch, which is then judged as look-alikes are.
  fits_a_stand_in       | true                    | false
  // A batch may have just one of the look-alikes in a merge, so twins get the stricter of the two.
  lacks_its_look_alikes | true                    | false
  came_of_look_alikes   | false                   | true
  has_lost_its_merge    | true                    | true
}

pub fn are_hints_ignored(
  ancestry: Ancestry,
  findings: Findings,
  look_alikes: [LookAlike],
  choice: Choice,
) -> Bool {
  proved require every each in look_alikes { each.root < ancestry.nodes.size }

  Objection.all.any(objection => {
    objection.applies_to(choice) and objection.holds(ancestry, findings, look_alikes)
  })
}

fn Objection.applies_to(self, choice: Choice) -> Bool {
  match choice {
    :look_alikes => @among_look_alikes
    :matches_of_twins => @among_matches_of_twins
  }
}

fn Objection.holds(self, ancestry: Ancestry, findings: Findings, look_alikes: [LookAlike]) -> Bool {
  proved require every each in look_alikes { each.root < ancestry.nodes.size }

  match self {
    :fits_a_stand_in => fits_a_stand_in(findings, look_alikes)
    :lacks_its_look_alikes => lacks_its_look_alikes(ancestry, findings, look_alikes)
    :came_of_look_alikes => not findings.makeup.merged_from.is_empty()
    :has_lost_its_merge => has_lost_its_merge(ancestry, findings, look_alikes)
  }
}

// A piece that only stands in for a missing role may have had the same hints all along, as the
// selected part's neighbor, or may share the selection with its siblings. Once nothing is left, the
// hints may still say which removal the loss names.
fn fits_a_stand_in(findings: Findings, look_alikes: [LookAlike]) -> Bool {
  not findings.candidates.is_empty()
    and look_alikes.any(each => each.fit == :fits and findings.doubts.stand_ins.has(each.root))
}

// Whether the part was merged from look-alikes, and nothing that fits its hints was. The rest of it
// is then in other look-alikes, and the hints don't say which.
fn lacks_its_look_alikes(ancestry: Ancestry, findings: Findings, look_alikes: [LookAlike]) -> Bool {
  proved require every each in look_alikes { each.root < ancestry.nodes.size }

  if findings.makeup.merged_from.is_empty() { return false }

  // The pieces that one was healed from may be the very ones that the part was merged from. That's
  // only enough to narrow an ambiguity.
  is_healed_and_in_doubt = look_alikes.any(each => {
    each.fit == :fits and each.has_doubtful_piece and ancestry.nodes[each.root].parents.size > 1
  })

  not is_healed_and_in_doubt
    and not ancestry.has_merge_of(
      fitting_roots(look_alikes),
      findings.makeup.merged_from,
      findings.strangers,
    )
}

// Whether the part was a piece of a merged one, and nothing that fits its hints came of all that
// went into the merge. Any of those may hold some of the piece, whatever its hints.
fn has_lost_its_merge(ancestry: Ancestry, findings: Findings, look_alikes: [LookAlike]) -> Bool {
  proved require every each in look_alikes { each.root < ancestry.nodes.size }

  not findings.makeup.cut_from.is_empty()
    and not ancestry.has_merge_of(
      fitting_roots(look_alikes),
      findings.makeup.cut_from,
      findings.strangers,
    )
}

// Whether what fits the hints has to be the part, once they count and have ruled out the other
// candidates. It needn't be if they didn't single the part out, or if it may have been removed with
// something that once `fitted`.
pub fn is_a_fit_enough(
  findings: Findings,
  clues: Clues,
  look_alikes: [LookAlike],
  fitted: Set<NodeId>,
) -> Bool {
  clues.lineup is none
    and not findings.removals.any(((node, _)) => fitted.has(node))
    and can_trust_hints(findings, look_alikes)
}

// Hints that had no look-alike to set the part apart from may be true of all its relatives. Then
// they only count if they've ruled out every other place where the selection could have gone.
fn can_trust_hints(findings: Findings, look_alikes: [LookAlike]) -> Bool {
  if findings.makeup.had_look_alikes { return true }
  not findings.has_gap
    and look_alikes.all(each => each.fit == :fits or not each.has_undescribed_removal)
}

// Whether the part is gone with all that fit its hints, so that a loss may name just those. If not,
// all that remain are ambiguous, or else the loss names the last removal of them all.
pub fn can_blame_a_fit(findings: Findings, clues: Clues, had_twins: Bool = false) -> Bool {
  // If the hints didn't single the part out, what fits may have been removed before the selection.
  is_tie = clues.lineup is not none
  if (is_tie or had_twins) and clues.rivals_remained != true { return false }
  if not findings.candidates.is_empty() or not findings.cuts.pieces.is_empty() { return true }

  // Everything was removed whole, so the hints could only say which step to name.
  not is_tie and not findings.has_other_removal
}
