// Narrows down candidates that a route has left in doubt. Clues never add a candidate. A rival is a
// look-alike that fits the selected part's hints, or once did.

import ./digest { Digest }
import ./look_alikes { LookAlike }

// All that's known about a candidate, apart from its number.
pub data Profile { hints: List<Text>, fingerprint: Digest, provenance: Digest? = none }

// What a reference remembers about the selected part, to tell it from others. It has a lineup if
// the hints didn't single the part out.
pub data Clues {
  hints: List<Text>,
  lineup: Lineup? = none,
  // It has hints that didn't single it out, but nothing that fitted them had been removed. Earlier
  // releases didn't record this, so it's either true or left out.
  rivals_remained: Bool? = none,
}

// For a part that its hints don't single out. The look-alikes have to be those that they gather.
pub fn Clues.among_rivals(hints: [Text], look_alikes: [LookAlike]) -> Clues {
  claim result.hints == hints and result.lineup is none

  has_removed_rival = look_alikes.any(each => each.fit == :fits and not each.removals.is_empty())
  Clues { hints, rivals_remained: if hints.is_empty() or has_removed_rival { none } else { true } }
}

// Look-alikes may differ only in what later steps did to them. That's weak evidence, since an edit
// can give one of them the other's past. So it only counts while they're all exactly as they were.
pub data Lineup { everyone: Digest, selected: Digest }

// The look-alikes as they are in one regeneration.
pub data Roster {
  candidates: List<Profile>,
  // A digest of all that each candidate went through, with the hints that it had on the way.
  pasts: List<Digest>,
  // Likewise for the removed ones that the hints don't rule out, with the steps that removed them.
  removed_pasts: List<Digest>,
}

// The numbers are positions among the look-alikes.
pub type Verdict = chosen(Size) | tied(List<Size>)

pub fn Verdict.positions(self) -> List<Size> {
  match self {
    :chosen(at) => [at]
    :tied(positions) => positions
  }
}

pub fn Lineup.new(selected: Profile, roster: Roster) -> Lineup {
  Lineup { everyone: roster.summary(), selected: selected.summary() }
}

// Whether the look-alikes are all exactly as they were.
pub fn Lineup.sums_up(self, roster: Roster) -> Bool { @everyone == roster.summary() }

// Returns the selected part's position among the candidates of a roster that hasn't been edited.
pub fn Lineup.find(self, roster: Roster) -> Size? {
  // A candidate that has a twin is never chosen.
  claim if result is some(at) {
    at < roster.candidates.size and every other, candidate in roster.candidates {
      other == at or candidate != roster.candidates[at]
    }
  }

  everyone = List<Size>.filled_by(roster.candidates.size, at => at)
  matches = everyone.filter(at => roster.candidates[at].summary() == @selected)
  if matches is [only] { only } else { none }
}

// Goes by the hints alone.
pub fn Clues.judge(self, look_alikes: [LookAlike]) -> Verdict {
  // Hints choose a look-alike exactly if they singled the part out at selection, it fits them, and
  // they rule out every other. So one that fits them stands in the way even after it's removed.
  claim every at in 0..look_alikes.size {
    (result is :chosen(chosen) and chosen == at)
      == (@lineup is none and is_sole_fit(look_alikes, at))
  }

  // One that the hints can't tell from another is never chosen, and is never ruled out without it.
  claim if result is :chosen(at) {
    at < look_alikes.size and every other, look_alike in look_alikes {
      other == at or not fares_like(look_alike, look_alikes[at])
    }
  }

  claim if result is :tied(remaining) {
    remaining.is_empty() == look_alikes.is_empty() and every at in remaining {
      at < look_alikes.size and every other, look_alike in look_alikes {
        remaining.has(other) or not fares_like(look_alike, look_alikes[at])
      }
    }
  }

  // Only one that they rule out is dropped.
  claim if result is :tied(remaining) {
    every at, look_alike in look_alikes { remaining.has(at) or look_alike.fit == :ruled_out }
  }

  // None is dropped unless they fit one.
  claim (any look_alike in look_alikes { look_alike.fit == :fits })
    or (result is :tied(remaining) and every at in 0..look_alikes.size { remaining.has(at) })

  everyone = List<Size>.filled_by(look_alikes.size, at => at)
  remaining = everyone.filter(at => look_alikes[at].fit != :ruled_out)
  survivors = remaining.filter(at => not look_alikes[at].is_removed())

  // The hints are ignored unless they fit a survivor, or leave only look-alikes that were removed.
  witnesses = if survivors.is_empty() { remaining } else { survivors }
  if not witnesses.any(at => look_alikes[at].fit == :fits) { return :tied(everyone) }

  if @lineup is none and remaining is [only] { :chosen(only) } else { :tied(remaining) }
}

pub fn Profile.summary(self) -> Digest {
  provenance = @provenance else return digest.of(@hints, [@fingerprint])
  digest.of(@hints, [@fingerprint, provenance])
}

fn Roster.summary(self) -> Digest { digest.of(["pasts"], @pasts + @removed_pasts) }

spec fn fares_like(one: LookAlike, other: LookAlike) -> Bool {
  one.fit == other.fit and one.parts.is_empty() == other.parts.is_empty()
}

spec fn is_sole_fit(look_alikes: [LookAlike], at: Size) -> Bool {
  every other, look_alike in look_alikes {
    if other == at { look_alike.fit == :fits } else { look_alike.fit == :ruled_out }
  }
}

// A lineup finds its part in the roster that it was made from.
pub proof fn lineup_finds_its_part(roster: Roster, at: Size) {
  require at < roster.candidates.size
  require every other, candidate in roster.candidates {
    other == at or not have_same_summary(candidate, roster.candidates[at])
  }

  claim if Lineup(roster.candidates[at], roster) returns lineup
      and lineup.sums_up(roster) returns is_same
      and lineup.find(roster) returns found {
    is_same and found == at
  }
}

pub spec fn have_same_summary(one: Profile, other: Profile) -> Bool {
  if one.summary() returns first and other.summary() returns second { return first == second }
  false
}
