// Narrows down candidates that a route has left in doubt. Clues never add a candidate.

import ./digest { Digest }

// All that's known about a candidate, apart from its number.
pub data Profile { hints: List<Text>, fingerprint: Digest }

// What a reference remembers about the selected part, to tell it from others.
pub data Clues { hints: List<Text>, lineup: Lineup? = none }

// Look-alikes may differ only in what later steps did to them. That's weak evidence, since an edit
// can give one of them the other's past. So it only counts while they're all exactly as they were.
pub data Lineup { everyone: Digest, selected: Digest }

// The numbers are positions among the candidates.
pub type Verdict = chosen(Size) | tied(List<Size>)

pub fn Lineup.new(selected: Profile, candidates: [Profile]) -> Lineup {
  Lineup { everyone: summarize(candidates), selected: selected.summary() }
}

pub fn Clues.judge(self, candidates: [Profile]) -> Verdict {
  // A candidate that has a twin is never chosen, and is never ruled out without its twin.
  claim if result is :chosen(at) {
    at < candidates.size
      and every other, candidate in candidates { other == at or candidate != candidates[at] }
  }

  claim if result is :tied(remaining) {
    remaining.is_empty() == candidates.is_empty() and every at in remaining {
      at < candidates.size and every other, candidate in candidates {
        remaining.has(other) or candidate != candidates[at]
      }
    }
  }

  everyone = List<Size>.filled_by(candidates.size, at => at)
  if @lineup is some(lineup) and lineup.everyone == summarize(candidates) {
    matches = everyone.filter(at => candidates[at].summary() == lineup.selected)
    if matches is [only] { return :chosen(only) }
  }

  if not candidates.any(candidate => @fits(candidate.hints)) { return :tied(everyone) }

  remaining = everyone.filter(at => not @rules_out(candidates[at].hints))
  if remaining is [only] { :chosen(only) } else { :tied(remaining) }
}

// Every hint has to match. If the best partial match won, then a hint that all the candidates used
// to share could decide.
pub fn Clues.fits(self, hints: [Text]) -> Bool {
  not @hints.is_empty() and @hints.all(hint => hints.has(hint))
}

// A part that nobody described can't be ruled out, since the hints may be true of it too.
pub fn Clues.rules_out(self, hints: [Text]) -> Bool { not hints.is_empty() and not @fits(hints) }

fn Profile.summary(self) -> Digest { digest.of(@hints, [@fingerprint]) }

fn summarize(candidates: [Profile]) -> Digest {
  digest.of([], candidates.map(candidate => candidate.summary()))
}
