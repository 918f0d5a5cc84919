// Narrows down candidates that ancestry has left in doubt. Clues never add a candidate.

// What's known about a candidate, apart from its number.
pub data Profile { hints: List<Text> }

// What a reference remembers about the selected part, to tell it from others.
pub data Clues { hints: List<Text> }

// The numbers are positions among the candidates.
pub type Verdict = chosen(Size) | tied(List<Size>)

pub fn Clues.judge(self, candidates: [Profile]) -> Verdict {
  everyone = List<Size>.filled_by(candidates.size, at => at)
  if not candidates.any(candidate => @fits(candidate)) { return :tied(everyone) }

  // A part that nobody described can't be ruled out, since the hints may be true of it too.
  remaining = everyone.filter(at => @fits(candidates[at]) or candidates[at].hints.is_empty())
  if remaining is [only] { :chosen(only) } else { :tied(remaining) }
}

// Every hint has to match. If the best partial match won, then a hint that all the candidates used
// to share could decide.
fn Clues.fits(self, candidate: Profile) -> Bool {
  not @hints.is_empty() and @hints.all(hint => candidate.hints.has(hint))
}
