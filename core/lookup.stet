// Resolves one route, given the answers for the sources of its generated origins.

import ./ancestry { Ancestry, NodeId, StepId }
import ./clues { Clues }
import ./matching { Answer }
import ./origins { Confidence, SourceAnswer, Start }
import ./route { Route }
import ./search { Findings }

pub data Lookup { starts: List<Start>, findings: Findings }

pub fn Lookup.new(
  ancestry: Ancestry,
  horizon: StepId,
  route: Route,
  answers: [SourceAnswer],
) -> Lookup {
  var starts = List<Start>()
  for origin in route.origins {
    for branch in origin.branches {
      starts.push(Start.of(ancestry, horizon, answers, origin, branch))
    }
  }

  findings = search.follow(route, ancestry, horizon, starts)
  Lookup { starts, findings }
}

pub fn Lookup.answer(self, ancestry: Ancestry, clues: Clues) -> Answer {
  match @confidence() {
    :sure => matching.decide(ancestry, @findings, clues)
    :ambiguous => matching.decide(ancestry, @findings, Clues { hints: clues.hints }).doubted()
    :near_miss => matching.decide(ancestry, @findings, Clues { hints: [] }).doubted()
  }
}

pub fn Lookup.confidence(self) -> Confidence {
  if @starts.any(start => start.confidence == :near_miss) { return :near_miss }
  if @starts.all(start => start.confidence == :sure) { :sure } else { :ambiguous }
}
