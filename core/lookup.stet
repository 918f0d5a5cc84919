// Resolves one route, given the answers for the sources of its generated origins.

import ./ancestry { Ancestry, NodeId, StepId }
import ./clues { Clues }
import ./matching { Answer }
import ./origins { Confidence, SourceAnswer, Start }
import ./route { Route }
import ./search { Findings }

pub data Lookup { starts: List<Start>, findings: Findings }

pub fn Lookup.new(
  ancestry: Ancestry,
  horizon: StepId,
  route: Route,
  answers: [SourceAnswer],
) -> Lookup {
  var starts = List<Start>()
  for origin in route.origins {
    for branch in origin.branches {
      starts.push(Start.of(ancestry, horizon, answers, origin, branch))
    }
  }

  findings = search.follow(route, ancestry, horizon, starts)
  Lookup { starts, findings }
}

pub fn Lookup.answer(self, ancestry: Ancestry, route: Route, clues: Clues) -> Answer {
  match @confidence() {
    :sure => @go_by(ancestry, route, clues)
    :ambiguous => @go_by(ancestry, route, Clues { hints: clues.hints }).doubted()
    :near_miss => Answer.doubting(@findings.candidates, @findings.removals)
  }
}

pub fn Lookup.confidence(self) -> Confidence {
  if @starts.any(start => start.confidence == :near_miss) { return :near_miss }
  if @starts.all(start => start.confidence == :sure) { :sure } else { :ambiguous }
}

// The clues judge all the candidates as look-alikes, and then what they had no right to rule out is
// put back.
fn Lookup.go_by(self, ancestry: Ancestry, route: Route, clues: Clues) -> Answer {
  answer = matching.decide(ancestry, @findings, clues)
  is_tie_broken = clues.lineup is not none and answer is :sure(_)
  if @findings.is_certain() or is_tie_broken or @starts.all(start => start.is_plain()) {
    return answer
  }

  fitted = ancestry.with_ancestors(
    matching.fitting_now(ancestry, @findings, clues.hints),
    @findings.strangers,
  )
  spared = @starts.flat_map(start => start.spared(fitted))
  if answer is not :ambiguous(_) and spared.is_empty() { return answer }

  widened = @widened(ancestry, answer, spared)
  if widened is :ambiguous(parts) and @is_each_share_settled(ancestry, route, clues, parts) {
    return :sure(parts)
  }

  widened
}

// Adds all that came of the spared nodes.
fn Lookup.widened(self, ancestry: Ancestry, answer: Answer, spared: [NodeId]) -> Answer {
  var kept = ancestry.with_other_pieces(spared, Set(), Set.of(spared), Set())
  kept.extend(answer.nodes())
  if answer is :lost(removals) { kept.extend(removals.map(((node, _)) => node)) }
  Answer.doubting(
    @findings.candidates.filter(node => kept.has(node)),
    @findings.removals.filter(((node, _)) => kept.has(node)),
  )
}

// Whether each share gives a sure answer or a loss by itself, and those add up to these parts.
fn Lookup.is_each_share_settled(
  self,
  ancestry: Ancestry,
  route: Route,
  clues: Clues,
  parts: [NodeId],
) -> Bool {
  [start] = @starts else return false
  if parts.any(node => @findings.offcuts.has(node)) { return false }

  var settled = Set<NodeId>()
  for nodes in start.shares {
    alone = Start { branch: start.branch, nodes, is_divided: true }
    answer =
      matching.decide(ancestry, search.follow(route, ancestry, @findings.horizon, [alone]), clues)
    if answer is :ambiguous(_) { return false }
    settled.extend(answer.nodes())
  }

  settled == Set.of(parts)
}
