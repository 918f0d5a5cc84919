// Resolves one route, given the answers for the sources of its generated origins.

import ./ancestry { Ancestry, NodeId, StepId }
import ./clues { Clues }
import ./look_alikes { gather }
import ./matching { Answer }
import ./origins { Confidence, SourceAnswer, Start }
import ./route { Branch, Route }
import ./search { Findings }
import ./shares { Rival }

pub data Lookup { starts: List<Start>, findings: Findings }

pub fn Lookup.new(
  ancestry: Ancestry,
  horizon: StepId,
  route: Route,
  answers: [SourceAnswer],
) -> Lookup {
  var starts = List<Start>()
  for origin in route.origins {
    for branch in origin.branches {
      starts.push(Start.of(ancestry, horizon, answers, origin, branch))
    }
  }

  findings = search.follow(route, ancestry, horizon, starts)
  Lookup { starts, findings }
}

// What it takes to pick a node out of what its own route finds.
pub fn Lookup.clues_to(self, ancestry: Ancestry, route: Route, node: NodeId) -> Clues {
  clues = matching.clues_to(ancestry, @findings, node)
  if @is_plain() or @answer(ancestry, route, clues) == :sure([node]) { return clues }
  matching.with_lineup(ancestry, @findings, node, gather(ancestry, @findings, clues.hints))
}

pub fn Lookup.answer(self, ancestry: Ancestry, route: Route, clues: Clues) -> Answer {
  match @confidence() {
    :sure => @go_by(ancestry, route, clues)
    :ambiguous => @go_by(ancestry, route, Clues { hints: clues.hints }).doubted()
    :near_miss => Answer.doubting(@findings.candidates, @findings.removals)
  }
}

pub fn Lookup.confidence(self) -> Confidence {
  if @starts.any(start => start.confidence == :near_miss) { return :near_miss }
  if @starts.all(start => start.confidence == :sure) { :sure } else { :ambiguous }
}

// Whether all that's in doubt is which look-alike the part is.
pub fn Lookup.is_plain(self) -> Bool { @starts.all(start => start.shares.is_empty()) }

// The clues judge all the candidates as look-alikes, and then what they had no right to rule out is
// put back.
fn Lookup.go_by(self, ancestry: Ancestry, route: Route, clues: Clues) -> Answer {
  answer = matching.decide(ancestry, @findings, clues)
  is_tie_broken = clues.lineup is not none and answer is :sure(_)
  if @is_plain() or @findings.is_certain() or is_tie_broken { return answer }

  fitting = ancestry.with_ancestors(
    matching.fitting_now(ancestry, @findings, clues.hints),
    @findings.strangers,
  )
  left = ancestry.with_ancestors(answer.nodes(), @findings.strangers)
  rivals =
    @starts.flat_map(start => start.shares.flat_map(share => share.contenders(fitting, left)))
  spared = rivals.flat_map(rival => rival.spared(fitting))
  is_doubtful = rivals.any(rival => rival.is_doubtful)
  if answer is not :ambiguous(_) and spared.is_empty() and not is_doubtful { return answer }

  widened = @widened(ancestry, answer, spared)
  if widened is :ambiguous(parts)
      and not is_doubtful
      and @starts is [start]
      and rivals.size == start.shares.size
      and (not start.has_twins or @are_chosen(ancestry, clues, rivals, fitting))
      and @is_each_batch_settled(ancestry, route, clues, start.batch_branch(), rivals, parts) {
    return :sure(parts)
  }

  widened
}

// Whether the hints say that these rivals came from the right twins.
fn Lookup.are_chosen(
  self,
  ancestry: Ancestry,
  clues: Clues,
  rivals: [Rival],
  fitting: Set<NodeId>,
) -> Bool {
  rivals.all(rival => rival.has_any(fitting))
    and matching.is_a_fit_enough(ancestry, @findings, clues)
}

// Adds all that came of the spared nodes.
fn Lookup.widened(self, ancestry: Ancestry, answer: Answer, spared: [NodeId]) -> Answer {
  var kept = ancestry.with_other_pieces(spared, Set(), Set.of(spared), Set())
  kept.extend(answer.nodes())
  if answer is :lost(removals) { kept.extend(removals.map(((node, _)) => node)) }
  Answer.doubting(
    @findings.candidates.filter(node => kept.has(node)),
    @findings.removals.filter(((node, _)) => kept.has(node)),
  )
}

// Whether each batch gives a sure answer or a loss by itself, and those add up to these parts.
fn Lookup.is_each_batch_settled(
  self,
  ancestry: Ancestry,
  route: Route,
  clues: Clues,
  branch: Branch,
  rivals: [Rival],
  parts: [NodeId],
) -> Bool {
  if parts.any(node => @findings.offcuts.has(node)) { return false }

  var settled = Set<NodeId>()
  for nodes in rivals.flat_map(rival => rival.batches) {
    findings =
      search.follow(route, ancestry, @findings.horizon, [Start { branch: copy branch, nodes }])
    answer = matching.decide(ancestry, findings, clues)
    if answer is :ambiguous(_) { return false }
    settled.extend(answer.nodes())
  }

  settled == Set.of(parts)
}
