// Resolves one route, given the answers for the sources of its generated origins.

part proofs/lookup

import ./ancestry { Ancestry, NodeId, StepId, origins_are_inherited }
import ./clues { Clues }
import ./coverage { falling_short }
import ./findings { Findings, holds_a_start }
import ./hint_rules { are_hints_ignored, can_blame_a_fit, is_a_fit_enough }
import ./look_alikes { fitting_roots, gather, once_fitting }
import ./matching { Answer, are_twins, has_no_collisions }
import ./origins {
  Confidence, SourceAnswer, Start, are_single, has_inexact_match, is_answered, is_family_of,
  is_match,
}
import ./route { Branch, Families, Fork, Places, Route }
import ./search { are_on_way, is_way }
import ./shares { Alternative }

pub data Lookup { starts: List<Start>, findings: Findings }

pub fn Lookup.new(
  ancestry: Ancestry,
  horizon: StepId,
  route: Route,
  answers: [SourceAnswer],
) -> Lookup {
  proved require route.needs_sources_below(answers.size)
  claim result.is_sound(ancestry, route) and result.findings.horizon == horizon
  claim result.is_lookup_of(ancestry, route, answers)
  claim every id in result.findings.candidates { is_related_to(route, ancestry, answers, id) }
  claim if has_single_sources(route, answers) { result.has_no_shares() }

  var starts = List<Start>()
  for at, origin in route.origins {
    invariant are_starts_of(route, ancestry, horizon, answers, starts)

    for branch in origin.branches {
      invariant every earlier in route.origins[..at] {
        has_starts(earlier, earlier.branches.size, ancestry, horizon, answers, starts)
      }

      starts.push(Start.of(ancestry, horizon, answers, origin, branch))
    }
  }

  findings = search.follow(route, ancestry, horizon, starts)
  prove every id in findings.candidates { is_related_to(route, ancestry, answers, id) } by {
    starts_lead_to_relatives(route, ancestry, horizon, answers, starts, id)
  }

  Lookup { starts, findings }
}

// What it takes to pick a node out of what its own route finds.
pub fn Lookup.clues_to(self, ancestry: Ancestry, route: Route, node: NodeId) -> Clues {
  proved require @is_sound(ancestry, route) and node < ancestry.nodes.size
  claim result.hints == ancestry.hints_before(node, @findings.horizon)

  clues = matching.clues_to(ancestry, @findings, node)
  is_simple = @has_no_shares() and not has_inexact_match(@starts)
  if is_simple or @answer(ancestry, route, clues) == :sure([node]) { return clues }
  matching.with_lineup(ancestry, @findings, node, gather(ancestry, @findings, clues.hints))
}

pub fn Lookup.answer(self, ancestry: Ancestry, route: Route, clues: Clues) -> Answer {
  proved require @is_sound(ancestry, route)
  claim result.is_drawn_from(@findings) and @is_fair(ancestry, clues, result)
  claim if result is :sure(_) {
    every start in @starts { start.confidence == :sure }
  }

  answer = match @confidence() {
    :sure => @answer_by_clues(ancestry, route, clues)
    :ambiguous => @answer_by_clues(ancestry, route, Clues { ..clues, lineup: none }).doubted()
    :near_miss => return Answer.without_hints(@findings)
  }

  if answer is :lost(_) and not can_blame_a_fit(@findings, clues) {
    return Answer.without_hints(@findings)
  }

  if answer is not :sure(_) or not @may_be_off(ancestry, route, clues, answer) { return answer }

  // A lineup only rules out the other candidates for the sake of a sure answer.
  if clues.lineup is none { answer.doubted() } else { :ambiguous(@findings.candidates) }
}

// Whether a part of the answer may hold none of the selection, given what its match holds.
fn Lookup.may_be_off(self, ancestry: Ancestry, route: Route, clues: Clues, answer: Answer) -> Bool {
  proved require @findings.are_sound(ancestry) and answer.is_drawn_from(@findings)

  if not has_inexact_match(@starts) or matching.is_unchanged(ancestry, @findings, clues, answer) {
    return false
  }

  nodes = answer.nodes()
  is_parted = nodes.size > 1 or not falling_short(ancestry, route, self, nodes).is_empty()
  nodes.any(id => @findings.may_have_missed(id, is_parted))
}

pub fn Lookup.confidence(self) -> Confidence {
  if @starts.any(start => start.confidence == :near_miss) { return :near_miss }
  if @starts.all(start => start.confidence == :sure) { :sure } else { :ambiguous }
}

// Whether all that's in doubt is which look-alike the part is.
pub fn Lookup.has_no_shares(self) -> Bool { @starts.all(start => start.shares.is_empty()) }

// The clues judge all the candidates as look-alikes, and then what they had no right to rule out is
// put back.
fn Lookup.answer_by_clues(self, ancestry: Ancestry, route: Route, clues: Clues) -> Answer {
  proved require @is_sound(ancestry, route)
  claim result.is_drawn_from(@findings) and @is_fair(ancestry, clues, result)

  answer = matching.decide(ancestry, @findings, clues)
  is_tie_broken = clues.lineup is not none and answer is :sure(_)
  if @has_no_shares() or @findings.is_certain() or is_tie_broken { return answer }

  fitting = ancestry.with_ancestors(
    matching.fitting_now(ancestry, @findings, clues.hints),
    @findings.strangers,
  )
  left = ancestry.with_ancestors(answer.nodes(), @findings.strangers)
  alternatives = @contenders(proof_only(ancestry), fitting, left)
  spared = alternatives.flat_map(alternative => alternative.spared(fitting))
  is_doubtful = alternatives.any(alternative => alternative.is_doubtful)
  if answer is not :ambiguous(_) and spared.is_empty() and not is_doubtful { return answer }

  restored = @with_spared(ancestry, answer, spared)
  if restored is :ambiguous(parts)
      and not is_doubtful
      and @starts is [start]
      and alternatives.size == start.shares.size
      and (not start.has_twins or @are_chosen(ancestry, clues, alternatives, fitting))
      and @is_each_batch_settled(
        ancestry,
        route,
        clues,
        start.batch_branch(),
        alternatives,
        parts,
      ) {
    return :sure(parts)
  }

  restored
}

fn Lookup.contenders(
  self,
  ancestry: ProofOnly<Ancestry>,
  fitting: Set<NodeId>,
  left: Set<NodeId>,
) -> List<Alternative> {
  proved require every start in @starts {
    every share in start.shares {
      every alternative in share.alternatives {
        alternative.is_made_before(ancestry, @findings.horizon)
      }
    }
  }

  claim every alternative in result { alternative.is_made_before(ancestry, @findings.horizon) }

  var alternatives = List<Alternative>()
  for start in @starts {
    for share in start.shares { alternatives.append(share.contenders(fitting, left)) }
  }

  alternatives
}

// Whether the hints say that these alternatives came from the right twins.
fn Lookup.are_chosen(
  self,
  ancestry: Ancestry,
  clues: Clues,
  alternatives: [Alternative],
  fitting: Set<NodeId>,
) -> Bool {
  proved require @findings.are_sound(ancestry)

  if not alternatives.all(alternative => alternative.has_any(fitting)) { return false }
  look_alikes = gather(ancestry, @findings, clues.hints)
  if are_hints_ignored(ancestry, @findings, look_alikes, :matches_of_twins) { return false }
  fitted = once_fitting(ancestry, @findings, clues.hints, fitting_roots(look_alikes))
  is_a_fit_enough(@findings, clues, look_alikes, fitted)
}

// Adds all that came of the spared nodes.
fn Lookup.with_spared(self, ancestry: Ancestry, answer: Answer, spared: [NodeId]) -> Answer {
  proved require every node in spared { node < ancestry.nodes.size }
  claim result.is_drawn_from(@findings)
  claim every node in @findings.candidates { result.includes(node) or not answer.includes(node) }

  var kept = ancestry.with_other_pieces(spared, Set(), Set.of(spared), Set())
  kept.extend(answer.nodes())
  if answer is :lost(removals) { kept.extend(removals.map(((node, _)) => node)) }
  Answer.doubting(
    @findings.candidates.filter(node => kept.has(node)),
    @findings.removals.filter(((node, _)) => kept.has(node)),
  )
}

// Whether each batch gives a sure answer or a loss by itself, and those add up to these parts.
fn Lookup.is_each_batch_settled(
  self,
  ancestry: Ancestry,
  route: Route,
  clues: Clues,
  branch: Branch,
  alternatives: [Alternative],
  parts: [NodeId],
) -> Bool {
  proved require every next in branch.next { route.has_place(next) }
  proved require every alternative in alternatives {
    alternative.is_made_before(ancestry, @findings.horizon)
  }

  if parts.any(node => @findings.doubts.offcuts.has(node)) { return false }

  var settled = Set<NodeId>()
  for nodes in alternatives.flat_map(alternative => alternative.batches) {
    findings =
      search.follow(route, ancestry, @findings.horizon, [Start { branch: copy branch, nodes }])
    answer = matching.decide(ancestry, findings, clues)
    if answer is :ambiguous(_) { return false }
    settled.extend(answer.nodes())
  }

  settled == Set.of(parts)
}

// The terms that claims about lookups are written in.

pub spec fn Lookup.is_sound(self, ancestry: Ancestry, route: Route) -> Bool {
  @findings.are_sound(ancestry)
    and every start in @starts { start.is_in_range(route, ancestry, @findings.horizon) }
}

// Whether no source of the route's own origins has several parts in its answer, or twins.
pub spec fn has_single_sources(route: Route, answers: [SourceAnswer]) -> Bool {
  every origin in route.origins { are_single(origin, answers) }
}

// Whether it started from the route's origins, and would have found the route's own part.
pub spec fn Lookup.is_lookup_of(
  self,
  ancestry: Ancestry,
  route: Route,
  answers: [SourceAnswer],
) -> Bool {
  not @starts.is_empty()
    and are_starts_of(route, ancestry, @findings.horizon, answers, @starts)
    and (every origin in route.origins {
      has_starts(origin, origin.branches.size, ancestry, @findings.horizon, answers, @starts)
    })
    and every target: NodeId {
      every places: Places {
        if is_way(route, ancestry, @findings.horizon, target, places)
            and are_on_way(@starts, places) {
          @findings.leave_open(target)
        }
      }
    }
}

spec fn are_starts_of(
  route: Route,
  ancestry: Ancestry,
  horizon: StepId,
  answers: [SourceAnswer],
  starts: [Start],
) -> Bool {
  every start in starts {
    any origin in route.origins {
      any branch in origin.branches {
        start.is_start_of(ancestry, horizon, answers, origin, branch)
      }
    }
  }
}

// Whether each of the origin's first `count` branches has a start.
spec fn has_starts(
  origin: Fork,
  count: Int,
  ancestry: Ancestry,
  horizon: StepId,
  answers: [SourceAnswer],
  starts: [Start],
) -> Bool {
  every at, branch in origin.branches {
    at >= count or any start in starts {
      start.is_start_of(ancestry, horizon, answers, origin, branch)
    }
  }
}

// Whether the answer keeps the rules for hints. With shares, it may keep more candidates.
pub spec fn Lookup.is_fair(self, ancestry: Ancestry, clues: Clues, answer: Answer) -> Bool {
  answer.breaks_tie(ancestry, @findings, clues)
    or (answer.keeps_all_that_may_fit(ancestry, @findings, clues.hints)
      and (not @has_no_shares()
        or answer.has_everyone(@findings)
        or answer.follows_hints(ancestry, @findings, clues)))
}

// Whether the node holds something that one of the route's origins names. If that origin is a
// generated one, it was generated from something in the answers for its sources.
pub spec fn is_related_to(
  route: Route,
  ancestry: Ancestry,
  answers: [SourceAnswer],
  id: NodeId,
) -> Bool {
  any origin in route.origins {
    any branch in origin.branches { is_related_by(origin, branch, ancestry, answers, id) }
  }
}

pub spec fn is_related_by(
  origin: Fork,
  branch: Branch,
  ancestry: Ancestry,
  answers: [SourceAnswer],
  id: NodeId,
) -> Bool {
  ancestry.descends_from(id, origin.step, branch.role, :held)
    and if origin.generated is some(generated) {
      any source: NodeId {
        is_answered(answers, generated.sources, source) and ancestry.is_generated_from(id, source)
      }
    } else {
      ancestry.descends_from(id, origin.step, branch.role, :made)
    }
}

// Whether nothing is in doubt but which of its look-alikes the node is.
pub spec fn Lookup.finds(self, id: NodeId) -> Bool {
  @findings.leave_open(id) and every start in @starts { start.confidence == :sure }
}
