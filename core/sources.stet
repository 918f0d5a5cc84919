// Selects and resolves the sources that a part's ancestors were generated from. Each is listed once
// for each step that used it, however many paths lead to it, and after the sources that it needs.

import ./ancestry { Ancestry, NodeId, StepId }
import ./clues { Clues }
import ./lookup { Lookup }
import ./matching
import ./origins { SourceAnswer, family }
import ./route { Families, Route }
import ./twins { kin_among }

// A reference to a part as it was just before this step generated something from it. It couldn't
// have been selected if it had twins, so its answer is then all the look-alikes that it may be.
pub data Source { step: Text, route: Route, clues: Clues, had_twins: Bool }

// A reference may be read from a damaged file. Each source needs only earlier ones.
pub fn are_well_formed(route: Route, sources: [Source]) -> Bool {
  for at, source in sources {
    if not source.route.has_sources_below(at) { return false }
  }

  route.has_sources_below(sources.size)
}

pub fn resolve_all(ancestry: Ancestry, sources: [Source]) -> List<SourceAnswer> {
  var answers = List<SourceAnswer>()
  for source in sources { answers.push(source.resolve(ancestry, answers)) }

  answers
}

fn Source.resolve(self, ancestry: Ancestry, earlier: [SourceAnswer]) -> SourceAnswer {
  horizon = ancestry.steps.position(@step) else return SourceAnswer {}
  lookup = Lookup(ancestry, horizon, @route, earlier)
  answer = lookup.answer(ancestry, @route, @clues)
  nodes = Set.of(answer.nodes())
  if not @had_twins or lookup.findings.is_certain() {
    return SourceAnswer { nodes, is_sure: answer is not :ambiguous(_) }
  }

  twins = kin_among(ancestry, lookup, answer.nodes())
  SourceAnswer { nodes, is_sure: lookup.confidence() == :sure, twins }
}

// All the sources in a node's ancestry, and what they resolve to in its own tree.
pub data Selection {
  sources: List<Source> = [],
  answers: List<SourceAnswer> = [],
  // Which node each of them is, and which step used it.
  selected: Set<(NodeId, StepId)> = Set(),
  families: Families = Map(),
}

pub fn select_all(ancestry: Ancestry, target: NodeId) -> Selection {
  var selection = Selection {}
  for id in ancestry.with_provenance(target).into_list().sorted() {
    node = ancestry.nodes[id]
    if node.sources().is_empty() { continue }
    var positions = List<Size>()
    for source in node.sources() {
      positions.push(selection.select(ancestry, source, node.step))
    }

    selection.families[id] = family(ancestry, id, selection.answers, positions)
  }

  selection
}

// Returns the source's position in the list.
fn Selection.select(edit self, ancestry: Ancestry, id: NodeId, step: StepId) -> Size {
  if @selected.position((id, step)) is some(at) { return at }

  route = Route.to(ancestry, id, @families)
  lookup = Lookup(ancestry, step, route, @answers)
  had_twins = matching.twins(ancestry, lookup.findings, id).size > 1
  clues = if had_twins {
    Clues { hints: ancestry.hints_before(id, step) }
  } else {
    lookup.clues_to(ancestry, route, id)
  }

  source = Source { step: ancestry.steps.key_at(step), route, clues, had_twins }
  @answers.push(source.resolve(ancestry, @answers))
  @sources.push(source)
  @selected.add((id, step))
  @sources.size - 1
}
