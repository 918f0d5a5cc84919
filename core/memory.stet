// An update mustn't forget that a part had look-alikes, or its note would follow whichever one is
// left. So a route goes on counting those that are gone, and hints have to rule them out.

import ./ancestry { Ancestry, Kind, NodeId }
import ./origins { SourceAnswer }
import ./route { Branch, Fork, Route }
import ./sources { Pedigree, Source, are_well_formed, resolve_all }

// How many siblings there were of each kind, where some of them didn't lead to the part.
type Counts = Map<Kind, Size>

// What's known of a source, as of one step.
data Memory { counts: Counts, had_twins: Bool }

// Returns the base's route and sources, with the look-alikes that the donor has and that they lack.
// Both are of the same part. Returns none if it can tell at once that there aren't any.
pub fn with_look_alikes_of(
  ancestry: Ancestry,
  base: Pedigree,
  donor: Pedigree,
) -> (Route, List<Source>)? {
  proved require base.is_sound() and donor.is_sound()
  claim if result is some(both) {
    are_well_formed(both.0, both.1) and both.0.has_only_origins_of(base.route)
  }

  var known = counts_in(donor.route.origins + donor.route.forks)
  for source in donor.sources {
    add_counts(edit known, source.route.origins + source.route.forks)
  }

  if not lacks_any(base.route, known)
      and not base.sources.any(source => lacks_any(source.route, known)) {
    return none
  }

  donor_answers = resolve_all(ancestry, donor.sources)
  memories = memories_of(ancestry, donor.sources, donor_answers)
  answers = resolve_all(ancestry, base.sources)
  (
    with_counts(base.route, lasting_counts(ancestry, donor.route, donor_answers)),
    List.filled_by(base.sources.size, at => with_memories(base.sources[at], answers[at], memories)),
  )
}

// A twin's answer has other sources in it too, so it gives way to their own memories.
fn memories_of(
  ancestry: Ancestry,
  sources: [Source],
  answers: [SourceAnswer],
) -> Map<(Text, NodeId), Memory> {
  proved require answers.size == sources.size
  proved require every source in sources { source.route.needs_sources_below(answers.size) }

  var memories = Map<(Text, NodeId), Memory>()
  for at, source in sources {
    counts = lasting_counts(ancestry, source.route, answers)
    for node in answers[at].nodes {
      if source.had_twins and memories.has((source.step, node)) { continue }
      memories[(source.step, node)] = Memory { counts, had_twins: source.had_twins }
    }
  }

  memories
}

fn with_memories(
  source: Source,
  answer: SourceAnswer,
  memories: Map<(Text, NodeId), Memory>,
) -> Source {
  claim every limit: Int {
    if source.route.needs_sources_below(limit) { result.route.needs_sources_below(limit) }
  }

  if answer.twins is not none and answer.nodes.size > 1 { return source }
  for node in answer.nodes {
    if memories.get((source.step, node)) is some(memory)
        and lacks_any(source.route, memory.counts) {
      return Source {
        ..source,
        route: with_counts(source.route, memory.counts),
        // With no hints to rule them out, its twins are still in the running.
        had_twins: source.had_twins or (memory.had_twins and source.clues.hints.is_empty()),
      }
    }
  }

  source
}

// Leaves out the look-alikes that are still made, if their sources can now tell them apart.
fn lasting_counts(ancestry: Ancestry, route: Route, answers: [SourceAnswer]) -> Counts {
  proved require route.needs_sources_below(answers.size)

  counts_in(
    route.forks + route.origins.filter(origin => {
      not origin.branches.all(branch => differ_in_sources(ancestry, answers, origin, branch))
    })
  )
}

fn differ_in_sources(
  ancestry: Ancestry,
  answers: [SourceAnswer],
  origin: Fork,
  branch: Branch,
) -> Bool {
  proved require origin.needs_sources_below(answers.size)

  if origin.generated is some(generated) {
    return generated.is_one_per_twin and generated.sources.any(at => {
      answers[at].twins is not none and answers[at].nodes.size > branch.taken
    })
  }

  step = ancestry.steps.position(origin.step) else return false
  not ancestry.steps.value_at(step).has(branch.role)
    and ancestry.created(step, branch.role).size > branch.taken
}

fn counts_in(forks: [Fork]) -> Counts {
  var counts: Counts = Map()
  add_counts(edit counts, forks)
  counts
}

// A twin that had no match counts as one more sibling.
fn add_counts(edit counts: Counts, forks: [Fork]) {
  for fork in forks {
    for branch in fork.branches {
      if branch.taken < branch.offered {
        counts[fork.kind_of(branch)] = branch.offered
      } else if fork.generated?.skips_twins == true and Size.of(branch.taken + 1) is some(count) {
        counts[fork.kind_of(branch)] = count
      }
    }
  }
}

fn lacks_any(route: Route, counts: Counts) -> Bool {
  not counts.is_empty() and with_counts(route, counts) != route
}

// Only takes a count where the route has no look-alikes of its own.
fn with_counts(route: Route, counts: Counts) -> Route {
  claim result.has_only_origins_of(route)
  claim every limit: Int {
    if route.needs_sources_below(limit) { result.needs_sources_below(limit) }
  }

  own = counts_in(route.origins + route.forks)

  // allow(slow-guard): it's one pass over the route, and the rule is part of the saved type.
  Route {
    origins: route.origins.map(fork => raised(fork, counts, own)),
    forks: route.forks.map(fork => raised(fork, counts, own)),
  }
}

fn raised(fork: Fork, counts: Counts, own: Counts) -> Fork {
  Fork {
    ..fork,
    branches: fork.branches.map(branch => {
      kind = fork.kind_of(branch)
      count = counts.get(kind) else return branch
      if own.has(kind) { branch } else { Branch { ..branch, offered: max(branch.offered, count) } }
    }),
  }
}
