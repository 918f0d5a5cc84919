// Follows a route through another regeneration's ancestry, to the parts that exist at its end.

part proofs/search

import sorted { Entry, SortedMap }
import ./ancestry { Ancestry, NodeId, Siblings, StepId, is_among, members }
import ./extent { Extents }
import ./findings { Findings, holds_a_start }
import ./old_ties { OldEvidence }
import ./origins { Start, extents_in }
import ./route { Branch, Fork, Next, Overview, Places, Route, all_go_to, are_in_order, comes_after }
import ./trail { Membership, Trail }

type Search {
  overview: Overview,
  pending: SortedMap<NodeId, Trail>,
  findings: Findings,
  // The nodes that it has followed into a merge.
  merged: Set<NodeId> = Set(),
  // Those of the matches that it started from.
  extents: Extents = Map(),
}

// Nodes are visited oldest first, so every path to a merge is known before the search goes past it.
pub fn follow(route: Route, ancestry: Ancestry, horizon: StepId, starts: [Start]) -> Findings {
  proved require every start in starts { start.is_in_range(route, ancestry, horizon) }
  claim result.are_sound(ancestry) and result.horizon == horizon
  claim every id in result.candidates { holds_a_start(ancestry, starts, id) }

  // In the tree that a route was made in, it finds its part.
  claim every target: NodeId {
    every places: Places {
      if is_way(route, ancestry, horizon, target, places) and are_on_way(starts, places) {
        result.leave_open(target)
      }
    }
  }

  var search = Search.start(route, ancestry, horizon, starts)
  while search.visit_oldest(route, ancestry) {
    decreases search.nodes_left(ancestry)
    invariant every target: NodeId {
      every places: Places {
        if is_way(route, ancestry, horizon, target, places) and are_on_way(starts, places) {
          search.is_on_course(target, places)
        }
      }
    }
  }

  search.findings
}

fn Search.start(route: Route, ancestry: Ancestry, horizon: StepId, starts: [Start]) -> Search {
  proved require every start in starts { start.is_in_range(route, ancestry, horizon) }
  claim result.is_sound(route, ancestry)
  claim result.findings.horizon == horizon and identical(result.findings.starts, starts)
  claim every target: NodeId {
    every places: Places {
      if are_on_way(starts, places) { result.is_on_course(target, places) }
    }
  }

  overview = route.overview()
  makeup = route.makeup(overview)
  var search = Search {
    overview,
    pending: SortedMap.new(),
    findings: Findings { horizon, starts: proof_only(starts), makeup },
    extents: extents_in(starts),
  }

  spec empty = search
  for at, start in starts {
    invariant search.is_sound(route, ancestry) and search.has_same_findings(empty)
    invariant at > 0 or not search.has_pending()
    invariant at == 0 or every target: NodeId {
      every places: Places {
        if are_on_way(starts, places) { search.is_on_course(target, places) }
      }
    }

    if start.has_gap() { search.findings.has_gap = true }
    search.take_branch(start.joint_branch(), start.nodes, Trail {
      is_divided: start.is_divided,
      doubt: if start.is_doubtful { :wrong_sibling } else { :no },
      look_alike: Membership {
        sibling: if start.is_doubtful and start.nodes is [only] { only } else { none },
      },
    })
  }

  search
}

// Returns false if no node is left to visit.
fn Search.visit_oldest(edit self, route: Route, ancestry: Ancestry) -> Bool {
  proved require @is_sound(route, ancestry)
  claim @is_sound(route, ancestry) and (result or not @has_pending())
  claim @has_same_start(old self)
  claim if result { 0 <= @nodes_left(ancestry) < (old self).nodes_left(ancestry) }
  claim every target: NodeId {
    every places: Places {
      if is_way(route, ancestry, @findings.horizon, target, places)
          and (old self).is_on_course(target, places) {
        @is_on_course(target, places)
      }
    }
  }

  Entry { key: id, value: trail } = @pending.pop_first() else return false
  prove (old self).nodes_left(ancestry) == ancestry.nodes.size - id
  spec rest = self
  spec arrival = (old @pending).get(id) else Trail {}
  @visit(route, ancestry, id, trail)
  prove if @pending.entries().first() is some(oldest) {
    @pending.has(oldest.key) and oldest.key > id
  }

  prove every target: NodeId {
    every places: Places {
      if is_way(route, ancestry, @findings.horizon, target, places)
          and (old self).is_on_course(target, places) {
        @is_on_course(target, places)
      }
    }
  } by {
    visit_stays_on_course(old self, rest, self, route, ancestry, id, arrival, target, places)
  }

  true
}

fn Search.visit(edit self, route: Route, ancestry: Ancestry, id: NodeId, take trail: Trail) {
  proved require @is_sound(route, ancestry) and @findings.can_reach(ancestry, id)
  proved require trail.is_in_range(route, id) and @findings.are_older_than(id)
  proved require every other: NodeId {
    if @pending.has(other) { other > id }
  }

  claim @is_sound(route, ancestry) and @has_same_start(old self)
  claim @has_visited(old self, route, ancestry, id, old trail)

  @enter(ancestry, id, edit trail)
  match ancestry.fate_before(id, @findings.horizon) {
    :present => {
      trail.skip_all_forks(route, @overview)
      @findings.add_candidate(id, trail, @overview)
    }
    :became(child) => {
      prove ancestry.nodes[id].fate.leads_to(child) and @findings.can_reach(ancestry, child)
      if ancestry.nodes[child].parents.size > 1 { @merged.add(id) }
      @reach(child, trail)
    }
    :split(step, pieces) => {
      prove every piece: NodeId {
        if is_among(pieces, piece) {
          ancestry.nodes[id].fate.leads_to(piece)
            and piece > id
            and @findings.can_reach(ancestry, piece)
        }
      }

      trail.skip_forks_before(step, @findings.horizon, route, ancestry)
      @note_split(route, ancestry, id, step, pieces, edit trail)
      @cross_split(route, ancestry, step, pieces, trail)
    }
    :removed(step) => @findings.add_removal(id, step, trail, @overview)
  }
}

// Takes in how the node was made, now that every path to it is known.
fn Search.enter(edit self, ancestry: Ancestry, id: NodeId, edit trail: Trail) {
  proved require id < ancestry.nodes.size

  parents = ancestry.nodes[id].parents
  if parents.size > 1 {
    strangers = parents.filter(parent => not @merged.has(parent))
    trail.pass_merge(strangers.is_empty())
    @findings.strangers.extend(strangers)
  } else if parents.is_empty() and @extents.get(id) is some(extent) {
    trail.inherited = extent
  }

  @findings.doubts.add_node(id, trail)
}

// Works out what kind of split this is to the route, before the search goes across it.
fn Search.note_split(
  edit self,
  route: Route,
  ancestry: Ancestry,
  id: NodeId,
  step: StepId,
  pieces: Siblings,
  edit trail: Trail,
) {
  proved require id < ancestry.nodes.size and step < ancestry.steps.size
  proved require every next in trail.ahead { route.has_place(next) }

  @findings.cuts.add_piece(id, trail, @overview)
  choices = trail.choices_at(route, @overview, ancestry.steps.key_at(step))
  is_new_cut = choices is [none]
  trail.become_whole(id, is_new_cut)
  have_paths_met =
    choices.size > 1 and (ancestry.nodes[id].follows_merge() or not trail.look_alike.is_undecided)
  @findings.cuts.add_split(id, pieces, choices, have_paths_met)
  if is_new_cut { @findings.old_evidence.add_new_cut(id, trail, @overview) }
}

fn Search.cross_split(
  edit self,
  route: Route,
  ancestry: Ancestry,
  step: StepId,
  pieces: Siblings,
  take trail: Trail,
) {
  proved require @pending.is_valid() and step < ancestry.steps.size
  proved require every next in trail.ahead { route.has_place(next) }
  claim @only_reached(old self, route, pieces, old trail.look_alike.whole)
  claim if are_in_order(ancestry, route.forks) {
    every places: Places {
      @has_gone_on(old self, places, old trail.doubt.is_doubtful, any next: Next {
        (old trail).is_on(next) and is_crossing(route, ancestry, step, pieces, places, next)
      })
    }
  }

  ahead = replace(edit trail.ahead, Set()).into_list()
  prove every next: Next { ahead.has(next) == (old trail).ahead.has(next) }

  if ahead.size > 1 { trail.split_at_several_places() }
  for at, next in ahead {
    invariant at > 0 or identical(self, old self)
    invariant if are_in_order(ancestry, route.forks) {
      every places: Places {
        @has_gone_on(old self, places, trail.doubt.is_doubtful, any done in 0..at {
          is_crossing(route, ancestry, step, pieces, places, ahead[done])
        })
      }
    }

    @cross_from(route, ancestry, step, pieces, trail, next)
  }
}

// Goes across a split from one place on the route.
fn Search.cross_from(
  edit self,
  route: Route,
  ancestry: Ancestry,
  step: StepId,
  pieces: Siblings,
  trail: Trail,
  next: Next,
) {
  proved require @pending.is_valid() and step < ancestry.steps.size and route.has_place(next)
  claim @only_reached(old self, route, pieces, trail.look_alike.whole)
  claim if are_in_order(ancestry, route.forks) {
    every places: Places {
      @has_gone_on(
        old self,
        places,
        trail.doubt.is_doubtful,
        is_crossing(route, ancestry, step, pieces, places, next),
      )
    }
  }

  var onward = copy trail
  if route.choice_at(@overview, ancestry.steps.key_at(step), next) is some(fork) {
    if next is some(at) and route.forks[at].step != fork.step { onward.early_forks += 1 }
    @choose_pieces(proof_only(route), fork, pieces, onward)
  } else {
    onward.pass_new_cut()
    @reach_all(proof_only(route), pieces, [next], onward)
  }
}

fn Search.choose_pieces(
  edit self,
  route: ProofOnly<Route>,
  fork: Fork,
  pieces: Siblings,
  take trail: Trail,
) {
  proved require @pending.is_valid() and fork.is_below(route.forks.size)
  claim @only_reached(old self, route, pieces, old trail.look_alike.whole)
  claim every places: Places {
    @has_gone_on(
      old self,
      places,
      old trail.doubt.is_doubtful,
      fork.is_choice_among(pieces, places),
    )
  }

  trail.arrive_at(fork.follows_merge)
  if fork.has_every_role_in(pieces) {
    @choose(route, fork, pieces, trail)
  } else {
    // The missing piece may have been renamed, taken in by another or cut away.
    @findings.has_gap = true
    trail.stand_in()
    @reach_all(route, pieces, fork.exits(), trail)
  }
}

// Goes on to the siblings that have the fork's roles.
fn Search.choose(edit self, route: ProofOnly<Route>, fork: Fork, siblings: Siblings, trail: Trail) {
  proved require @pending.is_valid() and fork.is_below(route.forks.size)
  claim @only_reached(old self, route, siblings, trail.look_alike.whole)
  claim every places: Places {
    @has_gone_on(old self, places, trail.doubt.is_doubtful, fork.is_choice_among(siblings, places))
  }

  for at, branch in fork.branches {
    invariant at > 0 or identical(self, old self)
    invariant every places: Places {
      @has_gone_on(
        old self,
        places,
        trail.doubt.is_doubtful,
        at > 0 and fork.is_choice_among(siblings, places),
      )
    }

    matches = siblings.get(branch.role) else []
    @take_branch(branch, matches, trail)
  }
}

// The matches are the siblings that now have the branch's role.
fn Search.take_branch(edit self, branch: Branch, matches: [NodeId], trail: Trail) {
  proved require @pending.is_valid()
  claim @has_reached(
    old self,
    matches,
    branch.next,
    trail.doubt.is_doubtful or not branch.covers(matches.size),
    trail.look_alike.whole,
  )
  claim every places: Places {
    @has_gone_on(old self, places, trail.doubt.is_doubtful, branch.is_choice_among(matches, places))
  }

  if matches.size < branch.offered { @findings.has_gap = true }
  if matches.size > branch.offered { @findings.old_evidence.has_newcomers = true }
  for at, node in matches {
    invariant @has_reached(
      old self,
      matches[..at],
      branch.next,
      trail.doubt.is_doubtful or not branch.covers(matches.size),
      trail.look_alike.whole,
    )

    var onward = Trail { ..trail, ahead: Set.of(branch.next) }
    if not branch.covers(matches.size) { onward.start_look_alike(node) }
    if branch.next.size > 1 { onward.look_alike.is_undecided = true }
    @reach(node, onward)
  }
}

fn Search.reach_all(
  edit self,
  route: ProofOnly<Route>,
  siblings: Siblings,
  ahead: [Next],
  trail: Trail,
) {
  proved require @pending.is_valid() and every next in ahead { route.has_place(next) }
  claim @only_reached(old self, route, siblings, trail.look_alike.whole)
  claim every places: Places {
    @has_gone_on(
      old self,
      places,
      trail.doubt.is_doubtful,
      ahead is [next] and all_go_to(siblings, places, next),
    )
  }

  nodes = members(siblings)
  for at, node in nodes {
    invariant @has_reached(
      old self,
      nodes[..at],
      ahead,
      trail.doubt.is_doubtful,
      trail.look_alike.whole,
    )

    @reach(node, Trail { ..trail, ahead: Set.of(ahead) })
  }
}

fn Search.reach(edit self, node: NodeId, take trail: Trail) {
  proved require @pending.is_valid()
  claim @has_reached(
    old self,
    [node],
    (old trail).ahead.keys(),
    old trail.doubt.is_doubtful,
    old trail.look_alike.whole,
  )

  if edit @pending.get(node) is some(known) {
    known.join(trail)
  } else {
    _ = @pending.put(node, trail)
  }
}

// The terms that claims about searches are written in.

// Whether the places mark the route's way to a node that still exists at the horizon.
pub spec fn is_way(
  route: Route,
  ancestry: Ancestry,
  horizon: StepId,
  target: NodeId,
  places: Places,
) -> Bool {
  ancestry.exists_before(target, horizon) and route.leads_to(ancestry, target, places)
}

pub spec fn are_on_way(starts: [Start], places: Places) -> Bool {
  not starts.is_empty()
    and every start in starts { start.branch.is_choice_among(start.nodes, places) }
}
