// Follows a route through another regeneration's ancestry, to the parts that exist at its end.
// Here "the selection" is what the route's part was made of, wherever that is now.

part proofs/search

import sorted { Entry, SortedMap }
import ./ancestry { Ancestry, NodeId, Siblings, StepId, Tally, is_among, members }
import ./extent { Extent, Extents, add_extent }
import ./old_ties { OldEvidence, may_be_the_part }
import ./origins { Start, extents_in }
import ./route { Branch, Fork, Next, Overview, Places, Route, all_go_to, are_in_order, comes_after }
import ./trail { Membership, Trail }

pub data Findings {
  // All of this is as it was just before this step.
  horizon: StepId,
  starts: ProofOnly<List<Start>>,
  candidates: List<NodeId> = [],
  // How many of them may hold none of the selection.
  doubtful_count: Size = 0,
  // Whether the route's part had look-alikes when it was selected.
  had_look_alikes: Bool = false,
  // The look-alikes that it was merged from, if it was.
  merged_from: Tally = Map(),
  // The origins of the merged parts that it has pieces of.
  cut_from: Tally = Map(),
  // Whether something on the route is no longer made, so that the selection may be nowhere.
  has_gap: Bool = false,
  // The nodes that would have been candidates, and the steps that removed them.
  removals: List<(NodeId, StepId)> = [],
  // Whether one of those didn't come from a look-alike.
  has_other_removal: Bool = false,
  // The pieces of each look-alike that was cut by a step that didn't cut the selection. They're
  // candidates, removals or nodes that were cut again, and the oldest come first.
  pieces: Map<NodeId, Piece> = Map(),
  // The nodes whose splits would have cut up the selection, if it was in them.
  cuts: Set<NodeId> = Set(),
  // The cuts whose pieces the route's part was merged from, and the pieces with each of its roles.
  seams: Map<NodeId, List<List<NodeId>>> = Map(),
  // The candidates that a split may have left with none of the selection, even if it was in what
  // was split.
  offcuts: Set<NodeId> = Set(),
  // Those that may be offcuts because their matches hold more or less.
  offcuts_by_sources: Set<NodeId> = Set(),
  // Every node on the way that may hold none of the selection, oldest first.
  doubted: List<NodeId> = [],
  // Those that were only reached through a split that no longer has the route's role.
  stand_ins: Set<NodeId> = Set(),
  // The nodes that are off the route, but were merged with one that's on it.
  strangers: Set<NodeId> = Set(),
  // How the candidates compare with the selection. They only hold less here if their matches did.
  extents: Extents = Map(),
  old_evidence: OldEvidence = OldEvidence {},
}

// The whole is the node whose split last made this piece. If that held something else too, the
// piece may hold none of the selection, even if it's the right look-alike.
pub data Piece { whole: NodeId, is_doubtful: Bool }

// Whether every candidate holds some of the selection. A lone candidate does if there's nowhere
// else for the selection to be.
pub fn Findings.is_certain(self) -> Bool {
  @doubtful_count == 0 or (@candidates.size == 1 and not @has_gap and @removals.is_empty())
}

// Whether the candidate may hold none of the selection, for reasons that lie in its match's
// sources. It `is_parted` if some of that match went elsewhere.
pub fn Findings.may_have_missed(self, id: NodeId, is_parted: Bool) -> Bool {
  extent = @extents.get(id) else return false
  is_offcut = @offcuts.has(id) or @offcuts_by_sources.has(id)
  if extent.may_hold_none or (is_offcut and is_parted) { return true }
  is_offcut and match extent.less {
    :no => false
    // Look-alikes that went different ways make an offcut even with the same steps, but then they
    // leave another candidate or a cut.
    :maybe => extent.more == :yes or (@offcuts.has(id) and @is_certain() and @cuts.is_empty())
    :yes => true
  }
}

type Search {
  overview: Overview,
  pending: SortedMap<NodeId, Trail>,
  findings: Findings,
  // The nodes that it has followed into a merge.
  merged: Set<NodeId> = Set(),
  // Those of the matches that it started from.
  extents: Extents = Map(),
}

// Nodes are visited oldest first, so every path to a merge is known before the search goes past it.
pub fn follow(route: Route, ancestry: Ancestry, horizon: StepId, starts: [Start]) -> Findings {
  proved require every start in starts { start.is_in_range(route, ancestry, horizon) }
  claim result.are_sound(ancestry) and result.horizon == horizon
  claim every id in result.candidates { holds_a_start(ancestry, starts, id) }

  // In the tree that a route was made in, it finds its part.
  claim every target: NodeId {
    every places: Places {
      if is_way(route, ancestry, horizon, target, places) and are_on_way(starts, places) {
        result.leave_open(target)
      }
    }
  }

  var search = Search.start(route, ancestry, horizon, starts)
  while search.visit_oldest(route, ancestry) {
    decreases search.nodes_left(ancestry)
    invariant every target: NodeId {
      every places: Places {
        if is_way(route, ancestry, horizon, target, places) and are_on_way(starts, places) {
          search.is_on_course(target, places)
        }
      }
    }
  }

  search.findings
}

fn Search.start(route: Route, ancestry: Ancestry, horizon: StepId, starts: [Start]) -> Search {
  proved require every start in starts { start.is_in_range(route, ancestry, horizon) }
  claim result.is_sound(route, ancestry)
  claim result.findings.horizon == horizon and identical(result.findings.starts, starts)
  claim every target: NodeId {
    every places: Places {
      if are_on_way(starts, places) { result.is_on_course(target, places) }
    }
  }

  overview = route.overview()
  cut_from = route.merged_before_splits(overview)
  var search = Search {
    overview,
    pending: SortedMap.new(),
    findings: Findings {
      horizon,
      starts: proof_only(starts),
      had_look_alikes: route.has_look_alikes(),
      merged_from: route.merged_look_alikes(),
      cut_from,
    },
    extents: extents_in(starts),
  }

  spec empty = search
  for at, start in starts {
    invariant search.is_sound(route, ancestry) and search.has_same_findings(empty)
    invariant at > 0 or not search.has_pending()
    invariant at == 0 or every target: NodeId {
      every places: Places {
        if are_on_way(starts, places) { search.is_on_course(target, places) }
      }
    }

    if start.has_gap() { search.findings.has_gap = true }
    search.take_branch(start.joint_branch(), start.nodes, Trail {
      is_divided: start.is_divided,
      doubt: if start.is_doubtful { :wrong_sibling } else { :no },
      look_alike: Membership {
        sibling: if start.is_doubtful and start.nodes is [only] { only } else { none },
      },
    })
  }

  search
}

// Returns false if no node is left to visit.
fn Search.visit_oldest(edit self, route: Route, ancestry: Ancestry) -> Bool {
  proved require @is_sound(route, ancestry)
  claim @is_sound(route, ancestry) and (result or not @has_pending())
  claim @has_same_start(old self)
  claim if result { 0 <= @nodes_left(ancestry) < (old self).nodes_left(ancestry) }
  claim every target: NodeId {
    every places: Places {
      if is_way(route, ancestry, @findings.horizon, target, places)
          and (old self).is_on_course(target, places) {
        @is_on_course(target, places)
      }
    }
  }

  Entry { key: id, value: trail } = @pending.pop_first() else return false
  prove @lacks_only_oldest(old self, id, trail)
  spec rest = self
  spec arrival = (old @pending).get(id) else Trail {}
  @visit(route, ancestry, id, trail)
  prove every target: NodeId {
    every places: Places {
      if is_way(route, ancestry, @findings.horizon, target, places)
          and (old self).is_on_course(target, places) {
        @is_on_course(target, places)
      }
    }
  } by {
    visit_stays_on_course(old self, rest, self, route, ancestry, id, arrival, target, places)
  }

  true
}

fn Search.visit(edit self, route: Route, ancestry: Ancestry, id: NodeId, take trail: Trail) {
  proved require @is_sound(route, ancestry) and @findings.can_reach(ancestry, id)
  proved require trail.is_in_range(route, id) and @findings.are_older_than(id)
  proved require every other: NodeId {
    if @pending.has(other) { other > id }
  }

  claim @is_sound(route, ancestry) and @has_same_start(old self)
  claim @has_visited(old self, route, ancestry, id, old trail)

  node = ancestry.nodes[id]
  if node.parents.size > 1 {
    strangers = node.parents.filter(parent => not @merged.has(parent))
    trail.pass_merge(strangers.is_empty())
    @findings.strangers.extend(strangers)
  } else if node.parents.is_empty() and @extents.get(id) is some(extent) {
    trail.inherited = extent
  }

  if trail.doubt.is_doubtful { @findings.doubted.push(id) }
  if trail.doubt == :stand_in { @findings.stand_ins.add(id) }
  match ancestry.fate_before(id, @findings.horizon) {
    :present => {
      trail.skip_all_forks(route, @overview)
      @findings.add_piece(id, trail, @overview)
      @findings.candidates.push(id)
      if trail.doubt.is_doubtful { @findings.doubtful_count += 1 }
      if trail.doubt.may_be_offcut { @findings.offcuts.add(id) }
      if trail.is_offcut_by_sources { @findings.offcuts_by_sources.add(id) }
      add_extent(edit @findings.extents, id, trail.extent(@overview))
    }
    :became(child) => {
      prove node.fate.leads_to(child) and @findings.can_reach(ancestry, child)
      if ancestry.nodes[child].parents.size > 1 { @merged.add(id) }
      @reach(child, trail)
    }
    :split(step, pieces) => {
      prove every piece: NodeId {
        if is_among(pieces, piece) {
          node.fate.leads_to(piece) and piece > id and @findings.can_reach(ancestry, piece)
        }
      }

      trail.skip_forks_before(step, @findings.horizon, route, ancestry)
      @findings.add_piece(id, trail, @overview)
      choices = trail.choices_at(route, @overview, ancestry.steps.key_at(step))
      trail.become_whole(id, choices is [none])
      have_paths_met =
        choices.size > 1 and (node.follows_merge() or not trail.look_alike.is_undecided)
      @findings.add_cut(id, pieces, choices, have_paths_met)
      if choices is [none] and may_be_the_part(trail, @overview) {
        @findings.old_evidence.new_cuts.push(id)
      }

      @cross_split(route, ancestry, step, pieces, trail)
    }
    :removed(step) => {
      @findings.add_piece(id, trail, @overview)
      @findings.removals.push((id, step))
      if trail.look_alike.sibling is none { @findings.has_other_removal = true }
    }
  }
}

// Does nothing unless the node is a piece of a look-alike.
fn Findings.add_piece(edit self, id: NodeId, trail: Trail, overview: Overview) {
  if trail.look_alike.whole is some(whole) {
    @pieces[id] = Piece { whole, is_doubtful: trail.may_hold_more(overview) }
  }
}

// Does nothing if the route says which one role to take. It can't where a merge or a deleted split
// has brought different paths together.
fn Findings.add_cut(
  edit self,
  id: NodeId,
  pieces: Siblings,
  choices: [Fork?],
  have_paths_met: Bool,
) {
  forks = choices.filter_map(choice => choice).filter(fork => has_every_role(pieces, fork))
  if forks.is_empty() or have_paths_met {
    @cuts.add(id)
  } else if forks is [fork] and fork.branches.size > 1 {
    @cuts.add(id)
    @seams[id] = fork.branches.filter_map(branch => pieces.get(branch.role))
  }
}

fn has_every_role(pieces: Siblings, fork: Fork) -> Bool {
  fork.branches.all(branch => pieces.has(branch.role))
}

fn Search.cross_split(
  edit self,
  route: Route,
  ancestry: Ancestry,
  step: StepId,
  pieces: Siblings,
  take trail: Trail,
) {
  proved require @pending.is_valid() and step < ancestry.steps.size
  proved require every next in trail.ahead { route.has_place(next) }
  claim @only_reached(old self, route, pieces, old trail.look_alike.whole)
  claim if are_in_order(ancestry, route.forks) {
    every places: Places {
      @has_gone_on(old self, places, old trail.doubt.is_doubtful, any next: Next {
        (old trail).is_on(next) and is_crossing(route, ancestry, step, pieces, places, next)
      })
    }
  }

  ahead = replace(edit trail.ahead, Set()).into_list()
  prove every next: Next { ahead.has(next) == (old trail).ahead.has(next) }

  if ahead.size > 1 { trail.split_at_several_places() }
  for at, next in ahead {
    invariant at > 0 or identical(self, old self)
    invariant if are_in_order(ancestry, route.forks) {
      every places: Places {
        @has_gone_on(old self, places, trail.doubt.is_doubtful, any done in 0..at {
          is_crossing(route, ancestry, step, pieces, places, ahead[done])
        })
      }
    }

    @cross_from(route, ancestry, step, pieces, trail, next)
  }
}

// Goes across a split from one place on the route.
fn Search.cross_from(
  edit self,
  route: Route,
  ancestry: Ancestry,
  step: StepId,
  pieces: Siblings,
  trail: Trail,
  next: Next,
) {
  proved require @pending.is_valid() and step < ancestry.steps.size and route.has_place(next)
  claim @only_reached(old self, route, pieces, trail.look_alike.whole)
  claim if are_in_order(ancestry, route.forks) {
    every places: Places {
      @has_gone_on(
        old self,
        places,
        trail.doubt.is_doubtful,
        is_crossing(route, ancestry, step, pieces, places, next),
      )
    }
  }

  var onward = copy trail
  if route.choice_at(@overview, ancestry.steps.key_at(step), next) is some(fork) {
    if next is some(at) and route.forks[at].step != fork.step { onward.early_forks += 1 }
    @choose_pieces(proof_only(route), fork, pieces, onward)
  } else {
    onward.pass_new_cut()
    @reach_all(proof_only(route), pieces, [next], onward)
  }
}

fn Search.choose_pieces(
  edit self,
  route: ProofOnly<Route>,
  fork: Fork,
  pieces: Siblings,
  take trail: Trail,
) {
  proved require @pending.is_valid() and fork.is_below(route.forks.size)
  claim @only_reached(old self, route, pieces, old trail.look_alike.whole)
  claim every places: Places {
    @has_gone_on(
      old self,
      places,
      old trail.doubt.is_doubtful,
      fork.is_choice_among(pieces, places),
    )
  }

  trail.arrive_at(fork.follows_merge)
  if has_every_role(pieces, fork) {
    @choose(route, fork, pieces, trail)
  } else {
    // The missing piece may have been renamed, taken in by another or cut away.
    @findings.has_gap = true
    trail.stand_in()
    @reach_all(route, pieces, fork.exits(), trail)
  }
}

// Goes on to the siblings that have the fork's roles.
fn Search.choose(edit self, route: ProofOnly<Route>, fork: Fork, siblings: Siblings, trail: Trail) {
  proved require @pending.is_valid() and fork.is_below(route.forks.size)
  claim @only_reached(old self, route, siblings, trail.look_alike.whole)
  claim every places: Places {
    @has_gone_on(old self, places, trail.doubt.is_doubtful, fork.is_choice_among(siblings, places))
  }

  for at, branch in fork.branches {
    invariant at > 0 or identical(self, old self)
    invariant every places: Places {
      @has_gone_on(
        old self,
        places,
        trail.doubt.is_doubtful,
        at > 0 and fork.is_choice_among(siblings, places),
      )
    }

    matches = siblings.get(branch.role) else []
    @take_branch(branch, matches, trail)
  }
}

// The matches are the siblings that now have the branch's role.
fn Search.take_branch(edit self, branch: Branch, matches: [NodeId], trail: Trail) {
  proved require @pending.is_valid()
  claim @has_reached(
    old self,
    matches,
    branch.next,
    trail.doubt.is_doubtful or not branch.covers(matches.size),
    trail.look_alike.whole,
  )
  claim every places: Places {
    @has_gone_on(old self, places, trail.doubt.is_doubtful, branch.is_choice_among(matches, places))
  }

  if matches.size < branch.offered { @findings.has_gap = true }
  if matches.size > branch.offered { @findings.old_evidence.has_newcomers = true }
  for at, node in matches {
    invariant @has_reached(
      old self,
      matches[..at],
      branch.next,
      trail.doubt.is_doubtful or not branch.covers(matches.size),
      trail.look_alike.whole,
    )

    var onward = Trail { ..trail, ahead: Set.of(branch.next) }
    if not branch.covers(matches.size) { onward.start_look_alike(node) }
    if branch.next.size > 1 { onward.look_alike.is_undecided = true }
    @reach(node, onward)
  }
}

fn Search.reach_all(
  edit self,
  route: ProofOnly<Route>,
  siblings: Siblings,
  ahead: [Next],
  trail: Trail,
) {
  proved require @pending.is_valid() and every next in ahead { route.has_place(next) }
  claim @only_reached(old self, route, siblings, trail.look_alike.whole)
  claim every places: Places {
    @has_gone_on(
      old self,
      places,
      trail.doubt.is_doubtful,
      ahead is [next] and all_go_to(siblings, places, next),
    )
  }

  nodes = members(siblings)
  for at, node in nodes {
    invariant @has_reached(
      old self,
      nodes[..at],
      ahead,
      trail.doubt.is_doubtful,
      trail.look_alike.whole,
    )

    @reach(node, Trail { ..trail, ahead: Set.of(ahead) })
  }
}

fn Search.reach(edit self, node: NodeId, take trail: Trail) {
  proved require @pending.is_valid()
  claim @has_reached(
    old self,
    [node],
    (old trail).ahead.keys(),
    old trail.doubt.is_doubtful,
    old trail.look_alike.whole,
  )

  if edit @pending.get(node) is some(known) {
    known.join(trail)
  } else {
    _ = @pending.put(node, trail)
  }
}

// The terms that claims about findings are written in.

// Whether the candidates exist and are in order, and the other ids are the tree's own.
pub spec fn Findings.are_sound(self, ancestry: Ancestry) -> Bool {
  @doubtful_count <= @candidates.size
    and (every at, id in @candidates {
      ancestry.exists_before(id, @horizon) and every earlier in 0..at { @candidates[earlier] < id }
    })
    and (every removal in @removals {
      ancestry.is_gone_before(removal.0, @horizon) and removal.1 < ancestry.steps.size
    })
    and (every id, piece in @pieces { piece.whole < id < ancestry.nodes.size })
    and (every at in 0..@pieces.size {
      every earlier in 0..at { @pieces.key_at(earlier) < @pieces.key_at(at) }
    })
    and (every id in @doubted { id < ancestry.nodes.size })
    and (every id in @old_evidence.new_cuts { id < ancestry.nodes.size })
    and every id in @cuts { ancestry.is_gone_before(id, @horizon) }
}

// Whether the node is the only candidate, or is among candidates that are all doubtful.
pub spec fn Findings.leave_open(self, id: NodeId) -> Bool {
  @candidates == [id] or (@candidates.has(id) and @doubtful_count == @candidates.size)
}

pub spec fn holds_a_start(ancestry: Ancestry, starts: [Start], id: NodeId) -> Bool {
  any start in starts {
    any origin in start.nodes { ancestry.holds(id, origin) }
  }
}

// Whether the places mark the route's way to a node that still exists at the horizon.
pub spec fn is_way(
  route: Route,
  ancestry: Ancestry,
  horizon: StepId,
  target: NodeId,
  places: Places,
) -> Bool {
  ancestry.exists_before(target, horizon) and route.leads_to(ancestry, target, places)
}

pub spec fn are_on_way(starts: [Start], places: Places) -> Bool {
  not starts.is_empty()
    and every start in starts { start.branch.is_choice_among(start.nodes, places) }
}
