// Follows a route through another regeneration's ancestry, to the parts that exist at its end.
// Here "the selection" is what the route's part was made of, wherever that is now.

import sorted { SortedMap }
import ./ancestry { Ancestry, NodeId, Siblings, StepId, is_among }
import ./route { Branch, Fork, Next, Route }

pub data Findings {
  candidates: List<NodeId> = [],
  // How many of them may hold none of the selection.
  doubtful_count: Size = 0,
  // Whether the selection may have ended up in none of the candidates.
  may_be_gone: Bool = false,
  // Whether more siblings have one of the route's roles than did when it was made.
  has_newcomers: Bool = false,
  // The nodes that would have been candidates, and the steps that removed them.
  removals: List<(NodeId, StepId)> = [],
  // The pieces of each look-alike that was cut by a step that didn't cut the selection. They're
  // candidates, removals or nodes that were cut again, and the oldest come first.
  pieces: Map<NodeId, Piece> = Map(),
  // The nodes whose splits would have cut up the selection, if it was in them.
  cuts: Set<NodeId> = Set(),
}

// The whole is the node whose split last made this piece.
pub data Piece { whole: NodeId, is_widened: Bool }

// Whether every candidate holds some of the selection. A lone candidate does if there's nowhere
// else for the selection to be.
pub fn Findings.is_certain(self) -> Bool {
  @doubtful_count == 0 or (@candidates.size == 1 and not @may_be_gone)
}

// What's known about a node that the search has reached.
data Trail {
  // The node's place on the route. It has several once different paths have met.
  ahead: Set<Next> = Set(),
  // It came through a split at which the route has no choice to make.
  is_divided: Bool = false,
  // It holds more than the route's part did at this point.
  is_widened: Bool = false,
  // It may hold none of the selection.
  is_doubtful: Bool = false,
  // The sibling that it comes from, where the route couldn't say which of them it took.
  look_alike: NodeId? = none,
  // A merge has joined different look-alikes in it, or added something that's off the route.
  is_mixed: Bool = false,
  // It's a piece of a look-alike, and this is the node that was last split to make it.
  whole: NodeId? = none,
  parents_reached: Size = 0,
}

type Search { pending: SortedMap<NodeId, Trail>, findings: Findings }

// Nodes are visited oldest first, so every path to a merge is known before the search goes past it.
pub fn follow(route: Route, ancestry: Ancestry) -> Findings {
  claim every id in result.candidates { route.is_related_to(ancestry, id) }

  var search = Search { pending: SortedMap.new(), findings: Findings {} }
  for origin in route.origins {
    invariant search.stays_in_family(route, ancestry)

    if ancestry.steps.get(origin.step) is some(created) {
      search.choose(origin, created, Trail {})
    } else {
      search.findings.may_be_gone = true
    }
  }

  while search.pending.pop_first() is some(entry) {
    search.visit(route, ancestry, entry.key, entry.value)
  }

  search.findings
}

fn Search.visit(edit self, route: Route, ancestry: Ancestry, id: NodeId, take trail: Trail) {
  proved require @stays_in_family(route, ancestry) and route.is_related_to(ancestry, id)
  claim @stays_in_family(route, ancestry)

  node = ancestry.nodes[id]
  if node.parents.size > 1 { trail.whole = none }
  if trail.parents_reached < node.parents.size {
    trail.is_widened = true
    trail.is_mixed = true
  }

  match node.fate {
    :present => {
      trail.skip_forks_before(ancestry.steps.size, route, ancestry)
      @findings.add_piece(id, trail)
      @findings.candidates.push(id)
      if trail.is_doubtful { @findings.doubtful_count += 1 }
    }
    :became(child) => @reach(child, trail)
    :split(step, pieces) => {
      trail.skip_forks_before(step, route, ancestry)
      name = ancestry.steps.key_at(step)
      @findings.add_piece(id, trail)
      is_new_cut = trail.meets_new_cut(route, name)
      if trail.whole is not none or (is_new_cut and trail.is_look_alike()) { trail.whole = id }
      if is_new_cut and trail.may_be_the_part(route) { @findings.cuts.add(id) }
      @cross_split(route, name, pieces, trail)
    }
    :removed(step) => {
      @findings.add_piece(id, trail)
      @findings.removals.push((id, step))
      @findings.may_be_gone = true
    }
  }
}

// Does nothing unless the node is a piece of a look-alike.
fn Findings.add_piece(edit self, id: NodeId, trail: Trail) {
  if trail.whole is some(whole) { @pieces[id] = Piece { whole, is_widened: trail.is_widened } }
}

fn Search.cross_split(edit self, route: Route, step: Str, pieces: Siblings, take trail: Trail) {
  claim @only_reached(old self, pieces)

  ahead = replace(edit trail.ahead, Set())

  // Nothing says which of the paths that met in this node went into which piece.
  if ahead.size > 1 { trail.is_doubtful = true }
  for next in ahead {
    if route.choice_at(step, next) is some(fork) {
      @choose_pieces(fork, pieces, trail)
    } else {
      @reach_all(pieces, Trail {
        ..trail,
        ahead: Set.of([next]),
        is_divided: true,
        is_doubtful: trail.is_doubtful or trail.is_widened,
      })
    }
  }
}

fn Search.choose_pieces(edit self, fork: Fork, pieces: Siblings, take trail: Trail) {
  claim @only_reached(old self, pieces)

  trail.arrive_at(fork)
  if fork.branches.all(branch => pieces.has(branch.role)) {
    @choose(fork, pieces, trail)
  } else {
    // The missing piece may have been renamed, taken in by another or cut away.
    @findings.may_be_gone = true
    @reach_all(pieces, Trail {
      ..trail,
      ahead: Set.of(fork.exits()),
      is_doubtful: true,
      whole: none,
    })
  }
}

// Goes on to the siblings that have the fork's roles.
fn Search.choose(edit self, fork: Fork, siblings: Siblings, trail: Trail) {
  claim @only_reached(old self, siblings)
  claim every id: NodeId {
    if (old self).pending.is_valid() and @pending.has(id) and not (old self).pending.has(id) {
      any branch in fork.branches {
        siblings.get(branch.role) is some(matches) and matches.has(id)
      }
    }
  }

  for branch in fork.branches {
    matches = siblings.get(branch.role) else []
    if matches.size < branch.offered { @findings.may_be_gone = true }
    if matches.size > branch.offered { @findings.has_newcomers = true }
    for node in matches {
      var onward = Trail { ..trail, ahead: Set.of(branch.next) }
      if not covers(branch, matches.size) { onward.start_look_alike(node) }
      @reach(node, onward)
    }
  }
}

// Whether each of the siblings that now have the branch's role is one that the route took. Such
// siblings look alike, so that's only known if it took them all, and all the same way.
fn covers(branch: Branch, sibling_count: Size) -> Bool {
  branch.taken == branch.offered and sibling_count <= branch.taken and branch.next.size == 1
}

fn Search.reach_all(edit self, siblings: Siblings, trail: Trail) {
  claim @only_reached(old self, siblings)

  for _, nodes in siblings {
    for node in nodes { @reach(node, trail) }
  }
}

fn Search.reach(edit self, node: NodeId, trail: Trail) {
  claim if (old self).pending.is_valid() {
    @pending.is_valid() and every id: NodeId {
      @pending.has(id) == (id == node or (old self).pending.has(id))
    }
  }

  @pending.get_or_insert(node, Trail {}).join(trail)
}

fn Trail.join(edit self, other: Trail) {
  @ahead.add_all(other.ahead)
  @is_divided = @is_divided or other.is_divided
  @is_widened = @is_widened or other.is_widened
  @is_doubtful = @is_doubtful or other.is_doubtful
  @look_alike = @look_alike else other.look_alike
  @is_mixed = @is_mixed or other.is_mixed
  if other.look_alike is not none and other.look_alike != @look_alike { @is_mixed = true }
  @whole = if @parents_reached == 0 or @whole == other.whole { other.whole } else { none }
  @parents_reached += 1
}

fn Trail.start_look_alike(edit self, node: NodeId) {
  @is_doubtful = true
  @look_alike = node
  @whole = none
}

fn Trail.is_look_alike(self) -> Bool { @look_alike is not none and not @is_mixed }

// Whether the node may be just what the route's part was at this point. A look-alike that's mixed
// can only be if the part came of a merge too.
fn Trail.may_be_the_part(self, route: Route) -> Bool {
  if @look_alike is none { not @is_widened } else { not @is_mixed or route.has_merge() }
}

// Whether this step's split is one at which the route has no choice to make.
fn Trail.meets_new_cut(self, route: Route, step: Str) -> Bool {
  @ahead.size == 1 and @ahead.all(next => route.choice_at(step, next) is none)
}

// A node that has only some of what the fork once split may have none of the side that was chosen.
// Splitting it shows whether it does, but not if it also holds something else.
fn Trail.arrive_at(edit self, fork: Fork) {
  if @is_widened and (@is_divided or fork.follows_merge) { @is_doubtful = true }
}

// Moves past the forks whose steps have been deleted, or have run without splitting this node.
fn Trail.skip_forks_before(edit self, now: StepId, route: Route, ancestry: Ancestry) {
  var seen = replace(edit @ahead, Set())
  var pending = seen.keys()
  while pending.pop() is some(next) {
    if next is some(at) and not is_still_to_come(route.forks[at], now, ancestry) {
      @is_widened = true  // The node keeps what that split cut away.
      @arrive_at(route.forks[at])
      for exit in route.forks[at].exits() {
        if seen.add(exit) { pending.push(exit) }
      }
    } else {
      @ahead.add(next)
    }
  }
}

fn is_still_to_come(fork: Fork, now: StepId, ancestry: Ancestry) -> Bool {
  ancestry.steps.position(fork.step) is some(step) and step >= now
}

// The terms that this module's proofs are written in.

spec fn Search.stays_in_family(self, route: Route, ancestry: Ancestry) -> Bool {
  @pending.is_valid()
    and (every id: NodeId {
      if @pending.has(id) { route.is_related_to(ancestry, id) }
    })
    and every id in @findings.candidates { route.is_related_to(ancestry, id) }
}

// Whether the only nodes that are new to the search are some of these siblings.
spec fn Search.only_reached(self, before: Search, siblings: Siblings) -> Bool {
  if not before.pending.is_valid() { return true }
  @pending.is_valid() and @findings.candidates == before.findings.candidates and every id: NodeId {
    if @pending.has(id) { before.pending.has(id) or is_among(siblings, id) }
  }
}
