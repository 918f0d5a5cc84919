// A part's ancestry, reduced to what's needed to find the part in another regeneration: which parts
// it started from, and which pieces it took at each split. Changes and merges offer no choice, so
// they're left out, and an edit can add or delete them freely.

part proofs/route

import sorted { SortedMap }
import ./ancestry {
  Ancestry, Kind, NodeId, Siblings, StepId, Tally, has_sibling, is_among, is_child,
  parents_are_held,
}

// The position of a fork in its route, or none if no choices are left.
pub type Next = Size?

pub data Branch {
  role: Text,
  // How many siblings had this role, and how many of those led to the part.
  offered: Size,
  taken: Size,
  // Where those went on to, without repeats.
  next: List<Next>,
} where 1 <= taken <= offered

// Whether each of the siblings that now have the branch's role is one that the route took. Such
// siblings look alike, so that's only known if it took them all, and all the same way.
pub fn Branch.covers(self, sibling_count: Size) -> Bool {
  @taken == @offered and sibling_count <= @taken and @next.size == 1
}

// A choice among the parts that a step created or generated, or among the pieces of one split.
pub data Fork {
  step: Text,
  branches: List<Branch>,
  // The part that was split came of a merge, so the chosen pieces may owe nothing to some of the
  // paths that lead here.
  follows_merge: Bool = false,
  // For a generated origin. Its siblings are just the parts that match its sources.
  generated: Generated? = none,
}

pub data Generated {
  // Positions in the reference's list of sources.
  sources: List<Size>,
  // A source had twins, and no other match had exactly these sources.
  is_one_per_twin: Bool,
  // A source had twins, and one of its look-alikes had no match.
  skips_twins: Bool,
}

// What a route needs to know of a generated node. The matches include the node itself.
pub data Family { generated: Generated, matches: List<NodeId> }
pub type Families = Map<NodeId, Family>

// Paths that meet again share their forks. Listed one by one, they could double with each split.
pub data Route { origins: List<Fork>, forks: List<Fork> }
  where is_well_formed(origins, forks), "isn't a route that this package made"

// Where the route goes on to from each node that led to its part.
pub type Places = Map<NodeId, Next>

// The nodes that led to the part, by the node or the step that they came from.
type Taken = SortedMap<Size, List<NodeId>>

// A route may be read from a damaged file. Each fork leads only to earlier ones, so paths end.
fn is_well_formed(origins: [Fork], forks: [Fork]) -> Bool {
  claim result
    == (not origins.is_empty()
      and (every at, fork in forks { fork.is_below(at) })
      and every origin in origins { origin.is_below(forks.size) })

  for at, fork in forks {
    if not fork.leads_below(at) { return false }
  }

  not origins.is_empty() and origins.all(origin => origin.leads_below(forks.size))
}

fn Fork.leads_below(self, limit: Size) -> Bool {
  not @branches.is_empty() and @branches.all(branch => {
    not branch.next.is_empty() and branch.next.all(next => (next else -1) < limit)
  })
}

pub fn Route.has_sources_below(self, limit: Size) -> Bool {
  claim result == @needs_sources_below(limit)

  @origins.all(origin => {
    generated = origin.generated else return true
    not generated.sources.is_empty() and generated.sources.all(at => at < limit)
  })
}

// Works back from a node to its origins, and visits each ancestor once. What later became of the
// node makes no difference.
pub fn Route.to(ancestry: Ancestry, target: NodeId, families: Families = Map()) -> Route {
  proved require target < ancestry.nodes.size
  proved require has_families_of(ancestry, target, families)
  claim any places: Places { result.is_made_for(ancestry, target, families, places) }

  var forks = Set<Fork>(), places: Places = Map(), generated = List<NodeId>()
  var origins: Taken = SortedMap.new(), pending: Taken = SortedMap.new()
  _ = pending.put(target, [])
  spec var oldest: Int = target + 1
  while pending.pop_last() is some(entry) {
    decreases oldest
    invariant every id: NodeId {
      if pending.has(id) { id < oldest }
    }

    invariant is_frontier(ancestry, target, pending, places)
    invariant are_origins(ancestry, origins, places)
    invariant every id in generated {
      places.has(id) and ancestry.holds(target, id) and not ancestry.nodes[id].sources().is_empty()
    }

    invariant every id, _ in places { ancestry.holds(target, id) }
    invariant not generated.is_empty()
      or any source: Size { pending.has(source) or origins.has(source) }
    invariant are_in_order(ancestry, forks.keys())
    invariant every id, _ in places { is_well_placed(ancestry, target, forks.keys(), places, id) }

    spec oldest = entry.key
    node = ancestry.nodes[entry.key]
    proof parents_are_held(ancestry, target, entry.key)
    prove every id: NodeId {
      if pending.has(id) { id < entry.key }
    }

    place(ancestry, target, entry.key, entry.value, edit forks, edit places)
    prove is_frontier(ancestry, target, pending, places)
    prove are_origins(ancestry, origins, places)
    if not node.sources().is_empty() {
      generated.push(entry.key)
    } else if node.parents.is_empty() {
      mark_taken(edit origins, node.step, entry.key)
    }

    for at, parent in node.parents {
      invariant is_frontier(ancestry, target, pending, places)
      invariant at == 0 or pending.has(node.parents[0])

      mark_taken(edit pending, parent, entry.key)
    }

    prove if node.parents.is_empty() {
      origins.has(node.step) or not generated.is_empty()
    } else {
      pending.has(node.parents[0])
    }
  }

  // allow(slow-guard): it's one pass over the route, and the rule is part of the saved type.
  Route {
    origins: origin_forks(ancestry, proof_only(target), proof_only(forks.keys()), origins, places)
      + generated_forks(
        ancestry,
        proof_only(target),
        proof_only(forks.keys()),
        generated,
        families,
        places,
      ),
    forks: forks.into_list(),
  }
}

// Works out where the route goes on to from a node, whose children on it have been placed.
fn place(
  ancestry: Ancestry,
  target: NodeId,
  id: NodeId,
  children: [NodeId],
  edit forks: Set<Fork>,
  edit places: Places,
) {
  proved require target < ancestry.nodes.size
    and can_be_placed(ancestry, target, id, children, places)
  proved require are_in_order(ancestry, forks.keys())
  proved require every placed, _ in places {
    id < placed and is_well_placed(ancestry, target, forks.keys(), places, placed)
  }

  claim are_in_order(ancestry, forks.keys())
  claim every placed, _ in places {
    is_well_placed(ancestry, target, forks.keys(), places, placed)
  }

  claim every other: NodeId {
    places.has(other) == (other == id or (old places).has(other))
  }

  node = ancestry.nodes[id]
  prove every child in children {
    node.fate.made(child, ancestry.nodes[child].step, ancestry.nodes[child].role)
  }

  prove id == target or node.step < ancestry.nodes[children[0]].step
  next: Next = match node.fate {
    _ if id == target => none
    :present | :removed(_) => none
    :became(child) => places[child]
    :split(step, pieces) => {
      prove every _, ids in pieces {
        every piece in ids {
          node.fate.leads_to(piece) and piece > id and ancestry.nodes[piece].step == step
        }
      }

      fork = Fork {
        ..Fork.of(ancestry, step, pieces, children, places),
        follows_merge: node.follows_merge(),
      }

      prove fork.goes_forward(ancestry, forks.keys(), forks.size)
      add_fork(edit forks, fork, pieces, places)
    }
  }

  places[id] = next
  prove is_well_placed(ancestry, target, forks.keys(), places, id)
  prove every placed, _ in old places {
    is_well_placed(ancestry, target, forks.keys(), places, placed)
  } by {
    older_node_changes_nothing(
      ancestry,
      target,
      (old forks).keys(),
      old places,
      forks.keys(),
      places,
      placed,
    )
  }
}

fn origin_forks(
  ancestry: Ancestry,
  target: ProofOnly<NodeId>,
  forks: ProofOnly<List<Fork>>,
  origins: Taken,
  places: Places,
) -> List<Fork> {
  proved require are_origins(ancestry, origins, places)
  proved require every id, _ in places { is_well_placed(ancestry, target, forks, places, id) }
  claim if any step: StepId { origins.has(step) } { not result.is_empty() }
  claim every origin in result { origin.is_created_on(ancestry, places) }
  claim every origin in result { origin.goes_forward(ancestry, forks, forks.size) }

  origins.iter().map((step, taken) => {
    prove origins.get(step) == taken
    Fork.of(ancestry, step, ancestry.steps.value_at(step), taken, places)
  })
}

// Look-alikes share one fork.
fn generated_forks(
  ancestry: Ancestry,
  target: ProofOnly<NodeId>,
  forks: ProofOnly<List<Fork>>,
  ids: [NodeId],
  families: Families,
  places: Places,
) -> List<Fork> {
  proved require every id in ids { places.has(id) and has_family(ancestry, id, families) }
  proved require every id, _ in places { is_well_placed(ancestry, target, forks, places, id) }
  claim ids.is_empty() or not result.is_empty()
  claim every origin in result {
    origin.is_generated_on(ancestry, families, places)
      and origin.goes_forward(ancestry, forks, forks.size)
  }

  origins = ids.map(id => {
    origin = generated_fork(ancestry, id, families[id], places)
    prove every other in families[id].matches {
      if places.has(other) {
        comes_after(ancestry, forks, places[other], ancestry.nodes[id].step)
      }
    }

    prove origin.goes_forward(ancestry, forks, forks.size)
    origin
  })

  Set.of(origins).into_list()
}

fn generated_fork(ancestry: Ancestry, id: NodeId, family: Family, places: Places) -> Fork {
  proved require id < ancestry.nodes.size and places.has(id) and family.matches.has(id)
  claim result.is_fork_of(ancestry, id, family, places)

  node = ancestry.nodes[id]
  Fork {
    step: ancestry.steps.key_at(node.step),
    branches: [Branch.of(node.role, family.matches, places)],
    generated: family.generated,
  }
}

fn mark_taken(edit taken: Taken, source: Size, node: NodeId) {
  proved require taken.is_valid()
  claim taken.is_valid()
  claim taken.get(source) is some(nodes) and nodes == ((old taken).get(source) else []) + [node]
  claim every other: Size {
    other == source or taken.get(other) == (old taken).get(other)
  }

  if edit taken.get(source) is some(nodes) {
    nodes.push(node)
  } else {
    _ = taken.put(source, [node])
  }
}

// Everything is sorted, so that forks that make the same choice are equal.
fn Fork.of(
  ancestry: Ancestry,
  step: StepId,
  siblings: Siblings,
  taken: [NodeId],
  places: Places,
) -> Fork {
  proved require step < ancestry.steps.size and not taken.is_empty()
  proved require every id, _ in places { id < ancestry.nodes.size }
  proved require are_made_by(ancestry, step, siblings)
  proved require every id in taken {
    id < ancestry.nodes.size
      and places.has(id)
      and has_sibling(siblings, ancestry.nodes[id].role, id)
  }

  claim result.step == ancestry.steps.key_at(step) and result.is_choice_among(siblings, places)
  claim result.generated is none

  branches: List<Branch> = if Branch.to_lone(ancestry, step, siblings, taken[0], places)
      is some(branch) {
    [branch]
  } else {
    branches_to(ancestry, siblings, taken, places)
  }

  Fork { step: ancestry.steps.key_at(step), branches }
}

fn branches_to(
  ancestry: Ancestry,
  siblings: Siblings,
  taken: [NodeId],
  places: Places,
) -> List<Branch> {
  proved require every id in taken {
    id < ancestry.nodes.size
      and places.has(id)
      and has_sibling(siblings, ancestry.nodes[id].role, id)
  }

  claim taken.is_empty() or not result.is_empty()
  claim every branch in result {
    siblings.get(branch.role) is some(ids) and branch.is_choice_among(ids, places)
  }

  var roles = List<Text>()
  for node in taken { roles.push(ancestry.nodes[node].role) }
  roles.sort()
  roles.dedup()
  prove every role in roles {
    siblings.get(role) is some(ids) and any node in ids { places.has(node) }
  }

  roles.map(role => Branch.of(role, siblings[role], places))
}

// A node may have thousands of look-alikes. They needn't be visited if it's quicker to see that the
// step made no other node that has a place.
fn Branch.to_lone(
  ancestry: Ancestry,
  step: StepId,
  siblings: Siblings,
  node: NodeId,
  places: Places,
) -> Branch? {
  proved require every id, _ in places { id < ancestry.nodes.size }
  proved require are_made_by(ancestry, step, siblings)
  proved require places.has(node) and has_sibling(siblings, ancestry.nodes[node].role, node)
  claim if result is some(branch) {
    siblings.get(branch.role) is some(ids) and branch.is_choice_among(ids, places)
  }

  role = ancestry.nodes[node].role
  offered = siblings[role].size
  if offered <= places.size { return none }
  for id, _ in places {
    if id != node and ancestry.nodes[id].step == step { return none }
  }

  Branch { role, offered, taken: 1, next: [places[node]] }
}

fn Branch.of(role: Str, siblings: [NodeId], places: Places) -> Branch {
  proved require any node in siblings { places.has(node) }
  claim result.role == role and result.is_choice_among(siblings, places)

  var next = siblings.filter(node => places.has(node)).map(node => places[node])
  taken = next.size
  next.sort_by(place => place else -1)
  next.dedup()
  Branch { role, offered: siblings.size, taken, next }
}

// Returns where the part that was split leads. A split whose pieces all go the same way is no
// choice, and gets no fork.
fn add_fork(edit forks: Set<Fork>, fork: Fork, pieces: Siblings, places: Places) -> Next {
  proved require fork.is_choice_among(pieces, places)
  claim never panics
  claim forks.keys() == (old forks).keys() or forks.keys() == (old forks).keys() + [fork]
  claim (result is some(at) and forks.keys().get(at) == fork)
    or (fork.has_exit(result) and all_go_to(pieces, places, result))

  first = fork.branches[0].next[0]
  if pieces.all((_, ids) => ids.all(id => places.has(id) and places[id] == first)) { return first }
  forks.add(fork)
  forks.position(fork) else panic("the fork was just added")
}

pub fn Fork.kind_of(self, branch: Branch) -> Kind { Kind { step: @step, role: branch.role } }

pub fn Fork.has_every_role_in(self, pieces: Siblings) -> Bool {
  @branches.all(branch => pieces.has(branch.role))
}

// Where the fork's branches go on to, without repeats.
pub fn Fork.exits(self) -> List<Next> {
  claim every next: Next { result.has(next) == @has_exit(next) }

  Set.of(@branches.flat_map(branch => branch.next)).into_list()
}

// Counts the forks at these places, and those that they lead to.
pub fn Route.has_more_forks_than(self, limit: Size, places: [Size]) -> Bool {
  proved require every at in places { at < @forks.size }

  if places.size > limit { return true }
  var reached = Set.of(places)
  for done in 0..limit {
    invariant every at in reached { at < @forks.size }

    if done >= reached.size { return false }
    reached.extend(@forks[reached.key_at(done)].exits().filter_map(next => next))
  }

  reached.size > limit
}

// What a search needs to know about the whole route, which would be slow to work out at each split.
pub data Overview {
  // The steps that have forks.
  steps: Set<Text>,
  // The positions of the forks that follow a merge, or that lead to one that does.
  up_to_merges: Set<Size>,
  // Whether the part was put together from several. A split that was healed leaves no sign of that.
  has_merge: Bool,
}

pub fn Route.overview(self) -> Overview {
  var up_to_merges = Set<Size>()
  for at, fork in @forks {
    leads_to_one = fork.branches.any(
      branch => branch.next.any(next => next is some(later) and up_to_merges.has(later))
    )
    if fork.follows_merge or leads_to_one { up_to_merges.add(at) }
  }

  Overview {
    steps: Set.of(@forks.map(fork => fork.step)),
    up_to_merges,
    has_merge: @origins.size > 1
      or @origins.any(fork => fork.takes_several())
      or @forks.any(fork => fork.takes_several()),
  }
}

// What the rules for hints need to know of how the route's part was made.
pub data Makeup {
  // Whether it had look-alikes when it was selected.
  had_look_alikes: Bool,
  // The look-alikes that it was merged from, if it was.
  merged_from: Tally,
  // The origins of the merged parts that it has pieces of.
  cut_from: Tally,
}

pub fn Route.makeup(self, overview: Overview) -> Makeup {
  Makeup {
    had_look_alikes: @has_look_alikes(),
    merged_from: @merged_look_alikes(),
    cut_from: @merged_before_splits(overview),
  }
}

pub fn Route.has_look_alikes(self) -> Bool {
  @origins.any(fork => fork.has_look_alikes()) or @forks.any(fork => fork.has_look_alikes())
}

fn Fork.has_look_alikes(self) -> Bool {
  @branches.any(branch => not branch.covers(branch.offered))
    or (@generated is some(generated) and generated.skips_twins)
}

fn Fork.takes_several(self) -> Bool {
  @branches.size > 1 or @branches.any(branch => branch.taken > 1)
}

// The look-alikes that the part was merged from, counting up to two of each kind. They may look
// like each other, as two walls do, or each like others, as a wall and a floor do in a row of
// holes. It's empty unless there are at least two.
fn Route.merged_look_alikes(self) -> Tally {
  var tally: Tally = Map(), within = Set<Next>()
  for origin in @origins { origin.count_look_alikes(true, edit tally, edit within) }
  for at, fork in reverse @forks {
    fork.count_look_alikes(not fork.follows_merge and not within.has(at), edit tally, edit within)
  }

  if tally.values() == [1] { Map() } else { tally }
}

// Taking one sibling only counts if it's the first such choice on its path, and comes before any
// merge. `within` has the places that are past such a choice.
fn Fork.count_look_alikes(self, is_first: Bool, edit tally: Tally, edit within: Set<Next>) {
  for branch in @branches {
    if branch.taken > 1 or (is_first and branch.offered > 1) {
      kind = @kind_of(branch)
      tally[kind] = if branch.taken > 1 or tally.has(kind) { 2 } else { 1 }
    }

    if not is_first or branch.offered > 1 { within.extend(branch.next) }
  }
}

// The origins that went into a merged part, of which the route then takes some pieces.
fn Route.merged_before_splits(self, overview: Overview) -> Tally {
  if overview.up_to_merges.is_empty() { return Map() }

  // The generated origins of twins may count each other, so their counts aren't added up.
  var tally: Tally = Map(), most: Tally = Map()
  for origin in @origins {
    for branch in origin.branches {
      paths = branch.next.count(next => next is some(at) and overview.up_to_merges.has(at))
      if paths == 0 { continue }
      kind = origin.kind_of(branch)
      tally.increment(kind)
      taken = if paths == branch.next.size { branch.taken } else { paths }
      most[kind] = max(most.get(kind) else 0, taken)
    }
  }

  for kind, taken in most { tally[kind] = max(tally.get(kind) else 0, taken) }

  tally
}

// The choice to make when a step splits a part that has come as far as `start`, if there is one.
pub fn Route.choice_at(self, overview: Overview, step: Str, start: Next) -> Fork? {
  proved require @has_place(start)
  claim if result is some(fork) { fork.is_below(@forks.size) }
  claim if start is some(at) and @forks[at].step == step { result == @forks[at] }

  // In its own tree, no step that's before a place has a fork after it.
  claim every ancestry: Ancestry {
    if are_in_order(ancestry, @forks) and ancestry.steps.position(step) is some(now) {
      if comes_after(ancestry, @forks, start, now) { result is none }
    }
  }

  var at = try start
  if @forks[at].step == step { return @forks[at] }
  if not overview.steps.has(step) { return none }

  // The step may have been moved earlier. Its choice still applies if every path leads to it.
  while @forks[at].step != step {
    invariant every ancestry: Ancestry {
      if are_in_order(ancestry, @forks) and ancestry.steps.position(step) is some(now) {
        if comes_after(ancestry, @forks, start, now) { comes_after(ancestry, @forks, at, now) }
      }
    }

    decreases at

    [some(following)] = @forks[at].exits() else return none
    at = following
  }

  // The forks in between are still to come.
  branches = @forks[at].branches.map(branch => Branch { ..branch, next: [start] })
  Fork { ..@forks[at], branches }
}

// The terms that claims about routes are written in.

pub spec fn Route.needs_sources_below(self, limit: Int) -> Bool {
  every origin in @origins { origin.needs_sources_below(limit) }
}

pub spec fn Fork.needs_sources_below(self, limit: Int) -> Bool {
  generated = @generated else return true
  not generated.sources.is_empty() and every at in generated.sources { at < limit }
}

// Whether the other route has the step and role of each of this one's origins too.
pub spec fn Route.has_only_origins_of(self, other: Route) -> Bool {
  every origin in @origins {
    every branch in origin.branches { has_origin(other.origins, origin.step, branch.role) }
  }
}

pub spec fn has_origin(origins: [Fork], step: Str, role: Str) -> Bool {
  any origin in origins {
    origin.step == step and any branch in origin.branches { branch.role == role }
  }
}

spec fn are_made_by(ancestry: Ancestry, step: StepId, siblings: Siblings) -> Bool {
  every _, ids in siblings {
    every id in ids { id < ancestry.nodes.size and ancestry.nodes[id].step == step }
  }
}

pub spec fn has_families_of(ancestry: Ancestry, target: NodeId, families: Families) -> Bool {
  every id: NodeId {
    if ancestry.holds(target, id) and not ancestry.nodes[id].sources().is_empty() {
      has_family(ancestry, id, families)
    }
  }
}

pub spec fn has_family(ancestry: Ancestry, id: NodeId, families: Families) -> Bool {
  families.get(id) is some(family) and family.is_around(ancestry, id)
}

// Whether the node is one of the matches, and its step made them all.
pub spec fn Family.is_around(self, ancestry: Ancestry, id: NodeId) -> Bool {
  id < ancestry.nodes.size and @matches.has(id) and every other in @matches {
    other < ancestry.nodes.size and ancestry.nodes[other].step == ancestry.nodes[id].step
  }
}

pub spec fn Route.has_place(self, next: Next) -> Bool { (next else -1) < @forks.size }

// Whether each branch leads on, and only to forks that are listed before the limit.
pub spec fn Fork.is_below(self, limit: Int) -> Bool {
  not @branches.is_empty() and every branch in @branches {
    not branch.next.is_empty() and every next in branch.next { (next else -1) < limit }
  }
}

// Whether the route describes a way through this tree to the target. The places say which nodes lie
// on that way, and how far along the route each of them is.
pub spec fn Route.leads_to(self, ancestry: Ancestry, target: NodeId, places: Places) -> Bool {
  are_in_order(ancestry, @forks)
    and every id, _ in places { is_well_placed(ancestry, target, @forks, places, id) }
}

// Whether it also starts from just the origins on that way.
pub spec fn Route.is_made_for(
  self,
  ancestry: Ancestry,
  target: NodeId,
  families: Families,
  places: Places,
) -> Bool {
  @leads_to(ancestry, target, places)
    and (every id, _ in places { ancestry.holds(target, id) })
    and every origin in @origins {
      origin.is_created_on(ancestry, places) or origin.is_generated_on(ancestry, families, places)
    }
}

pub spec fn Fork.is_created_on(self, ancestry: Ancestry, places: Places) -> Bool {
  @generated is none
    and ancestry.steps.get(@step) is some(created)
    and @is_choice_among(created, places)
}

pub spec fn Fork.is_generated_on(
  self,
  ancestry: Ancestry,
  families: Families,
  places: Places,
) -> Bool {
  any id, family in families { @is_fork_of(ancestry, id, family, places) }
}

pub spec fn Fork.is_fork_of(
  self,
  ancestry: Ancestry,
  id: NodeId,
  family: Family,
  places: Places,
) -> Bool {
  node = ancestry.nodes.get(id) else return false
  places.has(id)
    and ancestry.steps.position(@step) == node.step
    and @generated == family.generated
    and @branches is [branch]
    and branch.role == node.role
    and branch.is_choice_among(family.matches, places)
}

// Whether the node is the target, or its place agrees with those of its children.
pub spec fn is_well_placed(
  ancestry: Ancestry,
  target: NodeId,
  forks: [Fork],
  places: Places,
  id: NodeId,
) -> Bool {
  node = ancestry.nodes.get(id) else return false
  next = places.get(id) else return false
  end = ancestry.nodes.get(target) else return false
  last = end.step
  if id == target { return next is none }
  id < target
    and node.step < last
    and comes_after(ancestry, forks, next, node.step)
    and (next is none or not comes_after(ancestry, forks, next, last))
    and node.fate.happens_before(ancestry.nodes, last + 1)
    and match node.fate {
      :present | :removed(_) => false
      :became(child) => places.has(child) and places[child] == next
      :split(step, pieces) => if comes_after(ancestry, forks, next, step) {
        all_go_to(pieces, places, next)
      } else {
        next is some(at)
          and at < forks.size
          and ancestry.steps.position(forks[at].step) == step
          and forks[at].is_choice_among(pieces, places)
      }
    }
}

pub spec fn all_go_to(pieces: Siblings, places: Places, next: Next) -> Bool {
  (any _, ids in pieces { not ids.is_empty() }) and every _, ids in pieces {
    every id in ids { places.has(id) and places[id] == next }
  }
}

// Whether this place is the route's end, or the fork of a later step.
pub spec fn comes_after(ancestry: Ancestry, forks: [Fork], next: Next, step: Int) -> Bool {
  at = next else return true
  at < forks.size and ancestry.steps.position(forks[at].step) is some(later) and later > step
}

pub spec fn are_in_order(ancestry: Ancestry, forks: [Fork]) -> Bool {
  every at, fork in forks { fork.goes_forward(ancestry, forks, at) }
}

// Whether each branch leads on, to forks of later steps that are listed before the limit.
spec fn Fork.goes_forward(self, ancestry: Ancestry, forks: [Fork], limit: Int) -> Bool {
  step = ancestry.steps.position(@step) else return false
  not @branches.is_empty() and every branch in @branches {
    not branch.next.is_empty() and every next in branch.next {
      (next else -1) < limit and comes_after(ancestry, forks, next, step)
    }
  }
}

pub spec fn Fork.has_exit(self, next: Next) -> Bool {
  any branch in @branches { branch.next.has(next) }
}

pub spec fn Fork.is_choice_among(self, siblings: Siblings, places: Places) -> Bool {
  not @branches.is_empty() and every branch in @branches {
    siblings.get(branch.role) is some(ids) and branch.is_choice_among(ids, places)
  }
}

// Whether the branch leads to just the siblings' places, and only takes all if they all have one.
pub spec fn Branch.is_choice_among(self, ids: [NodeId], places: Places) -> Bool {
  not @next.is_empty()
    and (every next in @next {
      any id in ids { places.has(id) and places[id] == next }
    })
    and every id in ids {
      if places.has(id) { @next.has(places[id]) } else { @taken < @offered }
    }
}
