// A part's ancestry, reduced to what's needed to find the part in another regeneration: which parts
// it started from, and which pieces it took at each split. Changes and merges offer no choice, so
// they're left out, and an edit can add or delete them freely.

import sorted { SortedMap }
import ./ancestry { Ancestry, NodeId, Siblings, StepId }

// The position of a fork in its route, or none if no choices are left.
pub type Next = Size?

pub data Branch {
  role: Text,
  // How many siblings had this role, and how many of those led to the part.
  offered: Size,
  taken: Size,
  // Where those went on to, without repeats.
  next: List<Next>,
} where 1 <= taken <= offered

// A choice among the parts that a step created, or among the pieces of one split.
pub data Fork {
  step: Text,
  branches: List<Branch>,
  // The part that was split came of a merge, so the chosen pieces may owe nothing to some of the
  // paths that lead here.
  follows_merge: Bool = false,
}

// Paths that meet again share their forks. Listed one by one, they could double with each split.
pub data Route { origins: List<Fork>, forks: List<Fork> }
  where is_well_formed(origins, forks), "isn't a route that this package made"

// Where the route goes on to from each node that led to its part.
pub type Places = Map<NodeId, Next>

// The nodes that led to the part, by the node or the step that they came from.
type Taken = SortedMap<Size, List<NodeId>>

// A route may be read from a damaged file. Each fork leads only to earlier ones, so paths end.
fn is_well_formed(origins: [Fork], forks: [Fork]) -> Bool {
  for at, fork in forks {
    if not fork.leads_below(at) { return false }
  }

  not origins.is_empty() and origins.all(origin => origin.leads_below(forks.size))
}

fn Fork.leads_below(self, limit: Size) -> Bool {
  not @branches.is_empty() and @branches.all(branch => {
    not branch.next.is_empty() and branch.next.all(next => (next else -1) < limit)
  })
}

// Works back from a node to its origins, and visits each ancestor once.
pub fn Route.to(ancestry: Ancestry, target: NodeId) -> Route {
  claim result.starts_at_ancestors_of(ancestry, target)

  var forks = Set<Fork>(), places: Places = Map()
  var origins: Taken = SortedMap.new(), pending: Taken = SortedMap.new()
  _ = pending.put(target, [])
  while pending.pop_last() is some(entry) {
    node = ancestry.nodes[entry.key]
    next: Next = match node.fate {
      :present | :removed(_) => none
      :became(child) => places[child]
      :split(step, pieces) => {
        fork = Fork.of(ancestry, step, pieces, entry.value, places)
        add_fork(edit forks, Fork { ..fork, follows_merge: node.follows_merge }, pieces)
      }
    }

    places[entry.key] = next
    if node.parents.is_empty() { mark_taken(edit origins, node.step, entry.key) }
    for parent in node.parents { mark_taken(edit pending, parent, entry.key) }
  }

  Route {
    origins: origins.iter().map((step, taken) => {
      Fork.of(ancestry, step, ancestry.steps.value_at(step), taken, places)
    }),
    forks: forks.into_list(),
  }
}

fn mark_taken(edit taken: Taken, source: Size, node: NodeId) {
  taken.get_or_insert(source, []).push(node)
}

// Everything is sorted, so that forks that make the same choice are equal.
fn Fork.of(
  ancestry: Ancestry,
  step: StepId,
  siblings: Siblings,
  taken: [NodeId],
  places: Places,
) -> Fork {
  var roles = taken.map(node => ancestry.nodes[node].role)
  roles.sort()
  roles.dedup()
  branches = roles.map(role => Branch.of(role, siblings[role], places))
  Fork { step: ancestry.steps.key_at(step), branches }
}

fn Branch.of(role: Str, siblings: [NodeId], places: Places) -> Branch {
  var next = siblings.filter(node => places.has(node)).map(node => places[node])
  taken = next.size
  next.sort_by(place => place else -1)
  next.dedup()
  Branch { role, offered: siblings.size, taken, next }
}

// Returns where the part that was split leads. A split whose pieces all go the same way is no
// choice, and gets no fork.
fn add_fork(edit forks: Set<Fork>, fork: Fork, pieces: Siblings) -> Next {
  takes_all = fork.branches.size == pieces.size
    and fork.branches.all(branch => branch.taken == branch.offered)

  if takes_all and fork.exits() is [only] { return only }
  forks.add(fork)
  forks.position(fork) else panic("the fork was just added")
}

// Where the fork's branches go on to, without repeats.
pub fn Fork.exits(self) -> List<Next> {
  Set.of(@branches.flat_map(branch => branch.next)).into_list()
}

// Whether the part was put together from several. A split that was healed leaves no sign of that.
pub fn Route.has_merge(self) -> Bool {
  @origins.size > 1
    or @origins.any(fork => fork.takes_several())
    or @forks.any(fork => fork.takes_several())
}

fn Fork.takes_several(self) -> Bool {
  @branches.size > 1 or @branches.any(branch => branch.taken > 1)
}

// The choice to make when a step splits a part that has come as far as `start`, if there is one.
pub fn Route.choice_at(self, step: Str, start: Next) -> Fork? {
  var at = try start
  if @forks[at].step == step { return @forks[at] }

  // The step may have been moved earlier. Its choice still applies if every path leads to it.
  while @forks[at].step != step {
    [some(following)] = @forks[at].exits() else return none
    at = following
  }

  // The forks in between are still to come.
  branches = @forks[at].branches.map(branch => Branch { ..branch, next: [start] })
  Fork { ..@forks[at], branches }
}

// The terms that claims about routes are written in.

// Whether the node descends from every one of the route's origins.
pub spec fn Route.starts_at_ancestors_of(self, ancestry: Ancestry, id: NodeId) -> Bool {
  every origin in @origins {
    every branch in origin.branches { ancestry.descends_from(id, origin.step, branch.role) }
  }
}

// Whether the node descends from at least one of the route's origins.
pub spec fn Route.is_related_to(self, ancestry: Ancestry, id: NodeId) -> Bool {
  any origin in @origins {
    any branch in origin.branches { ancestry.descends_from(id, origin.step, branch.role) }
  }
}

spec fn has_origins_of(ancestry: Ancestry, heir: NodeId, id: NodeId) -> Bool {
  every step: Text {
    every role: Text {
      if ancestry.descends_from(id, step, role) { ancestry.descends_from(heir, step, role) }
    }
  }
}

proof fn origins_are_inherited(ancestry: Ancestry, heir: NodeId, id: NodeId) {
  require id < ancestry.nodes.size and has_origins_of(ancestry, heir, id)
  claim every parent in ancestry.nodes[id].parents { has_origins_of(ancestry, heir, parent) }
}
