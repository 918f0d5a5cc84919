// The family tree of one regeneration. It has a node for each state that each part has been in.
// It's never given the caller's part numbers, so nothing that's worked out from it depends on them.

import ./digest { Digest }

// A node's position. A parent always comes before its children.
pub type NodeId = Size

// A step's position, in the order that the steps ran.
pub type StepId = Size

// The parts that one step created, or the pieces of one split, by role.
pub type Siblings = Map<Text, List<NodeId>>

pub type Fate = present | became(NodeId) | split(StepId, Siblings) | removed(StepId)

// One of a step's events, in terms of nodes. The texts are roles.
pub type Change =
  | created(Text)
  | changed(NodeId)
  | split(NodeId, List<Text>)
  | merged(List<NodeId>)
  | removed(NodeId)
  | kept(NodeId)

type Birth = created | derived | split

pub data Node {
  step: StepId,
  role: Text,
  parents: List<NodeId>,
  // Equal for nodes that came to be in exactly the same way, even in different regenerations.
  fingerprint: Digest,
  // Whether this node, or any that it descends from, came of a merge.
  follows_merge: Bool,
  fate: Fate = :present,
  // Sorted, without repeats. A node that's split or removed keeps those that it had then.
  hints: List<Text> = [],
}

pub type Ancestry {
  // What each step created, by the step's name.
  pub readonly steps: Map<Text, Siblings>,
  pub readonly nodes: List<Node>,
}
  claim every id, node in @nodes {
    every parent in node.parents { parent < id }
  }
  // The links that lead forward agree with what each node says about its own birth.
  claim every step in 0..@steps.size {
    every role, created in @steps.value_at(step) {
      every id in created { is_origin(@nodes, id, step, role) }
    }
  }
  claim every id, node in @nodes {
    every child: NodeId {
      if node.fate.leads_to(child) { is_child(@nodes, child, id) }
    }
  }

pub fn Ancestry.new() -> Ancestry { Ancestry { steps: Map(), nodes: [] } }

// Records the next step, and returns the nodes that come out of each change.
pub fn Ancestry.record(edit self, name: Str, changes: [Change]) -> List<List<NodeId>> {
  require not @steps.has(name)

  step = @steps.size
  @steps[name] = Map()
  var results = List<List<NodeId>>()
  for change in changes { results.push(@apply(step, change)) }
  results
}

pub fn Ancestry.describe(edit self, node: NodeId, hints: [Text]) {
  @nodes[node].hints = Set.of(hints).into_list().sorted()
}

fn Ancestry.apply(edit self, step: StepId, change: Change) -> List<NodeId> {
  match change {
    :created(role) => [@create(step, role)]
    :changed(node) => [@change(step, node)]
    :split(whole, roles) => @split(step, whole, roles)
    :merged(nodes) => [@derive(step, nodes)]
    :kept(node) => [node]
    :removed(node) => {
      @remove(step, node)
      []
    }
  }
}

fn Ancestry.create(edit self, step: StepId, role: Str) -> NodeId {
  node = @add_node(:created, step, role, [])
  @steps.value_at(step).get_or_insert(role, []).push(node)
  node
}

// The part's hints move to its new node.
fn Ancestry.change(edit self, step: StepId, before: NodeId) -> NodeId {
  node = @derive(step, [before])
  hints = replace(edit @nodes[before].hints, [])
  @nodes[node].hints = hints
  node
}

// Records a change, which has one parent, or a merge.
fn Ancestry.derive(edit self, step: StepId, parents: [NodeId]) -> NodeId {
  node = @add_node(:derived, step, "", parents)
  for parent in parents { @nodes[parent].fate = :became(node) }
  node
}

// Returns a piece for each role, in the same order.
fn Ancestry.split(edit self, step: StepId, whole: NodeId, roles: [Text]) -> List<NodeId> {
  var pieces = List<NodeId>(), siblings: Siblings = Map()
  for role in roles {
    piece = @add_node(:split, step, role, [whole])
    pieces.push(piece)
    siblings.get_or_insert(role, []).push(piece)
  }

  @nodes[whole].fate = :split(step, siblings)
  pieces
}

fn Ancestry.remove(edit self, step: StepId, node: NodeId) { @nodes[node].fate = :removed(step) }

// Returns these nodes, their ancestors, and all that came of each of the `cuts` that's among those
// ancestors. But it doesn't go down into a piece that one of the `settled` nodes is or came from.
pub fn Ancestry.with_other_pieces(
  self,
  ids: [NodeId],
  settled: [NodeId],
  cuts: Set<NodeId>,
) -> Set<NodeId> {
  if cuts.is_empty() { return Set.of(ids) }

  var reached = @with_ancestors(ids), closed = @with_ancestors(settled)
  var pending = reached.keys().filter(id => cuts.has(id))
  while pending.pop() is some(id) {
    for child in @nodes[id].fate.children() {
      reached.add(child)
      if closed.add(child) { pending.push(child) }
    }
  }

  reached
}

fn Ancestry.with_ancestors(self, ids: [NodeId]) -> Set<NodeId> {
  var reached = Set.of(ids)
  var pending = reached.keys()
  while pending.pop() is some(id) {
    for parent in @nodes[id].parents {
      if reached.add(parent) { pending.push(parent) }
    }
  }

  reached
}

fn Fate.children(self) -> List<NodeId> {
  match self {
    :became(child) => [child]
    :split(_, pieces) => pieces.values().flat_map(ids => ids)
    :present | :removed(_) => []
  }
}

fn Ancestry.add_node(
  edit self,
  birth: Birth,
  step: StepId,
  role: Str,
  parents: [NodeId],
) -> NodeId {
  inherited = parents.map(parent => @nodes[parent].fingerprint)
  fingerprint = digest.of([birth.name, @steps.key_at(step), role], inherited)
  follows_merge = parents.size > 1 or parents.any(parent => @nodes[parent].follows_merge)
  @nodes.push(Node { step, role, parents, fingerprint, follows_merge })
  @nodes.size - 1
}

// The terms that claims about ancestry are written in.

// Whether a node is, or has among its ancestors, a part that this step created with this role.
pub spec fn Ancestry.descends_from(self, id: NodeId, step: Str, role: Str) -> Bool {
  decreases id

  node = @nodes.get(id) else return false
  if node.parents.is_empty() {
    return @steps.position(step) == node.step and node.role == role
  }

  any parent in node.parents { parent < id and @descends_from(parent, step, role) }
}

pub spec fn is_origin(nodes: [Node], id: NodeId, step: StepId, role: Str) -> Bool {
  nodes.get(id) is some(node)
    and node.parents.is_empty()
    and node.step == step
    and node.role == role
}

pub spec fn is_child(nodes: [Node], child: NodeId, parent: NodeId) -> Bool {
  parent < child < nodes.size and nodes[child].parents.has(parent)
}

pub spec fn is_among(siblings: Siblings, id: NodeId) -> Bool {
  any _, ids in siblings { ids.has(id) }
}

pub spec fn Fate.leads_to(self, id: NodeId) -> Bool {
  match self {
    :became(child) => child == id
    :split(_, pieces) => is_among(pieces, id)
    :present | :removed(_) => false
  }
}
