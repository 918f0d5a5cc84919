// The family tree of one regeneration. It has a node for each state that each part has been in.
// It's never given the caller's part numbers, so nothing that's worked out from it depends on them.

import ./digest { Digest }

// A node's position. A parent always comes before its children.
pub type NodeId = Size

// A step's position, in the order that the steps ran.
pub type StepId = Size

// The parts that one step created, or the pieces of one split, by role.
pub type Siblings = Map<Text, List<NodeId>>

pub type Fate = present | became(NodeId) | split(StepId, Siblings) | removed(StepId)

type Birth = created | derived | split

pub data Node {
  step: StepId,
  role: Text,
  parents: List<NodeId>,
  // Equal for nodes that came to be in exactly the same way, even in different regenerations.
  fingerprint: Digest,
  // Whether this node, or any that it descends from, came of a merge.
  follows_merge: Bool,
  fate: Fate = :present,
}

pub type Ancestry {
  // What each step created, by the step's name.
  pub readonly steps: Map<Text, Siblings>,
  pub readonly nodes: List<Node>,
}

pub fn Ancestry.new() -> Ancestry { Ancestry { steps: Map(), nodes: [] } }

pub fn Ancestry.add_step(edit self, name: Str) -> StepId {
  require not @steps.has(name)

  @steps[name] = Map()
  @steps.size - 1
}

pub fn Ancestry.create(edit self, step: StepId, role: Str) -> NodeId {
  node = @add_node(:created, step, role, [])
  @steps.value_at(step).get_or_insert(role, []).push(node)
  node
}

// Records a change, which has one parent, or a merge.
pub fn Ancestry.derive(edit self, step: StepId, parents: [NodeId]) -> NodeId {
  node = @add_node(:derived, step, "", parents)
  for parent in parents { @nodes[parent].fate = :became(node) }
  node
}

// Returns a piece for each role, in the same order.
pub fn Ancestry.split(edit self, step: StepId, whole: NodeId, roles: [Text]) -> List<NodeId> {
  var pieces = List<NodeId>(), siblings: Siblings = Map()
  for role in roles {
    piece = @add_node(:split, step, role, [whole])
    pieces.push(piece)
    siblings.get_or_insert(role, []).push(piece)
  }

  @nodes[whole].fate = :split(step, siblings)
  pieces
}

pub fn Ancestry.remove(edit self, step: StepId, node: NodeId) { @nodes[node].fate = :removed(step) }

fn Ancestry.add_node(
  edit self,
  birth: Birth,
  step: StepId,
  role: Str,
  parents: [NodeId],
) -> NodeId {
  inherited = parents.map(parent => @nodes[parent].fingerprint)
  fingerprint = digest.of([birth.name, @steps.key_at(step), role], inherited)
  follows_merge = parents.size > 1 or parents.any(parent => @nodes[parent].follows_merge)
  @nodes.push(Node { step, role, parents, fingerprint, follows_merge })
  @nodes.size - 1
}
