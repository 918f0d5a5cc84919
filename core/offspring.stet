// An index of the parts that steps generated, so that finding one doesn't visit all its siblings.

import ./ancestry { NodeId, StepId }

// The texts are roles.
pub type Offspring {
  by_role: Map<(StepId, Text), List<NodeId>>,
  by_source: Map<(StepId, Text, NodeId), List<NodeId>>,
}

pub fn Offspring.new() -> Offspring { Offspring { by_role: Map(), by_source: Map() } }

pub fn Offspring.add(edit self, step: StepId, role: Text, sources: [NodeId], node: NodeId) {
  @by_role.get_or_insert((step, role), []).push(node)
  for source in sources {
    @by_source.get_or_insert((step, role, source), []).push(node)
  }
}

// All that the step generated in this role.
pub fn Offspring.in_role(self, step: StepId, role: Text) -> [NodeId] {
  from self

  @by_role.get((step, role)) else []
}

// Those of them that have this among their sources.
pub fn Offspring.of(self, step: StepId, role: Text, source: NodeId) -> [NodeId] {
  from self

  @by_source.get((step, role, source)) else []
}
