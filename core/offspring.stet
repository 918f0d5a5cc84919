// An index of the parts that steps generated, so that finding one doesn't visit all its siblings.

import ./ancestry { NodeId, StepId }

// The texts are roles.
pub type Offspring {
  pub readonly by_role: Map<(StepId, Text), List<NodeId>>,
  pub readonly by_source: Map<(StepId, Text, NodeId), List<NodeId>>,
}

pub fn Offspring.new() -> Offspring { Offspring { by_role: Map(), by_source: Map() } }

pub fn Offspring.add(edit self, step: StepId, role: Text, sources: [NodeId], node: NodeId) {
  claim every source in sources { @lists(step, role, source, node) }
  claim every key, ids in old @by_source {
    every id in ids { @by_source.get(key) is some(now) and now.has(id) }
  }

  claim every key, ids in @by_source {
    every id in ids {
      ((old @by_source).get(key) is some(was) and was.has(id))
        or (id == node and key.0 == step and key.1 == role and sources.has(key.2))
    }
  }

  claim every key, ids in @by_role {
    every id in ids {
      ((old @by_role).get(key) is some(was) and was.has(id))
        or (id == node and key.0 == step and key.1 == role)
    }
  }

  @by_role.get_or_insert((step, role), []).push(node)
  for source in sources {
    @by_source.get_or_insert((step, role, source), []).push(node)
  }
}

// All that the step generated in this role.
pub fn Offspring.in_role(self, step: StepId, role: Text) -> [NodeId] {
  from self

  @by_role.get((step, role)) else []
}

// Those of them that have this among their sources.
pub fn Offspring.of(self, step: StepId, role: Text, source: NodeId) -> [NodeId] {
  from self

  @by_source.get((step, role, source)) else []
}

pub spec fn Offspring.lists(self, step: StepId, role: Text, source: NodeId, id: Int) -> Bool {
  @by_source.get((step, role, source)) is some(ids) and any each in ids { each == id }
}
