// The hints that nodes no longer have, but had just before a step that generated parts. Those are
// the only earlier times that anything is selected or resolved at.

import ./ancestry { NodeId, StepId }

data Replaced { last_used_by: StepId, hints: List<Text> }

pub type OldHints { last_generating_step: StepId?, replaced: Map<NodeId, List<Replaced>> }

pub fn OldHints.new() -> OldHints { OldHints { last_generating_step: none, replaced: Map() } }

pub fn OldHints.start_generating(edit self, step: StepId) { @last_generating_step = step }

// Has to be called before a node's hints are replaced. The node is one that `made_by` made.
pub fn OldHints.keep(edit self, node: NodeId, made_by: StepId, hints: [Text]) {
  step = @last_generating_step else return
  if made_by >= step { return }
  edit entries = @replaced.get_or_insert(node, [])
  if entries.last()?.last_used_by != step { entries.push(Replaced { last_used_by: step, hints }) }
}

// Returns none if the node's hints are still what they were just before the step.
pub fn OldHints.before(self, node: NodeId, step: StepId) -> [Text]? {
  if @replaced.is_empty() { return none }
  entries = try @replaced.get(node)
  (try entries.get(entries.partition_point(entry => entry.last_used_by < step))).hints
}
