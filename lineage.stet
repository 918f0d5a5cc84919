// Names the parts of a generated result by how they came to be, so that selections and annotations
// find their parts again after earlier steps are edited.

pub module

import ./core/ancestry { Ancestry, NodeId, StepId }
import ./core/report

pub type Part = report.Part
pub type Event = report.Event
pub type ReportError = report.ReportError

// What the steps of one regeneration have done so far. Start a new one for each regeneration.
pub type History { ancestry: Ancestry, nodes: Map<Part, NodeId> }

pub fn History.new() -> History { History { ancestry: Ancestry.new(), nodes: Map() } }

// Records the next step. Its name has to stay the same from one regeneration to the next, so use
// the step's own id and not its position.
pub fn History.record(edit self, step: Str, events: [Event]) fails ReportError {
  claim if fails { identical(self, old self) }

  if @ancestry.steps.has(step) { fail :repeated_step(step) }
  report.validate(events, part => @nodes.has(part))

  // Every old number is given up before a new one is taken, so that a step can reuse numbers.
  step_id = @ancestry.add_step(step)
  var results = List<(Part, NodeId)>()
  for event in events {
    nodes = @apply(step_id, event)
    for at, part in event.outputs() { results.push((part, nodes[at])) }
  }

  for (part, node) in results { @nodes[part] = node }
}

// The parts that exist now, in ascending order.
pub fn History.parts(self) -> List<Part> { @nodes.keys().sorted() }

// Takes the event's inputs away, and returns a node for each of its outputs.
fn History.apply(edit self, step: StepId, event: Event) -> List<NodeId> {
  inputs = event.inputs().map(part => @nodes.swap_remove(part) else panic("inputs were validated"))
  match event {
    :created(_, role) => [@ancestry.create(step, role)]
    :changed(_, _) | :merged(_, _) => [@ancestry.derive(step, inputs)]
    :split(_, pieces) => @ancestry.split(step, inputs[0], pieces.map(((_, role)) => role))
    :renumbered(_, _) => inputs
    :removed(_) => {
      @ancestry.remove(step, inputs[0])
      []
    }
  }
}
