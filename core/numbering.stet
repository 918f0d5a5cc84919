// Which node of the family tree each of the caller's numbers stands for now.

import ./ancestry { Change, NodeId }
import ./report { Event, Part }

pub type Numbering { pub readonly nodes: Map<Part, NodeId>, pub readonly parts: Map<NodeId, Part> }
  claim every node, part in @parts { @nodes.get(part) == node }

pub fn Numbering.new() -> Numbering { Numbering { nodes: Map(), parts: Map() } }

// Says what an event does, without its numbers.
pub fn Numbering.translate(self, event: Event) -> Change {
  match event {
    :created(_, role) => :created(role)
    :changed(part, _) => :changed(@nodes[part])
    :split(whole, pieces) => :split(@nodes[whole], pieces.map(((_, role)) => role))
    :merged(parts, _) => :merged(parts.map(part => @nodes[part]))
    :removed(part) => :removed(@nodes[part])
    :renumbered(part, _) => :kept(@nodes[part])
  }
}

// Numbers the nodes that came out of each event.
pub fn Numbering.update(edit self, events: [Event], results: [List<NodeId>]) {
  // Every old number is given up before a new one is taken, so that a step can reuse numbers.
  for event in events { @release(event.inputs()) }
  for at, event in events { @place(event.outputs(), results[at]) }
}

// Returns them in ascending order.
pub fn Numbering.parts_of(self, nodes: [NodeId]) -> List<Part> {
  claim every part in result { @nodes.get(part) is some(node) and nodes.has(node) }

  nodes.map(node => @parts[node]).sorted()
}

fn Numbering.release(edit self, parts: [Part]) {
  for part in parts {
    @parts.swap_remove(@nodes[part])
    @nodes.swap_remove(part)
  }
}

fn Numbering.place(edit self, parts: [Part], nodes: [NodeId]) {
  for at, part in parts {
    @nodes[part] = nodes[at]
    @parts[nodes[at]] = part
  }
}
