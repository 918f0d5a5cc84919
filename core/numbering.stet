// Which node of the family tree each of the caller's numbers stands for now.

import ./ancestry { Change, NodeId, has_no_repeats }
import ./report { Event, Part, is_first, is_possible, makes, uses }

pub type Numbering { pub readonly nodes: Map<Part, NodeId>, pub readonly parts: Map<NodeId, Part> }
  claim every node, part in @parts { @nodes.get(part) == node }
  claim every part, node in @nodes { @parts.get(node) == part }

pub fn Numbering.new() -> Numbering { Numbering { nodes: Map(), parts: Map() } }

// Says what an event does, without its numbers.
pub fn Numbering.translate(self, event: Event) -> Change {
  proved require every part in event.used() { @nodes.has(part) }
  proved require if event is :generated(sources, _, _) {
    every part in sources { @nodes.has(part) }
  }

  claim @is_translation(event, result)

  match event {
    :created(_, role) => :created(role)
    :generated(sources, _, role) => :generated(sources.map(part => @nodes[part]), role)
    :changed(part, _) => :changed(@nodes[part])
    :split(whole, pieces) => :split(@nodes[whole], pieces.map(((_, role)) => role))
    :merged(parts, _) => :merged(parts.map(part => @nodes[part]))
    :removed(part) => :removed(@nodes[part])
    :renumbered(part, _) => :kept(@nodes[part])
  }
}

// Numbers the nodes that came out of each event.
pub fn Numbering.update(edit self, events: [Event], results: [List<NodeId>]) {
  proved require is_possible(events, @nodes) and has_no_repeats(results)
  proved require results.size == events.size and every at, nodes in results {
    nodes.size == events[at].made().size and every node in nodes {
      if @parts.get(node) is some(part) { uses(events, part) }
    }
  }

  claim @is_update_of(old self, events, results)

  // Every old number is given up before a new one is taken, so that a step can reuse numbers.
  @release(events)
  spec idle = self
  for at, event in events {
    invariant every done in 0..at { @gives(events[done].made(), results[done]) }
    invariant every part: Part {
      (any done in 0..at { events[done].made().has(part) })
        or @nodes.get(part) == idle.nodes.get(part)
    }

    invariant every later in at..events.size {
      every node in results[later] { not @parts.has(node) }
    }

    @place(event.outputs(), results[at])
  }
}

// Returns them in ascending order.
pub fn Numbering.parts_of(self, nodes: [NodeId]) -> List<Part> {
  proved require every node in nodes { @parts.has(node) }
  claim result.size == nodes.size
  claim every part: Part {
    result.has(part) == (@nodes.get(part) is some(node) and nodes.has(node))
  }

  nodes.map(node => @parts[node]).sorted()
}

fn Numbering.release(edit self, events: [Event]) {
  claim every part: Part {
    @nodes.get(part) == if uses(events, part) { none } else { (old @nodes).get(part) }
  }

  for event in events { @release_each(event.inputs()) }
}

fn Numbering.release_each(edit self, parts: [Part]) {
  claim every part: Part {
    @nodes.get(part) == if parts.has(part) { none } else { (old @nodes).get(part) }
  }

  for at, part in parts {
    invariant every other: Part {
      @nodes.get(other) == if parts[..at].has(other) { none } else { (old @nodes).get(other) }
    }

    if @nodes.swap_remove(part) is some(node) { @parts.swap_remove(node) }
  }
}

fn Numbering.place(edit self, parts: [Part], nodes: [NodeId]) {
  proved require parts.size == nodes.size
  proved require every at, part in parts { not @nodes.has(part) and is_first(parts, at) }
  proved require every at, node in nodes {
    not @parts.has(node) and every earlier in 0..at { nodes[earlier] != node }
  }

  claim @gives(parts, nodes)
  claim every part: Part {
    parts.has(part) or @nodes.get(part) == (old @nodes).get(part)
  }

  claim every node: NodeId {
    nodes.has(node) or @parts.has(node) == (old @parts).has(node)
  }

  for at, part in parts {
    invariant every done in 0..at { @nodes.get(parts[done]) == nodes[done] }
    invariant every other: Part {
      parts[..at].has(other) or @nodes.get(other) == (old @nodes).get(other)
    }

    invariant every node: NodeId {
      nodes[..at].has(node) or @parts.has(node) == (old @parts).has(node)
    }

    @nodes[part] = nodes[at]
    @parts[nodes[at]] = part
  }
}

// The terms that claims about numbers are written in.

pub spec fn Numbering.translates(self, events: [Event], changes: [Change]) -> Bool {
  changes.size == events.size and every at, event in events { @is_translation(event, changes[at]) }
}

pub spec fn Numbering.is_translation(self, event: Event, change: Change) -> Bool {
  match event {
    :created(_, role) => change is :created(same) and same == role
    :generated(sources, _, role) =>
      change is :generated(nodes, same) and same == role and @gives(sources, nodes)
    :changed(part, _) => change is :changed(node) and @nodes.get(part) == node
    :split(whole, pieces) => change is :split(node, roles)
      and @nodes.get(whole) == node
      and roles.size == pieces.size
      and every at, piece in pieces { roles[at] == piece.1 }
    :merged(parts, _) => change is :merged(nodes) and @gives(parts, nodes)
    :removed(part) => change is :removed(node) and @nodes.get(part) == node
    :renumbered(part, _) => change is :kept(node) and @nodes.get(part) == node
  }
}

// Whether each of these parts stands for the node at the same position.
pub spec fn Numbering.gives(self, parts: [Part], nodes: [NodeId]) -> Bool {
  parts.size == nodes.size and every at, part in parts { @nodes.get(part) == nodes[at] }
}

// Whether the events' outputs stand for the results, their inputs are gone, and the rest are as
// before.
pub spec fn Numbering.is_update_of(
  self,
  before: Numbering,
  events: [Event],
  results: [List<NodeId>],
) -> Bool {
  results.size == events.size
    and (every at, event in events { @gives(event.made(), results[at]) })
    and every part: Part {
      makes(events, part)
        or @nodes.get(part) == if uses(events, part) { none } else { before.nodes.get(part) }
    }
}
