// Why recording a step keeps the family tree and the numbers true to the report.

part of lineage

proof fn possible_report_is_allowed(history: History, events: [Event], changes: [Change]) {
  require is_possible(events, history.numbering.nodes),
    history.numbering.translates(events, changes)
  claim history.ancestry.allows(changes)
  claim every at, change in changes {
    every node: NodeId {
      change.takes(node)
        == (history.numbering.parts.get(node) is some(part) and events[at].used().has(part))
    }
  }

  prove every at, change in changes {
    every node: NodeId {
      change.takes(node)
        == (history.numbering.parts.get(node) is some(part) and events[at].used().has(part))
    }
  }
}

proof fn present_nodes_are_numbered(
  before: History,
  events: [Event],
  changes: [Change],
  results: [List<NodeId>],
  ancestry: Ancestry,
  numbering: Numbering,
) {
  require is_possible(events, before.numbering.nodes), before.numbering.translates(events, changes)
  require ancestry.has_applied(before.ancestry, changes, results)
  require numbering.is_update_of(before.numbering, events, results)
  claim every node: NodeId { numbering.parts.has(node) == ancestry.is_present(node) }

  possible_report_is_allowed(before, events, changes)
  prove every nodes in results {
    every node in nodes { numbering.parts.has(node) }
  }

  prove every part, _ in before.numbering.nodes {
    report.uses(events, part) or not report.makes(events, part)
  }

  prove every part, node in numbering.nodes { ancestry.is_present(node) } by {
    cases report.makes(events, part)
  }
}

proof fn outputs_descend_as_reported(
  before: History,
  after: History,
  step: Str,
  event: Event,
  change: Change,
  nodes: [NodeId],
) {
  require event is not :merged([], _), event is not :generated([], _, _)
  require before.numbering.is_translation(event, change)
  require after.ancestry.extends(before.ancestry),
    after.ancestry.steps.position(step) == before.ancestry.steps.size
  require after.ancestry.came_of(change, before.ancestry.steps.size, nodes)
  require after.numbering.gives(event.made(), nodes)
  claim after.descends_as_reported(before, step, event)

  ancestry.origins_are_kept(before.ancestry, after.ancestry)
  if nodes is [node] and after.ancestry.nodes.get(node) is some(born) {
    if event is :generated(sources, _, _) {
      prove every source in sources {
        before.numbering.nodes.get(source) is some(id) and born.sources().has(id) and id < node
      }

      prove every id in born.sources() {
        id < node and any source in sources { before.numbering.nodes.get(source) == id }
      }
    } else if event is :changed(_, _) | :merged(_, _) {
      prove not born.parents.is_empty() and born.sources().is_empty()
      prove every input in event.used() {
        before.numbering.nodes.get(input) is some(id) and born.parents.has(id) and id < node
      }

      prove every id in born.parents {
        id < node and any input in event.used() { before.numbering.nodes.get(input) == id }
      }
    }
  }

  prove after.descends_as_reported(before, step, event) by { cases event }
}
