// Why recording a step keeps the family tree and the numbers true to the report.

part of lineage

proof fn possible_report_is_allowed(history: History, events: [Event], changes: [Change]) {
  require is_possible(events, history.numbering.nodes),
    history.numbering.translates(events, changes)
  claim history.ancestry.allows(changes)
  claim every at, change in changes {
    every node: NodeId {
      change.takes(node)
        == (history.numbering.parts.get(node) is some(part) and events[at].used().has(part))
    }
  }

  prove every at, change in changes {
    every node: NodeId {
      change.takes(node)
        == (history.numbering.parts.get(node) is some(part) and events[at].used().has(part))
    }
  }
}

proof fn present_nodes_are_numbered(
  before: History,
  events: [Event],
  changes: [Change],
  results: [List<NodeId>],
  ancestry: Ancestry,
  numbering: Numbering,
) {
  require is_possible(events, before.numbering.nodes), before.numbering.translates(events, changes)
  require ancestry.has_applied(before.ancestry, changes, results)
  require numbering.is_update_of(before.numbering, events, results)
  claim every node: NodeId { numbering.parts.has(node) == ancestry.is_present(node) }

  possible_report_is_allowed(before, events, changes)
  prove every nodes in results {
    every node in nodes { numbering.parts.has(node) }
  }

  prove every part, _ in before.numbering.nodes {
    report.uses(events, part) or not report.makes(events, part)
  }

  prove every part, node in numbering.nodes { ancestry.is_present(node) } by {
    cases report.makes(events, part)
  }
}

proof fn outputs_descend_as_reported(
  before: History,
  after: History,
  step: Str,
  event: Event,
  change: Change,
  nodes: [NodeId],
) {
  require event is not :merged([], _), before.numbering.is_translation(event, change)
  require after.ancestry.extends(before.ancestry),
    after.ancestry.steps.position(step) == before.ancestry.steps.size
  require after.ancestry.came_of(change, before.ancestry.steps.size, nodes)
  require after.numbering.gives(event.made(), nodes)
  claim after.descends_as_reported(before, step, event)

  ancestry.origins_are_kept(before.ancestry, after.ancestry)
  prove after.descends_as_reported(before, step, event) by { cases event }
}
