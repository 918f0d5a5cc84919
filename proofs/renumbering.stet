// Why two regenerations that make the same calls with different numbers build the same family tree.

part of lineage

// Whether the step's own numbers were taken out before the tree grew by it.
spec fn History.is_result_of(self, before: History, step: Str, events: [Event]) -> Bool {
  any changes: List<Change> { @is_result_by(before, step, events, changes) }
}

spec fn History.is_result_by(
  self,
  before: History,
  step: Str,
  events: [Event],
  changes: [Change],
) -> Bool {
  if not before.numbering.translates(events, changes) { return false }
  if before.ancestry.steps.has(step) or not before.ancestry.allows(changes) { return false }
  if grown(before.ancestry, step, changes) returns outcome {
    return identical(@ancestry, outcome.0)
      and @numbering.is_update_of(before.numbering, events, outcome.1)
  }

  false
}

fn grown(take tree: Ancestry, step: Str, changes: [Change]) -> (Ancestry, List<List<NodeId>>) {
  require not tree.steps.has(step)
  proved require tree.allows(changes)

  results = tree.record(step, changes)
  (tree, results)
}

proof fn same_events_make_same_changes(
  first: History,
  again: History,
  before: Renumbering,
  after: Renumbering,
  event: Event,
  same: Event,
  change: Change,
  other: Change,
) {
  require again.is_renumbering_of(first, before), same.is_renumbering_of(event, before, after)
  require first.numbering.is_translation(event, change), again.numbering.is_translation(same, other)
  claim change == other
}

proof fn same_changes_keep_renumbering(
  first: History,
  again: History,
  first_next: History,
  again_next: History,
  before: Renumbering,
  after: Renumbering,
  step: Str,
  events: [Event],
  same: [Event],
  changes: [Change],
  others: [Change],
) {
  require again.is_renumbering_of(first, before), first.is_same_step(events, same, before, after)
  require first_next.is_result_by(first, step, events, changes),
    again_next.is_result_by(again, step, same, others)
  require is_possible(events, first.numbering.nodes), is_possible(same, again.numbering.nodes)
  claim again_next.is_renumbering_of(first_next, after)

  prove every at, change in changes { change == others[at] } by {
    same_events_make_same_changes(
      first,
      again,
      before,
      after,
      events[at],
      same[at],
      change,
      others[at],
    )
  }

  prove changes == others
  prove identical(again_next.ancestry, first_next.ancestry)
  prove every at, event in same {
    every i, number in event.used() {
      events[at].used().get(i) is some(part)
        and first.numbering.nodes.has(part)
        and before.get(part) == number
    }
  }

  prove every part, _ in first.numbering.nodes {
    report.uses(events, part) or not report.uses(same, before[part])
  }

  prove every part, _ in again.numbering.nodes {
    report.uses(same, part) or not report.makes(same, part)
  }

  prove every at, event in events {
    every i, part in event.made() {
      same[at].made().get(i) is some(number)
        and after.get(part) == number
        and again_next.numbering.nodes.get(number) == first_next.numbering.nodes.get(part)
    }
  }

  prove every part, node in first_next.numbering.nodes {
    after.get(part) is some(number) and again_next.numbering.nodes.get(number) == node
  } by {
    cases report.makes(events, part)
  }
}

// Together, the next three show that the same calls keep one history a renumbering of the other.

pub proof fn new_histories_agree(numbers: Renumbering) {
  claim History.new().is_renumbering_of(History.new(), numbers)
}

fn record_in_both(
  edit first: History,
  edit again: History,
  step: Str,
  events: [Event],
  same: [Event],
  before: Renumbering,
  after: Renumbering,
) fails ReportError {
  proved require again.is_renumbering_of(first, before)
    and first.is_same_step(events, same, before, after)
  claim if succeeds { again.is_renumbering_of(first, after) }

  first.record(step, events)
  again.record(step, same)
  prove every changes: List<Change> {
    every others: List<Change> {
      if first.is_result_by(old first, step, events, changes)
          and again.is_result_by(old again, step, same, others) {
        again.is_renumbering_of(first, after)
      }
    }
  } by {
    same_changes_keep_renumbering(
      old first,
      old again,
      first,
      again,
      before,
      after,
      step,
      events,
      same,
      changes,
      others,
    )
  }
}

fn describe_in_both(
  edit first: History,
  edit again: History,
  part: Part,
  hints: [Text],
  numbers: Renumbering,
) fails ReportError {
  proved require again.is_renumbering_of(first, numbers) and first.has_part(part)
  claim succeeds and again.is_renumbering_of(first, numbers)

  first.describe(part, hints)
  again.describe(numbers[part], hints)
}

// Whether two reports have the same events in the same order, apart from their numbers.
spec fn History.is_same_step(
  self,
  events: [Event],
  same: [Event],
  before: Renumbering,
  after: Renumbering,
) -> Bool {
  same.size == events.size
    and (every at, event in events { same[at].is_renumbering_of(event, before, after) })
    and every part, _ in @numbering.nodes {
      report.uses(events, part) or after.get(part) == before.get(part)
    }
}
