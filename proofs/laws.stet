// The package's rules that span several calls.

part of lineage

// Select a part, and resolve it in a history that differs only in its numbers. The answer is that
// part alone, under its other number.
pub proof fn same_steps_find_the_part(
  first: History,
  again: History,
  numbers: Renumbering,
  part: Part,
) {
  require again.is_renumbering_of(first, numbers), matching.has_no_collisions(first.ancestry)
  claim if first.refer(part) returns reference and again.resolve(reference) returns answer {
    answer == :one(numbers[part])
  }

  reference_finds_its_node(first, part)
}

proof fn reference_finds_its_node(history: History, part: Part) {
  require matching.has_no_collisions(history.ancestry)
  claim if history.refer(part) returns reference
      and reference.answer_in(history.ancestry) returns answer {
    answer == :sure([history.numbering.nodes[part]])
  }

  tree = history.ancestry
  if history.numbering.nodes.get(part) is some(node)
      and select_all(tree, node) returns selection
      and selection.look_up(tree, node, tree.steps.size) returns own
      and matching.twins(tree, own.1.findings, node) returns twins
      and twins.size <= 1
      and resolve_all(tree, selection.sources) returns answers {
    answers_are_unique(tree, selection.sources, answers, selection.answers, answers.size)
    prove identical(answers, selection.answers)
    prove own.1.finds(node) and twins.has(node)
    own_clues_pick_their_node(own.1, own.0, tree, node)
  }
}

// Any reference, even one from before an edit, gets the same answer in two such histories.
pub proof fn answers_ignore_numbering(
  first: History,
  again: History,
  numbers: Renumbering,
  reference: Reference,
) {
  require again.is_renumbering_of(first, numbers)
  claim if first.resolve(reference) returns answer and again.resolve(reference) returns other {
    other.is_same_kind_as(answer) and every part: Part {
      if first.has_part(part) { other.includes(numbers[part]) == answer.includes(part) }
    }
  }

  if reference.answer_in(first.ancestry) returns found
      and first.numbered(found) returns answer
      and again.numbered(found) returns other {
    prove every part, node in first.numbering.nodes {
      answer.includes(part) == found.includes(node)
        and other.includes(numbers[part]) == found.includes(node)
    }
  }
}

// Take any two histories, select a part in one, and resolve it in the other. Each part in the
// answer shares an ancestor with the selected one: a part that a step created with some role, and
// now creates or generates. So it was never generated from unrelated sources alone.
pub proof fn answers_are_related(before: History, selected: Part, after: History, found: Part) {
  claim if before.refer(selected) returns reference and after.resolve(reference) returns answer {
    if answer.includes(found) {
      any step: Text {
        any role: Text {
          before.descends_from(selected, step, role)
            and after.has_ancestor(found, step, role, :made)
        }
      }
    }
  }

  if before.numbering.nodes.get(selected) is some(node)
      and after.numbering.nodes.get(found) is some(other)
      and before.refer(selected) returns reference
      and select_all(before.ancestry, node) returns selection
      and resolve_all(after.ancestry, selection.sources) returns answers
      and is_related_to(reference.route, after.ancestry, answers, other) {
    relatives_share_an_ancestor(
      selection, reference.route, answers.size, before.ancestry, node, after.ancestry, answers,
      other,
    )
  }
}

// Each also holds some of what one step made in one role, as the selected part did. A generated
// part holds none of its sources, so a note only passes between them if a merge has joined them.
pub proof fn answers_hold_the_same_origin(
  before: History,
  selected: Part,
  after: History,
  found: Part,
) {
  claim if before.refer(selected) returns reference and after.resolve(reference) returns answer {
    if answer.includes(found) {
      any step: Text {
        any role: Text {
          before.has_ancestor(selected, step, role, :held)
            and after.has_ancestor(found, step, role, :held)
        }
      }
    }
  }
}

// The same goes for a reference that has been updated, however often, since each update keeps to
// the origins that it was given.
pub proof fn updated_answers_hold_the_same_origin(
  before: History,
  selected: Part,
  updated: Reference,
  after: History,
  found: Part,
) {
  claim if before.refer(selected) returns reference
      and updated.has_only_origins_of(reference)
      and after.resolve(updated) returns answer {
    if answer.includes(found) {
      any step: Text {
        any role: Text {
          before.has_ancestor(selected, step, role, :held)
            and after.has_ancestor(found, step, role, :held)
        }
      }
    }
  }
}

// In the history that updated it, a reference has the same answer as before. Unless that's one
// part, it's the same reference.
pub proof fn updates_keep_their_answers(history: History, reference: Reference) {
  require matching.has_no_collisions(history.ancestry)
  claim if history.update(reference) returns updated
      and history.resolve(reference) returns answer
      and history.resolve(updated) returns again {
    again == answer and (answer is :one(_) or updated == reference)
  }

  if reference.answer_in(history.ancestry) returns found and found is :sure([node]) {
    reference_finds_its_node(history, history.numbering.parts[node])
  }
}

pub proof fn a_second_update_changes_nothing(history: History, reference: Reference) {
  require matching.has_no_collisions(history.ancestry)
  claim if history.update(reference) returns updated and history.update(updated) returns again {
    again == updated
  }

  if history.renew(reference) returns renewal and renewal is :reselected(fresh) {
    new_selections_are_final(history, reference, fresh)
  }
}

// A new selection has nothing to learn.
proof fn new_selections_are_final(history: History, reference: Reference, fresh: Reference) {
  require matching.has_no_collisions(history.ancestry)
  claim if history.renew(reference) returns first and history.renew(fresh) returns second {
    if first == :reselected(fresh) { second == :kept or second == first }
  }

  if reference.answer_in(history.ancestry) returns found and found is :sure([node]) {
    reference_finds_its_node(history, history.numbering.parts[node])
  }
}

pub proof fn references_read_back(reference: Reference) {
  claim json.try_decode<Reference>(json.encode(reference)) == reference
  claim bytes.try_decode<Reference>(bytes.encode(reference)) == reference
}
