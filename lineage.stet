// Names the parts of a generated result by how they came to be, so that selections and annotations
// find their parts again after earlier steps are edited.

pub module

part core/updating, proofs/recording, proofs/renumbering

// `must not panic` would hold too, but for SortedMap's limit of 2^48 entries.
must only panic explicitly

import bytes { Bytes }
import json { Json }
import ./core/ancestry { Ancestry, Change, NodeId, StepId }
import ./core/clues { Clues }
import ./core/coverage { extents_among }
import ./core/findings { Findings }
import ./core/look_alikes { need_uncut_hints, has_any_fit, standing, uncut }
import ./core/lookup { Lookup, has_single_sources, is_related_to, own_clues_pick_their_node }
import ./core/matching { Answer, are_twins, is_cut_from_a_fit }
import ./core/memory
import ./core/numbering { Numbering }
import ./core/origins { SourceAnswer }
import ./core/outline { have_same_outline }
import ./core/report { Renumbering, is_possible }
import ./core/route { Route }
import ./core/sources {
  Pedigree, Source, answers_are_unique, are_related, are_well_formed, sources_need_uncut_hints,
  relatives_share_an_ancestor, resolve_all, select_all,
}

pub type Part = report.Part
pub type Event = report.Event
pub type ReportError = report.ReportError
pub type Descent = ancestry.Descent

// A lasting name for a part. It holds no part numbers, and doesn't need the history it came from.
// It only has sources if the part descends from a generated one.
pub type Reference { route: Route, clues: Clues, sources: List<Source>? = none }
  where are_well_formed(route, sources else []), "names a source that it doesn't have"

pub Reference is Equal
pub Reference is Json, Bytes { is_saved = true }

// What a reference stands for now. Lists of parts are in ascending order.
pub type Resolution =
  | one(Part)
  // Each of these holds some of the selected part.
  | pieces(List<Part>)
  // These are all the candidates, and any of them may be wrong. There may be just one.
  | ambiguous(List<Part>)
  | lost(Loss)

pub type Loss =
  // No step creates or generates anything that the part was made of.
  | not_created
  // This step removed the last of it.
  | removed_by(Text)

pub type SelectionError =
  | unknown_part(Part)
  // No reference could tell these parts apart. They include the one that was selected.
  | look_alikes(List<Part>)

SelectionError is Shown {
  fn text(self) -> Text {
    match self {
      :unknown_part(part) => "there is no part {part}"
      :look_alikes(parts) => "parts {parts} need different roles or hints to be told apart"
    }
  }
}

// What the steps of one regeneration have done so far. Start a new one for each regeneration.
pub type History { ancestry: Ancestry, numbering: Numbering }
  claim every node: NodeId { @numbering.parts.has(node) == @ancestry.is_present(node) }

pub fn History.new() -> History {
  claim every part: Part { not result.has_part(part) }

  History { ancestry: Ancestry.new(), numbering: Numbering.new() }
}

// Records the next step. Its name has to stay the same from one regeneration to the next, so use
// the step's own id and not its position.
pub fn History.record(edit self, step: Str, events: [Event]) fails ReportError {
  claim never panics
  claim if fails { identical(self, old self) }
  claim succeeds
    == (not (old @ancestry).steps.has(step) and is_possible(events, old @numbering.nodes))

  // The parts and their ancestors are those that the report gives.
  claim if succeeds {
    every part: Part {
      @has_part(part)
        == (report.makes(events, part)
          or ((old self).has_part(part) and not report.uses(events, part)))
    }
  }

  claim if succeeds {
    every event in events { @descends_as_reported(old self, step, event) }
  }

  claim if succeeds {
    every part: Part {
      report.uses(events, part) or report.makes(events, part) or @descends_as_before(old self, part)
    }
  }

  claim if succeeds { @is_result_of(old self, step, events) }

  if @ancestry.steps.has(step) { fail :repeated_step(step) }
  report.validate(events, @numbering.nodes)
  changes = events.map(event => @numbering.translate(event))
  proof possible_report_is_allowed(self, events, changes)
  results = @ancestry.record(step, changes)
  @numbering.update(events, results)
  proof present_nodes_are_numbered(old self, events, changes, results, @ancestry, @numbering)
  proof ancestry.origins_are_kept(old @ancestry, @ancestry)
  prove @is_result_by(old self, step, events, changes)
  prove every at, event in events { @descends_as_reported(old self, step, event) } by {
    outputs_descend_as_reported(old self, self, step, event, changes[at], results[at])
  }
}

// Replaces a part's hints, which are facts that set it apart from parts with the same ancestry,
// such as "row 2". They stay with a part that's changed, but not with one that's split or merged.
// The pieces of a look-alike may still be judged by the hints that it had when it was cut.
pub fn History.describe(edit self, part: Part, hints: [Text]) fails ReportError {
  claim never panics
  claim if fails { identical(self, old self) }
  claim succeeds == (old self).has_part(part)
  claim every other: Part {
    @has_part(other) == (old self).has_part(other) and @descends_as_before(old self, other)
  }

  node = @numbering.nodes.get(part) else fail :unknown_part(part)
  @ancestry.describe(node, hints)
}

// The parts that exist now, in ascending order.
pub fn History.parts(self) -> List<Part> {
  claim never panics
  claim result.is_sorted() and every part: Part { result.has(part) == @has_part(part) }

  @numbering.nodes.keys().sorted()
}

// Makes a reference to a part that exists now. It's refused if another part has exactly the same
// ancestry and hints, since nothing but their numbers would set them apart.
pub fn History.refer(self, part: Part) -> Reference fails SelectionError {
  claim terminates

  // A reference names only what its part really came from.
  claim if succeeds {
    select_all(@ancestry, @numbering.nodes[part])
      .names_ancestors_of(result.route, @ancestry, @numbering.nodes[part])
  }

  // It only says that a source had twins if it did.
  claim if succeeds {
    select_all(@ancestry, @numbering.nodes[part]).has_real_twins(@ancestry, result.sources else [])
  }

  claim if succeeds {
    result.clues.hints == @ancestry.hints_before(@numbering.nodes[part], @ancestry.steps.size)
  }

  // Any part can be selected, unless it has a twin.
  claim succeeds or not @has_part(part) or any other, node in @numbering.nodes {
    other != part and are_twins(@ancestry, @ancestry.steps.size, node, @numbering.nodes[part])
  }

  node = @numbering.nodes.get(part) else fail :unknown_part(part)
  selection = select_all(@ancestry, node)
  (route, lookup) = selection.look_up(@ancestry, node, @ancestry.steps.size)
  proof ancestry.present_nodes_exist(@ancestry)
  twins = matching.twins(@ancestry, lookup.findings, node)
  prove if twins.size > 1 {
    twins[0] != twins[1] and @numbering.parts.has(twins[0]) and @numbering.parts.has(twins[1])
  }

  if twins.size > 1 { fail :look_alikes(@numbering.parts_of(twins)) }

  // allow(slow-guard): it's one pass over the routes, and the rule is part of the saved type.
  Reference {
    route,
    clues: lookup.clues_to(@ancestry, route, node),
    sources: if selection.sources.is_empty() { none } else { selection.sources },
  }
}

// Finds what a reference stands for among the parts that exist now. A step can call this partway
// through a regeneration, to find the parts that it works on.
pub fn History.resolve(self, reference: Reference) -> Resolution {
  claim terminates

  spec answers = resolve_all(@ancestry, reference.sources else [])
  spec lookup = reference.look_up(@ancestry)
  spec found = lookup.findings

  // Every part in the answer came from something that the reference names.
  claim every part: Part {
    if result.includes(part) {
      @numbering.nodes.get(part) is some(node)
        and is_related_to(reference.route, @ancestry, answers, node)
    }
  }

  // The search starts from just the matches, if there are any. The answer is never sure if a
  // source's is ambiguous, or if near misses stand in.
  claim lookup.is_lookup_of(@ancestry, reference.route, answers)
  claim result is :ambiguous(_) | :lost(_)
    or every start in lookup.starts { start.confidence == :sure }

  // Two of the claims below allow more if the lookup has shares. It has none wherever each
  // source's answer is one part with no twins, and an answer only has twins if its source had.
  claim if has_single_sources(reference.route, answers) { lookup.has_no_shares() }
  claim every at, source in (reference.sources else []) {
    source.had_twins or answers[at].twins is none
  }

  claim @keeps_twins_together(result, lookup, reference.clues.hints)

  // These four leave out a tie that past steps break, whose answer is one part.
  spec is_tie_broken = reference.clues.lineup is not none and result is :one(_)
  claim is_tie_broken or every node in found.candidates {
    @lists(result, node) or standing(@ancestry, found, reference.clues.hints, node) == :ruled_out
  }

  claim is_tie_broken or every node in found.candidates {
    if is_cut_from_a_fit(@ancestry, found, reference.clues.hints, node) { @lists(result, node) }
  }

  claim is_tie_broken
    or has_any_fit(@ancestry, found, reference.clues.hints)
    or every node in found.candidates { @lists(result, node) }

  claim is_tie_broken
    or found.is_certain()
    or not lookup.has_no_shares()
    or result is :ambiguous(_)
    or every node in found.candidates {
      if @lists(result, node) { @lists_sole_fit(result, found, reference.clues.hints, node) }
    }

  @numbered(reference.answer_in(@ancestry))
}

// Returns the reference to save in place of this one, which goes by the hints and the sources that
// its part has now. It comes back as it was unless its answer is one part, which holds no more and
// no less than the selected one.
pub fn History.update(self, reference: Reference) -> Reference {
  claim terminates
  claim result.has_only_origins_of(reference)
  claim result == reference or @has_hints_of_its_part(result, reference)

  match @renew(reference) {
    :kept => reference
    :reselected(fresh) => fresh
    :spliced(spliced) => if @can_use(spliced, reference) { spliced } else { reference }
  }
}

fn Reference.answer_in(self, tree: Ancestry) -> Answer {
  claim every node: NodeId {
    if result.includes(node) { tree.is_present(node) }
  }

  claim if result is :lost(removals) {
    every removal in removals { removal.1 < tree.steps.size }
  }

  @look_up(tree).answer(tree, @route, @clues)
}

fn Reference.look_up(self, tree: Ancestry) -> Lookup {
  Lookup(tree, tree.steps.size, @route, resolve_all(tree, @sources else []))
}

fn History.numbered(self, answer: Answer) -> Resolution {
  proved require every node: NodeId {
    if answer.includes(node) { @ancestry.is_present(node) }
  }

  proved require if answer is :lost(removals) {
    every removal in removals { removal.1 < @ancestry.steps.size }
  }

  claim every part: Part {
    result.includes(part) == (@numbering.nodes.get(part) is some(node) and answer.includes(node))
  }

  claim every node: NodeId { @lists(result, node) == answer.includes(node) }
  claim (result is :one(_)) == (answer is :sure([_]))
  claim (result is :lost(_)) == (answer is :lost(_))
  claim (result is :ambiguous(_)) == (answer is :ambiguous(_))

  match answer {
    :sure([only]) => :one(@numbering.parts[only])
    :sure(nodes) => :pieces(@numbering.parts_of(nodes))
    :ambiguous(nodes) => :ambiguous(@numbering.parts_of(nodes))
    :lost(removals) => :lost(@loss(removals))
  }
}

fn History.loss(self, removals: [(NodeId, StepId)]) -> Loss {
  proved require every removal in removals { removal.1 < @ancestry.steps.size }

  last = removals.map(((_, step)) => step).max() else return :not_created
  :removed_by(@ancestry.steps.key_at(last))
}

// Select a part, and resolve it in a history that differs only in its numbers. The answer is that
// part alone, under its other number.
pub proof fn same_steps_find_the_part(
  first: History,
  again: History,
  numbers: Renumbering,
  part: Part,
) {
  require again.is_renumbering_of(first, numbers), matching.has_no_collisions(first.ancestry)
  claim if first.refer(part) returns reference and again.resolve(reference) returns answer {
    answer == :one(numbers[part])
  }

  reference_finds_its_node(first, part)
}

proof fn reference_finds_its_node(history: History, part: Part) {
  require matching.has_no_collisions(history.ancestry)
  claim if history.refer(part) returns reference
      and reference.answer_in(history.ancestry) returns answer {
    answer == :sure([history.numbering.nodes[part]])
  }

  tree = history.ancestry
  if history.numbering.nodes.get(part) is some(node)
      and select_all(tree, node) returns selection
      and selection.look_up(tree, node, tree.steps.size) returns own
      and matching.twins(tree, own.1.findings, node) returns twins
      and twins.size <= 1
      and resolve_all(tree, selection.sources) returns answers {
    answers_are_unique(tree, selection.sources, answers, selection.answers, answers.size)
    prove identical(answers, selection.answers)
    prove own.1.finds(node) and twins.has(node)
    own_clues_pick_their_node(own.1, own.0, tree, node)
  }
}

// Any reference, even one from before an edit, gets the same answer in two such histories.
pub proof fn answers_ignore_numbering(
  first: History,
  again: History,
  numbers: Renumbering,
  reference: Reference,
) {
  require again.is_renumbering_of(first, numbers)
  claim if first.resolve(reference) returns answer and again.resolve(reference) returns other {
    other.is_same_kind_as(answer) and every part: Part {
      if first.has_part(part) { other.includes(numbers[part]) == answer.includes(part) }
    }
  }

  if reference.answer_in(first.ancestry) returns found
      and first.numbered(found) returns answer
      and again.numbered(found) returns other {
    prove every part, node in first.numbering.nodes {
      answer.includes(part) == found.includes(node)
        and other.includes(numbers[part]) == found.includes(node)
    }
  }
}

// Take any two histories, select a part in one, and resolve it in the other. Each part in the
// answer shares an ancestor with the selected one: a part that a step created with some role, and
// now creates or generates. So it was never generated from unrelated sources alone.
pub proof fn answers_are_related(before: History, selected: Part, after: History, found: Part) {
  claim if before.refer(selected) returns reference and after.resolve(reference) returns answer {
    if answer.includes(found) {
      any step: Text {
        any role: Text {
          before.descends_from(selected, step, role)
            and after.has_ancestor(found, step, role, :made)
        }
      }
    }
  }

  if before.numbering.nodes.get(selected) is some(node)
      and after.numbering.nodes.get(found) is some(other)
      and before.refer(selected) returns reference
      and select_all(before.ancestry, node) returns selection
      and resolve_all(after.ancestry, selection.sources) returns answers
      and is_related_to(reference.route, after.ancestry, answers, other) {
    relatives_share_an_ancestor(
      selection, reference.route, answers.size, before.ancestry, node, after.ancestry, answers,
      other,
    )
  }
}

// Each also holds some of what one step made in one role, as the selected part did. A generated
// part holds none of its sources, so a note only passes between them if a merge has joined them.
pub proof fn answers_hold_the_same_origin(
  before: History,
  selected: Part,
  after: History,
  found: Part,
) {
  claim if before.refer(selected) returns reference and after.resolve(reference) returns answer {
    if answer.includes(found) {
      any step: Text {
        any role: Text {
          before.has_ancestor(selected, step, role, :held)
            and after.has_ancestor(found, step, role, :held)
        }
      }
    }
  }
}

// The same goes for a reference that has been updated, however often, since each update keeps to
// the origins that it was given.
pub proof fn updated_answers_hold_the_same_origin(
  before: History,
  selected: Part,
  updated: Reference,
  after: History,
  found: Part,
) {
  claim if before.refer(selected) returns reference
      and updated.has_only_origins_of(reference)
      and after.resolve(updated) returns answer {
    if answer.includes(found) {
      any step: Text {
        any role: Text {
          before.has_ancestor(selected, step, role, :held)
            and after.has_ancestor(found, step, role, :held)
        }
      }
    }
  }
}

// In the history that updated it, a reference has the same answer as before. Unless that's one
// part, it's the same reference.
pub proof fn updates_keep_their_answers(history: History, reference: Reference) {
  require matching.has_no_collisions(history.ancestry)
  claim if history.update(reference) returns updated
      and history.resolve(reference) returns answer
      and history.resolve(updated) returns again {
    again == answer and (answer is :one(_) or updated == reference)
  }

  if reference.answer_in(history.ancestry) returns found and found is :sure([node]) {
    reference_finds_its_node(history, history.numbering.parts[node])
  }
}

pub proof fn a_second_update_changes_nothing(history: History, reference: Reference) {
  require matching.has_no_collisions(history.ancestry)
  claim if history.update(reference) returns updated and history.update(updated) returns again {
    again == updated
  }

  if history.renew(reference) returns renewal and renewal is :reselected(fresh) {
    new_selections_are_final(history, reference, fresh)
  }
}

// A new selection has nothing to learn.
proof fn new_selections_are_final(history: History, reference: Reference, fresh: Reference) {
  require matching.has_no_collisions(history.ancestry)
  claim if history.renew(reference) returns first and history.renew(fresh) returns second {
    if first == :reselected(fresh) { second == :kept or second == first }
  }

  if reference.answer_in(history.ancestry) returns found and found is :sure([node]) {
    reference_finds_its_node(history, history.numbering.parts[node])
  }
}

pub proof fn references_read_back(reference: Reference) {
  claim json.try_decode<Reference>(json.encode(reference)) == reference
  claim bytes.try_decode<Reference>(bytes.encode(reference)) == reference
}

// Whether the other reference has the step and role of each of this one's origins too.
pub spec fn Reference.has_only_origins_of(self, other: Reference) -> Bool {
  @route.has_only_origins_of(other.route)
}

// Whether the original's answer is one part, and the updated reference has just that part's hints.
spec fn History.has_hints_of_its_part(self, updated: Reference, original: Reference) -> Bool {
  if original.answer_in(@ancestry) returns answer and answer is :sure([node]) {
    return updated.clues.hints == @ancestry.hints_before(node, @ancestry.steps.size)
  }

  false
}

// Whether a part is, or has among its ancestors, one that this step created with this role.
pub spec fn History.descends_from(self, part: Part, step: Str, role: Str) -> Bool {
  @has_ancestor(part, step, role, :created)
}

pub spec fn History.has_ancestor(self, part: Part, step: Str, role: Str, descent: Descent) -> Bool {
  @numbering.nodes.get(part) is some(node) and @ancestry.descends_from(node, step, role, descent)
}

// Whether it's the other history, but with each part's number replaced as `numbers` says.
pub spec fn History.is_renumbering_of(self, other: History, numbers: Renumbering) -> Bool {
  identical(@ancestry, other.ancestry) and every part, node in other.numbering.nodes {
    numbers.get(part) is some(number) and @numbering.nodes.get(number) == node
  }
}

pub spec fn History.has_part(self, part: Part) -> Bool { @numbering.nodes.has(part) }

// Whether a created part descends only from itself, a generated one from its sources too, and any
// other output from just what its inputs did.
spec fn History.descends_as_reported(self, before: History, name: Str, event: Event) -> Bool {
  every part in event.made() {
    every step: Text {
      every role: Text {
        every descent: Descent {
          @has_ancestor(part, step, role, descent) == match event {
            :created(_, own) => step == name and role == own
            :generated(sources, _, own) => (descent != :created and step == name and role == own)
              or (descent != :held
                and any source in sources { before.has_ancestor(source, step, role, descent) })
            else => any input in event.used() { before.has_ancestor(input, step, role, descent) }
          }
        }
      }
    }
  }
}

spec fn History.descends_as_before(self, before: History, part: Part) -> Bool {
  every step: Text {
    every role: Text {
      every descent: Descent {
        @has_ancestor(part, step, role, descent) == before.has_ancestor(part, step, role, descent)
      }
    }
  }
}

spec fn History.lists(self, answer: Resolution, node: NodeId) -> Bool {
  @numbering.parts.get(node) is some(part) and answer.includes(part)
}

// Whether candidates are listed together if they're twins, and the hints fit their look-alikes
// equally. But an ambiguity may list one that's ruled out, for the sake of another piece of its
// cut, and any answer may for the sake of another piece or candidate of a source.
spec fn History.keeps_twins_together(
  self,
  answer: Resolution,
  lookup: Lookup,
  hints: [Text],
) -> Bool {
  found = lookup.findings
  every node in found.candidates {
    fit = standing(@ancestry, found, hints, node)
    is_spared = fit == :ruled_out
      and (not lookup.has_no_shares()
        or (answer is :ambiguous(_) and @ancestry.came_of_any(node, found.cuts.wholes)))
    is_spared or not @lists(answer, node) or every other in found.candidates {
      if are_twins(@ancestry, found.horizon, node, other)
          and standing(@ancestry, found, hints, other) == fit {
        @lists(answer, other)
      }
    }
  }
}

// Whether the node's look-alike fits the hints and has all its pieces listed, and the hints rule
// out every other, even one that was removed.
spec fn History.lists_sole_fit(
  self,
  answer: Resolution,
  found: Findings,
  hints: [Text],
  node: NodeId,
) -> Bool {
  standing(@ancestry, found, hints, node) == :fits
    and (every other in found.candidates {
      if uncut(found, other) == uncut(found, node) {
        @lists(answer, other)
      } else {
        standing(@ancestry, found, hints, other) == :ruled_out
      }
    })
    and every removal in found.removals {
      uncut(found, removal.0) == uncut(found, node)
        or standing(@ancestry, found, hints, removal.0) == :ruled_out
    }
}

pub spec fn Resolution.includes(self, part: Part) -> Bool {
  match self {
    :one(only) => only == part
    :pieces(parts) | :ambiguous(parts) => parts.has(part)
    :lost(_) => false
  }
}

spec fn Resolution.is_same_kind_as(self, other: Resolution) -> Bool {
  match self {
    :one(_) => other is :one(_)
    :pieces(_) => other is :pieces(_)
    :ambiguous(_) => other is :ambiguous(_)
    :lost(_) => other == self
  }
}
