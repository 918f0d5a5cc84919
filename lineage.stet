// Names the parts of a generated result by how they came to be, so that selections and annotations
// find their parts again after earlier steps are edited.
//
// This file has the types and the seven calls that users need. The rules that span several calls
// are in proofs/laws.stet, and the terms of the claims are in proofs/terms.stet. core/README.md is
// a map of the rest.

pub module

part core/resolving, core/updating, proofs/laws, proofs/recording, proofs/renumbering, proofs/terms

// `must not panic` would hold too, but for SortedMap's limit of 2^48 entries.
must only panic explicitly

import bytes { Bytes }
import json { Json }
import ./core/ancestry { Ancestry, Change, NodeId, StepId }
import ./core/clues { Clues }
import ./core/coverage { extents_among }
import ./core/findings { Findings }
import ./core/look_alikes { has_any_fit, need_uncut_hints, standing, uncut }
import ./core/lookup { Lookup, has_single_sources, is_related_to, own_clues_pick_their_node }
import ./core/matching { Answer, are_twins, is_cut_from_a_fit }
import ./core/memory
import ./core/numbering { Numbering }
import ./core/origins { SourceAnswer }
import ./core/outline { have_same_outline }
import ./core/report { Renumbering, is_possible }
import ./core/route { Route }
import ./core/sources {
  Pedigree, Source, answers_are_unique, are_related, are_well_formed, relatives_share_an_ancestor,
  resolve_all, select_all, sources_need_uncut_hints,
}

pub type Part = report.Part
pub type Event = report.Event
pub type ReportError = report.ReportError
pub type Descent = ancestry.Descent

// A lasting name for a part. It holds no part numbers, and doesn't need the history it came from.
// It only has sources if the part descends from a generated one.
pub type Reference { route: Route, clues: Clues, sources: List<Source>? = none }
  where are_well_formed(route, sources else []), "names a source that it doesn't have"

pub Reference is Equal
pub Reference is Json, Bytes { is_saved = true }

// What a reference stands for now. Lists of parts are in ascending order.
pub type Resolution =
  | one(Part)
  // Each of these holds some of the selected part.
  | pieces(List<Part>)
  // These are all the candidates, and any of them may be wrong. There may be just one.
  | ambiguous(List<Part>)
  | lost(Loss)

pub type Loss =
  // No step creates or generates anything that the part was made of.
  | not_created
  // This step removed the last of it.
  | removed_by(Text)

pub type SelectionError =
  | unknown_part(Part)
  // No reference could tell these parts apart. They include the one that was selected.
  | look_alikes(List<Part>)

SelectionError is Shown {
  fn text(self) -> Text {
    match self {
      :unknown_part(part) => "there is no part {part}"
      :look_alikes(parts) => "parts {parts} need different roles or hints to be told apart"
    }
  }
}

// What the steps of one regeneration have done so far. Start a new one for each regeneration.
pub type History { ancestry: Ancestry, numbering: Numbering }
  claim every node: NodeId { @numbering.parts.has(node) == @ancestry.is_present(node) }

pub fn History.new() -> History {
  claim every part: Part { not result.has_part(part) }

  History { ancestry: Ancestry.new(), numbering: Numbering.new() }
}

// Records the next step. Its name has to stay the same from one regeneration to the next, so use
// the step's own id and not its position.
pub fn History.record(edit self, step: Str, events: [Event]) fails ReportError {
  claim never panics
  claim if fails { identical(self, old self) }
  claim succeeds
    == (not (old @ancestry).steps.has(step) and is_possible(events, old @numbering.nodes))
  claim if succeeds { @is_as_reported(old self, step, events) }
  claim if succeeds { @is_result_of(old self, step, events) }

  if @ancestry.steps.has(step) { fail :repeated_step(step) }
  report.validate(events, @numbering.nodes)
  changes = events.map(event => @numbering.translate(event))
  proof possible_report_is_allowed(self, events, changes)
  results = @ancestry.record(step, changes)
  @numbering.update(events, results)
  proof present_nodes_are_numbered(old self, events, changes, results, @ancestry, @numbering)
  proof ancestry.origins_are_kept(old @ancestry, @ancestry)
  prove @is_result_by(old self, step, events, changes)
  prove every at, event in events { @descends_as_reported(old self, step, event) } by {
    outputs_descend_as_reported(old self, self, step, event, changes[at], results[at])
  }
}

// Replaces a part's hints, which are facts that set it apart from parts with the same ancestry,
// such as "row 2". They stay with a part that's changed, but not with one that's split or merged.
// The pieces of a look-alike may still be judged by the hints that it had when it was cut.
pub fn History.describe(edit self, part: Part, hints: [Text]) fails ReportError {
  claim never panics
  claim if fails { identical(self, old self) }
  claim succeeds == (old self).has_part(part)
  claim every other: Part {
    @has_part(other) == (old self).has_part(other) and @descends_as_before(old self, other)
  }

  node = @numbering.nodes.get(part) else fail :unknown_part(part)
  @ancestry.describe(node, hints)
}

// The parts that exist now, in ascending order.
pub fn History.parts(self) -> List<Part> {
  claim never panics
  claim result.is_sorted() and every part: Part { result.has(part) == @has_part(part) }

  @numbering.nodes.keys().sorted()
}

// Makes a reference to a part that exists now. It's refused if another part has exactly the same
// ancestry and hints, since nothing but their numbers would set them apart.
pub fn History.refer(self, part: Part) -> Reference fails SelectionError {
  claim terminates

  // A reference names only what its part really came from.
  claim if succeeds {
    select_all(@ancestry, @numbering.nodes[part])
      .names_ancestors_of(result.route, @ancestry, @numbering.nodes[part])
  }

  // It only says that a source had twins if it did.
  claim if succeeds {
    select_all(@ancestry, @numbering.nodes[part]).has_real_twins(@ancestry, result.sources else [])
  }

  claim if succeeds {
    result.clues.hints == @ancestry.hints_before(@numbering.nodes[part], @ancestry.steps.size)
  }

  // Any part can be selected, unless it has a twin.
  claim succeeds or not @has_part(part) or any other, node in @numbering.nodes {
    other != part and are_twins(@ancestry, @ancestry.steps.size, node, @numbering.nodes[part])
  }

  node = @numbering.nodes.get(part) else fail :unknown_part(part)
  selection = select_all(@ancestry, node)
  (route, lookup) = selection.look_up(@ancestry, node, @ancestry.steps.size)
  proof ancestry.present_nodes_exist(@ancestry)
  twins = matching.twins(@ancestry, lookup.findings, node)
  prove if twins.size > 1 {
    twins[0] != twins[1] and @numbering.parts.has(twins[0]) and @numbering.parts.has(twins[1])
  }

  if twins.size > 1 { fail :look_alikes(@numbering.parts_of(twins)) }

  // allow(slow-guard): it's one pass over the routes, and the rule is part of the saved type.
  Reference {
    route,
    clues: lookup.clues_to(@ancestry, route, node),
    sources: if selection.sources.is_empty() { none } else { selection.sources },
  }
}

// Finds what a reference stands for among the parts that exist now. A step can call this partway
// through a regeneration, to find the parts that it works on.
pub fn History.resolve(self, reference: Reference) -> Resolution {
  claim terminates

  spec answers = resolve_all(@ancestry, reference.sources else [])
  spec lookup = reference.look_up(@ancestry)

  claim @lists_only_relatives(result, reference, answers)
  claim @follows_sources(result, reference, answers, lookup)
  claim @keeps_twins_together(result, lookup, reference.clues.hints)

  // The rules for hints leave out a tie that past steps break, whose answer is one part.
  claim (reference.clues.lineup is not none and result is :one(_))
    or @follows_hints(result, lookup, reference.clues.hints)

  @numbered(reference.answer_in(@ancestry))
}

// Returns the reference to save in place of this one, which goes by the hints and the sources that
// its part has now. It comes back as it was unless its answer is one part, which holds no more and
// no less than the selected one.
pub fn History.update(self, reference: Reference) -> Reference {
  claim terminates
  claim result.has_only_origins_of(reference)
  claim result == reference or @has_hints_of_its_part(result, reference)

  match @renew(reference) {
    :kept => reference
    :reselected(fresh) => fresh
    :spliced(spliced) => if @can_use(spliced, reference) { spliced } else { reference }
  }
}
