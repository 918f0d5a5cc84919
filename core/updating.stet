// Works out what an update puts in a reference's place.

part of lineage

type Renewal =
  | kept
  // Just what selecting its part again gives.
  | reselected(Reference)
  // No selection would give this one, so it has to be tried before it's used.
  | spliced(Reference)

// The one part that a reference resolves to, and how it was found.
data Sighting {
  node: NodeId,
  // The reports leave no doubt that it holds just the selection.
  is_exact: Bool,
  lookup: Lookup,
  answers: List<SourceAnswer>,
}

// Two references to one part. The base says what was selected, and the donor only adds look-alikes.
data Splice { base: Reference, donor: read Reference }

fn History.renew(self, reference: Reference) -> Renewal {
  claim if result is :reselected(renewed) | :spliced(renewed) {
    renewed.has_only_origins_of(reference) and @has_hints_of_its_part(renewed, reference)
  }

  sighting = reference.sight_own_part(@ancestry) else return :kept
  fresh = @refer(@numbering.parts[sighting.node]) catch :look_alikes(_) | :unknown_part(_) {
    return :kept
  }

  if fresh == reference { return :reselected(fresh) }

  splice = if fresh.can_replace(reference, @ancestry, sighting.answers) {
    Splice { base: fresh, donor: reference }
  } else if sighting.is_exact {
    // The part was made in another way, as when its split now has just one piece. The old route
    // still says what was selected, so only the clues change.
    clues = sighting.lookup.clues_to(@ancestry, reference.route, sighting.node)
    Splice { base: Reference { ..reference, clues }, donor: fresh }
  } else {
    return :kept
  }

  renewed = splice.reference(@ancestry)
  if renewed == fresh { :reselected(renewed) } else { :spliced(renewed) }
}

// Returns none unless the answer is one part, which an update may take for the selected one.
fn Reference.sight_own_part(self, tree: Ancestry) -> Sighting? {
  claim if result is some(sighting) {
    @answer_in(tree) == :sure([sighting.node])
      and tree.is_present(sighting.node)
      and sighting.lookup.is_sound(tree, @route)
      and sighting.lookup.findings.horizon == tree.steps.size
      and sighting.answers.size == (@sources else []).size
      and are_related(tree, @sources else [], sighting.answers)
  }

  answers = resolve_all(tree, @sources else [])
  lookup = Lookup(tree, tree.steps.size, @route, answers)
  answer = lookup.answer(tree, @route, @clues)
  :sure([node]) = answer else return none
  if need_uncut_hints(tree, tree.steps.size, @clues.hints, [node]) { return none }

  // Otherwise the note would be on a neighbor too, or on just a piece, once the edit is undone.
  extent = extents_among(tree, @route, @clues, lookup, answer).get(node)
  if extent is some(known) and known.shows_an_edit() { return none }
  Sighting { node, is_exact: extent is none, lookup, answers }
}

// Whether it names the same thing as an older reference, and loses no hints that its sources go by.
fn Reference.can_replace(self, older: Reference, tree: Ancestry, answers: [SourceAnswer]) -> Bool {
  proved require answers.size == (older.sources else []).size
    and are_related(tree, older.sources else [], answers)
  claim if result { @has_only_origins_of(older) }

  have_same_outline(older.pedigree(), @pedigree())
    and not sources_need_uncut_hints(tree, older.sources else [], answers)
}

fn Splice.reference(take self, tree: Ancestry) -> Reference {
  claim result.has_only_origins_of(old @base) and result.clues == old @base.clues

  (route, sources) =
    memory.with_look_alikes_of(tree, @base.pedigree(), @donor.pedigree()) else return @base

  // allow(slow-guard): it's one pass over the routes, and the rule is part of the saved type.
  Reference {
    route,
    clues: @base.clues,
    sources: if @base.sources is none { none } else { sources },
  }
}

fn Reference.pedigree(self) -> Pedigree { Pedigree { route: @route, sources: @sources else [] } }

// Whether a spliced reference has the original's answer, and a second update would leave it alone.
fn History.can_use(self, spliced: Reference, original: Reference) -> Bool {
  if spliced == original { return true }
  spliced.answer_in(@ancestry) == original.answer_in(@ancestry) and match @renew(spliced) {
    :kept => true
    :reselected(again) | :spliced(again) => again == spliced
  }
}
