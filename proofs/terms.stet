// The terms that the package's claims are written in.

part of lineage

// Whether the other reference has the step and role of each of this one's origins too.
pub spec fn Reference.has_only_origins_of(self, other: Reference) -> Bool {
  @route.has_only_origins_of(other.route)
}

// Whether the original's answer is one part, and the updated reference has just that part's hints.
spec fn History.has_hints_of_its_part(self, updated: Reference, original: Reference) -> Bool {
  if original.answer_in(@ancestry) returns answer and answer is :sure([node]) {
    return updated.clues.hints == @ancestry.hints_before(node, @ancestry.steps.size)
  }

  false
}

// Whether a part is, or has among its ancestors, one that this step created with this role.
pub spec fn History.descends_from(self, part: Part, step: Str, role: Str) -> Bool {
  @has_ancestor(part, step, role, :created)
}

pub spec fn History.has_ancestor(self, part: Part, step: Str, role: Str, descent: Descent) -> Bool {
  @numbering.nodes.get(part) is some(node) and @ancestry.descends_from(node, step, role, descent)
}

// Whether it's the other history, but with each part's number replaced as `numbers` says.
pub spec fn History.is_renumbering_of(self, other: History, numbers: Renumbering) -> Bool {
  identical(@ancestry, other.ancestry) and every part, node in other.numbering.nodes {
    numbers.get(part) is some(number) and @numbering.nodes.get(number) == node
  }
}

pub spec fn History.has_part(self, part: Part) -> Bool { @numbering.nodes.has(part) }

// Whether the parts and their ancestors are those that the report gives.
spec fn History.is_as_reported(self, before: History, step: Str, events: [Event]) -> Bool {
  (every part: Part {
    @has_part(part)
      == (report.makes(events, part) or (before.has_part(part) and not report.uses(events, part)))
  })
    and (every event in events { @descends_as_reported(before, step, event) })
    and every part: Part {
      report.uses(events, part) or report.makes(events, part) or @descends_as_before(before, part)
    }
}

// Whether a created part descends only from itself, a generated one from its sources too, and any
// other output from just what its inputs did.
spec fn History.descends_as_reported(self, before: History, name: Str, event: Event) -> Bool {
  every part in event.made() {
    every step: Text {
      every role: Text {
        every descent: Descent {
          @has_ancestor(part, step, role, descent) == match event {
            :created(_, own) => step == name and role == own
            :generated(sources, _, own) => (descent != :created and step == name and role == own)
              or (descent != :held
                and any source in sources { before.has_ancestor(source, step, role, descent) })
            else => any input in event.used() { before.has_ancestor(input, step, role, descent) }
          }
        }
      }
    }
  }
}

spec fn History.descends_as_before(self, before: History, part: Part) -> Bool {
  every step: Text {
    every role: Text {
      every descent: Descent {
        @has_ancestor(part, step, role, descent) == before.has_ancestor(part, step, role, descent)
      }
    }
  }
}

spec fn History.lists(self, answer: Resolution, node: NodeId) -> Bool {
  @numbering.parts.get(node) is some(part) and answer.includes(part)
}

// Whether every part in the answer came from something that the reference names.
spec fn History.lists_only_relatives(
  self,
  answer: Resolution,
  reference: Reference,
  answers: [SourceAnswer],
) -> Bool {
  every part: Part {
    if answer.includes(part) {
      @numbering.nodes.get(part) is some(node)
        and is_related_to(reference.route, @ancestry, answers, node)
    }
  }
}

// Whether the search starts from just the matches, if there are any, and the answer is never sure
// if a source's is ambiguous, or if near misses stand in. The rules for hints allow more if the
// lookup has shares. It has none wherever each source's answer is one part with no twins, and an
// answer only has twins if its source had.
spec fn History.follows_sources(
  self,
  answer: Resolution,
  reference: Reference,
  answers: [SourceAnswer],
  lookup: Lookup,
) -> Bool {
  lookup.is_lookup_of(@ancestry, reference.route, answers)
    and (answer is :ambiguous(_) | :lost(_)
      or every start in lookup.starts { start.confidence == :sure })
    and (if has_single_sources(reference.route, answers) { lookup.has_no_shares() })
    and every at, source in (reference.sources else []) {
      source.had_twins or answers[at].twins is none
    }
}

// Whether the hints only drop a candidate that they rule out, keep a cut's pieces together, drop
// none unless they fit something, and only give a sure answer for a sole fit.
spec fn History.follows_hints(self, answer: Resolution, lookup: Lookup, hints: [Text]) -> Bool {
  found = lookup.findings
  (every node in found.candidates {
    @lists(answer, node) or standing(@ancestry, found, hints, node) == :ruled_out
  })
    and (every node in found.candidates {
      if is_cut_from_a_fit(@ancestry, found, hints, node) { @lists(answer, node) }
    })
    and (has_any_fit(@ancestry, found, hints)
      or every node in found.candidates { @lists(answer, node) })
    and (found.is_certain()
      or not lookup.has_no_shares()
      or answer is :ambiguous(_)
      or every node in found.candidates {
        if @lists(answer, node) { @lists_sole_fit(answer, found, hints, node) }
      })
}

// Whether candidates are listed together if they're twins, and the hints fit their look-alikes
// equally. But an ambiguity may list one that's ruled out, for the sake of another piece of its
// cut, and any answer may for the sake of another piece or candidate of a source.
spec fn History.keeps_twins_together(
  self,
  answer: Resolution,
  lookup: Lookup,
  hints: [Text],
) -> Bool {
  found = lookup.findings
  every node in found.candidates {
    fit = standing(@ancestry, found, hints, node)
    is_spared = fit == :ruled_out
      and (not lookup.has_no_shares()
        or (answer is :ambiguous(_) and @ancestry.came_of_any(node, found.cuts.wholes)))
    is_spared or not @lists(answer, node) or every other in found.candidates {
      if are_twins(@ancestry, found.horizon, node, other)
          and standing(@ancestry, found, hints, other) == fit {
        @lists(answer, other)
      }
    }
  }
}

// Whether the node's look-alike fits the hints and has all its pieces listed, and the hints rule
// out every other, even one that was removed.
spec fn History.lists_sole_fit(
  self,
  answer: Resolution,
  found: Findings,
  hints: [Text],
  node: NodeId,
) -> Bool {
  standing(@ancestry, found, hints, node) == :fits
    and (every other in found.candidates {
      if uncut(found, other) == uncut(found, node) {
        @lists(answer, other)
      } else {
        standing(@ancestry, found, hints, other) == :ruled_out
      }
    })
    and every removal in found.removals {
      uncut(found, removal.0) == uncut(found, node)
        or standing(@ancestry, found, hints, removal.0) == :ruled_out
    }
}

pub spec fn Resolution.includes(self, part: Part) -> Bool {
  match self {
    :one(only) => only == part
    :pieces(parts) | :ambiguous(parts) => parts.has(part)
    :lost(_) => false
  }
}

spec fn Resolution.is_same_kind_as(self, other: Resolution) -> Bool {
  match self {
    :one(_) => other is :one(_)
    :pieces(_) => other is :pieces(_)
    :ambiguous(_) => other is :ambiguous(_)
    :lost(_) => other == self
  }
}
