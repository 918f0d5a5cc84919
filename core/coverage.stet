// Works out whether the parts that were found for a route hold more or less than its own part.

import ./ancestry { Ancestry, NodeId, Tally, members }
import ./clues { Clues }
import ./extent { Extent, Extents, add_extent }
import ./findings { Findings }
import ./lookup { Lookup }
import ./matching { Answer, is_unchanged }
import ./origins { Start, extents_in }
import ./route { Route }
import ./shares { Kin }

// How each of an answer's nodes compares with the part.
pub fn extents_among(
  ancestry: Ancestry,
  route: Route,
  clues: Clues,
  lookup: Lookup,
  answer: Answer,
) -> Extents {
  proved require lookup.findings.are_sound(ancestry) and answer.is_drawn_from(lookup.findings)

  findings = lookup.findings
  nodes = answer.nodes()
  if is_unchanged(ancestry, findings, clues, answer) { return doubts_among(lookup, nodes) }

  short = falling_short(ancestry, route, lookup, nodes)
  var extents: Extents = Map()
  for id in nodes {
    var extent = findings.extents.get(id) else Extent {}
    if short.has(id) { extent.less = :yes }

    // A look-alike that the part was merged from may be among those that are left out.
    if not findings.is_certain()
        and (extent.more == :maybe or not findings.makeup.merged_from.is_empty()) {
      extent.join(Extent { less: :maybe })
    }

    add_extent(edit extents, id, extent)
  }

  extents
}

// The same for a node that has exactly the part's ancestry, so that only its sources leave doubt.
fn doubts_among(lookup: Lookup, nodes: [NodeId]) -> Extents {
  var doubt = Extent {}, extents: Extents = Map()
  for _, extent in extents_in(lookup.starts) {
    if extent.more == :maybe { doubt.more = :maybe }
    if extent.less == :maybe { doubt.less = :maybe }
  }

  for id in nodes { add_extent(edit extents, id, doubt) }
  extents
}

// Marks the look-alikes of a twin that may hold none of it, even if they come from the right one.
pub fn with_offcuts(take extents: Extents, findings: Findings, twins: Map<NodeId, Kin>) -> Extents {
  for id, edit extent in extents {
    is_piece = twins.get(id) is some(kin) and (kin.share is not none or kin.look_alike != id)
    extent.may_hold_none = findings.may_have_missed(id, is_piece or extent.less == :yes)
  }

  extents
}

// Those of an answer's nodes that hold less than the part, even with its other pieces among them.
pub fn falling_short(
  ancestry: Ancestry,
  route: Route,
  lookup: Lookup,
  nodes: [NodeId],
) -> Set<NodeId> {
  proved require lookup.findings.are_sound(ancestry)
  proved require every id in nodes { id < ancestry.nodes.size }

  findings = lookup.findings
  if findings.is_certain() {
    return if findings.has_gap or not findings.removals.is_empty() { Set.of(nodes) } else { Set() }
  }

  // What's missing may belong to other look-alikes, so each node goes by its own past.
  var short = Set.of(lacking_an_origin(ancestry, route, findings, nodes))
  if findings.cuts.wholes.is_empty() and lookup.has_no_shares() { return short }

  way = ancestry.with_ancestors(nodes, findings.strangers)
  var parted = lacking_a_piece(ancestry, findings, way)
  for start in lookup.starts { parted.extend(lacking_a_match(start, way)) }
  for id in way.keys().sorted() {
    if ancestry.nodes[id].parents.any(parent => parted.has(parent)) { parted.add(id) }
  }

  short.extend(nodes.filter(id => parted.has(id)))
  short
}

// The nodes that weren't merged from all that the part was.
fn lacking_an_origin(
  ancestry: Ancestry,
  route: Route,
  findings: Findings,
  nodes: [NodeId],
) -> List<NodeId> {
  proved require every id in nodes { id < ancestry.nodes.size }

  if route.origins is [origin] and origin.branches.size == 1 { return [] }

  var origins: Tally = Map()
  for fork in route.origins {
    for branch in fork.branches { origins.increment(fork.kind_of(branch)) }
  }

  var verdicts = Map<NodeId?, Bool>(), lacking = List<NodeId>()
  for id in nodes {
    has_all = verdicts.get_or_insert_by(
      ancestry.nodes[id].last_merge,
      () => ancestry.has_merge_of([id], origins, findings.strangers),
    )
    if not has_all { lacking.push(id) }
  }

  lacking
}

// The cuts on the way, of which the search followed a piece that's off it.
fn lacking_a_piece(ancestry: Ancestry, findings: Findings, way: Set<NodeId>) -> Set<NodeId> {
  proved require findings.are_sound(ancestry)

  if not way.has_any(findings.cuts.wholes) { return Set() }
  ends = findings.candidates + findings.removals.map(((id, _)) => id)
  followed = ancestry.with_ancestors(ends, findings.strangers)
  findings.cuts.wholes.filter(id => {
    if not way.has(id) { return false }
    if findings.cuts.seams.get(id) is some(roles) {
      return roles.any(pieces => is_off(way, pieces))
    }

    ancestry.nodes[id].fate is :split(_, pieces)
      and members(pieces).any(piece => followed.has(piece) and not way.has(piece))
  })
}

// The matches for a source, if those for another piece of it are all off the way.
fn lacking_a_match(start: Start, way: Set<NodeId>) -> List<NodeId> {
  if start.shares.any(share => is_off(way, share.nodes())) { return start.nodes }
  start.shares
    .flat_map(share => share.alternatives)
    .filter(alternative => alternative.batches.any(batch => is_off(way, batch)))
    .flat_map(alternative => alternative.nodes())
}

fn is_off(way: Set<NodeId>, nodes: [NodeId]) -> Bool { not nodes.any(id => way.has(id)) }
