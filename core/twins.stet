// A source that had twins resolves to all its look-alikes. This works out which of those are pieces
// of one, so that hints on what's generated from them don't choose between the pieces.

import ./ancestry { Ancestry, NodeId }
import ./lookup { Lookup }
import ./origins { Start }
import ./shares { Kin }

// What a node has come through.
data Trace {
  // The share of a generated origin that it's in, if there are several.
  share: NodeId? = none,
  // The first cut that parted it from others.
  cut: NodeId? = none,
  // Since that cut it was merged, or the route chose it. So it's no longer just a piece.
  is_doubtful: Bool = false,
}

// Leaves out the nodes that are each a look-alike by themselves.
pub fn kin_among(ancestry: Ancestry, lookup: Lookup, nodes: [NodeId]) -> Map<NodeId, Kin> {
  proved require every id in nodes { id < ancestry.nodes.size }

  findings = lookup.findings
  if findings.cuts.wholes.is_empty() and lookup.has_no_shares() { return Map() }

  way = ancestry.with_ancestors(nodes, findings.strangers).into_list().sorted()
  open = open_splits(ancestry, way)
  var traces = first_traces(lookup.starts), tangled = Set<NodeId>()
  for id in way {
    parents = ancestry.nodes[id].parents
    var trace = traces.get(id) else Trace {}
    for parent in parents {
      var inherited = copy traces.get(parent) else continue
      if findings.cuts.wholes.has(parent) {
        if open.has(parent) { inherited.cut = inherited.cut else parent }
      } else if parents.size > 1 or ancestry.nodes[parent].fate is :split(_, _) {
        if inherited.cut is not none { inherited.is_doubtful = true }
      }

      trace.join(inherited, id, edit tangled)
    }

    traces[id] = trace
  }

  var kin = Map<NodeId, Kin>()
  for id in nodes {
    var trace = copy traces.get(id) else Trace {}
    may_hold_none = findings.doubts.offcuts.has(id)
      and (trace.cut is not none or not findings.removals.is_empty())
    if may_hold_none or findings.doubts.stand_ins.has(id) { trace.is_doubtful = true }
    if trace == Trace {} { continue }

    label = trace.cut else id
    look_alike = if tangled.has(label) { tangled.key_at(0) } else { label }
    kin[id] = Kin { share: trace.share, look_alike, is_doubtful: trace.is_doubtful }
  }

  kin
}

// All the cuts whose pieces are merged with those of another are `tangled`, and count as one.
fn Trace.join(edit self, other: Trace, node: NodeId, edit tangled: Set<NodeId>) {
  if @cut is some(own) and other.cut is some(cut) and own != cut { tangled.extend([own, cut]) }
  @cut = @cut else other.cut
  if other.share is some(share) {
    @share = if (@share else share) == share { share } else { node }
  }

  @is_doubtful = @is_doubtful or other.is_doubtful
}

// The splits whose pieces on the way weren't all merged together again. The oldest node is first.
fn open_splits(ancestry: Ancestry, way: [NodeId]) -> Set<NodeId> {
  proved require every id in way { id < ancestry.nodes.size }

  // What each node became, up to its next open split.
  var heirs = Map<NodeId, NodeId>(), open = Set<NodeId>()
  for id in reverse way {
    heir = if open.has(id) { id } else { heirs.get(id) else id }
    for parent in ancestry.nodes[id].parents {
      if heirs.get_or_insert(parent, heir) != heir { open.add(parent) }
    }
  }

  open
}

// What's generated from the pieces of a cut counts as cut too.
fn first_traces(starts: [Start]) -> Map<NodeId, Trace> {
  var traces = Map<NodeId, Trace>()
  for start in starts {
    for share in start.shares {
      label: NodeId? = if start.shares.size > 1 { share.nodes().min() } else { none }
      for alternative in share.alternatives {
        (nodes, is_cut) = (alternative.nodes(), alternative.batches.size > 1)
        has_look_alikes =
          not alternative.batches.all(batch => start.batch_branch().covers(batch.size))
        trace = Trace {
          share: label,
          cut: if is_cut { nodes.min() } else { none },
          is_doubtful: alternative.is_doubtful or (is_cut and has_look_alikes),
        }

        for node in nodes { traces[node] = trace }
      }
    }
  }

  traces
}
