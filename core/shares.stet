// Sorts a generated part's matches by what its own hints may choose between.

import ./ancestry { Ancestry, NodeId }

// The matches for one piece of a source, or for one of its candidates. Hints only choose within a
// share. It has just one alternative unless a source had twins.
pub data Share { alternatives: List<Alternative> }

// The matches for one of the look-alikes that a source may be. Those in a batch have exactly the
// same sources, so it has several if that look-alike is in pieces, and they stand or fall together.
pub data Alternative {
  batches: List<List<NodeId>>,
  // Even if it's the right look-alike, one of those pieces may hold none of the source.
  is_doubtful: Bool,
}

// How a node in a source's answer is related to the others. The ids are only labels.
pub data Kin { share: NodeId?, look_alike: NodeId, is_doubtful: Bool = false }

// A source that has no kin listed is a look-alike by itself.
pub fn shares_of(
  ancestry: Ancestry,
  matches: [NodeId],
  kin: Map<NodeId, List<Kin>>,
) -> List<Share> {
  proved require every id in matches { id < ancestry.nodes.size }
  claim every share in result { share.is_within(matches) }

  var shares = Map<List<NodeId>, Map<List<NodeId>, Alternative>>()
  for sources, batch in matches.group_by(id => ancestry.nodes[id].sources()) {
    invariant every _, alternatives in shares {
      every _, each in alternatives { each.is_within(matches) }
    }

    prove every id in batch { matches.has(id) }
    labels = sources.flat_map(id => kin.get(id) else [Kin { share: none, look_alike: id }])
    edit alternative = shares
      .get_or_insert(as_key(labels.filter_map(label => label.share)), Map())
      .get_or_insert(as_key(labels.map(label => label.look_alike)), Alternative {
        batches: [],
        is_doubtful: false,
      })

    alternative.batches.push(batch)
    if labels.any(label => label.is_doubtful) { alternative.is_doubtful = true }
  }

  shares.map((_, alternatives) => Share { alternatives: alternatives.values() })
}

fn as_key(labels: [NodeId]) -> List<NodeId> { Set.of(labels).into_list().sorted() }

pub fn Share.nodes(self) -> List<NodeId> {
  @alternatives.flat_map(alternative => alternative.nodes())
}

// How many matches it would have if none of its alternatives were in pieces.
pub fn Share.uncut_size(self) -> Size {
  @alternatives.flat_map(
    alternative => alternative.batches.max_by(batch => batch.size) else []
  ).size
}

pub fn Alternative.nodes(self) -> List<NodeId> { @batches.flat_map(batch => batch) }

pub fn Alternative.has_any(self, nodes: Set<NodeId>) -> Bool {
  @batches.any(batch => batch.any(node => nodes.has(node)))
}

// The alternatives that are still in the running. The sets have the nodes that led to something
// that's `fitting`, and to something that the hints `left`. Hints rule out none unless they fit
// one.
pub fn Share.contenders(self, fitting: Set<NodeId>, left: Set<NodeId>) -> List<Alternative> {
  claim every alternative in result { @alternatives.has(alternative) }

  if not @alternatives.any(alternative => alternative.has_any(fitting)) { return @alternatives }
  @alternatives.filter(alternative => alternative.has_any(fitting) or alternative.has_any(left))
}

// The nodes that hints can't rule out, since nothing that came of their batch is fitting.
pub fn Alternative.spared(self, fitting: Set<NodeId>) -> List<NodeId> {
  @batches.filter(batch => not batch.any(node => fitting.has(node))).flat_map(batch => batch)
}

pub spec fn Share.is_within(self, nodes: [NodeId]) -> Bool {
  every alternative in @alternatives { alternative.is_within(nodes) }
}

spec fn Alternative.is_within(self, nodes: [NodeId]) -> Bool {
  every batch in @batches {
    every id in batch { nodes.has(id) }
  }
}

pub spec fn Alternative.is_made_before(self, ancestry: Ancestry, horizon: Int) -> Bool {
  every batch in @batches {
    every id in batch { ancestry.is_made_before(id, horizon) }
  }
}
