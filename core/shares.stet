// Sorts a generated part's matches by what its own hints may choose between.

import ./ancestry { Ancestry, NodeId }

// The matches for one piece of a source, or for one of its candidates. Hints only choose within a
// share. It has just one rival unless a source had twins.
pub data Share { rivals: List<Rival> }

// The matches for one of the look-alikes that a source may be. Those in a batch have exactly the
// same sources, so it has several if that look-alike is in pieces, and they stand or fall together.
pub data Rival {
  batches: List<List<NodeId>>,
  // Even if it's the right look-alike, one of those pieces may hold none of the source.
  is_doubtful: Bool,
}

// How a node in a source's answer is related to the others. The ids are only labels.
pub data Kin { share: NodeId?, look_alike: NodeId, is_doubtful: Bool = false }

// A source that has no kin listed is a look-alike by itself.
pub fn shares_of(
  ancestry: Ancestry,
  matches: [NodeId],
  kin: Map<NodeId, List<Kin>>,
) -> List<Share> {
  proved require every id in matches { id < ancestry.nodes.size }
  claim every share in result { share.is_within(matches) }

  var shares = Map<List<NodeId>, Map<List<NodeId>, Rival>>()
  for sources, batch in matches.group_by(id => ancestry.nodes[id].sources()) {
    invariant every _, rivals in shares {
      every _, each in rivals { each.is_within(matches) }
    }

    prove every id in batch { matches.has(id) }
    labels = sources.flat_map(id => kin.get(id) else [Kin { share: none, look_alike: id }])
    edit rival = shares
      .get_or_insert(as_key(labels.filter_map(label => label.share)), Map())
      .get_or_insert(as_key(labels.map(label => label.look_alike)), Rival {
        batches: [],
        is_doubtful: false,
      })

    rival.batches.push(batch)
    if labels.any(label => label.is_doubtful) { rival.is_doubtful = true }
  }

  shares.map((_, rivals) => Share { rivals: rivals.values() })
}

fn as_key(labels: [NodeId]) -> List<NodeId> { Set.of(labels).into_list().sorted() }

pub fn Share.nodes(self) -> List<NodeId> { @rivals.flat_map(rival => rival.nodes()) }

// How many matches it would have if none of its rivals were in pieces.
pub fn Share.uncut_size(self) -> Size {
  @rivals.flat_map(rival => rival.batches.max_by(batch => batch.size) else []).size
}

pub fn Rival.nodes(self) -> List<NodeId> { @batches.flat_map(batch => batch) }

pub fn Rival.has_any(self, nodes: Set<NodeId>) -> Bool {
  @batches.any(batch => batch.any(node => nodes.has(node)))
}

// The rivals that are still in the running. These are the nodes that led to something that's
// `fitting`, and to something that the hints `left`. They rule out nothing unless they fit one.
pub fn Share.contenders(self, fitting: Set<NodeId>, left: Set<NodeId>) -> List<Rival> {
  claim every rival in result { @rivals.has(rival) }

  if not @rivals.any(rival => rival.has_any(fitting)) { return @rivals }
  @rivals.filter(rival => rival.has_any(fitting) or rival.has_any(left))
}

// The nodes that hints can't rule out, since nothing that came of their batch is fitting.
pub fn Rival.spared(self, fitting: Set<NodeId>) -> List<NodeId> {
  @batches.filter(batch => not batch.any(node => fitting.has(node))).flat_map(batch => batch)
}

pub spec fn Share.is_within(self, nodes: [NodeId]) -> Bool {
  every rival in @rivals { rival.is_within(nodes) }
}

spec fn Rival.is_within(self, nodes: [NodeId]) -> Bool {
  every batch in @batches {
    every id in batch { nodes.has(id) }
  }
}

pub spec fn Rival.is_made_before(self, ancestry: Ancestry, horizon: Int) -> Bool {
  every batch in @batches {
    every id in batch { ancestry.is_made_before(id, horizon) }
  }
}
