// A source's answer, or a match, may hold more or less than the part that it stands for.

import ./ancestry { NodeId }

// A route doesn't say which look-alikes its part was merged from, so the reports may not tell.
// That's so even with the same steps, so `maybe` only casts doubt once later steps have been
// edited.
pub type Chance = no | maybe | yes

pub data Extent { more: Chance = :no, less: Chance = :no }

// Leaves out the nodes that are exactly what they stand for.
pub type Extents = Map<NodeId, Extent>

pub fn Extent.join(edit self, other: Extent) {
  if @more == :no or other.more == :yes { @more = other.more }
  if @less == :no or other.less == :yes { @less = other.less }
}

// Adds to what's known of the node.
pub fn add_extent(edit extents: Extents, node: NodeId, extent: Extent) {
  if extent != Extent {} { extents.get_or_insert(node, Extent {}).join(extent) }
}
