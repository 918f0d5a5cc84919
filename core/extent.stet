// A source's answer, or a match, may hold more or less than the part that it stands for.

import ./ancestry { NodeId }

pub data Extent { holds_more: Bool = false, holds_less: Bool = false }

// Leaves out the nodes that are exactly what they stand for.
pub type Extents = Map<NodeId, Extent>

pub fn Extent.join(edit self, other: Extent) {
  @holds_more = @holds_more or other.holds_more
  @holds_less = @holds_less or other.holds_less
}

// Adds to what's known of the node.
pub fn add_extent(edit extents: Extents, node: NodeId, extent: Extent) {
  if extent != Extent {} { extents.get_or_insert(node, Extent {}).join(extent) }
}
