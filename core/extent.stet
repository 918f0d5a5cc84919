// A source's answer, or a match, may hold more or less than the part that it stands for. That never
// changes which parts are found, but it can make a sure answer ambiguous.

import ./ancestry { NodeId }

// A route doesn't say which look-alikes its part was merged from, so the reports may not tell.
// That's so even with the same steps, so `maybe` only casts doubt once later steps are edited.
pub type Chance = no | maybe | yes

pub data Extent {
  more: Chance = :no,
  less: Chance = :no,
  // Even if it comes from the right twin. Other sources in such doubt are just ambiguous.
  may_hold_none: Bool = false,
}

// Leaves out the nodes that are exactly what they stand for.
pub type Extents = Map<NodeId, Extent>

// The nodes that stand for one source, or for one origin.
pub data Reading { nodes: List<NodeId>, extents: Extents, has_twins: Bool }

pub fn Extent.join(edit self, other: Extent) {
  if @more == :no or other.more == :yes { @more = other.more }
  if @less == :no or other.less == :yes { @less = other.less }
  @may_hold_none = @may_hold_none or other.may_hold_none
}

// Adds to what's known of the node.
pub fn add_extent(edit extents: Extents, node: NodeId, extent: Extent) {
  if extent != Extent {} { extents.get_or_insert(node, Extent {}).join(extent) }
}

// A node holds more or less if it does in any reading. But a twin's look-alikes can include another
// of the part's sources, even with the same steps. So if the twin seems intact in one node, and the
// other source does in a second, the second doesn't count as an edited twin.
pub fn combined(readings: [Reading]) -> Extents {
  intact = Set.of(readings.flat_map(reading => reading.intact()))
  var extents: Extents = Map()
  for reading in readings {
    has_intact_twin = reading.has_twins and not reading.intact().is_empty()
    for id, extent in reading.extents {
      is_other_source = has_intact_twin and extent.shows_an_edit() and intact.has(id)
      if not is_other_source { add_extent(edit extents, id, extent) }
    }
  }

  extents
}

fn Reading.intact(self) -> List<NodeId> {
  @nodes.filter(id => not (@extents.get(id) else Extent {}).shows_an_edit())
}

pub fn Extent.shows_an_edit(self) -> Bool { @more == :yes or @less == :yes or @may_hold_none }
