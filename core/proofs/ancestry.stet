// Why later steps don't change what a node descends from, and its heirs descend from that too.

part of ancestry

pub proof fn origins_are_kept(before: Ancestry, after: Ancestry) {
  require after.extends(before)
  claim every id in 0..before.nodes.size {
    every step: Text {
      every role: Text {
        every descent: Descent {
          after.descends_from(id, step, role, descent)
            == before.descends_from(id, step, role, descent)
        }
      }
    }
  } by {
    origin_is_kept(before, after, id, step, role, descent)
  }
}

proof fn origin_is_kept(
  before: Ancestry,
  after: Ancestry,
  id: NodeId,
  step: Str,
  role: Str,
  descent: Descent,
) {
  require after.extends(before), id < before.nodes.size
  decreases id
  claim after.descends_from(id, step, role, descent)
    == before.descends_from(id, step, role, descent)

  prove every older in 0..id {
    after.descends_from(older, step, role, descent)
      == before.descends_from(older, step, role, descent)
  } by {
    origin_is_kept(before, after, older, step, role, descent)
  }

  own = before.nodes[id].step
  prove after.steps.key_at(own) == before.steps.key_at(own)
}

pub proof fn parents_are_held(ancestry: Ancestry, heir: NodeId, id: NodeId) {
  require ancestry.holds(heir, id)
  decreases heir
  claim every parent in ancestry.nodes[id].parents { ancestry.holds(heir, parent) }

  if ancestry.nodes[heir].parents.first_where(parent => ancestry.holds(parent, id))
      is some(parent) {
    parents_are_held(ancestry, parent, id)
  }
}

pub proof fn origins_are_inherited(
  ancestry: Ancestry,
  heir: NodeId,
  id: NodeId,
  step: Str,
  role: Str,
  descent: Descent,
) {
  require ancestry.holds(heir, id), ancestry.descends_from(id, step, role, descent)
  decreases heir
  claim ancestry.descends_from(heir, step, role, descent)

  if ancestry.nodes[heir].parents.first_where(parent => ancestry.holds(parent, id))
      is some(parent) {
    origins_are_inherited(ancestry, parent, id, step, role, descent)
  }
}

pub proof fn provenance_is_reached(
  ancestry: Ancestry,
  reached: Set<NodeId>,
  heir: NodeId,
  id: NodeId,
) {
  require ancestry.holds(heir, id), every each in reached { ancestry.has_inputs_in(each, reached) }
  require reached.has(heir) or ancestry.nodes[heir].provenance is none
  decreases heir
  claim reached.has(id) or ancestry.nodes[id].provenance is none

  if ancestry.nodes[heir].parents.first_where(parent => ancestry.holds(parent, id))
      is some(parent) {
    provenance_is_reached(ancestry, reached, parent, id)
  }
}

pub proof fn sources_are_ancestors(
  ancestry: Ancestry,
  heir: NodeId,
  source: NodeId,
  step: Str,
  role: Str,
  descent: Descent,
) {
  require ancestry.is_generated_from(heir, source), descent != :held
  require ancestry.descends_from(source, step, role, descent)
  claim ancestry.descends_from(heir, step, role, descent)

  prove every origin: NodeId {
    if ancestry.holds(heir, origin) and ancestry.nodes[origin].sources().has(source) {
      ancestry.descends_from(heir, step, role, descent)
    }
  } by {
    origins_are_inherited(ancestry, heir, origin, step, role, descent)
  }
}

pub proof fn present_nodes_exist(ancestry: Ancestry) {
  claim every id: NodeId {
    ancestry.is_present(id) == ancestry.exists_before(id, ancestry.steps.size)
  }
}
