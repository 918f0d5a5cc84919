// Why later steps don't change what a node descends from.

part of ancestry

pub proof fn origins_are_kept(before: Ancestry, after: Ancestry) {
  require after.extends(before)
  claim every id in 0..before.nodes.size {
    every step: Text {
      every role: Text {
        after.descends_from(id, step, role) == before.descends_from(id, step, role)
      }
    }
  } by {
    origins_are_kept_by(before, after, id)
  }
}

proof fn origins_are_kept_by(before: Ancestry, after: Ancestry, id: NodeId) {
  require after.extends(before), id < before.nodes.size
  decreases id
  claim every step: Text {
    every role: Text {
      after.descends_from(id, step, role) == before.descends_from(id, step, role)
    }
  }

  prove every parent in before.nodes[id].parents {
    every step: Text {
      every role: Text {
        after.descends_from(parent, step, role) == before.descends_from(parent, step, role)
      }
    }
  } by {
    origins_are_kept_by(before, after, parent)
  }
}
