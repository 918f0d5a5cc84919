// Why later steps don't change what a node descends from.

part of ancestry

pub proof fn origins_are_kept(before: Ancestry, after: Ancestry) {
  require after.extends(before)
  claim every id in 0..before.nodes.size {
    every step: Text {
      every role: Text {
        after.descends_from(id, step, role) == before.descends_from(id, step, role)
      }
    }
  }
}
