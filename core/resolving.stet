// Resolves a reference in the family tree, and puts the answer in the caller's numbers.

part of lineage

fn Reference.answer_in(self, tree: Ancestry) -> Answer {
  claim every node: NodeId {
    if result.includes(node) { tree.is_present(node) }
  }

  claim if result is :lost(removals) {
    every removal in removals { removal.1 < tree.steps.size }
  }

  @look_up(tree).answer(tree, @route, @clues)
}

fn Reference.look_up(self, tree: Ancestry) -> Lookup {
  Lookup(tree, tree.steps.size, @route, resolve_all(tree, @sources else []))
}

fn History.numbered(self, answer: Answer) -> Resolution {
  proved require every node: NodeId {
    if answer.includes(node) { @ancestry.is_present(node) }
  }

  proved require if answer is :lost(removals) {
    every removal in removals { removal.1 < @ancestry.steps.size }
  }

  claim every part: Part {
    result.includes(part) == (@numbering.nodes.get(part) is some(node) and answer.includes(node))
  }

  claim every node: NodeId { @lists(result, node) == answer.includes(node) }
  claim (result is :one(_)) == (answer is :sure([_]))
  claim (result is :lost(_)) == (answer is :lost(_))
  claim (result is :ambiguous(_)) == (answer is :ambiguous(_))

  match answer {
    :sure([only]) => :one(@numbering.parts[only])
    :sure(nodes) => :pieces(@numbering.parts_of(nodes))
    :ambiguous(nodes) => :ambiguous(@numbering.parts_of(nodes))
    :lost(removals) => :lost(@loss(removals))
  }
}

fn History.loss(self, removals: [(NodeId, StepId)]) -> Loss {
  proved require every removal in removals { removal.1 < @ancestry.steps.size }

  last = removals.map(((_, step)) => step).max() else return :not_created
  :removed_by(@ancestry.steps.key_at(last))
}
