// What holds partway through gathering.

part of look_alikes

spec fn is_traced(ancestry: Ancestry, findings: Findings, wanted: [Text], traced: Traced) -> Bool {
  every node, entry in traced {
    entry.0 == uncut(findings, node) and entry.1 == own_fit(ancestry, findings, wanted, node)
  }
}

spec fn lists_part(groups: Map<NodeId, LookAlike>, findings: Findings, node: NodeId) -> Bool {
  groups.get(uncut(findings, node)) is some(group) and group.parts.has(node)
}

spec fn lists_removal(
  groups: Map<NodeId, LookAlike>,
  findings: Findings,
  removal: (NodeId, StepId),
) -> Bool {
  groups.get(uncut(findings, removal.0)) is some(group) and group.removals.has(removal)
}

// Whether it holds only what came of this uncut node, and has the best fit of what it holds.
spec fn LookAlike.is_group_of(
  self,
  ancestry: Ancestry,
  findings: Findings,
  wanted: [Text],
  root: NodeId,
) -> Bool {
  fits = (any node in @parts { own_fit(ancestry, findings, wanted, node) == :fits })
    or any removal in @removals { own_fit(ancestry, findings, wanted, removal.0) == :fits }
  is_open = any node in @parts { own_fit(ancestry, findings, wanted, node) == :unknown }
  (every node in @parts {
    findings.candidates.has(node) and uncut(findings, node) == root
  })
    and (every removal in @removals {
      findings.removals.has(removal) and uncut(findings, removal.0) == root
    })
    and @root == root
    and root < ancestry.nodes.size
    and (@fit == :fits) == fits
    and (@fit == :unknown) == (is_open and not fits)
}

proof fn groups_are_gathered(
  ancestry: Ancestry,
  findings: Findings,
  wanted: [Text],
  by_root: Map<NodeId, LookAlike>,
  groups: [LookAlike],
) {
  require every root, group in by_root { group.is_group_of(ancestry, findings, wanted, root) }
  require every node in findings.candidates { lists_part(by_root, findings, node) }
  require every removal in findings.removals { lists_removal(by_root, findings, removal) }
  require groups.size == by_root.size, every at, group in groups { group == by_root.value_at(at) }
  claim are_gathered(ancestry, findings, wanted, groups)

  prove every root, group in by_root { group.is_whole(ancestry, findings, wanted) } by {
    group_is_whole(ancestry, findings, wanted, group, root)
  }
}

proof fn group_is_whole(
  ancestry: Ancestry,
  findings: Findings,
  wanted: [Text],
  group: LookAlike,
  root: NodeId,
) {
  require group.is_group_of(ancestry, findings, wanted, root)
  require every node in findings.candidates {
    uncut(findings, node) != root or group.parts.has(node)
  }

  require every removal in findings.removals {
    uncut(findings, removal.0) != root or group.removals.has(removal)
  }

  claim group.is_whole(ancestry, findings, wanted)
}
