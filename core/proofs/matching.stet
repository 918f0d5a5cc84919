// What a verdict on look-alikes means for their nodes.

part of matching

proof fn ends_follow_hints(
  ancestry: Ancestry,
  findings: Findings,
  hints: [Text],
  look_alikes: [LookAlike],
  positions: [Size],
  ends: [NodeId],
) {
  require findings.are_sound(ancestry), are_gathered(ancestry, findings, hints, look_alikes)
  require every at in positions { at < look_alikes.size }
  require every at, each in look_alikes { positions.has(at) or each.fit == :ruled_out }
  require (every at in positions { look_alikes[at].fit != :ruled_out })
    or every at in 0..look_alikes.size { positions.has(at) }
  require every node: NodeId {
    ends.has(node) == any at in positions { look_alikes[at].has(node) }
  }

  claim every node in ends { ancestry.is_made_before(node, findings.horizon) }
  claim every node in findings.candidates {
    ends.has(node) == any at in positions { look_alikes[at].parts.has(node) }
  }

  claim every node in findings.candidates {
    ends.has(node) or standing(ancestry, findings, hints, node) == :ruled_out
  }

  claim every removal in findings.removals {
    ends.has(removal.0) or standing(ancestry, findings, hints, removal.0) == :ruled_out
  }

  claim every node in findings.candidates {
    if ends.has(node) and standing(ancestry, findings, hints, node) == :ruled_out {
      every other in findings.candidates { ends.has(other) }
    }
  }
}
