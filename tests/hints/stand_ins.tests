// Hints never choose among the pieces of a split that no longer has the selected role.
import lineage { History, Reference }
import random
import ../helpers/shapes { drilled }

fn upper_piece() -> Reference {
  var history = drilled([["M6"], ["M8"]])
  history.record("slot", [:split(1, [(20, "upper"), (21, "lower")])])
  history.describe(20, ["M6"])
  history.refer(20)
}

test "hints don't choose a stand-in that's the only candidate" {
  var edited = drilled([["M6"]])
  edited.record("slot", [:split(1, [(21, "lower")])])
  edited.describe(21, ["M6"])
  expect edited.resolve(upper_piece()) == :ambiguous([21])
}

test "hints don't choose a merge of stand-ins" {
  var edited = drilled([["M6"], ["M8"]])
  edited.record("slot", [:split(1, [(20, "near"), (21, "middle"), (22, "far")])])
  edited.record("join", [:merged([20, 21], 30)])
  edited.describe(30, ["M6"])
  edited.describe(22, ["flat"])
  expect edited.resolve(upper_piece()) == :ambiguous([2, 22, 30])
}

// All that came of the slot, in a random order.
fn stand_ins(history: History, edit rng: random.Rng) -> List<Int> {
  var parts = history.parts().filter(part => part >= 20)
  rng.shuffle(edit parts)
  parts
}

test "hints that fit what became of some stand-ins leave every candidate" (seed: u64) {
  var rng = random.new(seed), edited = drilled([["M6"]] + List.filled(rng.below(3), ["M8"]))
  pieces = List.filled_by(1 + rng.below(4), at => (20 + at, "side {rng.below(3)}"))
  edited.record("slot", [:split(1, pieces)])
  for round in 0..rng.below(4) {
    parts = stand_ins(edited, edit rng)
    part = parts[0]
    edited.record("step {round}", [
      match rng.below(4) {
        0 => :changed(part, part)
        1 => :split(part, [(part, "near"), (30 + round, "far")])
        2 if parts.size > 1 => :removed(part)
        else => :merged(copy parts[..1 + rng.below(parts.size)], part)
      },
    ])
  }

  for at, part in stand_ins(edited, edit rng) {
    edited.describe(part, [if at == 0 { "M6" } else { "flat" }])
  }

  expect edited.resolve(upper_piece()) == :ambiguous(edited.parts().filter(part => part != 9))
}
