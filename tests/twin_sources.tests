// Parts that are generated from sources that had exact look-alikes.
import ./shapes { chamfered, hinted, walls }

test "chamfers on undescribed holes go by their own hints" {
  before = chamfered(walls(["", ""]))
  expect before.refer(11) fails :look_alikes([11, 12])
  near = hinted(before, [(11, "near"), (12, "far")]).refer(11)
  edited = hinted(chamfered(walls(["", "", ""])), [(11, "far"), (12, "middle"), (13, "near")])
  expect edited.resolve(near) == :one(13)
}
