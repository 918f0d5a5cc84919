// Histories that several tests start from.
import lineage { History }

// A block whose top is part 1 and whose bottom is part 2.
pub fn block() -> History {
  var history = History.new()
  history.record("block", [:created(1, "top"), :created(2, "bottom")])
  history
}

// The block, with its top split into a left piece (3) and a right piece (4).
pub fn slotted_block() -> History {
  var history = block()
  history.record("slot", [:split(1, [(3, "left"), (4, "right")])])
  history
}
