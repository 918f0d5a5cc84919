// Histories that several tests start from.
import lineage { History }

// A block whose top is part 1 and whose bottom is part 2.
pub fn block() -> History {
  var history = History.new()
  history.record("block", [:created(1, "top"), :created(2, "bottom")])
  history
}
