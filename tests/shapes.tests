// Histories that several tests start from.
import lineage { Event, History }

// A block whose top is part 1 and whose bottom is part 2.
pub fn block() -> History {
  var history = History.new()
  history.record("block", [:created(1, "top"), :created(2, "bottom")])
  history
}

// The block, with its top split into a left piece (3) and a right piece (4).
pub fn slotted_block() -> History {
  var history = block()
  history.record("slot", [:split(1, [(3, "left"), (4, "right")])])
  history
}

// The block, with a hole for each list of hints. Their walls are parts 10, 11 and so on.
pub fn drilled(holes: [List<Text>]) -> History {
  var history = block()
  history.record("drill", List.filled_by(holes.size, at => Event.created(10 + at, "wall")))
  for at, hints in holes { history.describe(10 + at, hints) }
  history
}
