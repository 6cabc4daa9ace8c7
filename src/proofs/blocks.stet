part of blocks

spec fn are_apart(a: Int, b: Int, width: Int) -> Bool {
  a * width + width <= b * width or b * width + width <= a * width
}

// A weighted sum of blocks, with the buffer as it was before.
spec data Sum { bytes: List<u8>, width: Int, weights: List<u8>, sources: List<u32> }

spec fn Sum.inputs(self, at: Int) -> [u8] {
  opaque

  claim result.size == @sources.size
  claim every term, source in @sources { result[term] == entry(@bytes, source * @width + at) }

  @sources.map(source => entry(@bytes, source * @width + at))
}

// The sum of the first `count` terms, at one offset.
spec fn Sum.partial(self, at: Int, count: Int) -> u8 { dot(@weights, @inputs(at), count) }

// The target's first `done` bytes hold their sums, and no other byte has changed.
spec fn Sum.is_stored(self, after: [u8], target: Int, done: Int) -> Bool {
  after.size == @bytes.size and every i in 0..after.size {
    at = i - target * @width
    after[i] == if 0 <= at < done { @partial(at, @weights.size) } else { @bytes[i] }
  }
}

proof fn stored_in_section(goal: Sum, after: [u8], count: Int, target: Int, at: Int) {
  require goal.is_stored(after, target, goal.width)
  require 0 <= at < goal.width, 0 <= target < count, count * goal.width <= after.size
  require every source in goal.sources { source < count }

  spec before = section(goal.bytes, count, goal.width, at)
  claim section(after, count, goal.width, at)
    == combined(before, target, goal.weights, goal.sources)

  prove picked(before, goal.sources) == goal.inputs(at)
}
