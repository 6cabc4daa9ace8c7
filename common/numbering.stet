part of regenerating

// The calls know a stripe only by its number, and work out its place and its size here.

// How wide a stripe's blocks are, which is also its size in a sliver. No stripe is wider than the
// one before. An empty collection has none, but its calls still size their buffers by stripe 0.
fn width_of_stripe(manifest: Manifest, stripe: Size) -> Width {
  proved require stripe == 0 or stripe < manifest.stripe_count()
  claim result <= manifest.code.block_size
  claim if stripe < manifest.stripe_count() { result > 0 }

  min(manifest.sliver_size() - stripe * manifest.code.block_size, manifest.code.block_size)
}

// Where a stripe starts in a share.
fn start_in_share(code: Code, stripe: Size) -> Int { stripe * code.block_size * code.helpers }

// Where a stripe's data starts in the collection.
fn start_in_collection(code: Code, stripe: Size) -> Int {
  stripe * (code.data_blocks() * code.block_size)
}

// The stripe that holds the collection's byte at this offset.
fn stripe_holding(code: Code, offset: Size) -> Size {
  claim result * data_per_stripe(code) <= offset < (result + 1) * data_per_stripe(code)

  offset / (code.data_blocks() * code.block_size)
}

// How many of the collection's bytes a full stripe holds. Claims use this and not the code above.
spec fn data_per_stripe(code: Code) -> Int { code.data_blocks() * code.block_size }

// How many matrices the stripes before this one hold. Each is one byte of a sliver.
spec fn matrices_before(manifest: Manifest, stripe: Int) -> Int {
  min(stripe * manifest.code.block_size, manifest.sliver_size())
}
