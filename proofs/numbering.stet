part of regenerating

// A stripe starts where the one before it ends, and only the last reaches the end.
proof fn stripes_tile(manifest: Manifest, stripe: Int) {
  spec done = matrices_before(manifest, stripe)
  spec next = matrices_before(manifest, stripe + 1)

  require 0 <= stripe < manifest.stripe_count()

  claim done == stripe * manifest.code.block_size and done % manifest.code.block_size == 0
  claim 0 <= done < next and next == done + width_of_stripe(manifest, stripe)
  claim (next == manifest.sliver_size()) == (stripe == manifest.stripe_count() - 1)
  claim manifest.code.helpers * next
    == manifest.code.helpers * done + manifest.code.helpers * width_of_stripe(manifest, stripe)
}

// The collection has just the stripes that start before its end.
proof fn stripes_cover(manifest: Manifest, stripe: Int) {
  spec code = manifest.code

  claim (stripe < manifest.stripe_count()) == (stripe * data_per_stripe(code) < manifest.size)

  prove (stripe < manifest.stripe_count()) == (stripe * code.block_size < manifest.sliver_size())
}

// Stripes hold the collection's bytes in order.
proof fn stripes_rise(code: Code, earlier: Int, later: Int) {
  claim (earlier <= later) == (earlier * data_per_stripe(code) <= later * data_per_stripe(code))
}
