part of regenerating

// A stripe starts where the one before it ends, and only the last reaches the end.
proof fn stripes_tile(manifest: Manifest, stripe: Int) {
  spec done = stripe * manifest.code.block_size
  spec next = min((stripe + 1) * manifest.code.block_size, manifest.sliver_size())

  require 0 <= stripe < manifest.stripe_count()

  claim 0 <= done < next and next == done + width_of(manifest, stripe)
  claim (next == manifest.sliver_size()) == (stripe == manifest.stripe_count() - 1)
  claim manifest.code.helpers * next
    == manifest.code.helpers * done + manifest.code.helpers * width_of(manifest, stripe)
}
