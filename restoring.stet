part of regenerating

// Reads shares by `source(library, offset, edit into)`, and writes the collection by `sink(bytes)`.
// It reads the first `needed` of the libraries, and is quickest if their numbers are below
// `needed`.
//
// Damage is only found at the end, so throw away what was written if the call fails.
pub fn restore<E>(
  manifest: Manifest,
  libraries: [Int],
  source: fn(Int, Int, edit [u8]) -> Int fails E,
  sink: fn([u8]) fails E,
) fails E | Problem {
  // It reads whole shares, and writes as many bytes as the collection had. If what it read was
  // those libraries' shares of a collection of that size, then what it wrote is that collection.
  claim if succeeds { check_restored returned _ }
  claim before check_restored(used, chosen, shares, restored) {
    used == manifest
      and chosen == libraries.first_items(manifest.code.needed)
      and restored.size == manifest.size
      and (every share in shares { share.size == manifest.share_size() })
      and every collection: List<u8> {
        if collection.size == manifest.size
            and are_shares(manifest.code, chosen, collection, shares) {
          restored.bytes == collection
        }
      }
  }

  code = manifest.code
  check_libraries(code, libraries)

  chosen = libraries[..code.needed]
  solver = Solver.new(code, chosen)
  data_blocks = code.data_blocks()
  var collection = Stream.new(), shares = List.filled(code.needed, Stream.new())
  var blocks = Blocks.new(data_blocks + code.needed * code.helpers, width_of_stripe(manifest, 0))
  spec var padded: [u8] = []
  for stripe in 0..manifest.stripe_count() {
    spec done = matrices_before(manifest, stripe)

    invariant blocks.count == data_blocks + code.needed * code.helpers
    invariant is_restored(code, chosen, shares, padded, done)
    invariant collection.bytes == padded.first_items(manifest.size)

    proof stripes_tile(manifest, stripe)
    blocks.narrow(width_of_stripe(manifest, stripe))
    spec earlier = shares
    if read_stripe(chosen, edit shares, edit blocks, data_blocks, code.helpers, source)
        is some(library) {
      fail Problem.short_share(library)
    }

    spec before = blocks
    solver.solve(edit blocks)
    proof restored_grows(code, chosen, earlier, shares, padded, before, blocks, done)
    prove padded.size < manifest.size
    spec padded = padded + blocks.span(0, data_blocks)

    // This leaves out the last stripe's padding.
    collection.write(blocks.span(0, data_blocks).first_items(manifest.size - collection.size), sink)
  }

  prove every original: List<u8> {
    if original.size == manifest.size and are_shares(code, chosen, original, shares) {
      collection.bytes == original
    }
  } by {
    restored_is_exact(manifest, chosen, shares, padded, original)
  }

  check_restored(manifest, chosen, shares, collection)
}

spec fn are_shares(code: Code, chosen: [Int], collection: [u8], shares: [Stream]) -> Bool {
  shares.size == chosen.size
    and every slot, library in chosen { is_share(code, library, collection, shares[slot].bytes) }
}

fn check_restored(manifest: Manifest, chosen: [Int], shares: [Stream], collection: Stream)
    fails Problem {
  proved require manifest.code.are_libraries(chosen) and shares.size == chosen.size
  claim succeeds
    == (lists_collection(manifest, collection.bytes)
      and every slot, library in chosen { lists_share(manifest, library, shares[slot].bytes) })

  for slot, library in chosen { check_share(manifest, library, shares[slot]) }
  if not matches_collection(manifest, collection) { fail :wrong_manifest }
}
