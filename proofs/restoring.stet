part of regenerating

// Each share has its library's row of this data, as its row number `at`.
spec fn have_rows(code: Code, chosen: [Int], shares: [Stream], at: Int, data: [u8]) -> Bool {
  data.size == code.data_blocks() and shares.size == chosen.size and every slot, share in shares {
    rows_in(code, share.bytes).get(at) == row_of(code, chosen[slot], data)
  }
}

// Whatever data the shares' first `done` rows were made from, `padded` has it.
spec fn is_restored(code: Code, chosen: [Int], shares: [Stream], padded: [u8], done: Int) -> Bool {
  matrices = matrices_in(code, padded)
  shares.size == chosen.size
    and padded.size == done * code.data_blocks()
    and matrices.size == done
    and (every share in shares { share.bytes.size == done * code.helpers })
    and every at, found in matrices { is_only_data(code, chosen, shares, at, found) }
}

spec fn is_only_data(code: Code, chosen: [Int], shares: [Stream], at: Int, found: [u8]) -> Bool {
  opaque
  every data: List<u8> {
    if have_rows(code, chosen, shares, at, data) { found == data }
  }
}

// A share has kept its first `done` rows, and gained those in its blocks of the buffer.
spec fn has_grown(
  code: Code,
  earlier: [u8],
  share: [u8],
  blocks: Blocks,
  slot: Int,
  done: Int,
) -> Bool {
  (rows, first) = (rows_in(code, share), code.data_blocks() + slot * code.helpers)
  done >= 0
    and rows.size == done + blocks.width
    and share.size == rows.size * code.helpers
    and rows_in(code, earlier) == rows[..done]
    and every at in done..rows.size {
      every column in 0..code.helpers {
        rows[at][column] == entry(blocks.section(at - done), first + column)
      }
    }
}

proof fn share_has_grown(
  code: Code,
  earlier: [Stream],
  shares: [Stream],
  blocks: Blocks,
  slot: Int,
  done: Int,
) {
  require have_read(earlier, shares, blocks, code.data_blocks(), code.helpers, shares.size)
  require 0 <= slot < shares.size, earlier[slot].bytes.size == done * code.helpers
  require done >= 0, done % code.block_size == 0, 0 < blocks.width <= code.block_size
  claim has_grown(code, earlier[slot].bytes, shares[slot].bytes, blocks, slot, done)

  first = code.data_blocks() + slot * code.helpers
  stripe = blocks.span(first, code.helpers)
  stripes.adds_stripe(
    earlier[slot].bytes,
    stripe,
    blocks,
    first,
    code.helpers,
    code.block_size,
    done,
  )
}

proof fn restored_grows(
  code: Code,
  chosen: [Int],
  earlier: [Stream],
  shares: [Stream],
  padded: [u8],
  before: Blocks,
  after: Blocks,
  done: Int,
) {
  spec size = code.data_blocks()

  require is_restored(code, chosen, earlier, padded, done), done % code.block_size == 0
  require before.count == size + chosen.size * code.helpers, 0 < before.width <= code.block_size
  require after.count == before.count, after.width == before.width
  require have_read(earlier, shares, before, size, code.helpers, chosen.size)
  require every at in 0..after.width {
    is_recovered(code, chosen, before.section(at), after.section(at))
  }

  claim is_restored(code, chosen, shares, padded + after.span(0, size), done + after.width)

  prove every slot, share in shares {
    has_grown(code, earlier[slot].bytes, share.bytes, before, slot, done)
  } by {
    share_has_grown(code, earlier, shares, before, slot, done)
  }

  stripes.adds_stripe(padded, after.span(0, size), after, 0, size, code.block_size, done)
  prove every at, found in matrices_in(code, padded + after.span(0, size)) {
    is_only_data(code, chosen, shares, at, found)
  } by {
    if at < done {
      unfold is_only_data(code, chosen, earlier, at, found)
    } else {
      unfold is_recovered(code, chosen, before.section(at - done), after.section(at - done))
      prove every data: List<u8> {
        if have_rows(code, chosen, shares, at, data) { found == data }
      } by {
        unfold holds_rows(code, chosen, before.section(at - done), data)
      }
    }
  }
}

proof fn restored_is_exact(
  manifest: Manifest,
  chosen: [Int],
  shares: [Stream],
  padded: [u8],
  collection: [u8],
) {
  spec code = manifest.code

  require is_restored(code, chosen, shares, padded, manifest.sliver_size())
  require collection.size == manifest.size,
    chosen.size > 0,
    are_shares(code, chosen, collection, shares)

  claim collection == padded.first_items(manifest.size)

  prove every at, data in matrices_in(code, collection) {
    matrices_in(code, padded)[at] == data
  } by {
    prove every slot, share in shares {
      rows_in(code, share.bytes).get(at) == row_of(code, chosen[slot], data)
    }
  }

  stripes.same_sections(collection, padded, code.data_blocks(), code.block_size)
}
