part of regenerating

// After its room for the data, the buffer has each chosen library's copy of a stripe.
spec fn holds_copies(
  code: Code,
  chosen: [Int],
  blocks: Blocks,
  collection: [u8],
  stripe: Int,
) -> Bool {
  code.data_blocks() + chosen.size * code.helpers <= blocks.count
    and every slot, library in chosen {
      is_copy(
        code,
        library,
        collection,
        stripe,
        blocks.span(code.data_blocks() + slot * code.helpers, code.helpers),
      )
    }
}

proof fn copy_has_rows(code: Code, library: Int, data: [u8], blocks: Blocks, first: Int) {
  spec matrices = matrices_in(code, data)

  require 0 <= first, first + code.helpers <= blocks.count, 0 < blocks.width <= code.block_size
  require is_share(code, library, data, blocks.span(first, code.helpers))

  claim matrices.size == blocks.width
  claim every at in 0..blocks.width {
    every column in 0..code.helpers {
      entry(blocks.section(at), first + column) == row_of(code, library, matrices[at])[column]
    }
  }

  bytes = blocks.span(first, code.helpers)
  stripes.adds_stripe([], bytes, blocks, first, code.helpers, code.block_size, 0)
}

proof fn stripe_is_exact(
  code: Code,
  chosen: [Int],
  before: Blocks,
  after: Blocks,
  collection: [u8],
  stripe: Int,
) {
  spec size = code.data_blocks()
  spec data = data_in(code, collection, stripe)

  require chosen.size > 0, holds_copies(code, chosen, before, collection, stripe)
  require before.count == size + chosen.size * code.helpers, 0 < before.width <= code.block_size
  require after.count == before.count, after.width == before.width
  require every at in 0..after.width {
    is_recovered(code, chosen, before.section(at), after.section(at))
  }

  claim data.size <= size * after.width and data == after.span(0, size)[..data.size]

  (matrices, solved) = (matrices_in(code, data), after.span(0, size))
  copy_has_rows(code, chosen[0], data, before, size)
  stripes.adds_stripe([], solved, after, 0, size, code.block_size, 0)
  prove every at, matrix_data in matrices { matrices_in(code, solved)[at] == matrix_data } by {
    prove every slot, library in chosen {
      every column in 0..code.helpers {
        entry(before.section(at), size + slot * code.helpers + column)
          == row_of(code, library, matrix_data)[column]
      }
    } by {
      copy_has_rows(code, library, data, before, size + slot * code.helpers)
    }

    // So this cross section has the chosen libraries' rows of that matrix, which the solver undoes.
    prove holds_rows(code, chosen, before.section(at), matrix_data)
    unfold is_recovered(code, chosen, before.section(at), after.section(at))
  }

  stripes.same_sections(data, solved, size, code.block_size)
}

// A stripe's blocks are whole, or else wide enough for all that's left of the collection.
proof fn stripe_has_room(manifest: Manifest, stripe: Int, width: Int) {
  spec count = manifest.code.data_blocks()
  spec done = stripe * manifest.code.block_size
  spec left = manifest.size - done * count

  require 0 <= stripe < manifest.stripe_count()
  require width == min(manifest.sliver_size() - done, manifest.code.block_size)

  claim width > 0
    and left > 0
    and min(count * width, left) == min(count * manifest.code.block_size, left)
}
