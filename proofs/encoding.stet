part of regenerating

// A cross section of the buffer still has its data, and then the first `columns` entries of
// weights * M.
spec fn is_encoded(code: Code, weights: [u8], before: [u8], after: [u8], columns: Int) -> Bool {
  size = code.data_blocks()
  before.size == size + code.helpers
    and after.size == before.size
    and after[..size] == before[..size]
    and every column in 0..columns {
      entry(after, size + column)
        == dot(weights, column_of(code, before[..size], column), code.helpers)
    }
}

proof fn encodes_column(
  code: Code,
  weights: [u8],
  first: [u8],
  now: [u8],
  column: Int,
  entries: [u32],
) {
  require is_encoded(code, weights, first, now, column), 0 <= column < code.helpers
  require codes.is_column(code, column, entries), weights.size == code.helpers

  spec size = code.data_blocks()
  claim is_encoded(
    code,
    weights,
    first,
    combined(now, size + column, weights[..entries.size], entries),
    column + 1,
  )

  values = column_of(code, first[..size], column)
  prove every row, block in entries { picked(now, entries)[row] == values[row] } by {
    codes.is_in_data(code, row, column)
    prove now[..size][block] == now[block]
  }

  vectors.same_terms(weights[..entries.size], picked(now, entries), weights, values, entries.size)
  vectors.zero_tail(weights, values, entries.size, code.helpers)
}

// The buffer starts with the collection's last stripe, which comes after `done` matrices.
spec fn has_data(code: Code, blocks: Blocks, collection: [u8], done: Int) -> Bool {
  matrices = matrices_in(code, collection)
  done >= 0
    and matrices.size == done + blocks.width
    and blocks.count >= code.data_blocks()
    and every at in done..matrices.size {
      matrices[at] == blocks.section(at - done)[..code.data_blocks()]
    }
}

proof fn share_grows(
  code: Code,
  library: Int,
  earlier: [u8],
  collection: [u8],
  share: [u8],
  before: Blocks,
  after: Blocks,
  done: Int,
) {
  spec size = code.data_blocks()

  require is_share(code, library, earlier, share), has_data(code, before, collection, done)
  require done % code.block_size == 0,
    matrices_in(code, earlier) == matrices_in(code, collection)[..done]
  require after.count == size + code.helpers,
    0 < after.width <= code.block_size,
    after.width == before.width
  require every at in 0..after.width {
    is_encoded(code, code.weights(library), before.section(at), after.section(at), code.helpers)
  }

  claim has_data(code, after, collection, done)
  claim is_share(code, library, collection, share + after.span(size, code.helpers))

  stripe = after.span(size, code.helpers)
  stripes.adds_stripe(share, stripe, after, size, code.helpers, code.block_size, done)
  rows = rows_in(code, share + stripe)
  prove every at, data in matrices_in(code, collection) {
    rows[at] == row_of(code, library, data)
  } by {
    if at >= done {
      prove after.section(at - done)[size..size + code.helpers] == row_of(code, library, data)
    }
  }
}
