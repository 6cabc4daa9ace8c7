// What shares and slivers are, as docs/format.md has it. This is only for claims.
import ./code as codes { Code, position }
import ./stripes { sections, stripe_of }
import ./vectors { dot, entry }

// One column of the symmetric matrix M that some data fills. The corner is zero.
pub spec fn column_of(code: Code, data: [u8], column: Int) -> [u8] {
  opaque

  claim result.size == code.helpers
  claim every row, byte in result {
    byte
      == if min(row, column) < code.needed { entry(data, position(code, row, column)) } else { 0 }
  }

  range_list(0, code.helpers).map(row => {
    if min(row, column) < code.needed { entry(data, position(code, row, column)) } else { 0 }
  })
}

// What a library stores of one matrix, which is w(library) * M.
pub spec fn row_of(code: Code, library: Int, data: [u8]) -> [u8] {
  opaque

  claim result.size == code.helpers
  claim every column, byte in result {
    byte == dot(code.weights(library), column_of(code, data, column), code.helpers)
  }

  range_list(0, code.helpers)
    .map(column => dot(code.weights(library), column_of(code, data, column), code.helpers))
}

// The data of each of a collection's matrices.
pub spec fn matrices_in(code: Code, collection: [u8]) -> [List<u8>] {
  sections(collection, code.data_blocks(), code.block_size)
}

// What a share holds of each matrix.
pub spec fn rows_in(code: Code, share: [u8]) -> [List<u8>] {
  sections(share, code.helpers, code.block_size)
}

// Only one list of bytes is a library's share of a collection.
pub spec fn is_share(code: Code, library: Int, collection: [u8], share: [u8]) -> Bool {
  opaque
  (matrices, rows) = (matrices_in(code, collection), rows_in(code, share))
  share.size == matrices.size * code.helpers
    and rows.size == matrices.size
    and every at, data in matrices { rows[at] == row_of(code, library, data) }
}

pub proof fn size_of_share(code: Code, library: Int, collection: [u8], share: [u8]) {
  require is_share(code, library, collection, share), collection.size <= 1 << 56
  claim matrices_in(code, collection).size == code.sliver_size(collection.size)
  claim share.size == code.helpers * code.sliver_size(collection.size)
}

pub proof fn shares_are_unique(code: Code, library: Int, collection: [u8], a: [u8], b: [u8]) {
  require is_share(code, library, collection, a), is_share(code, library, collection, b)
  claim a == b

  stripes.same_sections(a, b, code.helpers, code.block_size)
}

// The collection's bytes in one stripe.
pub spec fn data_in(code: Code, collection: [u8], stripe: Int) -> [u8] {
  stripe_of(collection, code.data_blocks() * code.block_size, stripe)
}

// These bytes are what a library stores for one stripe of a collection.
pub spec fn is_copy(code: Code, library: Int, collection: [u8], stripe: Int, bytes: [u8]) -> Bool {
  opaque
  is_share(code, library, data_in(code, collection, stripe), bytes)
}

// A share is made of such copies.
pub proof fn share_has_copies(
  code: Code,
  library: Int,
  collection: [u8],
  share: [u8],
  stripe: Int,
) {
  spec bytes = stripe_of(share, code.helpers * code.block_size, stripe)

  require is_share(code, library, collection, share), stripe >= 0

  claim is_copy(code, library, collection, stripe, bytes)

  stripes.stands_alone(collection, code.data_blocks(), code.block_size, stripe)
  stripes.stands_alone(share, code.helpers, code.block_size, stripe)
  stripes.has_whole_vectors(
    share,
    code.helpers,
    code.block_size,
    stripe,
    matrices_in(code, collection).size,
  )
}

// A sliver has the one byte w(helper) * M * w(lost) for each matrix.
pub spec fn is_sliver(code: Code, helper: Int, lost: Int, collection: [u8], sliver: [u8]) -> Bool {
  opaque
  matrices = matrices_in(code, collection)
  sliver.size == matrices.size and every at, data in matrices {
    sliver[at] == dot(code.weights(lost), row_of(code, helper, data), code.helpers)
  }
}

// Since M is symmetric, w(a) * M * w(b) is w(b) * M * w(a). That's what makes a repair work.
pub proof fn is_symmetric(code: Code, a: Int, b: Int, data: [u8]) {
  claim dot(code.weights(b), row_of(code, a, data), code.helpers)
    == dot(code.weights(a), row_of(code, b, data), code.helpers)

  sums_swap(code, a, b, data, code.helpers)
  vectors.same_terms(
    code.weights(b),
    row_of(code, a, data),
    partial_row(code, a, data, code.helpers),
    code.weights(b),
    code.helpers,
  )
}

// The weighted sum of M's first `rows` rows.
spec fn partial_row(code: Code, library: Int, data: [u8], rows: Int) -> [u8] {
  opaque

  claim result.size == code.helpers
  claim every column, byte in result {
    byte == dot(code.weights(library), column_of(code, data, column), rows)
  }

  range_list(0, code.helpers)
    .map(column => dot(code.weights(library), column_of(code, data, column), rows))
}

proof fn sums_swap(code: Code, a: Int, b: Int, data: [u8], rows: Int) {
  require 0 <= rows <= code.helpers
  claim dot(partial_row(code, a, data, rows), code.weights(b), code.helpers)
    == dot(code.weights(a), row_of(code, b, data), rows)

  (sum, d) = (partial_row(code, a, data, rows), code.helpers)
  if rows == 0 {
    vectors.one_term(sum, code.weights(b), d, -1)
    return
  }

  row = rows - 1
  sums_swap(code, a, b, data, row)
  prove every column in 0..d {
    column_of(code, data, column)[row] == column_of(code, data, row)[column]
  }

  vectors.is_linear(
    sum,
    partial_row(code, a, data, row),
    code.weights(a)[row],
    column_of(code, data, row),
    code.weights(b),
    d,
  )
  vectors.same_terms(
    column_of(code, data, row),
    code.weights(b),
    code.weights(b),
    column_of(code, data, row),
    d,
  )
}
