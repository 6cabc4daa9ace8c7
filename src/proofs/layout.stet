part of code

proof fn rows_are_in_order(earlier: Int, later: Int, columns: Int) {
  require 0 <= earlier <= later <= columns
  claim 0 <= row_start(earlier, columns) <= row_start(later, columns)
}

// Each entry outside the corner is one of the data's blocks.
pub proof fn is_in_data(code: Code, row: Int, column: Int) {
  require 0 <= row < code.helpers, 0 <= column < code.helpers, min(row, column) < code.needed
  claim 0 <= position(code, row, column) < code.data_blocks()

  top = min(row, column)
  rows_are_in_order(top + 1, code.needed, code.helpers)
}

// Two entries on or above the diagonal are never the same block.
pub proof fn positions_rise(code: Code, top: Int, right: Int, later_top: Int, later_right: Int) {
  require 0 <= top <= right < code.helpers, 0 <= later_top <= later_right < code.helpers
  require top < later_top or (top == later_top and right < later_right)
  claim position(code, top, right) < position(code, later_top, later_right)
}

// Each of the data's blocks is somewhere in the first `needed` rows.
pub proof fn covers_data(code: Code, a: [u8], b: [u8]) {
  require agree_in_rows(code, a, b, code.needed)
  claim every block in 0..code.data_blocks() { entry(a, block) == entry(b, block) }

  covers_rows(code, a, b, code.needed)
}

pub spec fn agree_in_rows(code: Code, a: [u8], b: [u8], rows: Int) -> Bool {
  every top in 0..rows {
    every right in top..code.helpers {
      entry(a, position(code, top, right)) == entry(b, position(code, top, right))
    }
  }
}

proof fn covers_rows(code: Code, a: [u8], b: [u8], rows: Int) {
  require 0 <= rows <= code.helpers, agree_in_rows(code, a, b, rows)
  claim every block in 0..row_start(rows, code.helpers) { entry(a, block) == entry(b, block) }

  if rows == 0 { return }
  top = rows - 1
  covers_rows(code, a, b, top)
  start = row_start(top, code.helpers)
  prove every block in start..row_start(rows, code.helpers) {
    entry(a, block) == entry(b, block)
  } by {
    right = top + block - start
    prove top <= right < code.helpers and position(code, top, right) == block
  }
}
