part of code

proof fn row_start_is(rows: Int, columns: Int) {
  require rows >= 0
  claim row_start(rows, columns) == rows * columns - rows * (rows - 1) / 2

  if rows > 0 { row_start_is(rows - 1, columns) }
}

proof fn rows_are_in_order(earlier: Int, later: Int, columns: Int) {
  require 0 <= earlier <= later <= columns
  claim 0 <= row_start(earlier, columns) <= row_start(later, columns)
}

// Each entry outside the corner is one of the data's blocks.
pub proof fn is_in_data(code: Code, row: Int, column: Int) {
  require 0 <= row < code.helpers, 0 <= column < code.helpers, min(row, column) < code.needed
  claim 0 <= position(code, row, column) < code.data_blocks()

  top = min(row, column)
  rows_are_in_order(top, top + 1, code.helpers)
  rows_are_in_order(top + 1, code.needed, code.helpers)
}
