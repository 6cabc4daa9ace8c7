test "a code's numbers are checked" {
  expect Code.new(2, 1, 1) succeeds
  expect Code.new(256, 255, 255) succeeds
  expect Code.new(257, 2, 3) fails :impossible_code
  expect Code.new(5, 0, 3) fails :impossible_code
  expect Code.new(5, 4, 3) fails :impossible_code
  expect Code.new(5, 3, 5) fails :impossible_code
  expect Code.new(5, 3, 4, block_size: 1 << 24) succeeds
  expect Code.new(5, 3, 4, block_size: 0) fails :bad_block_size(0)
  expect Code.new(5, 3, 4, block_size: 16_777_217) fails :bad_block_size(16_777_217)
}

test "a block size is refused if the code's buffer could pass 1 GiB" {
  expect Code.new(256, 255, 255, block_size: 8240) succeeds
  expect Code.new(256, 255, 255, block_size: 8241) fails :block_too_large(8241, 8240)
  expect Code.new(256, 255, 255, block_size: 16_777_216) fails :block_too_large(16_777_216, 8240)
  expect Code.new(20, 10, 15, block_size: 3_408_704) succeeds
  expect Code.new(20, 10, 15, block_size: 3_408_705) fails :block_too_large(3_408_705, 3_408_704)
  expect "{Problem.block_too_large(8241, 8240)}"
    == "block_size is 8241, and this code allows at most 8240"
}

test "the other refusals come before that of a large buffer" {
  expect Code.new(255, 255, 255, block_size: 8241) fails :impossible_code
  expect Code.new(256, 255, 255, block_size: 16_777_217) fails :bad_block_size(16_777_217)
  expect Code.new(6, 3, 4, block_size: 16_777_217) fails :bad_block_size(16_777_217)
}

test "a saved code is refused if its buffer could pass 1 GiB" {
  code = Code.new(256, 255, 255, block_size: 8240)
  saved = json.encode(code)
  expect json.decode<Code>(saved) == code
  expect json.decode<Code>(saved.replace("8240", "8241")) fails json.Error { .. }
}

test "a larger code gets smaller blocks" {
  expect Code.new(10, 6, 8).block_size == 12_800
  expect Code.new(256, 255, 255).block_size == 256
}

test "sizes round up to a whole matrix" {
  code = Code.new(6, 3, 4)
  expect code.data_blocks() == 9
  expect [0, 1, 9, 10].map(size => code.sliver_size(size)) == [0, 1, 1, 2]
  expect [0, 1, 9, 10].map(size => code.share_size(size)) == [0, 4, 4, 8]
}

test "the data fills a symmetric matrix, row by row" {
  code = Code.new(5, 2, 4)
  expect List.filled_by(4, column => column_blocks(code, column))
    == [[0, 1, 2, 3], [1, 4, 5, 6], [2, 5], [3, 6]]
}

test "the first libraries hold the data as it is" {
  code = Code.new(9, 3, 5)
  for library in 0..3 {
    expect weights_of(code, library) == matrix.unit_row(5, library)
  }
}

test "any rows of weights are independent, in every code of 7 libraries" {
  helpers = each(1..7)
  for needed in 1..=helpers {
    code = Code.new(7, needed, helpers)
    rows = List.filled_by(7, library => weights_of(code, library))
    for set in 0..1 << 7 {
      var chosen = List<Row>()
      for library, row in rows {
        if (set >> library) & 1 == 1 { chosen.push(row) }
      }

      if chosen.size == helpers or chosen.size == needed {
        expect matrix.inverse(chosen.map(row => copy row[..chosen.size])) is not none
      }
    }
  }
}
