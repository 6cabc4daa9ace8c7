part of regenerating

// Reads a collection to its end by `source(offset, edit into)`, and writes every library's share by
// `sink(library, bytes)`. The collection's size needn't be known beforehand.
pub fn encode<E>(
  code: Code,
  source: fn(Int, edit [u8]) -> Int fails E,
  sink: fn(Int, [u8]) fails E,
) -> Manifest fails E {
  weights = List.filled_by(code.libraries, library => weights_of(code, library))
  columns = List.filled_by(code.helpers, column => column_blocks(code, column))

  // The buffer holds a stripe's data, and then one library's share of it.
  data_blocks = code.data_blocks()
  var blocks = Blocks.new(data_blocks + code.helpers, code.block_size)
  var collection = Stream.new(), shares = List.filled(code.libraries, Stream.new())
  loop {
    filled = collection.fill(edit blocks.span(0, data_blocks), source)
    if filled == 0 { break }
    is_last = filled < data_blocks * code.block_size
    if is_last {
      blocks.narrow(code.sliver_size(filled))
      blocks.span(0, data_blocks)[filled..].fill(0)
    }

    for library, row in weights {
      for at, column in columns {
        blocks.combine(u32(data_blocks + at), row[..column.size], column)
      }

      share = blocks.span(data_blocks, code.helpers)
      shares[library].write(share, bytes => sink(library, bytes))
    }

    if is_last { break }
  }

  Manifest {
    code,
    size: collection.size,
    checksum: collection.checksum,
    share_checksums: shares.map(share => share.checksum),
  }
}
