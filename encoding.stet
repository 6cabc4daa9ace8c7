part of regenerating

// Reads a collection to its end by `source(offset, edit into)`, and writes every library's share by
// `sink(library, bytes)`. The collection's size needn't be known beforehand.
pub fn encode<E>(
  code: Code,
  source: fn(Int, edit [u8]) -> Int fails E,
  sink: fn(Int, [u8]) fails E,
) -> Manifest fails E {
  // It reads until the source ends, and sends each library its share of those bytes.
  claim if succeeds { manifest_of returned result }
  claim if succeeds {
    last Stream.fill(_, into) returned count and count < into.size
  }

  claim before manifest_of(used, collection, shares) {
    used == code and shares.size == code.libraries and every library, share in shares {
      is_share(code, library, collection.bytes, share.bytes)
        and share.size == code.share_size(collection.size)
    }
  }

  weights = List.filled_by(code.libraries, library => weights_of(code, library))
  columns = List.filled_by(code.helpers, column => column_blocks(code, column))

  // The buffer holds a stripe's data, and then one library's share of it.
  data_blocks = code.data_blocks()
  var blocks = Blocks.new(data_blocks + code.helpers, code.block_size)
  var collection = Stream.new(), shares = List.filled(code.libraries, Stream.new())
  spec var done = 0
  loop {
    // What's been read so far is `done` matrices, in whole stripes.
    invariant done >= 0 and done % code.block_size == 0 and collection.size == done * data_blocks
    invariant blocks.count == data_blocks + code.helpers and blocks.width == code.block_size
    invariant every library, share in shares {
      is_share(code, library, collection.bytes, share.bytes)
    }

    spec earlier = collection.bytes
    filled = collection.fill(edit blocks.span(0, data_blocks), source)
    if filled == 0 { break }
    spec stripe = blocks.bytes[..filled]
    is_last = filled < data_blocks * code.block_size
    if is_last {
      blocks.narrow(code.sliver_size(filled))
      blocks.span(0, data_blocks)[filled..].fill(0)
    }

    proof stripes.adds_stripe(earlier, stripe, blocks, 0, data_blocks, code.block_size, done)
    for library, row in weights {
      invariant every other, share in shares {
        is_share(code, other, if other < library { collection.bytes } else { earlier }, share.bytes)
      }

      spec before = blocks
      encode_stripe(edit blocks, code, row, columns)
      proof share_grows(
        code,
        library,
        earlier,
        collection.bytes,
        shares[library].bytes,
        before,
        blocks,
        done,
      )
      shares[library].write(blocks.span(data_blocks, code.helpers), bytes => sink(library, bytes))
    }

    if is_last { break }
    spec done += code.block_size
  }

  prove every library, share in shares { share.size == code.share_size(collection.size) } by {
    format.size_of_share(code, library, collection.bytes, share.bytes)
  }

  manifest_of(code, collection, shares)
}

// Works out one library's share of the stripe that's in the buffer.
fn encode_stripe(edit blocks: Blocks, code: Code, weights: Row, columns: [List<u32>]) {
  proved require blocks.count == code.data_blocks() + code.helpers
  proved require weights.size == code.helpers and columns.size == code.helpers
  proved require every column, entries in columns { codes.is_column(code, column, entries) }
  claim never allocates
  claim never panics
  claim blocks.count == old blocks.count and blocks.width == old blocks.width
  claim every at in 0..blocks.width {
    is_encoded(code, weights, (old blocks).section(at), blocks.section(at), code.helpers)
  }

  data_blocks = code.data_blocks()
  for column, entries in columns {
    invariant every at in 0..blocks.width {
      is_encoded(code, weights, (old blocks).section(at), blocks.section(at), column)
    }

    spec before = blocks
    prove every row, block in entries { block < data_blocks } by {
      codes.is_in_data(code, row, column)
    }

    blocks.combine(u32(data_blocks + column), weights[..entries.size], entries)
    prove every at in 0..blocks.width {
      is_encoded(code, weights, (old blocks).section(at), blocks.section(at), column + 1)
    } by {
      encodes_column(code, weights, (old blocks).section(at), before.section(at), column, entries)
    }
  }
}

fn manifest_of(code: Code, collection: Stream, shares: [Stream]) -> Manifest {
  claim result.code == code and result.size == collection.bytes.size
  claim lists_collection(result, collection.bytes)
  claim every library, share in shares { lists_share(result, library, share.bytes) }

  Manifest {
    code,
    size: collection.size,
    checksum: collection.checksum,
    share_checksums: shares.map(share => share.checksum),
    hashes: Hashes { collection: collection.hash(), shares: shares.map(share => share.hash()) },
  }
}
